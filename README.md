# Election Night Rehearsal

A tabletop drill for a county's results website team. A leader writes an imaginary failure, with a hidden cause and a menu of checks. Responders join by a code, pay for checks with minutes on their own pretend clocks, read the findings privately, and tell each other on a common board. When most of them agree, they name the cause. The debrief then replays who knew what and when, and the team writes down its lessons.

[NOTES.md](NOTES.md) has the rules, and the questions that the brief left open.

## Starting it

    ADMIN_EMAIL=you@example.com ADMIN_PASSWORD=a-long-password stet run --watch

Open http://127.0.0.1:8081 and sign in with those. Under **Scenarios**, add the samples and open a drill. The others create their own accounts, with a code that `stet run` prints in place of mailing it, and join with the drill's code. Under **People**, an admin can make someone a leader. Admins can also demote or disable each other.

The server starts with no settings too, but nobody can lead until there's an admin. Running and testing need Node 22.15 or later, and the tests need Chromium and Python 3.

    stet prove             # proves the claims
    stet test --scripts    # runs the tests, and then the built server
    stet accept            # records the stored types, after they change

## What's proved
These hold for every change to the saved data, including any mutation that's added later. They're also checked as each change is saved (src/rules.stet).
- Nobody is charged twice for a check, or anything but the menu's price, and no charge is taken back.
- Responders run checks, post notes and back causes only in their own names, while they're on the team and the drill is running. A drill's leader never has a seat in it.
- A note has its author's clock, or the team's time if it's the leader's. It's only marked as a report on a check that they've run, and it never changes.
- A drill's menu, findings and cause never change once it's opened, and its stages only go forward. Only its leader starts, cancels or stops it, or takes someone off the team.
- A cause is only named by someone on the team, while more than half of the team backs it.
- Only its author changes a scenario. A lesson is in its author's name, and only they or the leader remove it.

These are proved of single functions.
- Running a check adds its cost to that person's clock the first time, and nothing after that. The team's time is the highest of the clocks that it's given (src/seat.stet).
- Only three functions can look inside a private row (src/access.stet). One gives a scenario just to its author. One gives a finding just to the leader, those who ran the check, and the team once the drill has ended. The third gives the true cause just to the leader, and to the team once it has ended.
- Until a drill ends, the query behind its screen answers the same whatever a finding says, for anyone but the leader and those who ran that check. The same goes for the true cause and the key findings, for anyone but the leader (src/secrecy.stet).

## What's only tested
- That what's allowed succeeds, and that a refusal says why.
- That the other routes give no secret away, and that an outsider can't see a drill. src/secrecy.tests plays a drill with two different secrets, and compares the replies.
- That opening a drill pairs each finding with its check, that the right seats are gathered as a drill's team, and that a screen is given the right clocks and findings.
- The debrief. Its timeline is compared with a plain model, and its figures, table and chart are read back from the page.
- Everything on the page, accounts and roles, and what happens with lost replies, people acting at once, crashes and restarts.

Nothing stops someone from typing a finding into a note, since sharing it is the point. Every leader can read the samples' findings.

## Finding your way
- src/ is the server. Start with state.stet, drill.stet and seat.stet for the data, then rules.stet and access.stet. The other files export what the page calls, and each .tests file tests its neighbor.
- site/ is the page, which starts in site/src/app.stet. share/ has the types that both sides use.

The page uses Stet's look, data_table, tabs, dialog, toasts, tooltips, avatar and icons. It leaves out these parts:
- sortable, since a drill sorts its own menu and causes, so that their order gives nothing away.
- panes, since the three columns turn into tabs on a narrow screen, and don't need resizing.
- zoomable, since the chart always fits its width, and each bar has a tooltip.
- combobox, since a note can only report on the few checks that its author has run.

## Putting it online
Stet's pages are experimental, and `stet doc KNOWN.pages` lists their known bugs.

For a hosting service, run `stet release --verify --target x86_64-linux-gnu` and then `stet deploy docker`, which adds a Dockerfile and out/backup. Ship everything in out/, and give it these settings. `stet doc DEPLOY BACKUPS` has the rest.
- HOST=0.0.0.0 serves other machines, and PORT is 8080 by default. HOSTS lists the names that people call it by, separated by commas, such as notes.example.com or a router's nas.lan or nas.fritz.box. The server refuses any other, apart from an address or a local name such as localhost.
- STET_BEHIND_PROXY=https says that a proxy in front of it handles TLS. With no proxy, as on a local network, set it to `none`. Passwords and cookies then travel unencrypted.
- DATA is the folder that it saves in, which has to be on a disk that lasts. After the first start, set DATA_THERE=1, so that it won't start empty if that disk is missing. Back it up with `out/backup --from FOLDER --to NEW_FOLDER`, and never with cp.
- ADMIN_EMAIL and ADMIN_PASSWORD add an admin. Use an address that's yours, since its mail can reset the password. If no admin can sign in, a new address adds another.
- SMTP is the mail relay's HOST:PORT, and SMTP_LOGIN is user:password@HOST if it needs a login. MAIL_FROM is the sender's address, and SITE_URL is where a mail's links lead.
