# Election Night Rehearsal

This is a tabletop drill for the team that runs a county's results website. It lets them practice dividing the work and telling each other what they find, before the real night.

A **leader** writes an imaginary failure, with a hidden cause and a menu of checks. Each **responder** pays for checks with minutes on their own pretend clock, and reads the findings in private. The team's time is the highest of those clocks, so it pays to split up and report on the common board. Once more than half of the team backs a cause, one of them names it, and the **debrief** lays out who knew what and when.

[NOTES.md](NOTES.md) has the exact rules.

## Starting it
You need Stet, and Node 22.15 or later. Run this in the project's folder:

    ADMIN_EMAIL=lee@example.com ADMIN_PASSWORD=a-long-password stet run --watch

Once it prints "Open http://127.0.0.1:8081", go there and sign in with that email address and password. You're the admin, who can lead drills, and can make others leaders under **People**. The server starts without those two settings too, but then nobody can lead.

## Playing a drill
In this example, Lee leads, and Ann and Bo are the team. You can play all three. A browser's tabs share one sign-in for each address, so give each person a place of their own:

- Lee is the admin, in the window that you've just signed in to. To change "Admin" to "Lee", press the initial at the top of the page.
- Ann uses another window at http://localhost:8081.
- Bo uses a private window at http://127.0.0.1:8081.

Ann and Bo each press **Create an account**, and give their name, a password and any address, such as ann@example.com. No mail is sent, so look in the terminal for the code that the form then asks for.

1. Lee goes to **Scenarios**, presses **Add the samples**, and presses **Open a drill** on "The totals are frozen". The screen shows the drill's code.
2. Ann and Bo each enter that code and press **Join the team**. Lee presses **Start the drill**.
3. Ann runs "Read the importer's log", which takes her clock to minute 8. She presses **Tell the team** under its finding, writes "It stops at line 412." and presses **Post**. She then runs "Compare the 8:15 and 8:20 files", and is at minute 20.
4. Bo can't read her report yet, because a note only reaches someone once their clock gets to its minute. He could wait for it, but he runs "Call the tabulation room", and has it at minute 10.
5. Those two findings open a **follow-up** on Bo's menu, which is a check that was hidden until then. He runs it: "Import a copy without the write-ins". Ann never sees it, since he hasn't reported his call.
6. Under "What's the cause?", both back "The importer is rejecting the results file". Lee's screen says "The team has agreed, and any of them can now name it." Lee knows the answer, so has no button for that.
7. Bo presses **Name the cause**, and then **Name it**.

Everyone now has the debrief, which says "Solved. Bo named the true cause for the team at minute 20." It gives 15 min saved by dividing the work, 0 min spent on repeats, and 1 of 4 findings shared. Under the follow-up it says "Opened for Bo at minute 10" and "Never opened for Ann". Further down, the team can replay the night minute by minute, and write down its lessons.

Along the way, two **updates** appeared on the board. Those are news that a scenario posts as the team's time gets to them. A responder can also press **Ask** beside a check, which is free, to ask a teammate to run it.

## Limits to know about
- Minutes are never given back. So **for one second** after someone else's action changes a responder's screen, Run and Wait ask them to confirm, and say what it's for and how many minutes it costs. After that second they take no extra press, unless a teammate has already run the check.
- The leader's screen isn't for the wall once a drill has started. Even with "Show the findings and the cause" switched off, its board shows every note, and the names of the follow-ups that were reported on.
- Only notes are held back by the clocks. Everyone sees at once each clock, who has run or been asked to run the checks on their menu, and who backs what. So someone at minute 3 can follow a teammate's pick from minute 12, or work out a hidden follow-up's price from their clock.

## What's proved and what's only tested
    stet prove             # proves the claims
    stet test --scripts    # runs the tests, and then the built server, which needs Chromium and Python 3
    stet accept            # records the stored types, after they change

These are proved for every input. The first four hold for every change to the saved data, including those that are added later (src/rules.stet).
- Nobody is charged twice for a check, or anything but its price. Waiting never turns a clock back or raises the team's time.
- Responders run checks, wait, post notes and back causes only for themselves, while they're on the team of a running drill. A cause is only named while more than half of the team backs it.
- Nobody starts a follow-up before they have its leads' findings, and no update is posted twice or early.
- A drill's menu, findings and cause never change, and nor does a note.
- Anyone on the team of a running drill can run a check that's open for them, wait until the team's time, back a cause, and ask a teammate who hasn't run such a check. Asking moves no clock.
- Until a drill ends, the six queries that read it give a finding only to its leader and those who ran that check, and the true cause only to its leader. They give an outsider nothing (src/secrecy.stet).
- Until then, a responder is sent just the notes that their clock has got to, and a menu of just the checks that are open for them, each with its own price and never with another's finding.
- The debrief's verdict and team time are right, and its timeline has each person's checks, waits and picks at their own minutes. It credits nobody with a report before it reached them, apart from the exceptions for earlier builds in NOTES.md.
- The page only spends minutes once it has found that the press wasn't too soon, or the person has said yes (site/src/app.stet).

The proofs take Stet's word for its store and for who is signed in. They're about calls that return or are refused, so they say nothing of panics or speed, and they don't cover rows that an earlier build saved.

The rest is only tested. That includes:
- The mutations and the other routes give no secret away, and nothing else tells of a hidden follow-up (src/secrecy.tests).
- Joining, starting, stopping, posting and writing scenarios succeed when they should, and the limits are kept, such as 40 on a team.
- The board is in the right order, and the room names the right people as having run a check or backed a cause.
- The debrief puts the right name on each record, reads the notes in the order posted, and has the right story and figures. The tests compare drills with a plain model (src/replay.tests).
- The page draws the right things, notices other people's actions, times the one second, and keeps the leader's switch off.
- Accounts and roles work, and lost replies, crashes and people acting at once do no harm.

Opening an earlier build's data has only been tried by hand.

## Finding your way
- src/ is the server. Start with state.stet, drill.stet and seat.stet for the data, and then rules.stet and access.stet. Most of the other files export what the page calls.
- A .tests file tests its neighbor, or else the feature that it's named for. src/team.tests has the helpers that set up a drill, and src/samples.tests plays the example above.
- site/ is the page, which starts in site/src/app.stet. share/ has the types that both sides use.

The page uses Stet's look, data_table, tabs, dialog, toasts, tooltips, menus for the teammates to ask, combobox's MultiSelect for a check's leads, avatar and icons. It leaves out these parts:
- sortable, since a drill sorts its own menu and causes, so that their order gives nothing away.
- panes, since the three columns turn into tabs on a narrow screen, and don't need resizing.
- zoomable, since the chart always fits its width, and each bar has a tooltip.
- combobox on the board, since a note can only report on the few checks that its author has run.

## Putting it online
Stet's pages are experimental, so rehearse in the browsers that your team uses. Take a backup before you upgrade, since an earlier build may refuse the data that a later one has written.

For a hosting service, run `stet release --verify --target x86_64-linux-gnu` and then `stet deploy docker`, which adds a Dockerfile and out/backup. Ship everything in out/, and give it these settings:
- HOST=0.0.0.0 serves other machines, and PORT is 8080 by default. HOSTS lists the names that people call it by, separated by commas, such as notes.example.com or a router's nas.lan or nas.fritz.box. The server refuses any other, apart from an address or a local name such as localhost.
- STET_BEHIND_PROXY=https says that a proxy in front of it handles TLS. With no proxy, as on a local network, set it to `none`. Passwords and cookies then travel unencrypted.
- DATA is the folder that it saves in, which has to be on a disk that lasts. After the first start, set DATA_THERE=1, so that it won't start empty if that disk is missing. Back it up with `out/backup --from FOLDER --to NEW_FOLDER`, and never with cp.
- ADMIN_EMAIL and ADMIN_PASSWORD add an admin. Use an address that's yours, since its mail can reset the password. If no admin can sign in, a new address adds another.
- SMTP is the mail relay's HOST:PORT, and SMTP_LOGIN is user:password@HOST if it needs a login. MAIL_FROM is the sender's address, and SITE_URL is where a mail's links lead.
