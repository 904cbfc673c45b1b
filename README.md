# Election Night Rehearsal

A tabletop drill for a county's results website team. A leader writes an imaginary failure, with a hidden cause and a menu of checks. Responders join by a code, pay for checks with minutes on their own pretend clocks, read the findings privately, and tell each other on a common board. When most of them agree, they name the cause. The debrief then replays who knew what and when, and the team writes down its lessons.

A check can be a **follow-up**, which is hidden from a responder until they have its leads' findings, from their own checks or from a teammate's report. A scenario can also have **updates**, which are posted to the board as the team's time gets to them.

A responder can **ask** a teammate to run a check, which is free and reserves nothing. The teammate gets a line above their menu, to run it or say no. If it's a follow-up, they see nothing until it has opened for them.

A note only reaches a responder once their clock gets to its minute, by running checks or by waiting. **Only notes are held back like that.** Everyone's clock, who ran each check on their menu, who was asked to, and who backs what are visible at once. So someone at minute 3 can see that a teammate at minute 12 has changed their mind, and follow them, or name the cause, without waiting.

Minutes are never given back. So **for one second** after someone else's action changes a responder's screen, pressing Run or Wait first asks them to confirm, and says what it's for and how many minutes it costs. After that second it takes no extra press.

[NOTES.md](NOTES.md) has the rules, and any question that's still open.

## Starting it

    ADMIN_EMAIL=you@example.com ADMIN_PASSWORD=a-long-password stet run --watch

Open http://127.0.0.1:8081 and sign in with those. Under **Scenarios**, add the samples and open a drill. The others create their own accounts, with a code that `stet run` prints in place of mailing it, and join with the drill's code. Under **People**, an admin can make someone a leader. Admins can also demote or disable each other.

The server starts with no settings too, but nobody can lead until there's an admin. Running and testing need Node 22.15 or later, and the tests need Chromium and Python 3.

    stet prove             # proves the claims
    stet test --scripts    # runs the tests, and then the built server
    stet accept            # records the stored types, after they change

## What's proved
The **room** is what the server sends for a drill's main screen: its menu, clocks and causes. A **seat** is one responder's record in one drill, and a **pick** is their backing of a cause.

### Every change to the saved data
These hold for any mutation that's added later too, and are also checked as each change is saved (src/rules.stet).
- Nobody is charged twice for a check, or anything but the menu's price, and no charge is taken back.
- Waiting never turns a clock back, and never raises the team's time.
- Nobody starts a follow-up before they have every one of its leads' findings, by having run it or by their clock having got to a report on it.
- No update is posted twice, or before the team's time gets to its minute. It's posted while the drill runs, with the text and the minute that the drill has for it, and has no author and reports on nothing.
- Responders run checks, wait, post notes and back causes only for their own accounts, while they're on the team and the drill is running. A drill's leader can't take a seat in it.
- Any other note has its author's clock, or the team's time if it's the leader's. It's only marked as a report on a check that they've run, and it never changes.
- Backing a cause is dated by the backer's clock, and is of a cause on the list. Once their clock has moved on, that stays on the record.
- A request is saved in its asker's name, and a check has at most one. It's in a running drill, from someone on the team to someone else on it who hasn't run that check.
- A request only goes if a new one replaces it, one of its two people removes it, either is taken off, or the drill ends.
- A drill's menu, leads, findings, updates and cause never change once it's opened, and its stages only go forward. Only its leader starts, cancels or stops it, or takes someone off the team.
- Nobody joins a drill that has started, unless it's running and its leader has reopened it. Only they can reopen it or close it again.
- A drill saves the name that each person opened or joined it with, and never changes it. Nobody joins with a name that's found to be taken there. Comparing the names, which ignores case, is only tested, and two that merely look alike are allowed.
- A cause is only named by someone on the team, while more than half of the team backs it.
- Only its author changes a scenario, and none is saved with two causes, two checks or two updates that have one id, or with a lead that's repeated or isn't another of its checks. A lesson is saved under its author's account, and only they or the leader remove it. Only a leader or an admin can set someone else's name.

### Who sees what
"The queries" are the six that read a drill: the room, the board, the debrief, the lessons, and the lists of current and past drills.
- A drill's leader and its team are given its room and board, and its debrief and lessons once it has ended. Their lists have just the drills that they're in.
- Anyone else, including someone who was taken off, is refused all four, in the same words as if there were no such drill (src/secrecy.stet).
- The queries answer the same whatever a finding says, for anyone but the leader, those on the team who ran that check, and the rest of the team once the drill has ended. The same goes for the true cause, the key findings and the drill's list of updates, for anyone but the leader, and the team once it has ended. No scenario makes a difference to them either.
- Until a drill ends, a responder's menu has just the checks that are open for them, with their leads' names, and a count of the rest. A report on a hidden one comes with its name but not its area. They aren't given the leader's view of whom each has opened for (src/room.stet, src/board.stet). That they learn no more of a hidden follow-up is only tested. They can work out its price from the clock of a teammate who runs it.
- A request shows only in the room, and only to those who have its check on their menu. So no query gives away a hidden follow-up through a request, and the board and the debrief don't depend on one.
- Only the room, the debrief and the list of past drills can look inside a drill's saved findings or its answer, except that running a check and the store's rules are given the updates that are due. Only the library, the opening of a drill and the store's rules can look inside a scenario (src/main.stet), and the library's two queries read only the caller's own.
- Until a drill ends, a responder's board has just the notes whose minute their clock has got to, and the menu says "on the board" just when one of those reports on the check (src/board.stet, src/room.stet). The leader, and the team once it has ended, are given every note.
- The board and the lessons list only that drill's own, with the text that was saved. Each note also has its own minute and check, and the name that the drill has kept for its author, if it has one.

### The right finding
- Opening a drill keeps each written check's name, price, leads, finding and key mark together, leaves no check or update out, and keeps the true cause (src/drill.stet, src/drills.stet). Canceling it removes its secrets and its seats.
- Every check in a drill has a finding that isn't blank. A scenario with one still to write always has something left to do (share/scenario.stet).
- Anyone on a running drill's team can run any check that's open for them, and no other. They pay its price the first time, and can then read that check's finding, and no other new one in that drill (src/checks.stet).
- The room and the debrief show each check with its own name and price, and never with another check's finding.
- The room shows each cause under the number that backs it, and the debrief quotes the cause that was named.

### Requests
- Anyone on a running drill's team can ask for a check that's open for them, of anyone else on the team who hasn't run it. Nothing else is accepted (src/requests.stet).
- The person asked can decline, and the asker can withdraw, if the check is open for them. Nobody else can do either.
- Asking, declining and withdrawing change none of the drill's other data, so they move no clock, run no check and post no note.
- When the person asked runs the check, that request goes. Running a check ends no other. Taking someone off ends the requests from them and to them, and no others.
- The room gives each check on someone's menu with its own request, and the names that the drill has kept for its two people.

### The right times
- The team's time in the room, the debrief and the past drills is the highest clock among that drill's seats, including those of people who were taken off. The clocks in the room are those seats' too.
- A majority, and the minute on a leader's note, are worked out from all of that drill's seats, and no others (`State.team`).
- Anyone on a running drill's team can wait until any minute up to the team's time, and no further. Their clock is then at that minute, unless it was already beyond it (src/checks.stet).
- Once a check has been run, every update that the team's time has got to is on the board. A drill lists its updates by minute, but the order that they're posted in is only tested.
- Anyone on a running drill's team can back any listed cause, and can name one that has a majority. A note that's accepted is saved as it was written.

### Who knew what and when
- The verdict, in the debrief and the past drills, is "solved" just when the named cause is the true one, and "stopped" just when none was named.
- The debrief's timeline comes from that drill's seats and notes (src/replay.stet). Each person's checks and waits are laid end to end on their own clock, with their notes' minutes and the causes that they backed. Only someone who was taken off before running a check, waiting, posting a note or backing a cause is left out.
- A finding is dated by the earliest minute that anyone finished its check, and by the earliest note that's marked as a report on it.
- At any minute, someone is said to have seen a finding just when they had finished its check, or else to have had it on the board just when a report on it had reached them. They're said to back the last cause that they had chosen by then (share/timeline.stet).
- A follow-up is said to have opened for someone at the first minute that they had all its leads' findings, or else never.
- Nobody is said to have had a report before its own minute, before the minute that they were at when it was posted, or at a minute that their clock never got to. For someone who was taken off and not put back, only the notes that were on the board by then count.
- Two things behind those rules are only tested: that the debrief puts the right name on each person's record, and that it reads the notes in the order that they were posted.
- A drill that was played under an earlier build may be dated less exactly. It can have a report too soon or too late, or credit one to someone who had been taken off. NOTES.md says when.

### Spending minutes
- The page never runs a check or waits unless it has found that the press wasn't too soon after someone else's action, or the person has said yes to a question (site/src/app.stet). Noticing those actions, timing the second and what the question says are only tested.

### Where the proofs stop
- They're about calls that return or are refused. That none panics is only tested, and they say nothing of how long a reply takes.
- Every minute is on the clock of whoever acted. A reply or a pick is never dated before a note that its author could read, but it can be dated before a teammate's pick or check that prompted it.
- They take Stet's word for its store, and for who is signed in.
- Apart from the one on spending minutes, they're about what the server is sent and what it returns. They don't cover what the page draws, whether a press lands on the button that was meant, or who else can see the leader's screen. Even with the switch off, that screen has every note ([REVIEWS.md](REVIEWS.md)).
- The rules are about changes that this build makes. They aren't checked against the rows that are already saved when the server starts, apart from the rule about whom a request is between.
- A new query has to be added to `Query` in src/secrecy.stet by hand. One that reads a secret won't compile until it's listed in src/main.stet, but one that only shows notes or seats is left to the tests.

## What's only tested
- That the mutations and the other routes give no secret away, and nor does the order or the numbering of a drill's menu and causes. src/secrecy.tests plays a drill with two different secrets and compares the replies, for teammates, someone whom a note hasn't reached, even if they ask for a follow-up that it may have opened, someone from whom a follow-up or an update is hidden, outsiders who are in other drills or lead them, and someone who was taken off.
- That joining, starting, stopping, posting, and writing scenarios and lessons succeed when they're allowed, and that a refusal says why. So are the limits, such as 40 on a team.
- That the other screens show the kept names too. src/team.tests renames everyone at each stage, and compares all that they're sent.
- Who the room says has run a check or backs a cause, whether someone has a check left to report, and the solution that it gives the leader, with whom each follow-up has opened for and the updates to come. So are the board's having each note only once, and the count and the minute that the room gives for the later notes. The sorting of a board by arrival is proved, but that the board is sent in that order is only tested.
- That a request stays when one of its two people waits, posts a note or backs a cause.
- The order of the teammates to ask and of someone's requests, and the count on the Checks tab. src/requests.tests reads them back from the page.
- The editor's earliest minute and its finding of loops, which share/leads.tests compares with a night played minute by minute. So is each sample's needing a team that reports.
- The debrief's story, apart from its being in order, its list of updates never posted, and its figures for time saved and repeated. src/replay.tests compares the timeline with a plain model, and src/room.tests does that for two drills at once on the real server. The figures, the table and the chart are read back from the page.
- That a button which someone else has just brought up, moved or changed charges nothing unasked. src/presses.tests has the others act at random, measures the buttons in Chromium, and presses them by mouse and by finger.
- That the leader's switch is off however they come back to a drill, and that their unsent note is back (src/secrets_switch.tests).
- That a scenario saves with findings still to write, and that the first of those is named.
- Everything else on the page, accounts and roles, and what happens with lost replies, people acting at once, crashes and restarts.

Reading an earlier build's data was tried by hand. An earlier build may refuse the data that this one has written, so take a backup before you upgrade.

Nothing stops someone from typing a finding into a note, since sharing it is the point. Every leader can read the samples' findings.

## Finding your way
- src/ is the server. Start with state.stet, drill.stet and seat.stet for the data, then rules.stet and access.stet. The other files export what the page calls, and each .tests file tests its neighbor. follow_ups.tests, updates.tests and requests.tests play those features from end to end.
- site/ is the page, which starts in site/src/app.stet. share/ has the types that both sides use.

The page uses Stet's look, data_table, tabs, dialog, toasts, tooltips, menus for the teammates to ask, combobox's MultiSelect for a check's leads, avatar and icons. It leaves out these parts:
- sortable, since a drill sorts its own menu and causes, so that their order gives nothing away.
- panes, since the three columns turn into tabs on a narrow screen, and don't need resizing.
- zoomable, since the chart always fits its width, and each bar has a tooltip.
- combobox on the board, since a note can only report on the few checks that its author has run.

## Putting it online
Stet's pages are experimental, and `stet doc KNOWN.pages` lists their known bugs.

For a hosting service, run `stet release --verify --target x86_64-linux-gnu` and then `stet deploy docker`, which adds a Dockerfile and out/backup. Ship everything in out/, and give it these settings. `stet doc DEPLOY BACKUPS` has the rest.
- HOST=0.0.0.0 serves other machines, and PORT is 8080 by default. HOSTS lists the names that people call it by, separated by commas, such as notes.example.com or a router's nas.lan or nas.fritz.box. The server refuses any other, apart from an address or a local name such as localhost.
- STET_BEHIND_PROXY=https says that a proxy in front of it handles TLS. With no proxy, as on a local network, set it to `none`. Passwords and cookies then travel unencrypted.
- DATA is the folder that it saves in, which has to be on a disk that lasts. After the first start, set DATA_THERE=1, so that it won't start empty if that disk is missing. Back it up with `out/backup --from FOLDER --to NEW_FOLDER`, and never with cp.
- ADMIN_EMAIL and ADMIN_PASSWORD add an admin. Use an address that's yours, since its mail can reset the password. If no admin can sign in, a new address adds another.
- SMTP is the mail relay's HOST:PORT, and SMTP_LOGIN is user:password@HOST if it needs a login. MAIL_FROM is the sender's address, and SITE_URL is where a mail's links lead.
