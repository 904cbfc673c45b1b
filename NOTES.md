# Notes

## Rules that always hold

### Who may see and do what
- A **visitor** can only sign in or create an account. A new account is a responder.
- A **responder** sees only the drills that they've joined. Nobody runs a check, waits, posts a note,
  backs a cause, asks, declines or withdraws for someone else's account.
- A **leader** can also write scenarios and open drills from them. Only its author sees or changes a
  scenario. Only a drill's own leader starts, cancels or stops it, or takes someone off its team. They
  know the answer, so they're never on that team.
- An **admin** is a leader who also gives out roles. No role shows anyone a drill that they aren't
  in, and a leader or admin who joins someone else's drill is a responder there like any other.
- Starting a drill closes it to newcomers. While it runs, only its leader can reopen it or close it
  again. Its code still takes those who are in it there.

### Secrets
- Until a drill ends, a finding is shown only to its leader and to those who ran that check, and only
  its leader can tell the true cause, or which findings are key.
- Until a drill ends, no responder is shown a note from a minute later than their clock. Of those they
  learn only how many there are, and the earliest minute.
- Until a drill ends, a responder is shown nothing of an unposted update, and nothing of a hidden
  follow-up beyond the count and the reports that have reached them. Running it or asking for it is
  refused as if it weren't on the menu.
- The leader's **switch** is off whenever their screen is opened, reloaded or come back to, including by
  signing in again. The team's actions and a look at another tab or window don't move it. Only while it's
  on are they shown a running drill's findings and cause, its updates to come, and the follow-ups on its
  menu, with their requests and whom each has opened for.
- Once a drill has ended, its leader and its team see everything. Nobody else sees anything, except that
  its code tells them that it has started, has ended or is full.

### Clocks
- A responder's clock is their checks plus their waits. Nothing else moves it.
- Waiting never turns a clock back, and never raises the team's time.
- Running a check twice never charges the same person twice. Each person who runs it pays once.
- The team's time is the highest of its members' clocks, including those who were taken off.
- Nobody loses minutes, unasked, to a button that someone else brought up, moved or changed within the
  last **second**, and a busy team never keeps anyone from running a check or waiting. So Run and Wait ask
  first if the press began within a second of anything of someone else's that shows on the screen,
  whether or not that button moved. That includes the drill's start, being put back on the team and an
  update. Of one's own actions it includes only "No thanks" and "Withdraw". A repeat gets its usual
  question and no other, which then names the check. A question that came from a request's line goes,
  with a notice, if that line does.

### Notes, follow-ups and updates
- A responder's note is stamped with their clock, and is only a **report** on a check that they've run.
  The leader's is stamped with the team's time. The app never copies a finding into a note.
- A note, including the leader's or an update, **reaches** a responder at its own minute, or at their
  clock when it's posted if that's later.
- A responder **has** a finding once they've finished its check, or a report on it has reached them.
  A general note or an update gives nobody a finding.
- A **follow-up** is a check with leads. It **opens** for a responder at the minute that they have all
  its leads' findings, and stays open. Until then it's **hidden** from them, even if they have its
  finding, and they can't start it.
- An **update** is posted once, by the check that takes the team's time to its minute or past it, and is
  stamped with its own minute. Several go after that check, in order of minute and then as written.

### Requests
- A **request** is one responder's asking another to run a check that's on the asker's menu. It's in a
  running drill, and both are on the team. The person asked hasn't run the check, though the asker may
  have. Any other is refused with the reason.
- Asking, declining and withdrawing never move a clock or run a check. A request reserves nothing, isn't
  a note, has no minute to wait for and isn't in the debrief.
- A check has at most one request, so a new one, from anyone, replaces the last. Otherwise it only goes,
  and for good, when the person asked runs the check or declines, the asker withdraws it, either is taken
  off, or the drill ends. "No thanks" and "Withdraw" are refused, and change nothing, if the request that
  was on the screen has gone, or is now from or to someone else.
- A request is shown on just the menus that have its check, which say who asked whom. One for a follow-up
  is accepted even if that's hidden from the person asked, who sees it once it opens for them. The asker
  is told so either way.

### The record
- A drill goes from waiting to running to ended, and never back. People run checks, wait, post notes
  and back causes only while it's running.
- A drill's briefing, menu, leads, findings, updates and cause never change once it's opened, even if
  its scenario is edited or deleted. Every check in it has a finding.
- No scenario is saved with two causes, two checks or two updates that have one id. A check is saved with
  at most three leads, each a different one of its scenario's other checks.
- A drill keeps the name that each person had when they joined or opened it. Joining is refused if its
  leader, or anyone who has joined, even if they're off the team, has that name there. Case is ignored,
  but a letter that only looks the same, such as a Cyrillic "о", makes another name.
- A check that has been run stays run, and a note is never edited or removed.
- A **pick**, which is someone's backing of a listed cause, is stamped with their clock. They can replace
  it until their clock moves on. After that it stays on the record, and a change of mind is a new pick.
- A cause is only named by a member of the team, while more than half of the team backs it. There's one
  attempt, and it ends the drill.
- The debrief never says that someone had a report before it reached them, or at all if their clock fell
  short or it was posted after they were taken off for good. Nor does it, or the leader's "Opened for",
  say that such a report opened a follow-up for them.

## Other rules

### Accounts
- Anyone can change their own name, for the drills that they join later.
- Any leader can invite responders, disable any responder, or enable one whom an admin disabled. A
  disabled responder counts toward a majority until they're taken off.
- Admins can demote or disable each other. A leader who is made a responder still leads the drills that
  they had opened, and loses their scenarios until they're a leader again. A disabled leader's drill can't
  be canceled or stopped until they're enabled again.

### Scenarios
- A scenario has up to 12 causes and 40 checks, each costing 1 to 240 minutes. It has up to 10 updates,
  each with a minute from 1 to 240. A finding or an update has up to 1,000 characters.
- It can be saved unfinished, though each check needs its name and its cost. To be run, it needs a
  briefing, two causes, a true one and a check, no two causes or checks with the same name, no leads that
  loop, and no finding that's empty or blank. The editor names a check that's in the loop, and the first
  with no finding.
- Removing a check in the editor removes it as a lead.
- The editor gives the earliest minute that a large enough team could have every key finding, and warns
  if the target is lower, which doesn't stop a drill. It gives none if no check is key, a cost is missing
  or a loop keeps a key check from opening.
- An unsaved scenario stays on the device. Cancel, signing out and the end of its author's session all
  erase it without asking. Over plain http, a second tab takes it from the first.
- Deleting a scenario is refused if it has changed since it was shown.
- Every leader can load the samples, and so can read their findings. Each has two updates, and a key
  follow-up with leads in two areas. Two people who report can have every key finding within its target,
  and no silent team can.

### The team
- A team has up to 40 responders, and needs one to start. Someone who joins after the start begins at
  minute 0.
- A drill can be canceled, which deletes it, only before it starts. After that its leader can stop it,
  which ends it with no cause named.
- Until a drill ends, its leader can take someone off the team and put them back. While they're off,
  they can't see the drill or rejoin it, and don't count toward a majority. Their checks, waits, notes
  and picks stay on the record. If they have none, the debrief leaves them out.

### The menu
- A drill lists its causes alphabetically, and its checks by area and cost, so that the order they
  were written in gives nothing away. It numbers its follow-ups last, and at random, so that no number
  says anything of a hidden one.
- A responder's menu says how many checks are hidden, and marks each open follow-up with its leads' names.
  It says that a check is "on the board" once they can read a report on it.
- An asker chooses from the rest of the team, by clock and then by name, ignoring case. The person asked
  has a line above their menu for each request, cheapest first and then by the check's name, and on a
  phone the Checks tab counts those lines.

### The board
- A note is free. Each person, including the leader, can post 200 in a drill. An update has no author,
  looks unlike anyone's note and counts toward nobody's 200.
- An unsent note stays on the device, and goes back in its own drill's box, until it's posted or discarded,
  or its author's session ends. If the drill ends first, it's listed under the debrief.
- While a responder has run a check that they haven't reported themselves, the board's form makes them
  choose between a report and a general note. Otherwise a note is general unless they say so.
- A report on a hidden follow-up shows the check's name, but not its area's color.
- Until a drill ends, a responder's board is in the order that the notes reached them, with ties as
  posted. The leader, and the team once it has ended, read every note in the order posted.
- A responder can wait until the earliest note that hasn't reached them, or until the team's time. Their
  clock moves to the minute that the button showed. If it's already there or beyond, nothing happens.
  Waiting past the team's time is refused.

### The debrief
- The chart and the story show waits, and the story has each at the minute that it ended. Waits aren't
  repeats, and time saved is never below zero.
- It gives the minute that each follow-up opened for each responder, or that it never did. For a key
  follow-up that nobody ran, it says whether it ever opened.
- The story has each posted update at its own minute, and those never posted are listed apart.
- Those in the drill can write down up to 100 lessons between them. A lesson is removed by its author or
  the drill's leader.

## Data from earlier builds
It all still opens, with these exceptions to the rules above. An earlier build may refuse this one's data.
- A drill that ended while every note was shown at once dates each report by its stamp, whatever the
  reader's clock said.
- In a drill that was running before waits were added, the checks that had been run count as coming
  before every note. So its debrief may date an earlier report too late, but never too soon.
- Someone who was taken off before the app recorded when is credited with the notes from after that too.
- Someone who came to a drill before names were kept is shown there by their present name.
- A drill that was started before starting closed it is closed too, until its leader reopens it.
- A scenario that was saved with a repeated id still opens and runs, but an edit has to mend it.
- A leader who added an earlier version of a sample keeps that copy until they delete it.
