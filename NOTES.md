# Notes

## Open questions
None.

## Rules that always hold

### Who may see and do what
- A **visitor** can only sign in or create an account. A new account is a responder.
- A **responder** joins a drill with its code. They see only the drills that they're in. There they
  run checks, ask each other to, wait, post notes, back a cause and name it.
- A **leader** can also write scenarios and open drills from them. Only its author sees or changes a
  scenario. Only a drill's own leader starts it, stops it, or takes someone off its team.
- Starting a drill closes it to newcomers. While it runs, only its leader can reopen it or close it
  again. Its code still takes those who are in it there.
- An **admin** is a leader who also gives out roles. No role shows anyone a drill that they aren't
  in, and a leader or admin who joins someone else's drill is a responder there like any other.

### Secrets
- Until a drill ends, a finding is shown only to its leader and to those who ran that check.
- Until a drill ends, only its leader can tell the true cause, or which findings are key.
- Until a drill ends, no responder is shown a note from a minute later than their clock. Of those they
  learn only how many there are, and the earliest minute.
- Until a drill ends, a responder is shown nothing of an unposted update, and nothing of a hidden
  follow-up beyond the count and the reports that have reached them. That includes a request to run it.
- The leader's screen shows a running drill's findings and cause only if they've turned the switch on
  since opening it.
- Once it has ended, its leader and its team see everything. Nobody else sees anything, except that its
  code tells them why they can't join.

### Clocks
- A responder's clock is their checks plus their waits. Nothing else moves it.
- Waiting never turns a clock back, and never raises the team's time.
- Running a check twice never charges the same person twice. Each person who runs it pays once.
- The team's time is the highest of its members' clocks.
- Nobody loses minutes, unasked, to a button that someone else brought up, moved or changed within the
  last second. A busy team never keeps anyone from running a check or waiting.
- Nobody runs a check, waits, posts a note or backs a cause for someone else's account.
- A drill's leader knows the answer, so is never on its team.

### Follow-ups and updates
- A responder **has** a finding once they've finished its check, or a report on it has reached them.
  A general note or an update gives nobody a finding.
- A **follow-up** is a check with leads. It **opens** for a responder at the minute that they have all
  its leads' findings, and stays open. Until then it's **hidden** from them, even if they have its finding.
- Nobody starts a follow-up before they have every one of its leads' findings.
- An **update** is posted by the check that takes the team's time to its minute or past it, and is
  stamped with its own minute. Several go after that check, in order of minute and then as written.
- No update is posted twice, or before the team's time gets to its minute.

### Requests
- A **request** is one responder's asking another to run a check that's on the asker's menu.
- Asking, declining and withdrawing never move a clock or run a check. A request reserves nothing.
- Nobody asks, declines or withdraws in someone else's name. Only the person asked declines, and only
  the asker withdraws. The leader can't ask or be asked.
- A check has at most one request. It's in a running drill, from someone on the team to someone else
  on the team who hasn't run that check.

### The record
- A drill goes from waiting to running to ended, and never back. People run checks, wait, post notes
  and back causes only while it's running.
- A drill's briefing, menu, leads, findings, updates and cause never change once it's opened, even if
  its scenario is edited or deleted.
- Every check in a drill has a finding.
- No scenario is saved with two causes, two checks or two updates that have one id. One that was saved
  like that by an earlier build still opens and runs, but an edit has to mend it.
- A check is saved with at most three leads, each a different one of its scenario's other checks.
- A drill keeps the name that each person had when they joined or opened it. Joining is refused if its
  leader, or anyone who has joined, even if they're off the team, has that name there, ignoring case.
- A check that has been run stays run, and a note is never edited or removed.
- A responder's note is stamped with their clock, and can only report on a check that they've run.
- A note, including the leader's or an update, **reaches** a responder at its own minute, or at their
  clock when it's posted if that's later. It keeps its own stamp.
- The debrief never says that someone had a report before it reached them, or at all if their clock
  fell short. The exception is a drill that ended under an earlier build, which keeps its debrief.
- A pick, which is someone's backing of a listed cause, is stamped with their clock. They can replace
  it until their clock moves on. After that it stays on the record, and a change of mind is a new pick.
- The debrief never says that someone had a finding from a note that was posted after they were taken
  off for good, or that such a note opened a follow-up for them. The exception is a seat that was taken
  off before the app recorded when.
- A cause is only named by a member of the team, while more than half of the team backs it.

## Other rules
- A leader can invite responders and disable their accounts. A leader who is made a responder still
  leads the drills that they had opened, and loses their scenarios until they're a leader again.
- A scenario has up to 12 causes and 40 checks, each costing 1 to 240 minutes. It has up to 10 updates,
  each with a minute from 1 to 240 and up to 1,000 characters. It can be saved unfinished. To be run, it
  needs a briefing, two causes, a true one and a check, no two causes or checks with the same name, no
  leads that loop, and no finding that's empty or blank. The editor names a check that's in the loop, and
  the first with no finding. A check can't be saved without its name and its cost.
- Removing a check in the editor removes it as a lead.
- The editor gives the earliest minute that a large enough team could have every key finding, and warns
  if the target is lower, which doesn't stop a drill. It gives none if no check is key, a cost is missing
  or a loop keeps a key check from opening.
- Unsaved edits to a scenario stay on the device. Cancel and signing out both erase them without
  asking. Deleting a scenario is refused if it has changed since it was shown.
- Every leader can load the samples, and so can read their findings. Each has two updates, and a key
  follow-up with leads in two areas. Two people who report can have every key finding within its target,
  and no silent team can. A leader who added a sample earlier keeps that copy until they delete it.
- A drill lists its causes alphabetically, and its checks by area and cost, so that the order they
  were written in gives nothing away. It numbers its follow-ups last, and at random, so that no number
  says anything of a hidden one.
- A responder's menu says how many checks are hidden, and marks each open follow-up with its leads' names.
  Running a hidden one is refused as if it weren't on the menu. A report on one shows the check's name,
  but not its area's color.
- The leader's screen shows the follow-ups, whom each has opened for and the updates still to come only
  while the switch for the findings is on. "Opened for" goes by the debrief's rule for those taken off.
- That switch is off whenever the screen is opened, reloaded or come back to, including by signing in
  again. It stays as it is while the team acts, and while the leader looks at another tab or window.
- An unsent note stays on the device, and goes back in its box, until it's posted or discarded, or its
  author's session ends.
- A team has up to 40 responders, and needs one to start. Someone who joins after the start begins at
  minute 0. A drill that an earlier build started is closed too, until its leader reopens it.
- A drill can be canceled, which deletes it, only before it starts.
- A note is free. Each person can post 200 in a drill. The leader can post too, and theirs are stamped
  with the team's time. An update has no author, looks unlike anyone's note and counts toward nobody's 200.
- While a responder has run a check that they haven't reported themselves, the board's form makes them
  choose between a report and a general note. Otherwise a note is general unless they say so.
- Until a drill ends, a responder's board is in the order that the notes reached them, with ties as
  posted. The leader, and the team once it has ended, read every note in the order posted.
- A finding counts as "on the board" for someone once they can read a note that's marked as a report
  on it. The app never copies a finding into a note.
- A responder can wait until the earliest note that hasn't reached them, or until the team's time. Their
  clock moves to the minute that the button showed. If it's already there or beyond, nothing happens.
  Waiting past the team's time is refused.
- The second in which Run and Wait ask first follows anything of someone else's that shows on the screen,
  whether or not that button moved. That includes the drill's start, being put back on the team and an
  update. It doesn't follow one's own actions, apart from "No thanks" and "Withdraw".
- A press counts from when it began. A repeat gets its usual question and no other, which then names the
  check. A question that came from a request's line goes, with a notice, if that line does.
- The debrief's chart and story show waits, and the story has each at the minute that it ended. Waits
  aren't repeats, and time saved is never below zero.
- The debrief gives the minute that each follow-up opened for each responder, or that it never did. For a
  key follow-up that nobody ran, it says whether it ever opened. The story has each posted update at its
  own minute, and those never posted are listed apart.
- In a drill that was running before waits were added, the checks that had been run count as coming
  before every note. So its debrief may date an earlier report too late, but never too soon.
- Responders see who has run which check, so that they can divide the work. Only the finding is private.
- An asker chooses from the rest of the team, by clock and then by name, ignoring case. They can ask for a
  check that they've run themselves. Asking themselves, someone who isn't on the team or someone who has
  run it is refused with the reason, and asking for a hidden one as if it weren't on the menu.
- A request is free, isn't a note, has no minute to wait for and isn't in the debrief. Every menu that
  shows its check says who asked whom. The person asked also has a line above their menu, cheapest first
  and then by the check's name, and on a phone the Checks tab counts those lines.
- A new request for a check, from anyone, replaces the last. A request goes for good when the person asked
  runs the check or says no, the asker withdraws it, either is taken off, or the drill ends. It stays if
  somebody else runs the check.
- A request for a follow-up that's hidden from the person asked is accepted, replaces any earlier one, and
  is shown to them once the follow-up opens for them.
- Under a follow-up, the asker is told that the person asked only sees the request once it's open for
  them, whether or not it is. The leader sees such a request only while the switch is on.
- "No thanks" and "Withdraw" apply to the request that was on the screen. If that has gone, or is now
  from or to someone else, they're refused and change nothing.
- The leader lists the possible causes, and each responder can back one, or change their mind, until the
  drill ends. Once more than half of the team backs the same cause, any of them can name it. There's one
  attempt, and it ends the drill.
- A code tells an outsider that its drill has started, has ended or is full.
- If a drill's leader is disabled, the remedy is to enable them again. Nobody else can cancel or stop it.
- The leader can stop a running drill. It then ends with no cause named.
- Until a drill ends, its leader can take someone off the team and put them back. While they're off,
  they can't see the drill or rejoin it, and don't count toward a majority. Their clock still counts
  toward the team's time, and their checks, waits, notes and picks stay on the record. If they have
  none, the debrief leaves them out.
- Once a drill has ended, those in it can write down up to 100 lessons between them. A lesson is
  removed by its author or the drill's leader.
- Names that only look alike, such as "Bo" with a Cyrillic "о", are allowed in one drill.
- Anyone can change their own name, for the drills that they join later. Someone who came to a drill
  under an earlier build has no name kept there, so it shows their present one.
