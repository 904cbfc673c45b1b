# Reviews

## 2027-01-09, of commit 1555cc6
One bug was found, on the page. The server gave no wrong answer.

### What was tried
- **The built server, against a separate model written from NOTES.md.** That was 803 random drills and
  56,210 steps, with follow-ups, updates, requests, waits, newcomers, taking off and kills. Each
  responder's room and board were compared after every step, and who had which report at the end.
- **Odd calls:** extreme numbers, very long ids, blank and look-alike names, and invitations to
  addresses that were taken. A running drill and a debrief from the build before requests were upgraded.
- **The page in Chromium,** wide and on a phone: double clicks, the keyboard, eight tabs, going offline,
  a restart, Back, signing out, and a request that's withdrawn while its warning is open.
- **The editor,** with a reload in mid-edit, two devices at once and the largest scenario.
- **40 people and 8,000 notes.** The room, the board and the debrief each answered in under 0.1 s, and
  the debrief's page was drawn in 4 s.

### Bugs
1. **A request that arrives as someone goes to press Run can make them run another check.**
   - Input: a running drill with Feed log (3 min), Firewall (8) and Compare files (12), in Chromium at
     1300 by 850. Bo is moving his mouse toward "Run · 12 min" beside Compare files. Cy asks him to run
     Feed log. About 0.2 s later, Bo's pointer gets to where that button was, and he clicks.
   - Right answer: he runs Compare files, or nothing happens. He didn't choose Feed log, and a charge
     is never taken back.
   - What it did: the menu moved down, and he ran Feed log, with no warning. His clock went to 3.
   - The same happens if he's aiming at Run on an earlier request's line, and a cheaper one arrives. If
     the pointer was already resting on the button, or he taps a phone, the press is rightly refused.

### For the owner to decide
Each of these was seen, and none breaks a written rule.
1. **The leader's switch can come back on by itself.** The leader turns on "Show the findings and the
   cause", begins a note and closes the tab. When they next open the drill in that browser, perhaps on
   the wall, the true cause and every finding are showing. A reload or Back keeps it on too.
2. **With the switch off, the leader's screen still isn't safe on the wall.** Its board showed Ann's
   report from minute 10, with its follow-up's name, while Bo was at minute 0 and had that check hidden.
3. **A request for a follow-up can go to someone who can't see it,** which is the open question in
   NOTES.md. It also replaces one that could be seen. Ann asked Cy, and then Bo, from whom it was hidden.
   Cy's line went, and Bo had none.
4. **The button to wait until the team's time can change just before it's pressed.** Bo's pointer was on
   "3 min" when Ann's check made it 15. His click, 0.15 s later, took him to minute 15 for good.
5. **Picks aren't held back as notes are.** Bo, at minute 0, copied the pick that Ann made at minute 12,
   and named it. The debrief has him backing the true cause at minute 0, before anyone had a finding.
6. **Who clicks first can change who knew what.** Ann reports at minute 3, and Bo runs a check from 0 to
   12. The debrief says that he had the report at 3 if she pressed first, and at 12 if he did.
7. **Two names in a drill can look the same.** "Ann" with a zero-width space in it joins beside Ann, and
   the clocks and the list to ask then show two Anns. So "Ann asks you to run…" may be from either.
8. **A teammate's clock gives away a hidden follow-up's price.** Bo saw Ann at minute 10, with only a
   3-minute check marked as hers.
9. **Any leader can disable a responder in the middle of someone else's drill.** That responder still
   counts toward its majority and can be asked, until the drill's own leader takes them off.
10. **A waiting drill whose leader is disabled stays on its team's lists.** An admin can't cancel it.
11. **The build before this one won't start on data that has a request in it,** as README.md warns.

## 2027-01-09, a second review, of commit 1289c40
The code is the same as above. Two bugs were found, both on the page, and both like the one above: a
teammate's note puts a button that can't be undone under someone's press. The server gave no wrong answer.

### What was tried
- **Accounts:** invitations that meet sign-ups, resets, disabling and demoting, two admins who disable
  each other at once, a changed ADMIN_EMAIL, 40 sign-ups at once, and calls from another site.
- **A shared computer, and a local network over plain http with a mail relay:** joining by link, Back after
  someone else has signed out, a session that ends under the leader's screen, and lost replies.
- **45 random sittings in the editor,** in Chromium, with rows and leads added and removed between reloads
  and Back. Each saved just what a separate model had.
- **The board's form** through reloads and a change of drill, held keys, a slow network, a majority that
  changes while its question is open, and lessons that race for the last place.
- **The debrief,** checked against a sample that six people played, with its slider and sorting, on a phone
  and in its print layout. The list of past drills was sorted and paged.
- **The release build's data.** It refused a log that was damaged, empty or missing, and a second server
  waited for the first. With a log cut short, it started with what was left and logged a warning. With 2,000
  drills, it listed them in 12 ms and restarted in 0.1 s.
- **Not tried:** out/backup and the Dockerfile, since `stet deploy` doesn't run in this copy of Stet.

### Bugs
1. **Clicking in the note box as a later note arrives can move someone's clock forward for good.**
   - Input: a running drill with an empty board, in Chromium at 1300 by 850. Ann has run Compare files
     (12 min), and Bo is at minute 0. He goes to click the first line of "Tell the team, in your own words",
     right of its middle. Ann posts a note, and 0.2 s later he clicks.
   - Right answer: he can type, or nothing happens, and his clock stays at 0. He didn't go to press any
     button, and a wait is never taken back.
   - What it did: "Wait until minute 12" appeared where that line was, and took the click. His clock went
     to 12, with no question or notice.
   - Unlike the bug above, it also happens with a resting pointer, and with a tap on a phone (390 by 800).
     It was seen at 0.2 and 0.4 s, and with up to four notes on the board. With 30, the box didn't move.
2. **A report that opens a follow-up can make someone run it in place of the check that they chose.**
   - Input: Feed log (3 min), Line 412 (5), Firewall (8) and Compare files (12) are in one area, and Line
     412's lead is Feed log. Another area has a 4-minute check, which Bo has run, and a second hidden
     follow-up. At 1300 by 850, he's moving his mouse toward "Run · 8 min" beside Firewall. Ann reports
     Feed log from minute 3. About 0.3 s later, he gets to where that button was, and clicks.
   - Right answer: he runs Firewall, or nothing happens. He hadn't even seen Line 412.
   - What it did: he ran Line 412, with no warning, and his clock went from 4 to 9, in three tries of three.
     So the bug above doesn't need a request.

### For the owner to decide
Each of these was seen, and an owner could have wanted it.
1. **An unsaved scenario is erased when its author's session ends,** though NOTES.md names only Cancel and
   signing out. A leader closed the tab in mid-draft, and changed their password on another device. When they
   signed in again, the form was blank, with "Your last change may not have been saved". Every session also
   ends 30 days after its sign-in.
2. **A scenario with a half-written check can't be saved,** though it "can be saved unfinished". A check with
   a name and no finding yet stops the whole save, so the work stays as a draft on that device.
3. **Over plain http, a second tab takes the first one's unsaved scenario.** Opening "Write a scenario" again
   moved the writing there and blanked the first tab's form. Cancel in the second then erased it from both.
   On 127.0.0.1, the first tab kept it.
4. **Any leader can enable a responder whom an admin has disabled.**
5. **On a slow network, a quick change of mind can be dropped.** With 1.5 s of delay, Ann pressed Attack, Typo
   and Attack again, 0.7 s apart. She was left backing Typo, with no notice.
6. **A cause's button doesn't tell a screen reader who backs it.** With Ann's name showing on it, its name was
   just "Back Attack", and it had no description.
7. **One person can use up a drill's 100 lessons.** The rest are then refused until that person or the leader
   removes one.
