# Reviews

## 2027-01-09, of commit 1555cc6
One bug was found, on the page. The server gave no wrong answer.

### What was tried
- **The built server, against a separate model written from NOTES.md.** That was 803 random drills and
  56,210 steps, with follow-ups, updates, requests, waits, newcomers, taking off and kills. Each
  responder's room and board were compared after every step, and who had which report at the end.
- **Odd calls:** extreme numbers, very long ids, blank and look-alike names, and invitations to
  addresses that were taken. A running drill and a debrief from the build before requests were upgraded.
- **The page in Chromium,** wide and on a phone: double clicks, the keyboard, eight tabs, going offline,
  a restart, Back, signing out, and a request that's withdrawn while its warning is open.
- **The editor,** with a reload in mid-edit, two devices at once and the largest scenario.
- **40 people and 8,000 notes.** The room, the board and the debrief each answered in under 0.1 s, and
  the debrief's page was drawn in 4 s.

### Bugs
1. **A request that arrives as someone goes to press Run can make them run another check.**
   - Input: a running drill with Feed log (3 min), Firewall (8) and Compare files (12), in Chromium at
     1300 by 850. Bo is moving his mouse toward "Run · 12 min" beside Compare files. Cy asks him to run
     Feed log. About 0.2 s later, Bo's pointer gets to where that button was, and he clicks.
   - Right answer: he runs Compare files, or nothing happens. He didn't choose Feed log, and a charge
     is never taken back.
   - What it did: the menu moved down, and he ran Feed log, with no warning. His clock went to 3.
   - The same happens if he's aiming at Run on an earlier request's line, and a cheaper one arrives. If
     the pointer was already resting on the button, or he taps a phone, the press is rightly refused.

### For the owner to decide
Each of these was seen, and none breaks a written rule.
1. **The leader's switch can come back on by itself.** The leader turns on "Show the findings and the
   cause", begins a note and closes the tab. When they next open the drill in that browser, perhaps on
   the wall, the true cause and every finding are showing. A reload or Back keeps it on too.
2. **With the switch off, the leader's screen still isn't safe on the wall.** Its board showed Ann's
   report from minute 10, with its follow-up's name, while Bo was at minute 0 and had that check hidden.
3. **A request for a follow-up can go to someone who can't see it,** which is the open question in
   NOTES.md. It also replaces one that could be seen. Ann asked Cy, and then Bo, from whom it was hidden.
   Cy's line went, and Bo had none.
4. **The button to wait until the team's time can change just before it's pressed.** Bo's pointer was on
   "3 min" when Ann's check made it 15. His click, 0.15 s later, took him to minute 15 for good.
5. **Picks aren't held back as notes are.** Bo, at minute 0, copied the pick that Ann made at minute 12,
   and named it. The debrief has him backing the true cause at minute 0, before anyone had a finding.
6. **Who clicks first can change who knew what.** Ann reports at minute 3, and Bo runs a check from 0 to
   12. The debrief says that he had the report at 3 if she pressed first, and at 12 if he did.
7. **Two names in a drill can look the same.** "Ann" with a zero-width space in it joins beside Ann, and
   the clocks and the list to ask then show two Anns. So "Ann asks you to run…" may be from either.
8. **A teammate's clock gives away a hidden follow-up's price.** Bo saw Ann at minute 10, with only a
   3-minute check marked as hers.
9. **Any leader can disable a responder in the middle of someone else's drill.** That responder still
   counts toward its majority and can be asked, until the drill's own leader takes them off.
10. **A waiting drill whose leader is disabled stays on its team's lists.** An admin can't cancel it.
11. **The build before this one won't start on data that has a request in it,** as README.md warns.
