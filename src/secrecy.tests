// These play a drill twice, changing only a secret, and fail if any route then sends someone who
// shouldn't know it anything different. Unlike the proofs, they cover every route, and the opening
// of the drill.
import server/scenarios { TestClient, anonymous }
import server/two_worlds { Worlds }
import ../share/scenario { Check, Scenario, Update, outage, unfolding }
import ./account { joined, signed_in }
import ./board { post_note }
import ./causes { back_cause, full_disk }
import ./checks { check_number, run_checks, wait_until }
import ./drills
import ./library { add_scenario, newest_scenario_id }
import ./main { play }
import ./people { invited }
import ./team { join_drill, start_drill, take_off, teammate_id }
import ./lessons
import ./requests

with scenarios

// Max leads three drills of the usual scenario, with a team of one. One is stopped, one is solved
// and one is still running. In a fourth, the responder has a teammate to ask. What either of them
// may see there mustn't open up Lee's drill.
pub fn play_elsewhere(max: TestClient, responder: TestClient) {
  _ = add_scenario(max, outage())

  // Unless two_worlds has seen Max read his list, the tests where he's an outsider outgrow its
  // limits.
  scenario_id = newest_scenario_id(max)
  max.send(Server.drills.stop(start_drill(max, scenario_id, [responder])))
  ended = start_drill(max, scenario_id, [responder])
  running = start_drill(max, scenario_id, [responder])
  for id in [ended, running] {
    for is_reopened in [true, false] { max.send(Server.drills.set_reopened(id, is_reopened)) }
    run_checks(responder, id, ["Disk space"])
    wait_until(responder, id, 12)
    post_note(responder, id, "It's full.", about: "Disk space")
    back_cause(responder, id, full_disk)
  }

  responder.send(Server.causes.name(ended, full_disk))
  for text in ["Start sooner.", "Say more."] { responder.send(Server.lessons.add(ended, text)) }
  responder.send(Server.lessons.remove(ended, responder.send(Server.lessons.list(ended))[0].id))
  ask_elsewhere(max, responder)
}

fn ask_elsewhere(max: TestClient, responder: TestClient) {
  (pat, pat_id) = invited("Pat")
  id = start_drill(max, newest_scenario_id(max), [responder, pat])
  responder_id = teammate_id(max, id, responder.send(Server.account.my_name()))
  check = check_number(max, id, "Feed log")
  responder.send(Server.requests.ask(id, check, pat_id))
  responder.send(Server.requests.withdraw(id, check, pat_id))
  pat.send(Server.requests.ask(id, check, responder_id))
  responder.send(Server.requests.decline(id, check, pat_id))
}

// Among this many words, two_worlds only finds how to change a password if it has seen that done.
pub fn with_changed_password(person: TestClient) -> TestClient {
  person.with_login(person.post_call(Server.account.change_password("a-password", "a-password")))
}

// Lee writes the usual scenario in one world, and `other` in the second.
fn write_in_secret(edit worlds: Worlds, lee: TestClient, outsiders: [TestClient], other: Scenario) {
  _ = worlds.secretly_either(
    owner: lee,
    outsiders: outsiders,
    () => lee.post_call(Server.library.add(outage())),
    () => lee.post_call(Server.library.add(other)),
  )
}

// In Lee's drill, Ann checks the disk and reports on it, and Bo reads the feed log. Neither Bo nor
// Max, who are on the team, may be able to tell which world they're in. Nor may an admin or a
// visitor.
fn play_in_secret(edit worlds: Worlds, other: Scenario) {
  (lee, max) = (invited("Lee", :leader).0, invited("Max", :leader).0)
  (ann, bo) = (joined("Ann"), with_changed_password(joined("Bo")))
  play_elsewhere(max, bo)
  write_in_secret(edit worlds, lee, [copy bo, copy max, signed_in("admin"), anonymous()], other)

  // With four on the team, Bo and Max can't end the drill between them.
  id = start_drill(lee, newest_scenario_id(lee), [ann, bo, max, joined("Di")])
  run_checks(ann, id, ["Disk space"])
  post_note(ann, id, "I've looked.", about: "Disk space")
  run_checks(bo, id, ["Feed log"])
  back_cause(bo, id, full_disk)
  expect bo.send(Server.causes.name(id, full_disk)) fails e and e.kind is :invalid
  expect bo.send(Server.lessons.add(id, "Too soon.")) fails e and e.kind is :invalid
  expect bo.send(Server.lessons.remove(id, id)) fails e and e.kind is :invalid
}

test "nobody else can tell what a teammate found" {
  set_time_limit(5m)
  var other = outage()
  other.checks[0].finding = "Half of it is free."

  // Running the check is how Bo is meant to find out.
  two_worlds.run(play, worlds => play_in_secret(edit worlds, other), except: [
    "POST /_calls/checks/run",
  ])
}

test "no responder can tell the true cause, or which findings are key" {
  set_time_limit(5m)
  var other = Scenario { ..outage(), true_cause_id: 9, explanation: "It was an attack." }
  for edit check in other.checks { check.is_key = not check.is_key }
  two_worlds.run(play, worlds => play_in_secret(edit worlds, other))
}

// Ann is at minute 17 and Bo at 5. Her note differs in what it says and in what it reports on.
test "a responder can't tell what's in a note that hasn't reached them" {
  set_time_limit(5m)

  // Moving his clock on is how Bo is meant to find out.
  two_worlds.run(play, except: ["POST /_calls/checks/run", "POST /_calls/checks/wait"], worlds => {
    (lee, max) = (invited("Lee", :leader).0, invited("Max", :leader).0)
    (ann, bo) = (joined("Ann"), with_changed_password(joined("Bo")))
    play_elsewhere(max, bo)
    id = start_drill(lee, add_scenario(lee, outage()), [ann, bo])
    run_checks(ann, id, ["Feed log", "Disk space"])
    run_checks(bo, id, ["Feed log"])
    (disk, feed) = (check_number(lee, id, "Disk space"), check_number(lee, id, "Feed log"))
    _ = worlds.secretly_either(
      owner: ann,
      outsiders: [bo],
      () => ann.post_call(Server.board.post(id, disk, "It's full.")),
      () => ann.post_call(Server.board.post(id, feed, "It can't save.")),
    )
  })
}

// Lee writes `unfolding` in one world, and `other` in the second. Line 412 opens for Bo, and Ann
// goes on to run Test import, which stays hidden from him. The team's time ends at 24.
fn unfold_in_secret(other: Scenario) {
  // Running checks is how Bo is meant to find out.
  two_worlds.run(play, except: ["POST /_calls/checks/run"], worlds => {
    (lee, max) = (invited("Lee", :leader).0, invited("Max", :leader).0)
    (ann, bo) = (joined("Ann"), with_changed_password(joined("Bo")))
    play_elsewhere(max, bo)
    _ = worlds.secretly_either(
      owner: lee,
      outsiders: [bo],
      () => lee.post_call(Server.library.add(unfolding())),
      () => lee.post_call(Server.library.add(other)),
    )

    id = start_drill(lee, newest_scenario_id(lee), [ann, bo])
    run_checks(bo, id, ["Feed log"])
    run_checks(ann, id, ["Feed log", "Line 412", "Compare files"])

    // The last follow-up's name is a secret too, so this goes by their numbers.
    for follow_up in [3, 4] { ann.send(Server.checks.run(id, follow_up)) }
  })
}

// Its new name and area would sort it first, ahead of the checks that Bo can see.
test "a responder can't tell what a hidden follow-up is, or what its leads are" {
  set_time_limit(5m)
  var other = unfolding()
  other.checks[4] = Check { id: 5, name: "A look", minutes: 4, finding: "It's odd.", leads: [3] }
  unfold_in_secret(other)
}

// Bo is at minute 3. Ann's later note may have opened Line 412 for Cy, whom Bo then asks to run it.
test "asking for a follow-up doesn't tell a responder what a later note reports on" {
  set_time_limit(5m)
  two_worlds.run(play, except: ["POST /_calls/checks/run", "POST /_calls/checks/wait"], worlds => {
    (lee, max) = (invited("Lee", :leader).0, invited("Max", :leader).0)
    (ann, bo, cy) = (joined("Ann"), with_changed_password(joined("Bo")), joined("Cy"))
    play_elsewhere(max, bo)
    id = start_drill(lee, add_scenario(lee, unfolding()), [ann, bo, cy])
    run_checks(ann, id, ["Feed log", "Firewall"])
    run_checks(bo, id, ["Feed log"])
    run_checks(cy, id, ["Compare files"])
    lead = check_number(lee, id, "Feed log")
    _ = worlds.secretly_either(
      owner: ann,
      outsiders: [bo],
      () => ann.post_call(Server.board.post(id, lead, "It's odd.")),
      () => ann.post_call(Server.board.post(id, none, "It's odd.")),
    )

    bo.send(Server.requests.ask(id, check_number(lee, id, "Line 412"), teammate_id(lee, id, "Cy")))
  })
}

test "a responder can't tell what updates are to come, or whether any are" {
  set_time_limit(5m)
  var other = unfolding()
  _ = other.updates.pop()
  if each(false, true) {
    for id in [1, 2] {
      other.updates.insert(0, Update { id, minute: 25, text: "Power fails" })
    }
  }

  unfold_in_secret(other)
}

// Cy checks the disk in Lee's drill, and is taken off. Max was never in it.
test "an outsider, or someone who was taken off, learns nothing before the end or after it" {
  set_time_limit(5m)
  has_ended = each(false, true)
  var other = Scenario { ..outage(), title: "Flood", true_cause_id: 9, explanation: "An attack." }
  for edit check in other.checks {
    (check.finding, check.is_key) = ("All is well.", not check.is_key)
    check.minutes += 1
  }

  two_worlds.run(play, worlds => {
    (lee, max) = (invited("Lee", :leader).0, invited("Max", :leader).0)
    (ann, cy) = (joined("Ann"), with_changed_password(joined("Cy")))
    play_elsewhere(max, cy)
    write_in_secret(edit worlds, lee, [copy cy, copy max], other)
    id = start_drill(lee, newest_scenario_id(lee), [ann, cy])

    // Cy's own room differs between the worlds, so he mustn't read it.
    cy.send(Server.checks.run(id, check_number(lee, id, "Disk space")))
    take_off(lee, id, "Cy")
    expect join_drill(cy, lee, id) fails e and e.kind is :forbidden

    // Ann repeats her finding, so the board and the lessons differ between the worlds too.
    run_checks(ann, id, ["Feed log"])
    check = check_number(ann, id, "Feed log")
    finding = ann.send(Server.room.get(id)).checks[check].finding else panic("she ran it")
    post_note(ann, id, finding, about: "Feed log")
    back_cause(ann, id, full_disk)
    if has_ended {
      ann.send(Server.causes.name(id, full_disk))
      ann.send(Server.lessons.add(id, finding))
    }
  })
}
