// These play a drill twice, changing only a secret, and fail if any route then sends someone who
// shouldn't know it anything different. Unlike the proofs, they cover every route, and the opening
// of the drill.
import server/scenarios { TestClient, anonymous }
import server/two_worlds { Worlds }
import ../share/scenario { Scenario, outage }
import ./account { joined, signed_in }
import ./board { post_note }
import ./causes { back_cause, full_disk }
import ./checks { disk_space, feed_log, run_checks }
import ./drills
import ./library
import ./main { play }
import ./people { invited }
import ./team { code_of }
import ./lessons

with scenarios

// Lee runs a drill of the usual scenario in one world, and of `other` in the second. Ann checks the
// disk and reports on it, and Bo reads the feed log. Bo mustn't be able to tell which world he's
// in, and nor must an admin or a visitor.
fn play_in_secret(edit worlds: Worlds, other: Scenario) {
  (lee, ann, bo, admin) =
    (invited("Lee", :leader).0, joined("Ann"), joined("Bo"), signed_in("admin"))
  _ = worlds.secretly_either(
    owner: lee,
    outsiders: [copy bo, admin, anonymous()],
    () => lee.post_call(Server.library.add(outage())),
    () => lee.post_call(Server.library.add(other)),
  )

  id = lee.send(Server.drills.open(lee.send(Server.library.list())[0].id))
  for responder in [ann, bo] { _ = responder.send(Server.team.join(code_of(lee, id))) }
  lee.send(Server.drills.start(id))
  run_checks(ann, id, [disk_space])
  post_note(ann, id, "I've looked.", about: disk_space)
  run_checks(bo, id, [feed_log])
  back_cause(bo, id, full_disk)
  expect bo.send(Server.causes.name(id, full_disk)) fails e and e.kind is :invalid
  expect bo.send(Server.lessons.add(id, "Too soon.")) fails e and e.kind is :invalid
  expect bo.send(Server.lessons.remove(id, id)) fails e and e.kind is :invalid
}

test "nobody else can tell what a teammate found" {
  set_time_limit(5m)
  var other = outage()
  other.checks[0].finding = "Half of it is free."

  // Running the check is how Bo is meant to find out.
  two_worlds.run(play, worlds => play_in_secret(edit worlds, other), except: [
    "POST /_calls/checks/run",
  ])
}

test "no responder can tell the true cause, or which findings are key" {
  set_time_limit(5m)
  var other = Scenario { ..outage(), true_cause_id: 9, explanation: "It was an attack." }
  for edit check in other.checks { check.is_key = not check.is_key }
  two_worlds.run(play, worlds => play_in_secret(edit worlds, other))
}
