import calls { Edit }
import server/access_test { Customer }
import server/scenarios { TestClient, anonymous }
import server/two_worlds
import ../share/scenario { Scenario, outage, unfolding }
import ./account { joined, signed_in }
import ./main { play }
import ./people { invited }
import ./secrecy { play_elsewhere, with_changed_password }
import ./team { open_drill, start_drill, teammate_id }
import ./library
import ./drills
import ./checks
import ./board
import ./causes
import ./lessons
import ./requests

// This fails if a user can see or change what's another's, or use what's only for leaders. It
// finds each export by itself. Whatever is meant to be shared is listed here.
test "each route keeps teams apart" with scenarios {
  set_time_limit(5m)
  access_test.run(play, set_up_team, [
    :shared("/_calls/account/join"),
    :shared("/_calls/reset/*"),
    :shared("/_calls/people/*"),  // Every leader looks after the same list of accounts.
    :shared_input("/_calls/team/join", "code"),  // A code works for whoever has it.
  ])
}

// The test above lets a `:shared` route send anything. This one plays a scene twice, changing only
// a secret, and fails if any route then sends an outsider something different.
test "only leaders can tell what a responder's email address is" with scenarios {
  set_time_limit(5m)
  two_worlds.run(play, worlds => {
    (admin, bo) = (signed_in("admin"), with_changed_password(invited("bo").0))
    _ = worlds.secretly_either(
      owner: admin,
      outsiders: [bo, anonymous()],
      () => admin.post_call(Server.people.invite("Ann", "ann@example.com", :responder)),
      () => admin.post_call(Server.people.invite("Ann", "amy@example.com", :responder)),
    )

    play_elsewhere(admin, bo)  // so that each route has arguments that work
    expect bo.send(Server.team.join("ann@example.com")) fails e and e.kind is :invalid
  })
}

// List what a lower role may use after `except`, so that a route that's added later is refused too.
const only_for_admins = """
  /_calls/people/* except /_calls/people/list /_calls/people/invite /_calls/people/withdraw
  /_calls/people/set_disabled
  """

const only_for_leaders = "/_calls/people/* /_calls/library/* /_calls/drills/*"

// This is called for each of two teams, on one server. If the test can't make an export work, it
// prints a line to add here, and a release waits for that.
fn set_up_team(name: Str) -> Customer {
  (responder, signed_out, admin) = (joined(name), joined("old-{name}"), signed_in("admin"))
  expect signed_out.post("/_calls/sign_out", "").status() == 204
  ((leader, _), (leaver, leaver_id)) =
    (invited("leader-{name}", :leader), invited("left-{name}", :leader))
  written = Scenario { ..outage(), title: "{name} outage", updates: unfolding().updates }
  scenario_id = leader.send(Server.library.add(written))
  _ = leader.send(Server.library.update(scenario_id, Edit.of(written, written)))
  (spare, spare_id) = invited("spare-{name}")
  _ = open_drill(leader, scenario_id, [responder, leaver])
  id = open_drill(leader, scenario_id, [responder, leaver, spare])

  // The test copies this call, and so takes off a spare, and not someone whom it still needs.
  leader.send(Server.team.set_off(id, spare_id, true))
  leader.send(Server.drills.start(id))
  responder.send(Server.checks.run(id, 0))
  leaver.send(Server.checks.wait(id, 3))
  responder.send(Server.board.post(id, 0, "{name} says it's stuck."))
  leaver.send(Server.requests.ask(id, 1, teammate_id(leader, id, name)))
  responder.send(Server.requests.decline(id, 1, leaver_id))
  responder.send(Server.requests.ask(id, 2, leaver_id))
  responder.send(Server.requests.withdraw(id, 2, leaver_id))
  for backer in [responder, leaver] { backer.send(Server.causes.back(id, 0)) }
  stopped = start_drill(leader, scenario_id, [responder, leaver])
  leader.send(Server.drills.stop(stopped))
  responder.send(Server.lessons.add(stopped, "{name} will be quicker."))
  Customer {
    people: [copy leader, copy responder],
    staff: [copy admin],
    refused: [
      (signed_out, "/_calls/account/my_name"),
      (responder, only_for_leaders),
      (leader, only_for_admins),
    ],
    leavers: [(leaver, admin.new_call(Server.people.set_disabled(leaver_id, true)))],
  }
}
