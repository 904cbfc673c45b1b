import server/scenarios { TestClient }
import ../share/scenario { Scenario, outage }
import ./account { joined, signed_in }
import ./library
import ./main { play }
import ./people { invited }
import ./team { Party, code_of, running_drill }

with scenarios

// Opens a drill of the usual scenario, and returns its id.
pub fn open_outage(leader: TestClient) -> Text {
  leader.send(Server.drills.open(leader.send(Server.library.add(outage()))))
}

test "a drill is opened only by a leader, from a finished scenario of their own" {
  play(() => {
    lee = invited("lee", :leader).0
    opening = Server.drills.open(lee.send(Server.library.add(outage())))
    expect joined("ann").send(opening) fails e and e.kind is :forbidden
    expect signed_in("admin").send(opening) fails e and e.kind is :not_found

    unfinished = lee.send(Server.library.add(Scenario { ..outage(), checks: [] }))
    expect lee.send(Server.drills.open(unfinished)) fails e
      and e.message == "That scenario isn't finished. Add at least one check."
  })
}

test "a drill can be canceled until it starts" {
  play(() => {
    Party { id: started, lee, .. } = running_drill()
    canceled = open_outage(lee)
    lee.send(Server.drills.cancel(canceled))
    expect lee.send(Server.drills.cancel(started)) fails e and e.message.contains("already started")
    expect lee.send(Server.drills.start(canceled)) fails e and e.kind is :not_found
  })
}

test "a leader who is made a responder finishes their drill, but can't open another" {
  play(() => {
    (lee, lee_id) = invited("Lee", :leader)
    id = open_outage(lee)
    _ = joined("Ann").send(Server.team.join(code_of(lee, id)))
    signed_in("admin").send(Server.people.set_role(lee_id, :responder))
    lee.send(Server.drills.start(id))
    lee.send(Server.drills.stop(id))
    expect open_outage(lee) fails e and e.kind is :forbidden
  })
}
