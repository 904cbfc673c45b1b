import server/scenarios
import ../share/scenario { Scenario, outage, short_outage }
import ./account { joined, signed_in }
import ./library { add_scenario, newest_scenario_id }
import ./main { play }
import ./people { invited }
import ./room
import ./team { Party, open_drill, running_drill }

with scenarios

test "a drill is opened only by a leader, from a finished scenario of their own" {
  play(() => {
    lee = invited("lee", :leader).0
    opening = Server.drills.open(lee.send(Server.library.add(outage())))
    expect joined("ann").send(opening) fails e and e.kind is :forbidden
    expect signed_in("admin").send(opening) fails e and e.kind is :not_found

    unfinished = lee.send(Server.library.add(Scenario { ..outage(), checks: [] }))
    expect lee.send(Server.drills.open(unfinished)) fails e
      and e.message == "That scenario isn't finished. Add at least one check."
  })
}

test "a drill can be canceled until it starts" {
  play(() => {
    Party { id: started, lee, .. } = running_drill()
    canceled = open_drill(lee, newest_scenario_id(lee), [])
    lee.send(Server.drills.cancel(canceled))
    expect lee.send(Server.drills.cancel(started)) fails e and e.message.contains("already started")
    expect lee.send(Server.drills.start(canceled)) fails e and e.kind is :not_found
  })
}

test "a leader who is made a responder finishes their drill, but can't open another" {
  play(() => {
    (lee, lee_id) = invited("Lee", :leader)
    scenario_id = add_scenario(lee, outage())
    id = open_drill(lee, scenario_id, [joined("Ann")])
    signed_in("admin").send(Server.people.set_role(lee_id, :responder))
    lee.send(Server.drills.start(id))
    lee.send(Server.drills.stop(id))
    expect add_scenario(lee, outage()) fails e and e.kind is :forbidden
    expect open_drill(lee, scenario_id, []) fails e and e.kind is :forbidden
  })
}

type Progress = written | empty | blank

table Progress.text(self) -> Text {
  :written => "It has stopped."
  :empty   => ""
  :blank   => " \n\t"
}

test "a scenario saves with any of its findings unwritten, and opens just when none is" {
  var written = short_outage()
  progress = [each(Progress.all), each(Progress.all), each(Progress.all)]
  for i, made in progress { written.checks[i].finding = made.text() }
  first_unwritten = progress.find_where(it => it is not :written)
  play(() => {
    lee = signed_in("admin")
    id = lee.send(Server.library.add(written))
    expect lee.send(Server.library.one(id)) == written
    if first_unwritten is some(position) {
      expect lee.send(Server.drills.open(id)) fails e
        and e.message.ends_with(
          "finished. Write the finding for “{written.checks[position].name}”."
        )
    } else {
      opened = lee.send(Server.room.get(lee.send(Server.drills.open(id))))
      expect opened.checks.all(it => it.finding == "It has stopped.")
    }
  })
}
