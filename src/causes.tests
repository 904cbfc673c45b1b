import tasks
import test_tabs { css }
import server/scenarios { TestClient, becomes_true, wait }
import ../share/scenario { four_checks }
import ./account { joined }
import ./board { post_note }
import ./checks { run_checks }
import ./drills
import ./library { add_scenario }
import ./main { play }
import ./people { invited }
import ./room
import ./team { Party, join_drill, reopen, running_drill, start_drill, take_off, waiting_drill }
import ./drill

with scenarios

// The causes in the usual scenario.
pub const attack = 0
pub const full_disk = 1
pub const stale_cache = 2

pub fn back_cause(responder: TestClient, id: Str, cause: Int) {
  responder.send(Server.causes.back(id, cause))
}

// Ann and Bo back the cause, and Ann names it.
pub fn agree_on(party: Party, cause: Int) {
  for responder in [party.ann, party.bo] { back_cause(responder, party.id, cause) }
  party.ann.send(Server.causes.name(party.id, cause))
}

fn phase(viewer: TestClient, id: Str) -> drill.Phase { viewer.send(Server.room.get(id)).phase }

test "a cause can be named once most of the team backs it" with test_tabs {
  play(() => {
    Party { id, ann, bo, cy, .. } = running_drill()
    back_cause(bo, id, full_disk)
    back_cause(cy, id, stale_cache)
    tab = ann.open_tab("/drills/{id}")
    tab.click("Back Attack")
    expect tab.texts(css(".backers")) == ["Ann", "Bo", "Cy"]
    expect tab.is_visible("A cause can be named once it has 2 backers.")
    expect not tab.is_visible("Name the cause")

    tab.click("Back Full disk")
    expect tab.texts(css(".backers")) == ["Ann, Bo", "Cy"]
    expect tab.attribute("Back Full disk", "aria-pressed") == "true"
    expect tab.count(css(".choice[aria-pressed=true]")) == 1
    tab.click("Name the cause")
    tab.click("Name it")
    expect phase(cy, id) is :ended
  })
}

test "a cause isn't named if a backer changes their mind while the question is open"
    with test_tabs {
  play(() => {
    Party { id, ann, bo, cy, .. } = running_drill()
    for responder in [ann, bo] { back_cause(responder, id, full_disk) }
    tab = ann.open_tab("/drills/{id}")
    tab.click("Name the cause")
    for responder in [bo, cy] { back_cause(responder, id, attack) }
    wait(2s)
    expect not tab.is_visible("Name it") and phase(ann, id) is :running
  })
}

test "a cause isn't named if a backer changes their mind while the naming is on its way"
    with test_tabs {
  play(() => {
    Party { id, ann, bo, .. } = running_drill()
    for responder in [ann, bo] { back_cause(responder, id, full_disk) }
    tab = ann.open_tab("/drills/{id}")
    tab.click("Name the cause")
    tab.set_network(:late_request(2s))
    tab.click("Name it")
    back_cause(bo, id, attack)
    expect becomes_true(10s, () => tab.screen().contains("More than half of the team has to back"))
    expect phase(ann, id) is :running
  })
}

test "exactly half isn't enough, and neither the leader nor an outsider has a say" {
  play(() => {
    Party { id, lee, ann, bo, cy } = running_drill()
    reopen(lee, id)
    join_drill(joined("Di"), lee, id)
    for responder in [ann, bo] { back_cause(responder, id, full_disk) }
    naming = Server.causes.name(id, full_disk)
    expect ann.send(naming) fails e and e.message.contains("More than half")
    expect ann.send(Server.room.get(id)).backers_needed == 3
    expect back_cause(lee, id, full_disk) fails e and e.kind is :forbidden
    expect back_cause(cy, id, 3) fails e and e.kind is :invalid

    back_cause(cy, id, full_disk)
    expect lee.send(naming) fails e and e.kind is :forbidden
    expect joined("Mal").send(naming) fails e and e.kind is :not_found
    ann.send(naming)
  })
}

test "a responder whom any leader has disabled counts toward a majority until they're taken off" {
  play(() => {
    (lee, max) = (invited("Lee", :leader).0, invited("Max", :leader).0)
    (ann, (di, di_id)) = (joined("Ann"), invited("Di"))
    id = start_drill(lee, add_scenario(lee, four_checks()), [ann, di])
    max.send(Server.people.set_disabled(di_id, true))
    expect di.send(Server.room.get(id)) fails e and e.kind is :signed_out
    back_cause(ann, id, attack)
    naming = Server.causes.name(id, attack)
    expect ann.send(naming) fails e
      and e.message.starts_with("More than half of the team has to back")
    take_off(lee, id, "Di")
    ann.send(naming)
    expect phase(ann, id) is :ended
  })
}

test "of several people who end a drill at once, one does, and the rest are told" {
  play(() => {
    Party { id, lee, ann, bo, .. } = running_drill()
    for responder in [ann, bo] { back_cause(responder, id, full_disk) }
    naming = Server.causes.name(id, full_disk)
    replies = tasks.map_index(3, i => match i {
      0 => ann.post_call(naming)
      1 => bo.post_call(naming)
      else => lee.post_call(Server.drills.stop(id))
    })

    expect replies.count(reply => reply.status() == 200) == 1
    expect replies.count(reply => reply.contains("This drill has ended.")) == 2
  })
}

test "once a drill has ended, the team sees every finding, and nothing more can happen" {
  play(() => {
    party = running_drill()
    agree_on(party, attack)
    Party { id, lee, cy, .. } = party
    expect cy.send(Server.room.get(id)).checks.all(check => check.finding is not none)
    expect run_checks(cy, id, ["Home page"]) fails e and e.message == "This drill has ended."
    expect post_note(cy, id, "Wait!") fails e and e.message == "This drill has ended."
    expect back_cause(cy, id, full_disk) fails e and e.message == "This drill has ended."
    expect join_drill(joined("Mal"), lee, id) fails e and e.message == "That drill has ended."
    lee.send(Server.drills.start(id))
    expect phase(cy, id) is :ended
  })
}

test "only its leader can stop a drill, and only once it's running" with test_tabs {
  play(() => {
    Party { id, lee, ann, .. } = waiting_drill()
    expect lee.send(Server.drills.stop(id)) fails e and e.message.contains("hasn't started")
    lee.send(Server.drills.start(id))
    expect ann.send(Server.drills.stop(id)) fails e and e.kind is :forbidden
    (leading, playing) = (lee.open_tab("/drills/{id}"), ann.open_tab("/drills/{id}"))
    leading.click("Stop the drill")
    leading.click("Stop it")
    expect becomes_true(2s, () => not playing.is_visible("Your note"))
    expect phase(ann, id) is :ended
  })
}
