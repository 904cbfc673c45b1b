import tasks
import test_tabs { BrowserTab, css }
import server/scenarios { TestClient, becomes_true, kill, start, wait }
import ./account { joined }
import ./drills
import ./library
import ./main { play }
import ./presses { let_screen_settle }
import ./room
import ./team { Party, join_drill, open_drill, running_drill, waiting_drill }
import ../share/scenario { short_outage }

with scenarios

// Tests go by a check's name, since its number depends on the scenario and on chance. This panics
// if the viewer can't see it, so that a test never takes that for the refusal which it expects.
pub fn check_number(viewer: TestClient, id: Str, name: Str) -> Int {
  seen = viewer.send(Server.room.get(id)) catch _ { panic("they aren't in the drill") }
  seen.checks.first_where(it => it.name == name)?.number else panic("it isn't on their menu")
}

pub fn run_checks(responder: TestClient, id: Str, names: [Str]) {
  for name in names {
    responder.send(Server.checks.run(id, check_number(responder, id, name)))
  }
}

pub fn clocks(viewer: TestClient, id: Str) -> List<Int> {
  viewer.send(Server.room.get(id)).team.map(it => it.clock)
}

fn findings(tab: BrowserTab) -> List<Text> { tab.texts(css(".finding p")) }

test "each person reads only their own findings, and the team's time is the highest clock"
    with test_tabs {
  play(() => {
    Party { id, ann, bo, .. } = running_drill()
    (anns, bos) = (ann.open_tab("/drills/{id}"), bo.open_tab("/drills/{id}"))
    anns.click("Run Home page, 3 min")
    anns.click("Run Feed log, 5 min")
    expect becomes_true(1s, () => bos.texts(css(".digits"))[1] == "8 min")
    let_screen_settle()
    bos.click("Run Disk space, 12 min")
    expect becomes_true(2s, () => anns.is_visible("Run by Bo"))

    expect findings(anns) == ["It says 8:15.", "A write failed."]
    expect findings(bos) == ["No bytes are free."]
    expect not anns.received_text().contains("No bytes") and not bos.is_visible("Key finding")
    expect anns.texts(css(".digits")) == ["8 min", "12 min", "20 min"]
    expect anns.texts(css(".clock-row")) == ["Ann (you) 8 min", "Bo 12 min", "Cy 0 min"]
    expect anns.attribute(css(".fill.highest"), "style")?.contains("width: 60%") == true
  })
}

test "repeating a teammate's check asks first, and then costs its full price" with test_tabs {
  play(() => {
    Party { id, ann, bo, .. } = running_drill()
    run_checks(ann, id, ["Call the vendor"])
    run_checks(bo, id, ["Home page"])
    tab = bo.open_tab("/drills/{id}")
    tab.click("Run Call the vendor, 20 min")
    expect tab.is_visible("This has already been run by Ann") and clocks(bo, id) == [20, 3, 0]
    expect tab.count(css(".late")) == 0
    tab.click("Run it anyway")
    expect tab.is_visible("Run by you, Ann") and clocks(bo, id) == [20, 23, 0]
    expect tab.texts(css(".late .digits")) == ["23 min"]
    expect tab.attribute(css(".fill.highest"), "style")?.contains("width: 100%") == true
  })
}

test "the leader sees every finding and the cause, but not until they ask" with test_tabs {
  play(() => {
    Party { id, lee, .. } = running_drill()
    tab = lee.open_tab("/drills/{id}")
    expect findings(tab).is_empty() and not tab.screen().contains("True cause")
    tab.click("Show the findings and the cause")
    expect findings(tab)
      == ["It says 8:15.", "A write failed.", "No bytes are free.", "They sent it."]
    expect tab.is_visible("True cause: Full disk") and tab.count(css(".finding .badge")) == 2
  })
}

test "a check is charged once, whatever the network does" with test_tabs {
  play(() => {
    Party { id, ann, .. } = running_drill()
    tab = ann.open_tab("/drills/{id}")
    tab.set_network(each(:lost_request(1), :lost_reply(1), :repeat(5s)))
    tab.click("Run Feed log, 5 min")
    wait(45s)
    expect clocks(ann, id) == [5, 0, 0] and findings(tab) == ["A write failed."]
  })
}

test "when everyone runs every check twice at once, each pays for each once" {
  play(() => {
    Party { id, ann, bo, cy, .. } = running_drill()
    team = [copy ann, bo, cy]
    simulate(only: [], () => {
      replies = tasks.map_index(24, i => team[i % 3].post_call(Server.checks.run(id, i % 4)))
      expect replies.all(reply => reply.status() == 200)
    })

    expect clocks(ann, id) == [40, 40, 40]
  })
}

test "a check that's pressed on two devices at once is charged once" {
  play(() => {
    Party { id, ann, .. } = running_drill()
    running = Server.checks.run(id, check_number(ann, id, "Feed log"))
    simulate(only: [], () => {
      replies = tasks.map_index(2, _ => ann.post_call(running))
      expect replies.all(reply => reply.status() == 200)
    })

    expect clocks(ann, id) == [5, 0, 0]
  })
}

test "a check is charged once, even if the server crashes or its disk fails" {
  play(() => {
    Party { id, ann, .. } = running_drill()
    running = Server.checks.run(id, check_number(ann, id, "Disk space"))
    _ = simulate(() => ann.post_call(running))
    run_checks(ann, id, ["Disk space"])
    kill()
    start([])
    run_checks(ann, id, ["Disk space"])
    expect clocks(ann, id) == [12, 0, 0]
  })
}

test "a check is refused before the start, off the menu, and to anyone who isn't on the team" {
  play(() => {
    Party { id, lee, ann, .. } = waiting_drill()
    running = Server.checks.run(id, check_number(lee, id, "Home page"))
    expect ann.send(running) fails e and e.message == "This drill hasn't started yet."
    lee.send(Server.drills.start(id))
    expect lee.send(running) fails e and e.kind is :forbidden
    expect joined("Mal").send(running) fails e and e.kind is :not_found
    for number in [-1, 4] {
      expect ann.send(Server.checks.run(id, number)) fails e and e.kind is :invalid
    }

    expect clocks(ann, id) == [0, 0, 0]
  })
}

test "a drill outlives its scenario, and has its own clocks and findings" {
  play(() => {
    Party { id, lee, ann, .. } = running_drill()
    scenario = copy lee.send(Server.library.list())[0]
    second = open_drill(lee, scenario.id, [])
    lee.send(Server.library.delete(calls.Seen.of(scenario)))
    join_drill(ann, lee, second)
    run_checks(ann, id, ["Call the vendor"])
    number = check_number(ann, id, "Call the vendor")
    expect ann.send(Server.room.get(id)).checks[number].finding == "They sent it."
    expect ann.send(Server.room.get(second)).checks[number].finding is none
    expect clocks(ann, second) == [0]
  })
}

// ## Waiting

pub fn wait_until(responder: TestClient, id: Str, minute: Int) {
  responder.send(Server.checks.wait(id, minute))
}

test "a wait never turns a clock back or passes the team's time, and isn't a repeat"
    with test_tabs {
  play(() => {
    Party { id, lee, ann, bo, .. } = running_drill(scenario: short_outage(), team_size: 2)
    run_checks(bo, id, ["Disk space"])
    for minute in [13, Int.max_value()] {
      expect wait_until(ann, id, minute) fails e
        and e.message == "You can't wait past the team's time."
    }

    expect wait_until(lee, id, each(0, 12)) fails e and e.kind is :forbidden
    for minute in [12, 12, 5, -Int.max_value()] { wait_until(ann, id, minute) }
    expect clocks(ann, id) == [12, 12]
    run_checks(ann, id, ["Disk space", "Disk space"])
    expect clocks(ann, id) == [24, 12]

    lee.send(Server.drills.stop(id))
    for responder in [ann, bo] {
      expect wait_until(responder, id, 24) fails e and e.message == "This drill has ended."
    }

    expect ann.open_tab("/drills/{id}").texts(css(".stats dd"))[..5]
      == ["24 min", "4 over the target of 20", "0 min", "One person would have taken 12", "12 min"]
  })
}

test "a wait is refused before the start, and to an outsider" {
  play(() => {
    Party { id, lee, ann, .. } = waiting_drill()
    expect wait_until(ann, id, 0) fails e and e.message == "This drill hasn't started yet."
    lee.send(Server.drills.start(id))
    expect wait_until(joined("Mal"), id, 0) fails e and e.kind is :not_found
  })
}

test "when several wait at once, each ends at the latest minute that they asked for" {
  play(() => {
    Party { id, ann, bo, cy, .. } = running_drill()
    run_checks(cy, id, ["Call the vendor"])
    waits = [(copy ann, 12), (copy ann, 5), (copy ann, 12), (copy bo, 20), (copy bo, 3)]
    simulate(only: [], () => {
      replies = tasks.map_index(5, i => waits[i].0.post_call(Server.checks.wait(id, waits[i].1)))
      expect replies.all(reply => reply.status() == 200)
    })

    kill()
    start([])
    expect clocks(ann, id) == [12, 20, 20]
  })
}
