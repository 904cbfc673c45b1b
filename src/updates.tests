// These play the scenario whose updates are written as "Clerk arrives" at minute 12, "Reporter
// calls" at 5 and "Governor calls" at 60.
import calls
import tasks
import test_tabs { css }
import server/scenarios { TestClient, kill, start, wait }
import ../share/scenario { Scenario, Update, unfolding }
import ./board { post_note }
import ./checks { check_number, run_checks, wait_until }
import ./main { play }
import ./team { Party, running_drill }
import ./room
import ./drills
import ./library { newest_scenario_id }

with scenarios

fn Party.board(self, viewer: TestClient) -> List<Text> {
  viewer.send(Server.board.notes(@id)).map(it => "{it.minute} {it.text}")
}

const first_two: List<Text> = ["5 Reporter calls", "12 Clerk arrives"]

test "updates are posted once, as the team's time gets to them, and reach people like any note"
    with test_tabs {
  play(() => {
    party = running_drill(scenario: unfolding(), team_size: 2)
    Party { id, lee, ann, bo, .. } = party
    tab = ann.open_tab("/drills/{id}")
    tab.click("Run Feed log, 3 min")
    expect party.board(lee).is_empty() and tab.count(css(".later")) == 0

    run_checks(bo, id, ["Compare files"])
    for viewer in [bo, lee] { expect party.board(viewer) == first_two }
    wait(2s)
    expect tab.is_visible("2 later notes, the earliest at minute 5")
    expect ["Reporter", "Clerk", "Governor"].all(it => not tab.received_text().contains(it))
    tab.click("Wait until minute 5")
    expect tab.texts(css(".note p")) == ["Update · minute 5", "Reporter calls"]
    expect tab.count(css(".note .avatar")) == 0

    kill()
    start([])
    run_checks(bo, id, ["Firewall"])
    for viewer in [bo, lee] { expect party.board(viewer) == first_two }

    lee.send(Server.drills.stop(id))
    ended = ann.open_tab("/drills/{id}")
    (minutes, deeds) = (ended.texts(css(".story .minute")), ended.texts(css(".story .deed")))
    expect List.filled_by(deeds.size, i => "{minutes[i]}|{deeds[i]}") == [
      "3 min|Ann finished “Feed log”",
      "5 min|Ann waited from minute 3 to 5",
      "|Update",
      "12 min|Bo finished “Compare files”",
      "|Update",
      "20 min|Bo finished “Firewall”",
    ]
    expect ended.texts(css(".story .update")) == ["Reporter calls", "Clerk arrives"]
    expect ended.is_visible("Updates that were never posted")
    expect ended.texts(css(".updates p")) == ["Minute 60", "Governor calls"]
  })
}

test "the leader's switch shows the updates still to come, which editing the scenario doesn't change"
    with test_tabs {
  play(() => {
    party = running_drill(scenario: unfolding(), team_size: 2)
    Party { id, lee, ann, .. } = party
    var edited = Scenario { ..unfolding(), updates: [Update { id: 7, minute: 1, text: "New" }] }
    edited.checks[3].leads = [2]
    scenario_id = newest_scenario_id(lee)
    _ = lee.send(Server.library.update(scenario_id, calls.Edit.of(unfolding(), edited)))

    tab = lee.open_tab("/drills/{id}")
    expect not tab.screen().contains("Reporter calls")
    tab.click("Show the findings and the cause")
    expect tab.texts(css(".updates .prose"))
      == ["Reporter calls", "Clerk arrives", "Governor calls"]
    run_checks(ann, id, ["Feed log", "Line 412"])
    wait(2s)
    expect tab.texts(css(".updates p"))
      == ["Minute 12", "Clerk arrives", "Minute 60", "Governor calls"]
    expect party.board(lee) == ["5 Reporter calls"]
  })
}

test "updates of one minute go as written, and after a note that was posted before their check" {
  updates = [(9, "B"), (3, "Z"), (9, "A"), (9, "C")]
  written = Scenario {
    ..unfolding(),
    updates: List.filled_by(4, i => Update { id: 9 - i, minute: updates[i].0, text: updates[i].1 }),
  }

  play(() => {
    party = running_drill(scenario: written, team_size: 2)
    Party { id, lee, ann, bo, .. } = party
    run_checks(ann, id, ["Firewall"])
    post_note(ann, id, "Mine")
    run_checks(ann, id, ["Feed log"])
    wait_until(bo, id, 11)
    for viewer in [lee, ann, bo] {
      expect party.board(viewer) == ["3 Z", "8 Mine", "9 B", "9 A", "9 C"]
    }
  })
}

test "an update counts toward nobody's 200 notes, and is posted though they've used them up" {
  set_time_limit(2m)
  play(() => {
    party = running_drill(scenario: unfolding(), team_size: 2)
    Party { id, lee, ann, .. } = party
    run_checks(ann, id, ["Firewall"])
    for _ in 0..200 { post_note(ann, id, "More") }
    run_checks(ann, id, ["Compare files"])
    expect party.board(lee).filter(it => it != "8 More") == first_two
  })
}

test "when several checks pass an update's minute at once, it's posted once" {
  play(() => {
    party = running_drill(scenario: unfolding(), team_size: 2)
    (team, check) =
      ([copy party.ann, copy party.bo], check_number(party.lee, party.id, "Compare files"))
    simulate(only: [], () => {
      replies = tasks.map_index(3, i => team[i % 2].post_call(Server.checks.run(party.id, check)))
      expect replies.all(reply => reply.status() == 200)
    })

    expect party.board(party.lee) == first_two
  })
}

test "a check and its updates are saved together, even if the server crashes or its disk fails" {
  play(() => {
    party = running_drill(scenario: unfolding(), team_size: 2)
    Party { id, lee, bo, .. } = party
    check = check_number(lee, id, "Compare files")
    _ = simulate(() => bo.post_call(Server.checks.run(id, check)))
    is_saved = lee.send(Server.room.get(id)).team_time == 12
    expect party.board(lee) == if is_saved { first_two } else { [] }
    run_checks(bo, id, ["Compare files"])
    expect party.board(lee) == first_two
  })
}
