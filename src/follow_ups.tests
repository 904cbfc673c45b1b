// These play the scenario in which Feed log leads to Line 412, and that and Compare files lead to
// Test import.
import tasks
import test_tabs { BrowserTab, css }
import server/scenarios { TestClient, becomes_true, wait }
import ../share/scenario { unfolding }
import ./board { post_note, report_on }
import ./checks { check_number, run_checks, wait_until }
import ./drills
import ./main { play }
import ./requests
import ./room
import ./team { Party, join_drill, reopen, running_drill, take_off, teammate_id }

with scenarios

const first_menu: List<Text> = ["Feed log", "Firewall", "Compare files"]

fn Party.menu(self, viewer: TestClient) -> List<Text> {
  viewer.send(Server.room.get(@id)).checks.map(it => it.name)
}

fn Party.expect_hidden(self, responder: TestClient, name: Str) {
  expect not @menu(responder).has(Text(name))
  refusals =
    [check_number(@lee, @id, name), 99].map(it => responder.post_call(Server.checks.run(@id, it)))
  expect refusals[0].body == refusals[1].body and refusals[0].status() == 400
}

fn names(tab: BrowserTab) -> List<Text> { tab.texts(css(".check-name")) }

// Has Lee stop the drill, and opens Ann's debrief.
fn Party.debrief(self) -> BrowserTab {
  @lee.send(Server.drills.stop(@id))
  @ann.open_tab("/drills/{@id}")
}

fn openings(tab: BrowserTab, name: Str) -> List<Text> {
  tab.texts(css("[aria-label='When {name} opened'] li"))
}

test "a follow-up is hidden until its lead has been run, and then works like any check"
    with test_tabs {
  play(() => {
    party = running_drill(scenario: unfolding(), team_size: 2)
    Party { id, ann, bo, .. } = party
    tab = ann.open_tab("/drills/{id}")
    expect names(tab) == first_menu
    expect tab.is_visible("2 checks are hidden, until the right findings open them.")
    expect ["Line 412", "Test import"].all(it => not tab.received_text().contains(it))
    party.expect_hidden(ann, "Line 412")
    expect ann.send(Server.room.get(id)).my_clock == 0

    tab.click("Run Feed log, 3 min")
    expect names(tab) == first_menu + ["Line 412"]
    expect tab.texts(css(".leads")) == ["Follow-up to Feed log"]
    expect tab.is_visible("1 check is hidden, until the right findings open it.")
    tab.click("Run Line 412, 5 min")
    run_checks(ann, id, ["Line 412"])
    expect ann.send(Server.room.get(id)).my_clock == 8 and tab.is_visible("It has an accent.")
    expect party.menu(bo) == first_menu
  })
}

test "a report on a hidden follow-up gives its finding, and leaves it hidden" with test_tabs {
  play(() => {
    party = running_drill(scenario: unfolding(), team_size: 2)
    Party { id, ann, bo, .. } = party
    run_checks(ann, id, ["Feed log", "Line 412"])
    report_on(ann, id, "Line 412")
    run_checks(bo, id, ["Compare files"])
    tab = bo.open_tab("/drills/{id}")
    expect tab.texts(css(".topic")) == ["Line 412"] and names(tab) == first_menu + ["Test import"]
    expect tab.texts(css(".leads")) == ["Follow-up to Line 412 + Compare files"]
    party.expect_hidden(bo, "Line 412")
    expect [copy ann, copy bo].map(it => it.send(Server.board.notes(id)).last()?.about?.area)
      == [some(:feed), none]

    tab.click("Run Test import, 4 min")
    expect tab.is_visible("1 check is hidden, until the right findings open it.")
    expect not tab.received_text().contains("It has an accent.")

    ended = party.debrief()
    expect ended.texts(css(".stats dd"))[..5]
      == ["16 min", "Within the target of 20", "8 min", "One person would have taken 24", "0 min"]
    expect openings(ended, "Line 412") == ["Opened for Ann at minute 3", "Never opened for Bo"]
    expect openings(ended, "Test import") == ["Opened for Bo at minute 12", "Never opened for Ann"]
  })
}

test "a follow-up opens when a report on its lead arrives, and never for a general note"
    with test_tabs {
  is_reported = each(true, false)
  play(() => {
    party = running_drill(scenario: unfolding(), team_size: 2)
    Party { id, ann, bo, .. } = party
    tab = ann.open_tab("/drills/{id}")
    run_checks(bo, id, ["Firewall", "Feed log"])
    post_note(bo, id, "The feed log is odd.")
    if is_reported { report_on(bo, id, "Feed log") }
    for minute in [5, 11] {
      party.expect_hidden(ann, "Line 412")
      wait_until(ann, id, minute)
    }

    if not is_reported {
      party.expect_hidden(ann, "Line 412")
      return
    }

    wait(2s)
    tab.click("Run Line 412, 5 min")
    expect tab.texts(css(".digits"))[0] == "16 min"
    expect not tab.received_text().contains("A line was refused.")

    ended = party.debrief()
    expect ended.is_visible("Line 412, minutes 11 to 16")
    expect openings(ended, "Line 412") == ["Opened for Ann, Bo at minute 11"]
  })
}

test "a follow-up opens at once for someone who is ahead of the report" with test_tabs {
  play(() => {
    party = running_drill(scenario: unfolding(), team_size: 2)
    Party { id, ann, bo, .. } = party
    run_checks(bo, id, ["Compare files"])
    tab = bo.open_tab("/drills/{id}")
    run_checks(ann, id, ["Feed log"])
    report_on(ann, id, "Feed log")
    expect becomes_true(2s, () => names(tab) == first_menu + ["Line 412"])

    ended = party.debrief()
    for viewer in [ann, bo] { expect party.menu(viewer).size == 5 }
    expect ended.texts(css(".fact strong")) == first_menu + ["Line 412", "Test import"]
    expect openings(ended, "Line 412")
      == ["Opened for Ann at minute 3", "Opened for Bo at minute 12"]
    expect ended.texts(css(".fate")) == ["Nobody ran this follow-up. It never opened for anyone."]
  })
}

test "a follow-up opens for a newcomer, and stays open once its lead's reporter is off" {
  play(() => {
    party = running_drill(scenario: unfolding(), team_size: 2)
    Party { id, lee, ann, cy, .. } = party
    take_off(lee, id, "Bo")
    run_checks(ann, id, ["Feed log"])
    report_on(ann, id, "Feed log")
    reopen(lee, id)
    join_drill(cy, lee, id)
    party.expect_hidden(cy, "Line 412")
    wait_until(cy, id, 3)
    expect party.menu(cy) == first_menu + ["Line 412"]
    take_off(lee, id, "Ann")
    run_checks(cy, id, ["Line 412"])
    expect cy.send(Server.room.get(id)).my_clock == 8
  })
}

test "a follow-up that races the report on its lead is run after it, or is refused for free" {
  play(() => {
    party = running_drill(scenario: unfolding(), team_size: 2)
    Party { id, ann, bo, .. } = party
    run_checks(ann, id, ["Feed log"])
    run_checks(bo, id, ["Firewall"])
    (lead, follow_up) =
      (check_number(party.lee, id, "Feed log"), check_number(party.lee, id, "Line 412"))
    simulate(only: [], () => {
      statuses = tasks.map_index(2, i => {
        if i == 0 {
          return ann.post_call(Server.board.post(id, lead, "It's odd.")).status()
        }

        bo.post_call(Server.checks.run(id, follow_up)).status()
      })

      expect (statuses[0], statuses[1], bo.send(Server.room.get(id)).my_clock else 0) is (
        200,
        200,
        13,
      ) | (200, 400, 8)
    })
  })
}

test "the debrief says when a key follow-up that nobody ran first opened" with test_tabs {
  play(() => {
    party = running_drill(scenario: unfolding(), team_size: 2)
    run_checks(party.bo, party.id, ["Compare files"])
    report_on(party.bo, party.id, "Compare files")
    run_checks(party.ann, party.id, ["Feed log", "Firewall", "Line 412"])
    report_on(party.ann, party.id, "Line 412")
    run_checks(party.bo, party.id, ["Firewall"])
    expect party.debrief().texts(css(".fate"))
      == ["Nobody ran this follow-up, though it first opened at minute 16."]
  })
}

test "a report that's posted after someone was taken off opens nothing for them" with test_tabs {
  play(() => {
    party = running_drill(scenario: unfolding(), team_size: 2)
    run_checks(party.bo, party.id, ["Firewall"])
    take_off(party.lee, party.id, "Bo")
    run_checks(party.ann, party.id, ["Feed log"])
    report_on(party.ann, party.id, "Feed log")
    expect openings(party.debrief(), "Line 412")
      == ["Opened for Ann at minute 3", "Never opened for Bo"]
  })
}

// ## Requests

test "a request for a follow-up isn't shown to the person asked until it opens for them"
    with test_tabs {
  play(() => {
    party = running_drill(scenario: unfolding(), team_size: 2)
    Party { id, lee, ann, bo, .. } = party
    run_checks(ann, id, ["Feed log"])
    before = bo.send(Server.room.get(id))
    (anns, bos) = (ann.open_tab("/drills/{id}"), bo.open_tab("/drills/{id}"))
    anns.click("Ask a teammate to run Line 412")
    anns.click("Bo (0 min)")
    wait(2s)
    expect anns.texts(css(".asked")) == ["Ann asked Bo"]
    expect anns.is_visible("Bo only sees this once the follow-up is open for them.")
    expect bo.send(Server.room.get(id)) == before and not bos.received_text().contains("Line 412")
    party.expect_hidden(bo, "Line 412")

    lees = lee.open_tab("/drills/{id}")
    expect lees.count(css(".asked")) == 0
    lees.click("Show the findings and the cause")
    expect lees.texts(css(".asked")) == ["Ann asked Bo"]

    report_on(ann, id, "Feed log")
    wait_until(bo, id, 3)
    expect becomes_true(2s, () => bos.texts(css(".request p")) == ["Ann asks you to run Line 412"])
  })
}

// Ann has run Line 412, and has asked Bo to.
test "asking, declining or withdrawing a hidden follow-up is refused as if it weren't on the menu" {
  play(() => {
    Party { id, lee, ann, bo, .. } = running_drill(scenario: unfolding(), team_size: 2)
    run_checks(ann, id, ["Feed log", "Line 412"])
    (hidden, ann_id) = (check_number(lee, id, "Line 412"), teammate_id(lee, id, "Ann"))
    ann.send(Server.requests.ask(id, hidden, teammate_id(lee, id, "Bo")))
    for check in [hidden, check_number(lee, id, "Test import"), 99] {
      for reply in [
        bo.post_call(Server.requests.ask(id, check, ann_id)),
        bo.post_call(Server.requests.decline(id, check, ann_id)),
        bo.post_call(Server.requests.withdraw(id, check, ann_id)),
      ] {
        expect reply.body == bo.post_call(Server.checks.run(id, 99)).body
      }
    }

    expect lee.send(Server.room.get(id)).checks[hidden].request?.asked.name == "Bo"
  })
}

// ## The leader

test "the leader's switch shows the follow-ups, and whom each has opened for" with test_tabs {
  play(() => {
    Party { id, lee, ann, bo, .. } = running_drill(scenario: unfolding(), team_size: 2)
    run_checks(bo, id, ["Firewall"])
    take_off(lee, id, "Bo")
    run_checks(ann, id, ["Feed log"])
    report_on(ann, id, "Feed log")
    tab = lee.open_tab("/drills/{id}")
    expect names(tab) == first_menu and not tab.screen().contains("Opened for")
    expect tab.is_visible("2 checks are hidden, until the right findings open them.")

    tab.click("Show the findings and the cause")
    expect names(tab) == first_menu + ["Line 412", "Test import"]
    expect tab.texts(css(".opened")) == ["Opened for Ann", "Not open for anyone yet"]
    expect not tab.screen().contains("hidden")
    tab.click("Put Bo back")
    expect tab.texts(css(".opened"))[0] == "Opened for Ann, Bo"
    tab.click("Take Bo off the team")
    expect tab.texts(css(".opened"))[0] == "Opened for Ann, Bo"
  })
}
