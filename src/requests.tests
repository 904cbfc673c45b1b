import tasks
import test_tabs { BrowserTab, css }
import server/scenarios { TestClient, becomes_true, kill, start, wait }
import ../share/scenario { three_checks }
import ./account { joined, rename_to, signed_in }
import ./causes { agree_on, attack }
import ./checks { check_number, clocks, run_checks }
import ./drills
import ./main { play }
import ./people { invited }
import ./room
import ./team { Party, join_drill, reopen, running_drill, take_off, waiting_drill }
import ./board

with scenarios

fn Party.requests(self, viewer: TestClient) -> List<Text> {
  viewer.send(Server.room.get(@id)).checks.filter_map(check => {
    check.request.map(it => "{it.asker.name} asked {it.asked.name} for {check.name}")
  })
}

test "a request goes for good when either of its people is taken off" {
  play(() => {
    party = running_drill(scenario: three_checks())
    Party { id, lee, ann, bo, .. } = party
    party.ask(ann, "Bo", "Firewall")
    party.ask(bo, "Cy", "Feed log")
    party.ask(ann, "Cy", "Compare files")
    take_off(lee, id, "Bo")
    expect party.requests(lee) == ["Ann asked Cy for Compare files"]
    expect party.ask(ann, "Bo", "Firewall") fails e
      and e.message == "That person isn't on the team."
    expect party.ask(bo, "Cy", "Firewall") fails e and e.kind is :not_found

    for name in ["Bo", "Cy"] { lee.send(Server.team.set_off(id, party.id_of(name), false)) }
    for viewer in [lee, bo] {
      expect party.requests(viewer) == ["Ann asked Cy for Compare files"]
    }
  })
}

test "a request that isn't between two teammates is refused with the reason, and changes nothing" {
  play(() => {
    party = running_drill(scenario: three_checks())
    Party { id, lee, ann, cy, .. } = party
    (mal, mal_id) = invited("Mal")
    lee_id = signed_in("admin").send(Server.people.list()).first_where(it => it.name == "Lee")?.id
      else panic("everyone is listed")
    party.ask(cy, "Ann", "Firewall")
    (before, check) = (lee.send(Server.room.get(id)), check_number(lee, id, "Firewall"))

    expect party.ask(ann, "Ann", "Firewall") fails e and e.message == "You can't ask yourself."
    expect ann.send(Server.requests.ask(id, check, lee_id)) fails e
      and e.message == "The leader knows the answer, so can't be asked."
    for stranger_id in [mal_id, "nobody"] {
      expect ann.send(Server.requests.ask(id, check, stranger_id)) fails e
        and e.message == "That person isn't on the team."
    }

    expect party.ask(lee, "Bo", "Firewall") fails e
      and e.message == "You lead this drill, so that's up to the team."
    expect party.ask(mal, "Bo", "Firewall") fails e and e.kind is :not_found
    for number in [-1, 3] {
      expect ann.send(Server.requests.ask(id, number, party.id_of("Bo"))) fails e
        and e.message == "That check isn't on the menu."
    }

    expect lee.send(Server.room.get(id)) == before
  })
}

test "nobody asks before a drill starts or after it ends, and its requests end with it" {
  play(() => {
    party = waiting_drill(scenario: three_checks())
    Party { id, lee, ann, .. } = party
    expect party.ask(ann, "Bo", "Firewall") fails e
      and e.message == "This drill hasn't started yet."
    lee.send(Server.drills.start(id))
    expect party.requests(lee).is_empty()
    party.ask(ann, "Bo", "Firewall")
    if each(true, false) { agree_on(party, attack) } else { lee.send(Server.drills.stop(id)) }
    expect party.ask(ann, "Bo", "Firewall") fails e and e.message == "This drill has ended."
    for viewer in [lee, ann] { expect party.requests(viewer).is_empty() }
  })
}

test "a request stays until the person asked runs that check, whatever else is run" {
  play(() => {
    party = running_drill(scenario: three_checks())
    Party { id, ann, bo, cy, .. } = party
    party.ask(ann, "Bo", "Firewall")
    run_checks(bo, id, ["Feed log"])
    for other in [ann, cy] { run_checks(other, id, ["Firewall"]) }
    expect party.requests(cy) == ["Ann asked Bo for Firewall"]
    party.ask(cy, "Bo", "Firewall")
    run_checks(bo, id, ["Firewall"])
    expect party.requests(cy).is_empty() and clocks(party.lee, id) == [8, 11, 8]
    expect party.ask(ann, "Bo", "Firewall") fails e
      and e.message == "Bo has already run that check."
  })
}

// ## Declining and withdrawing

const has_gone = "That request has gone, or has been replaced."

test "only the person asked declines a request, and only the asker withdraws it" {
  play(() => {
    party = running_drill(scenario: three_checks())
    Party { lee, ann, bo, cy, .. } = party
    party.ask(ann, "Bo", "Firewall")
    for other in [ann, cy, lee, joined("Mal")] {
      for name in ["Ann", "Bo"] { expect party.decline(other, name, "Firewall") fails _ }
    }

    for other in [bo, cy, lee, signed_in("mal")] {
      for name in ["Ann", "Bo"] { expect party.withdraw(other, name, "Firewall") fails _ }
    }

    expect party.requests(lee) == ["Ann asked Bo for Firewall"]
    if each(true, false) {
      party.decline(bo, "Ann", "Firewall")
    } else {
      party.withdraw(ann, "Bo", "Firewall")
    }

    expect party.requests(lee).is_empty() and clocks(lee, party.id) == [0, 0, 0]
    expect party.decline(bo, "Ann", "Firewall") fails e and e.message == has_gone
  })
}

test "a late press leaves a newer request standing, even one that's to or from the same person" {
  play(() => {
    party = running_drill(scenario: three_checks())
    Party { lee, ann, bo, cy, .. } = party
    for check in ["Feed log", "Firewall"] { party.ask(ann, "Bo", check) }
    party.ask(cy, "Bo", "Feed log")
    party.ask(ann, "Cy", "Firewall")
    expect party.decline(bo, "Ann", "Feed log") fails e and e.message == has_gone
    expect party.withdraw(ann, "Bo", "Firewall") fails e and e.message == has_gone
    expect party.requests(lee) == ["Cy asked Bo for Feed log", "Ann asked Cy for Firewall"]
  })
}

// ## At once

test "a request that races the person asked's running it, or their being taken off, doesn't stand" {
  is_run = each(true, false)
  play(() => {
    party = running_drill(scenario: three_checks())
    Party { id, lee, ann, bo, .. } = party
    (bo_id, check) = (party.id_of("Bo"), check_number(lee, id, "Firewall"))
    simulate(only: [], () => {
      statuses = tasks.map_index(2, i => {
        if i == 0 {
          return ann.post_call(Server.requests.ask(id, check, bo_id)).status()
        }

        if is_run { return bo.post_call(Server.checks.run(id, check)).status() }

        lee.post_call(Server.team.set_off(id, bo_id, true)).status()
      })

      expect statuses[0] is 200 | 400 and statuses[1] == 200
    })

    expect party.requests(lee).is_empty() and clocks(lee, id) == [0, if is_run { 8 } else { 0 }, 0]
  })
}

test "when a request is declined, withdrawn and replaced at once, the new one stands" {
  play(() => {
    party = running_drill(scenario: three_checks())
    Party { id, lee, ann, bo, cy } = party
    party.ask(ann, "Bo", "Firewall")
    (ann_id, bo_id) = (party.id_of("Ann"), party.id_of("Bo"))
    check = check_number(lee, id, "Firewall")
    simulate(only: [], () => {
      statuses = tasks.map_index(3, i => match i {
        0 => bo.post_call(Server.requests.decline(id, check, ann_id)).status()
        1 => ann.post_call(Server.requests.withdraw(id, check, bo_id)).status()
        else => cy.post_call(Server.requests.ask(id, check, bo_id)).status()
      })

      expect statuses is [200, 400, 200] | [400, 200, 200] | [400, 400, 200]
    })

    expect party.requests(lee) == ["Cy asked Bo for Firewall"] and clocks(lee, id) == [0, 0, 0]
  })
}

// ## The page

fn Party.tab(self, viewer: TestClient) -> BrowserTab { viewer.open_tab("/drills/{@id}") }

fn offered(tab: BrowserTab) -> List<Text> { tab.texts(css("[role=menuitem]")) }

// What the menu says of requests under each of the three checks.
fn under_checks(tab: BrowserTab) -> List<Text> {
  [1, 2, 3].map(place => tab.texts(css(".check:nth-child({place}) .asked")).join(" and "))
}

fn lines(tab: BrowserTab) -> List<Text> { tab.texts(css(".request p")) }

test "a request is free, and every menu shows it at once" with test_tabs {
  play(() => {
    party = running_drill(scenario: three_checks())
    Party { id, lee, ann, bo, cy } = party
    run_checks(ann, id, ["Compare files"])
    run_checks(bo, id, ["Feed log"])
    (anns, bos, cys, lees) = (party.tab(ann), party.tab(bo), party.tab(cy), party.tab(lee))
    anns.click("Ask a teammate to run Firewall")
    expect offered(anns) == ["Cy (0 min)", "Bo (3 min)"]
    anns.click("Bo (3 min)")
    wait(2s)
    for tab in [anns, bos, cys, lees] { expect under_checks(tab) == ["", "Ann asked Bo", ""] }
    expect [copy anns, copy bos, copy cys, copy lees].map(tab => lines(tab))
      == [[], ["Ann asks you to run Firewall"], [], []]
    expect clocks(lee, id) == [12, 3, 0] and lee.send(Server.board.notes(id)).is_empty()
    expect not lees.is_visible("Ask a teammate to run Firewall")

    withdraw = "Withdraw your request for Firewall"
    for tab in [bos, cys, lees] { expect not tab.is_visible(withdraw) }
    anns.click(withdraw)
    wait(2s)
    for tab in [anns, bos, cys, lees] { expect under_checks(tab) == ["", "", ""] }
  })
}

test "teammates with one clock are offered by name, and nobody who is off the team is"
    with test_tabs {
  play(() => {
    party = running_drill(scenario: three_checks())
    Party { id, lee, ann, bo, .. } = party
    reopen(lee, id)
    newcomer = joined("Di")
    rename_to(newcomer, "al")
    join_drill(newcomer, lee, id)
    run_checks(ann, id, ["Feed log"])
    take_off(lee, id, "Bo")
    tab = party.tab(party.cy)
    tab.click("Ask a teammate to run Feed log")
    expect offered(tab) == ["al (0 min)", "Ann (3 min)"]
    tab.click("Ann (3 min)")
    expect tab.screen().contains("Ann has already run that check.")

    lee.send(Server.team.set_off(id, party.id_of("Bo"), false))
    wait(2s)
    tab.click("Ask a teammate to run Feed log")
    expect offered(tab) == ["al (0 min)", "Bo (0 min)", "Ann (3 min)"]
    for name in ["al", "Ann", "Bo"] { take_off(lee, id, name) }
    expect becomes_true(2s, () => not tab.is_visible("Ask a teammate to run Feed log"))
  })
}

test "running a check from its line shows the finding, and ends the request" with test_tabs {
  play(() => {
    party = running_drill(scenario: three_checks())
    Party { lee, ann, bo, cy, .. } = party
    party.ask(ann, "Bo", "Firewall")
    (anns, bos, cys, lees) = (party.tab(ann), party.tab(bo), party.tab(cy), party.tab(lee))
    bos.click(css(".request button", text: "Run · 8 min"))
    wait(2s)
    expect bos.texts(css(".finding p")) == ["It's quiet."] and clocks(lee, party.id) == [0, 8, 0]
    expect bos.is_focused(css(".check:has(.finding)"))
    for tab in [anns, bos, cys, lees] {
      expect under_checks(tab) == ["", "", ""] and lines(tab).is_empty()
    }

    expect anns.texts(css(".runners")) == ["Run by Bo"] and anns.count(css(".finding")) == 0
    expect party.ask(ann, "Bo", "Firewall") fails e
      and e.message == "Bo has already run that check."
    party.ask(ann, "Cy", "Firewall")
    expect becomes_true(2s, () => lines(cys) == ["Ann asks you to run Firewall"])
  })
}

test "requests are listed cheapest first, are counted on a phone, and survive a restart"
    with test_tabs {
  play(() => {
    party = running_drill(scenario: three_checks())
    Party { ann, bo, cy, .. } = party
    party.ask(ann, "Bo", "Compare files")
    party.ask(cy, "Bo", "Feed log")
    both: List<Text> = ["Cy asks you to run Feed log", "Ann asks you to run Compare files"]
    (anns, bos) = (party.tab(ann), party.tab(bo))
    for tab in [anns, bos] { tab.resize(390, 800) }
    expect lines(bos) == both and bos.is_visible("Checks (2)")
    expect anns.texts(css("[role=tab]"))[0] == "Checks"

    kill()
    start([])
    bos.reload()
    expect lines(bos) == both and bos.is_visible("Checks (2)")
    bos.click("No thanks to Feed log")
    expect lines(bos) == both[1..] and bos.is_visible("Checks (1)")
    anns.click("Withdraw your request for Compare files")
    expect becomes_true(5s, () => lines(bos).is_empty())
    expect bos.texts(css("[role=tab]"))[0] == "Checks" and clocks(party.lee, party.id) == [0, 0, 0]
  })
}

// The drill numbers these by area, which is neither order.
test "requests that cost the same are listed by the check's name" with test_tabs {
  var scenario = three_checks()
  for edit check in scenario.checks { check.minutes = 8 }
  (scenario.checks[0].area, scenario.checks[2].area) = (:people, :servers)
  scenario.checks[2].name = "compare files"
  play(() => {
    party = running_drill(scenario: scenario)
    for check in scenario.checks { party.ask(party.ann, "Bo", check.name) }
    expect party.tab(party.bo).texts(css(".request strong"))
      == ["compare files", "Feed log", "Firewall"]
  })
}

test "a new request replaces the last, and a late no leaves it standing" with test_tabs {
  play(() => {
    party = running_drill(scenario: three_checks())
    Party { lee, ann, bo, cy, .. } = party
    party.ask(ann, "Bo", "Firewall")
    (anns, bos, cys, lees) = (party.tab(ann), party.tab(bo), party.tab(cy), party.tab(lee))
    bos.set_network(:late_request(5s))
    bos.click("No thanks to Firewall")
    party.ask(cy, "Ann", "Firewall")
    bos.set_network(:ok)
    expect becomes_true(10s, () => bos.screen().contains(has_gone))
    expect party.withdraw(lee, "Ann", "Firewall") fails e and e.kind is :forbidden
    wait(10s)
    expect lines(bos).is_empty() and lines(anns) == ["Cy asks you to run Firewall"]
    for tab in [anns, bos, cys, lees] { expect under_checks(tab) == ["", "Cy asked Ann", ""] }
  })
}

test "a line stays when somebody else runs its check, and then warns of a repeat" with test_tabs {
  play(() => {
    party = running_drill(scenario: three_checks())
    Party { id, lee, ann, bo, cy } = party
    party.ask(ann, "Bo", "Firewall")
    run_checks(cy, id, ["Firewall"])
    tab = party.tab(bo)
    expect lines(tab) == ["Ann asks you to run Firewall"]
    tab.click(css(".request button", text: "Run · 8 min"))
    expect tab.is_visible("This has already been run by Cy") and clocks(lee, id) == [0, 0, 8]
    tab.click("Run it anyway")
    expect lines(tab).is_empty() and clocks(lee, id) == [0, 8, 8]

    lee.send(Server.drills.stop(id))
    ended = party.tab(ann)
    expect ended.texts(css(".stats > div:nth-child(3) > *"))[..2] == ["Spent on repeats", "8 min"]
  })
}
