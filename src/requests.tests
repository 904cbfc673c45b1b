import tasks
import test_tabs { BrowserTab, css }
import server/scenarios { TestClient, becomes_true, kill, start, wait }
import ../share/scenario { Scenario, unfolding }
import ./account { joined, rename_to, signed_in }
import ./causes { agree_on, attack }
import ./checks { run_checks }
import ./drills
import ./main { play }
import ./people { invited }
import ./room
import ./team { Party, code_of, reopen, running_drill, take_off, teammate_id, waiting_drill }
import ./board

with scenarios

// These cost 3, 8 and 12 minutes.
pub const feed_log = 0
pub const firewall = 1
pub const compare_files = 2

pub fn three_checks() -> Scenario {
  Scenario { ..unfolding(), checks: unfolding().checks[..3], updates: [] }
}

pub fn fresh_drill() -> Party { running_drill(scenario: three_checks()) }

fn Party.requests(self, viewer: TestClient) -> List<Text> {
  viewer.send(Server.room.get(@id)).checks.filter_map(check => {
    check.request.map(it => "{it.asker.name} asked {it.asked.name} for {check.name}")
  })
}

test "a request goes for good when either of its people is taken off" {
  play(() => {
    party = fresh_drill()
    Party { id, lee, ann, bo, .. } = party
    party.ask(ann, "Bo", firewall)
    party.ask(bo, "Cy", feed_log)
    party.ask(ann, "Cy", compare_files)
    take_off(lee, id, "Bo")
    expect party.requests(lee) == ["Ann asked Cy for Compare files"]
    expect party.ask(ann, "Bo", firewall) fails e and e.message == "That person isn't on the team."
    expect party.ask(bo, "Cy", firewall) fails e and e.kind is :not_found

    for name in ["Bo", "Cy"] { lee.send(Server.team.set_off(id, party.id_of(name), false)) }
    for viewer in [lee, bo] {
      expect party.requests(viewer) == ["Ann asked Cy for Compare files"]
    }
  })
}

test "a request that isn't between two teammates is refused with the reason, and changes nothing" {
  play(() => {
    party = fresh_drill()
    Party { id, lee, ann, cy, .. } = party
    (mal, mal_id) = invited("Mal")
    lee_id = signed_in("admin").send(Server.people.list()).first_where(it => it.name == "Lee")?.id
      else panic("everyone is listed")
    party.ask(cy, "Ann", firewall)
    before = lee.send(Server.room.get(id))

    expect party.ask(ann, "Ann", firewall) fails e and e.message == "You can't ask yourself."
    expect ann.send(Server.requests.ask(id, firewall, lee_id)) fails e
      and e.message == "The leader knows the answer, so can't be asked."
    for stranger_id in [mal_id, "nobody"] {
      expect ann.send(Server.requests.ask(id, firewall, stranger_id)) fails e
        and e.message == "That person isn't on the team."
    }

    expect party.ask(lee, "Bo", firewall) fails e
      and e.message == "You lead this drill, so that's up to the team."
    expect party.ask(mal, "Bo", firewall) fails e and e.kind is :not_found
    for number in [-1, 3] {
      expect party.ask(ann, "Bo", number) fails e and e.message == "That check isn't on the menu."
    }

    expect lee.send(Server.room.get(id)) == before
  })
}

test "nobody asks before a drill starts or after it ends, and its requests end with it" {
  play(() => {
    party = waiting_drill(scenario: three_checks())
    Party { id, lee, ann, .. } = party
    expect party.ask(ann, "Bo", firewall) fails e and e.message == "This drill hasn't started yet."
    lee.send(Server.drills.start(id))
    expect party.requests(lee).is_empty()
    party.ask(ann, "Bo", firewall)
    if each(true, false) { agree_on(party, attack) } else { lee.send(Server.drills.stop(id)) }
    expect party.ask(ann, "Bo", firewall) fails e and e.message == "This drill has ended."
    for viewer in [lee, ann] { expect party.requests(viewer).is_empty() }
  })
}

test "a request stays until the person asked runs that check, whatever else is run" {
  play(() => {
    party = fresh_drill()
    Party { id, ann, bo, cy, .. } = party
    party.ask(ann, "Bo", firewall)
    run_checks(bo, id, [feed_log])
    for other in [ann, cy] { run_checks(other, id, [firewall]) }
    expect party.requests(cy) == ["Ann asked Bo for Firewall"]
    party.ask(cy, "Bo", firewall)
    run_checks(bo, id, [firewall])
    expect party.requests(cy).is_empty() and party.clocks() == [8, 11, 8]
    expect party.ask(ann, "Bo", firewall) fails e and e.message == "Bo has already run that check."
  })
}

// ## Declining and withdrawing

const has_gone = "That request has gone, or has been replaced."

test "only the person asked declines a request, and only the asker withdraws it" {
  play(() => {
    party = fresh_drill()
    Party { lee, ann, bo, cy, .. } = party
    party.ask(ann, "Bo", firewall)
    for other in [ann, cy, lee, joined("Mal")] {
      for name in ["Ann", "Bo"] { expect party.decline(other, name, firewall) fails _ }
    }

    for other in [bo, cy, lee, signed_in("mal")] {
      for name in ["Ann", "Bo"] { expect party.withdraw(other, name, firewall) fails _ }
    }

    expect party.requests(lee) == ["Ann asked Bo for Firewall"]
    if each(true, false) {
      party.decline(bo, "Ann", firewall)
    } else {
      party.withdraw(ann, "Bo", firewall)
    }

    expect party.requests(lee).is_empty() and party.clocks() == [0, 0, 0]
    expect party.decline(bo, "Ann", firewall) fails e and e.message == has_gone
  })
}

test "a late press leaves a newer request standing, even one that's to or from the same person" {
  play(() => {
    party = fresh_drill()
    Party { lee, ann, bo, cy, .. } = party
    for check in [feed_log, firewall] { party.ask(ann, "Bo", check) }
    party.ask(cy, "Bo", feed_log)
    party.ask(ann, "Cy", firewall)
    expect party.decline(bo, "Ann", feed_log) fails e and e.message == has_gone
    expect party.withdraw(ann, "Bo", firewall) fails e and e.message == has_gone
    expect party.requests(lee) == ["Cy asked Bo for Feed log", "Ann asked Cy for Firewall"]
  })
}

// ## At once

test "a request that races the person asked's running it, or their being taken off, doesn't stand" {
  is_run = each(true, false)
  play(() => {
    party = fresh_drill()
    Party { id, lee, ann, bo, .. } = party
    bo_id = party.id_of("Bo")
    simulate(only: [], () => {
      statuses = tasks.map_index(2, i => {
        if i == 0 {
          return ann.post_call(Server.requests.ask(id, firewall, bo_id)).status()
        }

        if is_run {
          return bo.post_call(Server.checks.run(id, firewall)).status()
        }

        lee.post_call(Server.team.set_off(id, bo_id, true)).status()
      })

      expect statuses[0] is 200 | 400 and statuses[1] == 200
    })

    expect party.requests(lee).is_empty() and party.clocks() == [0, if is_run { 8 } else { 0 }, 0]
  })
}

test "when a request is declined, withdrawn and replaced at once, the new one stands" {
  play(() => {
    party = fresh_drill()
    Party { id, lee, ann, bo, cy } = party
    party.ask(ann, "Bo", firewall)
    (ann_id, bo_id) = (party.id_of("Ann"), party.id_of("Bo"))
    simulate(only: [], () => {
      statuses = tasks.map_index(3, i => match i {
        0 => bo.post_call(Server.requests.decline(id, firewall, ann_id)).status()
        1 => ann.post_call(Server.requests.withdraw(id, firewall, bo_id)).status()
        else => cy.post_call(Server.requests.ask(id, firewall, bo_id)).status()
      })

      expect statuses is [200, 400, 200] | [400, 200, 200] | [400, 400, 200]
    })

    expect party.requests(lee) == ["Cy asked Bo for Firewall"] and party.clocks() == [0, 0, 0]
  })
}

// ## The page

fn Party.tab(self, viewer: TestClient) -> BrowserTab { viewer.open_tab("/drills/{@id}") }

fn offered(tab: BrowserTab) -> List<Text> { tab.texts(css("[role=menuitem]")) }

// What the menu says of requests under each of the three checks.
fn under_checks(tab: BrowserTab) -> List<Text> {
  [1, 2, 3].map(place => tab.texts(css(".check:nth-child({place}) .asked")).join(" and "))
}

fn lines(tab: BrowserTab) -> List<Text> { tab.texts(css(".request p")) }

test "a request is free, and every menu shows it at once" with test_tabs {
  play(() => {
    party = fresh_drill()
    Party { id, lee, ann, bo, cy } = party
    run_checks(ann, id, [compare_files])
    run_checks(bo, id, [feed_log])
    (anns, bos, cys, lees) = (party.tab(ann), party.tab(bo), party.tab(cy), party.tab(lee))
    anns.click("Ask a teammate to run Firewall")
    expect offered(anns) == ["Cy (0 min)", "Bo (3 min)"]
    anns.click("Bo (3 min)")
    wait(2s)
    for tab in [anns, bos, cys, lees] { expect under_checks(tab) == ["", "Ann asked Bo", ""] }
    expect [copy anns, copy bos, copy cys, copy lees].map(tab => lines(tab))
      == [[], ["Ann asks you to run Firewall"], [], []]
    expect party.clocks() == [12, 3, 0] and lee.send(Server.board.notes(id)).is_empty()
    expect not lees.is_visible("Ask a teammate to run Firewall")

    withdraw = "Withdraw your request for Firewall"
    for tab in [bos, cys, lees] { expect not tab.is_visible(withdraw) }
    anns.click(withdraw)
    wait(2s)
    for tab in [anns, bos, cys, lees] { expect under_checks(tab) == ["", "", ""] }
  })
}

test "teammates with one clock are offered by name, and nobody who is off the team is"
    with test_tabs {
  play(() => {
    party = fresh_drill()
    Party { id, lee, ann, bo, .. } = party
    reopen(lee, id)
    newcomer = joined("Di")
    rename_to(newcomer, "al")
    _ = newcomer.send(Server.team.join(code_of(lee, id)))
    run_checks(ann, id, [feed_log])
    take_off(lee, id, "Bo")
    tab = party.tab(party.cy)
    tab.click("Ask a teammate to run Feed log")
    expect offered(tab) == ["al (0 min)", "Ann (3 min)"]
    tab.click("Ann (3 min)")
    expect tab.screen().contains("Ann has already run that check.")

    lee.send(Server.team.set_off(id, party.id_of("Bo"), false))
    wait(2s)
    tab.click("Ask a teammate to run Feed log")
    expect offered(tab) == ["al (0 min)", "Bo (0 min)", "Ann (3 min)"]
    for name in ["al", "Ann", "Bo"] { take_off(lee, id, name) }
    expect becomes_true(2s, () => not tab.is_visible("Ask a teammate to run Feed log"))
  })
}

test "running a check from its line shows the finding, and ends the request" with test_tabs {
  play(() => {
    party = fresh_drill()
    Party { lee, ann, bo, cy, .. } = party
    party.ask(ann, "Bo", firewall)
    (anns, bos, cys, lees) = (party.tab(ann), party.tab(bo), party.tab(cy), party.tab(lee))
    bos.click(css(".request button", text: "Run · 8 min"))
    wait(2s)
    expect bos.texts(css(".finding p")) == ["It's quiet."] and party.clocks() == [0, 8, 0]
    expect bos.is_focused(css(".check:has(.finding)"))
    for tab in [anns, bos, cys, lees] {
      expect under_checks(tab) == ["", "", ""] and lines(tab).is_empty()
    }

    expect anns.texts(css(".runners")) == ["Run by Bo"] and anns.count(css(".finding")) == 0
    expect party.ask(ann, "Bo", firewall) fails e and e.message == "Bo has already run that check."
    party.ask(ann, "Cy", firewall)
    expect becomes_true(2s, () => lines(cys) == ["Ann asks you to run Firewall"])
  })
}

test "requests are listed cheapest first, are counted on a phone, and survive a restart"
    with test_tabs {
  play(() => {
    party = fresh_drill()
    Party { ann, bo, cy, .. } = party
    party.ask(ann, "Bo", compare_files)
    party.ask(cy, "Bo", feed_log)
    both: List<Text> = ["Cy asks you to run Feed log", "Ann asks you to run Compare files"]
    (anns, bos) = (party.tab(ann), party.tab(bo))
    for tab in [anns, bos] { tab.resize(390, 800) }
    expect lines(bos) == both and bos.is_visible("Checks (2)")
    expect anns.texts(css("[role=tab]"))[0] == "Checks"

    kill()
    start([])
    bos.reload()
    expect lines(bos) == both and bos.is_visible("Checks (2)")
    bos.click("No thanks to Feed log")
    expect lines(bos) == both[1..] and bos.is_visible("Checks (1)")
    anns.click("Withdraw your request for Compare files")
    expect becomes_true(5s, () => lines(bos).is_empty())
    expect bos.texts(css("[role=tab]"))[0] == "Checks" and party.clocks() == [0, 0, 0]
  })
}

// The drill numbers these by area, which is neither order.
test "requests that cost the same are listed by the check's name" with test_tabs {
  var scenario = three_checks()
  for edit check in scenario.checks { check.minutes = 8 }
  (scenario.checks[0].area, scenario.checks[2].area) = (:people, :servers)
  scenario.checks[2].name = "compare files"
  play(() => {
    party = running_drill(scenario: scenario)
    for check in 0..3 { party.ask(party.ann, "Bo", check) }
    expect party.tab(party.bo).texts(css(".request strong"))
      == ["compare files", "Feed log", "Firewall"]
  })
}

test "a new request replaces the last, and a late no leaves it standing" with test_tabs {
  play(() => {
    party = fresh_drill()
    Party { lee, ann, bo, cy, .. } = party
    party.ask(ann, "Bo", firewall)
    (anns, bos, cys, lees) = (party.tab(ann), party.tab(bo), party.tab(cy), party.tab(lee))
    bos.set_network(:late_request(5s))
    bos.click("No thanks to Firewall")
    party.ask(cy, "Ann", firewall)
    bos.set_network(:ok)
    expect becomes_true(10s, () => bos.screen().contains(has_gone))
    expect party.withdraw(lee, "Ann", firewall) fails e and e.kind is :forbidden
    wait(10s)
    expect lines(bos).is_empty() and lines(anns) == ["Cy asks you to run Firewall"]
    for tab in [anns, bos, cys, lees] { expect under_checks(tab) == ["", "Cy asked Ann", ""] }
  })
}

test "a line stays when somebody else runs its check, and then warns of a repeat" with test_tabs {
  play(() => {
    party = fresh_drill()
    Party { id, lee, ann, bo, cy } = party
    party.ask(ann, "Bo", firewall)
    run_checks(cy, id, [firewall])
    tab = party.tab(bo)
    expect lines(tab) == ["Ann asks you to run Firewall"]
    tab.click(css(".request button", text: "Run · 8 min"))
    expect tab.is_visible("This has already been run by Cy") and party.clocks() == [0, 0, 8]
    tab.click("Run it anyway")
    expect lines(tab).is_empty() and party.clocks() == [0, 8, 8]

    lee.send(Server.drills.stop(id))
    ended = party.tab(ann)
    expect ended.texts(css(".stats > div:nth-child(3) > *"))[..2] == ["Spent on repeats", "8 min"]
  })
}
