import test_tabs { BrowserTab, css }
import server/scenarios { becomes_true }
import ./account { joined }
import ./main { play }
import ./team { enter_code, running_drill }
import ./checks { run_checks, wait_until }
import ./people { invited }
import ./presses { let_screen_settle }
import ./room
import ./board { report_on }

// A silent responder has to run all of a follow-up's leads, and theirs, before it.
fn silent_minutes(sample: Scenario, check: Check) -> Int {
  var needed = Set.of([check.id])
  for _ in sample.checks {
    for lead in sample.checks.filter(it => needed.has(it.id)).flat_map(it => it.leads) {
      _ = needed.add(lead)
    }
  }

  sample.checks.filter(it => needed.has(it.id)).sum(it => it.minutes)
}

test "each sample has two updates, and a key follow-up that no silent team can finish in time" {
  sample = copy all()[each(0..3)]
  expect sample.updates.size == 2 and sample.has_valid_leads() and sample.has_distinct_ids()
  expect sample.checks.any(check => {
    areas = Set.of(sample.checks.filter(it => check.leads.has(it.id)).map(it => it.area))
    check.is_key and areas.size == 2 and silent_minutes(sample, check) > sample.target
  })
}

// Ann runs the first lead and reports it, and then any key check that's left. Bo runs the second
// lead, waits for her report, and runs the follow-up.
test "two people who report can have every key finding of a sample within its target"
    with scenarios {
  sample = copy all()[each(0..3)]
  follow_up = sample.checks.first_where(it => not it.leads.is_empty()) else panic("it has one")
  (anns, bos) = (copy sample.checks[follow_up.leads[0]], copy sample.checks[follow_up.leads[1]])
  play(() => {
    party = running_drill(scenario: sample, team_size: 2)
    run_checks(party.ann, party.id, [anns.name])
    report_on(party.ann, party.id, anns.name)
    for check in sample.checks {
      if check.is_key and check != bos and check != follow_up {
        run_checks(party.ann, party.id, [check.name])
      }
    }

    run_checks(party.bo, party.id, [bos.name])
    wait_until(party.bo, party.id, anns.minutes)
    run_checks(party.bo, party.id, [follow_up.name])

    seen = party.lee.send(Server.room.get(party.id))
    run = seen.checks.filter(it => not it.others.is_empty()).map(it => it.name)
    expect sample.checks.all(it => not it.is_key or run.has(it.name))
    expect seen.team_time <= sample.target
  })
}

// ## The example in README.md

fn press_run(tab: BrowserTab, name: Str, minutes: Int) {
  let_screen_settle()
  tab.click("Run {name}, {minutes} min")
}

test "Ann and Bo solve the frozen totals at minute 20, as README.md says"
    with scenarios, test_tabs {
  play(() => {
    lee = invited("Lee", :leader).0.open_tab("/")
    lee.click("Scenarios")
    lee.click("Add the samples")
    lee.click("Open a drill of The totals are frozen")
    code = copy lee.texts(css(".code"))[0]
    (ann, bo) = (enter_code(joined("Ann"), code), enter_code(joined("Bo"), code))
    let_screen_settle()
    lee.click("Start the drill")
    expect becomes_true(2s, () => ann.is_visible("Your clock"))

    press_run(ann, "Read the importer's log", 8)
    ann.click("Tell the team about Read the importer's log")
    ann.type("Your note", "It stops at line 412.")
    ann.click("Post")
    press_run(ann, "Compare the 8:15 and 8:20 files", 12)
    expect not bo.screen().contains("It stops at line 412.")
    press_run(bo, "Call the tabulation room", 10)
    expect bo.is_visible("It stops at line 412.")
    press_run(bo, "Import a copy without the write-ins", 5)
    expect bo.texts(css(".clock-row")) == ["Ann 20 min", "Bo (you) 15 min"]

    for tab in [ann, bo] {
      let_screen_settle()
      tab.click("Back The importer is rejecting the results file")
    }

    agreed = "The team has agreed, and any of them can now name it."
    expect becomes_true(2s, () => lee.is_visible(agreed)) and not lee.is_visible("Name the cause")
    bo.click("Name the cause")
    bo.click("Name it")

    for tab in [lee, ann, bo] {
      headline = "Solved. Bo named the true cause for the team at minute 20."
      expect becomes_true(5s, () => tab.is_visible(headline))
      expect tab.texts(css(".stats dd:first-of-type")) == ["20 min", "15 min", "0 min", "1 of 4"]
      expect tab.texts(css(".openings li"))
        == ["Opened for Bo at minute 10", "Never opened for Ann"]
    }
  })
}
