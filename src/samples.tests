import server/scenarios
import ./main { play }
import ./team { running_drill }
import ./checks { run_checks, wait_until }
import ./room
import ./board { report_on }

// A silent responder has to run all of a follow-up's leads, and theirs, before it.
fn silent_minutes(sample: Scenario, check: Check) -> Int {
  var needed = Set.of([check.id])
  for _ in sample.checks {
    for lead in sample.checks.filter(it => needed.has(it.id)).flat_map(it => it.leads) {
      _ = needed.add(lead)
    }
  }

  sample.checks.filter(it => needed.has(it.id)).sum(it => it.minutes)
}

test "each sample has two updates, and a key follow-up that no silent team can finish in time" {
  sample = copy all()[each(0..3)]
  expect sample.updates.size == 2 and sample.has_valid_leads() and sample.has_distinct_ids()
  expect sample.checks.any(check => {
    areas = Set.of(sample.checks.filter(it => check.leads.has(it.id)).map(it => it.area))
    check.is_key and areas.size == 2 and silent_minutes(sample, check) > sample.target
  })
}

// Ann runs the first lead and reports it, and then any key check that's left. Bo runs the second
// lead, waits for her report, and runs the follow-up.
test "two people who report can have every key finding of a sample within its target"
    with scenarios {
  sample = copy all()[each(0..3)]
  follow_up = sample.checks.first_where(it => not it.leads.is_empty()) else panic("it has one")
  (anns, bos) = (copy sample.checks[follow_up.leads[0]], copy sample.checks[follow_up.leads[1]])
  play(() => {
    party = running_drill(scenario: sample, team_size: 2)
    run_checks(party.ann, party.id, [anns.name])
    report_on(party.ann, party.id, anns.name)
    for check in sample.checks {
      if check.is_key and check != bos and check != follow_up {
        run_checks(party.ann, party.id, [check.name])
      }
    }

    run_checks(party.bo, party.id, [bos.name])
    wait_until(party.bo, party.id, anns.minutes)
    run_checks(party.bo, party.id, [follow_up.name])

    seen = party.lee.send(Server.room.get(party.id))
    run = seen.checks.filter(it => not it.others.is_empty()).map(it => it.name)
    expect sample.checks.all(it => not it.is_key or run.has(it.name))
    expect seen.team_time <= sample.target
  })
}
