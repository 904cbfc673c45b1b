import ../share/scenario { outage }
import ../share/timeline { Knowledge }
import ./seat { team_time }

type Person = Int where 0 <= it < 3
type CheckNumber = Int where 0 <= it < 4
type Step = run(Person, CheckNumber) | report(Person, CheckNumber)

const people: [Str] = ["Ann", "Bo", "Cy"]
const costs = [3, 5, 12, 20]

fn played(steps: [Step]) -> Record {
  (setup, findings, answer) = drill.split(outage())
  var team = people.map(name => Seat { user_id: name }), notes = List<Note>()
  for step in steps {
    match step {
      :run(who, check) => team[who].run(check, setup.menu[check].minutes)
      :report(who, check) if team[who].has_run(check) => {
        notes.push(Note {
          author_id: people[who],
          minute: team[who].clock(),
          text: "!",
          about: check,
        })
      }
      :report(_, _) => {}
    }
  }

  names = Map.of(people, name => (Text(name), Text(name)))
  Record { setup, findings: findings.map(it => Text(it)), answer, team, notes, names }
}

// The model keeps a stopwatch for each person, and writes down each time as it happens.
test "the timeline matches a plain model" (steps: List<Step>) {
  var clocks = [0; 3], ran = Map<(Int, Int), Int>(), told = Map<Int, Int>(), repeated = 0
  for step in steps {
    match step {
      :run(who, check) if not ran.has((who, check)) => {
        if ran.any((key, _) => key.1 == check) { repeated += costs[check] }
        clocks[who] += costs[check]
        ran[(who, check)] = clocks[who]
      }
      :report(who, check) if ran.has((who, check)) => {
        told[check] = min(told.get(check) else 999, clocks[who])
      }
      else => {}
    }
  }

  record = played(steps)
  timeline = record.timeline()
  expect team_time(record.team) == clocks.max() and timeline.repeated_minutes() == repeated
  for who, lane in timeline.lanes {
    for fact in timeline.facts {
      (ran_at, told_at) = (ran.get((who, fact.check)) else 999, told.get(fact.check) else 999)
      for minute in 0..=40 {
        expected: Knowledge = if ran_at <= minute {
          :ran(ran_at)
        } else if told_at <= minute {
          :on_board(told_at)
        } else {
          :unknown
        }

        expect lane.knowledge(fact, minute) == expected
      }
    }
  }
}

test "no finding is shared before it's found, and nothing happens after the end" (
  steps: List<Step>,
) {
  record = played(steps)
  Timeline { facts, events, .. } = record.timeline()
  for fact in facts {
    if fact.shared is some(note) {
      expect fact.found is some(first) and first.minute <= note.minute
    }
  }

  minutes = events.map(it => it.minute)
  expect minutes == minutes.sorted() and (minutes.last() else 0) == team_time(record.team)
}

test "who was first goes by the pretend clocks, and not by who pressed first" {
  steps: [Step] = [:run(0, 3), :run(0, 1), :report(0, 1), :run(1, 1), :report(1, 1)]
  fact = copy played(steps).timeline().facts[1]
  expect fact.found == Sighting { minute: 5, name: "Bo" } and fact.shared == fact.found
}

test "someone who was taken off is shown only if they had done something" {
  var record = played([:run(1, 0)])
  for who in [1, 2] { record.team[who].is_off = true }
  expect record.timeline().lanes.map(it => it.name) == ["Ann", "Bo"]
}
