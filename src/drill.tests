import random
import ../share/scenario { outage, unfolding }

test "sorting keeps each finding with its check, and the answer with its cause" {
  (setup, findings, answer) = split(outage(), 0)
  expect setup.menu.map(it => it.name) == ["Home page", "Feed log", "Disk space", "Call the vendor"]
  expect findings == ["It says 8:15.", "A write failed.", "No bytes are free.", "They sent it."]
  expect setup.causes == ["Attack", "Full disk", "Stale cache"]
  expect answer.true_cause == 1 and answer.key_checks == [1, 2]
}

test "the order that a scenario was written in doesn't show" (seed: u64) {
  var shuffled = each(outage(), unfolding()), rng = random.new(seed)
  for edit check in shuffled.checks { (check.area, check.minutes) = (:servers, 5) }
  original = split(shuffled, seed)
  rng.shuffle(edit shuffled.checks)
  rng.shuffle(edit shuffled.causes)
  expect split(shuffled, seed) == original
}

fn names(setup: Setup, numbers: [Int]) -> List<Text> {
  numbers.map(it => Text(setup.menu[it].name))
}

test "follow-ups come last, and keep their leads" (seed: u64) {
  (setup, _, answer) = split(unfolding(), seed)
  expect names(setup, [0, 1, 2]) == ["Feed log", "Firewall", "Compare files"]
  expect names(setup, answer.key_checks) == ["Test import"]
  for item in setup.menu[3..] {
    expect names(setup, item.leads)
      == if item.name == "Line 412" { ["Feed log"] } else { ["Line 412", "Compare files"] }
  }
}

test "a follow-up's number depends on the seed, and not on what any follow-up is like" {
  var other = unfolding(), numbers = Set<Int>()
  other.checks[4] = Check { ..other.checks[4], name: "A look", area: :website, minutes: 1 }
  for seed in 0..20 {
    key_checks = split(unfolding(), u64(seed)).2.key_checks
    expect split(other, u64(seed)).2.key_checks == key_checks
    _ = numbers.add(key_checks[0])
  }

  expect numbers.size == 2
}
