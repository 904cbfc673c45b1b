import random
import ../share/scenario { outage }

test "sorting keeps each finding with its check, and the answer with its cause" {
  (setup, findings, answer) = split(outage())
  expect setup.menu.map(it => it.name) == ["Home page", "Feed log", "Disk space", "Call the vendor"]
  expect findings == ["It says 8:15.", "A write failed.", "No bytes are free.", "They sent it."]
  expect setup.causes == ["Attack", "Full disk", "Stale cache"]
  expect answer.true_cause == 1 and answer.key_checks == [1, 2]
}

test "the order that a scenario was written in doesn't show" (seed: u64) {
  var shuffled = outage(), rng = random.new(seed)
  for edit check in shuffled.checks { (check.area, check.minutes) = (:servers, 5) }
  original = split(shuffled)
  rng.shuffle(edit shuffled.checks)
  rng.shuffle(edit shuffled.causes)
  expect split(shuffled) == original
}
