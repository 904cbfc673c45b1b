// The scenario that most tests play. A drill sorts its menu and its causes, so there the checks are
// Home page (0), Feed log (1), Disk space (2) and Call the vendor (3), and the causes are Attack
// (0), Full disk (1) and Stale cache (2).
pub fn outage() -> Scenario {
  Scenario {
    title: "Outage",
    briefing: "The totals have stopped.",
    target: 20,
    causes: [
      Cause { id: 7, name: "Full disk" },
      Cause { id: 8, name: "Stale cache" },
      Cause { id: 9, name: "Attack" },
    ],
    true_cause_id: 7,
    explanation: "Logs filled the disk.",
    checks: [
      Check {
        id: 1,
        name: "Disk space",
        area: :servers,
        minutes: 12,
        finding: "No bytes are free.",
        is_key: true,
      },
      Check {
        id: 2,
        name: "Call the vendor",
        area: :people,
        minutes: 20,
        finding: "They sent it.",
      },
      Check { id: 3, name: "Home page", area: :website, minutes: 3, finding: "It says 8:15." },
      Check {
        id: 4,
        name: "Feed log",
        area: :feed,
        minutes: 5,
        finding: "A write failed.",
        is_key: true,
      },
    ],
  }
}

// A drill numbers these causes as Attack (0) and Full disk (1).
pub fn short_outage() -> Scenario {
  Scenario {
    ..outage(),
    causes: [Cause { id: 7, name: "Full disk" }, Cause { id: 9, name: "Attack" }],
    checks: [
      Check { id: 1, name: "Feed log", minutes: 3, finding: "A write failed." },
      Check { id: 2, name: "Firewall", minutes: 8, finding: "It's quiet." },
      Check { id: 3, name: "Disk space", minutes: 12, finding: "No bytes are free." },
    ],
  }
}

// Feed log leads to Line 412, and that and Compare files lead to Test import.
pub fn unfolding() -> Scenario {
  Scenario {
    ..short_outage(),
    checks: [
      Check { id: 1, name: "Feed log", minutes: 3, finding: "A line was refused." },
      Check { id: 2, name: "Firewall", minutes: 8, finding: "It's quiet." },
      Check { id: 3, name: "Compare files", minutes: 12, finding: "A write-in is new." },
      Check { id: 4, name: "Line 412", area: :feed, finding: "It has an accent.", leads: [1] },
      Check {
        id: 5,
        name: "Test import",
        area: :servers,
        minutes: 4,
        finding: "Accents stop it.",
        is_key: true,
        leads: [4, 3],
      },
    ],
    updates: [
      Update { id: 7, minute: 12, text: "Clerk arrives" },
      Update { id: 8, minute: 5, text: "Reporter calls" },
      Update { id: 9, minute: 60, text: "Governor calls" },
    ],
  }
}

// Just Feed log (3 min), Firewall (8) and Compare files (12).
pub fn three_checks() -> Scenario {
  Scenario { ..unfolding(), checks: unfolding().checks[..3], updates: [] }
}

// Those three, and Line 412 (5 min), which is a follow-up to Feed log.
pub fn four_checks() -> Scenario {
  Scenario { ..three_checks(), checks: unfolding().checks[..4] }
}

fn Scenario.advice(self) -> List<Text> { @todo().map(it => it.advice()) }

expect outage().todo().is_empty() and unfolding().todo().is_empty()

test "leads that loop leave a scenario unfinished, and a check in the loop is named" {
  var scenario = unfolding()
  scenario.checks[0].leads = [3]
  scenario.checks[2].leads = [2]
  expect scenario.todo().is_empty()
  scenario.checks[1].leads = [3]
  expect scenario.advice() is [step] and ["Firewall", "Compare files"].any(name => {
    step == "Break the loop of leads that “{name}” is in."
  })
}

test "an empty scenario lists all that's left to write" {
  expect Scenario { title: "New" }.advice() == [
    "Write the briefing.",
    "List at least two possible causes.",
    "Choose the true cause.",
    "Add at least one check.",
  ]
}

test "a scenario whose true cause was removed isn't finished" {
  var scenario = outage()
  _ = scenario.causes.remove(0)
  expect scenario.advice() == ["Choose the true cause."]
}

test "names that a responder couldn't tell apart are refused" {
  var scenario = outage()
  scenario.causes[1].name = " full DISK"
  scenario.checks[3].name = "Home page"
  expect scenario.advice() == ["Give each cause its own name.", "Give each check its own name."]
}
