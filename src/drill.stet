// A drill is one team's attempt at a scenario. It has its own copy of that, split into what the
// team may see and what's hidden. A check or a cause is known by its position in the drill's list.
import unicode
import xxh
import ../share/scenario { Area, Check, Minutes, Paragraph, Scenario, Story, Title, Update }

// One with `leads` is a follow-up.
pub data MenuItem { name: Title, area: Area, minutes: Minutes, leads: List<Int> = [] }

// Whether it's on the menu of someone who has these checks' findings.
pub fn MenuItem.is_open(self, had: Set<Int>) -> Bool {
  claim result == every lead in @leads { had.has(lead) }

  @leads.all(lead => had.has(lead))
}

// What the whole team may see, apart from the follow-ups. `access.menu` says who may see those.
pub data Setup {
  title: Title,
  briefing: Story,
  target: Minutes,
  menu: List<MenuItem>,
  causes: List<Title>,
}

// What only the leader may see until the drill ends. `updates` are in the order that they're
// posted, and each is copied to the board when it's due.
pub data Answer {
  true_cause: Int,
  explanation: Story,
  key_checks: List<Int>,
  updates: List<Update> = [],
}

// `named` is the cause that the team named, or none if the leader stopped the drill.
// `goes_by_arrival` is false only if it ended when every note was still shown at once. Its debrief
// then goes by stamp_dating.stet.
pub data Ending { at: Moment, by_id: Text, named: Int?, goes_by_arrival: Bool = false }

pub type Verdict = solved | missed | stopped

pub fn Ending.verdict(self, answer: Answer) -> Verdict {
  claim (result is :solved) == (@named == answer.true_cause)
  claim (result is :stopped) == (@named is none)

  named = @named else return :stopped
  if named == answer.true_cause { :solved } else { :missed }
}

pub type Stage = waiting | running | ended(Ending)

// A stage as the page knows it.
pub type Phase = waiting | running | ended

pub table Stage.phase(self) -> Phase {
  :waiting  => :waiting
  :running  => :running
  :ended(_) => :ended
}

// Starting a drill closes it to newcomers, unless its leader then reopens it. `leader_name` is the
// name that they opened it with, or none if that was before names were kept.
pub data Drill {
  leader_id: Text,
  code: Text,
  opened: Moment,
  setup: Setup,
  stage: Stage = :waiting,
  is_reopened: Bool = false,
  leader_name: Text? = none,
}

// `about` is the check whose finding it reports, if any. An update has its id in place of an
// author.
pub data Note {
  author_id: Text?,
  minute: Int,
  text: Paragraph,
  about: Int? = none,
  update_id: Int? = none,
}

pub fn Note.of_update(update: Update) -> Note {
  Note { author_id: none, minute: update.minute, text: update.text, update_id: update.id }
}

// All that a responder is told of the notes that haven't reached them.
pub data LaterNotes { count: Int, earliest: Int }

// One responder has asked another to run a check.
pub data Request { asker_id: Text, asked_id: Text }

pub fn Request.involves(self, user_id: Str) -> Bool { @asker_id == user_id or @asked_id == user_id }

pub data Lesson { author_id: Text, text: Paragraph }

// Splits a finished scenario into its setup, each check's finding, and the answer. People tend to
// write the true cause and the key checks first, so both lists are sorted by what the team can see.
// Follow-ups come last, shuffled by the secret `seed`, so that no number tells of a hidden one.
pub fn split(scenario: Scenario, seed: u64) -> (Setup, List<Paragraph>, Answer) {
  // Each place on the menu has the name, price and finding of one written check, and says whether
  // that one is key. No check is left out.
  claim result.0.menu.size == scenario.checks.size and result.1.size == scenario.checks.size
  claim every number in 0..scenario.checks.size {
    any written in scenario.checks { is_placed(written, number, result.0, result.1, result.2) }
  }

  claim every written in scenario.checks {
    any number in 0..scenario.checks.size {
      is_placed(written, number, result.0, result.1, result.2)
    }
  }

  // Each of its leads is the place of the check that was written as that lead.
  claim every number, item in result.0.menu {
    any written in scenario.checks {
      is_placed(written, number, result.0, result.1, result.2)
        and item.leads.size == written.leads.size
        and every i, lead in item.leads {
          any target in scenario.checks {
            target.id == written.leads[i] and is_placed(target, lead, result.0, result.1, result.2)
          }
        }
    }
  }

  // The answer points at the cause that the author chose.
  claim is_permutation(result.0.causes, scenario.causes.map(it => it.name))
  claim any cause in scenario.causes {
    scenario.true_cause_id == cause.id and result.0.causes.get(result.2.true_cause) == cause.name
  }

  // No update is left out, and they're in order of minute.
  claim is_permutation(result.2.updates, scenario.updates)
  claim every i in 1..result.2.updates.size {
    result.2.updates[i - 1].minute <= result.2.updates[i].minute
  }

  checks = scenario.checks.sorted_by(it => {
    lot = if it.leads.is_empty() { 0 } else { xxh.xxh64("{it.id}", seed) }
    (not it.leads.is_empty(), lot, Int(it.area), it.minutes, unicode.name_key(it.name))
  })

  causes = scenario.causes.map(it => it.name).sorted_by(name => unicode.name_key(name))
  true_cause = scenario.true_cause() else panic("a finished scenario has a true cause")
  setup = Setup {
    title: scenario.title,
    briefing: scenario.briefing,
    target: scenario.target,
    menu: checks.map(it => MenuItem {
      name: it.name,
      area: it.area,
      minutes: it.minutes,
      leads: it.leads.map(id => number_of(checks, id)),
    }),
    causes,
  }

  answer = Answer {
    true_cause: causes.find(true_cause.name) else panic("it's one of the causes"),
    explanation: scenario.explanation,
    key_checks: List.filled_by(checks.size, i => i).filter(i => checks[i].is_key),
    updates: scenario.updates.sorted_by(it => it.minute),
  }

  findings = checks.map(it => Paragraph.of(it.finding) else panic("a finished check has a finding"))
  prove every number, written in checks { is_placed(written, number, setup, findings, answer) }
  prove every number, written in checks {
    setup.menu[number].leads.size == written.leads.size
      and every i, lead in setup.menu[number].leads {
        0 <= lead < checks.size and checks[lead].id == written.leads[i]
      }
  }

  prove every written in checks { scenario.checks.has(written) }
  (setup, findings, answer)
}

fn number_of(checks: [Check], id: Int) -> Int {
  claim checks.get(result)?.id == id

  checks.find_where(it => it.id == id) else panic("a saved lead is one of its scenario's checks")
}

spec fn is_placed(
  written: Check,
  number: Int,
  setup: Setup,
  findings: [Paragraph],
  answer: Answer,
) -> Bool {
  setup.menu.get(number) is some(item)
    and item.name == written.name
    and item.area == written.area
    and item.minutes == written.minutes
    and findings.get(number) == written.finding
    and answer.key_checks.has(number) == written.is_key
}
