// A scenario is what a leader writes: an imaginary failure, its possible causes, and a menu of
// checks. A form shows the message that follows each `where`.
import json { Json }
import unicode
import ./leads { Outline, find_loop }

pub const max_causes = 12
pub const max_checks = 40
pub const max_leads = 3
pub const max_updates = 10

pub type Title = Text
  where not it.is_blank() and it.char_count() <= 120, "Fill this in, with up to 120 characters."

pub type Paragraph = Text
  where not it.is_blank() and it.char_count() <= 1_000, "Fill this in, with up to 1,000 characters."

// This is blank until it's written. A drill's findings are Paragraphs, which can't be.
pub type Finding = Text where it.char_count() <= 1_000, "Keep this to 1,000 characters."

pub type Story = Text where it.char_count() <= 4_000, "Keep this to 4,000 characters."

pub type Minutes = Int where 1 <= it <= 240, "Enter from 1 to 240 minutes."

// Where a responder goes to run a check.
pub table Area | label: Str {
  website      | "Public site"
  feed         | "Results feed"
  servers      | "Servers"
  network      | "Network"
  people       | "Phone calls"
}

pub data Cause { key id: Int, name: Title }

pub type Leads = List<Int> where it.size <= max_leads, "Choose up to three leads."

// A key finding is one that points to the true cause. The debrief follows what became of each.
// `leads` are the ids of the checks whose findings open this one, which is then a follow-up.
pub data Check {
  key id: Int,
  name: Title,
  area: Area = :website,
  minutes: Minutes = 5,
  finding: Finding,
  is_key: Bool = false,
  leads: Leads = [],
}

// News that's posted to the board when the team's time gets to its minute.
pub data Update { key id: Int, minute: Minutes, text: Paragraph }

pub type Causes = List<Cause> where it.size <= max_causes, "List up to 12 causes."
pub type Checks = List<Check> where it.size <= max_checks, "List up to 40 checks."
pub type Updates = List<Update> where it.size <= max_updates, "List up to 10 updates."

// A scenario can be saved before it's finished.
pub data Scenario {
  title: Title,
  briefing: Story = "",
  target: Minutes = 30,
  causes: Causes = [],
  true_cause_id: Int? = none,
  explanation: Story = "",
  checks: Checks = [],
  updates: Updates = [],
}

// Its author reads and writes the whole of it, so it has no owner or status among its fields.
pub Scenario is Json

pub fn Scenario.true_cause(self) -> Cause? {
  @causes.first_where(cause => @true_cause_id == cause.id)
}

// The true cause, and each row of the editor, is found by its id. This isn't a `where`, since a
// scenario that was saved without it still has to open.
pub fn Scenario.has_distinct_ids(self) -> Bool {
  claim result
    == (every i, cause in @causes {
      every earlier in @causes[..i] { earlier.id != cause.id }
    }
      and every i, check in @checks {
        every earlier in @checks[..i] { earlier.id != check.id }
      }
      and every i, update in @updates {
        every earlier in @updates[..i] { earlier.id != update.id }
      })

  are_distinct(@causes.map(it => it.id))
    and are_distinct(@checks.map(it => it.id))
    and are_distinct(@updates.map(it => it.id))
}

// Leads that loop are valid, and only leave the scenario unfinished.
pub fn Scenario.has_valid_leads(self) -> Bool {
  claim result == every check in @checks {
    every i, lead in check.leads {
      lead != check.id
        and (any other in @checks { other.id == lead })
        and every earlier in check.leads[..i] { earlier != lead }
    }
  }

  @checks.all(check => {
    are_distinct(check.leads)
      and check.leads.all(lead => lead != check.id and @checks.any(it => it.id == lead))
  })
}

fn are_distinct(ids: [Int]) -> Bool {
  for i, id in ids {
    if ids[..i].has(id) { return false }
  }

  true
}

// Something that's left to do in a scenario. The last two have a check's name.
pub type Todo =
  | write_briefing
  | list_causes
  | choose_true_cause
  | rename_causes
  | add_check
  | rename_checks
  | break_loop(Text)
  | write_finding(Text)

pub table Todo.advice(self) -> Text {
  :write_briefing      => "Write the briefing."
  :list_causes         => "List at least two possible causes."
  :choose_true_cause   => "Choose the true cause."
  :rename_causes       => "Give each cause its own name."
  :add_check           => "Add at least one check."
  :rename_checks       => "Give each check its own name."
  :break_loop(name)    => "Break the loop of leads that “{name}” is in."
  :write_finding(name) => "Write the finding for “{name}”."
}

// What's left to do before a drill can be opened from it. Of the findings still to write, it only
// has the first.
pub fn Scenario.todo(self) -> List<Todo> {
  claim if result.is_empty() {
    every check in @checks { not check.finding.is_blank() }
  }

  var steps = List<Todo>()
  if @briefing.is_blank() { steps.push(:write_briefing) }
  if @causes.size < 2 { steps.push(:list_causes) }
  if @true_cause() is none { steps.push(:choose_true_cause) }
  if has_repeats(@causes.map(it => it.name)) { steps.push(:rename_causes) }
  if @checks.is_empty() { steps.push(:add_check) }
  if has_repeats(@checks.map(it => it.name)) { steps.push(:rename_checks) }
  outlines = @checks.map(it => Outline { id: it.id, minutes: it.minutes, leads: it.leads })
  if find_loop(outlines) is some(position) { steps.push(:break_loop(@checks[position].name)) }
  if @checks.first_where(it => it.finding.is_blank()) is some(unwritten) {
    steps.push(:write_finding(unwritten.name))
  }

  steps
}

fn has_repeats(names: [Title]) -> Bool {
  Set.of(names.map(name => unicode.name_key(name))).size < names.size
}
