// A scenario is what a leader writes: an imaginary failure, its possible causes, and a menu of
// checks. A form shows the message that follows each `where`.

pub const max_causes = 12
pub const max_checks = 40

pub type Title = Text
  where not it.is_blank() and it.char_count() <= 120, "Enter up to 120 characters."

pub type Paragraph = Text
  where not it.is_blank() and it.char_count() <= 1_000, "Enter up to 1,000 characters."

pub type Story = Text where it.char_count() <= 4_000, "Keep this to 4,000 characters."

pub type Minutes = Int where 1 <= it <= 240, "Enter from 1 to 240 minutes."

// Where a responder goes to run a check.
pub table Area | label: Str {
  website      | "Public site"
  feed         | "Results feed"
  servers      | "Servers"
  network      | "Network"
  people       | "Phone calls"
}

pub data Cause { key id: Int, name: Title }

// A key finding is one that points to the true cause. The debrief follows what became of each.
pub data Check {
  key id: Int,
  name: Title,
  area: Area = :website,
  minutes: Minutes = 5,
  finding: Paragraph,
  is_key: Bool = false,
}

pub type Causes = List<Cause> where it.size <= max_causes, "List up to 12 causes."
pub type Checks = List<Check> where it.size <= max_checks, "List up to 40 checks."

// A scenario can be saved before it's finished.
pub data Scenario {
  title: Title,
  briefing: Story = "",
  target: Minutes = 30,
  causes: Causes = [],
  true_cause_id: Int? = none,
  explanation: Story = "",
  checks: Checks = [],
}
