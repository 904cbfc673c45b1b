// Who knew what and when, in a drill that has ended. Every minute here is a pretend one, read from
// the clock of whoever acted.
import json { Json }
import ./scenario { Area }

// Someone worked on a check from one minute to another, and had its finding at the second. If
// `check` is none, they waited.
pub data Span { check: Int?, key from: Int, to: Int }

// A pick, with its cause's name in place of its number.
pub data LanePick { minute: Int, cause: Text, is_true: Bool }

// One responder's night. For each check on the menu, `board_minutes` has the minute that a report
// on it first reached them, which leaves out any that was posted after they were taken off.
pub data Lane {
  key id: Text,
  name: Text,
  is_off: Bool,
  clock: Int,
  spans: List<Span>,
  picks: List<LanePick>,
  note_minutes: List<Int>,
  board_minutes: List<Int?>,
}

// Tabs that are open through an upgrade still expect the earlier name.
pub Lane is Json { picks as "hunches" }

pub data Sighting { minute: Int, name: Text }

// A check's finding. `found` is the earliest that anyone had it, and `shared` the earliest note
// about it. A check with `leads` is a follow-up.
pub data Fact {
  key check: Int,
  name: Text,
  area: Area,
  minutes: Int,
  leads: List<Int>,
  finding: Text,
  is_key: Bool,
  found: Sighting?,
  shared: Sighting?,
}

pub type Deed = found(check: Int) | waited(from: Int) | posted(text: Text) | backed(cause: Text)

// Only an update has no name. It's something that was posted.
pub data Event { minute: Int, name: Text?, deed: Deed }

// `facts` is in the menu's order, so a check's number is its position there.
pub data Timeline { lanes: List<Lane>, facts: List<Fact>, events: List<Event> }

// Each has the minute that it began.
pub type Knowledge = ran(minute: Int) | on_board(minute: Int) | unknown

// What this responder could know of a finding at a given minute.
pub fn Lane.knowledge(self, fact: Fact, minute: Int) -> Knowledge {
  // Nobody is said to know anything early, or to have run a check that they didn't.
  claim if result is :ran(at) {
    at <= minute and (any span in @spans { span.check == fact.check and span.to == at })
  }

  spec reported = @board_minutes.get(fact.check) else none
  claim if result is :on_board(at) { at <= minute and reported == at }

  // Nor is anything that they could know left out. Seeing it for themselves comes first.
  spec has_seen = any span in @spans { span.check == fact.check and span.to <= minute }
  spec is_posted = reported is some(first) and first <= minute
  claim (result is :ran(_)) == has_seen
  claim (result is :unknown) == not (has_seen or is_posted)

  if @spans.first_where(it => it.check == fact.check and it.to <= minute) is some(span) {
    return :ran(span.to)
  }

  if @board_minutes[fact.check] is some(posted) and posted <= minute {
    :on_board(posted)
  } else {
    :unknown
  }
}

// Moving the replay forward never makes anyone forget a finding.
pub proof fn nothing_is_forgotten(lane: Lane, fact: Fact, earlier: Int, later: Int) {
  require earlier <= later and 0 <= fact.check < lane.board_minutes.size

  claim if lane.knowledge(fact, later) is :unknown { lane.knowledge(fact, earlier) is :unknown }
}

// By this minute, they had finished the check, or a report on it had reached them.
spec fn Lane.has_finding(self, check: Int, minute: Int) -> Bool {
  (any span in @spans { span.check == check and span.to <= minute })
    or (@board_minutes.get(check) is some(some(reached)) and reached <= minute)
}

// The minute that they first had this check's finding.
fn Lane.had_from(self, check: Int) -> Int? {
  claim every minute: Int {
    @has_finding(check, minute) == (result is some(first) and first <= minute)
  }

  var minutes = @spans.filter(span => span.check == check).map(span => span.to)
  if @board_minutes[check] is some(reached) { minutes.push(reached) }
  minutes.min()
}

// The minute that a follow-up opened for them, or none if it never did.
pub fn Lane.opened_at(self, follow_up: Fact) -> Int? {
  // It's said to be open at just the minutes when they had all its leads' findings.
  claim every minute: Size {
    (result is some(opened) and opened <= minute)
      == every lead in follow_up.leads { @has_finding(lead, minute) }
  }

  var opened = 0
  for lead in follow_up.leads { opened = max(opened, try @had_from(lead)) }
  opened
}

// The last cause that they had backed by this minute.
pub fn Lane.pick_at(self, minute: Int) -> LanePick? {
  claim (result is none) == (every pick in @picks { pick.minute > minute })
  claim if result is some(held) {
    held.minute <= minute and any i, pick in @picks {
      pick == held and every later in @picks[i + 1..] { later.minute > minute }
    }
  }

  @picks.last_where(it => it.minute <= minute)
}

// By area and cost, as the menu showed them.
pub fn Timeline.listed_facts(self) -> List<Fact> {
  @facts.sorted_by(fact => (Int(fact.area), fact.minutes))
}

// How long one person would have taken to run each check that the team ran.
pub fn Timeline.solo_minutes(self) -> Int {
  @facts.filter(fact => fact.found is not none).sum(fact => fact.minutes)
}

// The minutes that went on checks which somebody else also ran.
pub fn Timeline.repeated_minutes(self) -> Int {
  checks = @lanes.flat_map(lane => lane.spans.filter(span => span.check is not none))
  checks.sum(span => span.to - span.from) - @solo_minutes()
}

// A team that waits and then repeats a check can take longer than one person would have.
pub fn Timeline.saved_minutes(self, team_time: Int) -> Int { max(@solo_minutes() - team_time, 0) }
