import ../share/scenario { Paragraph, Scenario, Update, outage }
import ../share/timeline { Knowledge }
import ./seat { team_time }

pub type Person = Int where 0 <= it < 3
pub type CheckNumber = Int where 0 <= it < 4
pub type CauseNumber = Int where 0 <= it < 3
pub type Minute = Int where 0 <= it <= last_minute

// The first person in a step is the one who takes it. The leader takes the last two.
pub type Step =
  | run(Person, CheckNumber)
  | report(Person, CheckNumber)
  | remark(Person)
  | back(Person, CauseNumber)
  | wait(Person, Minute)
  | ask(Person, Person, CheckNumber)
  | decline(Person, Person, CheckNumber)
  | withdraw(Person, Person, CheckNumber)
  | announce
  | set_off(Person, Bool)

pub const people: [Str] = ["Ann", "Bo", "Cy"]
const costs = [3, 5, 12, 20]
const cause_names: [Str] = ["Attack", "Full disk", "Stale cache"]
const last_minute = 120  // if each waits for the last, and then runs every check

// The usual scenario, in which the feed log leads to the disk, and that and the home page lead to
// the vendor.
pub fn branching() -> Scenario {
  var scenario = outage()
  (scenario.checks[0].leads, scenario.checks[1].leads) = ([4], [3, 1])
  for id, (minute, text) in branching_model().updates {
    scenario.updates.push(Update { id, minute, text })
  }

  scenario
}

pub fn branching_model() -> Model {
  Model {
    leads: [[], [], [1], [0, 2]],
    updates: [(17, "Clerk"), (4, "Radio"), (17, "Another"), (8, "Paper"), (45, "Governor")],
  }
}

// ## The model

// `reaches` has the minute that it reaches each person. `readers` have been on the team since it
// was posted. An update has no name.
pub data Post {
  name: Text?,
  minute: Int,
  text: Text,
  about: Int?,
  reaches: List<Int>,
  readers: Set<Int> = Set(),
}

// The model keeps a stopwatch for each person, and writes down each time as it happens.
pub data Model {
  leads: List<List<Int>> = [[], [], [], []],  // by check
  updates: List<(Int, Text)> = [],            // those still to come, as written
  clocks: List<Int> = [0, 0, 0],
  is_off: List<Bool> = [false, false, false],
  ran: Map<(Int, Int), Int> = Map(),       // the minute, by person and check
  backed: Map<(Int, Int), Int> = Map(),    // the cause, by person and minute
  waited: Map<(Int, Int), Int> = Map(),    // the first minute, by person and last minute
  opened: Map<(Int, Int), Int> = Map(),    // the minute, by person and follow-up
  requests: Map<Int, (Int, Int)> = Map(),  // who asked whom, by check
  posts: List<Post> = [],
  repeated: Int = 0,
}

pub fn Model.team_time(self) -> Int { max(@clocks[0], max(@clocks[1], @clocks[2])) }

// Returns false if the step has to be refused. `text` is what it says, if it's a note.
pub fn Model.take_step(edit self, step: Step, text: Str) -> Bool {
  match step {
    :run(who, _) | :report(who, _) | :remark(who) | :back(who, _) | :wait(who, _) if @is_off[who] =>
      return false
    :run(who, check) if @is_hidden(who, check) => return false
    :run(who, check) => if not @ran.has((who, check)) {
      if @ran.any((key, _) => key.1 == check) { @repeated += costs[check] }
      @clocks[who] += costs[check]
      @ran[(who, check)] = @clocks[who]
    }
    :report(who, check) if not @ran.has((who, check)) => return false
    :report(who, check) => @post(people[who], @clocks[who], text, check)
    :remark(who) => @post(people[who], @clocks[who], text, none)
    :back(who, cause) => @backed[(who, @clocks[who])] = cause
    :wait(_, until) if until > @team_time() => return false
    :wait(who, until) => if until > @clocks[who] {
      @waited[(who, until)] = @clocks[who]
      @clocks[who] = until
    }
    :ask(who, _, check) | :decline(who, _, check) | :withdraw(who, _, check)
      if @is_off[who] or @is_hidden(who, check) => return false
    :ask(who, whom, check) if who == whom or @is_off[whom] or @ran.has((whom, check)) =>
      return false
    :ask(who, whom, check) => @requests[check] = (who, whom)
    :decline(asked, asker, check) | :withdraw(asker, asked, check) => {
      if @requests.get(check) != (Int(asker), Int(asked)) { return false }
      _ = @requests.swap_remove(check)
    }
    :announce => @post("Lee", @team_time(), text, none)
    :set_off(who, is_off) => @is_off[who] = is_off
  }

  for check, (asker, asked) in copy @requests {
    if @is_off[asker] or @is_off[asked] or @ran.has((asked, check)) {
      _ = @requests.swap_remove(check)
    }
  }

  for minute in 0..=@team_time() {
    for (_, news) in @updates.filter(it => it.0 == minute) { @post(none, minute, news, none) }
    @updates.retain(it => it.0 != minute)
  }

  for who in [0, 1, 2].filter(it => not @is_off[it]) {
    for edit post in @posts { _ = post.readers.add(who) }
    for check in 0..4 { @try_opening(who, check) }
  }

  true
}

pub fn Model.is_hidden(self, who: Int, check: Int) -> Bool {
  not @leads[check].is_empty() and not @opened.has((who, check))
}

fn Model.try_opening(edit self, who: Int, check: Int) {
  if not @is_hidden(who, check) { return }
  for minute in 0..=@clocks[who] {
    if @leads[check].all(lead => @knowledge(who, lead, minute) is not :unknown) {
      @opened[(who, check)] = minute
      return
    }
  }
}

fn Model.post(edit self, name: Text?, minute: Int, text: Str, about: Int?) {
  reaches = @clocks.map(clock => if clock > minute { clock } else { minute })
  @posts.push(Post { name, minute, text, about, reaches })
}

// What a responder can read while the drill runs.
pub fn Model.board(self, who: Int) -> List<Post> {
  var board = List<Post>()
  for minute in 0..=@clocks[who] { board.extend(@posts.filter(it => it.reaches[who] == minute)) }
  board
}

pub fn Model.cause_at(self, who: Int, minute: Int) -> Int? {
  for earlier in reverse 0..minute + 1 {
    if @backed.get((who, earlier)) is some(cause) { return cause }
  }

  none
}

fn Model.knowledge(self, who: Int, check: Int, minute: Int) -> Knowledge {
  if @ran.get((who, check)) is some(at) and at <= minute { return :ran(at) }
  reports = @posts.filter(post => post.about == check and post.readers.has(who))
  for at in 0..=min(minute, @clocks[who]) {
    if reports.any(post => post.reaches[who] == at) { return :on_board(at) }
  }

  :unknown
}

// The team, and anyone else who is in the story.
fn Model.shown(self) -> List<Int> {
  story = @story()
  [0, 1, 2].filter(who => not @is_off[who] or story.any(it => it.name == people[who]))
}

// All that anyone did, whether or not they're still on the team.
fn Model.story(self) -> List<Event> {
  var story = List<Event>()
  for minute in 0..=last_minute {
    for who in 0..3 {
      for check in 0..4 {
        if @ran.get((who, check)) == minute {
          story.push(Event { minute, name: people[who], deed: :found(check) })
        }
      }

      if @waited.get((who, minute)) is some(from) {
        story.push(Event { minute, name: people[who], deed: :waited(from) })
      }
    }

    for post in @posts {
      if post.minute == minute {
        story.push(Event { minute, name: post.name, deed: :posted(post.text) })
      }
    }

    for who in 0..3 {
      if @cause_at(who, minute) is some(cause) and @cause_at(who, minute - 1) != cause {
        story.push(Event { minute, name: people[who], deed: :backed(cause_names[cause]) })
      }
    }
  }

  story
}

pub fn Model.expect_timeline(self, timeline: Timeline) {
  expect timeline.events == @story() and timeline.repeated_minutes() == @repeated
  expect timeline.lanes.map(it => it.name) == @shown().map(who => Text(people[who]))
  for place, who in @shown() { @expect_lane(who, timeline.lanes[place], timeline.facts) }

  // If several were first in the same minute, any of them may be named.
  for check, fact in timeline.facts {
    finds = [0, 1, 2].filter_map(who => some(Sighting {
      minute: try @ran.get((who, check)),
      name: people[who],
    }))

    reports = @posts
      .filter(it => it.about == check)
      .map(it => Sighting { minute: it.minute, name: it.name else panic("it has an author") })
    expect is_first_of(fact.found, finds) and is_first_of(fact.shared, reports)
  }
}

fn is_first_of(named: Sighting?, all: [Sighting]) -> Bool {
  first = named else return all.is_empty()
  all.has(first) and all.all(it => first.minute <= it.minute)
}

fn Model.expect_lane(self, who: Int, lane: Lane, facts: [Fact]) {
  expect lane.clock == @clocks[who] and lane.is_off == @is_off[who]
  expect lane.note_minutes == @posts.filter(it => it.name == people[who]).map(it => it.minute)
  for fact in facts.filter(it => not it.leads.is_empty()) {
    expect lane.opened_at(fact) == @opened.get((who, fact.check))
  }

  for minute in 0..=last_minute {
    held = @cause_at(who, minute).map(cause => (Text(cause_names[cause]), cause == 1))
    expect lane.pick_at(minute).map(it => (copy it.cause, it.is_true)) == held
    for check in 0..4 {
      expect lane.knowledge(facts[check], minute) == @knowledge(who, check, minute)
    }
  }
}

// ## The tests

// Saves what the mutations would. room.tests takes the same steps on the real server.
fn played(steps: [Step], scenario: Scenario = outage()) -> Record {
  // The model has the vendor last, so this takes a seed that puts it there.
  (setup, findings, answer) = List
      .filled_by(8, seed => drill.split(scenario, u64(seed)))
      .first_where(it => it.0.menu[3].name == "Call the vendor")
    else panic("half of all seeds do")
  var team = people.map(name => Seat { user_id: name }), notes = List<Note>()
  for number, step in steps {
    text: Paragraph = "Note {number}"
    match step {
      :run(who, _) | :report(who, _) | :remark(who) | :back(who, _) | :wait(who, _)
        if team[who].is_off => {}
      :run(who, check) => if setup.menu[check].is_open(team[who].findings_had(notes)) {
        before = team_time(team)
        team[who].run(check, setup.menu[check].minutes, notes.size)
        notes += answer.updates
          .filter(it => before < it.minute <= team_time(team))
          .map(it => Note.of_update(it))
      }
      :report(who, check) => if team[who].has_run(check) {
        notes.push(Note { author_id: people[who], minute: team[who].clock(), text, about: check })
      }
      :remark(who) => notes.push(Note { author_id: people[who], minute: team[who].clock(), text })
      :back(who, cause) => team[who].back(cause)
      :wait(who, until) => if until <= team_time(team) { team[who].wait(until, notes.size) }
      // The debrief isn't given these.
      :ask(_, _, _) | :decline(_, _, _) | :withdraw(_, _, _) => {}
      :announce => notes.push(Note { author_id: "Lee", minute: team_time(team), text })
      :set_off(who, is_off) => team[who].set_off(is_off, notes.size)
    }
  }

  names = Map.of(["Ann", "Bo", "Cy", "Lee"], name => (Text(name), Text(name)))
  Record {
    setup,
    findings: findings.map(it => Text(it)),
    answer,
    team,
    notes,
    goes_by_arrival: true,
    names,
  }
}

fn expect_like_model(steps: [Step], is_branching: Bool = false) {
  var model = if is_branching { branching_model() } else { Model {} }
  for number, step in steps { _ = model.take_step(step, "Note {number}") }
  record = played(steps, scenario: if is_branching { branching() } else { outage() })
  expect team_time(record.team) == model.team_time()
  model.expect_timeline(record.timeline())
}

test "the timeline matches a plain model" (steps: List<Step>) { expect_like_model(steps) }

// A drawn report is often refused, since its check hasn't been run. Here everyone begins with the
// first two checks, and with a different clock.
test "the timeline matches the model for a team that has plenty to report" (steps: List<Step>) {
  opening: List<Step> = [
    :run(0, 0), :run(0, 1), :run(0, 3), :run(1, 0), :run(1, 1), :run(2, 1), :run(2, 2), :run(2, 0),
  ]

  expect_like_model(opening + steps)
}

// Ann changes her mind and changes it back within a minute. Bo is taken off with the highest clock,
// which stamps the leader's note, and Cy with only a remark to his name.
pub const winding_steps: [Step] = [
  :back(0, 2), :remark(2), :run(0, 0), :back(0, 0), :back(0, 2), :run(1, 3), :run(1, 0),
  :report(1, 0), :back(1, 0), :set_off(1, true), :set_off(2, true), :run(1, 1), :announce,
  :report(0, 0), :report(0, 1), :run(0, 0), :run(0, 2), :back(0, 0), :back(0, 1),
]

test "the timeline matches the model for a drill with a bit of everything" {
  expect_like_model(winding_steps)
}

// Ann and Cy catch up with Bo in different ways, and Ann goes on to pass him.
pub const waiting_steps: [Step] = [
  :run(0, 0), :back(0, 0), :run(1, 2), :report(1, 2), :wait(0, 13), :wait(0, 12), :wait(0, 5),
  :back(0, 1), :run(0, 2), :announce, :wait(2, 7), :remark(2), :wait(2, 24), :report(0, 0),
  :wait(1, 20), :set_off(1, true), :wait(1, 24),
]

test "the timeline matches the model for a drill with waits" (steps: List<Step>) {
  expect_like_model(waiting_steps + steps)
}

// The vendor opens for Cy by Bo's report on the disk, which itself stays hidden from him, since
// he's off by the time that Ann reports its lead.
pub const branching_steps: [Step] = [
  :run(0, 2), :run(1, 0), :run(1, 1), :run(2, 0), :run(1, 2), :report(1, 2), :run(2, 3),
  :wait(2, 20), :run(2, 2), :set_off(2, true), :run(0, 1), :report(0, 1), :run(0, 3), :run(0, 2),
]

test "the timeline matches the model for a drill with follow-ups and updates" (steps: List<Step>) {
  expect_like_model(branching_steps[..each(0, 6, 14)] + steps, is_branching: true)
}

test "the debrief never has someone start a follow-up before it opened for them" (
  steps: List<Step>,
) {
  Timeline { lanes, facts, .. } = played(branching_steps + steps, scenario: branching()).timeline()
  for lane in lanes {
    for span in lane.spans {
      check = span.check else continue
      expect lane.opened_at(facts[check]) is some(opened) and opened <= span.from
    }
  }
}

test "no finding is shared before it's found, and nothing happens after the end" (
  steps: List<Step>,
) {
  record = played(steps)
  Timeline { facts, events, .. } = record.timeline()
  for fact in facts {
    if fact.shared is some(note) {
      expect fact.found is some(first) and first.minute <= note.minute
    }
  }

  minutes = events.map(it => it.minute)
  expect minutes == minutes.sorted() and (minutes.last() else 0) == team_time(record.team)
}

// This stops the drill after each step, and looks at what had been posted by then.
test "nobody is said to have had a report at a minute that they got past without it" (
  steps: List<Step>,
) {
  all_steps = waiting_steps + steps
  Timeline { lanes, facts, .. } = played(all_steps).timeline()
  for count in 0..=all_steps.size {
    Record { team, notes, .. } = played(all_steps[..count])
    for lane in lanes {
      clock = team.first_where(it => it.user_id == lane.id)?.clock() else panic("it's a seat's")
      for fact in facts {
        at = lane.board_minutes[fact.check] else continue
        expect at <= lane.clock
        if at < clock {
          expect notes.any(it => it.about == fact.check and it.minute <= at)
        }
      }
    }
  }
}

test "who was first goes by the pretend clocks, and not by who pressed first" {
  steps: [Step] = [:run(0, 3), :run(0, 1), :report(0, 1), :run(1, 1), :report(1, 1)]
  fact = copy played(steps).timeline().facts[1]
  expect fact.found == Sighting { minute: 5, name: "Bo" } and fact.shared == fact.found
}

test "someone who was taken off is shown only if they had done something" {
  var record = played([:run(1, 0)])
  for who in [1, 2] { record.team[who].is_off = true }
  expect record.timeline().lanes.map(it => it.name) == ["Ann", "Bo"]
}

test "an older seat, which doesn't say when it was taken off, is given the whole board" {
  var record = played([:run(0, 0), :run(1, 1), :report(1, 1), :wait(0, 5)])
  record.team[0].is_off = true
  Timeline { lanes, facts, .. } = record.timeline()
  expect lanes[0].knowledge(facts[1], 5) == :on_board(5)
}

// Ann is at minute 32 when Bo reports at 5, and Cy never leaves minute 0.
const uneven_steps: [Step] = [:run(0, 3), :run(0, 2), :run(1, 1), :report(1, 1)]

test "a drill that ended when notes were shown at once still dates a report by its stamp" {
  record = Record { ..played(uneven_steps), goes_by_arrival: false }
  expect record.timeline().lanes.map(it => it.board_minutes[1]) == [5, 5, 5]
}

test "a check that doesn't say when it was run counts as coming before every note" {
  var record = played(uneven_steps + [:run(2, 3)])
  expect record.timeline().lanes.map(it => it.board_minutes[1]) == [32, 5, 5]
  record.team[2].stints[0].notes_before = 0
  expect record.timeline().lanes.map(it => it.board_minutes[1]) == [32, 5, 20]
}
