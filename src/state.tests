// These tests break each rule in `State.rules` on purpose. The mutations never do, so nothing else
// would notice if a rule were weakened or removed.

import ../share/scenario { Update, outage, unfolding }
import ./drill { Ending, Stage }
import ./seat { Pick, Stint }

// Returns whether the rules let `user_id` make this edit. Lee and Max are leaders.
fn is_allowed(before: State, user_id: Str, make_edit: fn(edit State)) -> Bool {
  role = if user_id is "lee" | "max" { Role.leader } else { Role.responder }
  var after = copy before, tx = saved_state.fake_tx(user_id, Moment.epoch(), role.rank())
  make_edit(edit after)
  saved_state.run_rules(before, after, edit tx)
  tx.broken_rule is none
}

test "only a leader can set someone else's name" {
  expect is_allowed(State {}, each("ann", "lee"), db => db.names.put("ann", "Ann"))
  expect not is_allowed(State {}, "bo", db => db.names.put("ann", "Ann"))
}

fn write_scenario(edit db: State, author_id: Str, owner: Str) {
  db.scenarios.put((author_id, "1"), Private(owner, Scenario { title: "Outage" }))
}

test "a leader writes only their own scenarios" {
  var before = State {}
  expect is_allowed(before, "lee", db => write_scenario(edit db, "lee", "lee"))
  expect not is_allowed(before, "ann", db => write_scenario(edit db, "ann", "ann"))
  expect not is_allowed(before, "max", db => write_scenario(edit db, "lee", "max"))
  expect not is_allowed(before, "max", db => write_scenario(edit db, "max", "lee"))
  write_scenario(edit before, "lee", "lee")
  expect not is_allowed(before, "max", db => db.scenarios.remove(("lee", "1")))
}

test "no two of a scenario's causes, or of its checks, have one id" {
  var written = outage()
  (cause_id, check_id) = (each(1, 7, 8, 9), each(1, 3, 4, 7))
  (written.causes[2].id, written.checks[3].id) = (cause_id, check_id)
  expect is_allowed(State {}, "lee", db => db.scenarios.put(("lee", "1"), Private("lee", written)))
    == (cause_id is 1 | 9 and check_id is 4 | 7)
}

test "no two of a scenario's updates have one id" {
  var written = unfolding()
  written.updates[2].id = each(1, 7)
  expect is_allowed(State {}, "lee", db => db.scenarios.put(("lee", "1"), Private("lee", written)))
    == (written.updates[2].id == 1)
}

test "each of a check's leads is a different one of its scenario's other checks" {
  var written = outage()
  lead = each(1, 2, 3, 9)
  written.checks[0].leads = [2, lead]
  expect is_allowed(State {}, "lee", db => db.scenarios.put(("lee", "1"), Private("lee", written)))
    == (lead == 3)
}

// ## Drills

fn put_drill(edit db: State, leader_id: Str, stage: Stage) {
  (setup, findings, answer) = drill.split(outage(), 0)
  leader_name = db.name_in("d", leader_id)
  opened = Moment.epoch()
  db.drills.put("d", Drill { leader_id, code: "CODE", opened, setup, stage, leader_name })
  db.answers.put("d", Private("d", answer))
  for check, finding in findings { db.findings.put(("d", check), Private("d", finding)) }
}

fn take_seat(edit db: State, user_id: Str) {
  db.seats.put(("d", user_id), Seat { user_id, name: db.name_in("d", user_id) })
}

// Lee leads the drill "d", and Ann and Bo are its team.
fn drill_at(stage: Stage) -> State {
  var db = State {}
  for user_id in ["lee", "ann", "bo", "cy"] { db.names.put(user_id, "{user_id.upper_ascii()}") }
  put_drill(edit db, "lee", stage)
  for user_id in ["ann", "bo"] { take_seat(edit db, user_id) }
  db
}

fn change_drill(edit db: State, change: fn(edit Drill)) { expect db.drills.update("d", change) }

fn set_stage(edit db: State, stage: Stage) {
  change_drill(edit db, it => { it.stage = stage })
}

test "only a leader opens a drill, in their own name, and it begins by waiting" {
  expect is_allowed(State {}, "lee", db => put_drill(edit db, "lee", :waiting))
  expect not is_allowed(State {}, "ann", db => put_drill(edit db, "ann", :waiting))
  expect not is_allowed(State {}, "max", db => put_drill(edit db, "lee", :waiting))
  expect not is_allowed(State {}, "lee", db => put_drill(edit db, "lee", :running))
}

test "only its leader starts or cancels a drill, and one that has started stays started" {
  expect is_allowed(drill_at(:waiting), "lee", db => set_stage(edit db, :running))
  expect not is_allowed(drill_at(:waiting), each("max", "ann"), db => set_stage(edit db, :running))
  expect not is_allowed(drill_at(:waiting), "max", db => db.drills.remove("d"))
  expect not is_allowed(drill_at(:running), "lee", db => set_stage(edit db, :waiting))
  expect not is_allowed(drill_at(:running), "lee", db => db.drills.remove("d"))
}

fn set_reopened(edit db: State, is_reopened: Bool) {
  change_drill(edit db, it => { it.is_reopened = is_reopened })
}

test "only a drill's leader reopens it or closes it again, and only while it runs" {
  (user_id, stage) = (each("lee", "max", "ann"), each(:waiting, :running, ended("lee", none)))
  var before = drill_at(stage)
  was_reopened = each(false, true)
  set_reopened(edit before, was_reopened)
  expect is_allowed(before, user_id, db => set_reopened(edit db, not was_reopened))
    == (user_id == "lee" and stage is :running)
  expect not is_allowed(State {}, "lee", db => {
    put_drill(edit db, "lee", :waiting)
    set_reopened(edit db, true)
  })
}

test "a drill's setup and secrets never change" {
  before = drill_at(each(Stage.waiting, Stage.running))
  expect not is_allowed(before, "lee", db => {
    change_drill(edit db, it => { it.setup.menu[0].minutes = 1 })
  })

  expect not is_allowed(before, "lee", db => change_drill(edit db, it => { it.leader_id = "ann" }))
  expect not is_allowed(before, "lee", db => db.findings.put(("d", 0), Private("d", "Nothing.")))
  expect not is_allowed(before, "lee", db => db.answers.remove("d"))
}

// ## Seats

test "people take their own seats, and never in a drill that they lead" {
  stage = each(Stage.waiting, Stage.running)
  var before = drill_at(stage)
  set_reopened(edit before, stage is :running)
  expect is_allowed(before, "cy", db => take_seat(edit db, "cy"))
  expect not is_allowed(before, each("ann", "lee"), db => take_seat(edit db, "cy"))
  expect not is_allowed(before, "lee", db => take_seat(edit db, "lee"))
  expect not is_allowed(before, each("ann", "lee"), db => db.seats.remove(("d", "ann")))
}

test "nobody takes a seat once a drill has started, unless it's running and has been reopened" {
  (stage, is_reopened) = (each(:running, ended("lee", none)), each(false, true))
  var before = drill_at(stage)
  set_reopened(edit before, is_reopened)
  expect is_allowed(before, "cy", db => take_seat(edit db, "cy"))
    == (stage is :running and is_reopened)
}

fn change_seat(edit db: State, user_id: Str, change: fn(edit Seat)) {
  expect db.seats.update(("d", user_id), change)
}

test "a drill keeps the name that each person came with" {
  (before, other) = (drill_at(:waiting), each(none, some(Text("Di"))))
  expect not is_allowed(before, "cy", db => {
    db.seats.put(("d", "cy"), Seat { user_id: "cy", name: other })
  })

  expect not is_allowed(before, "ann", db => change_seat(edit db, "ann", it => { it.name = other }))
  expect not is_allowed(before, "lee", db => change_drill(edit db, it => {
    it.leader_name = other
  }))

  expect not is_allowed(State {}, "lee", db => {
    put_drill(edit db, "lee", :waiting)
    change_drill(edit db, it => { it.leader_name = other })
  })
}

test "a drill from before names were kept goes by present ones" {
  var db = drill_at(:running)
  change_drill(edit db, it => { it.leader_name = none })
  change_seat(edit db, "ann", it => { it.name = none })
  for user_id in ["lee", "ann", "bo"] { db.names.put(user_id, "New {user_id}") }
  expect ["lee", "ann", "bo"].map(it => db.name_in("d", it)) == ["New lee", "New ann", "BO"]
  expect db.is_name_taken("d", "new ANN") and not db.is_name_taken("d", "Ann")
}

test "nobody takes a seat with a name that the drill has for someone else" {
  var before = drill_at(:waiting)
  name: UserName = each("Lee", "Ann", "Bo", "Di")
  for user_id in ["ann", "cy"] { before.names.put(user_id, name) }
  expect is_allowed(before, "cy", db => take_seat(edit db, "cy")) == (name == "Di")
}

fn charge_ann(edit db: State, check: Int, minutes: scenario.Minutes) {
  change_seat(edit db, "ann", seat => seat.stints.push(Stint { check, minutes }))
}

test "a responder pays the menu's price for each check that they run, and never pays twice" {
  expect not is_allowed(drill_at(:waiting), "ann", db => charge_ann(edit db, 1, 5))

  var before = drill_at(:running)
  charge_ann(edit before, 0, 3)
  expect is_allowed(before, "ann", db => charge_ann(edit db, 1, 5))
  expect not is_allowed(before, "ann", db => charge_ann(edit db, 0, 3))
  expect not is_allowed(before, "ann", db => charge_ann(edit db, 1, each(4, 6)))
  expect not is_allowed(before, "ann", db => charge_ann(edit db, 9, 5))
  expect not is_allowed(before, each("bo", "lee"), db => charge_ann(edit db, 1, 5))
  expect not is_allowed(before, "ann", db => change_seat(edit db, "ann", it => it.stints.clear()))
  expect not is_allowed(before, "ann", db => {
    change_seat(edit db, "ann", it => { it.stints[0].minutes = 1 })
    charge_ann(edit db, 1, 5)
  })
}

test "a responder waits on their own clock, while the drill runs, and not past the team's time" {
  (user_id, stage) = (each("bo", "ann", "lee"), each(:waiting, :running, ended("lee", none)))
  until = each(1, 12, 13)
  var before = drill_at(stage)
  charge_ann(edit before, 2, 12)
  expect is_allowed(before, user_id, db => change_seat(edit db, "bo", it => it.wait(until, 0)))
    == (user_id == "bo" and stage is :running and until <= 12)
}

test "nobody starts a follow-up before they have every one of its leads' findings" {
  var before = drill_at(:running)
  change_drill(edit before, it => { it.setup.menu[3].leads = [0, 1] })
  first = each(0, 2)
  charge_ann(edit before, first, 3)
  (drill_id, minute, about) = (each("d", "another"), each(3, 4), each(none, 1, 2))
  before.notes.put((drill_id, "1"), Note { author_id: "bo", minute, text: "Hi.", about })
  note_count = before.board("d").size
  expect is_allowed(
    before,
    "ann",
    db => change_seat(edit db, "ann", it => it.run(3, 20, note_count)),
  ) == (first == 0 and drill_id == "d" and minute == 3 and about == 1)
}

test "a check records how many of its drill's notes came before it" {
  var before = drill_at(:running)
  for id in ["d", "another"] {
    before.notes.put((id, "1"), Note { author_id: "bo", minute: 0, text: "Hi." })
  }

  note_count: Size = each(0, 1, 2)
  expect is_allowed(
    before,
    "ann",
    db => change_seat(edit db, "ann", it => it.run(0, 3, note_count)),
  ) == (note_count == 1)
}

// ## Causes

fn ended(by_id: Str, named: Int?) -> Stage {
  :ended(Ending { at: Moment.epoch(), by_id, named, goes_by_arrival: true })
}

test "responders choose for themselves which cause to back, while the drill runs" {
  (user_id, stage) = (each("ann", "bo", "lee"), each(:waiting, :running, ended("lee", none)))
  expect is_allowed(drill_at(stage), user_id, db => change_seat(edit db, "ann", it => it.back(1)))
    == (user_id == "ann" and stage is :running)
}

// Ann backed cause 0 at minute 0 and cause 1 at minute 3. Her clock is now at 3, or at 8 if she
// `has_moved_on`.
fn may_set_picks(has_moved_on: Bool, picks: [(Int, Int)]) -> Bool {
  var before = drill_at(:running)
  change_seat(edit before, "ann", seat => {
    seat.back(0)
    seat.run(0, 3, 0)
    seat.back(1)
    if has_moved_on { seat.run(1, 5, 0) }
  })

  is_allowed(before, "ann", db => change_seat(edit db, "ann", seat => {
    seat.picks = picks.map(((cause, minute)) => Pick { cause, minute })
  }))
}

test "a pick is of a listed cause, and is dated by its owner's clock" {
  expect may_set_picks(true, [(0, 0), (1, 3), (2, 8)])
  expect not may_set_picks(true, [(0, 0), (1, 3), (2, each(0, 3, 7, 9))])
  expect not may_set_picks(true, [(0, 0), (1, 3), (each(-1, 3), 8)])
  expect not may_set_picks(true, [(0, 0), (1, 3), (0, 8), (2, 8)])
}

test "a pick can be replaced until its owner's clock moves on, and never after that" {
  expect may_set_picks(false, [(0, 0), (2, 3)]) and may_set_picks(false, [(0, 0)])
  expect not may_set_picks(false, [(0, 0), (1, 3), (2, 3)])
  expect not may_set_picks(true, [(0, 0), (2, each(3, 8))])
  expect not may_set_picks(true, [(0, 0)])
  expect not may_set_picks(each(false, true), [(2, 0), (1, 3)])
  expect not may_set_picks(each(false, true), [(0, 1), (1, 3)])
  expect not may_set_picks(each(false, true), [(1, 3)])
  expect not may_set_picks(true, [(2, 0), (1, 3), (2, 8)])
}

test "someone who has backed a cause can't go back to having none" {
  var before = drill_at(:running)
  change_seat(edit before, "ann", it => it.back(1))
  expect not is_allowed(before, "ann", db => change_seat(edit db, "ann", it => it.picks.clear()))
}

test "a drill is ended by its leader, or by a responder with a cause that most of the team backs" {
  var before = drill_at(:running)
  expect is_allowed(before, "lee", db => set_stage(edit db, ended("lee", none)))
  expect not is_allowed(before, "ann", db => set_stage(edit db, ended("ann", none)))
  change_seat(edit before, "ann", it => it.back(1))
  expect not is_allowed(before, "ann", db => set_stage(edit db, ended("ann", 1)))
  change_seat(edit before, "bo", it => it.back(1))
  expect is_allowed(before, "ann", db => set_stage(edit db, ended("ann", 1)))
  expect not is_allowed(before, "ann", db => set_stage(edit db, ended("ann", 2)))
  expect not is_allowed(before, "ann", db => set_stage(edit db, ended("bo", 1)))
  expect not is_allowed(before, "lee", db => set_stage(edit db, ended("lee", 1)))
}

test "a drill that ends now can't be given the old kind of debrief" {
  ending = Ending { at: Moment.epoch(), by_id: "lee", named: none }
  expect not is_allowed(drill_at(:running), "lee", db => set_stage(edit db, :ended(ending)))
}

test "a drill that has ended stays as it was" {
  before = drill_at(ended("ann", 0))
  expect not is_allowed(before, "lee", db => set_stage(edit db, each(:running, ended("ann", 1))))
  expect not is_allowed(before, "cy", db => take_seat(edit db, "cy"))
  expect not is_allowed(before, "ann", db => charge_ann(edit db, 0, 3))
}

fn take_ann_off(edit db: State) { change_seat(edit db, "ann", it => it.set_off(true, 0)) }

test "only a drill's leader takes someone off its team, and not once it's ended" {
  expect is_allowed(drill_at(each(:waiting, :running)), "lee", db => take_ann_off(edit db))
  expect not is_allowed(drill_at(:running), each("ann", "bo", "max"), db => take_ann_off(edit db))
  expect not is_allowed(drill_at(ended("lee", none)), "lee", db => take_ann_off(edit db))
}

fn may_set_off(before: State, is_off: Bool, notes_seen: Size?) -> Bool {
  seat = Seat { user_id: "ann", is_off, notes_seen, name: "ANN" }
  is_allowed(before, "lee", db => db.seats.put(("d", "ann"), seat))
}

test "someone who is off the team has seen just the notes from before they were taken off" {
  var before = drill_at(:running)
  note = Note { author_id: "bo", minute: 0, text: "Hi." }
  for drill_id in ["d", "another"] { before.notes.put((drill_id, "1"), note) }
  expect may_set_off(before, true, 1) and not may_set_off(before, true, each(none, 0, 2))

  change_seat(edit before, "ann", it => it.set_off(true, 1))
  before.notes.put(("d", "2"), note)
  expect not may_set_off(before, true, 2)
  expect may_set_off(before, false, none) and not may_set_off(before, false, 1)
}

test "someone who is off the team can't act in it" {
  var before = drill_at(:running)
  change_seat(edit before, "bo", it => it.back(1))
  take_ann_off(edit before)
  expect not is_allowed(before, "ann", db => charge_ann(edit db, 0, 3))
  expect not is_allowed(before, "ann", db => change_seat(edit db, "ann", it => it.back(1)))
  expect not is_allowed(before, "ann", db => set_stage(edit db, ended("ann", 1)))
  expect not may_post(before, "ann", Note { author_id: "ann", minute: 0, text: "Hello?" })
}

// ## Notes and lessons

fn may_post(before: State, user_id: Str, note: Note) -> Bool {
  is_allowed(before, user_id, db => db.notes.put(("d", "1"), note))
}

test "a note has its author's name and clock, reports only what they've run, and never changes" {
  var before = drill_at(:running)
  charge_ann(edit before, 0, 3)
  note = Note { author_id: "ann", minute: 3, text: "It's stuck.", about: 0 }
  expect may_post(before, "ann", note)
  expect not may_post(before, "bo", note)
  expect not may_post(before, "ann", Note { ..note, minute: 2 })
  expect not may_post(before, "ann", Note { ..note, about: 1 })
  expect may_post(before, "lee", Note { author_id: "lee", minute: 3, text: "Hurry." })
  expect not may_post(before, "lee", Note { author_id: "lee", minute: 0, text: "Hurry." })
  expect not may_post(before, "max", Note { author_id: "max", minute: 3, text: "Hurry." })
  expect not may_post(drill_at(:waiting), "bo", Note { author_id: "bo", minute: 0, text: "Hi." })

  before.notes.put(("d", "1"), note)
  expect not may_post(before, "ann", Note { ..note, text: "It's fine." })
  expect not is_allowed(before, each("ann", "lee"), db => db.notes.remove(("d", "1")))
}

// Bo is at minute 12, and the drill has updates for minutes 12 and 13.
fn with_updates(stage: Stage) -> State {
  var db = drill_at(stage)
  updates: List<Update> = [
    Update { id: 1, minute: 12, text: "Now" },
    Update { id: 2, minute: 13, text: "Next" },
  ]
  db.answers.put("d", Private("d", Answer {
    true_cause: 0,
    explanation: "",
    key_checks: [],
    updates,
  }))

  change_seat(edit db, "bo", it => it.run(2, 12, 0))
  db
}

test "no update is posted twice, or before the team's time gets to its minute" {
  var before = with_updates(:running)
  due = Note { author_id: none, minute: 12, text: "Now", update_id: 1 }
  expect may_post(before, "bo", due)
  expect not may_post(before, "bo", Note {
    ..due,
    minute: each(12, 13),
    text: "Next",
    update_id: 2,
  })

  expect not is_allowed(before, "bo", db => {
    for id in ["1", "2"] { db.notes.put(("d", id), due) }
  })

  before.notes.put(("d", "0"), due)
  expect not may_post(before, "bo", due)
}

test "an update is posted as it was written, while the drill runs, and nothing else lacks an author" {
  due = Note { author_id: none, minute: 12, text: "Now", update_id: 1 }
  expect not may_post(with_updates(ended("lee", none)), "bo", due)
  for forged in [
    Note { ..due, minute: 11 },
    Note { ..due, text: "Then" },
    Note { ..due, author_id: "bo" },
    Note { ..due, about: 2 },
    Note { ..due, update_id: 3 },
    Note { ..due, update_id: none },
  ] {
    expect not may_post(with_updates(:running), "bo", forged)
  }
}

fn put_lesson(edit db: State, author_id: Str, text: Paragraph = "Rehearse.") {
  db.lessons.put(("d", "1"), Lesson { author_id, text })
}

test "a lesson is in its author's name, and only they or the drill's leader can remove it" {
  var before = drill_at(ended("lee", none))
  expect is_allowed(before, "ann", db => put_lesson(edit db, "ann"))
  expect not is_allowed(before, "bo", db => put_lesson(edit db, "ann"))
  expect not is_allowed(before, "max", db => put_lesson(edit db, "max"))
  expect not is_allowed(drill_at(:running), "ann", db => put_lesson(edit db, "ann"))

  put_lesson(edit before, "ann")
  expect is_allowed(before, each("ann", "lee"), db => db.lessons.remove(("d", "1")))
  expect not is_allowed(before, "bo", db => db.lessons.remove(("d", "1")))
  expect not is_allowed(before, "lee", db => put_lesson(edit db, "ann", text: "Don't."))
}

// ## Requests

fn put_request(edit db: State, asker_id: Str, asked_id: Str) {
  db.requests.put(("d", 1), Request { asker_id, asked_id })
}

// Cy is on the team too, and Ann has asked Bo to run check 1.
fn with_request() -> State {
  var db = drill_at(:running)
  take_seat(edit db, "cy")
  put_request(edit db, "ann", "bo")
  db
}

test "nobody asks, declines or withdraws in someone else's name" {
  user_id = each("ann", "bo", "cy", "lee")
  expect is_allowed(drill_at(:running), user_id, db => put_request(edit db, "ann", "bo"))
    == (user_id == "ann")
  expect is_allowed(with_request(), user_id, db => put_request(edit db, "cy", "bo"))
    == (user_id == "cy")
  expect is_allowed(with_request(), user_id, db => db.requests.remove(("d", 1)))
    == (user_id is "ann" | "bo")
}

test "a request is between two people on a running drill's team, for a check that's left to run" {
  (stage, run) = (each(:waiting, :running, ended("lee", none)), each(0, 1))
  (asker_id, asked_id) = (each("ann", "cy", "lee"), each("ann", "bo", "cy", "lee", "max"))
  var before = drill_at(stage)
  take_seat(edit before, "cy")
  change_seat(edit before, "cy", it => it.set_off(true, 0))
  change_seat(edit before, "bo", it => it.run(run, 3, 0))
  expect is_allowed(before, asker_id, db => put_request(edit db, asker_id, asked_id))
    == (stage is :running and asker_id == "ann" and asked_id == "bo" and run == 0)
}

test "a request can't outlast its check's being run, either of its people or its drill" {
  (who, is_removed) = (each("ann", "bo", "cy"), each(false, true))
  expect is_allowed(with_request(), who, db => {
    change_seat(edit db, who, it => it.run(1, 5, 0))
    if is_removed { db.requests.remove(("d", 1)) }
  }) == if is_removed { who != "cy" } else { who != "bo" }

  expect is_allowed(with_request(), "lee", db => {
    change_seat(edit db, who, it => it.set_off(true, 0))
    if is_removed { db.requests.remove(("d", 1)) }
  }) == (is_removed == (who != "cy"))

  expect is_allowed(with_request(), "lee", db => {
    set_stage(edit db, ended("lee", none))
    if is_removed { db.requests.remove(("d", 1)) }
  }) == is_removed
}
