// How the saved rows may change. Each function tests one change, from `before` to `after`, and
// `State.rules` lists them.
import server/saved_state { Tx }
import ./access
import ./drill { Drill, Note }
import ./roles { Role }
import ./seat { Seat, has_majority, team_time }
import ./state { State }

fn has_leader_role(tx: Tx) -> Bool { tx.role >= Role.leader.rank() }

pub fn only_own_name(before: State, after: State, tx: Tx) -> Bool {
  has_leader_role(tx) or after.names.all_changes(before.names, (id, _, _) => id == tx.user_id)
}

pub fn only_own_scenarios(before: State, after: State, tx: Tx) -> Bool {
  after.scenarios.all_changes(before.scenarios, (key, _, scenario) => {
    has_leader_role(tx)
      and key.0 == tx.user_id
      and (scenario is none or scenario?.owner == tx.user_id)
  })
}

pub fn ids_are_distinct(before: State, after: State) -> Bool {
  after.scenarios.all_changes(before.scenarios, (_, _, scenario) => {
    stored = scenario else return true
    access.read_scenario(stored.owner, stored)?.has_distinct_ids() == true
  })
}

pub fn leads_are_valid(before: State, after: State) -> Bool {
  after.scenarios.all_changes(before.scenarios, (_, _, scenario) => {
    stored = scenario else return true
    access.read_scenario(stored.owner, stored)?.has_valid_leads() == true
  })
}

// ## Drills

pub fn stages_in_order(before: State, after: State, tx: Tx) -> Bool {
  after.drills.all_changes(before.drills, (id, old_drill, new_drill) => {
    is_its_leader = (old_drill?.leader_id else new_drill?.leader_id else "") == tx.user_id
    match (old_drill?.stage, new_drill?.stage) {
      (none, some(:waiting)) => is_its_leader and has_leader_role(tx)
      (some(:waiting), some(:running) | none) => is_its_leader
      (some(:running), some(:ended(ending))) => ending.by_id == tx.user_id
        and ending.goes_by_arrival
        and match ending.named {
          some(cause) => before.is_on_team(id, tx.user_id) and has_majority(before.team(id), cause)
          none => is_its_leader
        }
      (old_stage, new_stage) => old_stage == new_stage
    }
  })
}

// A drill is never reopened in advance, so it's always closed when it starts.
pub fn leader_reopens(before: State, after: State, tx: Tx) -> Bool {
  after.drills.all_changes(before.drills, (_, old_drill, new_drill) => {
    now = new_drill else return true
    was = old_drill else return not now.is_reopened
    now.is_reopened == was.is_reopened or (was.leader_id == tx.user_id and was.stage is :running)
  })
}

pub fn setup_is_fixed(before: State, after: State) -> Bool {
  is_same_drill = after.drills.all_changes(before.drills, (_, old_drill, new_drill) => {
    (some(was), some(now)) = (old_drill, new_drill) else return true
    now == Drill { ..was, stage: now.stage, is_reopened: now.is_reopened }
  })

  is_same_drill
    and after.findings.all_changes(
      before.findings,
      (key, _, _) => comes_or_goes(before, after, key.0),
    )
    and after.answers.all_changes(before.answers, (id, _, _) => comes_or_goes(before, after, id))
}

// Whether this is the change that opens the drill, or the one that cancels it.
fn comes_or_goes(before: State, after: State, drill_id: Str) -> Bool {
  before.drills.has(drill_id) != after.drills.has(drill_id)
}

// ## Seats

pub fn seats_are_taken_fairly(before: State, after: State, tx: Tx) -> Bool {
  after.seats.all_changes(before.seats, (key, old_seat, new_seat) => match (old_seat, new_seat) {
    (none, some(seat)) => key.1 == tx.user_id
      and seat == Seat { user_id: tx.user_id, name: seat.name }
      and before.drills.get(key.0) is some(joined)
      and joined.leader_id != tx.user_id
      and (joined.stage is :waiting or (joined.stage is :running and joined.is_reopened))
    (some(_), none) => not after.drills.has(key.0)
    (old_one, new_one) => old_one?.user_id == new_one?.user_id
  })
}

// That a leader's name never changes is part of `setup_is_fixed`.
pub fn names_are_kept(before: State, after: State) -> Bool {
  leaders_are_named = after.drills.all_changes(before.drills, (_, old_drill, new_drill) => {
    (none, some(opened)) = (old_drill, new_drill) else return true
    opened.leader_name == (before.names.get(opened.leader_id) else "")
  })

  leaders_are_named and after.seats.all_changes(before.seats, (key, old_seat, new_seat) => {
    now = new_seat else return true
    if old_seat is some(was) { return now.name == was.name }
    name = now.name else return false
    name == (before.names.get(key.1) else "") and not before.is_name_taken(key.0, name)
  })
}

pub fn leader_picks_team(before: State, after: State, tx: Tx) -> Bool {
  after.seats.all_changes(before.seats, (key, old_seat, new_seat) => {
    (some(was), some(now)) = (old_seat, new_seat) else return true
    if now.is_off == was.is_off { return true }
    led = before.drills.get(key.0) else return false
    led.leader_id == tx.user_id and led.stage is not :ended(_)
  })
}

// The debrief goes by this count to say which reports someone who was taken off could read.
pub fn missed_notes_are_recorded(before: State, after: State) -> Bool {
  after.seats.all_changes(before.seats, (key, old_seat, new_seat) => {
    (some(was), some(now)) = (old_seat, new_seat) else return true
    match (was.is_off, now.is_off) {
      (false, true) => now.notes_seen == before.notes.count_under(key.0)
      (true, false) => now.notes_seen is none
      else => now.notes_seen == was.notes_seen
    }
  })
}

// A responder's stints only ever gain one more. It's a check that isn't among them yet, or a wait
// that ends by the team's time.
pub fn time_is_spent_fairly(before: State, after: State, tx: Tx) -> Bool {
  after.seats.all_changes(before.seats, (key, old_seat, new_seat) => {
    (some(was), some(now)) = (old_seat, new_seat) else return true
    if now.stints == was.stints { return true }
    stint = now.stints.last() else return false
    key.1 == tx.user_id
      and not was.is_off
      and now.stints.size == was.stints.size + 1
      and now.stints[..was.stints.size] == was.stints
      and stint.notes_before == before.notes.count_under(key.0)
      and before.drills.get(key.0) is some(played)
      and played.stage is :running
      and match stint.check {
        some(check) => not was.has_run(check)
          and played.setup.menu.get(check) is some(item)
          and item.minutes == stint.minutes
        none => now.clock() <= team_time(before.team(key.0))
      }
  })
}

// That a change adds at most one stint is part of `time_is_spent_fairly`.
pub fn leads_come_first(before: State, after: State) -> Bool {
  after.seats.all_changes(before.seats, (key, old_seat, new_seat) => {
    (some(was), some(now)) = (old_seat, new_seat) else return true
    if now.stints == was.stints { return true }
    check = now.stints.last()?.check else return true
    played = before.drills.get(key.0) else return false
    item = played.setup.menu.get(check) else return false
    if item.leads.is_empty() { return true }
    (notes, start) = (before.board(key.0), was.clock())
    item.leads.all(lead => {
      was.has_run(lead) or notes.any(note => note.about == lead and note.minute <= start)
    })
  })
}

pub fn picks_are_their_own(before: State, after: State, tx: Tx) -> Bool {
  after.seats.all_changes(before.seats, (key, old_seat, new_seat) => {
    (some(was), some(now)) = (old_seat, new_seat) else return true
    now.picks == was.picks
      or (key.1 == tx.user_id
        and not was.is_off
        and before.drills.get(key.0)?.stage is some(:running))
  })
}

// The debrief replays the picks, so one is settled as soon as its owner's clock has moved on. What
// follows the settled ones is at most one pick, of a listed cause, at the minute that it's made.
pub fn picks_stay_on_record(before: State, after: State) -> Bool {
  after.seats.all_changes(before.seats, (key, old_seat, new_seat) => {
    (some(was), some(now)) = (old_seat, new_seat) else return true
    if now.picks == was.picks { return true }
    played = before.drills.get(key.0) else return false
    latest = now.picks.last() else return false
    settled = was.picks.size - (if was.picks.last()?.minute == was.clock() { 1 } else { 0 })
    now.picks == was.picks[..settled]
      or (now.picks[..now.picks.size - 1] == was.picks[..settled]
        and latest.minute == was.clock()
        and 0 <= latest.cause < played.setup.causes.size)
  })
}

// ## Notes and lessons

// A new note that's marked as an update is left to `updates_are_posted_once`.
pub fn notes_are_genuine(before: State, after: State, tx: Tx) -> Bool {
  after.notes.all_changes(before.notes, (key, old_note, new_note) => {
    (none, some(note)) = (old_note, new_note) else return false
    note.update_id is not none
      or (note.author_id == tx.user_id and may_be_posted(before, key.0, note))
  })
}

fn may_be_posted(db: State, drill_id: Str, note: Note) -> Bool {
  played = db.drills.get(drill_id) else return false
  if played.stage is not :running { return false }
  author_id = note.author_id else return false
  if author_id == played.leader_id {
    return note.minute == team_time(db.team(drill_id)) and note.about is none
  }

  seat = db.seats.get((drill_id, author_id)) else return false
  has_run_it = note.about.map(check => seat.has_run(check)) else true
  not seat.is_off and note.minute == seat.clock() and has_run_it
}

pub fn updates_are_posted_once(before: State, after: State) -> Bool {
  after.notes.all_changes(before.notes, (key, _, new_note) => {
    note = new_note else return true
    update_id = note.update_id else return true
    before.drills.get(key.0)?.stage is some(:running)
      and access.due_updates(after, key.0).any(it => note == Note.of_update(it))
      and note.minute <= team_time(after.team(key.0))
      and is_only_posting(after, key, update_id)
  })
}

fn is_only_posting(db: State, key: (Text, Text), update_id: Int) -> Bool {
  claim result == every other: (Text, Text) {
    if other != key and other.0 == key.0 { db.notes.row(other)?.update_id != update_id }
  }

  notes = db.notes.all().under(key.0).to_list()
  notes.all(((other, note)) => other == key or note.update_id != update_id)
}

pub fn lessons_are_genuine(before: State, after: State, tx: Tx) -> Bool {
  after.lessons.all_changes(before.lessons, (key, old_lesson, new_lesson) => {
    ended = before.drills.get(key.0) else return false
    is_its_leader = ended.leader_id == tx.user_id
    match (old_lesson, new_lesson) {
      (none, some(added)) => added.author_id == tx.user_id
        and ended.stage is :ended(_)
        and (is_its_leader or before.is_on_team(key.0, tx.user_id))
      (some(removed), none) => is_its_leader or removed.author_id == tx.user_id
      else => false
    }
  })
}

// ## Requests

// Apart from being replaced, a request is only removed by one of its two people, or along with one
// of them or with the drill.
pub fn requests_are_genuine(before: State, after: State, tx: Tx) -> Bool {
  after.requests.all_changes(before.requests, (key, old_request, new_request) => {
    if new_request is some(made) { return made.asker_id == tx.user_id }
    removed = old_request else return true
    removed.involves(tx.user_id)
      or not after.is_on_team(key.0, removed.asker_id)
      or not after.is_on_team(key.0, removed.asked_id)
      or not is_running(after, key.0)
  })
}

// A change to a seat or a drill can break this too, so that has all of its drill's requests tested.
pub fn requests_can_be_met(before: State, after: State) -> Bool {
  after.requests.all_changes(before.requests, (key, _, _) => can_be_met(after, key))
    and after.seats.all_changes(before.seats, (key, _, _) => all_can_be_met(after, key.0))
    and after.drills.all_changes(before.drills, (id, _, _) => all_can_be_met(after, id))
}

fn all_can_be_met(db: State, drill_id: Str) -> Bool {
  claim result == every key: (Text, Int) {
    if key.0 == drill_id { db.is_valid_request(key) }
  }

  db.requests.keys_in(:under(drill_id)).all(key => can_be_met(db, key))
}

// This runs for each request when a seat changes, so it doesn't copy the other rows.
fn can_be_met(db: State, key: (Text, Int)) -> Bool {
  claim result == db.is_valid_request(key)

  request = db.requests.get(key) else return true
  is_running(db, key.0)
    and request.asker_id != request.asked_id
    and db.seats.read((key.0, request.asker_id), it => not it.is_off) == true
    and db.seats.read((key.0, request.asked_id), it => not it.is_off and not it.has_run(key.1))
      == true
}

fn is_running(db: State, drill_id: Str) -> Bool {
  db.drills.read(drill_id, it => it.stage is :running) == true
}
