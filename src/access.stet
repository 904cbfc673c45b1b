// Who may see and do what. Queries and mutations get their rows from these functions, and don't
// test the user themselves.
import calls
import server/private_rows
import server/private_rows { Private }
import ../share/scenario { Paragraph, Scenario, Update }
import ./drill { Answer, Drill, Ending, LaterNotes, Lesson, MenuItem, Note, Setup }
import ./seat { Seat, team_time }
import ./state { State }

// ## Scenarios

// Returns none if the scenario is someone else's.
pub fn read_scenario(user_id: Str, stored: Private<Scenario>) -> Scenario? {
  claim (result is not none) == (stored.owner == user_id)

  stored.read(private_rows.read_as(user_id))
}

// Returns each with its id, newest first.
pub fn own_scenarios(db: State, user_id: Str) -> List<(Text, Scenario)> {
  rows = db.scenarios.all().under(user_id).reversed().to_list()
  rows.filter_map(((key, stored)) => some((copy key.1, try read_scenario(user_id, stored))))
}

// Only a claim can call this.
pub spec fn saved_scenario(db: State, author_id: Str, id: Str) -> Scenario? {
  db.scenarios.row((author_id, id))?.read(private_rows.read_as(author_id))
}

pub fn own_scenario(db: State, user_id: Str, id: Str) -> Scenario {
  claim if succeeds { identical(saved_scenario(db, user_id, id), some(result)) }

  if db.scenarios.get((user_id, id)) is some(stored)
      and read_scenario(user_id, stored) is some(own) {
    return own
  }

  fail calls.not_found("You have no such scenario. It may have been deleted.")
}

// ## Drills

// Claims about who gets in go by these, and not by the code's own tests.
pub spec fn is_leader_of(db: State, user_id: Str, id: Str) -> Bool {
  db.drills.row(id)?.leader_id == user_id
}

// This is false for an outsider, whatever their role, and for someone who was taken off.
pub spec fn belongs(db: State, user_id: Str, id: Str) -> Bool {
  is_leader_of(db, user_id, id)
    or (db.drills.row(id) is not none and db.seats.row((id, user_id))?.is_off == false)
}

pub spec fn has_ended(db: State, id: Str) -> Bool { db.drills.row(id)?.stage is some(:ended(_)) }

pub spec fn is_playing(db: State, user_id: Str, id: Str) -> Bool {
  db.drills.row(id)?.stage is some(:running) and db.seats.row((id, user_id))?.is_off == false
}

pub fn is_in(db: State, user_id: Str, id: Str, found: Drill) -> Bool {
  found.leader_id == user_id or db.is_on_team(id, user_id)
}

// Returns a drill that the user is in. To anyone else it doesn't exist.
pub fn drill(db: State, user_id: Str, id: Str) -> Drill {
  claim succeeds == belongs(db, user_id, id)
  claim if succeeds { identical(db.drills.row(id), some(result)) }

  if db.drills.get(id) is some(found) and is_in(db, user_id, id, found) { return found }
  fail calls.not_found("You aren't in that drill, or it has been canceled.")
}

pub fn led_drill(db: State, user_id: Str, id: Str) -> Drill {
  found = drill(db, user_id, id)
  if found.leader_id != user_id { fail calls.forbidden("Only the drill's leader can do that.") }
  found
}

pub fn running_drill(db: State, user_id: Str, id: Str) -> Drill {
  found = drill(db, user_id, id)
  match found.stage {
    :waiting => fail calls.invalid("This drill hasn't started yet.")
    :running => found
    :ended(_) => fail calls.invalid("This drill has ended.")
  }
}

pub fn ended_drill(db: State, user_id: Str, id: Str) -> (Drill, Ending) {
  found = drill(db, user_id, id)
  :ended(ending) = found.stage else fail calls.invalid("This drill hasn't ended yet.")
  (copy found, ending)
}

// Call this once the user is known to be in the drill, since then only its leader isn't on the
// team.
pub fn own_seat(db: State, user_id: Str, id: Str) -> Seat {
  if db.seats.get((id, user_id)) is some(seat) and not seat.is_off { return seat }
  fail calls.forbidden("You lead this drill, so that's up to the team.")
}

// Returns the seat of someone whom this responder may ask to run a check.
pub fn seat_to_ask(db: State, user_id: Str, id: Str, asked_id: Str) -> Seat {
  if asked_id == user_id { fail calls.invalid("You can't ask yourself.") }
  if db.seats.get((id, asked_id)) is some(seat) and not seat.is_off { return seat }
  if db.drills.get(id)?.leader_id == asked_id {
    fail calls.invalid("The leader knows the answer, so can't be asked.")
  }

  fail calls.invalid("That person isn't on the team.")
}

// Returns each drill that the user is in, with its id, newest first.
pub fn own_drills(db: State, user_id: Str) -> List<(Text, Drill)> {
  claim every (id, found) in result {
    belongs(db, user_id, id) and identical(db.drills.row(id), some(found))
  }

  claim every id: Text {
    if belongs(db, user_id, id) {
      any own in result { own.0 == id }
    }
  }

  led = db.drills.all_with_key(it => it.leader, user_id).keys()
  joined = db.seats.all_with_key(it => it.user, user_id).keys().map(key => copy key.0)

  prove every id: Text {
    if db.seats.row((id, user_id)) is not none { joined.has(id) }
  }

  prove every id: Text {
    if belongs(db, user_id, id) { (led + joined).has(id) }
  }

  ids = (led + joined).sorted().reversed()
  prove every id: Text {
    if belongs(db, user_id, id) { ids.has(id) }
  }

  ids.filter_map(id => {
    found = try db.drills.get(id)
    if is_in(db, user_id, id, found) { some((copy id, found)) } else { none }
  })
}

pub fn may_remove_lesson(user_id: Str, ended: Drill, lesson: Lesson) -> Bool {
  user_id == lesson.author_id or user_id == ended.leader_id
}

// ## Secrets

fn sees_everything(db: State, user_id: Str, id: Str) -> Bool {
  found = db.drills.get(id) else return false
  found.leader_id == user_id or (found.stage is :ended(_) and is_in(db, user_id, id, found))
}

// Claims go by this, and not by the code's own test.
pub spec fn is_told_everything(db: State, user_id: Str, id: Str) -> Bool {
  is_leader_of(db, user_id, id) or (has_ended(db, id) and belongs(db, user_id, id))
}

pub spec fn may_read(db: State, user_id: Str, id: Str, check: Int) -> Bool {
  is_told_everything(db, user_id, id)
    or (db.seats.row((id, user_id)) is some(runner) and not runner.is_off and runner.has_run(check))
}

// What was saved for this check of this drill. Only a claim can call this, or the next.
pub spec fn saved_finding(db: State, id: Str, check: Int) -> Paragraph? {
  db.findings.row((id, check))?.read(private_rows.read_as(id))
}

pub spec fn saved_answer(db: State, id: Str) -> Answer? {
  db.answers.row(id)?.read(private_rows.read_as(id))
}

// Returns none if the user may not read it.
pub fn finding(db: State, user_id: Str, id: Str, check: Int) -> Text? {
  claim (result is not none)
    == (may_read(db, user_id, id, check) and db.findings.row((id, check))?.owner == id)
  claim if result is some(text) {
    saved_finding(db, id, check) is some(saved) and saved == text
  }

  has_run = db.seats.get((id, user_id)) is some(seat) and not seat.is_off and seat.has_run(check)
  if not (has_run or sees_everything(db, user_id, id)) { return none }
  stored = try db.findings.get((id, check))
  Text(try stored.read(private_rows.read_as(id)))
}

// Returns one for each check on the menu.
pub fn findings(db: State, user_id: Str, id: Str, setup: Setup) -> List<Text?> {
  checks = List.filled_by(setup.menu.size, check => check)
  checks.map(check => finding(db, user_id, id, check))
}

// Returns none if the user may not know it.
pub fn answer(db: State, user_id: Str, id: Str) -> Answer? {
  claim (result is not none)
    == (is_told_everything(db, user_id, id) and db.answers.row(id)?.owner == id)
  claim if result is not none { result == saved_answer(db, id) }

  if not sees_everything(db, user_id, id) { return none }
  stored = try db.answers.get(id)
  stored.read(private_rows.read_as(id))
}

// The drill's updates that the team's time has got to, in order. They're no longer secret.
pub fn due_updates(db: State, id: Str) -> List<Update> {
  spec scheduled = saved_answer(db, id)?.updates else []
  claim result == scheduled.filter(it => it.minute <= team_time(db.team(id)))
  claim every update in result { update.minute <= team_time(db.team(id)) }

  stored = db.answers.get(id) else return []
  updates = stored.read(private_rows.read_as(id))?.updates else return []
  if updates.is_empty() { return [] }
  now = team_time(db.team(id))
  updates.filter(it => it.minute <= now)
}

// ## The menu

// They've run the check, or their clock has got to a report on it. Claims go by this and the next
// two, and not by the code's own test.
pub spec fn has_finding(db: State, user_id: Str, id: Str, check: Int) -> Bool {
  db.seats.row((id, user_id)) is some(seat)
    and (seat.has_run(check)
      or (any (key, note) in db.notes.entries() {
        key.0 == id and note.about == check and note.minute <= seat.clock()
      }))
}

pub spec fn is_open_for(db: State, user_id: Str, id: Str, check: Int) -> Bool {
  db.drills.row(id)?.setup.menu.get(check) is some(item)
    and every lead in item.leads { has_finding(db, user_id, id, lead) }
}

pub spec fn is_on_menu(db: State, user_id: Str, id: Str, check: Int) -> Bool {
  is_open_for(db, user_id, id, check)
    or (is_told_everything(db, user_id, id)
      and db.drills.row(id)?.setup.menu.get(check) is not none)
}

// Returns a check that this responder may run. To them, a hidden one doesn't exist.
pub fn open_check(db: State, id: Str, setup: Setup, seat: Seat, check: Int) -> MenuItem {
  if setup.menu.get(check) is some(item)
      and (item.leads.is_empty() or item.is_open(seat.findings_had(db.board(id)))) {
    return item
  }

  fail calls.invalid("That check isn't on the menu.")
}

// The numbers of the checks that aren't hidden from the user, in order.
pub fn menu(db: State, user_id: Str, id: Str) -> List<Int> {
  claim succeeds == belongs(db, user_id, id)
  claim if succeeds {
    every check: Int { result.has(check) == is_on_menu(db, user_id, id, check) }
  }

  claim if succeeds {
    every i in 1..result.size { result[i - 1] < result[i] }
  }

  items = drill(db, user_id, id).setup.menu
  numbers = List.filled_by(items.size, number => number)
  if sees_everything(db, user_id, id) or items.all(it => it.leads.is_empty()) { return numbers }
  had = own_seat(db, user_id, id).findings_had(db.board(id))
  numbers.filter(number => items[number].is_open(had))
}

// ## The board

// Claims go by this, and not by the code's own test.
pub spec fn may_read_note(db: State, user_id: Str, id: Str, note: Note) -> Bool {
  is_told_everything(db, user_id, id)
    or (db.seats.row((id, user_id)) is some(seat) and note.minute <= seat.clock())
}

// The notes that someone may read, each with its key, and what they're told of the rest.
pub data Board { notes: List<((Text, Text), Note)>, later: LaterNotes? }

// Call this once the user is known to be in the drill. Until it ends, a responder has the notes in
// the order that they reached them, with ties as posted. Otherwise they're all as posted.
pub fn board(db: State, user_id: Str, id: Str) -> Board {
  claim succeeds
    == (is_told_everything(db, user_id, id) or db.seats.row((id, user_id))?.is_off == false)
  claim if succeeds and is_told_everything(db, user_id, id) {
    result.notes.size == db.notes.count_in(:under(id)) and result.later is none
  }

  // It has just the notes that they may read.
  claim if succeeds {
    every (key, note) in result.notes {
      key.0 == id and db.notes.row(key) == note and may_read_note(db, user_id, id, note)
    }
  }

  claim if succeeds {
    every note_id: Text {
      if db.notes.row((id, note_id)) is some(note) and may_read_note(db, user_id, id, note) {
        any (key, shown) in result.notes { key.1 == note_id and shown == note }
      }
    }
  }

  // They're told of the rest, and no note among those is earlier than the minute that they're
  // given.
  claim if succeeds {
    every note_id: Text {
      if db.notes.row((id, note_id)) is some(note) and not may_read_note(db, user_id, id, note) {
        result.later is some(rest) and rest.earliest <= note.minute
      }
    }
  }

  posted = db.notes.all().under(id).to_list()
  if sees_everything(db, user_id, id) { return Board { notes: posted, later: none } }

  seat = own_seat(db, user_id, id)
  clock = seat.clock()
  arrivals = seat.arrivals(posted.map(((_, note)) => note.minute))
  places = reading_order(arrivals, clock)
  notes = places.map(place => posted[place])
  later = arrivals.filter(minute => minute > clock)
  prove every place, row in posted {
    if row.1.minute <= clock {
      places.has(place) and notes.has(row)
    } else {
      later.has(row.1.minute)
    }
  }

  Board { notes, later: later.min().map(earliest => LaterNotes { count: later.size, earliest }) }
}

// The places of the notes that have arrived by `clock`, in the order of arriving, with ties as
// posted.
fn reading_order(arrivals: [Int], clock: Int) -> List<Int> {
  claim every place in result { 0 <= place < arrivals.size and arrivals[place] <= clock }
  claim every place, minute in arrivals {
    if minute <= clock { result.has(place) }
  }

  claim every i in 1..result.size {
    (arrivals[result[i - 1]], result[i - 1]) < (arrivals[result[i]], result[i])
  }

  places = List.filled_by(arrivals.size, place => place).filter(place => arrivals[place] <= clock)
  places.sorted_by(place => arrivals[place])
}
