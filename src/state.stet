// What the server saves. Rows are held in memory, and each change is synced to a log on disk before
// the reply is sent. rules.stet says how they may change, and access.stet who may see them.
import unicode
import server/members
import server/private_rows { Private }
import server/saved_state
import server/store
import ../share/scenario { Paragraph, Scenario, Update }
import ./drill { Answer, Drill, Lesson, Note, Request }
import ./roles { Role }
import ./rules
import ./seat { Seat }

pub type UserName = Text
  where not it.is_blank() and it.char_count() <= 100, "Enter a name of up to 100 characters."

pub data DrillIndexes { code: store.Index<Text>, leader: store.Index<Text> }

pub DrillIndexes is store.Indexes<Text, Drill> {
  fn add_keys(edit self, _id: Text, drill: Drill) {
    @code.add_unique(drill.code)
    @leader.add(drill.leader_id)
  }
}

pub data SeatIndexes { user: store.Index<Text> }

pub SeatIndexes is store.Indexes<(Text, Text), Seat> {
  fn add_keys(edit self, key: (Text, Text), _seat: Seat) { @user.add(key.1) }
}

pub type State {
  // By user id. Show these to others, and not email addresses.
  pub names: store.Table<Text, UserName> = store.Table(),

  // By author and id. Each is private to its author.
  pub scenarios: store.Table<(Text, Text), Private<Scenario>> = store.Table(),

  pub drills: store.Table<Text, Drill, store.InMemory, DrillIndexes> = store.Table(),  // by id

  // By drill and user.
  pub seats: store.Table<(Text, Text), Seat, store.InMemory, SeatIndexes> = store.Table(),

  // By drill and id, so each drill's are in the order that they were posted.
  pub notes: store.Table<(Text, Text), Note> = store.Table(),
  pub lessons: store.Table<(Text, Text), Lesson> = store.Table(),

  // By drill and check, so a check has at most one.
  pub requests: store.Table<(Text, Int), Request> = store.Table(),

  // These are a drill's secrets, so each is private, and its owner is the drill's id.
  pub findings: store.Table<(Text, Int), Private<Paragraph>> = store.Table(),  // by drill and check
  pub answers: store.Table<Text, Private<Answer>> = store.Table(),             // by drill
}

pub State is store.Tables

// All of this drill's seats, including those of people who were taken off, and no others.
pub fn State.team(self, drill_id: Str) -> List<Seat> {
  claim result.size == @seats.count_in(:under(drill_id))
  claim every seat in result {
    any (key, saved) in @seats.entries() { key.0 == drill_id and saved == seat }
  }

  claim every user_id: Text {
    if @seats.row((drill_id, user_id)) is some(seat) { result.has(seat) }
  }

  @seats.all().under(drill_id).values()
}

// Whether this is the highest clock among the drill's saved seats, or 0 if it has none.
pub spec fn State.is_team_time(self, drill_id: Str, minutes: Int) -> Bool {
  none_is_higher = every user_id: Text {
    if @seats.row((drill_id, user_id)) is some(seat) { seat.clock() <= minutes }
  }

  is_reached = any (key, seat) in @seats.entries() { key.0 == drill_id and seat.clock() == minutes }
  none_is_higher and (is_reached or (minutes == 0 and @seats.count_in(:under(drill_id)) == 0))
}

pub fn State.is_on_team(self, drill_id: Str, user_id: Str) -> Bool {
  claim result == (@seats.row((drill_id, user_id))?.is_off == false)

  @seats.get((drill_id, user_id)) is some(seat) and not seat.is_off
}

// What this drill calls someone. Only if it has kept no name for them is that their present one.
pub fn State.name_in(self, drill_id: Str, user_id: Str) -> Text {
  spec is_leader = @drills.row(drill_id)?.leader_id == user_id
  claim if is_leader and @drills.row(drill_id)?.leader_name is some(name) { result == name }
  claim if not is_leader and @seats.row((drill_id, user_id))?.name is some(name) { result == name }

  // This runs for each note on a board, so it doesn't copy the rows.
  kept = if @drills.read(drill_id, it => it.leader_id == user_id) == true {
    @drills.read(drill_id, it => copy it.leader_name)
  } else {
    @seats.read((drill_id, user_id), it => copy it.name)
  }

  if kept is some(some(name)) { name } else { @names.get(user_id) else "" }
}

// Whether that's what the drill calls its leader or anyone who has joined it, ignoring case.
pub fn State.is_name_taken(self, drill_id: Str, name: Str) -> Bool {
  key = unicode.name_key(name)
  (@drills.get(drill_id) is some(led)
      and unicode.name_key(@name_in(drill_id, led.leader_id)) == key)
    or @team(drill_id).any(seat => unicode.name_key(@name_in(drill_id, seat.user_id)) == key)
}

// All of this drill's notes, and no others.
pub fn State.board(self, drill_id: Str) -> List<Note> {
  claim result.size == @notes.count_in(:under(drill_id))
  claim every note in result {
    any (key, saved) in @notes.entries() { key.0 == drill_id and saved == note }
  }

  claim every id: Text {
    if @notes.row((drill_id, id)) is some(note) { result.has(note) }
  }

  @notes.all().under(drill_id).values()
}

pub spec fn State.is_posted(self, drill_id: Str, update_id: Int) -> Bool {
  any (key, note) in @notes.entries() { key.0 == drill_id and note.update_id == update_id }
}

// Those of `updates` that aren't on this drill's board.
pub fn State.unposted(self, drill_id: Str, updates: [Update]) -> List<Update> {
  claim every update in result { updates.has(update) and not @is_posted(drill_id, update.id) }
  claim every update in updates { @is_posted(drill_id, update.id) or result.has(update) }

  if updates.is_empty() { return [] }
  posted = @board(drill_id).filter_map(note => note.update_id)
  updates.filter(it => not posted.has(it.id))
}

// Removes this drill's requests that are from this person or to them.
pub fn State.drop_requests_of(edit self, drill_id: Str, user_id: Str) {
  claim identical(self, State { ..old self, requests: @requests })
  claim every key: (Text, Int) {
    was = (old @requests).row(key)
    @requests.row(key)
      == if key.0 == drill_id and was?.involves(user_id) == true { none } else { was }
  }

  keys = @requests.keys_in(:under(drill_id))
  for done, key in keys {
    invariant every other: (Text, Int) {
      was = (old @requests).row(other)
      @requests.row(other)
        == if keys[..done].has(other) and was?.involves(user_id) == true { none } else { was }
    }

    if @requests.get(key)?.involves(user_id) == true { @requests.remove(key) }
  }
}

// A request is in a running drill, from someone on its team to someone else on it who hasn't run
// that check.
pub spec fn State.is_valid_request(self, key: (Text, Int)) -> Bool {
  request = @requests.row(key) else return true
  @drills.row(key.0)?.stage is some(:running)
    and request.asker_id != request.asked_id
    and @seats.row((key.0, request.asker_id))?.is_off == false
    and @seats.row((key.0, request.asked_id)) is some(asked)
    and not asked.is_off
    and not asked.has_run(key.1)
}

pub spec fn State.has_valid_requests(self) -> Bool {
  every key: (Text, Int) { @is_valid_request(key) }
}

pub proof fn new_state_has_valid_requests() { claim State {}.has_valid_requests() }

pub const database = saved_state.Database<State>.new()

// Users sign in with an email address that they've shown is theirs. Their session is in a cookie.
pub const store_options: saved_state.Options = saved_state.Options {
  members: members.Options {
    token_transport: :cookie,
    names: :confirmed_emails,
    top_role: Role.admin.rank(),  // so that an admin who leaves can be removed by another
  },
}

pub State is saved_state.Stored {
  keeps_members = true
  keeps_jobs = true
  staff_role = Role.leader.rank()  // The lowest rank for an export that takes `Staff`.

  // This runs after every change, and nothing is saved if a rule is broken. Each `proved require`
  // also has `stet prove` show that no mutation can break its rule.
  fn rules(before: State, after: State, edit tx: saved_state.Tx) {
    // A new table won't compile until it's listed here.
    State {
      names: _,
      scenarios: _,
      drills: _,
      seats: _,
      notes: _,
      lessons: _,
      requests: _,
      findings: _,
      answers: _,
    } = after

    kept_names = tx.keeps_rule(
      "only a leader can set someone else's name",
      rules.only_own_name(before, after, tx),
    )
    proved require kept_names

    kept_scenarios = tx.keeps_rule(
      "a leader writes only their own scenarios",
      rules.only_own_scenarios(before, after, tx),
    )
    proved require kept_scenarios

    kept_ids = tx.keeps_rule(
      "no two of a scenario's causes, of its checks or of its updates have one id",
      rules.ids_are_distinct(before, after),
    )
    proved require kept_ids

    kept_leads = tx.keeps_rule(
      "each of a check's leads is a different one of its scenario's other checks",
      rules.leads_are_valid(before, after),
    )
    proved require kept_leads

    kept_stages = tx.keeps_rule(
      "a drill only moves forward, and only for those who may move it",
      rules.stages_in_order(before, after, tx),
    )
    proved require kept_stages

    kept_door = tx.keeps_rule(
      "only a drill's leader reopens it or closes it again, and only while it runs",
      rules.leader_reopens(before, after, tx),
    )
    proved require kept_door

    kept_setup =
      tx.keeps_rule("a drill's setup and secrets never change", rules.setup_is_fixed(before, after))
    proved require kept_setup

    kept_seats = tx.keeps_rule(
      "people take their own seats, while a drill is open, and never in one that they lead",
      rules.seats_are_taken_fairly(before, after, tx),
    )
    proved require kept_seats

    kept_own_names = tx.keeps_rule(
      "a drill keeps the name that each person came with, and no two are alike",
      rules.names_are_kept(before, after),
    )
    proved require kept_own_names

    kept_team = tx.keeps_rule(
      "only a drill's leader takes someone off its team or puts them back, and not once it's ended",
      rules.leader_picks_team(before, after, tx),
    )
    proved require kept_team

    kept_count = tx.keeps_rule(
      "someone who is off the team has seen just the notes from before they were taken off",
      rules.missed_notes_are_recorded(before, after),
    )
    proved require kept_count

    kept_charges = tx.keeps_rule(
      "a responder pays the menu's price once for a check, and never waits past the team's time",
      rules.time_is_spent_fairly(before, after, tx),
    )
    proved require kept_charges

    kept_order = tx.keeps_rule(
      "nobody starts a follow-up before they have every one of its leads' findings",
      rules.leads_come_first(before, after),
    )
    proved require kept_order

    kept_picks = tx.keeps_rule(
      "responders choose for themselves which cause to back, while the drill runs",
      rules.picks_are_their_own(before, after, tx),
    )
    proved require kept_picks

    kept_record = tx.keeps_rule(
      "a pick is dated by its owner's clock, and never changes once that has moved on",
      rules.picks_stay_on_record(before, after),
    )
    proved require kept_record

    kept_notes = tx.keeps_rule(
      "a note has its author's name and clock, reports only what they've run, and never changes",
      rules.notes_are_genuine(before, after, tx),
    )
    proved require kept_notes

    kept_updates = tx.keeps_rule(
      "no update is posted twice, or before the team's time gets to its minute",
      rules.updates_are_posted_once(before, after),
    )
    proved require kept_updates

    kept_lessons = tx.keeps_rule(
      "a lesson is in its author's name, and only they or the drill's leader can remove it",
      rules.lessons_are_genuine(before, after, tx),
    )
    proved require kept_lessons

    kept_requests = tx.keeps_rule(
      "nobody asks, declines or withdraws in someone else's name",
      rules.requests_are_genuine(before, after, tx),
    )
    proved require kept_requests

    // So no mutation runs into the guard in `invariants`.
    if not tx.skips_proof {
      proved require if before.has_valid_requests() { after.has_valid_requests() }
    }
  }

  // This runs after every change too, and on the saved rows when a new build starts.
  fn invariants(before: State, after: State, edit checks: saved_state.Checks) {
    can_be_met = rules.requests_can_be_met(before, after)
    checks.guard_rule(
      "a request is between two people on a running drill's team, for a check that's left to run",
      can_be_met,
    )

    proved require if before.has_valid_requests() and can_be_met and checks.have_passed() {
      after.has_valid_requests()
    }
  }
}
