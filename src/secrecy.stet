// Proofs that no query about drills gives a secret away. Each asks, swaps a secret for any other,
// and asks again. Nothing calls them. They say who may know in their own words, since a mistake in
// access.stet would otherwise change the rule along with the code.
import calls { CallError }
import error
import server/backend { User }
import server/private_rows { Private }
import ../share/scenario { Paragraph, Scenario }
import ./access
import ./board
import ./debrief
import ./drill { Answer, Request, Setup }
import ./home
import ./lessons
import ./room
import ./state { State }

// Every query that reads a drill. Add a case for each new one.
pub type Query = room(Text) | board(Text) | debrief(Text) | lessons(Text) | current | past

type Reply =
  | room(room.Room)
  | board(List<board.PostedNote>)
  | debrief(debrief.Debrief)
  | lessons(List<lessons.ListedLesson>)
  | current(List<home.Current>)
  | past(List<home.Past>)
  | refused(CallError)
  | failed(error.Error)

fn reply_to(db: State, user: User, asked: Query) -> Reply {
  {
    match asked {
      :room(id) => Reply.room(room.get(user, db, id))
      :board(id) => :board(board.notes(user, db, id))
      :debrief(id) => :debrief(debrief.get(user, db, id))
      :lessons(id) => :lessons(lessons.list(user, db, id))
      :current => :current(home.current(user, db))
      :past => :past(home.past(user, db))
    }
  } catch failure {
    match failure {
      CallError(refusal) => :refused(refusal)
      error.Error(fault) => :failed(fault)
    }
  }
}

// If each finding reads the same for someone in two states, so does each drill's list of them.
proof fn same_findings(earlier: State, db: State, user_id: Str) {
  require every id: Text {
    every check: Int {
      access.finding(db, user_id, id, check) == access.finding(earlier, user_id, id, check)
    }
  }

  claim every id: Text {
    every setup: Setup {
      identical(
        access.findings(db, user_id, id, setup),
        access.findings(earlier, user_id, id, setup),
      )
    }
  }
}

// A finding makes no difference to anyone but the drill's leader, those on its team who ran that
// check, and the rest of its team once it has ended.
pub fn finding_is_hidden(
  edit db: State,
  user: User,
  asked: Query,
  id: Text,
  check: Int,
  other: Private<Paragraph>,
) -> ProofOnly<Bool> fails nothing {
  claim result

  played = db.drills.get(id) else return proof_only(true)
  if played.leader_id == user.id { return proof_only(true) }
  if db.seats.get((id, user.id)) is some(seat) and not seat.is_off {
    if seat.has_run(check) or played.stage is :ended(_) { return proof_only(true) }
  }

  before = reply_to(db, user, asked)
  spec earlier = db
  db.findings.put((id, check), other)
  proof same_findings(earlier, db, user.id)

  after = reply_to(db, user, asked)
  prove identical(before, after) by { cases asked }
  proof_only(identical(before, after))
}

// Nor does the true cause, which findings are key, or the list of updates, to anyone but its
// leader, and its team once it has ended.
pub fn answer_is_hidden(
  edit db: State,
  user: User,
  asked: Query,
  id: Text,
  other: Private<Answer>,
) -> ProofOnly<Bool> fails nothing {
  claim result

  played = db.drills.get(id) else return proof_only(true)
  if played.leader_id == user.id { return proof_only(true) }
  if db.seats.get((id, user.id))?.is_off == false and played.stage is :ended(_) {
    return proof_only(true)
  }

  before = reply_to(db, user, asked)
  spec earlier = db
  db.answers.put(id, other)
  prove every asked_id: Text {
    identical(access.answer(db, user.id, asked_id), access.answer(earlier, user.id, asked_id))
  }

  proof same_findings(earlier, db, user.id)

  after = reply_to(db, user, asked)
  prove identical(before, after) by { cases asked }
  proof_only(identical(before, after))
}

// Nor does any scenario, which has the same secrets as the drills that were opened from it.
pub fn scenario_is_hidden(
  edit db: State,
  user: User,
  asked: Query,
  key: (Text, Text),
  other: Private<Scenario>,
) -> ProofOnly<Bool> fails nothing {
  claim result

  before = reply_to(db, user, asked)
  db.scenarios.put(key, other)
  after = reply_to(db, user, asked)
  proof_only(identical(before, after))
}

// Nor does a request, except to the room of someone who has its check on their menu. So it can't
// give away a hidden follow-up, or change the board or the debrief.
pub fn request_is_hidden(
  edit db: State,
  user: User,
  asked: Query,
  id: Text,
  check: Int,
  other: Request,
) -> ProofOnly<Bool> fails nothing {
  claim result

  is_on_menu = access.menu(db, user.id, id).has(check) catch _ { false }
  if is_on_menu and asked == :room(id) { return proof_only(true) }
  before = reply_to(db, user, asked)
  spec earlier = db
  db.requests.put((id, check), other)
  proof same_findings(earlier, db, user.id)
  proof room.menu_ignores_request(earlier, db, id, check)
  after = reply_to(db, user, asked)
  prove identical(before, after) by { cases asked }
  proof_only(identical(before, after))
}

// An outsider, or someone who was taken off, gets the same refusal as they would if there were no
// such drill. So it tells them nothing about the drill, even that it exists.
pub fn drill_is_hidden(edit db: State, user: User, asked: Query) -> ProofOnly<Bool> fails nothing {
  claim result

  :room(id) | :board(id) | :debrief(id) | :lessons(id) = asked else return proof_only(true)
  if db.drills.get(id)?.leader_id == user.id { return proof_only(true) }
  if db.seats.get((id, user.id))?.is_off == false { return proof_only(true) }
  before = reply_to(db, user, asked)
  db.drills.remove(id)
  after = reply_to(db, user, asked)
  proof_only(before is :refused(_) and identical(before, after))
}
