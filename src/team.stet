// Who is on a drill's team.
import calls
import server/backend { Tx }
import ./access
import ./account
import ./join_code
import ./seat { Seat, head_count }
import ./state { State }

const max_team_size = 40

// Returns the drill's id. Someone who is already in it is just taken there.
export mutation join(edit db: State, edit tx: Tx, code: Text) -> Text {
  (id, found) = db.drills.find(it => it.code, join_code.tidy(code))
    else fail calls.invalid("No drill has that code. Check it with your leader.", field: "code")

  if access.is_in(db, tx.user_id, id, found) { return id }
  if found.stage is :ended(_) { fail calls.invalid("That drill has ended.", field: "code") }
  if db.seats.has((id, tx.user_id)) {
    fail calls.forbidden("The leader has taken you off that team. Ask them to put you back.")
  }

  if found.stage is :running and not found.is_reopened {
    fail calls.forbidden("This drill has started. Ask its leader to let you in.")
  }

  refuse_if_full(db, id)
  name = account.name_of(db, tx.user_id)
  if db.is_name_taken(id, name) {
    fail calls.invalid(
      "Someone in that drill already has your name. To change yours, open your account by pressing your initials at the top of the page. Then join again."
    )
  }

  db.seats.insert((id, tx.user_id), Seat { user_id: tx.user_id, name })
  id
}

// For someone who has left the room, or shouldn't be in it. The rest can then agree without them.
export mutation set_off(edit db: State, edit tx: Tx, id: Text, user_id: Text, is_off: Bool) {
  // Taking someone off ends the requests from them and to them, and no others.
  claim if succeeds {
    every key: (Text, Int) {
      was = (old db).requests.row(key)
      is_theirs = key.0 == id and (was?.asker_id == user_id or was?.asked_id == user_id)
      db.requests.row(key) == if is_off and is_theirs { none } else { was }
    }
  }

  if access.led_drill(db, tx.user_id, id).stage is :ended(_) {
    fail calls.invalid("This drill has ended.")
  }

  var seat =
    db.seats.get((id, user_id)) else fail calls.not_found("They haven't joined this drill.")
  if seat.is_off and not is_off { refuse_if_full(db, id) }
  seat.set_off(is_off, db.notes.count_under(id))
  db.seats.put((id, user_id), seat)
  if is_off { db.drop_requests_of(id, user_id) }
}

fn refuse_if_full(db: State, id: Str) {
  if head_count(db.team(id)) >= max_team_size {
    fail calls.invalid("That team is full, with {max_team_size} responders.")
  }
}
