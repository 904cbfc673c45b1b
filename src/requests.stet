// Asking a teammate to run a check.
import calls
import server/backend { Tx }
import ./access
import ./drill { Request }
import ./state { State }

// This doesn't look at whether the check is hidden from the person asked. A refusal would tell the
// asker what the notes that haven't reached them report on.
export mutation ask(edit db: State, edit tx: Tx, id: Text, check: Int, asked_id: Text) {
  check_is_on_menu(db, tx.user_id, id, check)
  if access.seat_to_ask(db, tx.user_id, id, asked_id).has_run(check) {
    fail calls.invalid("{db.name_in(id, asked_id)} has already run that check.")
  }

  db.requests.put((id, check), Request { asker_id: tx.user_id, asked_id })
}

// This and the next take the other person that the screen showed, so a press that arrives late
// leaves anyone else's request standing.
export mutation decline(edit db: State, edit tx: Tx, id: Text, check: Int, asker_id: Text) {
  check_is_on_menu(db, tx.user_id, id, check)
  remove(edit db, id, check, Request { asker_id, asked_id: tx.user_id })
}

export mutation withdraw(edit db: State, edit tx: Tx, id: Text, check: Int, asked_id: Text) {
  check_is_on_menu(db, tx.user_id, id, check)
  remove(edit db, id, check, Request { asker_id: tx.user_id, asked_id })
}

// Refuses anyone who isn't playing, and a check that's hidden from them.
fn check_is_on_menu(db: State, user_id: Str, id: Str, check: Int) {
  setup = access.running_drill(db, user_id, id).setup
  _ = access.open_check(db, id, setup, access.own_seat(db, user_id, id), check)
}

fn remove(edit db: State, id: Str, check: Int, shown: Request) {
  if db.requests.get((id, check)) != shown {
    fail calls.invalid("That request has gone, or has been replaced.")
  }

  db.requests.remove((id, check))
}
