// Asking a teammate to run a check.
import calls
import server/backend { Tx }
import ./access
import ./drill { Request }
import ./state { State }

// This doesn't look at whether the check is hidden from the person asked. A refusal would tell the
// asker what the notes that haven't reached them report on.
export mutation ask(edit db: State, edit tx: Tx, id: Text, check: Int, asked_id: Text) {
  setup = access.running_drill(db, tx.user_id, id).setup
  _ = access.open_check(db, id, setup, access.own_seat(db, tx.user_id, id), check)
  if access.seat_to_ask(db, tx.user_id, id, asked_id).has_run(check) {
    fail calls.invalid("{db.name_in(id, asked_id)} has already run that check.")
  }

  db.requests.put((id, check), Request { asker_id: tx.user_id, asked_id })
}
