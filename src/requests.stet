// Asking a teammate to run a check.
import calls
import server/backend { Tx }
import ./access
import ./drill { Request }
import ./state { State }

// This doesn't look at whether the check is hidden from the person asked. A refusal would tell the
// asker what the notes that haven't reached them report on.
export mutation ask(edit db: State, edit tx: Tx, id: Text, check: Int, asked_id: Text) {
  // A responder can ask any other on the team to run a check on their own menu, unless they have.
  claim succeeds
    == (may_run(old db, tx.user_id, id, check)
      and asked_id != tx.user_id
      and (old db).seats.row((id, asked_id)) is some(asked)
      and not asked.is_off
      and not asked.has_run(check))
  claim if succeeds {
    db.requests.row((id, check)) == Request { asker_id: tx.user_id, asked_id }
  }

  claim changes_only_request(old db, db, id, check)

  refuse_unless_may_run(db, tx.user_id, id, check)
  if access.seat_to_ask(db, tx.user_id, id, asked_id).has_run(check) {
    fail calls.invalid("{db.name_in(id, asked_id)} has already run that check.")
  }

  db.requests.put((id, check), Request { asker_id: tx.user_id, asked_id })
}

// This and the next take the other person that the screen showed, so a press that arrives late
// leaves anyone else's request standing.
export mutation decline(edit db: State, edit tx: Tx, id: Text, check: Int, asker_id: Text) {
  claim succeeds
    == (may_run(old db, tx.user_id, id, check)
      and (old db).requests.row((id, check)) == Request { asker_id, asked_id: tx.user_id })
  claim if succeeds { db.requests.row((id, check)) is none }
  claim changes_only_request(old db, db, id, check)

  refuse_unless_may_run(db, tx.user_id, id, check)
  remove(edit db, id, check, Request { asker_id, asked_id: tx.user_id })
}

export mutation withdraw(edit db: State, edit tx: Tx, id: Text, check: Int, asked_id: Text) {
  claim succeeds
    == (may_run(old db, tx.user_id, id, check)
      and (old db).requests.row((id, check)) == Request { asker_id: tx.user_id, asked_id })
  claim if succeeds { db.requests.row((id, check)) is none }
  claim changes_only_request(old db, db, id, check)

  refuse_unless_may_run(db, tx.user_id, id, check)
  remove(edit db, id, check, Request { asker_id: tx.user_id, asked_id })
}

spec fn may_run(db: State, user_id: Str, id: Str, check: Int) -> Bool {
  access.is_playing(db, user_id, id) and access.is_open_for(db, user_id, id, check)
}

// So no clock moves, no check is run and no note is posted.
spec fn changes_only_request(before: State, after: State, id: Str, check: Int) -> Bool {
  identical(after, State { ..before, requests: after.requests })
    and after.requests.differs_only_at(before.requests, (id, check))
}

// Refuses anyone who isn't playing, and a check that's hidden from them.
fn refuse_unless_may_run(db: State, user_id: Str, id: Str, check: Int) {
  setup = access.running_drill(db, user_id, id).setup
  _ = access.open_check(db, id, setup, access.own_seat(db, user_id, id), check)
}

fn remove(edit db: State, id: Str, check: Int, shown: Request) {
  if db.requests.get((id, check)) != shown {
    fail calls.invalid("That request has gone, or has been replaced.")
  }

  db.requests.remove((id, check))
}
