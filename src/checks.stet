// The two things that move a responder's clock: running a check, and waiting.
import calls
import server/backend { Tx }
import ./access
import ./board
import ./seat { team_time }
import ./state { State }

// This returns nothing, since the finding comes with the room.
export mutation run(edit db: State, edit tx: Tx, id: Text, check: Int) {
  // Anyone on a running drill's team can run any check that's on their menu, and no hidden one.
  spec listed = (old db).drills.row(id)?.setup.menu.get(check)
  claim succeeds
    == (access.is_playing(old db, tx.user_id, id)
      and access.is_open_for(old db, tx.user_id, id, check))

  // They can then read that check's finding, and no other new one. They pay its price, unless they
  // had already.
  claim if succeeds {
    every other: Int {
      access.may_read(db, tx.user_id, id, other)
        == (other == check or access.may_read(old db, tx.user_id, id, other))
    }
  }

  claim if succeeds {
    (old db).seats.row((id, tx.user_id)) is some(was)
      and listed is some(bought)
      and db.seats.row((id, tx.user_id))?.clock()
        == was.clock() + (if was.has_run(check) { 0 } else { bought.minutes })
  }

  // Every update that the team's time has got to is then on the board.
  claim if succeeds and access.saved_answer(db, id) is some(answer) {
    every update in answer.updates {
      if update.minute <= team_time(db.team(id)) { db.is_posted(id, update.id) }
    }
  }

  // A request goes if it was for them to run this check, and any other stays.
  claim if succeeds {
    every key: (Text, Int) {
      was = (old db).requests.row(key)
      is_met = key.0 == id and key.1 == check and was?.asked_id == tx.user_id
      db.requests.row(key) == if is_met { none } else { was }
    }
  }

  setup = access.running_drill(db, tx.user_id, id).setup
  var seat = access.own_seat(db, tx.user_id, id)
  item = access.open_check(db, id, setup, seat, check)
  seat.run(check, item.minutes, db.notes.count_under(id))
  db.seats.put((id, tx.user_id), seat)
  if db.requests.get((id, check))?.asked_id == tx.user_id { db.requests.remove((id, check)) }

  // Only a check can raise the team's time, so only here can an update come due.
  due = access.due_updates(db, id)
  board.post_updates(edit db, edit tx, id, due)
  prove access.due_updates(db, id) == due
}

// `until` is the minute that the button showed, so a call that's late or repeated never takes
// someone further than they chose.
export mutation wait(edit db: State, edit tx: Tx, id: Text, until: Int) {
  // Anyone on a running drill's team can wait until any minute that some clock there has reached.
  claim succeeds
    == (access.is_playing(old db, tx.user_id, id) and until <= team_time((old db).team(id)))
  claim if succeeds {
    (old db).seats.row((id, tx.user_id)) is some(was)
      and db.seats.row((id, tx.user_id))?.clock() == max(was.clock(), until)
  }

  // It turns no clock back, and never raises the team's time.
  claim if succeeds {
    every key: (Text, Text) {
      if (old db).seats.row(key) is some(was) {
        db.seats.row(key) is some(now) and was.clock() <= now.clock()
      }
    }
  }

  claim if succeeds {
    every user_id: Text {
      if db.seats.row((id, user_id)) is some(now) { now.clock() <= team_time((old db).team(id)) }
    }
  }

  _ = access.running_drill(db, tx.user_id, id)
  var seat = access.own_seat(db, tx.user_id, id)
  if until > team_time(db.team(id)) { fail calls.invalid("You can't wait past the team's time.") }
  seat.wait(until, db.notes.count_under(id))
  db.seats.put((id, tx.user_id), seat)
}
