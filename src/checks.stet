// Running a check.
import calls
import server/backend { Tx }
import ./access
import ./state { State }

// This returns nothing, since the finding comes with the room.
export mutation run(edit db: State, edit tx: Tx, id: Text, check: Int) {
  // Anyone on a running drill's team can run any check on its menu.
  spec listed = (old db).drills.row(id)?.setup.menu.get(check)
  claim succeeds == (access.is_playing(old db, tx.user_id, id) and listed is not none)

  // They can then read that check's finding, and no other new one. They pay its price, unless they
  // had already.
  claim if succeeds {
    every other: Int {
      access.may_read(db, tx.user_id, id, other)
        == (other == check or access.may_read(old db, tx.user_id, id, other))
    }
  }

  claim if succeeds {
    (old db).seats.row((id, tx.user_id)) is some(was)
      and listed is some(bought)
      and db.seats.row((id, tx.user_id))?.clock()
        == was.clock() + (if was.has_run(check) { 0 } else { bought.minutes })
  }

  menu = access.running_drill(db, tx.user_id, id).setup.menu
  var seat = access.own_seat(db, tx.user_id, id)
  item = menu.get(check) else fail calls.invalid("That check isn't on the menu.")
  seat.run(check, item.minutes, db.notes.count_under(id))
  db.seats.put((id, tx.user_id), seat)
}
