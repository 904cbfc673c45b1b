// Running a check.
import calls
import server/backend { Tx }
import ./access
import ./state { State }

// This returns nothing, since the finding comes with the room.
export mutation run(edit db: State, edit tx: Tx, id: Text, check: Int) {
  menu = access.running_drill(db, tx.user_id, id).setup.menu
  var seat = access.own_seat(db, tx.user_id, id)
  item = menu.get(check) else fail calls.invalid("That check isn't on the menu.")
  seat.run(check, item.minutes)
  db.seats.put((id, tx.user_id), seat)
}
