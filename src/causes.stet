// Backing a cause, and naming it.
import calls
import server/backend { Tx }
import ./access
import ./drills
import ./seat { has_majority }
import ./state { State }

export mutation back(edit db: State, edit tx: Tx, id: Text, cause: Int) {
  spec is_listed = (old db).drills.row(id)?.setup.causes.get(cause) is not none
  claim succeeds == (access.is_playing(old db, tx.user_id, id) and is_listed)
  claim if succeeds { db.seats.row((id, tx.user_id))?.picks.last()?.cause == cause }

  causes = access.running_drill(db, tx.user_id, id).setup.causes
  var seat = access.own_seat(db, tx.user_id, id)
  if causes.get(cause) is none { fail calls.invalid("That isn't one of the possible causes.") }
  seat.back(cause)
  db.seats.put((id, tx.user_id), seat)
}

// Ends the drill. The backers are counted again here, since one may just have changed their mind.
export mutation name(edit db: State, edit tx: Tx, id: Text, cause: Int) {
  claim succeeds
    == (access.is_playing(old db, tx.user_id, id) and has_majority((old db).team(id), cause))
  claim if succeeds {
    db.drills.row(id)?.stage is some(:ended(ending)) and ending.named == cause
  }

  played = access.running_drill(db, tx.user_id, id)
  _ = access.own_seat(db, tx.user_id, id)
  if not has_majority(db.team(id), cause) {
    fail calls.invalid(
      "More than half of the team has to back that cause, and right now they don't."
    )
  }

  drills.end(edit db, tx, id, played, named: cause)
}
