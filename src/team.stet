// Who is on a drill's team.
import calls
import server/backend { Tx }
import ./join_code
import ./seat { Seat }
import ./state { State }

const max_team_size = 40

// Returns the drill's id. Someone who is already in it is just taken there.
export mutation join(edit db: State, edit tx: Tx, code: Text) -> Text {
  (id, found) = db.drills.find(it => it.code, join_code.tidy(code))
    else fail calls.invalid("No drill has that code. Check it with your leader.", field: "code")

  if found.leader_id == tx.user_id or db.seats.has((id, tx.user_id)) { return id }
  if found.stage is :ended(_) { fail calls.invalid("That drill has ended.", field: "code") }
  if db.team(id).size >= max_team_size {
    fail calls.invalid("That team is full, with {max_team_size} responders.", field: "code")
  }

  db.seats.insert((id, tx.user_id), Seat { user_id: tx.user_id })
  id
}
