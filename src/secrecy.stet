// Proofs that a drill's screen gives no secret away. Each asks for the room, swaps a secret for any
// other, and asks again. Nothing calls them.
import server/backend { User }
import server/private_rows { Private }
import ../share/scenario { Paragraph }
import ./drill { Answer }
import ./room
import ./state { State }

type Outcome<T, E> = replied(T) | refused(E)

fn outcome<T, E>(call: fn() -> T fails E) -> Outcome<T, E> {
  :replied(call() catch failure { return :refused(failure) })
}

// Until a drill ends, a finding makes no difference to anyone but its leader and those who ran it.
pub fn finding_is_hidden(
  edit db: State,
  user: User,
  asked_id: Text,
  id: Text,
  check: Int,
  other: Private<Paragraph>,
) -> ProofOnly<Bool> fails nothing {
  claim result

  played = db.drills.get(id) else return proof_only(true)
  if played.stage is :ended(_) or played.leader_id == user.id { return proof_only(true) }
  if db.seats.get((id, user.id)) is some(seat) and seat.has_run(check) { return proof_only(true) }
  before = outcome(() => room.get(user, db, asked_id))
  db.findings.put((id, check), other)
  after = outcome(() => room.get(user, db, asked_id))
  proof_only(identical(before, after))
}

// Nor does the true cause, or which findings are key, to anyone but its leader.
pub fn answer_is_hidden(
  edit db: State,
  user: User,
  asked_id: Text,
  id: Text,
  other: Private<Answer>,
) -> ProofOnly<Bool> fails nothing {
  claim result

  played = db.drills.get(id) else return proof_only(true)
  if played.stage is :ended(_) or played.leader_id == user.id { return proof_only(true) }
  before = outcome(() => room.get(user, db, asked_id))
  db.answers.put(id, other)
  after = outcome(() => room.get(user, db, asked_id))
  proof_only(identical(before, after))
}
