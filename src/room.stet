// A drill as one of the people in it sees it, while it waits and while it runs.
import server/backend { User }
import ./access
import ./account
import ./drill { Phase }
import ./state { State }

pub data Teammate { key id: Text, name: Text, is_me: Bool }

pub data Room {
  id: Text,
  title: Text,
  briefing: Text,
  target: Int,
  phase: Phase,
  leader: Text,
  is_leader: Bool,
  code: Text?,  // Only the leader is sent this.
  team: List<Teammate>,
}

export query get(user: User, db: State, id: Text) -> Room {
  found = access.drill(db, user.id, id)
  is_leader = found.leader_id == user.id
  Room {
    id,
    title: found.setup.title,
    briefing: found.setup.briefing,
    target: found.setup.target,
    phase: found.stage.phase(),
    leader: account.name_of(db, found.leader_id),
    is_leader,
    code: if is_leader { found.code } else { none },
    team: db.team(id).map(seat => Teammate {
      id: seat.user_id,
      name: account.name_of(db, seat.user_id),
      is_me: seat.user_id == user.id,
    }),
  }
}
