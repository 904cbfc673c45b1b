// The list of someone's drills.
import server/backend { User }
import ./access
import ./account
import ./drill { Phase }
import ./seat { head_count }
import ./state { State }

pub data Current { key id: Text, title: Text, phase: Phase, leader: Text, team_size: Int }

// Newest first.
export query current(user: User, db: State) -> List<Current> {
  unfinished = access.own_drills(db, user.id).filter(((_, found)) => found.stage is not :ended(_))
  unfinished.map(((id, found)) => Current {
    id,
    title: found.setup.title,
    phase: found.stage.phase(),
    leader: account.name_of(db, found.leader_id),
    team_size: head_count(db.team(id)),
  })
}
