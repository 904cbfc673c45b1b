// A leader's own scenarios.
import server/backend { Staff }
import ./access
import ./state { State }

pub data Listed { key id: Text, title: Text, briefing: Text, check_count: Int, target: Int }

export query list(leader: Staff, db: State) -> List<Listed> {
  access.own_scenarios(db, leader.id).map(((id, scenario)) => Listed {
    id,
    title: scenario.title,
    briefing: scenario.briefing,
    check_count: scenario.checks.size,
    target: scenario.target,
  })
}
