// The lists of someone's drills.
import fields
import server/backend { User }
import ./access
import ./drill { Drill, Phase, Verdict }
import ./seat { head_count, team_time }
import ./state { State }

pub data Current { key id: Text, title: Text, phase: Phase, leader: Text, team_size: Int }

// Newest first.
export query current(user: User, db: State) -> List<Current> {
  claim succeeds and every listed in result {
    access.belongs(db, user.id, listed.id) and not access.has_ended(db, listed.id)
  }

  claim every id: Text {
    if succeeds and access.belongs(db, user.id, id) and not access.has_ended(db, id) {
      any listed in result { listed.id == id }
    }
  }

  unfinished = access.own_drills(db, user.id).filter(((_, found)) => found.stage is not :ended(_))
  unfinished.map(((id, found)) => Current {
    id,
    title: found.setup.title,
    phase: found.stage.phase(),
    leader: db.name_in(id, found.leader_id),
    team_size: head_count(db.team(id)),
  })
}

pub data Past {
  id: Text,
  title: Text,
  ended_at: Moment,
  leader: Text,
  team_size: Int,
  verdict: Verdict,
  team_time: Int,
  target: Int,
}

pub Past is fields.Fields

export query past(user: User, db: State) -> List<Past> {
  claim succeeds and every listed in result {
    access.belongs(db, user.id, listed.id) and access.has_ended(db, listed.id)
  }

  claim every id: Text {
    if succeeds and access.belongs(db, user.id, id) and access.has_ended(db, id) {
      any listed in result { listed.id == id }
    }
  }

  claim succeeds and every listed in result { db.is_team_time(listed.id, listed.team_time) }
  claim succeeds and every listed in result {
    db.drills.row(listed.id)?.stage is some(:ended(ending))
      and access.saved_answer(db, listed.id) is some(answer)
      and listed.verdict == ending.verdict(answer)
  }

  finished = access.own_drills(db, user.id).filter(((_, found)) => found.stage is :ended(_))
  finished.map(((id, found)) => Past(db, user.id, id, found))
}

fn Past.new(db: State, user_id: Str, id: Str, found: Drill) -> Past {
  :ended(ending) = found.stage else panic("only a drill that has ended is past")
  answer = access.answer(db, user_id, id) else panic("an ended drill has no secrets")
  team = db.team(id)
  Past {
    id,
    title: found.setup.title,
    ended_at: ending.at,
    leader: db.name_in(id, found.leader_id),
    team_size: head_count(team),
    verdict: ending.verdict(answer),
    team_time: team_time(team),
    target: found.setup.target,
  }
}
