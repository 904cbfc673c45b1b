// What the team is shown once a drill has ended.
import server/backend { User }
import ../share/scenario { Update }
import ../share/timeline { Timeline }
import ./access
import ./drill { Drill, Ending, Verdict }
import ./replay { Record }
import ./seat { team_time }
import ./state { State }

pub data Debrief {
  verdict: Verdict,
  ended_at: Moment,
  ended_by: Text,
  named: Text?,
  true_cause: Text,
  explanation: Text,
  team_time: Int,
  target: Int,
  timeline: Timeline,
  never_posted: List<Update>,
}

export query get(user: User, db: State, id: Text) -> Debrief {
  claim succeeds == (access.belongs(db, user.id, id) and access.has_ended(db, id))
  claim if succeeds { db.is_team_time(id, result.team_time) }

  // The verdict, the causes and the timeline are worked out from this drill's own rows.
  claim if succeeds {
    db.drills.row(id) is some(saved)
      and saved.stage is :ended(end)
      and access.saved_answer(db, id) is some(answer)
      and result.verdict == end.verdict(answer)
      and saved.setup.causes.get(answer.true_cause) == result.true_cause
      and (if end.named is some(cause) { saved.setup.causes.get(cause) == result.named })
      and replay.is_replay_of(result.timeline, replay.Rows {
        setup: saved.setup,
        answer,
        team: db.team(id),
        notes: db.board(id),
        goes_by_arrival: end.goes_by_arrival,
      })
  }

  claim if succeeds {
    every check, fact in result.timeline.facts {
      access.saved_finding(db, id, check) == fact.finding
    }
  }

  (played, ending) = access.ended_drill(db, user.id, id)
  record = record_of(db, user.id, id, played, ending)
  Debrief {
    verdict: ending.verdict(record.answer),
    ended_at: ending.at,
    ended_by: db.name_in(id, ending.by_id),
    named: ending.named.map(cause => Text(played.setup.causes[cause])),
    true_cause: played.setup.causes[record.answer.true_cause],
    explanation: record.answer.explanation,
    team_time: team_time(record.team),
    target: played.setup.target,
    timeline: record.timeline(),
    never_posted: db.unposted(id, record.answer.updates),
  }
}

fn record_of(db: State, user_id: Str, id: Str, ended: Drill, ending: Ending) -> Record {
  team = db.team(id)
  var people = team.map(seat => seat.user_id)
  people.push(ended.leader_id)
  named = people.map(person => (copy person, db.name_in(id, person)))
  Record {
    setup: ended.setup,
    findings: access.findings(db, user_id, id, ended.setup).map(it => it else hidden()),
    answer: access.answer(db, user_id, id) else hidden(),
    team,
    notes: db.board(id),
    goes_by_arrival: ending.goes_by_arrival,
    names: Map.of(named, it => it),
  }
}

fn hidden() -> never {
  panic("an ended drill has no secrets from those who are in it")
}
