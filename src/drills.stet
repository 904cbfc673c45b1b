// Opening a drill, and what its leader does to it afterward.
import calls
import server/backend { After, Staff, Tx, User }
import server/private_rows { Private }
import ./access
import ./account
import ./drill { Drill, Ending }
import ./join_code
import ./seat { head_count }
import ./state { State }

// A transaction can't draw a random code, so Opening's `save` is the transaction. It returns the
// drill's id.
export mutation open(_: Staff, scenario_id: Text) -> After<Opening, Text> {
  After(Opening { scenario_id, code: join_code.random(), seed: u64(Random.below(1 << 62)) })
}

data Opening { scenario_id: Text, code: Text, seed: u64 }

Opening is backend.Change {
  fn save(self, _: Staff, edit db: State, edit tx: Tx) -> Text {
    // What's saved is the split of the leader's own scenario, with each finding under its check.
    claim if succeeds {
      access.saved_scenario(old db, tx.user_id, @scenario_id) is some(written)
        and if drill.split(written, @seed) returns parts {
          db.drills.row(result)?.setup == parts.0
            and access.saved_answer(db, result) == parts.2
            and every check, finding in parts.1 {
              access.saved_finding(db, result, check) == finding
            }
        }
    }

    // Every check in a drill has a finding.
    claim if succeeds {
      db.drills.row(result) is some(opened) and every check in 0..opened.setup.menu.size {
        access.saved_finding(db, result, check) is some(finding) and not finding.is_blank()
      }
    }

    scenario = access.own_scenario(db, tx.user_id, @scenario_id)
    if scenario.todo().first() is some(step) {
      fail calls.invalid("That scenario isn't finished. {step.advice()}")
    }

    (setup, findings, answer) = drill.split(scenario, @seed)
    id = tx.new_id()
    leader_name = account.name_of(db, tx.user_id)
    db.drills.insert(id, Drill {
      leader_id: tx.user_id,
      leader_name,
      code: @code,
      opened: tx.now,
      setup,
    })

    spec kept = answer
    db.answers.insert(id, Private(id, answer))
    for check, finding in findings {
      invariant access.saved_answer(db, id) == kept
      invariant every done in 0..check { access.saved_finding(db, id, done) == findings[done] }

      db.findings.insert((id, check), Private(id, finding))
    }

    id
  }
}

export mutation start(edit db: State, edit tx: Tx, id: Text) {
  led = access.led_drill(db, tx.user_id, id)
  if led.stage is not :waiting { return }
  if head_count(db.team(id)) == 0 {
    fail calls.invalid("Wait for at least one responder to join.")
  }

  db.drills.put(id, Drill { ..led, stage: :running })
}

// Lets newcomers into a running drill, or closes it again. Those who have come in stay.
export mutation set_reopened(edit db: State, edit tx: Tx, id: Text, is_reopened: Bool) {
  claim succeeds
    == (access.is_leader_of(old db, tx.user_id, id)
      and (old db).drills.row(id)?.stage is some(:running))
  claim if succeeds { db.drills.row(id)?.is_reopened == is_reopened }

  _ = access.led_drill(db, tx.user_id, id)
  played = access.running_drill(db, tx.user_id, id)
  db.drills.put(id, Drill { ..played, is_reopened })
}

// Ends the drill with no cause named, as when the meeting is out of time.
export mutation stop(edit db: State, edit tx: Tx, id: Text) {
  _ = access.led_drill(db, tx.user_id, id)
  played = access.running_drill(db, tx.user_id, id)
  end(edit db, tx, id, played, named: none)
}

// Ends a running drill, and its requests with it. `named` is the team's cause, if it named one.
pub fn end(edit db: State, tx: Tx, id: Str, played: Drill, named: Int?) {
  ending = Ending { at: tx.now, by_id: tx.user_id, named, goes_by_arrival: true }
  db.drills.put(id, Drill { ..played, stage: :ended(ending) })
  _ = db.requests.remove_range(:under(id))
}

// Deletes a drill that hasn't started, without showing its secrets to anyone.
export mutation cancel(edit db: State, edit tx: Tx, id: Text) {
  claim if succeeds {
    db.drills.row(id) is none
      and db.answers.row(id) is none
      and (every check: Int { db.findings.row((id, check)) is none })
      and (every user_id: Text { db.seats.row((id, user_id)) is none })
  }

  if access.led_drill(db, tx.user_id, id).stage is not :waiting {
    fail calls.invalid("This drill has already started, so it can't be canceled.")
  }

  db.drills.remove(id)
  db.answers.remove(id)
  _ = db.seats.remove_range(:under(id))
  _ = db.findings.remove_range(:under(id))
}
