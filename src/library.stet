// A leader's own scenarios.
import calls { Edit, Seen }
import json
import xxh
import server/backend { Staff, Tx }
import server/private_rows { Private }
import ../share/scenario { Scenario }
import ./access
import ./samples
import ./state { State }

pub data Listed {
  key id: Text,
  title: Text,
  briefing: Text,
  check_count: Int,
  target: Int,
  todo: List<Text>,
  fingerprint: Text,  // so that a delete notices a change to the parts that aren't listed
}

fn Listed.new(id: Str, saved: Scenario) -> Listed {
  Listed {
    id,
    title: saved.title,
    briefing: saved.briefing,
    check_count: saved.checks.size,
    target: saved.target,
    todo: saved.todo().map(it => it.advice()),
    fingerprint: "{xxh.xxh64(json.encode(saved))}",
  }
}

export query list(leader: Staff, db: State) -> List<Listed> {
  claim before access.read_scenario(reader_id, _) { reader_id == leader.id }

  access.own_scenarios(db, leader.id).map(((id, saved)) => Listed(id, saved))
}

export query one(leader: Staff, db: State, id: Text) -> Scenario {
  claim before access.read_scenario(reader_id, _) { reader_id == leader.id }

  access.own_scenario(db, leader.id, id)
}

// allow(mass-assignment): a scenario is all its author's to set, and its owner is kept outside it.
export mutation add(_: Staff, edit db: State, edit tx: Tx, written: Scenario) -> Text {
  id = tx.new_id()
  save(edit db, tx.user_id, id, written)
  id
}

// allow(mass-assignment): a scenario is all its author's to set, and its owner is kept outside it.
export mutation update(
  _: Staff,
  edit db: State,
  edit tx: Tx,
  id: Text,
  change: Edit<Scenario>,
) -> Scenario {
  edited = change.over(access.own_scenario(db, tx.user_id, id))
  save(edit db, tx.user_id, id, edited)
  edited
}

fn save(edit db: State, author_id: Str, id: Str, written: Scenario) {
  claim succeeds == (written.has_distinct_ids() and written.has_valid_leads())
  claim if succeeds {
    db.scenarios.differs_only_at((old db).scenarios, (author_id, id))
      and db.scenarios.row((author_id, id))?.owner == author_id
      and identical(access.saved_scenario(db, author_id, id), some(written))
  }

  if not written.has_distinct_ids() {
    fail calls.invalid(
      "Two causes, checks or updates have the same id. Remove one and add it again."
    )
  }

  if not written.has_valid_leads() {
    fail calls.invalid(
      "Each lead has to be another check in this scenario, and be given only once."
    )
  }

  db.scenarios.put((author_id, id), Private(author_id, written))
}

export mutation delete(_: Staff, edit db: State, edit tx: Tx, seen: Seen<Listed>) {
  id = seen.value.id
  seen.check_unchanged(Listed(id, access.own_scenario(db, tx.user_id, id)))
  db.scenarios.remove((tx.user_id, id))
}

// Adds each sample whose title the leader doesn't have yet, so pressing twice adds nothing more.
export mutation add_samples(_: Staff, edit db: State, edit tx: Tx) {
  own = access.own_scenarios(db, tx.user_id)
  for sample in reverse samples.all() {
    invariant every key: (Text, Text) {
      db.scenarios.row(key) == (old db).scenarios.row(key)
        or (access.saved_scenario(db, key.0, key.1) is some(added)
          and added.has_distinct_ids()
          and added.has_valid_leads())
    }

    if own.any(((_, saved)) => saved.title == sample.title) { continue }
    id = tx.new_id()
    save(edit db, tx.user_id, id, sample)
  }
}
