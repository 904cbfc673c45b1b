// What follows from a scenario's leads: how soon each check can be finished, and whether they loop.

// All that matters here about a check, so that the editor can ask before the rest is written. A
// lead is a check's id, and one that no check has is ignored.
pub data Outline { id: Int, minutes: Int, leads: List<Int> }

// For each check, the earliest minute that a large enough team could finish it. That's none if it's
// in a loop or behind one, since it then never opens.
pub fn earliest_ends(checks: [Outline]) -> List<Int?> {
  var ends: List<Int?> = checks.map(_ => none)
  loop {
    ready = positions(checks).filter(it => {
      ends[it] is none and leads_of(checks, it).all(lead => ends[lead] is not none)
    })

    if ready.is_empty() { return ends }
    for position in ready {
      opens = leads_of(checks, position).filter_map(lead => ends[lead]).max() else 0
      ends[position] = opens + checks[position].minutes
    }
  }
}

// The position of a check that's in a loop, and not merely behind one.
pub fn find_loop(checks: [Outline]) -> Int? {
  ends = earliest_ends(checks)
  var position = try ends.find_where(it => it is none)

  // A check that never opens has a lead that never does, so following those ends up going round.
  for _ in checks {
    position = leads_of(checks, position).first_where(lead => ends[lead] is none)
      else panic("a check opens once its leads have")
  }

  position
}

fn positions(checks: [Outline]) -> List<Int> { List.filled_by(checks.size, it => it) }

fn leads_of(checks: [Outline], position: Int) -> List<Int> {
  checks[position].leads.filter_map(id => checks.find_where(it => it.id == id))
}
