type Id = Int where 0 <= it < 6
type Cost = Int where 1 <= it <= 9
type Links = List<(Id, Id)> where it.size <= 9

// Six checks, whose ids aren't their positions. Each link is a check and one of its leads.
fn linked(costs: [Cost; 6], links: Links) -> List<Outline> {
  List.filled_by(6, position => Outline {
    id: 50 - position,
    minutes: costs[position],
    leads: links.filter(it => it.0 == position).map(it => 50 - it.1),
  })
}

// Plays the night a minute at a time, with someone standing by for each check.
fn played_ends(costs: [Cost; 6], links: Links) -> List<Int?> {
  var ends = Map<Int, Int>()
  for minute in 0..=54 {
    for check in 0..6 {
      is_open = links.all(it => it.0 != check or (ends.get(it.1) is some(end) and end <= minute))
      if is_open and not ends.has(check) { ends[check] = minute + costs[check] }
    }
  }

  List.filled_by(6, check => ends.get(check))
}

fn leads_to_itself(links: Links, check: Int) -> Bool {
  var reached = links.filter(it => it.0 == check).map(it => Int(it.1))
  for _ in 0..6 {
    reached += links.filter(it => reached.has(it.0)).map(it => Int(it.1))
  }

  reached.has(check)
}

test "each check's earliest end is the one that a played night gives" (
  costs: [Cost; 6],
  links: Links,
) {
  without_loops: Links = links.filter(it => it.0 < it.1)
  for drawn in [links, without_loops] {
    expect earliest_ends(linked(costs, drawn)) == played_ends(costs, drawn)
  }
}

test "a loop is found just when there is one, at a check that's in it" (links: Links) {
  match find_loop(linked([1; 6], links)) {
    some(check) => expect leads_to_itself(links, check)
    none => expect links.all(it => not leads_to_itself(links, it.0))
  }
}

test "the longest chain is added up, and the longest loop is found" {
  var chain = List.filled_by(40, id => Outline { id, minutes: 240, leads: [id + 1] })
  expect earliest_ends(chain)[0] == 9_600 and find_loop(chain) is none
  chain[39].leads = [each(0, 38)]
  expect find_loop(chain) is some(check) and check >= chain[39].leads[0]
}
