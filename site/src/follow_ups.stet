// The part of the debrief that says when each follow-up opened for each responder.
import ../../share/timeline { Fact, Timeline }
import ./areas { AreaIcon }

pub view FollowUps(timeline: Timeline) {
  follow_ups = timeline.listed_facts().filter(fact => not fact.leads.is_empty())

  if follow_ups.is_empty() { return }
  <section>
    <h2>"When the follow-ups opened"</h2>
    <ul class="tiles">
      for fact in follow_ups {
        leads = fact.leads.map(lead => timeline.facts[lead].name)
        <li class="card stack">
          <h3><AreaIcon area={fact.area}/>{fact.name}</h3>
          <p class="muted">"Follow-up to {leads.join(" + ")}"</p>
          <ul class="openings" aria-label="When {fact.name} opened">
            for line in openings(timeline, fact) { <li>{line}</li> }
          </ul>
        </li>
      }
    </ul>
  </section>
}

// People share a line if it opened for them in the same minute, or never did.
fn openings(timeline: Timeline, follow_up: Fact) -> List<Text> {
  opened = timeline.lanes.map(lane => (lane.opened_at(follow_up), copy lane.name))
  var groups = Map<Int?, List<Text>>()
  for (minute, name) in opened.sorted_by(it => (it.0 is none, it.0 else 0)) {
    groups.get_or_insert(minute, []).push(name)
  }

  groups.map((minute, names) => match minute {
    some(at) => "Opened for {names.join(", ")} at minute {at}"
    none => "Never opened for {names.join(", ")}"
  })
}
