// A drill that has ended: how it came out, and how the team got there.
import icons { Icon }
import locale
import ../../share/timeline { Fact, Lane, Timeline }
import ../../src/board { PostedNote }
import ../../src/debrief { Debrief }
import ../../src/room { Room }
import ./areas { AreaIcon }
import ./follow_ups { FollowUps }
import ./lesson_list { LessonList }
import ./note_board { WholeBoard }
import ./story { Story }
import ./update_list { UpdateList }
import ./who_knew { WhoKnew }

pub view DebriefView(room: Room, notes: [PostedNote]) {
  live loaded = Server.debrief.get(room.id)

  if @loaded is some(ended) {
    <Outcome room={room} ended={ended}/>
    <Figures ended={ended}/>
    <KeyFindings timeline={ended.timeline}/>
    <FollowUps timeline={ended.timeline}/>
    <WhoKnew timeline={ended.timeline} team_time={ended.team_time} target={ended.target}/>
    <LessonList drill_id={room.id}/>
    <Story timeline={ended.timeline}/>
    if not ended.never_posted.is_empty() {
      <section>
        <h2>"Updates that were never posted"</h2>
        <UpdateList updates={ended.never_posted}/>
      </section>
    }
    <WholeBoard notes={notes}/>
  } else {
    <p class="muted">"The drill has ended. Laying out what happened…"</p>
  }
}

view Outcome(room: Room, ended: Debrief) {
  <div class="night banner">
    <div class="stack">
      <p class="eyebrow">"Debrief · led by {room.leader} · {locale.date_time(ended.ended_at)}"</p>
      <h1>{room.title}</h1>
      <p class="verdict verdict-{ended.verdict.name}">{headline(ended)}</p>
      <p class="prose muted">{room.briefing}</p>
      <button class="small print no-print" on.click={Window.print()}>
        <Icon name={icons.printer}/>"Print"
      </button>
    </div>
    <div class="stack truth">
      <p class="eyebrow">"The true cause"</p>
      <h2>{ended.true_cause}</h2>
      <p class="prose">{ended.explanation}</p>
    </div>
  </div>
}

fn headline(ended: Debrief) -> Text {
  time = "at minute {ended.team_time}"
  match ended.verdict {
    :solved => "Solved. {ended.ended_by} named the true cause for the team {time}."
    :missed => "Missed. {ended.ended_by} named “{ended.named else ""}” for the team {time}."
    :stopped => "Stopped. {ended.ended_by} ended the drill {time}, with no cause named."
  }
}

view Figures(ended: Debrief) {
  live solo = ended.timeline.solo_minutes()
  live found = ended.timeline.facts.filter(fact => fact.found is not none)
  live overrun = ended.team_time - ended.target

  <dl class="stats">
    <div>
      <dt>"Team time"</dt>
      <dd>"{ended.team_time} min"</dd>
      if @overrun > 0 {
        <dd class="danger">"{@overrun} over the target of {ended.target}"</dd>
      } else {
        <dd class.success={ended.verdict is :solved}>"Within the target of {ended.target}"</dd>
      }
    </div>
    <div>
      <dt>"Saved by dividing the work"</dt>
      <dd>"{ended.timeline.saved_minutes(ended.team_time)} min"</dd>
      <dd>"One person would have taken {@solo}"</dd>
    </div>
    <div>
      <dt>"Spent on repeats"</dt>
      <dd>"{ended.timeline.repeated_minutes()} min"</dd>
      <dd>"Checks that someone else also ran"</dd>
    </div>
    <div>
      <dt>"Findings shared"</dt>
      <dd>"{@found.count(fact => fact.shared is not none)} of {@found.size}"</dd>
      <dd>"Reported on the board"</dd>
    </div>
  </dl>
}

view KeyFindings(timeline: Timeline) {
  facts = timeline.listed_facts().filter(fact => fact.is_key)

  if facts.is_empty() { return }
  <section>
    <h2>"What became of the key findings"</h2>
    <ul class="tiles">
      for fact in facts {
        <li class="card stack">
          <h3><AreaIcon area={fact.area}/>{fact.name}</h3>
          <p class="prose">{fact.finding}</p>
          <footer class="fate"><Fate fact={fact} lanes={timeline.lanes}/></footer>
        </li>
      }
    </ul>
  </section>
}

view Fate(fact: Fact, lanes: [Lane]) {
  match (fact.found, fact.shared) {
    (none, _) => <p class="status warning">{why_unrun(fact, lanes)}</p>
    (some(found), none) => {
      <p class="status danger">
        "{found.name} had it at minute {found.minute}. It was never reported."
      </p>
    }
    (some(found), some(shared)) if found == shared => {
      <p class="status success">
        "{found.name} had it at minute {found.minute}, and shared it at once."
      </p>
    }
    (some(found), some(shared)) => {
      <p class="status success">
        "{found.name} had it at minute {found.minute}. {shared.name} shared it at minute {shared.minute}."
      </p>
    }
  }
}

fn why_unrun(fact: Fact, lanes: [Lane]) -> Text {
  if fact.leads.is_empty() { return "Nobody ran this check." }
  match lanes.filter_map(lane => lane.opened_at(fact)).min() {
    some(minute) => "Nobody ran this follow-up, though it first opened at minute {minute}."
    none => "Nobody ran this follow-up. It never opened for anyone."
  }
}
