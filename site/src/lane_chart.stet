// Each responder's checks and waits as bars along a line of pretend minutes, with their notes
// marked below.
import icons { Icon }
import ../../share/timeline { Fact, Lane, Span, Timeline }

// `length` is how many minutes the chart covers. What's after `minute` is veiled.
pub view LaneChart(timeline: Timeline, length: Int, target: Int, minute: Int) {
  <div class="card chart">
    <div class="lane axis" aria-hidden="true">
      <span></span>
      <div class="track">
        for tick in ticks(length) { <span style.left="{percent(tick, length)}%">"{tick}"</span> }
      </div>
    </div>
    for lane in timeline.lanes {
      <div class="lane" role="group" aria-label={lane.name}>
        <LaneLabel lane={lane} minute={minute}/>
        <div class="track">
          for span in lane.spans {
            <Bar span={span} fact={span.check.map(check => timeline.facts[check])} length={length}/>
          }
          for i, at in lane.note_minutes key i {
            <span
              class="note-mark"
              style.left="{percent(at, length)}%"
              data-tip="A note at minute {at}"
            ></span>
          }
          <span class="veil" style.left="{percent(minute, length)}%"></span>
          <span class="target" style.left="{percent(target, length)}%"></span>
        </div>
      </div>
    }
    <p class="legend muted">
      <span><Icon name={icons.key_round}/>"Key finding"</span>
      <span><span class="note-mark"></span>"Note posted"</span>
      <span><span class="target"></span>"Target, {target} min"</span>
    </p>
  </div>
}

view LaneLabel(lane: Lane, minute: Int) {
  <div class="who">
    <strong>
      {lane.name} if lane.is_off { " (taken off)" }
    </strong>
    if lane.pick_at(minute) is some(pick) {
      <small class="pick" class.success={pick.is_true}>"Backs: {pick.cause}"</small>
    } else {
      <small class="pick">"Backs no cause"</small>
    }
  </div>
}

// A wait has no fact.
view Bar(span: Span, fact: Fact?, length: Int) {
  live name = fact?.name else "Waited"
  live description = "{@name}, minutes {span.from} to {span.to}"

  <span
    class={if fact is some(found) { "bar area-{found.area.name}" } else { "bar wait" }}
    role="img"
    tabindex="0"
    aria-label={@description}
    data-tip={@description}
    style.left="{percent(span.from, length)}%"
    style.width="{percent(span.to - span.from, length)}%"
  >
    if fact?.is_key == true { <Icon name={icons.key_round}/> }
    <span>{@name}</span>
  </span>
}

fn percent(minutes: Int, length: Int) -> F64 { F64(minutes * 100) / F64(length) }

// Round numbers of minutes, of which there are at most nine.
fn ticks(length: Int) -> List<Int> {
  short_step = [1, 2, 5, 10, 15, 30, 60, 120, 300, 600].first_where(it => length <= it * 8)
  step = short_step else length.ceil_div(9_600) * 1_200
  List.filled_by(length / step + 1, i => i * step)
}

expect ticks(1) == [0, 1]
expect ticks(23) == [0, 5, 10, 15, 20]
expect ticks(9_600).size == 9

// The largest team takes this long if each waits for the last, and then runs the whole menu.
expect ticks(384_000).size == 9
