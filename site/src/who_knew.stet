// The heart of the debrief. A slider replays the drill, and the chart and the table follow it.
import fields
import icons { Icon }
import extra/data_table
import ../../share/timeline { Fact, Knowledge, Timeline }
import ./areas { AreaIcon }
import ./lane_chart { LaneChart }

pub view WhoKnew(timeline: Timeline, team_time: Int, target: Int) {
  var minute = team_time

  <section class.crowded={is_crowded(timeline)}>
    <header>
      <h2>"Who knew what, and when"</h2>
      <label class="replay">
        <span>"Replay"</span>
        <input type="range" aria-label="Replay" min="0" max={team_time} value={edit @minute}/>
        <output>"minute {@minute}"</output>
      </label>
    </header>
    <LaneChart
      timeline={timeline}
      length={max(team_time, target)}
      target={target}
      minute={@minute}
    />
    <KnowledgeTable timeline={timeline} minute={@minute}/>
    <p class="muted key">
      <span><Icon name={icons.eye}/>"The minute that they saw it for themselves"</span>
      <span>
        <Icon name={icons.message_square}/>
        "The minute that they first had a note that was marked as a report on it"
      </span>
    </p>
  </section>
}

fn is_crowded(timeline: Timeline) -> Bool { timeline.lanes.size > 4 }

data FactRow { check: Int, name: Text, minutes: Int }

FactRow is fields.Fields

// There's a column for each responder, whose field is their id.
view KnowledgeTable(timeline: Timeline, minute: Int) {
  var query = data_table.Query { page_size: 50 }  // One page holds the longest menu.
  live rows = timeline.listed_facts()
    .map(it => FactRow { check: it.check, name: it.name, minutes: it.minutes })
  live columns = [
    data_table.column(
      "name",
      "Check",
      width: if is_crowded(timeline) { 330 } else { 520 },
      cell_class: "wrap",
    ),
    data_table.column("minutes", "Cost", width: 90),
  ] + timeline.lanes.map(lane => data_table.column(lane.id, lane.name, has_data: false))
  live table =
    data_table.table(@rows, row => "{row.check}", @columns, @query, on.query: @query = value)

  <data_table.Table table={@table} label="Who knew what" class="knowledge pin-first">
    view cell(row, field) {
      fact = timeline.facts[row.check]
      if timeline.lanes.first_where(it => it.id == field) is some(lane) {
        <small class="knower">{lane.name}</small>
        <KnowledgeCell knowledge={lane.knowledge(fact, minute)}/>
      } else if field == "name" {
        <FactCell fact={fact}/>
      } else {
        "{row.minutes} min"
      }
    }
  </data_table.Table>
}

view FactCell(fact: Fact) {
  <div class="fact">
    <AreaIcon area={fact.area}/>
    <div>
      <strong>{fact.name}</strong>
      if fact.is_key { " " <span class="badge warning">"Key finding"</span> }
      <small>{fact.finding}</small>
    </div>
  </div>
}

view KnowledgeCell(knowledge: Knowledge) {
  match knowledge {
    :ran(minute) => <span class="knew badge primary">
      <Icon name={icons.eye}/><span class="words">"Saw it at "</span>"{minute}"
    </span>
    :on_board(minute) => {
      <span class="knew badge success">
        <Icon name={icons.message_square}/><span class="words">"Board at "</span>"{minute}"
      </span>
    }
    :unknown => <span class="knew muted" role="img" aria-label="Didn't know">"–"</span>
  }
}
