// The drills that someone has led or taken part in, each of which links to its debrief.
import locale
import extra/data_table { column }
import ../../src/home { Past }

pub view PastDrills(drills: List<Past>) {
  live columns = [
    column("title", "Drill", cell_class: "wrap"),
    column("ended_at", "Date"),
    column("leader", "Leader"),
    column("verdict", "Result"),
    column("team_size", "Responders"),
    column("team_time", "Team time"),
    column("target", "Target"),
  ]
  live table = data_table.table(drills, drill => drill.id, @columns, default_sort: "-ended_at")

  <data_table.Table table={@table} label="Past drills">
    view cell(drill, field) {
      match field {
        "title" => <a class="row-link" href="/drills/{drill.id}">{drill.title}</a>
        "ended_at" => "{locale.moment_date(drill.ended_at)}"
        "verdict" => match drill.verdict {
          :solved => <span class="badge success">"Solved"</span>
          :missed => <span class="badge danger">"Missed"</span>
          :stopped => <span class="badge">"Stopped"</span>
        }
        "team_time" => <span class.danger={drill.team_time > drill.target}>
          "{drill.team_time} min"
        </span>
        "target" => "{drill.target} min"
        else => "{@table.cell_text(drill, field)}"
      }
    }
  </data_table.Table>
  if drills.size > 10 { <data_table.Footer table={@table}/> }
}
