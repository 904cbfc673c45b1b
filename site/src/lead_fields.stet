// The parts of a scenario's form that are about leads.
import editing { Draft }
import text_search
import widgets/combobox { MultiSelect, Option }
import ../../share/leads { Outline, earliest_ends, find_loop }
import ../../share/scenario { Check, Checks, Leads, Todo, max_leads }

// Chooses the leads of `check`, which is one of `checks`.
pub view LeadField(label: Str, check: Draft<Check>, edit checks: Draft<Checks>) {
  var search = ""
  live options = List.filled_by(@checks.size, i => Option {
    value: @checks[i].id.text(),
    label: name_of(@checks, i),
  })

  // An edit on another device may have removed a check that has just been chosen here.
  live chosen = check.leads.map(lead => {
    @options.first_where(it => it.value == lead.text())
      else Option { value: lead.text(), label: "A check that was removed" }
  })

  live field_id = check.id.value() else 0
  live is_full = @chosen.size >= max_leads

  fn choose(picked: [Option]) {
    ids = Leads.of(picked.filter_map(it => it.value.to_int())) else return
    for edit row in @checks {
      if row.id.text() == check.id.text() { row.leads.set(ids) }
    }
  }

  <div class="leads">
    <label for="leads-{@field_id}">"Leads"</label>
    <MultiSelect
      id="leads-{@field_id}"
      aria-label={label}
      placeholder={if @chosen.is_empty() { "None, so it's on the menu from the start" }}
      chosen={@chosen}
      options={@options.filter(it => {
        not @is_full and it.value != check.id.text() and text_search.contains(it.label, @search)
      })}
      no_options={
        if @is_full { "A check can have up to three leads." } else { "No other check fits." }
      }
      on.search={@search = value}
      on.change={choose(value)}
    >
      view chip(lead) { <span class="lead-name">{lead.label}</span> }
    </MultiSelect>
  </div>
}

// Says how soon the key findings can be had, and whether the leads loop.
pub view LeadSummary(checks: Draft<Checks>, target: Int?) {
  outlines = checks.filter_map(outline)

  if outlines.size < checks.size { return }
  if key_minute(checks, earliest_ends(outlines)) is some(minute) {
    <p>"A large enough team could have every key finding by minute {minute}."</p>
    if target is some(aim) and aim < minute {
      <p class="status warning">"No team can have them within the target of {aim} min."</p>
    }
  }
  if find_loop(outlines) is some(position) {
    <p class="status warning">{Todo.break_loop(name_of(checks, position)).advice()}</p>
  }
}

fn name_of(checks: Draft<Checks>, position: Int) -> Text {
  name = checks[position].name.text()
  if name.is_blank() { "Check {position + 1}" } else { name }
}

fn outline(check: Draft<Check>) -> Outline? {
  Outline {
    id: try check.id.value(),
    minutes: try check.minutes.value(),
    leads: check.leads.filter_map(lead => lead.value()),
  }
}

// Returns none if no check is key, or a key one never opens.
fn key_minute(checks: Draft<Checks>, ends: [Int?]) -> Int? {
  var minutes = List<Int>()
  for position, check in checks {
    if check.is_key.value() == true { minutes.push(try ends[position]) }
  }

  minutes.max()
}
