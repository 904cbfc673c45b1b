// The fields of the form that a scenario is written in.
import editing { Draft }
import icons { Icon }
import ../../share/scenario { Area, Check, Scenario, max_causes, max_checks, max_updates }
import ./layout { Field }
import ./lead_fields { LeadField, LeadSummary }

pub view ScenarioFields(edit scenario: Draft<Scenario>) {
  fn remove_check(position: Int) {
    removed = @scenario.checks.remove(position).id.value()
    for edit other in @scenario.checks { other.leads.retain(lead => lead.value() != removed) }
  }

  <section>
    <hgroup>
      <h2>"The failure"</h2>
      <p>"Everyone reads this. Describe what's going wrong, and not why."</p>
    </hgroup>
    <div class="card stack">
      <div class="title-fields">
        <Field label="Title" value={edit @scenario.title} required/>
        <Field label="Target, in minutes" type="number" value={edit @scenario.target} required/>
      </div>
      <label>"Briefing" <textarea rows="4" value={edit @scenario.briefing}></textarea></label>
    </div>
  </section>
  <CauseFields scenario={edit @scenario}/>
  <section>
    <hgroup>
      <h2>"The checks"</h2>
      <p>
        "Responders see each name and cost, and pay to read its finding. Include some dead ends."
      </p>
      <p>
        "A check with leads is a follow-up. It stays hidden from each person until they have every lead's finding."
      </p>
      <p>
        "Running all of them takes {@scenario.checks.sum(it => it.minutes.value() else 0)} min."
      </p>
      <LeadSummary checks={@scenario.checks} target={@scenario.target.value()}/>
    </hgroup>
    <div class="stack">
      for i, check in @scenario.checks {
        <CheckFields number={i + 1} check={edit @scenario.checks[i]} on.remove={remove_check(i)}>
          <LeadField label="Leads of check {i + 1}" check={check} checks={edit @scenario.checks}/>
        </CheckFields>
      }
      <button
        type="button"
        class="add-row"
        disabled={@scenario.checks.size >= max_checks}
        on.click={@scenario.checks.add().id.set(new_row_id())}
      >
        <Icon name={icons.plus}/>
        "Add a check"
      </button>
    </div>
  </section>
  <UpdateFields scenario={edit @scenario}/>
}

// Edits from two devices are matched by a row's id, so one that was removed mustn't be used again.
fn new_row_id() -> Int { Random.below(1 << 50) }

view CauseFields(edit scenario: Draft<Scenario>) {
  <section>
    <hgroup>
      <h2>"The possible causes"</h2>
      <p>"The team chooses from these, in alphabetical order. Only you know which is true."</p>
    </hgroup>
    <div class="card stack">
      for i, cause in @scenario.causes {
        <div class="cause-fields">
          <div>
            <input
              aria-label="Cause {i + 1}"
              placeholder="A possible cause"
              value={edit @scenario.causes[i].name}
              required
            />
          </div>
          <label>
            <input
              type="radio"
              aria-label="Cause {i + 1} is true"
              value={cause.id.text()}
              checked={edit @scenario.true_cause_id}
            />
            "True"
          </label>
          <button
            type="button"
            class="ghost icon"
            aria-label="Remove cause {i + 1}"
            on.click={_ = @scenario.causes.remove(i)}
          >
            <Icon name={icons.x}/>
          </button>
        </div>
      }
      <button
        type="button"
        class="add-row"
        disabled={@scenario.causes.size >= max_causes}
        on.click={@scenario.causes.add().id.set(new_row_id())}
      >
        <Icon name={icons.plus}/>
        "Add a cause"
      </button>
      <label>
        "What really happened"
        <textarea rows="3" value={edit @scenario.explanation}></textarea>
        <small>"The team reads this once the drill has ended."</small>
      </label>
    </div>
  </section>
}

view CheckFields(number: Int, edit check: Draft<Check>, children: view(), on.remove) {
  <div class="card stack" role="group" aria-label="Check {number}">
    <div class="check-fields">
      <Field label="Check {number}" value={edit @check.name} required/>
      <label>
        "Where"
        <select aria-label="Where check {number} is" value={edit @check.area}>
          for area in Area.all { <option value={area.name}>{area.label}</option> }
        </select>
      </label>
      <Field
        label="Minutes"
        aria-label="Minutes for check {number}"
        type="number"
        value={edit @check.minutes}
        required
      />
    </div>
    <label>
      "Finding"
      <textarea aria-label="Finding of check {number}" value={edit @check.finding}></textarea>
    </label>
    children()
    <div class="row">
      <label>
        <input type="checkbox" aria-label="Check {number} is key" checked={edit @check.is_key}/>
        "Key finding: it points to the true cause"
      </label>
      <button
        type="button"
        class="ghost small end"
        aria-label="Remove check {number}"
        on.click={on.remove()}
      >
        "Remove"
      </button>
    </div>
  </div>
}

view UpdateFields(edit scenario: Draft<Scenario>) {
  <section>
    <hgroup>
      <h2>"The updates"</h2>
      <p>
        "News and pressure from outside. Each is posted when the team's time gets to its minute."
      </p>
    </hgroup>
    <div class="stack">
      for i, _ in @scenario.updates {
        <div class="card update-fields">
          <Field
            label="At minute"
            aria-label="Minute of update {i + 1}"
            type="number"
            value={edit @scenario.updates[i].minute}
            required
          />
          <div>
            <label>
              "Update {i + 1}"
              <textarea value={edit @scenario.updates[i].text} required></textarea>
            </label>
          </div>
          <button
            type="button"
            class="ghost icon"
            aria-label="Remove update {i + 1}"
            on.click={_ = @scenario.updates.remove(i)}
          >
            <Icon name={icons.x}/>
          </button>
        </div>
      }
      <button
        type="button"
        class="add-row"
        disabled={@scenario.updates.size >= max_updates}
        on.click={@scenario.updates.add().id.set(new_row_id())}
      >
        <Icon name={icons.plus}/>
        "Add an update"
      </button>
    </div>
  </section>
}
