// The screens where a leader writes a scenario, or edits one.
import drafts
import editing { Draft }
import router
import widgets/toasts
import ../../share/scenario { Scenario }
import ../../src/library
import ./layout { Shell }
import ./scenario_fields { ScenarioFields }

view NewScenarioScreen() at "/scenarios/new" in Shell {
  var draft = Draft<Scenario>.blank()

  <title>"Write a scenario"</title>
  <h1>"Write a scenario"</h1>

  // A form that edits needs a key, so that it starts afresh for another record. This one is always
  // for a new scenario, so any constant will do.
  <form
    class="editor"
    edits={edit @draft}
    key={1}
    on.submit={
      _ = await Server.library.add(form)
      form.reset()
      finish()
    }
  >
    <drafts.Autosave name="scenario"/>
    <EditorBody draft={edit @draft}/>
  </form>
}

view EditScenarioScreen(id: Text) at "/scenarios/{id}" in Shell {
  live saved = await Server.library.one(id)
  var draft = Draft.of(@saved)

  <title>"Edit a scenario"</title>
  <hgroup>
    <h1>"Edit a scenario"</h1>
    <p>"Drills that are already open keep the scenario as it was."</p>
  </hgroup>
  <form
    class="editor"
    edits={edit @draft}
    key={id}
    on.submit={
      await Server.library.update(id, form)
      finish()
    }
  >
    <drafts.Autosave name="scenario"/>
    <EditorBody draft={edit @draft}/>
  </form>
}

fn finish() {
  toasts.show("Scenario saved", kind: :success)
  router.push("/scenarios")
}

// What's inside either screen's form, apart from Autosave, which Stet needs in the form's own view.
view EditorBody(edit draft: Draft<Scenario>) {
  <ScenarioFields scenario={edit @draft}/>
  <footer>
    <button class="primary">"Save scenario"</button>
    <button
      type="button"
      on.click={
        form.reset()
        router.push("/scenarios")
      }
    >
      "Cancel"
    </button>
    if @draft.value() is some(written) and next_steps(written) is some(steps) {
      <p class="status warning">"You can save it unfinished. To run it: {steps}"</p>
    }
  </footer>
}

// The first thing that's left to do, and the finding to write, if that's another.
fn next_steps(scenario: Scenario) -> Text? {
  todo = scenario.todo()
  first = try todo.first()
  finding = todo[1..].first_where(it => it is :write_finding(_)) else return first.advice()
  "{first.advice()} {finding.advice()}"
}
