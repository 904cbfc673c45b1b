// The screens where a leader writes a scenario, or edits one.
import drafts
import editing { Draft }
import router
import widgets/toasts
import ../../share/scenario { Scenario }
import ../../src/library
import ./layout { Shell }
import ./scenario_fields { ScenarioFields }

view NewScenarioScreen() at "/scenarios/new" in Shell {
  var draft = Draft<Scenario>.blank()

  <title>"Write a scenario"</title>
  <h1>"Write a scenario"</h1>
  <form
    class="editor"
    edits={edit @draft}
    key={1}
    on.submit={
      _ = await Server.library.add(form)
      form.reset()
      finish()
    }
  >
    <drafts.Autosave name="scenario"/>
    <ScenarioFields scenario={edit @draft}/>
    <EditorButtons
      todo={@draft.value()?.todo() else []}
      on.click={
        form.reset()
        router.push("/scenarios")
      }
    />
  </form>
}

view EditScenarioScreen(id: Text) at "/scenarios/{id}" in Shell {
  live saved = await Server.library.one(id)
  var draft = Draft.of(@saved)

  <title>"Edit a scenario"</title>
  <hgroup>
    <h1>"Edit a scenario"</h1>
    <p>"Drills that are already open keep the scenario as it was."</p>
  </hgroup>
  <form
    class="editor"
    edits={edit @draft}
    key={id}
    on.submit={
      await Server.library.update(id, form)
      finish()
    }
  >
    <drafts.Autosave name="scenario"/>
    <ScenarioFields scenario={edit @draft}/>
    <EditorButtons
      todo={@draft.value()?.todo() else []}
      on.click={
        form.reset()
        router.push("/scenarios")
      }
    />
  </form>
}

fn finish() {
  toasts.show("Scenario saved", kind: :success)
  router.push("/scenarios")
}

// Any other attributes go to the Cancel button.
view EditorButtons(todo: [Text], ...button) {
  <footer>
    <button class="primary">"Save scenario"</button>
    <button type="button" ...>"Cancel"</button>
    if todo.first() is some(step) {
      <p class="status warning">"You can save it unfinished. To run it: {step}"</p>
    }
  </footer>
}
