// A leader's scenarios.
import calls
import icons { Icon }
import router
import widgets/dialog
import ../../src/drills
import ../../src/library { Listed }
import ./layout { Shell }

view LibraryScreen() at "/scenarios" in Shell {
  live scenarios = await Server.library.list()

  <title>"Scenarios"</title>
  <header>
    <hgroup>
      <h1>"Scenarios"</h1>
      <p>"Imaginary failures of the results site. Only you can see yours."</p>
    </hgroup>
    <a class="button" href="/scenarios/new"><Icon name={icons.plus}/>"Write a scenario"</a>
  </header>
  if @scenarios.is_empty() {
    <div class="empty">
      <Icon name={icons.notebook_pen}/>
      <h2>"You have no scenarios yet"</h2>
      <p>"Write your own, or start from three that are ready to run."</p>
      <button class="primary" on.click={await Server.library.add_samples()}>
        "Add the samples"
      </button>
    </div>
  }
  <ul class="tiles">
    for scenario in @scenarios { <ScenarioCard scenario={scenario}/> }
  </ul>
  if not @scenarios.is_empty() {
    <p class="muted">
      "Every leader can read the samples, so write your own for a team that has leaders in it. "
      <button class="link" on.click={await Server.library.add_samples()}>
        "Add any missing samples"
      </button>
    </p>
  }
}

view ScenarioCard(scenario: Listed) {
  live decision = calls.deciding_on(scenario)

  fn delete() {
    is_sure = await dialog.confirm(
      "Delete “{scenario.title}”?",
      detail: "Drills that were opened from it are kept.",
      accept: "Delete",
      is_destructive: true,
    )

    if is_sure { await Server.library.delete(@decision.seen) }
  }

  <li class="card stack">
    <hgroup>
      <h2>{scenario.title}</h2>
      <p>"{scenario.check_count.with_noun("check", "checks")} · target {scenario.target} min"</p>
    </hgroup>
    <p class="excerpt">{scenario.briefing}</p>
    if scenario.todo.first() is some(step) {
      <p class="status warning">"Unfinished. {step}"</p>
    }
    <footer class="row">
      <button
        class="primary"
        aria-label="Open a drill of {scenario.title}"
        disabled={not scenario.todo.is_empty()}
        on.click={
          id = await Server.drills.open(scenario.id)
          router.push("/drills/{id}")
        }
      >
        "Open a drill"
      </button>
      <a class="button ghost" href="/scenarios/{scenario.id}" aria-label="Edit {scenario.title}">
        "Edit"
      </a>
      <button class="ghost icon end" aria-label="Delete {scenario.title}" on.click={await delete()}>
        <Icon name={icons.trash_2}/>
      </button>
    </footer>
  </li>
}
