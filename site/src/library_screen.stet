// A leader's scenarios.
import icons { Icon }
import ../../src/library { Listed }
import ./layout { Shell }

view LibraryScreen() at "/scenarios" in Shell {
  live scenarios = await Server.library.list()

  <title>"Scenarios"</title>
  <header>
    <hgroup>
      <h1>"Scenarios"</h1>
      <p>"Imaginary failures of the results site. Only you can see yours."</p>
    </hgroup>
  </header>
  if @scenarios.is_empty() {
    <div class="empty">
      <Icon name={icons.notebook_pen}/>
      <h2>"You have no scenarios yet"</h2>
    </div>
  }
  <ul class="tiles">
    for scenario in @scenarios { <ScenarioCard scenario={scenario}/> }
  </ul>
}

view ScenarioCard(scenario: Listed) {
  <li class="card stack">
    <hgroup>
      <h2>{scenario.title}</h2>
      <p>"{scenario.check_count.with_noun("check", "checks")} · target {scenario.target} min"</p>
    </hgroup>
    <p class="excerpt">{scenario.briefing}</p>
  </li>
}
