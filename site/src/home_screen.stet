// The first screen, where someone joins a drill or goes back to one.
import router
import ../../src/account
import ../../src/home { Current }
import ../../src/team
import ./layout { Field, Shell }
import ./past_drills { PastDrills }
import ./welcome { HowToPlay }

// A leader's link brings the code with it.
view HomeScreen(code: Text = "") at "/" in Shell {
  live current = await Server.home.current()
  live past = await Server.home.past()
  live is_leader = await Server.account.is_leader()

  <title>"Drills"</title>
  <div class="night join">
    <hgroup>
      <h1>"Join a drill"</h1>
      <p>"Enter the code that your leader gave you."</p>
    </hgroup>
    // allow(unchecked-edit): the code comes from the link, and replaces nothing that's saved.
    <form
      class="row"
      on.submit={
        id = await Server.team.join(form)
        form.reset()
        router.push("/drills/{id}")
      }
    >
      <Field
        label="Drill code"
        name="code"
        value={code}
        placeholder="XXXX-XXXX"
        autocomplete="off"
        required
      />
      <button class="amber">"Join the team"</button>
    </form>
  </div>
  <section>
    <header>
      <h2>"Under way"</h2>
      if @is_leader { <a class="button" href="/scenarios">"Lead a drill"</a> }
    </header>
    if @current.is_empty() {
      <p class="muted">
        "You aren't in a drill right now."
        if not @is_leader { " To run one yourself, ask an admin to make you a leader." }
      </p>
    }
    <ul class="tiles">
      for drill in @current { <CurrentCard drill={drill}/> }
    </ul>
  </section>
  <section>
    if @past.is_empty() {
      <h2>"How a drill works"</h2>
      <HowToPlay/>
    } else {
      <h2>"Past drills"</h2>
      <PastDrills drills={@past}/>
    }
  </section>
}

view CurrentCard(drill: Current) {
  <li class="card stack">
    <hgroup>
      <h3><a href="/drills/{drill.id}">{drill.title}</a></h3>
      <p>"Led by {drill.leader} · {drill.team_size.with_noun("responder", "responders")}"</p>
    </hgroup>
    if drill.phase is :waiting {
      <p class="status warning">"Waiting to start"</p>
    } else {
      <p class="status success">"Running"</p>
    }
  </li>
}
