// A drill that's running.
import page
import widgets/dialog
import widgets/tabs
import ../../src/board { PostedNote }
import ../../src/drills
import ../../src/room { Room }
import ./cause_ballot { CauseBallot }
import ./check_menu { CheckMenu }
import ./note_board { NoteBoard, NoteKind }
import ./request_controls { asked_of_me }
import ./team_clocks { TeamClocks }
import ./update_list { UpdateList }

// A wide screen shows these side by side, and a narrow one has a tab for each.
table Pane | label: Str {
  checks   | "Checks"
  board    | "Board"
  team     | "Team and cause"
}

pub view ControlRoom(room: Room, notes: [PostedNote]) {
  // This starts off, since the leader's screen may still be on the wall from the lobby.
  var shows_secrets = false
  var pane = Pane.checks
  var kind: NoteKind? = none
  live request_count = asked_of_me(room).size

  fn start_report(check: Int) {
    @kind = :report(check)
    @pane = :board
    Window.focus("note-text")
  }

  <div class="night banner">
    <div class="stack">
      <p class="eyebrow">"This is a drill · led by {room.leader}"</p>
      <h1>{room.title}</h1>
      <p class="prose">{room.briefing}</p>
    </div>
    <Clocks room={room}/>
  </div>
  if room.is_leader {
    <LeaderBar room={room} shows_secrets={edit @shows_secrets}/>
  }
  <tabs.Tabs
    id="panes"
    class="pane-tabs"
    aria-label="Parts of the drill"
    items={Pane.all}
    selected={@pane}
    on.select={@pane = value}
  >
    view label(item) {
      {item.label}
      if item is :checks and @request_count > 0 { " ({@request_count})" }
      if item is :board {
        if room.later_notes is some(later) {
          " ({notes.size}, {later.count} later)"
        } else if not notes.is_empty() {
          " ({notes.size})"
        }
      }
    }
  </tabs.Tabs>
  <tabs.Panel id="panes" class="desk">
    <div class="pane" class.chosen={@pane is :checks}>
      <CheckMenu
        room={room}
        shows_findings={@shows_secrets or not room.is_leader}
        on.report={start_report(value)}
      />
    </div>
    <div class="pane pinned" class.chosen={@pane is :board}>
      <NoteBoard room={room} notes={notes} kind={edit @kind}/>
      if @shows_secrets
          and room.solution is some(solution)
          and not solution.updates_to_come.is_empty() {
        <h2>"Updates still to come"</h2>
        <UpdateList updates={solution.updates_to_come}/>
      }
    </div>
    <div class="pane pinned" class.chosen={@pane is :team}>
      <TeamClocks room={room}/>
      <CauseBallot room={room}/>
    </div>
  </tabs.Panel>
}

view Clocks(room: Room) {
  <dl class="clocks">
    if room.my_clock is some(clock) {
      <div><dt>"Your clock"</dt><dd class="digits">"{clock}" <small>" min"</small></dd></div>
    }
    <div class="team-time" class.late={room.team_time > room.target}>
      <dt>"Team time"</dt>
      <dd class="digits">"{room.team_time}" <small>" min"</small></dd>
    </div>
    <div><dt>"Target"</dt><dd class="digits">"{room.target}" <small>" min"</small></dd></div>
  </dl>
}

view LeaderBar(room: Room, edit shows_secrets: Bool) {
  fn stop() {
    is_sure = await dialog.confirm(
      "Stop the drill?",
      detail: "It ends with no cause named, and the team is shown everything.",
      accept: "Stop it",
      decline: "Keep going",
      is_destructive: true,
    )

    if is_sure { await Server.drills.stop(room.id) }
  }

  <div class="card row leader-bar">
    <SecretsSwitch is_on={edit @shows_secrets}/>
    if @shows_secrets and room.solution is some(solution) {
      <p class="badge warning">"True cause: {solution.cause}"</p>
    }
    if room.code is some(code) {
      <p class="muted end door">
        if room.is_reopened { "Newcomers can join with " } else { "Closed to newcomers · " }
        <code>{code}</code>
      </p>
    }
    <button
      class="small"
      on.click={await Server.drills.set_reopened(room.id, not room.is_reopened)}
    >
      if room.is_reopened { "Close to newcomers" } else { "Reopen to newcomers" }
    </button>
    <button class="small" on.click={await stop()}>"Stop the drill"</button>
  </div>
}

// The leader's screen may be on the wall by the time that they come back to it, so this is only
// ever on for the visit in which they turned it on.
view SecretsSwitch(edit is_on: Bool) {
  // After Back, the page refills even a field that's never stored, unless its key has changed.
  var visit = page.uuid()

  // A browser can keep the whole page for Back, with its vars.
  task off_on_leaving {
    loop {
      await Window.wait_for(["pagehide"])
      @is_on = false
    }
  }

  // Signing in again keeps the vars too.
  task off_when_signed_out {
    run while Server.session_ended

    @is_on = false
  }

  <label>
    <input
      type="checkbox"
      role="switch"
      key={@visit}
      autocomplete="off"
      data-never-store=""
      checked={edit @is_on}
    />
    "Show the findings and the cause"
  </label>
}
