// Asking a teammate to run a check, and answering when asked.
import unicode
import widgets/menus
import ../../src/requests
import ../../src/room { MenuCheck, Room }
import ./priced_buttons { RunButton }

pub view AskButton(room: Room, check: MenuCheck) {
  live teammates = room.team
    .filter(it => not it.is_me and not it.is_off)
    .sorted_by(it => (it.clock, unicode.name_key(it.name)))

  if room.is_leader or @teammates.is_empty() { return }
  <menus.Menu class="ghost small" aria-label="Ask a teammate to run {check.name}">
    view label() { "Ask" }
    for teammate in @teammates {
      <menus.MenuItem on.click={await Server.requests.ask(room.id, check.number, teammate.id)}>
        <span class="teammate">"{teammate.name} ({teammate.clock} min)"</span>
      </menus.MenuItem>
    }
  </menus.Menu>
}

pub view WhoAsked(drill_id: Str, check: MenuCheck) {
  request = check.request else return

  <small>
    <span class="asked">"{request.asker.name} asked {request.asked.name}"</span>
    if request.asker.is_me {
      " "
      <button
        class="link"
        aria-label="Withdraw your request for {check.name}"
        on.click={await Server.requests.withdraw(drill_id, check.number, request.asked.id)}
      >
        "Withdraw"
      </button>
    }
  </small>

  // The asker isn't told whom a follow-up has opened for, so this is said either way.
  if request.asker.is_me and not check.leads.is_empty() {
    <small>"{request.asked.name} only sees this once the follow-up is open for them."</small>
  }
}

// The checks that this person has been asked to run.
pub fn asked_of_me(room: Room) -> List<MenuCheck> {
  room.checks
    .filter(it => it.request?.asked.is_me == true)
    .sorted_by(it => (it.minutes, unicode.name_key(it.name)))
}

// A line above the menu for each of those.
pub view RequestLines(room: Room) {
  <ul class="requests" aria-label="Requests for you" aria-live="polite" tabindex="-1">
    for check in asked_of_me(room) {
      asker = check.request?.asker else continue
      <li class="request">
        <p>"{asker.name} asks you to run " <strong>{check.name}</strong></p>
        <div class="row">
          // The finding is shown with the check, which may be far down the menu.
          <RunButton
            drill_id={room.id}
            check={check}
            on.ran={Window.focus("check-{check.number}")}
          />
          <button
            class="ghost small"
            aria-label="No thanks to {check.name}"
            on.click={await Server.requests.decline(room.id, check.number, asker.id)}
          >
            "No thanks"
          </button>
        </div>
      </li>
    }
  </ul>
}
