// What a check on the menu has for asking a teammate to run it.
import unicode
import widgets/menus
import ../../src/requests
import ../../src/room { MenuCheck, Room }

pub view AskButton(room: Room, check: MenuCheck) {
  live teammates = room.team
    .filter(it => not it.is_me and not it.is_off)
    .sorted_by(it => (it.clock, unicode.name_key(it.name)))

  if room.is_leader or @teammates.is_empty() { return }
  <menus.Menu class="ghost small" aria-label="Ask a teammate to run {check.name}">
    view label() { "Ask" }
    for teammate in @teammates {
      <menus.MenuItem on.click={await Server.requests.ask(room.id, check.number, teammate.id)}>
        <span class="teammate">"{teammate.name} ({teammate.clock} min)"</span>
      </menus.MenuItem>
    }
  </menus.Menu>
}

pub view WhoAsked(drill_id: Str, check: MenuCheck) {
  request = check.request else return

  <small>
    <span class="asked">"{request.asker.name} asked {request.asked.name}"</span>
    if request.asker.is_me {
      " "
      <button
        class="link"
        aria-label="Withdraw your request for {check.name}"
        on.click={await Server.requests.withdraw(drill_id, check.number, request.asked.id)}
      >
        "Withdraw"
      </button>
    }
  </small>

  // The asker isn't told whom a follow-up has opened for, so this is said either way.
  if request.asker.is_me and not check.leads.is_empty() {
    <small>"{request.asked.name} only sees this once the follow-up is open for them."</small>
  }
}
