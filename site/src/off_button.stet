// The leader's button for taking someone off the team, and for undoing that.
import icons { Icon }
import ../../src/room { Teammate }
import ../../src/team

pub view OffButton(drill_id: Str, teammate: Teammate) {
  live label = if teammate.is_off {
    "Put {teammate.name} back"
  } else {
    "Take {teammate.name} off the team"
  }

  <button
    class="ghost icon small"
    aria-label={@label}
    data-tip={@label}
    on.click={await Server.team.set_off(drill_id, teammate.id, not teammate.is_off)}
  >
    <Icon name={if teammate.is_off { icons.undo_2 } else { icons.user_minus }}/>
  </button>
}
