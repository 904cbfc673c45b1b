// Everyone's clock, as a bar against the target.
import ../../src/room { Room, Teammate }
import ./off_button { OffButton }
import ./priced_buttons { WaitButton }

pub view TeamClocks(room: Room) {
  <h2>"Clocks"</h2>
  <ul class="card">
    for teammate in room.team if room.is_leader or not teammate.is_off or teammate.clock > 0 {
      <ClockRow room={room} teammate={teammate}/>
    }
  </ul>
  if room.my_clock is some(clock) and clock < room.team_time {
    <WaitButton room={room} until={room.team_time}>
      "Wait until the team's time, {room.team_time} min"
    </WaitButton>
  }
}

view ClockRow(room: Room, teammate: Teammate) {
  live full_width = max(room.team_time, room.target)

  <li class.muted={teammate.is_off}>
    <p class="clock-row">
      <span>
        {teammate.name} if teammate.is_me { " (you)" }
        if teammate.is_off { " (off the team)" }
      </span>
      " "
      <strong>"{teammate.clock} min"</strong>
    </p>
    <div class="track">
      <div
        class="fill"
        class.highest={teammate.clock == room.team_time}
        style.width="{teammate.clock * 100 / @full_width}%"
      ></div>
    </div>
    if room.is_leader { <OffButton drill_id={room.id} teammate={teammate}/> }
  </li>
}
