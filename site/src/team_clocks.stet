// Everyone's clock, as a bar against the target.
import ../../src/room { Room, Teammate }

pub view TeamClocks(room: Room) {
  <h2>"Clocks"</h2>
  <ul class="card">
    for teammate in room.team { <ClockRow room={room} teammate={teammate}/> }
  </ul>
}

view ClockRow(room: Room, teammate: Teammate) {
  live full_width = max(room.team_time, room.target)

  <li>
    <p class="clock-row">
      <span>
        {teammate.name} if teammate.is_me { " (you)" }
      </span>
      " "
      <strong>"{teammate.clock} min"</strong>
    </p>
    <div class="track">
      <div
        class="fill"
        class.highest={teammate.clock == room.team_time}
        style.width="{teammate.clock * 100 / @full_width}%"
      ></div>
    </div>
  </li>
}
