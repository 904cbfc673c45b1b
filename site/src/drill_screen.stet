// A drill has one address, and what's shown there follows its stage.
import ../../src/board
import ../../src/room
import ./control_room { ControlRoom }
import ./debrief_view { DebriefView }
import ./layout { Shell }
import ./lobby { Lobby }
import ./presses

view DrillScreen(id: Text) at "/drills/{id}" in Shell {
  live room = await Server.room.get(id)
  live notes = await Server.board.notes(id)

  <presses.WatchDrill room={@room} notes={@notes}/>
  <title>{@room.title}</title>
  match @room.phase {
    :waiting => <Lobby room={@room}/>
    :running => <ControlRoom room={@room} notes={@notes}/>
    :ended => <DebriefView room={@room} notes={@notes}/>
  }
}
