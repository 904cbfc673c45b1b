// Minutes are never given back, and someone else's action can put a button under a press that was
// meant for something else. This notices those actions, so that priced_buttons.stet can ask first
// for a second after each. It doesn't go by the layout, in which almost anything can move almost
// anything else.
import ../../src/board { PostedNote }
import ../../src/room { MenuCheck, Room }

const time_to_notice = 1s

// These outlast the screen, which starts over if Back has shown it with results that are stale.
var last_sight: Sight? = none
var changed_at = MonotonicTime.distant_past()

// Whether someone else has changed the screen in the second before a press began, or since.
pub fn is_too_soon(began: MonotonicTime) -> Bool { began - @changed_at < time_to_notice }

// A drill's screen draws this, and passes it everything that it shows.
pub view WatchDrill(room: Room, notes: [PostedNote]) {
  task compare {
    restart on room, notes

    sight = Sight(room, notes)
    if @last_sight is some(last) and last.room.id == room.id and have_others_acted(last, sight) {
      record_change()
    }

    @last_sight = sight
  }
}

// The error page draws this. When the leader puts someone back on the team, the drill's buttons
// take that page's place, so its going is a change too.
pub view WatchErrorPage() {
  task record_on_exit {
    on_exit(() => record_change())
    await until false
  }
}

fn record_change() { @changed_at = Clock.monotonic() }

// `note_count` has everyone else's notes and the updates, whether or not they've reached this
// person.
data Sight { room: Room, note_count: Int, backers: List<List<Text>> }

fn Sight.new(room: Room, notes: [PostedNote]) -> Sight {
  me = room.team.first_where(it => it.is_me)?.name
  Sight {
    room,
    note_count: notes.count(it => it.author != me) + (room.later_notes?.count else 0),
    backers: room.causes.map(it => it.backers.filter(name => me != name)),
  }
}

fn have_others_acted(before: Sight, after: Sight) -> Bool {
  before.room.phase != after.room.phase
    or before.room.team.filter(it => not it.is_me) != after.room.team.filter(it => not it.is_me)
    or before.note_count != after.note_count
    or before.backers != after.backers
    or has_new_report(before.room, after.room)
    or after.room.checks.any(check => has_other_request(before.room, check))
}

// The menu can show a teammate's report, and what it opens, before the board has been fetched.
fn has_new_report(before: Room, after: Room) -> Bool {
  if before.my_clock != after.my_clock { return false }
  before.hidden_count != after.hidden_count
    or before.checks.count(it => it.is_on_board and not it.is_mine)
      != after.checks.count(it => it.is_on_board and not it.is_mine)
}

// Whether someone else has made, replaced or dropped the request for this check. The room doesn't
// say which of its two people dropped one, so that's taken for the other's doing.
fn has_other_request(before: Room, check: MenuCheck) -> Bool {
  was = before.checks.first_where(it => it.number == check.number)?.request
  is_own_doing = match check.request {
    some(request) => request.asker.is_me
    none => check.is_mine and was?.asked.is_me == true
  }

  check.request != was and not is_own_doing
}
