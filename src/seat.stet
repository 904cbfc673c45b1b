// A seat is one responder's part in one drill. Their clock isn't saved, but is added up from their
// checks and their waits, so the two can't disagree.
import server/store
import ../share/scenario { Minutes }
import ./drill { Note }

pub type Length = Int where it >= 1

// Time that someone spent running a check, or waiting if `check` is none. `notes_before` is how
// many notes had been posted by then. A check that was run before that was recorded counts as
// coming before them all, so that no note is said to have reached them too soon.
pub data Stint { check: Int?, minutes: Length, notes_before: Size = 0 }

// A cause that someone began to back, and their clock at the time.
pub data Pick { cause: Int, minute: Int }

// Someone whom the leader has taken off the team keeps their seat, so that the time they spent
// still counts. While they're off, `notes_seen` is how many notes were on the board when they lost
// sight of it. A seat that was taken off before that was recorded has none. `name` is the one that
// they joined with, or none if that was before names were kept.
pub data Seat {
  user_id: Text,
  stints: List<Stint> = [],
  picks: List<Pick> = [],
  is_off: Bool = false,
  notes_seen: Size? = none,
  name: Text? = none,
}

pub Seat is store.Row { stints as "runs" }

pub fn Seat.has_run(self, check: Int) -> Bool {
  claim result == (any stint in @stints { stint.check == check })

  @stints.any(stint => stint.check == check)
}

pub fn Seat.clock(self) -> Int {
  claim result == @stints.sum(stint => stint.minutes)

  @stints.sum(stint => Int(stint.minutes))
}

// Here and below, `note_count` is how many notes are on the board now.
pub fn Seat.run(edit self, check: Int, minutes: Minutes, note_count: Size) {
  claim every other: Int { @has_run(other) == (other == check or old @has_run(other)) }
  claim @clock() == old @clock() + (if old @has_run(check) { 0 } else { minutes })

  if not @has_run(check) {
    @stints.push(Stint { check, minutes, notes_before: note_count })
  }
}

pub fn Seat.wait(edit self, until: Int, note_count: Size) {
  claim @clock() == max(old @clock(), until)

  clock = @clock()
  if until > clock {
    @stints.push(Stint { check: none, minutes: until - clock, notes_before: note_count })
  }
}

pub fn Seat.backs(self, cause: Int) -> Bool { @picks.last()?.cause == cause }

// The debrief shows how someone's mind changed, but only the last pick that they made each minute.
pub fn Seat.back(edit self, cause: Int) {
  claim every other: Int { @backs(other) == (other == cause) }

  minute = @clock()
  if @picks.last()?.minute == minute { _ = @picks.pop() }
  if not @backs(cause) { @picks.push(Pick { cause, minute }) }
}

pub fn Seat.set_off(edit self, is_off: Bool, note_count: Size) {
  if is_off == @is_off { return }
  @is_off = is_off
  @notes_seen = if is_off { note_count } else { none }
}

// ## When notes reach them

// The note at this place on the board was posted before they were taken off, if they were.
pub spec fn Seat.had_sight_of(self, place: Int) -> Bool {
  if @notes_seen is some(seen) { place < seen }
}

// Their clock when the note at this place on the board was posted.
pub spec fn Seat.clock_at_note(self, place: Int) -> Int {
  done = @stints.find_where(stint => stint.notes_before > place) else @stints.size
  @stints[..done].sum(stint => stint.minutes)
}

// That's their present clock for a note that's posted now, and no later check or wait changes it.
pub proof fn clock_at_note_is_settled(seat: Seat, later: Seat, place: Int) {
  require every stint in seat.stints { stint.notes_before <= place }
  require later.stints.size >= seat.stints.size and later.stints[..seat.stints.size] == seat.stints
  require every stint in later.stints[seat.stints.size..] { stint.notes_before > place }

  claim later.clock_at_note(place) == seat.stints.sum(stint => stint.minutes)
}

// Given the minutes of all of a drill's notes, as they were posted, returns the minute that each
// reaches this responder. That's its own, or their clock when it was posted if that's later.
pub fn Seat.arrivals(self, stamps: [Int]) -> List<Int> {
  claim result.size == stamps.size
  claim every place, stamp in stamps { result[place] == max(stamp, @clock_at_note(place)) }

  // So a note has reached them just when their clock has got to its own minute.
  claim every place, stamp in stamps { (result[place] <= @clock()) == (stamp <= @clock()) }

  var arrivals = List<Int>(), done = 0, clock = 0
  for place, stamp in stamps {
    invariant 0 <= done <= @stints.size and clock == @stints[..done].sum(stint => stint.minutes)
    invariant every stint in @stints[..done] { stint.notes_before <= place }
    invariant arrivals.size == place
    invariant every earlier in 0..place {
      arrivals[earlier] == max(stamps[earlier], @clock_at_note(earlier))
    }

    while done < @stints.size and @stints[done].notes_before <= place {
      invariant 0 <= done <= @stints.size and clock == @stints[..done].sum(stint => stint.minutes)
      invariant every stint in @stints[..done] { stint.notes_before <= place }

      clock += @stints[done].minutes
      done += 1
    }

    arrivals.push(max(stamp, clock))
  }

  arrivals
}

// The checks whose findings they have, given the notes that were posted before any taking off.
pub fn Seat.findings_had(self, notes: [Note]) -> Set<Int> {
  claim every check: Int {
    result.has(check)
      == (@has_run(check)
        or (any note in notes { note.about == check and note.minute <= @clock() }))
  }

  clock = @clock()
  reported = notes.filter_map(note => if note.minute <= clock { note.about } else { none })
  Set.of(@stints.filter_map(stint => stint.check) + reported)
}

// ## The team

// How many are on the team now.
pub fn head_count(team: [Seat]) -> Int { team.count(it => not it.is_off) }

pub fn backers_needed(team: [Seat]) -> Int { head_count(team) / 2 + 1 }

pub fn has_majority(team: [Seat], cause: Int) -> Bool {
  spec backers = team.count(it => not it.is_off and it.backs(cause))
  claim result == (2 * backers > team.count(it => not it.is_off))

  team.count(it => not it.is_off and it.backs(cause)) >= backers_needed(team)
}

// The highest of the team's clocks.
pub fn team_time(team: [Seat]) -> Int {
  claim every seat in team { seat.clock() <= result }
  claim if team.is_empty() {
    result == 0
  } else {
    any seat in team { seat.clock() == result }
  }

  team.map(seat => seat.clock()).max() else 0
}
