// An earlier build showed every note at once. A drill that ended then keeps its debrief, in which
// everyone has a report from the minute that it's stamped with, whatever their own clock said.
import ./drill { Note }
import ./seat { Seat }

// For each check, the earliest stamp among the reports on it that this responder could read.
pub fn first_stamps(seat: Seat, notes: [Note], check_count: Size) -> List<Int?> {
  claim result.size == check_count
  claim every check, first in result { is_first_stamp(first, check, seat, notes) }

  seen = notes[..(seat.notes_seen else notes.size)]
  List.filled_by(check_count, check => {
    seen.filter_map(note => if note.about == check { some(note.minute) } else { none }).min()
  })
}

// Of the reports on the check that were posted before this seat lost sight of the board, one has
// that minute, and none has an earlier one.
pub spec fn is_first_stamp(minute: Int?, check: Int, seat: Seat, notes: [Note]) -> Bool {
  first = minute else return every place, note in notes {
    not (note.about == check and seat.had_sight_of(place))
  }

  is_had = any place, note in notes {
    note.about == check and seat.had_sight_of(place) and note.minute == first
  }

  is_had and every place, note in notes {
    if note.about == check and seat.had_sight_of(place) { first <= note.minute }
  }
}
