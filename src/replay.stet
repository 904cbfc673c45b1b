// Works out a drill's timeline from its saved rows.
import ../share/timeline { Deed, Event, Fact, Lane, LanePick, Sighting, Span, Timeline }
import ./drill { Answer, Note, Setup }
import ./seat { Seat, Stint }
import ./stamp_dating

// All that's known about a drill. `notes` are in the order that they were posted, and `names` has
// its leader's and each responder's, by user id.
pub data Record {
  setup: Setup,
  findings: List<Text>,
  answer: Answer,
  team: List<Seat>,
  notes: List<Note>,
  goes_by_arrival: Bool,  // This is false only for an earlier build's drill.
  names: Map<Text, Text>,
}

pub fn Record.timeline(self) -> Timeline {
  claim is_replay_of(result, @rows())
  claim every check, fact in result.facts { @findings.get(check) == fact.finding }

  lanes = @team.map(seat => @lane(seat)).filter(took_part)
  facts = List.filled_by(@setup.menu.size, check => @fact(check, lanes))
  Timeline { lanes, facts, events: @events(lanes) }
}

// Someone who was taken off the team before they did anything is left out.
fn took_part(lane: Lane) -> Bool {
  did_nothing = lane.spans.is_empty() and lane.picks.is_empty() and lane.note_minutes.is_empty()
  not (lane.is_off and did_nothing)
}

fn Record.name(self, user_id: Str) -> Text { @names.get(user_id) else panic("everyone is named") }

fn Record.author(self, note: Note) -> Text? { note.author_id.map(user_id => @name(user_id)) }

fn Record.lane(self, seat: Seat) -> Lane {
  claim is_lane_of(result, seat, @rows())
  claim @names.get(seat.user_id) == result.name

  Lane {
    id: seat.user_id,
    name: @name(seat.user_id),
    is_off: seat.is_off,
    clock: seat.clock(),
    spans: spans(seat),
    picks: seat.picks.map(pick => LanePick {
      minute: pick.minute,
      cause: @setup.causes[pick.cause],
      is_true: pick.cause == @answer.true_cause,
    }),
    note_minutes: @notes.filter(note => note.author_id == seat.user_id).map(note => note.minute),
    board_minutes: if @goes_by_arrival {
      first_arrivals(seat, @notes, @setup.menu.size)
    } else {
      stamp_dating.first_stamps(seat, @notes, @setup.menu.size)
    },
  }
}

// For each check, the minute that a report on it first reached this responder.
fn first_arrivals(seat: Seat, notes: [Note], check_count: Size) -> List<Int?> {
  claim result.size == check_count
  claim every check, first in result { is_first_arrival(first, check, seat, notes) }

  // Nobody is said to have had a report before it was made, before it reached them, or at a minute
  // that their clock never got to.
  claim every check, first in result {
    if first is some(minute) {
      minute <= seat.clock() and any place, note in notes {
        note.about == check and note.minute <= minute and seat.clock_at_note(place) <= minute
      }
    }
  }

  arrivals = seat.arrivals(notes.map(note => note.minute))
  clock = seat.clock()
  places = List.filled_by(seat.notes_seen else notes.size, place => place)
  read = places.filter(place => arrivals[place] <= clock)
  prove every place, note in notes {
    arrivals[place] == had_from(seat, place, note) and read.has(place) == has_had(seat, place, note)
  }

  List.filled_by(check_count, check => first_report(check, notes, read, arrivals))
}

// Of the notes at the places in `read`, the earliest of `minutes` for one that reports on the
// check.
fn first_report(check: Int, notes: [Note], read: [Int], minutes: [Int]) -> Int? {
  claim every place in read {
    if notes[place].about == check { result is some(first) and first <= minutes[place] }
  }

  claim if result is some(first) {
    any place in read { notes[place].about == check and minutes[place] == first }
  }

  read.filter(place => notes[place].about == check).map(place => minutes[place]).min()
}

// Lays someone's checks and waits end to end, in the order that they took them.
fn spans(seat: Seat) -> List<Span> {
  claim are_spans_of(result, seat.stints)

  var laid = List<Span>(), minute = 0
  for stint in seat.stints {
    laid.push(Span { check: stint.check, from: minute, to: minute + stint.minutes })
    minute += stint.minutes
  }

  laid
}

fn Record.fact(self, check: Int, lanes: [Lane]) -> Fact {
  claim is_fact_of(result, check, lanes, @rows())
  claim @findings.get(check) == result.finding
  claim if result.shared is some(first) {
    any note in @notes {
      note.about == check
        and note.minute == first.minute
        and note.author_id is some(author_id)
        and @names.get(author_id) == first.name
    }
  }

  finds = lanes.flat_map(lane => {
    own = lane.spans.filter(span => span.check == check)
    own.map(span => Sighting { minute: span.to, name: lane.name })
  })

  reports = @notes.filter(note => note.about == check).map(note => Sighting {
    minute: note.minute,
    name: @author(note) else panic("a report has an author"),
  })

  item = @setup.menu[check]
  Fact {
    check,
    name: item.name,
    area: item.area,
    minutes: item.minutes,
    leads: item.leads,
    finding: @findings[check],
    is_key: @answer.key_checks.has(check),
    found: finds.min_by(it => it.minute),
    shared: reports.min_by(it => it.minute),
  }
}

// The sort is stable, so within a minute the checks and waits that end there come first, then the
// notes in the order that they were posted, and then what people made of them.
fn Record.events(self, lanes: [Lane]) -> List<Event> {
  claim every i in 1..result.size { result[i - 1].minute <= result[i].minute }

  ends = lanes.flat_map(lane => lane.spans.map(it => event(it.to, lane.name, deed_of(it))))
  posts = @notes.map(note => event(note.minute, @author(note), :posted(note.text)))
  picks =
    lanes.flat_map(lane => lane.picks.map(it => event(it.minute, lane.name, :backed(it.cause))))
  (ends + posts + picks).sorted_by(it => it.minute)
}

fn deed_of(span: Span) -> Deed {
  if span.check is some(check) { :found(check) } else { :waited(span.from) }
}

fn event(minute: Int, take name: Text?, take deed: Deed) -> Event { Event { minute, name, deed } }

// ## What the claims mean by a true timeline

// The saved rows that a timeline has to be true to.
pub spec data Rows {
  setup: Setup,
  answer: Answer,
  team: [Seat],
  notes: [Note],
  goes_by_arrival: Bool,
}

spec fn Record.rows(self) -> Rows {
  Rows {
    setup: @setup,
    answer: @answer,
    team: @team,
    notes: @notes,
    goes_by_arrival: @goes_by_arrival,
  }
}

// Each lane is a seat's, only someone who was taken off with nothing to their name has none, and
// there's a fact for each check.
pub spec fn is_replay_of(timeline: Timeline, rows: Rows) -> Bool {
  (every lane in timeline.lanes {
    any seat in rows.team { is_lane_of(lane, seat, rows) }
  })
    and (every seat in rows.team {
      if not seat.is_off
          or seat.stints.size > 0
          or seat.picks.size > 0
          or (any note in rows.notes { note.author_id == seat.user_id }) {
        any lane in timeline.lanes { is_lane_of(lane, seat, rows) }
      }
    })
    and timeline.facts.size == rows.setup.menu.size
    and every check, fact in timeline.facts { is_fact_of(fact, check, timeline.lanes, rows) }
}

spec fn is_lane_of(lane: Lane, seat: Seat, rows: Rows) -> Bool {
  lane.id == seat.user_id
    and lane.is_off == seat.is_off
    and lane.clock == minutes_of(seat.stints)
    and are_spans_of(lane.spans, seat.stints)
    and lane.note_minutes
      == rows.notes.filter(note => note.author_id == seat.user_id).map(note => note.minute)
    and lane.board_minutes.size == rows.setup.menu.size
    and (every check, first in lane.board_minutes {
      if rows.goes_by_arrival {
        is_first_arrival(first, check, seat, rows.notes)
      } else {
        stamp_dating.is_first_stamp(first, check, seat, rows.notes)
      }
    })
    and lane.picks.size == seat.picks.size
    and every i, pick in seat.picks {
      lane.picks[i].minute == pick.minute
        and rows.setup.causes.get(pick.cause) == lane.picks[i].cause
        and lane.picks[i].is_true == (pick.cause == rows.answer.true_cause)
    }
}

// Of the reports on the check that this seat had, they had one from that minute, and none sooner.
spec fn is_first_arrival(minute: Int?, check: Int, seat: Seat, notes: [Note]) -> Bool {
  first = minute else return every place, note in notes {
    not (note.about == check and has_had(seat, place, note))
  }

  is_had = any place, note in notes {
    note.about == check and has_had(seat, place, note) and had_from(seat, place, note) == first
  }

  is_had and every place, note in notes {
    if note.about == check and has_had(seat, place, note) { first <= had_from(seat, place, note) }
  }
}

// It was posted before they lost sight of the board, and their clock didn't fall short of it.
spec fn has_had(seat: Seat, place: Int, note: Note) -> Bool {
  seat.had_sight_of(place) and had_from(seat, place, note) <= minutes_of(seat.stints)
}

spec fn had_from(seat: Seat, place: Int, note: Note) -> Int {
  max(note.minute, seat.clock_at_note(place))
}

spec fn minutes_of(stints: [Stint]) -> Int { stints.sum(stint => stint.minutes) }

// Each check or wait begins when all those before it are over, and lasts as long as it took.
spec fn are_spans_of(laid: [Span], stints: [Stint]) -> Bool {
  laid.size == stints.size and every i, span in laid {
    span.check == stints[i].check
      and span.from == minutes_of(stints[..i])
      and span.to == span.from + stints[i].minutes
  }
}

spec fn is_fact_of(fact: Fact, check: Int, lanes: [Lane], rows: Rows) -> Bool {
  fact.check == check
    and rows.setup.menu.get(check) is some(item)
    and fact.name == item.name
    and fact.minutes == item.minutes
    and fact.leads == item.leads
    and fact.is_key == rows.answer.key_checks.has(check)
    and is_first_find(fact.found, check, lanes)
    and is_first_report(fact.shared, check, rows.notes)
}

// Whoever is named finished the check at that minute, and nobody did sooner.
spec fn is_first_find(found: Sighting?, check: Int, lanes: [Lane]) -> Bool {
  first = found else return every lane in lanes {
    every span in lane.spans { span.check != check }
  }

  is_theirs = any lane in lanes {
    lane.name == first.name
      and any span in lane.spans { span.check == check and span.to == first.minute }
  }

  is_theirs and every lane in lanes {
    every span in lane.spans { span.check != check or first.minute <= span.to }
  }
}

// A note about the check has that minute, and none has an earlier one.
spec fn is_first_report(shared: Sighting?, check: Int, notes: [Note]) -> Bool {
  first = shared else return every note in notes { note.about != check }
  is_posted = any note in notes { note.about == check and note.minute == first.minute }
  is_posted and every note in notes { note.about != check or first.minute <= note.minute }
}
