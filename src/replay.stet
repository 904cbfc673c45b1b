// Works out a drill's timeline from its saved rows.
import ../share/timeline { Deed, Event, Fact, Hunch, Lane, Sighting, Span, Timeline }
import ./drill { Answer, Note, Setup }
import ./seat { Seat }

// All that's known about a drill. `names` has its leader's and each responder's, by user id.
pub data Record {
  setup: Setup,
  findings: List<Text>,
  answer: Answer,
  team: List<Seat>,
  notes: List<Note>,
  names: Map<Text, Text>,
}

pub fn Record.timeline(self) -> Timeline {
  lanes = @team.map(seat => @lane(seat)).filter(took_part)
  facts = List.filled_by(@setup.menu.size, check => @fact(check, lanes))
  Timeline { lanes, facts, events: @events(lanes) }
}

// Someone who was taken off the team before they did anything is left out.
fn took_part(lane: Lane) -> Bool {
  not (lane.is_off and lane.spans.is_empty() and lane.note_minutes.is_empty())
}

fn Record.name(self, user_id: Str) -> Text { @names.get(user_id) else panic("everyone is named") }

fn Record.lane(self, seat: Seat) -> Lane {
  Lane {
    id: seat.user_id,
    name: @name(seat.user_id),
    is_off: seat.is_off,
    clock: seat.clock(),
    spans: spans(seat),
    hunches: seat.picks.map(pick => Hunch {
      minute: pick.minute,
      cause: @setup.causes[pick.cause],
      is_true: pick.cause == @answer.true_cause,
    }),
    note_minutes: @notes.filter(note => note.author_id == seat.user_id).map(note => note.minute),
  }
}

// Lays someone's checks end to end, in the order that they ran them.
fn spans(seat: Seat) -> List<Span> {
  var laid = List<Span>(), minute = 0
  for run in seat.runs {
    laid.push(Span { check: run.check, from: minute, to: minute + run.minutes })
    minute += run.minutes
  }

  laid
}

fn Record.fact(self, check: Int, lanes: [Lane]) -> Fact {
  finds = lanes.filter_map(lane => {
    span = try lane.spans.first_where(it => it.check == check)
    some(Sighting { minute: span.to, name: lane.name })
  })

  reports = @notes
    .filter(note => note.about == check)
    .map(note => Sighting { minute: note.minute, name: @name(note.author_id) })

  item = @setup.menu[check]
  Fact {
    check,
    name: item.name,
    area: item.area,
    minutes: item.minutes,
    finding: @findings[check],
    is_key: @answer.key_checks.has(check),
    found: finds.min_by(it => it.minute),
    shared: reports.min_by(it => it.minute),
  }
}

// The sort is stable, so within a minute the findings come first, then the notes in the order that
// they were posted, and then what people made of them.
fn Record.events(self, lanes: [Lane]) -> List<Event> {
  finds = lanes.flat_map(lane => lane.spans.map(it => event(it.to, lane.name, :found(it.check))))
  posts = @notes.map(note => event(note.minute, @name(note.author_id), :posted(note.text)))
  picks =
    lanes.flat_map(lane => lane.hunches.map(it => event(it.minute, lane.name, :backed(it.cause))))
  (finds + posts + picks).sorted_by(it => it.minute)
}

fn event(minute: Int, name: Str, take deed: Deed) -> Event { Event { minute, name, deed } }
