// A drill as one of the people in it sees it, at any stage. Once it has ended, debrief.stet has
// the rest.
import json { Json }
import server/backend { User }
import ../share/scenario { Area, Update }
import ./access { Board }
import ./drill { Answer, LaterNotes, Phase, Request, Setup }
import ./seat { Seat, backers_needed, has_majority, team_time }
import ./state { State }

pub data Teammate { key id: Text, name: Text, is_me: Bool, is_off: Bool, clock: Int }

pub data Person { id: Text, name: Text, is_me: Bool }
pub data MenuRequest { asker: Person, asked: Person }

// `finding` is none unless this person may read it, and `others` are the rest who have run it.
// `leads` are the names of a follow-up's leads.
pub data MenuCheck {
  key number: Int,
  name: Text,
  area: Area,
  minutes: Int,
  leads: List<Text>,
  is_mine: Bool,
  others: List<Text>,
  is_on_board: Bool,
  finding: Text?,
  request: MenuRequest?,
}

pub data BallotCause {
  key number: Int,
  name: Text,
  is_mine: Bool,
  backers: List<Text>,
  has_majority: Bool,
}

// `opened_for` has the names of those whom each follow-up has opened for, by its number.
pub data Solution {
  cause: Text,
  key_checks: List<Int>,
  opened_for: Map<Int, List<Text>>,
  updates_to_come: List<Update>,
}

pub data Room {
  id: Text,
  title: Text,
  briefing: Text,
  target: Int,
  phase: Phase,
  is_reopened: Bool,
  leader: Text,
  is_leader: Bool,
  code: Text?,          // Only the leader is sent this.
  solution: Solution?,  // Until the end, only the leader is sent this too.
  team: List<Teammate>,
  team_time: Int,
  my_clock: Int?,  // The leader has none.
  later_notes: LaterNotes?,
  has_unreported: Bool,  // They've run a check that they haven't reported themselves.
  checks: List<MenuCheck>,
  hidden_count: Int,
  causes: List<BallotCause>,
  backers_needed: Int,
}

// Tabs that are open through an upgrade still expect the earlier name.
pub Room is Json { causes as "suspects" }

export query get(user: User, db: State, id: Text) -> Room {
  claim succeeds == access.belongs(db, user.id, id)

  // Just the checks that aren't hidden from this person are shown, and the rest are counted.
  claim if succeeds {
    every number: Int {
      (any shown in result.checks { shown.number == number })
        == access.is_on_menu(db, user.id, id, number)
    }
  }

  claim if succeeds {
    db.drills.row(id)?.setup.menu.size == result.checks.size + result.hidden_count
      and every i in 1..result.checks.size { result.checks[i - 1].number < result.checks[i].number }
  }

  // Each is shown with its own name, price, leads and finding, under the number that runs it.
  claim if succeeds {
    every shown in result.checks {
      db.drills.row(id)?.setup.menu.get(shown.number) is some(item)
        and shown.name == item.name
        and shown.minutes == item.minutes
        and shown.leads.size == item.leads.size
        and (every i, lead in item.leads {
          db.drills.row(id)?.setup.menu.get(lead)?.name == shown.leads[i]
        })
        and if access.may_read(db, user.id, id, shown.number) {
          shown.finding == access.saved_finding(db, id, shown.number)
        } else {
          shown.finding is none
        }
    }
  }

  // Until the end, a responder isn't told whom a follow-up has opened for, or of an update to come.
  claim if succeeds and not access.is_told_everything(db, user.id, id) { result.solution is none }

  // A check is "on the board" just when a note that this person may read reports on it.
  claim if succeeds {
    every shown in result.checks {
      shown.is_on_board == (any (key, note) in db.notes.entries() {
        key.0 == id and note.about == shown.number and access.may_read_note(db, user.id, id, note)
      })
    }
  }

  // Each check is shown with its own request, whatever anyone's clock says.
  claim if succeeds {
    every shown in result.checks {
      match db.requests.row((id, shown.number)) {
        some(saved) => shown.request is some(request)
          and request.asker.stands_for(db, id, saved.asker_id, user.id)
          and request.asked.stands_for(db, id, saved.asked_id, user.id)
        none => shown.request is none
      }
    }
  }

  // Each cause is shown under the number that backs it and names it.
  claim if succeeds {
    db.drills.row(id) is some(played)
      and result.causes.size == played.setup.causes.size
      and every number, cause in played.setup.causes {
        result.causes[number].number == number and result.causes[number].name == cause
      }
  }

  // The team's time, each person's clock and the viewer's own all come from this drill's seats.
  claim if succeeds { db.is_team_time(id, result.team_time) }
  claim if succeeds { result.my_clock == db.seats.row((id, user.id))?.clock() }
  claim if succeeds {
    result.team.size == db.seats.count_in(:under(id)) and every user_id: Text {
      if db.seats.row((id, user_id)) is some(seat) {
        any shown in result.team { shown.id == seat.user_id and shown.clock == seat.clock() }
      }
    }
  }

  found = access.drill(db, user.id, id)
  is_leader = found.leader_id == user.id
  roster = Roster(db, id, user.id)
  board = access.board(db, user.id, id)
  checks = menu_checks(db, id, found.setup, roster, board, access.menu(db, user.id, id))
  Room {
    id,
    title: found.setup.title,
    briefing: found.setup.briefing,
    target: found.setup.target,
    phase: found.stage.phase(),
    is_reopened: found.is_reopened,
    leader: db.name_in(id, found.leader_id),
    is_leader,
    code: if is_leader { found.code } else { none },
    solution: access.answer(db, user.id, id).map(it => Solution(db, id, found.setup, roster, it)),
    team: roster.teammates(),
    team_time: team_time(roster.seats),
    my_clock: db.seats.get((id, user.id))?.clock(),
    later_notes: board.later,
    has_unreported: has_unreported(checks, board, user.id),
    hidden_count: found.setup.menu.size - checks.size,
    checks,
    causes: ballot(found.setup, roster),
    backers_needed: backers_needed(roster.seats),
  }
}

// ## The team

// A drill's seats as one person sees them. `names` has what the drill calls each, by user id.
data Roster { viewer_id: Text, seats: List<Seat>, names: Map<Text, Text> }

fn Roster.new(db: State, id: Str, viewer_id: Str) -> Roster {
  seats = db.team(id)
  named = seats.map(seat => (copy seat.user_id, db.name_in(id, seat.user_id)))
  Roster { viewer_id, seats, names: Map.of(named, it => it) }
}

fn Roster.name(self, seat: Seat) -> Text {
  @names.get(seat.user_id) else panic("every seat is named")
}

fn Roster.is_viewer(self, seat: Seat) -> Bool { seat.user_id == @viewer_id }

fn Roster.includes_viewer(self, fits: fn(Seat) -> Bool) -> Bool {
  @seats.any(seat => @is_viewer(seat) and fits(seat))
}

fn Roster.names_where(self, fits: fn(Seat) -> Bool) -> List<Text> {
  @seats.filter_map(seat => if fits(seat) { some(@name(seat)) } else { none })
}

fn Roster.teammates(self) -> List<Teammate> {
  @seats.map(seat => Teammate {
    id: seat.user_id,
    name: @name(seat),
    is_me: @is_viewer(seat),
    is_off: seat.is_off,
    clock: seat.clock(),
  })
}

// ## The menu

// `menu` has the numbers of the checks that aren't hidden from the viewer.
fn menu_checks(
  db: State,
  id: Str,
  setup: Setup,
  roster: Roster,
  board: Board,
  menu: [Int],
) -> List<MenuCheck> {
  reported = board.notes.filter_map(((_, note)) => note.about)
  menu.map(number => {
    item = setup.menu[number]
    MenuCheck {
      number,
      name: item.name,
      area: item.area,
      minutes: item.minutes,
      leads: item.leads.map(lead => Text(setup.menu[lead].name)),
      is_mine: roster.includes_viewer(seat => seat.has_run(number)),
      others: roster.names_where(seat => seat.has_run(number) and not roster.is_viewer(seat)),
      is_on_board: reported.has(number),
      finding: access.finding(db, roster.viewer_id, id, number),
      request: request_for(db, roster.viewer_id, id, number),
    }
  })
}

fn request_for(db: State, viewer_id: Str, id: Str, check: Int) -> MenuRequest? {
  Request { asker_id, asked_id } = try db.requests.get((id, check))
  MenuRequest {
    asker: Person { id: asker_id, name: db.name_in(id, asker_id), is_me: asker_id == viewer_id },
    asked: Person { id: asked_id, name: db.name_in(id, asked_id), is_me: asked_id == viewer_id },
  }
}

spec fn Person.stands_for(self, db: State, drill_id: Str, user_id: Str, viewer_id: Str) -> Bool {
  @id == user_id and @name == db.name_in(drill_id, user_id) and @is_me == (user_id == viewer_id)
}

// A request makes no difference to a menu that doesn't have its check. secrecy.stet builds on this.
pub proof fn menu_ignores_request(earlier: State, db: State, id: Str, check: Int) {
  require identical(db, State { ..earlier, requests: db.requests })
  require db.requests.differs_only_at(earlier.requests, (id, check))

  claim every given: (Text, Setup, Roster, Board, List<Int>) {
    (drill_id, setup, roster, board, menu) = given
    if menu_checks(earlier, drill_id, setup, roster, board, menu) returns was {
      if menu_checks(db, drill_id, setup, roster, board, menu) returns now {
        if drill_id != id or not menu.has(check) { identical(was, now) }
      }
    }
  }
}

fn has_unreported(checks: [MenuCheck], board: Board, viewer_id: Str) -> Bool {
  own_reports = board.notes.filter_map(((_, note)) => if note.author_id == viewer_id {
    note.about
  } else {
    none
  })

  checks.any(it => it.is_mine and not own_reports.has(it.number))
}

// ## The causes

fn ballot(setup: Setup, roster: Roster) -> List<BallotCause> {
  List.filled_by(setup.causes.size, number => BallotCause {
    number,
    name: setup.causes[number],
    is_mine: roster.includes_viewer(seat => not seat.is_off and seat.backs(number)),
    backers: roster.names_where(seat => not seat.is_off and seat.backs(number)),
    has_majority: has_majority(roster.seats, number),
  })
}

// ## The solution

fn Solution.new(db: State, id: Str, setup: Setup, roster: Roster, answer: Answer) -> Solution {
  Solution {
    cause: setup.causes[answer.true_cause],
    key_checks: answer.key_checks,
    opened_for: opened_for(db, id, setup, roster),
    updates_to_come: db.unposted(id, answer.updates),
  }
}

// Nothing that was posted after someone was taken off opens a follow-up for them.
fn opened_for(db: State, id: Str, setup: Setup, roster: Roster) -> Map<Int, List<Text>> {
  follow_ups =
    List.filled_by(setup.menu.size, it => it).filter(it => not setup.menu[it].leads.is_empty())
  if follow_ups.is_empty() { return Map() }
  notes = db.board(id)
  findings_by_name = roster.seats.map(seat => {
    (roster.name(seat), seat.findings_had(notes[..(seat.notes_seen else notes.size)]))
  })

  Map.of(follow_ups, number => {
    names = findings_by_name.filter_map(((name, had)) => {
      if setup.menu[number].is_open(had) { some(copy name) } else { none }
    })

    (number, names)
  })
}
