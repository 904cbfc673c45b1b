// These play two drills at once on the real server, with the same people in both, and compare all
// that each person is sent with replay.tests's model.
import server/scenarios { TestClient }
import ../share/scenario { Paragraph, Scenario, outage }
import ./drills
import ./library { add_scenario }
import ./main { play }
import ./replay {
  CauseNumber, Model, Post, Step, branching, branching_model, branching_steps, people,
  waiting_steps, winding_steps,
}
import ./team { Party, running_drill, start_drill }
import ./board
import ./causes
import ./checks { check_number }
import ./debrief
import ./home
import ./requests

with scenarios

type DrillNumber = Int where 0 <= it < 2
type Steps = List<(DrillNumber, Step)> where it.size <= 24

const findings: [Str] = ["It says 8:15.", "A write failed.", "No bytes are free.", "They sent it."]

fn Party.responder(self, who: Int) -> TestClient { copy [@ann, @bo, @cy][who] }

fn Party.user_id(self, who: Int) -> Text { @id_of(people[who]) }

// Follow-ups are numbered at random, so this starts drills until the vendor is last, as in the
// model. Returns that drill's id.
fn start_in_order(party: Party, scenario: Scenario) -> Text {
  Party { lee, ann, bo, cy, .. } = party
  scenario_id = add_scenario(lee, scenario)
  loop {
    id = start_drill(lee, scenario_id, [ann, bo, cy])
    if check_number(lee, id, "Call the vendor") == 3 { return id }
  }
}

fn take_step(party: Party, step: Step, text: Paragraph) {
  Party { id, lee, .. } = party
  match step {
    :run(who, check) => party.responder(who).send(Server.checks.run(id, check))
    :report(who, check) => party.responder(who).send(Server.board.post(id, check, text))
    :remark(who) => party.responder(who).send(Server.board.post(id, none, text))
    :back(who, cause) => party.responder(who).send(Server.causes.back(id, cause))
    :wait(who, until) => party.responder(who).send(Server.checks.wait(id, until))
    :ask(who, whom, check) =>
      party.responder(who).send(Server.requests.ask(id, check, party.user_id(whom)))
    :decline(who, whom, check) =>
      party.responder(who).send(Server.requests.decline(id, check, party.user_id(whom)))
    :withdraw(who, whom, check) =>
      party.responder(who).send(Server.requests.withdraw(id, check, party.user_id(whom)))
    :announce => lee.send(Server.board.post(id, none, text))
    :set_off(who, is_off) => lee.send(Server.team.set_off(id, party.user_id(who), is_off))
  }
}

fn backers(model: Model, cause: Int) -> List<Int> {
  [0, 1, 2].filter(who => not model.is_off[who] and model.cause_at(who, model.clocks[who]) == cause)
}

fn expect_rooms(party: Party, model: Model) {
  for who in 0..3 {
    (viewer, asking) = (party.responder(who), Server.room.get(party.id))
    if model.is_off[who] {
      expect viewer.send(asking) fails e and e.kind is :not_found
      continue
    }

    seen = viewer.send(asking)
    expect seen.team.map(it => it.clock) == model.clocks and seen.my_clock == model.clocks[who]
    expect seen.team_time == model.team_time() and seen.solution is none
    later = model.posts.map(it => it.reaches[who]).filter(it => it > model.clocks[who]).sorted()
    expect seen.later_notes
      == later.first().map(earliest => LaterNotes { count: later.size, earliest })
    expect seen.checks.map(it => it.number)
      == [0, 1, 2, 3].filter(it => not model.is_hidden(who, it))
    expect seen.hidden_count == 4 - seen.checks.size
    expect seen.has_unreported == model.ran.any((key, _) => {
      key.0 == who and not model.posts.any(it => it.name == people[who] and it.about == key.1)
    })

    for check in seen.checks {
      number = check.number
      has_run = model.ran.has((who, number))
      others = [0, 1, 2].filter(other => other != who and model.ran.has((other, number)))
      expect check.finding == if has_run { some(Text(findings[number])) } else { none }
      expect check.is_mine == has_run and check.others == others.map(it => Text(people[it]))
      expect check.is_on_board == model.board(who).any(it => it.about == number)
      expect_request(check, model, who)
    }

    for cause, shown in seen.causes {
      expect shown.backers == backers(model, cause).map(it => Text(people[it]))
    }

    expect_board(viewer, party.id, model.board(who))
  }

  expect_board(party.lee, party.id, model.posts)
  led = party.lee.send(Server.room.get(party.id))
  for check in led.checks { expect_request(check, model, none) }
  solution = led.solution else panic("the leader is sent it")
  expect_unposted(solution.updates_to_come, model)
  for check in [0, 1, 2, 3].filter(it => not model.leads[it].is_empty()) {
    expect solution.opened_for.get(check)
      == [0, 1, 2].filter(who => model.opened.has((who, check))).map(it => Text(people[it]))
  }
}

fn expect_request(check: MenuCheck, model: Model, viewer: Int?) {
  expect check.request.map(it => [
    (copy it.asker.name, it.asker.is_me),
    (copy it.asked.name, it.asked.is_me),
  ])
    == model.requests.get(check.number)
      .map(it => [it.0, it.1].map(who => (Text(people[who]), viewer == who)))
}

fn expect_unposted(updates: [Update], model: Model) {
  expect updates.map(it => (Int(it.minute), Text(it.text))) == model.updates.sorted_by(it => it.0)
}

fn expect_board(viewer: TestClient, id: Str, posts: [Post]) {
  notes = viewer.send(Server.board.notes(id)).map(it => (copy it.author, it.minute, copy it.text))
  expect notes == posts.map(it => (copy it.name, it.minute, copy it.text))
}

// Ann tries to name the cause, and if she can't, Lee stops the drill.
fn expect_ending(party: Party, model: Model, cause: Int) {
  Party { id, lee, ann, .. } = party
  head_count = model.is_off.count(it => not it)
  may_name = not model.is_off[0] and 2 * backers(model, cause).size > head_count
  expect (ann.send(Server.causes.name(id, cause)) succeeds) == may_name
  if not may_name { lee.send(Server.drills.stop(id)) }

  verdict: drill.Verdict = if not may_name {
    :stopped
  } else if cause == 1 {
    :solved
  } else {
    :missed
  }

  ended = lee.send(Server.debrief.get(id))
  expect ended.verdict == verdict and ended.team_time == model.team_time()
  model.expect_timeline(ended.timeline)
  expect_unposted(ended.never_posted, model)
  for who in 0..3 {
    if not model.is_off[who] { expect_board(party.responder(who), id, model.posts) }
    listed = party.responder(who).send(Server.home.past()).filter(it => it.id == id)
    expect listed.map(it => (it.verdict, it.team_time, it.team_size))
      == if model.is_off[who] { [] } else { [(verdict, model.team_time(), head_count)] }
  }
}

// If `is_branching`, the second drill has follow-ups and updates.
fn expect_like_model(steps: [(DrillNumber, Step)], cause: Int, is_branching: Bool = false) {
  play(() => {
    first = running_drill()
    second_id = start_in_order(first, if is_branching { branching() } else { outage() })
    parties = [copy first, Party { ..first, id: second_id }]
    var models = [Model {}, if is_branching { branching_model() } else { Model {} }]
    for number, (which, step) in steps {
      text: Paragraph = "Note {number}"
      is_allowed = models[which].take_step(step, text)
      expect (take_step(parties[which], step, text) succeeds) == is_allowed
      expect_rooms(parties[which], models[which])
    }

    // Ending the first drill mustn't open up the second.
    expect_ending(parties[0], models[0], cause)
    expect_rooms(parties[1], models[1])
    expect_ending(parties[1], models[1], cause)
  })
}

test "two drills at once each match the model" (steps: Steps, cause: CauseNumber) {
  set_time_limit(2m)
  expect_like_model(steps, cause)
}

// Drawn steps seldom post a note while the clocks are apart, so here they begin that way, with
// notes that reach each person in a different order.
test "two drills match the model when the clocks begin apart" (steps: Steps) {
  set_time_limit(2m)
  opening: [Step] = [:run(0, 0), :run(1, 2), :report(1, 2), :announce, :report(0, 0)]
  expect_like_model(opening.map(step => (DrillNumber(0), copy step)) + steps, 1)
}

test "two drills with a bit of everything match the model, whichever cause is named" {
  var steps: List<(DrillNumber, Step)> = [(1, :run(2, 2)), (1, :back(0, 0)), (1, :back(2, 0))]
  for step in winding_steps { steps.push((0, step)) }
  expect_like_model(steps, each(0..3))
}

test "a drill with waits matches the model" {
  expect_like_model(waiting_steps.map(step => (DrillNumber(0), copy step)), 1)
}

// The first drill has reports on the same checks, which mustn't open anything in the second.
test "a drill with follow-ups and updates matches the model" (steps: Steps) {
  set_time_limit(2m)
  elsewhere: List<(DrillNumber, Step)> = [(0, :run(0, 1)), (0, :report(0, 1))]
  opening = branching_steps.map(step => (DrillNumber(1), copy step))
  expect_like_model(elsewhere + opening + steps, 1, is_branching: true)
}

// Drawn steps seldom meet a request, so here both drills begin with some. In the second, the disk
// is hidden from Bo and Cy.
test "two drills with requests match the model" (steps: Steps) {
  set_time_limit(2m)
  opening: List<(DrillNumber, Step)> = [
    (0, :ask(0, 1, 0)), (0, :ask(1, 2, 1)), (0, :ask(2, 0, 2)), (0, :ask(0, 2, 3)),
    (1, :ask(0, 1, 0)), (1, :run(0, 1)), (1, :ask(0, 2, 2)), (1, :ask(2, 1, 1)), (1, :run(1, 0)),
    (1, :decline(2, 0, 2)), (1, :withdraw(2, 1, 1)), (0, :decline(2, 0, 3)), (1, :ask(1, 2, 1)),
  ]

  expect_like_model(opening + steps, 1, is_branching: true)
}

// Cy catches up on Ann's first report when he's put back. He then misses Bo's, though it has an
// earlier minute, and taking him off once more, as from a second tab, doesn't show it to him.
test "a drill matches the model when someone is taken off, put back and taken off again" {
  steps: [Step] = [
    :run(0, 1), :run(0, 0), :run(1, 0), :run(2, 3), :set_off(2, true), :report(0, 0),
    :set_off(2, false), :set_off(2, true), :report(1, 0), :report(0, 1), :set_off(2, true),
  ]

  expect_like_model(steps.map(step => (DrillNumber(0), copy step)), 1)
}
