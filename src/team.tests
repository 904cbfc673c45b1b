import tasks
import test_tabs { BrowserTab, css }
import server/scenarios { TestClient, anonymous, becomes_true, wait }
import ../share/scenario { Scenario, four_checks, outage, short_outage }
import ./account { UserName, joined, rename_to, signed_in }
import ./board { post_note }
import ./causes { agree_on, attack, back_cause, full_disk }
import ./checks { check_number, run_checks }
import ./drills
import ./home
import ./lessons
import ./library { add_scenario }
import ./main { play }
import ./people { invited }
import ./requests
import ./room
import ./debrief

with scenarios

// ## Setting up a drill

pub data Party { id: Text, lee: TestClient, ann: TestClient, bo: TestClient, cy: TestClient }

// Lee has opened a drill, and Ann, Bo and Cy have joined it. A smaller team leaves out the last of
// those, who still has an account.
pub fn waiting_drill(scenario: Scenario = outage(), team_size: Int = 3) -> Party {
  lee = invited("Lee", :leader).0
  (ann, bo, cy) = (joined("Ann"), joined("Bo"), joined("Cy"))
  responders = [copy ann, copy bo, copy cy]
  id = open_drill(lee, add_scenario(lee, scenario), responders[..team_size])
  Party { id, lee, ann, bo, cy }
}

pub fn running_drill(scenario: Scenario = outage(), team_size: Int = 3) -> Party {
  party = waiting_drill(scenario: scenario, team_size: team_size)
  party.lee.send(Server.drills.start(party.id))
  party
}

// This and the next are for other people, or for a second drill. Each returns the drill's id.
pub fn open_drill(leader: TestClient, scenario_id: Str, responders: [TestClient]) -> Text {
  id = leader.send(Server.drills.open(scenario_id))
  for responder in responders { join_drill(responder, leader, id) }
  id
}

pub fn start_drill(leader: TestClient, scenario_id: Str, responders: [TestClient]) -> Text {
  id = open_drill(leader, scenario_id, responders)
  leader.send(Server.drills.start(id))
  id
}

pub fn join_drill(person: TestClient, leader: TestClient, id: Str) {
  _ = person.send(Server.team.join(code_of(leader, id)))
}

pub fn code_of(leader: TestClient, id: Str) -> Text {
  leader.send(Server.room.get(id)).code else panic("the leader is sent the code")
}

pub fn teammate_id(viewer: TestClient, id: Str, name: Str) -> Text {
  viewer.send(Server.room.get(id)).team.first_where(it => it.name == name)?.id
    else panic("they haven't joined")
}

pub fn Party.id_of(self, name: Str) -> Text { teammate_id(@lee, @id, name) }

pub fn Party.ask(self, asker: TestClient, name: Str, check: Str) {
  asker.send(Server.requests.ask(@id, check_number(@lee, @id, check), @id_of(name)))
}

pub fn Party.decline(self, asked: TestClient, name: Str, check: Str) {
  asked.send(Server.requests.decline(@id, check_number(@lee, @id, check), @id_of(name)))
}

pub fn Party.withdraw(self, asker: TestClient, name: Str, check: Str) {
  asker.send(Server.requests.withdraw(@id, check_number(@lee, @id, check), @id_of(name)))
}

// ## Joining

test "a leader opens a drill, people join by its code or its link, and it starts for them all"
    with test_tabs {
  play(() => {
    lee = signed_in("admin").open_tab("/scenarios")
    lee.click("Add the samples")
    lee.click("Open a drill of The totals are frozen")
    expect lee.is_disabled("Start the drill")
    code = copy lee.texts(css(".code"))[0]

    ann = joined("Ann").open_tab("/")
    ann.type("Drill code", "NOPE-NOPE")
    ann.click("Join the team")
    expect ann.is_visible("No drill has that code. Check it with your leader.")
    ann.type("Drill code", code.lower_ascii().replace("-", " "))
    ann.click("Join the team")
    expect ann.is_visible("Waiting for Admin to start the drill")

    lee.click("Copy a link")
    expect lee.copied()?.ends_with("/?code={code}") == true
    joined("Bo").open_tab("/?code={code}").click("Join the team")
    expect becomes_true(2s, () => lee.texts(css(".roster .name")) == ["Ann", "Bo"])

    wait(1s)
    lee.click("Start the drill")
    expect becomes_true(2s, () => not ann.is_visible("Waiting for Admin to start the drill"))
    ann.visit("/")
    expect ann.is_visible("Led by Admin · 2 responders") and ann.is_visible("Running")
  })
}

test "the team is told when a drill is canceled" with test_tabs {
  play(() => {
    Party { id, lee, ann, .. } = waiting_drill()
    (leading, waiting) = (lee.open_tab("/drills/{id}"), ann.open_tab("/drills/{id}"))
    leading.click("Cancel drill")
    leading.click("Yes, cancel it")
    expect leading.is_visible("You aren't in a drill right now.")
    expect becomes_true(5s, () => waiting.screen().contains("it has been canceled"))
    expect ann.send(Server.home.current()).is_empty()
  })
}

test "joining twice takes one seat, and the leader takes none" {
  play(() => {
    Party { id, lee, ann, .. } = running_drill()
    joining = Server.team.join(code_of(lee, id))
    expect ann.send(joining) == id and lee.send(joining) == id
    expect ann.send(Server.room.get(id)).team.map(it => it.name) == ["Ann", "Bo", "Cy"]
  })
}

test "a responder can't start or cancel a drill, and an outsider can't see it, even an admin" {
  play(() => {
    Party { id, ann, .. } = waiting_drill()
    expect ann.send(Server.room.get(id)).code is none
    expect ann.send(Server.drills.start(id)) fails e and e.kind is :forbidden
    expect ann.send(Server.drills.cancel(id)) fails e and e.kind is :forbidden
    expect anonymous().send(Server.room.get(id)) fails e and e.kind is :signed_out
    for outsider in [joined("Mal"), signed_in("admin")] {
      expect outsider.send(Server.room.get(id)) fails e and e.kind is :not_found
      expect outsider.send(Server.drills.start(id)) fails e and e.kind is :not_found
      expect outsider.send(Server.home.current()).is_empty()
    }
  })
}

test "a drill needs someone on its team to start, and takes no more than 40" {
  play(() => {
    lee = signed_in("admin")
    id = open_drill(lee, add_scenario(lee, outage()), [])
    expect lee.send(Server.drills.start(id)) fails e and e.message.contains("Wait for")
    joining = Server.team.join(code_of(lee, id))
    for number in 1..=40 {
      wait(1m)  // The server slows down a burst of sign-ups.
      _ = joined("responder-{number}").send(joining)
    }

    expect joined("Late").send(joining) fails e and e.message.contains("That team is full")

    first = copy lee.send(Server.room.get(id)).team[0].id
    lee.send(Server.team.set_off(id, first, true))
    _ = signed_in("late").send(joining)
    expect lee.send(Server.team.set_off(id, first, false)) fails e and e.message.contains("is full")
  })
}

// ## Newcomers

const has_started = "This drill has started. Ask its leader to let you in."

test "newcomers can't join a running drill and outvote its team" {
  play(() => {
    Party { id, lee, .. } = running_drill()
    for name in ["Mal", "Mel", "Mol", "Mul"] {
      wait(1m)  // The server slows down a burst of sign-ups.
      newcomer = joined(name)
      expect join_drill(newcomer, lee, id) fails e and e.message == has_started
      expect back_cause(newcomer, id, attack) fails e and e.kind is :not_found
    }

    expect lee.send(Server.room.get(id)).team.map(it => it.name) == ["Ann", "Bo", "Cy"]
  })
}

pub fn reopen(leader: TestClient, id: Str) { leader.send(Server.drills.set_reopened(id, true)) }

pub fn enter_code(person: TestClient, code: Str) -> BrowserTab {
  tab = person.open_tab("/")
  tab.type("Drill code", code)
  tab.click("Join the team")
  tab
}

test "only its leader reopens a running drill, and those who come in stay once it's closed again"
    with test_tabs {
  play(() => {
    Party { id, lee, ann, cy, .. } = running_drill(scenario: short_outage(), team_size: 2)
    (code, leading) = (code_of(lee, id), lee.open_tab("/drills/{id}"))
    cys = enter_code(cy, code)
    expect cys.is_visible(has_started)
      and leading.texts(css(".door")) == ["Closed to newcomers · {code}"]
    anns = enter_code(ann, code)
    expect anns.is_visible("Your clock") and not anns.is_visible("Reopen to newcomers")
    expect reopen(ann, id) fails e and e.kind is :forbidden
    expect reopen(signed_in("admin"), id) fails e and e.kind is :not_found

    leading.click("Reopen to newcomers")
    expect leading.texts(css(".door")) == ["Newcomers can join with {code}"]
    cys.click("Join the team")
    wait(2s)
    leading.click("Close to newcomers")
    expect enter_code(joined("Di"), code).is_visible(has_started)
    expect cys.texts(css(".clock-row")) == ["Ann 0 min", "Bo 0 min", "Cy (you) 0 min"]
  })
}

test "a drill can't be reopened before it starts or after it ends" {
  play(() => {
    Party { id, lee, .. } = waiting_drill()
    expect reopen(lee, id) fails e and e.message == "This drill hasn't started yet."
    lee.send(Server.drills.start(id))
    reopen(lee, id)
    lee.send(Server.drills.stop(id))
    expect reopen(lee, id) fails e and e.message == "This drill has ended."
    expect join_drill(joined("Di"), lee, id) fails e and e.message == "That drill has ended."
  })
}

// ## Names

const name_is_taken = "Someone in that drill already has your name. To change yours, open your account by pressing your initials at the top of the page. Then join again."

test "a drill keeps the name that someone joined with, and nobody joins with one that's taken"
    with test_tabs {
  play(() => {
    Party { id, lee, ann, bo, cy: newcomer } = running_drill(scenario: short_outage(), team_size: 2)
    post_note(ann, id, "Hello")
    rename_to(ann, "Bo")
    bos = bo.open_tab("/drills/{id}")
    expect bos.texts(css(".clock-row")) == ["Ann 0 min", "Bo (you) 0 min"]
    expect bos.texts(css(".byline")) == ["Ann · minute 0"]

    reopen(lee, id)
    code = code_of(lee, id)
    rename_to(newcomer, "BO")
    tab = enter_code(newcomer, code)
    expect tab.is_visible(name_is_taken)
    tab.click("Your account")
    tab.type("Your name, as the team sees it", "Bo K")
    tab.click("Save name")
    expect enter_code(newcomer, code).texts(css(".clock-row"))
      == ["Ann 0 min", "Bo 0 min", "Bo K (you) 0 min"]

    lee.send(Server.drills.stop(id))
    expect becomes_true(5s, () => bos.texts(css(".story .deed")) == ["Ann posted"])
    expect bos.texts(css(".who strong")) == ["Ann", "Bo", "Bo K"]
  })
}

// What every query about the drill sends each person in it.
fn replies(party: Party) -> List<Text> {
  Party { id, lee, ann, bo, cy } = party
  [copy lee, ann, bo, cy].flat_map(viewer => [
    viewer.post_call(Server.room.get(id)).body,
    viewer.post_call(Server.board.notes(id)).body,
    viewer.post_call(Server.debrief.get(id)).body,
    viewer.post_call(Server.lessons.list(id)).body,
    viewer.post_call(Server.home.current()).body,
    viewer.post_call(Server.home.past()).body,
  ])
}

fn expect_new_names_to_change_nothing(party: Party, name: UserName) {
  before = replies(party)
  for person in [party.lee, party.ann, party.bo, party.cy] { rename_to(person, name) }
  expect replies(party) == before
}

test "a new name changes nothing that anyone is sent about a drill, at any stage" {
  play(() => {
    party = waiting_drill()
    Party { id, lee, ann, bo, cy } = party
    expect_new_names_to_change_nothing(party, "One")
    lee.send(Server.drills.start(id))
    for responder in [ann, bo, cy] {
      run_checks(responder, id, ["Home page"])
      post_note(responder, id, "It's stuck.", about: "Home page")
      back_cause(responder, id, attack)
    }

    post_note(lee, id, "Hurry.")
    party.ask(ann, "Bo", "Call the vendor")
    take_off(lee, id, "Cy")
    expect_new_names_to_change_nothing(party, "Two")
    if each(true, false) { agree_on(party, attack) } else { lee.send(Server.drills.stop(id)) }
    for author in [lee, bo] { author.send(Server.lessons.add(id, "Rehearse.")) }
    expect_new_names_to_change_nothing(party, "Three")
  })
}

// Lee and Ann have both become Émile since they came, and Cy has been taken off.
test "the names that are taken are those in the drill, whatever their case" {
  choices: [(UserName, Bool)] = [
    ("lee", true), ("ANN", true), (" Bo ", true), ("cy", true), ("Émile", false), ("Bo K", false),
  ]

  (name, is_taken) = choices[each(0..6)]
  play(() => {
    Party { id, lee, ann, .. } = waiting_drill()
    for person in [lee, ann] { rename_to(person, "Émile") }
    take_off(lee, id, "Cy")
    (joining, di) = (Server.team.join(code_of(lee, id)), joined("Di"))
    rename_to(di, name)
    if is_taken {
      expect di.send(joining) fails e and e.message == name_is_taken
    } else {
      expect di.send(joining) == id
    }
  })
}

test "a name that only looks like a teammate's isn't taken" {
  play(() => {
    lee = invited("Lee", :leader).0
    (id, twin) = (open_drill(lee, add_scenario(lee, four_checks()), [joined("Bo")]), joined("Di"))
    cyrillic: UserName = "B\u{43e}"
    rename_to(twin, cyrillic)
    join_drill(twin, lee, id)
    expect lee.send(Server.room.get(id)).team.map(it => it.name) == ["Bo", cyrillic]
  })
}

test "of two people with one name who join at once, one gets in" {
  play(() => {
    Party { id, lee, .. } = waiting_drill()
    (joining, twins) = (Server.team.join(code_of(lee, id)), [joined("Di"), joined("Ed")])
    rename_to(twins[0], "Émile")
    rename_to(twins[1], "éMILE")
    simulate(only: [], () => {
      answers = tasks.map_index(2, i => twins[i].post_call(joining))
      expect answers.count(it => it.status() == 200) == 1
      expect answers.count(it => it.contains(name_is_taken)) == 1
    })

    expect lee.send(Server.room.get(id)).team.size == 4
  })
}

// ## Taking someone off the team

pub fn take_off(leader: TestClient, id: Str, name: Str) {
  leader.send(Server.team.set_off(id, teammate_id(leader, id, name), true))
}

test "someone who is taken off is shut out until they're put back, and their time still counts"
    with test_tabs {
  play(() => {
    Party { id, lee, cy, .. } = running_drill()
    run_checks(cy, id, ["Call the vendor"])
    (leading, playing) = (lee.open_tab("/drills/{id}"), cy.open_tab("/drills/{id}"))
    leading.click("Take Cy off the team")
    expect leading.texts(css(".clock-row"))[2] == "Cy (off the team) 20 min"
    expect leading.texts(css(".team-time .digits")) == ["20 min"]
    expect becomes_true(5s, () => playing.screen().contains("You aren't in that drill"))
    running = Server.checks.run(id, check_number(lee, id, "Home page"))
    expect cy.send(running) fails e and e.kind is :not_found
    expect post_note(cy, id, "Hello?") fails e and e.kind is :not_found
    expect join_drill(cy, lee, id) fails e and e.kind is :forbidden
    expect cy.send(Server.home.current()).is_empty()
    expect lee.send(Server.home.current())[0].team_size == 2

    leading.click("Put Cy back")
    expect cy.send(Server.room.get(id)).my_clock == 20
  })
}

test "those who are off the team don't count for or against a cause, or see how it ended" {
  play(() => {
    Party { id, lee, ann, bo, cy } = running_drill()
    for responder in [bo, cy] { back_cause(responder, id, attack) }
    back_cause(ann, id, full_disk)
    for name in ["Bo", "Cy"] { take_off(lee, id, name) }
    expect ann.send(Server.room.get(id)).causes[attack].backers.is_empty()
    expect ann.send(Server.causes.name(id, attack)) fails e and e.kind is :invalid
    ann.send(Server.causes.name(id, full_disk))
    expect bo.send(Server.room.get(id)) fails e and e.kind is :not_found
    expect bo.send(Server.debrief.get(id)) fails e and e.kind is :not_found
    expect bo.send(Server.home.past()).is_empty()
    expect ann.send(Server.home.past())[0].team_size == 1
    expect take_off(lee, id, "Ann") fails e and e.message == "This drill has ended."
  })
}

test "a responder can't take anyone off the team" {
  play(() => {
    Party { id, ann, .. } = running_drill()
    expect take_off(ann, id, "Bo") fails e and e.kind is :forbidden
  })
}
