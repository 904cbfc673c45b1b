// A press on a button that costs minutes, just after someone else has changed the screen.
import random
import test_tabs { BoundingBox, BrowserTab, css, role }
import server/scenarios { becomes_true, wait }
import ../share/scenario { Check, Scenario, four_checks, three_checks, unfolding }
import ./board { post_note }
import ./causes { back_cause }
import ./checks { clocks, run_checks, wait_until }
import ./main { play }
import ./team { Party, running_drill, take_off, waiting_drill }
import ./drills
import ./room

with scenarios, test_tabs

// For a second after someone else has acted, Run and Wait ask first. A test that isn't about that
// question calls this before it presses one.
pub fn let_screen_settle() { wait(1s) }

type Hand = moving_mouse | resting_mouse | finger
data Point { x: F64, y: F64 }

fn middle(box: BoundingBox) -> Point {
  Point { x: box.x + box.width / 2.0, y: box.y + box.height / 2.0 }
}

fn bos_clock(party: Party) -> Int { clocks(party.lee, party.id)[1] }

fn bos_tab(party: Party, hand: Hand = :moving_mouse) -> BrowserTab {
  tab = party.bo.open_tab("/drills/{party.id}")
  if hand is :finger { tab.resize(390, 800) } else { tab.resize(1300, 850) }
  wait(2s)
  tab
}

// Bo goes to press at `aim`, but someone else acts first, by `delay`.
fn press_after(tab: BrowserTab, hand: Hand, aim: Point, delay: Duration, act: fn()) {
  whole = css("html")
  if hand is :moving_mouse { tab.point_at(whole, aim.x / 2.0, aim.y / 2.0) }
  if hand is :resting_mouse { tab.point_at(whole, aim.x, aim.y) }
  act()
  wait(delay)
  if hand is :finger {
    tab.finger_down(whole, aim.x, aim.y)
    tab.finger_up()
  } else {
    if hand is :moving_mouse { tab.point_at(whole, aim.x, aim.y) }
    tab.pointer_down()
    tab.pointer_up()
  }

  wait(2s)
}

test "a click in the note box doesn't wait for a note that has just come" {
  (hand, delay) = (each(Hand.all), each(200ms, 500ms))
  play(() => {
    party = running_drill(scenario: three_checks())
    run_checks(party.ann, party.id, ["Compare files"])
    tab = bos_tab(party, hand: hand)
    if hand is :finger { tab.tap("Board") }
    wait(1s)
    box = tab.bounding_box("Your note")
    aim = Point { x: box.x + box.width * 0.75, y: box.y + 14.0 }
    press_after(tab, hand, aim, delay, () => post_note(party.ann, party.id, "Look at this."))
    expect bos_clock(party) == 0

    tab.press("escape")
    tab.click("Wait until minute 12")
    expect bos_clock(party) == 12
  })
}

test "a request that has just come doesn't take a click that was meant for another check" {
  (was_asked, delay) = (each(false, true), each(200ms, 500ms))
  play(() => {
    party = running_drill(scenario: three_checks())
    if was_asked { party.ask(party.ann, "Bo", "Compare files") }
    tab = bos_tab(party)
    place = if was_asked { ".request" } else { ".check" }
    aim = middle(tab.bounding_box(css("{place} button", text: "Run · 12 min")))
    press_after(tab, :moving_mouse, aim, delay, () => party.ask(party.cy, "Bo", "Feed log"))
    expect bos_clock(party) is 0 | 12
  })
}

test "a follow-up that has just opened doesn't take a click that was meant for another check" {
  var scenario = three_checks()
  scenario.checks.extend([
    Check { ..unfolding().checks[3], area: :website },
    Check { id: 5, name: "Call the vendor", area: :people, minutes: 4, finding: "It was sent." },
    Check { id: 6, name: "Call the clerk", area: :people, finding: "She added it.", leads: [3] },
  ])

  delay = each(200ms, 500ms)
  play(() => {
    party = running_drill(scenario: scenario)
    Party { id, ann, bo, .. } = party
    run_checks(bo, id, ["Call the vendor"])
    run_checks(ann, id, ["Feed log"])
    tab = bos_tab(party)
    aim = middle(tab.bounding_box("Run Firewall, 8 min"))
    press_after(tab, :moving_mouse, aim, delay, () => post_note(ann, id, "Bad.", about: "Feed log"))
    expect bos_clock(party) is 4 | 12
  })
}

test "a wait for the team's time doesn't go to a minute that has just changed" {
  delay = each(200ms, 500ms)
  play(() => {
    party = running_drill(scenario: three_checks())
    Party { id, ann, .. } = party
    run_checks(ann, id, ["Feed log"])
    tab = bos_tab(party)
    aim = middle(tab.bounding_box("Wait until the team's time, 3 min"))
    press_after(tab, :resting_mouse, aim, delay, () => run_checks(ann, id, ["Compare files"]))
    expect bos_clock(party) is 0 | 3
  })
}

// ## The question

fn question(tab: BrowserTab) -> Text { tab.texts(css("dialog :is(h2, p)")).join(" ") }

const about_firewall =
  "Run “Firewall”? The screen changed just as you pressed. This check costs you 8 min."

test "the question is asked for one second after a change, and no longer" {
  (delay, is_asked) = each((950ms, true), (1050ms, false))
  play(() => {
    party = running_drill(scenario: three_checks())
    tab = bos_tab(party)
    party.ask(party.cy, "Bo", "Feed log")
    wait(delay)
    tab.press_in("Run Firewall, 8 min", "enter")
    expect (question(tab), bos_clock(party)) == if is_asked { (about_firewall, 0) } else { ("", 8) }
  })
}

test "a press that begins within the second is asked about, however long it's held" {
  play(() => {
    party = running_drill(scenario: three_checks())
    tab = bos_tab(party)
    party.ask(party.cy, "Bo", "Feed log")
    wait(900ms)
    tab.hover("Run Firewall, 8 min")
    tab.pointer_down()
    wait(2s)
    tab.pointer_up()
    expect question(tab) == about_firewall
    tab.click("Cancel")
    expect bos_clock(party) == 0
  })
}

test "a yes waits until the minute that was asked about, though the team has moved on" {
  play(() => {
    party = running_drill(scenario: three_checks())
    Party { id, ann, bo, .. } = party
    run_checks(bo, id, ["Feed log"])
    tab = bos_tab(party)
    run_checks(ann, id, ["Firewall"])
    wait(500ms)
    tab.click("Wait until the team's time, 8 min")
    run_checks(ann, id, ["Compare files"])
    wait(500ms)
    expect question(tab)
      == "Wait until minute 8? The screen changed just as you pressed. This wait costs you 5 min."
    tab.click("Wait")
    expect bos_clock(party) == 8
  })
}

test "a repeat is asked about once, and by name if it may not be the one that was meant" {
  play(() => {
    party = running_drill(scenario: three_checks())
    tab = bos_tab(party)
    run_checks(party.ann, party.id, ["Firewall"])
    wait(500ms)
    tab.click("Run Firewall, 8 min")
    expect question(tab).ends_with("Seeing “Firewall” for yourself costs you 8 min.")
    tab.click("Run it anyway")
    expect bos_clock(party) == 8
  })
}

test "a team that posts every half second doesn't keep anyone from running a check or waiting" {
  play(() => {
    party = running_drill(scenario: three_checks())
    run_checks(party.ann, party.id, ["Compare files"])
    tab = bos_tab(party)
    for turn in 0..20 {
      post_note(party.ann, party.id, "Note {turn}")
      wait(500ms)
      match turn {
        4 => tab.click("Run Firewall, 8 min")
        6 => tab.click("Run it")
        8 => expect bos_clock(party) == 8 and tab.is_visible("It's quiet.")
        10 => tab.click("Wait until minute 12")
        12 => tab.click("Wait")
        else => {}
      }
    }

    expect bos_clock(party) == 12
  })
}

test "a question goes with its request's line, and the check can still be run from the menu" {
  play(() => {
    party = running_drill(scenario: three_checks())
    tab = bos_tab(party)
    party.ask(party.cy, "Bo", "Firewall")
    wait(500ms)
    tab.click(css(".request button", text: "Run · 8 min"))
    party.withdraw(party.cy, "Bo", "Firewall")
    wait(500ms)
    expect tab.screen().contains("changed before you could answer") and bos_clock(party) == 0
    tab.press_in("Run Firewall, 8 min", "enter")
    tab.click("Run it")
    expect bos_clock(party) == 8
  })
}

test "someone's own checks, waits, notes, picks and requests bring no question" {
  play(() => {
    party = running_drill(scenario: Scenario { ..unfolding(), updates: [] })
    Party { id, ann, .. } = party
    run_checks(ann, id, ["Compare files"])
    post_note(ann, id, "It's new.", about: "Compare files")
    party.ask(ann, "Bo", "Feed log")
    tab = bos_tab(party)
    tab.type("Your note", "I'll start.")
    for target in [
      "Post",
      "Back Attack",
      "Ask a teammate to run Firewall",
      "Cy (0 min)",
      css(".request button", text: "Run · 3 min"),
      "Wait until minute 12",
      "Run Line 412, 5 min",
      "Run Test import, 4 min",
    ] {
      tab.click(target)
    }

    expect bos_clock(party) == 21
  })
}

test "a press just after one's own no thanks is asked about, and a later one isn't" {
  play(() => {
    party = running_drill(scenario: four_checks())
    party.ask(party.ann, "Bo", "Feed log")
    tab = bos_tab(party)
    tab.click("No thanks to Feed log")
    wait(500ms)
    tab.click("Run Firewall, 8 min")
    expect question(tab) == about_firewall
    tab.click("Cancel")
    expect bos_clock(party) == 0
    wait(2s)
    tab.click("Run Firewall, 8 min")
    expect bos_clock(party) == 8
  })
}

// Back first shows the screen as it was left.
test "a press just after catching up from Back is asked about" {
  play(() => {
    party = running_drill(scenario: three_checks())
    tab = bos_tab(party)
    tab.click("Drills")
    party.ask(party.cy, "Bo", "Feed log")
    wait(5s)
    tab.back()
    tab.press_in("Run Firewall, 8 min", "enter")
    expect question(tab) == about_firewall and bos_clock(party) == 0
  })
}

test "a press just after being put back on the team is asked about" {
  play(() => {
    party = running_drill(scenario: three_checks())
    tab = bos_tab(party)
    take_off(party.lee, party.id, "Bo")
    wait(5s)
    party.lee.send(Server.team.set_off(party.id, party.id_of("Bo"), false))
    expect becomes_true(1m, () => tab.is_visible("Run Firewall, 8 min"))
    tab.press_in("Run Firewall, 8 min", "enter")
    expect question(tab) == about_firewall and bos_clock(party) == 0
  })
}

test "a press is asked about if a report has got to the menu, and not yet to the board" {
  play(() => {
    party = running_drill(scenario: unfolding())
    Party { id, ann, bo, .. } = party
    run_checks(bo, id, ["Firewall"])
    run_checks(ann, id, ["Feed log"])
    tab = bos_tab(party)
    tab.hide()
    wait(1m)
    post_note(ann, id, "Bad.", about: "Feed log")
    tab.set_network(:late_request(3s), only: "board/notes")
    tab.show()
    tab.press_in("Run Line 412, 5 min", "enter")
    wait(5s)
    expect question(tab).starts_with("Run “Line 412”?") and bos_clock(party) == 8
  })
}

// ## Any action, and any button

type Deed = run | wait | note | report | hint | ask | ask_bo | withdraw | back | off_or_on

// Someone other than Bo tries something, which the server may refuse.
fn act_at_random(party: Party, edit rng: random.Rng) {
  Party { id, lee, ann, cy, .. } = party
  (actor, other) = if rng.below(2) == 0 { (ann, "Cy") } else { (cy, "Ann") }
  shown = actor.send(Server.room.get(id)) catch _ { lee.send(Server.room.get(id)) }
  check = shown.checks[rng.below(shown.checks.size)]
  deed = Deed.all[rng.below(Deed.all.size)]
  match deed {
    :run => actor.send(Server.checks.run(id, check.number))
    :wait => wait_until(actor, id, shown.team_time)
    :note => post_note(actor, id, "Who has what?")
    :report => actor.send(Server.board.post(id, check.number, "I've looked."))
    :hint => post_note(lee, id, "Hurry up.")
    :ask => party.ask(actor, other, check.name)
    :ask_bo => party.ask(actor, "Bo", check.name)
    :withdraw => party.withdraw(actor, "Bo", check.name)
    :back => back_cause(actor, id, rng.below(2))
    :off_or_on => lee.send(Server.team.set_off(id, party.id_of("Cy"), not shown.team[2].is_off))
  } catch _ {}
}

// A button shrinks round its middle while it's pressed, so only that says where it is.
data Priced { label: Text, at: Point }

fn Priced.is_like(self, other: Priced) -> Bool {
  @label == other.label and (@at.x - other.at.x).abs() + (@at.y - other.at.y).abs() < 0.1
}

// Those that are in sight. They're found by their words, so that a new kind is tried too.
fn priced_buttons(tab: BrowserTab) -> List<Priced> {
  (labels, boxes) = (tab.texts(css("button")), tab.bounding_boxes(css("button")))
  List
    .filled_by(labels.size, i => Priced { label: labels[i], at: middle(boxes[i]) })
    .filter(it => it.label.contains(" min") and it.at.y < 700.0)
}

test "no button that someone else has brought up, moved or changed charges for a second" {
  set_time_limit(2m)
  (hand, seed) = (each(Hand.all), each(0..3))
  play(() => {
    party = waiting_drill(scenario: unfolding())
    tab = bos_tab(party, hand: hand)
    var rng = random.new(u64(seed * 3 + Int(hand))), press_count = 0
    for turn in 0..30 {
      before = priced_buttons(tab)
      if turn == 0 {
        party.lee.send(Server.drills.start(party.id))
      } else {
        act_at_random(party, edit rng)
      }

      wait(100ms)
      changed = priced_buttons(tab).filter(it => not before.any(was => was.is_like(it)))
      if not changed.is_empty() {
        aim = changed[rng.below(changed.size)].at
        press_after(tab, hand, aim, Duration.from_ms(rng.below(900)), () => {})
        expect (turn, bos_clock(party)) == (turn, 0)
        tab.press("escape")
        press_count += 1
      }

      // A phone shows one part of the drill at a time.
      if turn == 0 and hand is :finger { tab.tap(css("[role=tab]:nth-child({seed + 1})")) }
      wait(2s)
    }

    expect press_count > 1
  })
}
