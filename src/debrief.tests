import test_tabs { BrowserTab, css }
import server/scenarios { becomes_true, wait }
import ../share/scenario { Check, Scenario, outage, short_outage }
import ./account { joined, signed_in }
import ./board { post_note }
import ./causes { agree_on, attack, back_cause, full_disk, stale_cache }
import ./checks { check_number, run_checks, wait_until }
import ./drills
import ./main { play }
import ./presses { let_screen_settle }
import ./team { Party, running_drill, start_drill, take_off }
import ./library { add_scenario }
import ./board
import ./room

with scenarios

test "there's no debrief until the end, and none for an outsider" {
  play(() => {
    party = running_drill()
    reading = Server.debrief.get(party.id)
    expect party.cy.send(reading) fails e and e.message == "This drill hasn't ended yet."
    agree_on(party, full_disk)
    expect party.cy.send(reading).verdict is :solved
    expect signed_in("admin").send(reading) fails e and e.kind is :not_found
  })
}

test "causes and picks are sent under the names that an earlier build's page expects" {
  play(() => {
    party = running_drill()
    agree_on(party, full_disk)
    expect party.ann.post_call(Server.room.get(party.id)).contains(`"suspects":[`)
    expect party.ann.post_call(Server.debrief.get(party.id)).contains(`"hunches":[`)
  })
}

// Ann's checks end at minutes 3 and 8, Bo's at 20 and 23, and Cy's at 12. Ann reports the feed log,
// and Cy keeps the disk to himself.
pub fn eventful_drill() -> Party {
  party = running_drill()
  Party { id, ann, bo, cy, .. } = party
  run_checks(bo, id, ["Call the vendor", "Home page"])
  run_checks(ann, id, ["Home page"])
  back_cause(ann, id, stale_cache)
  run_checks(ann, id, ["Feed log"])
  post_note(ann, id, "It can't save.", about: "Feed log")
  run_checks(cy, id, ["Disk space"])
  party
}

test "the debrief comes up by itself, with the result, the figures and the story" with test_tabs {
  play(() => {
    party = eventful_drill()
    tab = party.cy.open_tab("/drills/{party.id}")
    agree_on(party, full_disk)
    headline = "Solved. Ann named the true cause for the team at minute 23."
    expect becomes_true(5s, () => tab.is_visible(headline))
    expect tab.is_visible("Logs filled the disk.")
    expect tab.texts(css(".stats dd")) == [
      "23 min", "3 over the target of 20",
      "17 min", "One person would have taken 40",
      "3 min", "Checks that someone else also ran",
      "1 of 4", "Reported on the board",
    ]
    expect tab.texts(css(".tiles .prose")) == ["A write failed.", "No bytes are free."]
    expect tab.texts(css(".fate")) == [
      "Ann had it at minute 8, and shared it at once.",
      "Cy had it at minute 12. It was never reported.",
    ]
    expect tab.texts(css(".story .minute")).filter(it => not it.is_empty())
      == ["3 min", "8 min", "12 min", "20 min", "23 min"]
    expect tab.texts(css(".story .prose")).join(" ")
      == "It says 8:15. A write failed. It can't save. No bytes are free. They sent it. It says 8:15."
    expect tab.texts(css(".story .deed")) == [
      "Ann finished “Home page”",
      "Ann backed “Stale cache”",
      "Ann finished “Feed log” Key finding",
      "Ann posted",
      "Ann backed “Full disk”",
      "Cy finished “Disk space” Key finding",
      "Bo finished “Call the vendor”",
      "Bo finished “Home page”",
      "Bo backed “Full disk”",
    ]
  })
}

test "a key finding that was shared late has both of its minutes" with test_tabs {
  play(() => {
    party = eventful_drill()
    run_checks(party.cy, party.id, ["Home page"])
    post_note(party.cy, party.id, "Oh, and the disk is full.", about: "Disk space")
    agree_on(party, full_disk)
    tab = party.bo.open_tab("/drills/{party.id}")
    expect tab.is_visible("Cy had it at minute 12. Cy shared it at minute 15.")
  })
}

test "a wrong cause is shown beside the true one, and unrun checks aren't counted" with test_tabs {
  play(() => {
    party = running_drill()
    run_checks(party.cy, party.id, ["Call the vendor"])
    agree_on(party, attack)
    tab = party.bo.open_tab("/drills/{party.id}")
    expect tab.is_visible("Missed. Ann named “Attack” for the team at minute 20.")
    expect tab.texts(css(".truth h2")) == ["Full disk"]
    expect tab.is_visible("Within the target of 20") and tab.is_visible("0 of 1")
    expect tab.is_visible("One person would have taken 20")
    expect tab.texts(css(".fate")) == ["Nobody ran this check.", "Nobody ran this check."]
  })
}

test "a drill that's stopped before anything happens still has a debrief" with test_tabs {
  play(() => {
    Party { id, lee, .. } = running_drill()
    lee.send(Server.drills.stop(id))
    tab = lee.open_tab("/drills/{id}")
    expect tab.is_visible("Stopped. Lee ended the drill at minute 0, with no cause named.")
    expect tab.is_visible("Nobody ran a check or posted a note.")
  })
}

// A row for each check, with a cell for each responder.
fn knowledge(tab: BrowserTab) -> List<Text> {
  tab.texts(css(".knew")).chunks(tab.count(css(".who"))).map(row => row.join(" | "))
}

fn knowledge_of(tab: BrowserTab, name: Str) -> Text {
  row = tab.texts(css(".fact strong")).find(Text(name)) else panic("each check has a row")
  copy knowledge(tab)[row]
}

test "the replay shows what each person knew and backed at any minute" with test_tabs {
  play(() => {
    party = eventful_drill()
    agree_on(party, full_disk)
    tab = party.lee.open_tab("/drills/{party.id}")
    expect tab.texts(css(".fact small"))
      == ["It says 8:15.", "A write failed.", "No bytes are free.", "They sent it."]
    expect knowledge(tab) == [
      "Saw it at 3 | Saw it at 23 | –",
      "Saw it at 8 | Board at 23 | Board at 8",
      "– | – | Saw it at 12",
      "– | Saw it at 20 | –",
    ]
    expect tab.texts(css(".pick")) == ["Backs: Full disk", "Backs: Full disk", "Backs no cause"]
    expect tab.count(css(".pick.success")) == 2

    tab.type("Replay", "7")
    expect knowledge(tab) == ["Saw it at 3 | – | –", "– | – | –", "– | – | –", "– | – | –"]
    expect tab.texts(css(".pick")) == ["Backs: Stale cache", "Backs no cause", "Backs no cause"]
    expect tab.count(css(".pick.success")) == 0
  })
}

test "the chart draws each check and note where it fell on its owner's clock" with test_tabs {
  play(() => {
    party = eventful_drill()
    agree_on(party, full_disk)
    tab = party.lee.open_tab("/drills/{party.id}")
    track = tab.bounding_box(css(".axis .track"))
    minutes = tab.bounding_boxes(css(".bar")).map(box => {
      (minute_at(track, box.x), minute_at(track, box.x + box.width))
    })

    expect minutes == [(0, 3), (3, 8), (0, 20), (20, 23), (0, 12)]
    note = tab.bounding_box(css("[aria-label=Ann] .note-mark"))
    expect minute_at(track, note.x + note.width / 2.0) == 8
    expect minute_at(track, tab.bounding_box(css("[aria-label=Cy] .target")).x) == 20
    tab.type("Replay", "7")
    expect minute_at(track, tab.bounding_box(css("[aria-label=Cy] .veil")).x) == 7
  })
}

fn minute_at(track: test_tabs.BoundingBox, x: F64, length: Int = 23) -> Int {
  ((x - track.x) / track.width * F64(length)).round().to_int_clamped(-99, 99)
}

test "the table shows a row for each check, with none cut off, up to the longest menu"
    with test_tabs {
  size = each(10, 40)
  play(() => {
    checks = List.filled_by(size, id => Check { id, name: "Check {id}", finding: "Nothing." })
    lee = signed_in("admin")
    id = start_drill(lee, add_scenario(lee, Scenario { ..outage(), checks }), [joined("Ann")])
    lee.send(Server.drills.stop(id))
    tab = lee.open_tab("/drills/{id}")
    tab.resize(1280, 720)
    (frame, rows) = (tab.bounding_box(css(".knowledge")), tab.bounding_boxes(css(".fact")))
    expect rows.size == size and rows.all(it => it.y + it.height <= frame.y + frame.height)
  })
}

// ## When a report reached someone

test "someone who waits for a report, and acts on it, is shown doing so in that order"
    with test_tabs {
  play(() => {
    Party { id, lee, ann, bo, .. } = running_drill(scenario: short_outage(), team_size: 2)
    tab = ann.open_tab("/drills/{id}")
    tab.click("Run Feed log, 3 min")
    tab.click("Back Attack")
    run_checks(bo, id, ["Disk space"])
    post_note(bo, id, "It's full.", about: "Disk space")
    for viewer in [bo, lee] {
      expect viewer.send(Server.board.notes(id)).map(it => it.text) == ["It's full."]
    }

    expect becomes_true(2s, () => tab.is_visible("1 later note, at minute 12"))
    expect not tab.received_text().contains("It's full.")
    expect tab.texts(css(".runners")) == ["Run by you", "Run by Bo"]

    let_screen_settle()
    tab.click("Wait until minute 12")
    expect tab.texts(css(".note .prose")) == ["It's full."]
    tab.type("Your note", "Thanks")
    tab.type("What it reports on", "A general note")
    tab.click("Post")
    tab.click("Back Full disk")
    tab.click("Run Firewall, 8 min")
    expect tab.texts(css(".digits"))[0] == "20 min"
    back_cause(bo, id, full_disk)
    bo.send(Server.causes.name(id, full_disk))

    expect becomes_true(5s, () => tab.is_visible("Team time") and tab.count(css(".stats")) == 1)
    expect tab.texts(css(".stats dd"))[..5]
      == ["20 min", "Within the target of 20", "3 min", "One person would have taken 23", "0 min"]
    minutes = tab.texts(css(".story .minute"))
    deeds = tab.texts(css(".story .deed"))
    expect List.filled_by(deeds.size, i => "{minutes[i]}|{deeds[i]}") == [
      "3 min|Ann finished “Feed log”",
      "|Ann backed “Attack”",
      "12 min|Ann waited from minute 3 to 12",
      "|Bo finished “Disk space”",
      "|Bo posted",
      "|Ann posted",
      "|Ann backed “Full disk”",
      "|Bo backed “Full disk”",
      "20 min|Ann finished “Firewall”",
    ]

    expect tab.is_visible("Waited, minutes 3 to 12")
      and tab.is_visible("Firewall, minutes 12 to 20")
    track = tab.bounding_box(css(".axis .track"))
    box = tab.bounding_box(css(".bar.wait"))
    expect [box.x, box.x + box.width].map(x => minute_at(track, x, length: 20)) == [3, 12]
    expect knowledge_of(tab, "Disk space") == "Board at 12 | Saw it at 12"
  })
}

test "someone who was ahead has a report from their own minute, and not from its stamp"
    with test_tabs {
  play(() => {
    Party { id, lee, ann, bo, .. } = running_drill(scenario: short_outage(), team_size: 2)
    run_checks(bo, id, ["Disk space", "Firewall"])
    run_checks(ann, id, ["Feed log"])
    post_note(ann, id, "It can't save.", about: "Feed log")
    expect bo.open_tab("/drills/{id}").texts(css(".byline")) == ["Ann · minute 3"]

    lee.send(Server.drills.stop(id))
    facts = lee.send(Server.debrief.get(id)).timeline.facts
    expect facts[check_number(lee, id, "Feed log")].shared?.minute == 3
    tab = lee.open_tab("/drills/{id}")
    expect knowledge_of(tab, "Feed log") == "Saw it at 3 | Board at 20"
    tab.type("Replay", "19")
    expect knowledge_of(tab, "Feed log") == "Saw it at 3 | –"
  })
}

test "someone whose clock fell short of a report never had it" with test_tabs {
  play(() => {
    Party { id, lee, ann, bo, .. } = running_drill(scenario: short_outage(), team_size: 2)
    run_checks(ann, id, ["Feed log"])
    run_checks(bo, id, ["Disk space"])
    post_note(bo, id, "It's full.", about: "Disk space")
    lee.send(Server.drills.stop(id))
    tab = ann.open_tab("/drills/{id}")
    expect tab.texts(css(".story .quote")) == ["It's full."] and tab.is_visible("minute 12")
    expect knowledge_of(tab, "Disk space") == "– | Saw it at 12"
  })
}

// ## Printing

// The debrief of a team in which everyone has called the vendor, as it's laid out on a sheet of A4.
fn printed_debrief(team_size: Int) -> BrowserTab {
  lee = signed_in("admin")
  responders = List.filled_by(team_size, number => {
    wait(1m)  // The server slows down a burst of sign-ups.
    joined("Responder-{number}")
  })

  id = start_drill(lee, add_scenario(lee, outage()), responders)
  for responder in responders { run_checks(responder, id, ["Call the vendor"]) }
  lee.send(Server.drills.stop(id))
  tab = lee.open_tab("/drills/{id}")
  tab.resize(718, 1_047)
  tab.set_printing(true)
  tab
}

test "the debrief of a team of twelve fits the paper" with test_tabs {
  play(() => {
    expect not printed_debrief(12).overflows_horizontally(css("body"))
  })
}

test "all that each responder knew is on the paper, whatever the team's size" with test_tabs {
  set_time_limit(2m)
  team_size = each(1, 4, 5, 40)
  play(() => {
    tab = printed_debrief(team_size)
    cells = tab.bounding_boxes(css(".knew"))
    expect cells.count(it => it.x >= 0.0 and it.x + it.width <= 718.0) == 4 * team_size
    expect not tab.overflows_horizontally(css("body"))
    expect tab.texts(css(".knower"))[..team_size] == List.filled_by(team_size, i => "Responder-{i}")
  })
}

// ## People who were taken off

test "someone who was taken off is still shown to have backed the true cause" with test_tabs {
  play(() => {
    party = running_drill()
    back_cause(party.cy, party.id, full_disk)
    take_off(party.lee, party.id, "Cy")
    agree_on(party, attack)
    tab = party.bo.open_tab("/drills/{party.id}")
    expect tab.texts(css(".story .deed"))
      == ["Ann backed “Attack”", "Bo backed “Attack”", "Cy backed “Full disk”"]
  })
}

test "someone who was taken off isn't said to know what was reported after that" with test_tabs {
  play(() => {
    party = running_drill()
    Party { id, lee, ann, bo, cy } = party
    run_checks(cy, id, ["Call the vendor"])
    run_checks(ann, id, ["Feed log"])
    post_note(ann, id, "It can't save.", about: "Feed log")
    take_off(lee, id, "Cy")
    run_checks(bo, id, ["Disk space"])
    post_note(bo, id, "It's full.", about: "Disk space")
    wait_until(ann, id, 12)
    agree_on(party, full_disk)
    expect knowledge(lee.open_tab("/drills/{id}")) == [
      "– | – | –",
      "Saw it at 5 | Board at 5 | Board at 20",
      "Board at 12 | Saw it at 12 | –",
      "– | – | Saw it at 20",
    ]
  })
}
