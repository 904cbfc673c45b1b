import tasks
import test_tabs { css }
import server/scenarios { TestClient, becomes_true, wait }
import ./account { joined, sign_in_by_form }
import ./checks { check_number, run_checks }
import ./main { play }
import ./team { Party, running_drill, start_drill, waiting_drill }
import ./library { newest_scenario_id }
import ./drills
import ./room
import ../share/scenario { four_checks, short_outage }

with scenarios

// `about` is the name of the check that it reports on.
pub fn post_note(author: TestClient, id: Str, text: Paragraph, about: Str? = none) {
  author.send(Server.board.post(id, about.map(name => check_number(author, id, name)), text))
}

pub fn report_on(responder: TestClient, id: Str, name: Str) {
  post_note(responder, id, "I've looked.", about: name)
}

test "a responder reports a finding in their own words, stamped with their own clock"
    with test_tabs {
  play(() => {
    Party { id, lee, ann, bo, .. } = running_drill()
    run_checks(ann, id, ["Home page", "Feed log"])
    run_checks(bo, id, ["Call the vendor"])
    (anns, bos) = (ann.open_tab("/drills/{id}"), bo.open_tab("/drills/{id}"))
    anns.click("Tell the team about Feed log")
    expect anns.is_focused("Your note")
    anns.type("Your note", "It can't save.")
    anns.click("Post")
    anns.type("Your note", "Who has the disk?")
    anns.type("What it reports on", "A general note")
    anns.click("Post")
    post_note(lee, id, "The clerk is here.")

    expect becomes_true(2s, () => bos.count(css(".note")) == 3)
    expect bos.texts(css(".byline"))
      == ["Ann · minute 8", "Ann · minute 8", "Lee (leader) · minute 20"]
    expect bos.texts(css(".note .prose"))
      == ["It can't save.", "Who has the disk?", "The clerk is here."]
    expect bos.texts(css(".topic")) == ["Feed log"]
    expect bos.texts(css(".runners")) == ["Run by Ann", "Run by Ann · on the board", "Run by you"]
    expect not bos.received_text().contains("A write failed.")
    expect anns.is_visible("Tell the team about Home page")
    expect not anns.is_visible("Tell the team about Feed log")
  })
}

const choose_a_kind = "Choose whether this is a report or a general note."

fn posted_topics(viewer: TestClient, id: Str) -> List<Text> {
  viewer.send(Server.board.notes(id)).map(it => Text(it.about?.name else ""))
}

test "someone with a check to report has to say what kind their note is" with test_tabs {
  play(() => {
    Party { id, ann, .. } = running_drill(scenario: short_outage(), team_size: 2)
    tab = ann.open_tab("/drills/{id}")
    tab.click("Run Feed log, 3 min")
    tab.type("Your note", "It can't save.")
    tab.click("Post")
    expect tab.is_visible(choose_a_kind) and tab.value("Your note") == "It can't save."
    expect posted_topics(ann, id).is_empty()

    tab.click("Tell the team about Feed log")
    expect not tab.is_visible(choose_a_kind)
    tab.click("Post")
    tab.type("Your note", "Who has the disk?")
    tab.click("Post")
    expect not tab.is_visible(choose_a_kind)
    tab.type("Your note", "It still can't.")
    tab.type("What it reports on", "Feed log")
    tab.click("Post")
    expect posted_topics(ann, id) == ["Feed log", "", "Feed log"]
  })
}

test "someone is asked each note's kind until they've reported their check themselves"
    with test_tabs {
  play(() => {
    Party { id, ann, bo, .. } = running_drill(scenario: short_outage(), team_size: 2)
    for responder in [ann, bo] { run_checks(responder, id, ["Feed log"]) }
    post_note(bo, id, "It can't save.", about: "Feed log")
    tab = ann.open_tab("/drills/{id}")
    for text in ["One", "Two"] {
      tab.type("Your note", text)
      tab.click("Post")
      expect tab.is_visible(choose_a_kind)
      tab.type("What it reports on", "A general note")
      tab.click("Post")
    }

    expect posted_topics(ann, id) == ["Feed log", "", ""]
  })
}

test "on a phone, telling the team goes to the board's tab" with test_tabs {
  play(() => {
    Party { id, ann, .. } = running_drill()
    run_checks(ann, id, ["Feed log"])
    tab = ann.open_tab("/drills/{id}")
    tab.resize(390, 800)
    expect not tab.is_visible("Your note") and not tab.overflows_horizontally(css("body"))
    tab.click("Tell the team about Feed log")
    expect tab.is_focused("Your note")
    tab.type("Your note", "It can't save.")
    tab.click("Post")
    expect tab.is_visible("Board (1)") and tab.texts(css(".topic")) == ["Feed log"]
  })
}

test "a blank note is refused, and one whose reply is lost is posted once" with test_tabs {
  play(() => {
    Party { id, ann, .. } = running_drill()
    tab = ann.open_tab("/drills/{id}")
    tab.type("Your note", "  ")
    tab.click("Post")
    expect tab.is_visible("Fill this in, with up to 1,000 characters.")
    tab.type("Your note", "Hello")
    tab.set_network(:lost_reply(1))
    tab.click("Post")
    wait(45s)
    expect tab.texts(css(".note .prose")) == ["Hello"] and tab.value("Your note") == ""
  })
}

test "a report that's begun while the last note is on its way is still a report" with test_tabs {
  play(() => {
    Party { id, ann, .. } = running_drill()
    run_checks(ann, id, ["Home page", "Feed log"])
    tab = ann.open_tab("/drills/{id}")
    tab.click("Tell the team about Home page")
    tab.type("Your note", "It's stuck.")
    tab.set_network(:late_request(1500ms))
    tab.click("Post")
    tab.click("Tell the team about Feed log")
    wait(45s)
    tab.set_network(:ok)
    expect tab.value("What it reports on") == "{check_number(ann, id, "Feed log")}"
    tab.type("Your note", "It can't save.")
    tab.click("Post")
    expect tab.texts(css(".topic")) == ["Home page", "Feed log"]
  })
}

// "" stands for a general note.
test "each note has the topic that was chosen for it, however late the last one's reply is"
    with test_tabs {
  play(() => {
    Party { id, ann, .. } = running_drill()
    run_checks(ann, id, ["Home page", "Feed log"])
    tab = ann.open_tab("/drills/{id}")
    topics: List<Text> = ["", each("", "Home page"), each("", "Feed log"), ""]
    is_lost = each(false, true)
    for number, chosen in topics {
      if not chosen.is_empty() { tab.click("Tell the team about {chosen}") }
      wait(45s)
      if chosen.is_empty() and tab.value("What it reports on") == "" {
        tab.type("What it reports on", "A general note")
      }

      tab.type("Your note", "Note {number}")
      tab.set_network(if is_lost { :lost_reply(1) } else { :late_request(1500ms) })
      tab.click("Post")
    }

    wait(45s)
    expect posted_topics(ann, id) == topics
  })
}

test "a note is refused before the start, from an outsider, or about someone else's check" {
  play(() => {
    Party { id, lee, ann, bo, .. } = waiting_drill()
    expect post_note(ann, id, "Hello") fails e and e.message.contains("hasn't started")
    lee.send(Server.drills.start(id))
    run_checks(bo, id, ["Disk space"])
    for author in [ann, lee] {
      expect post_note(author, id, "It's full.", about: "Disk space") fails e
        and e.message == "You can only report on a check that you've run."
    }

    mal = joined("Mal")
    expect post_note(mal, id, "Hello") fails e and e.kind is :not_found
    expect mal.send(Server.board.notes(id)) fails e and e.kind is :not_found
  })
}

test "notes that are posted at once are all kept" {
  play(() => {
    Party { id, lee, ann, bo, cy } = running_drill()
    authors = [copy lee, ann, bo, cy]
    _ = tasks.map_index(8, i => authors[i % 4].post_call(Server.board.post(id, none, "Note {i}")))
    expect lee.send(Server.board.notes(id)).map(it => it.text).sorted()
      == List.filled_by(8, i => "Note {i}")
  })
}

test "someone who reaches the limit of notes doesn't silence the rest" {
  set_time_limit(2m)
  play(() => {
    Party { id, ann, bo, .. } = running_drill()
    for _ in 0..200 { post_note(ann, id, "More") }
    expect post_note(ann, id, "More") fails e and e.message.contains("200 notes")
    post_note(bo, id, "Enough")
  })
}

// ## Unsent notes

test "an unsent note comes back in its own drill until it's discarded, and is listed after the end"
    with test_tabs {
  play(() => {
    Party { id, lee, ann, .. } = running_drill(scenario: four_checks())
    other_id = start_drill(lee, newest_scenario_id(lee), [ann])
    first = ann.open_tab("/drills/{id}")
    first.type("Your note", "Half a thought")
    wait(3s)
    first.close()

    tab = ann.open_tab("/drills/{other_id}")
    expect tab.value("Your note") == ""
    tab.visit("/drills/{id}")
    expect tab.value("Your note") == "Half a thought"
    tab.click("Discard")
    tab.reload()
    expect tab.value("Your note") == ""

    tab.type("Your note", "Too late")
    lee.send(Server.drills.stop(id))
    expect becomes_true(5s, () => tab.is_visible("The true cause"))
    expect tab.screen().ends_with("it hasn't been saved.\nYour note\nToo late\n[Discard]")
    expect texts(ann, id).is_empty()
  })
}

test "an unsent note is erased when its author signs out" with test_tabs {
  play(() => {
    Party { id, ann, .. } = running_drill(scenario: four_checks())
    tab = ann.open_tab("/drills/{id}")
    tab.type("Your note", "A secret")
    wait(3s)
    tab.click("Sign out")
    sign_in_by_form(tab, "ann", "a-password")
    tab.visit("/drills/{id}")
    wait(3s)
    expect tab.value("Your note") == "" and not tab.screen().contains("A secret")
  })
}

// ## When a note reaches someone

fn texts(viewer: TestClient, id: Str) -> List<Text> {
  viewer.send(Server.board.notes(id)).map(it => it.text)
}

test "a responder isn't sent a note from a minute that their clock hasn't reached" with test_tabs {
  play(() => {
    Party { id, lee, ann, bo, .. } = running_drill()
    run_checks(ann, id, ["Home page"])
    tab = ann.open_tab("/drills/{id}")
    run_checks(bo, id, ["Disk space"])
    post_note(bo, id, "It's full.", about: "Disk space")
    for viewer in [bo, lee] { expect texts(viewer, id) == ["It's full."] }
    wait(2s)
    expect not tab.received_text().contains("It's full.")
    expect tab.texts(css(".runners")) == ["Run by you", "Run by Bo"]
    expect tab.is_visible("1 later note, at minute 12")

    run_checks(ann, id, ["Call the vendor"])
    expect becomes_true(2s, () => tab.texts(css(".note .prose")) == ["It's full."])
    expect tab.is_visible("Run by Bo · on the board") and tab.count(css(".later")) == 0
  })
}

// Bo is at minute 12 and Ann at 3. The notes were posted in the order B, L, A.
fn three_notes() -> Party {
  party = running_drill(scenario: short_outage(), team_size: 2)
  Party { id, lee, ann, bo, .. } = party
  run_checks(bo, id, ["Disk space"])
  post_note(bo, id, "B")
  post_note(lee, id, "L")
  run_checks(ann, id, ["Feed log"])
  post_note(ann, id, "A")
  party
}

test "each responder has the notes in the order that they reached them" with test_tabs {
  play(() => {
    Party { id, lee, ann, bo, .. } = three_notes()
    tab = ann.open_tab("/drills/{id}")
    expect tab.texts(css(".note .prose")) == ["A"]
    expect tab.is_visible("2 later notes, the earliest at minute 12")
    tab.click("Wait until minute 12")
    expect tab.texts(css(".note .prose")) == ["A", "B", "L"]
    for viewer in [bo, lee] {
      other = viewer.open_tab("/drills/{id}")
      expect other.texts(css(".note .prose")) == ["B", "L", "A"]
      expect not other.screen().contains("Wait until")
    }
  })
}

test "once a drill has ended, its team can read every note in the order posted" with test_tabs {
  play(() => {
    Party { id, lee, ann, .. } = three_notes()
    lee.send(Server.drills.stop(id))
    tab = ann.open_tab("/drills/{id}")
    tab.click("Show the notes")
    expect tab.texts(css(".note .prose")) == ["B", "L", "A"]
  })
}

test "on a phone, the board's tab counts the later notes too" with test_tabs {
  play(() => {
    Party { id, ann, .. } = three_notes()
    tab = ann.open_tab("/drills/{id}")
    tab.resize(390, 800)
    tab.click("Board (1, 2 later)")
    expect not tab.overflows_horizontally(css("body"))
    tab.click("Wait until minute 12")
    expect tab.is_visible("Board (3)")
  })
}

test "a wait ends at the minute that its button showed, though the team has moved on"
    with test_tabs {
  play(() => {
    Party { id, ann, bo, .. } = three_notes()
    tab = ann.open_tab("/drills/{id}")
    tab.set_network(each(:late_request(5s), :lost_reply(1), :repeat(5s)))
    tab.click("Wait until the team's time, 12 min")
    run_checks(bo, id, ["Firewall"])
    wait(45s)
    expect tab.texts(css(".clock-row")) == ["Ann (you) 12 min", "Bo 20 min"]
    expect tab.is_visible("Wait until the team's time, 20 min")
  })
}

test "a double click waits for one note, and not for the next as well" with test_tabs {
  play(() => {
    Party { id, ann, bo, .. } = three_notes()
    run_checks(bo, id, ["Firewall"])
    post_note(bo, id, "C")
    tab = ann.open_tab("/drills/{id}")
    tab.double_click("Wait until minute 12")
    wait(2s)
    expect ann.send(Server.room.get(id)).my_clock == 12
  })
}
