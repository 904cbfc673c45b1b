import test_tabs { BrowserTab, css, role }
import server/scenarios { TestClient, kill, start, wait }
import ../share/scenario {
  Cause, Check, Minutes, Story, Title, Update, outage, short_outage, unfolding,
}
import ./account { joined, signed_in }
import ./drills
import ./main { play }
import ./people { invited }
import ./room
import ./team { running_drill }
import ./checks { run_checks }

with scenarios

// Returns its id.
pub fn add_scenario(leader: TestClient, written: Scenario) -> Text {
  leader.send(Server.library.add(written))
}

pub fn newest_scenario_id(leader: TestClient) -> Text {
  copy leader.send(Server.library.list())[0].id
}

test "a leader starts with no scenarios, and a responder has no library" with test_tabs {
  play(() => {
    expect signed_in("admin").open_tab("/scenarios").is_visible("You have no scenarios yet")
    ann = joined("ann")
    expect not ann.open_tab("/").is_visible("Scenarios")
    expect ann.send(Server.library.list()) fails e and e.kind is :forbidden
  })
}

fn write_causes(tab: BrowserTab, names: [Str]) {
  for i, name in names {
    tab.click("Add a cause")
    tab.type("Cause {i + 1}", name)
  }
}

test "a leader writes a scenario, saves it unfinished, and finishes it later" with test_tabs {
  play(() => {
    lee = signed_in("admin")
    tab = lee.open_tab("/scenarios")
    tab.click("Write a scenario")
    tab.type("Title", "Blank map")
    tab.type("Briefing", "The map is blank.")
    write_causes(tab, ["Expired key", "Bad deploy"])
    tab.click("Cause 2 is true")
    tab.click("Save scenario")
    expect tab.is_visible("Unfinished. Add at least one check.")

    tab.click("Edit Blank map")
    expect tab.is_checked("Cause 2 is true") and not tab.is_checked("Cause 1 is true")
    tab.click("Add a check")
    tab.type("Check 1", "Deploy log")
    tab.type("Where check 1 is", "Servers")
    tab.type("Minutes for check 1", "0")
    tab.type("Finding of check 1", "There was one at 7:58.")
    tab.click("Check 1 is key")
    tab.click("Save scenario")
    expect tab.is_visible("Enter from 1 to 240 minutes.")
    tab.type("Minutes for check 1", "7")
    expect tab.is_visible("Running all of them takes 7 min.")
    tab.click("Save scenario")
    expect tab.is_visible("1 check · target 30 min") and tab.count(css(".status")) == 0

    saved = lee.send(Server.library.one(lee.send(Server.library.list())[0].id))
    expect saved.true_cause()?.name == "Bad deploy"
    expect saved.checks.map(it => (it.area, it.minutes, it.is_key)) == [(:servers, 7, true)]
  })
}

fn choose_lead(tab: BrowserTab, check: Int, name: Str) {
  tab.type("Leads of check {check}", name)
  tab.click(role(:option, name))
}

fn chips(tab: BrowserTab, check: Int) -> List<Text> {
  tab.texts(css("[aria-label='Check {check}'] .lead-name"))
}

fn earliest(minute: Int) -> Text {
  "A large enough team could have every key finding by minute {minute}."
}

test "the editor gives the earliest minute for the key findings, and warns of a lower target"
    with test_tabs {
  play(() => {
    lee = signed_in("admin")
    id = lee.send(Server.library.add(unfolding()))
    tab = lee.open_tab("/scenarios/{id}")
    tab.type("Target, in minutes", "16")
    expect tab.is_visible(earliest(16)) and tab.count(css(".status")) == 0
    tab.type("Target, in minutes", "15")
    expect tab.texts(css(".status")) == ["No team can have them within the target of 15 min."]
    tab.click("Save scenario")
    expect tab.is_enabled("Open a drill of Outage")
    _ = lee.send(Server.drills.open(id))

    tab.click("Edit Outage")
    expect chips(tab, 5) == ["Line 412", "Compare files"]
    tab.click("Remove check 3")
    expect chips(tab, 4) == ["Line 412"] and tab.is_visible(earliest(12))

    // The minute is still given while another check is half written.
    tab.click("Add a check")
    expect tab.is_visible(earliest(12))
    tab.click("Remove check 5")
    tab.click("Check 4 is key")
    expect not tab.screen().contains("large enough team")
    tab.click("Save scenario")
    expect lee.send(Server.library.one(id)).checks.map(it => List<Int>() + it.leads)
      == [[], [], [1], [4]]
  })
}

test "the editor offers up to three other checks as leads, and names a check in a loop"
    with test_tabs {
  play(() => {
    lee = signed_in("admin")
    id = lee.send(Server.library.add(Scenario { ..unfolding(), briefing: "" }))
    tab = lee.open_tab("/scenarios/{id}")
    tab.type("Leads of check 5", "i")
    expect tab.texts(role(:option)).filter(it => it is "Firewall" | "Test import") == ["Firewall"]
    choose_lead(tab, 5, "Firewall")
    tab.type("Leads of check 5", "Feed")
    expect tab.is_visible("A check can have up to three leads.")
    tab.press("escape")

    choose_lead(tab, 2, "Test import")
    expect ["Firewall", "Test import"].any(name => {
      tab.is_visible("Break the loop of leads that “{name}” is in.")
    })

    expect not tab.screen().contains("large enough team")
    tab.click("Save scenario")
    expect lee.send(Server.library.one(id)).checks.map(it => List<Int>() + it.leads)
      == [[], [5], [], [1], [4, 3, 2]]
  })
}

test "a leader writes up to ten updates, each with a minute" with test_tabs {
  play(() => {
    lee = signed_in("admin")
    id = lee.send(Server.library.add(unfolding()))
    tab = lee.open_tab("/scenarios/{id}")
    tab.click("Remove update 2")
    tab.click("Add an update")
    tab.type("Update 3", "The radio has it.")
    tab.type("Minute of update 3", "0")
    tab.click("Save scenario")
    expect tab.is_visible("Enter from 1 to 240 minutes.")
    tab.type("Minute of update 3", "240")
    tab.click("Save scenario")
    expect lee.send(Server.library.one(id)).updates.map(it => "{it.minute} {it.text}")
      == ["12 Clerk arrives", "60 Governor calls", "240 The radio has it."]

    tab.click("Edit Outage")
    for _ in 3..10 { tab.click("Add an update") }
    expect tab.is_disabled("Add an update")
  })
}

test "Cancel throws an edit away, and Delete asks first" with test_tabs {
  play(() => {
    lee = signed_in("admin")
    tab = lee.open_tab("/scenarios/{lee.send(Server.library.add(outage()))}")
    tab.type("Title", "Oops")
    tab.click("Cancel")
    tab.click("Edit Outage")
    expect tab.value("Title") == "Outage"

    tab.visit("/scenarios")
    tab.click("Delete Outage")
    tab.click("Delete")
    expect tab.is_visible("You have no scenarios yet")
  })
}

test "a new scenario is still there after a reload, and gone after Cancel" with test_tabs {
  play(() => {
    tab = signed_in("admin").open_tab("/scenarios/new")
    tab.type("Title", "Blank map")
    wait(3s)
    tab.reload()
    expect tab.value("Title") == "Blank map"
    tab.click("Cancel")
    tab.click("Write a scenario")
    expect tab.value("Title") == ""
  })
}

test "unsaved writing can still be read after its scenario is deleted elsewhere" with test_tabs {
  play(() => {
    lee = signed_in("admin")
    tab = lee.open_tab("/scenarios/{lee.send(Server.library.add(outage()))}")
    tab.type("Finding of check 1", "The logs take up all of it.")
    lee.send(Server.library.delete(Seen.of(lee.send(Server.library.list())[0])))
    wait(3s)
    tab.reload()
    expect tab.screen().contains("The logs take up all of it.")
  })
}

test "an edit or a delete from a screen that's out of date is refused" {
  play(() => {
    lee = signed_in("admin")
    id = lee.send(Server.library.add(outage()))
    seen = copy lee.send(Server.library.list())[0]
    renaming = Edit.of(outage(), Scenario { ..outage(), title: "Renamed" })
    _ = lee.send(Server.library.update(id, renaming))

    stale = Edit.of(outage(), Scenario { ..outage(), target: 5 })
    expect lee.send(Server.library.update(id, stale)) fails e and e.code == "changed_elsewhere"
    expect lee.send(Server.library.delete(Seen.of(seen))) fails e and e.code == "changed_elsewhere"
  })
}

test "a delete is refused if a finding has been rewritten since the scenario was shown" {
  play(() => {
    lee = signed_in("admin")
    id = lee.send(Server.library.add(outage()))
    deleting = Server.library.delete(Seen.of(lee.send(Server.library.list())[0]))
    var rewritten = outage()
    rewritten.checks[0].finding = "The logs take up all of it."
    _ = lee.send(Server.library.update(id, Edit.of(outage(), rewritten)))
    expect lee.send(deleting) fails e and e.code == "changed_elsewhere"
    expect lee.send(Server.library.one(id)) == rewritten
  })
}

test "two causes, or two checks, with one id are refused, in a new scenario or an edit" {
  var twinned = outage()
  if each(true, false) {
    (twinned.causes[0].id, twinned.causes[2].id, twinned.true_cause_id) = (1, 1, 1)
  } else {
    (twinned.checks[1].id, twinned.checks[3].id) = (0, 0)
  }

  play(() => {
    lee = signed_in("admin")
    id = lee.send(Server.library.add(outage()))
    expect lee.send(Server.library.add(twinned)) fails e and e.kind is :invalid
    expect lee.send(Server.library.update(id, Edit.of(outage(), twinned))) fails e
      and e.kind is :invalid
    expect lee.send(Server.library.list()).map(it => it.id) == [id]
    expect lee.send(Server.library.one(id)) == outage()
  })
}

// Sends a scenario with `good` replaced in its JSON, as a caller who has no types could.
fn expect_refusal(good: Str, bad: Str, message: Str) {
  play(() => {
    lee = signed_in("admin")
    id = lee.send(Server.library.add(unfolding()))
    saved = json.encode(unfolding())
    written = saved.replace(good, bad)
    for reply in [
      lee.post("/_calls/library/add", `{"written":` + written + "}"),
      lee.post(
        "/_calls/library/update",
        `{"id":"` + id + `","change":{"was":` + saved + `,"now":` + written + "}}",
      ),
    ] {
      expect reply.status() == 400 and reply.contains(message)
    }

    expect lee.send(Server.library.list()).map(it => it.id) == [id]
    expect lee.send(Server.library.one(id)) == unfolding()
  })
}

test "a lead that's unknown, the check itself or repeated is refused" {
  expect_refusal("[4,3]", each("[4,9]", "[4,5]", "[4,3,4]"), "Each lead has to be another check")
}

test "a fourth lead is refused" {
  expect_refusal("[4,3]", "[4,3,2,1]", "Choose up to three leads.")
}

test "an update that's outside minutes 1 to 240, blank, too long or repeats an id is refused" {
  cases: [(Text, Text, Text)] = [
    (`"minute":60`, `"minute":0`, "Enter from 1 to 240 minutes."),
    (`"minute":60`, `"minute":241`, "Enter from 1 to 240 minutes."),
    ("Governor calls", " ", "up to 1,000 characters"),
    ("Governor calls", "é".repeat(1_001), "up to 1,000 characters"),
    (`"id":9,"minute"`, `"id":8,"minute"`, "have the same id"),
  ]

  (good, bad, message) = cases[each(0..5)]
  expect_refusal(good, bad, message)
}

test "an eleventh update is refused" {
  more = List.filled_by(8, i => `{"minute":9,"text":"More","id":` + "{20 + i}},")
  expect_refusal(`"updates":[`, `"updates":[` + more.join(""), "List up to 10 updates.")
}

test "a finding of 1,000 characters is saved, and one more is refused" with test_tabs {
  longest = "é".repeat(1_000)
  play(() => {
    lee = invited("Lee", :leader).0
    id = add_scenario(lee, Scenario { ..outage(), checks: outage().checks[..1] })
    tab = lee.open_tab("/scenarios/{id}")
    tab.type("Finding of check 1", longest)
    tab.click("Save scenario")
    expect lee.send(Server.library.one(id)).checks[0].finding == longest

    tab.click("Edit Outage")
    tab.type("Finding of check 1", "{longest}é")
    tab.click("Save scenario")
    expect tab.is_visible("Keep this to 1,000 characters.")
    expect lee.send(Server.library.one(id)).checks[0].finding == longest
  })
}

test "a finding of 1,001 characters is refused by the server" {
  expect_refusal("It has an accent.", "é".repeat(1_001), "Keep this to 1,000 characters.")
}

test "leads that loop can be saved, but no drill can be opened from them" {
  var looped = unfolding()
  looped.checks[0].leads = [5]
  play(() => {
    lee = signed_in("admin")
    id = lee.send(Server.library.add(looped))
    expect lee.send(Server.library.one(id)) == looped
    expect lee.send(Server.drills.open(id)) fails e
      and e.message.starts_with("That scenario isn't finished. Break the loop of leads")
  })
}

type Rewrite =
  | title(Title)
  | briefing(Story)
  | target(Minutes)
  | cause(Cause)
  | true_cause(Int?)
  | explanation(Story)
  | check(Check)
  | update(Update)

test "what a delete compares is the same just when the whole scenario is" (rewrite: Rewrite) {
  var edited = outage()
  match rewrite {
    :title(title) => edited.title = title
    :briefing(briefing) => edited.briefing = briefing
    :target(target) => edited.target = target
    :cause(cause) => edited.causes[1] = cause
    :true_cause(id) => edited.true_cause_id = id
    :explanation(explanation) => edited.explanation = explanation
    :check(check) => edited.checks[1] = check
    :update(update) => edited.updates = [update]
  }

  expect (Listed("1", edited) == Listed("1", outage())) == (edited == outage())
}

test "not even an admin can see or change another leader's scenario" {
  play(() => {
    (lee, admin) = (invited("lee", :leader).0, signed_in("admin"))
    id = lee.send(Server.library.add(outage()))
    seen = Seen.of(lee.send(Server.library.list())[0])
    expect admin.send(Server.library.list()).is_empty()
    expect admin.send(Server.library.one(id)) fails e and e.kind is :not_found
    expect admin.send(Server.library.delete(seen)) fails e and e.kind is :not_found
    expect admin.send(Server.library.update(id, Edit.of(outage(), outage()))) fails e
      and e.kind is :not_found
  })
}

test "the samples are added once" with test_tabs {
  play(() => {
    tab = signed_in("admin").open_tab("/scenarios")
    tab.click("Add the samples")
    tab.click("Add any missing samples")
    expect tab.texts(css(".tiles h2"))
      == ["The totals are frozen", "The votes go backward", "Half the county can't get in"]
  })
}

// ## Findings that are still to be written

fn to_run_it(steps: Str) -> Text { "You can save it unfinished. To run it: {steps}" }

test "a scenario is saved with findings still to write, and is only run once they're written"
    with test_tabs {
  play(() => {
    lee = signed_in("admin")
    tab = lee.open_tab("/scenarios/new")
    tab.type("Title", "Frozen")
    tab.type("Briefing", "It has stopped.")
    write_causes(tab, ["Attack", "Typo"])
    tab.click("Cause 2 is true")
    for i, name in ["Feed log", "Firewall", "Compare files"] {
      tab.click("Add a check")
      tab.type("Check {i + 1}", name)
    }

    tab.type("Finding of check 1", "A line was refused.")
    tab.click("Save scenario")
    expect lee.send(Server.library.list()).size == 1

    kill()
    start([])
    id = copy lee.send(Server.library.list())[0].id
    expect lee.send(Server.library.one(id)).checks.map(it => Text(it.finding))
      == ["A line was refused.", "", ""]
    expect lee.send(Server.drills.open(id)) fails e
      and e.message == "That scenario isn't finished. Write the finding for “Firewall”."

    phone = lee.open_tab("/scenarios/{id}", browser: "phone")
    expect phone.is_visible(to_run_it("Write the finding for “Firewall”."))
    phone.type("Finding of check 2", "It's quiet.")
    phone.type("Finding of check 3", "   ")
    phone.click("Save scenario")
    expect phone.is_disabled("Open a drill of Frozen")
    expect lee.send(Server.drills.open(id)) fails e and e.message.ends_with("“Compare files”.")

    phone.click("Edit Frozen")
    expect phone.is_visible(to_run_it("Write the finding for “Compare files”."))
    phone.type("Finding of check 3", "A write-in is new.")
    phone.click("Save scenario")
    phone.click("Open a drill of Frozen")
    expect phone.is_visible("Start the drill")
  })
}

test "emptying a finding leaves an open drill as it was, and a check still needs its name"
    with test_tabs {
  play(() => {
    party = running_drill(scenario: short_outage(), team_size: 2)
    tab = party.lee.open_tab("/scenarios")
    tab.click("Edit Outage")
    for field in ["Finding of check 1", "Briefing"] { tab.type(field, "") }
    expect tab.texts(css(".status"))
      == [to_run_it("Write the briefing. Write the finding for “Feed log”.")]
    tab.type("Check 2", "")
    tab.click("Save scenario")
    expect tab.count(css(".field-error")) == 1
    expect party.lee.send(Server.library.list())[0].todo.is_empty()

    tab.type("Check 2", "Firewall")
    tab.click("Save scenario")
    expect party.lee.send(Server.library.list())[0].todo.size == 2
    run_checks(party.ann, party.id, ["Feed log"])
    expect party.ann.send(Server.room.get(party.id)).checks[0].finding == "A write failed."
  })
}
