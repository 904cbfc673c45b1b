// Scenes run the real main on a simulated network, disk and clock.
import test_tabs { BrowserTab, css }
import server/scenarios { TestClient }
import ../share/scenario { Scenario, Update, outage }
import ./account { joined, rename_to, signed_in }
import ./board { post_note }
import ./causes { back_cause }
import ./checks { check_number, run_checks }
import ./lessons
import ./requests
import ./team { open_drill, start_drill, teammate_id }
import ./library { add_scenario }

// Starts the server and runs a scene. Put any settings that the server needs here, as in "LIMIT=5".
pub fn play(scene: fn()) {
  settings: [Str] = [
    "ADMIN_EMAIL=admin@example.com",
    "ADMIN_PASSWORD=a-password",
    "SMTP={scenarios.mail_relay_address("smtp")}",
    "MAIL_FROM=app@example.com",
    "SITE_URL=https://app.example",
  ]

  scenarios.run(main, settings: settings, scene)
}

// ## Every screen

fn on_phone(person: TestClient, address: Str) -> BrowserTab {
  tab = person.open_tab(address)
  tab.resize(390, 800)
  tab
}

test "a title with a web address in it fits a phone" with scenarios, test_tabs {
  play(() => {
    lee = signed_in("admin")
    written = Scenario {
      ..outage(),
      title: "results.elections.county.example/2026/general is down",
    }

    id = open_drill(lee, add_scenario(lee, written), [])
    expect not on_phone(lee, "/drills/{id}").overflows_horizontally(css("body"))
  })
}

fn word(length: Size) -> Text { "W".repeat(length) }

fn wordy_scenario() -> Scenario {
  var wordy = Scenario { ..outage(), title: word(120), briefing: word(200), explanation: word(200) }
  for edit cause in wordy.causes { cause.name = "{cause.id}{word(119)}" }
  for edit check in wordy.checks {
    (check.name, check.finding) = ("{check.id}{word(119)}", word(200))
  }

  wordy.checks[0].leads = [4]
  wordy.checks[1].leads = [1, 3, 4]
  wordy.updates = [
    Update { id: 1, minute: 1, text: word(200) },
    Update { id: 2, minute: 240, text: word(200) },
  ]
  wordy
}

// The name of the check there that leads to a follow-up by itself.
fn wordy_lead() -> Text { "4{word(119)}" }

fn expect_screens_to_fit(person: TestClient, addresses: [Text]) {
  for address in addresses {
    tab = person.open_tab(address)
    for width in [390, 820, 1280] {
      tab.resize(width, 800)
      expect (address, width, tab.overflows_horizontally(css("body"))) == (address, width, false)
    }

    tab.close()
  }
}

test "no text that people write makes a screen too wide" with scenarios, test_tabs {
  set_time_limit(2m)
  play(() => {
    (lee, ann) = (signed_in("admin"), joined("Ann"))
    rename_to(lee, word(100))
    rename_to(ann, "M{word(99)}")
    scenario_id = add_scenario(lee, wordy_scenario())
    id = open_drill(lee, scenario_id, [ann])
    expect_screens_to_fit(lee, [
      "/",
      "/scenarios",
      "/scenarios/{scenario_id}",
      "/people",
      "/account",
    ])
    for person in [lee, ann] { expect_screens_to_fit(person, ["/drills/{id}"]) }

    lee.send(Server.drills.start(id))
    run_checks(ann, id, [wordy_lead()])
    post_note(ann, id, word(200), about: wordy_lead())
    back_cause(ann, id, 1)
    for person in [lee, ann] { expect_screens_to_fit(person, ["/drills/{id}"]) }
    leading = on_phone(lee, "/drills/{id}")
    leading.click("Show the findings and the cause")
    expect not leading.overflows_horizontally(css("body"))

    ann.send(Server.causes.name(id, 1))
    ann.send(Server.lessons.add(id, word(200)))
    expect_screens_to_fit(ann, ["/", "/drills/{id}"])
  })
}

test "no request, or list of teammates to ask, makes a screen too wide" with scenarios, test_tabs {
  play(() => {
    (lee, ann, bo) = (signed_in("admin"), joined("Ann"), joined("Bo"))
    rename_to(ann, "A{word(99)}")
    rename_to(bo, "B{word(99)}")
    id = start_drill(lee, add_scenario(lee, wordy_scenario()), [ann, bo])
    run_checks(ann, id, [wordy_lead()])
    lead = check_number(lee, id, wordy_lead())
    ann.send(Server.requests.ask(id, lead, teammate_id(lee, id, "B{word(99)}")))
    for person in [lee, ann, bo] { expect_screens_to_fit(person, ["/drills/{id}"]) }

    tab = on_phone(bo, "/drills/{id}")
    expect tab.count(css(".request")) == 1
    tab.click("Ask a teammate to run {wordy_lead()}")
    for part in [css("body"), css(".request"), css("[role=menu]"), css("[role=menuitem]")] {
      expect not tab.overflows_horizontally(part)
    }
  })
}
