// Scenes run the real main on a simulated network, disk and clock.
import test_tabs { BrowserTab, css }
import server/scenarios { TestClient }
import ../share/scenario { Scenario, outage }
import ./account { joined, signed_in }

// Starts the server and runs a scene. Put any settings that the server needs here, as in "LIMIT=5".
pub fn play(scene: fn()) {
  settings: [Str] = [
    "ADMIN_EMAIL=admin@example.com",
    "ADMIN_PASSWORD=a-password",
    "SMTP={scenarios.mail_relay_address("smtp")}",
    "MAIL_FROM=app@example.com",
    "SITE_URL=https://app.example",
  ]

  scenarios.run(main, settings: settings, scene)
}

// ## Every screen

fn on_phone(person: TestClient, address: Str) -> BrowserTab {
  tab = person.open_tab(address)
  tab.resize(390, 800)
  tab
}

test "a title with a web address in it fits a phone" with scenarios, test_tabs {
  play(() => {
    lee = signed_in("admin")
    written = Scenario {
      ..outage(),
      title: "results.elections.county.example/2026/general is down",
    }

    id = lee.send(Server.drills.open(lee.send(Server.library.add(written))))
    expect not on_phone(lee, "/drills/{id}").overflows_horizontally(css("body"))
  })
}
