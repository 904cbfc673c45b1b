// The leader's switch for the findings and the cause. Their screen may be on the wall.
import test_tabs { BrowserTab }
import server/scenarios { becomes_true, wait }
import ../share/scenario { unfolding }
import ./main { play }
import ./team { running_pair }

with scenarios, test_tabs

const switch = "Show the findings and the cause"

fn shows_a_secret(tab: BrowserTab) -> Bool {
  written = unfolding()
  var secrets: List<Text> = ["True cause", "Key finding"]
  for check in written.checks {
    secrets.push(check.finding)
    if not check.leads.is_empty() { secrets.push(check.name) }
  }

  for update in written.updates { secrets.push(update.text) }
  screen = tab.screen()
  secrets.any(secret => screen.contains(secret))
}

fn turn_on(tab: BrowserTab) {
  tab.click(switch)
  expect tab.is_checked(switch) and shows_a_secret(tab)
}

// No secret may be drawn, even for a moment.
fn expect_off(tab: BrowserTab) {
  always(() => not shows_a_secret(tab), () => wait(2s))
  expect not tab.is_checked(switch)
}

test "the switch is off in a new tab, after a reload and after Back, but the note comes back" {
  play(() => {
    pair = running_pair(scenario: unfolding())
    first = pair.lee.open_tab("/drills/{pair.id}")
    turn_on(first)
    first.type("Your note", "A hint")
    wait(3s)
    first.close()

    tab = pair.lee.open_tab("/drills/{pair.id}")
    expect_off(tab)
    expect tab.value("Your note") == "A hint"

    turn_on(tab)
    tab.reload()
    expect_off(tab)
    expect tab.value("Your note") == "A hint"

    turn_on(tab)
    tab.click("Scenarios")
    always(() => not shows_a_secret(tab), () => tab.back())
    expect_off(tab)
    expect tab.value("Your note") == "A hint"

    turn_on(tab)
    pair.run(pair.ann, ["Feed log"])
    expect becomes_true(1s, () => tab.is_visible("Run by Ann"))
    expect tab.is_checked(switch) and shows_a_secret(tab)
  })
}
