// The leader's switch for the findings and the cause. Their screen may be on the wall.
import test_tabs { BrowserTab, css }
import server/scenarios { becomes_true, wait }
import ../share/scenario { four_checks, unfolding }
import ./account { sign_in_by_form, signed_in }
import ./board { post_note }
import ./main { play }
import ./people { id_of }
import ./team { Party, running_drill }
import ./checks { run_checks }

with scenarios, test_tabs

const switch = "Show the findings and the cause"

fn shows_a_secret(tab: BrowserTab) -> Bool {
  written = unfolding()
  var secrets: List<Text> = ["True cause", "Key finding"]
  for check in written.checks {
    secrets.push(check.finding)
    if not check.leads.is_empty() { secrets.push(check.name) }
  }

  for update in written.updates { secrets.push(update.text) }
  screen = tab.screen()
  secrets.any(secret => screen.contains(secret))
}

fn turn_on(tab: BrowserTab) {
  tab.click(switch)
  expect tab.is_checked(switch) and shows_a_secret(tab)
}

// No secret may be drawn, even for a moment.
fn expect_off(tab: BrowserTab) {
  always(() => not shows_a_secret(tab), () => wait(2s))
  expect not tab.is_checked(switch)
}

test "the switch is off in a new tab, after a reload and after Back, but the note comes back" {
  play(() => {
    party = running_drill(scenario: unfolding(), team_size: 2)
    first = party.lee.open_tab("/drills/{party.id}")
    turn_on(first)
    first.type("Your note", "A hint")
    wait(3s)
    first.close()

    tab = party.lee.open_tab("/drills/{party.id}")
    expect_off(tab)
    expect tab.value("Your note") == "A hint"

    turn_on(tab)
    tab.reload()
    expect_off(tab)
    expect tab.value("Your note") == "A hint"

    turn_on(tab)
    tab.click("Scenarios")
    always(() => not shows_a_secret(tab), () => tab.back())
    expect_off(tab)
    expect tab.value("Your note") == "A hint"

    turn_on(tab)
    run_checks(party.ann, party.id, ["Feed log"])
    expect becomes_true(1s, () => tab.is_visible("Run by Ann"))
    expect tab.is_checked(switch) and shows_a_secret(tab)
  })
}

type Activity = nothing | typing_first | typing | posting | teammate_runs
type WayBack = reload | new_tab | second_tab | back | forward | link | back_from_another_page

// Returns the tab that then has the drill.
fn come_back(party: Party, tab: BrowserTab, way: WayBack) -> BrowserTab {
  match way {
    :reload => tab.reload()
    :new_tab | :second_tab => {
      if way is :new_tab { tab.close() }
      return party.lee.open_tab("/drills/{party.id}")
    }
    :back => {
      tab.click("Scenarios")
      always(() => not shows_a_secret(tab), () => tab.back())
    }
    :forward => {
      tab.back()
      always(() => not shows_a_secret(tab), () => tab.forward())
    }
    :link => {
      tab.click("Drills")
      always(() => not shows_a_secret(tab), () => tab.click(css("a[href='/drills/{party.id}']")))
    }
    :back_from_another_page => {
      tab.visit("/account")
      tab.back()
    }
  }

  tab
}

test "whatever the leader was doing, and however they come back, they have to ask again" {
  set_time_limit(2m)
  (activity, way) = (each(Activity.all), each(WayBack.all))
  play(() => {
    party = running_drill(scenario: unfolding(), team_size: 2)
    tab = party.lee.open_tab("/")
    tab.click(css("a[href='/drills/{party.id}']"))
    if activity is :typing_first { tab.type("Your note", "A hint") }
    turn_on(tab)
    if activity is :typing | :posting | :teammate_runs { tab.type("Your note", "A hint") }
    if activity is :posting { tab.click("Post") }
    if activity is :teammate_runs { run_checks(party.ann, party.id, ["Feed log"]) }
    wait(3s)
    expect tab.is_checked(switch)

    again = come_back(party, tab, way)
    expect_off(again)
    is_unsent = activity is :typing_first | :typing | :teammate_runs
    if way is not :second_tab {
      expect again.value("Your note") == if is_unsent { "A hint" } else { "" }
    }

    turn_on(again)
  })
}

// A browser may keep the whole page, vars and all, while another site is in its tab.
test "the switch goes off as the browser puts the page away" {
  play(() => {
    party = running_drill(scenario: unfolding(), team_size: 2)
    tab = party.lee.open_tab("/drills/{party.id}")
    turn_on(tab)
    tab.fire_event(css("body"), "pagehide")
    expect_off(tab)
  })
}

test "the switch is off for a leader who signs in again under the same screen" {
  play(() => {
    party = running_drill(scenario: unfolding(), team_size: 2)
    tab = party.lee.open_tab("/drills/{party.id}")
    turn_on(tab)
    admin = signed_in("admin")
    for is_disabled in [true, false] {
      admin.send(Server.people.set_disabled(id_of(admin, "lee"), is_disabled))
    }

    expect becomes_true(1m, () => tab.is_visible("Your session has ended."))
    wait(1s)
    sign_in_by_form(tab, "lee", "a-password")
    expect_off(tab)
  })
}

test "with the switch off the board still names a follow-up, and another tab doesn't turn it off" {
  play(() => {
    Party { id, lee, ann, .. } = running_drill(scenario: four_checks())
    run_checks(ann, id, ["Feed log", "Line 412"])
    post_note(ann, id, "A comma", about: "Line 412")
    tab = lee.open_tab("/drills/{id}")
    expect tab.texts(css(".topic")) == ["Line 412"]
      and tab.texts(css(".note .prose")) == ["A comma"]
    expect tab.texts(css(".check-name")) == ["Feed log", "Firewall", "Compare files"]
    expect four_checks().checks.all(it => not tab.screen().contains(it.finding))

    turn_on(tab)
    tab.hide()
    wait(1m)
    tab.show()
    wait(2s)
    expect tab.is_checked(switch) and tab.is_visible("It has an accent.")
  })
}
