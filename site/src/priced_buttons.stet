// The buttons that cost minutes, and what they ask before they spend them.
import icons { Icon }
import widgets/dialog
import ../../src/checks
import ../../src/room { MenuCheck, Room }
import ./presses

pub view RunButton(drill_id: Str, check: MenuCheck, on.ran) {
  <PricedButton
    drill_id={drill_id}
    purchase={:run(check)}
    aria-label="Run {check.name}, {check.minutes} min"
    on.spent={await on.ran()}
  >
    "Run · {check.minutes} min"
  </PricedButton>
}

pub view WaitButton(room: Room, until: Int, children: view()) {
  clock = room.my_clock else panic("only a responder is offered a wait")

  <PricedButton drill_id={room.id} purchase={:wait(clock, until)}>
    <Icon name={icons.hourglass}/>
    children()
  </PricedButton>
}

// What minutes can be spent on.
type Purchase = run(MenuCheck) | wait(from: Int, until: Int)

// Spends minutes, after asking if there's a reason to. A press keeps the purchase that it began
// with, though the button may move on to another while the question is open.
view PricedButton(drill_id: Str, purchase: Purchase, on.spent, children: view(), ...button) {
  // A click only comes at the end of a press, and it's the beginning that may be too soon.
  var went_down: MonotonicTime? = none

  fn press() {
    began = @went_down.take() else Clock.monotonic()
    if question_before(purchase, presses.is_too_soon(began)) is some(asked) {
      is_sure = await dialog.confirm(asked.title, detail: asked.detail, accept: asked.accept)
      if not is_sure { return }
    }

    match purchase {
      :run(check) => await Server.checks.run(drill_id, check.number)
      :wait(_, until) => await Server.checks.wait(drill_id, until)
    }

    await on.spent()
  }

  <button
    class="small"
    on.pointerdown={@went_down = Clock.monotonic()}
    on.keydown={@went_down = Clock.monotonic()}
    on.click={await press()}
    ...
  >
    children()
  </button>
}

data Question { title: Text, detail: Text, accept: Text }

// A press gets at most one question, so the warning of a repeat takes the other's place.
fn question_before(purchase: Purchase, is_too_soon: Bool) -> Question? {
  if purchase is :run(check) and not check.others.is_empty() {
    return repeat_warning(check, names_it: is_too_soon)
  }

  if is_too_soon { too_soon_question(purchase) } else { none }
}

fn repeat_warning(check: MenuCheck, names_it: Bool) -> Question {
  what = if names_it { "“{check.name}”" } else { "it" }
  Question {
    title: "This has already been run by {check.others.join(", ")}",
    detail: "Asking on the board is free. Seeing {what} for yourself costs you {check.minutes} min.",
    accept: "Run it anyway",
  }
}

fn too_soon_question(purchase: Purchase) -> Question {
  reason = "The screen changed just as you pressed."
  match purchase {
    :run(check) => Question {
      title: "Run “{check.name}”?",
      detail: "{reason} This check costs you {check.minutes} min.",
      accept: "Run it",
    }
    :wait(from, until) => Question {
      title: "Wait until minute {until}?",
      detail: "{reason} This wait costs you {until - from} min.",
      accept: "Wait",
    }
  }
}
