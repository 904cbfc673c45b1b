// The page. Each screen is a view with an address. To add one, write it in a file of its own and
// import that file here.
import calls { CallError }
import site
import widgets/dialog
import ../../src/checks
import ./layout { Layout }
import ./account_screen
import ./drill_screen
import ./home_screen
import ./library_screen
import ./people_screen
import ./presses
import ./reset_screens
import ./scenario_screens
import ./welcome { Welcome }

// A half-written scenario has findings in it, so it mustn't stay behind on a shared computer.
const config = site.Config { erase_unsent_at_sign_out: true }

// Nothing spends minutes unless its press came after the screen had settled, or the person said
// yes.
claim before Server.checks.run(_, _) {
  presses.is_too_soon returned false or dialog.confirm returned true
}

claim before Server.checks.wait(_, _) {
  presses.is_too_soon returned false or dialog.confirm returned true
}

// This takes a screen's place if there's no such address, or if a query that the screen awaits is
// refused.
view ErrorPage(error: CallError) at else in Layout {
  <presses.WatchErrorPage/>

  // If a session has just ended, the layout is already offering a sign-in.
  if error.kind is :signed_out and not Server.session_ended {
    <Welcome/>
  } else {
    <main class="flow narrow">
      <h1>{error.message}</h1>
      <a href="/">"Go to your drills"</a>
    </main>
  }
}
