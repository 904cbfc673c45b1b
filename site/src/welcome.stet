// What a visitor sees: what the app is for, and the form to sign in with.
import icons { Icon }
import ./sign_in { SignInForm }

pub view Welcome() {
  <main class="welcome">
    <div class="night stack">
      <p class="eyebrow"><Icon name={icons.vote}/>"Election Night Rehearsal"</p>
      <p class="pitch">
        "The polls have closed, and the results site is wrong. What do you check first?"
      </p>
      <HowToPlay/>
    </div>
    <SignInForm/>
  </main>
}

pub view HowToPlay() {
  <ol class="steps">
    <li>
      <strong>"Divide the checks."</strong>
      "Each costs minutes on your own pretend clock. The team's time is the highest clock."
    </li>
    <li>
      <strong>"Share what you learn."</strong>
      "A finding is shown only to whoever ran the check, so report what matters on the board, where it can open a follow-up check for a teammate. A note from a later minute appears once your clock gets there."
    </li>
    <li>
      <strong>"Name the cause."</strong>
      "More than half of the team has to agree. Then you'll see who knew what, and when."
    </li>
  </ol>
}
