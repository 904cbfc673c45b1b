// The first screen.
import ./layout { Shell }
import ./welcome { HowToPlay }

view HomeScreen() at "/" in Shell {
  <title>"Drills"</title>
  <h1>"Drills"</h1>
  <HowToPlay/>
}
