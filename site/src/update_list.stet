// Updates that haven't been posted, for the leader and the debrief.
import ../../share/scenario { Update }

pub view UpdateList(updates: [Update]) {
  <ul class="card updates">
    for update in updates {
      <li>
        <p class="minute">"Minute {update.minute}"</p>
        <p class="prose">{update.text}</p>
      </li>
    }
  </ul>
}
