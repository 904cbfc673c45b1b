// Everything that was found, posted and backed, in the order of the pretend clocks.
import icons { Icon }
import ../../share/timeline { Event, Timeline }
import ./areas { AreaIcon, UpdateIcon }

pub view Story(timeline: Timeline) {
  <section>
    <h2>"Minute by minute"</h2>
    if timeline.events.is_empty() {
      <p class="muted">"Nobody ran a check or posted a note."</p>
    }
    <ol class="story">
      for i, event in timeline.events key i {
        is_new_minute = i == 0 or timeline.events[i - 1].minute != event.minute
        <li>
          <span class="minute">
            if is_new_minute { "{event.minute} min" }
          </span>
          if event.name is some(name) {
            <Happening timeline={timeline} name={name} happened={event}/>
          } else if event.deed is :posted(text) {
            <PostedUpdate text={text}/>
          }
        </li>
      }
    </ol>
  </section>
}

view PostedUpdate(text: Str) {
  <UpdateIcon/>
  <div>
    <p class="deed"><span class="eyebrow">"Update"</span></p>
    <p class="prose update">{text}</p>
  </div>
}

view Happening(timeline: Timeline, name: Str, happened: Event) {
  match happened.deed {
    :found(check) => {
      fact = timeline.facts[check]
      <AreaIcon area={fact.area}/>
      <div>
        <p class="deed">
          <strong>{name}</strong>
          " finished “{fact.name}”"
          if fact.is_key { " " <span class="badge warning">"Key finding"</span> }
        </p>
        <p class="prose muted">{fact.finding}</p>
      </div>
    }
    :waited(from) => {
      <span class="plain-icon"><Icon name={icons.hourglass}/></span>
      <p class="deed">
        <strong>{name}</strong>" waited from minute {from} to {happened.minute}"
      </p>
    }
    :posted(text) => {
      <span class="plain-icon"><Icon name={icons.message_square}/></span>
      <div>
        <p class="deed"><strong>{name}</strong>" posted"</p>
        <p class="prose quote">{text}</p>
      </div>
    }
    :backed(cause) => {
      <span class="plain-icon"><Icon name={icons.vote}/></span>
      <p class="deed"><strong>{name}</strong>" backed “{cause}”"</p>
    }
  }
}
