// A drill that's waiting for its team. It has no secrets on it, so a leader can put it on the wall.
import avatar { Avatar }
import browser { window }
import icons { Icon }
import router
import widgets/dialog
import widgets/toasts
import ../../src/drills
import ../../src/room { Room }
import ./off_button { OffButton }
import ./welcome { HowToPlay }

pub view Lobby(room: Room) {
  <div class="night banner">
    <div class="stack">
      <p class="eyebrow">"Waiting to start · led by {room.leader}"</p>
      <h1>{room.title}</h1>
      <p class="prose">{room.briefing}</p>
    </div>
    if room.code is some(code) {
      <div class="stack invitation">
        <p class="eyebrow">"Join with this code"</p>
        <p class="code">{code}</p>
        <CopyLink code={code}/>
      </div>
    }
  </div>
  <section>
    <header>
      <h2>"The team"</h2>
      if room.is_leader {
        <LeaderButtons room={room}/>
      } else {
        <p class="status warning">"Waiting for {room.leader} to start the drill"</p>
      }
    </header>
    if room.team.is_empty() {
      <p class="empty">"Nobody has joined yet. Read out the code, or send the link."</p>
    }
    <ul class="roster">
      for teammate in room.team if room.is_leader or not teammate.is_off {
        <li class.off={teammate.is_off}>
          <Avatar name={teammate.name}/>
          <span class="name">{teammate.name}</span>
          if room.is_leader { <OffButton drill_id={room.id} teammate={teammate}/> }
        </li>
      }
    </ul>
  </section>
  <section>
    <h2>"The aim: name the cause within {room.target} pretend minutes"</h2>
    <HowToPlay/>
  </section>
}

pub view CopyLink(code: Str) {
  fn copy_link() {
    if await Clipboard.write("{window.origin}/?code={code}") {
      toasts.show("Link copied", kind: :success)
    } else {
      toasts.show("The link couldn't be copied. Read out the code instead.", kind: :error)
    }
  }

  <button class="small" on.click={await copy_link()}><Icon name={icons.link}/>"Copy a link"</button>
}

view LeaderButtons(room: Room) {
  fn cancel() {
    is_sure = await dialog.confirm(
      "Cancel this drill?",
      detail: "Its code will stop working. The scenario is kept.",
      accept: "Yes, cancel it",
      decline: "Keep it",
      is_destructive: true,
    )

    if not is_sure { return }
    await Server.drills.cancel(room.id)
    router.replace("/")
  }

  <button class="ghost" on.click={await cancel()}>"Cancel drill"</button>
  <button
    class="primary"
    disabled={room.team.all(it => it.is_off)}
    on.click={await Server.drills.start(room.id)}
  >
    <Icon name={icons.play}/>
    "Start the drill"
  </button>
}
