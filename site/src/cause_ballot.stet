// The possible causes, who backs each, and the button that names one.
import icons { Icon }
import widgets/dialog
import ../../src/causes
import ../../src/room { BallotCause, Room }

pub view CauseBallot(room: Room) {
  <h2>"What's the cause?"</h2>
  <div class="ballot" role="group" aria-label="Possible causes">
    for cause in room.causes { <Choice room={room} cause={cause}/> }
  </div>
  if room.causes.first_where(it => it.has_majority) is some(agreed) {
    if room.is_leader {
      <p class="muted">"The team has agreed, and any of them can now name it."</p>
    } else {
      <NameButton drill_id={room.id} cause={agreed} key={agreed.number}/>
    }
  } else {
    <p class="muted">
      "A cause can be named once it has {room.backers_needed.with_noun("backer", "backers")}."
    </p>
  }
}

view Choice(room: Room, cause: BallotCause) {
  <button
    class="plain choice"
    aria-label="Back {cause.name}"
    aria-pressed={cause.is_mine}
    disabled={room.is_leader}
    on.click={await Server.causes.back(room.id, cause.number)}
  >
    <span class="oval"></span>
    <span>
      {cause.name}
      if not cause.backers.is_empty() {
        <small class="backers">{cause.backers.join(", ")}</small>
      }
    </span>
  </button>
}

view NameButton(drill_id: Str, cause: BallotCause) {
  fn name_it() {
    is_sure = await dialog.confirm(
      "Name “{cause.name}” as the cause?",
      detail: "The team has one attempt. This ends the drill for everyone.",
      accept: "Name it",
      decline: "Not yet",
    )

    if is_sure { await Server.causes.name(drill_id, cause.number) }
  }

  <button class="primary" on.click={await name_it()}>
    <Icon name={icons.flag}/>"Name the cause"
  </button>
}
