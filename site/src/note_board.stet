// The common board, and the form that posts to it.
import avatar { Avatar }
import drafts
import editing { Draft }
import icons { Icon }
import ../../share/scenario { Paragraph }
import ../../src/board { PostedNote }
import ../../src/drill { LaterNotes }
import ../../src/room { Room }
import ./areas { UpdateIcon }
import ./priced_buttons { WaitButton }

pub type NoteKind = general | report(check: Int)

// `kind` is what has been chosen for the next note, if anything. The menu sets it too.
pub view NoteBoard(room: Room, notes: [PostedNote], edit kind: NoteKind?) {
  var draft = Draft<Paragraph>.blank()
  var posted_count = 0
  var was_asked = false

  // Only a report can open a follow-up, so someone who has one to make mustn't skip it by accident.
  live shown_kind: NoteKind? = if @kind is none and not room.has_unreported {
    :general
  } else {
    @kind
  }

  <h2>"Board"</h2>
  <div class="card board">
    <div class="notes" role="log" aria-label="Notes" tabindex="0" follow={@posted_count}>
      if notes.is_empty() and room.later_notes is none {
        <p class="muted nothing">
          "No notes yet. Agree on who takes which checks, and report what you find."
        </p>
      }
      for note in notes { <NoteRow note={note}/> }
    </div>
    <div role="status">
      if room.later_notes is some(later) {
        <div class="row later">
          <p>{announcement(later)}</p>
          <WaitButton room={room} until={later.earliest}>
            "Wait until minute {later.earliest}"
          </WaitButton>
        </div>
      }
    </div>
    <form
      edits={edit @draft}
      key={room.id}
      on.submit={
        if @shown_kind is none {
          @was_asked = true
          Window.focus("note-kind")
          return
        }

        sent = copy @kind
        about = if sent is some(:report(check)) { some(check) } else { none }
        await Server.board.post(room.id, about, form)

        // The menu may have chosen the next note's topic while this one was on its way.
        next = if @kind == sent { none } else { copy @kind }
        form.reset()
        @kind = next
        @was_asked = false
        @posted_count += 1
      }
    >
      <div>
        <textarea
          id="note-text"
          value={edit @draft}
          aria-label="Your note"
          placeholder={
            if room.is_leader {
              "Send the team a hint, or some pressure"
            } else {
              "Tell the team, in your own words"
            }
          }
          required
        ></textarea>
      </div>
      // This keeps an unsent note on the device, and puts it back in the box. Left to itself, the
      // page only does that if it can restore every field, and the leader's switch is never
      // restored.
      <drafts.Autosave name="note"/>
      <div class="send">
        if not room.is_leader {
          <select
            id="note-kind"
            aria-label="What it reports on"
            value={option_of(@shown_kind)}
            on.change={@kind = kind_of(value)}
          >
            if room.has_unreported { <option value="">"A report, or a general note?"</option> }
            <option value="general">"A general note"</option>
            for check in room.checks if check.is_mine {
              <option value={check.number}>{check.name}</option>
            }
          </select>
        }
        <button class="primary"><Icon name={icons.send}/>"Post"</button>
      </div>
      if @was_asked and @shown_kind is none {
        <p class="alert warning" role="alert">
          "Choose whether this is a report or a general note."
        </p>
      }
    </form>
  </div>
}

table option_of(kind: NoteKind?) -> Text {
  none                 => ""
  some(:general)       => "general"
  some(:report(check)) => "{check}"
}

fn kind_of(option: Str) -> NoteKind? {
  if option == "general" { :general } else { :report(try option.to_int()) }
}

// Once a drill has ended. The story has the same notes, but in the order of their minutes.
pub view WholeBoard(notes: [PostedNote]) {
  var is_shown = false

  if notes.is_empty() { return }
  <section class="no-print">
    <header>
      <h2>"The board, as it was posted"</h2>
      <button class="small" aria-expanded={@is_shown} on.click={@is_shown = not @is_shown}>
        if @is_shown { "Hide the notes" } else { "Show the notes" }
      </button>
    </header>
    if @is_shown {
      <div class="card board">
        for note in notes { <NoteRow note={note}/> }
      </div>
    }
  </section>
}

fn announcement(later: LaterNotes) -> Text {
  if later.count == 1 { return "1 later note, at minute {later.earliest}" }
  "{later.count} later notes, the earliest at minute {later.earliest}"
}

view NoteRow(note: PostedNote) {
  if note.author is some(author) {
    <WrittenNote note={note} author={author}/>
  } else {
    <UpdateNote note={note}/>
  }
}

view UpdateNote(note: PostedNote) {
  <div class="note night update">
    <UpdateIcon/>
    <div>
      <p class="byline eyebrow">"Update · minute {note.minute}"</p>
      <p class="prose">{note.text}</p>
    </div>
  </div>
}

view WrittenNote(note: PostedNote, author: Str) {
  <div class="note" class.from-leader={note.is_from_leader}>
    <Avatar name={author}/>
    <div>
      <p class="byline">
        <strong>{author}</strong>
        if note.is_from_leader { " (leader)" }
        " · minute {note.minute}"
      </p>
      if note.about is some(topic) {
        <p class={if topic.area is some(area) { "topic area-{area.name}" } else { "topic" }}>
          {topic.name}
        </p>
      }
      <p class="prose">{note.text}</p>
    </div>
  </div>
}
