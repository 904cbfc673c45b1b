// The notes that a team posts for each other.
import calls
import server/backend { Tx, User }
import ../share/scenario { Area, Paragraph, Update }
import ./access
import ./drill { Drill, Note }
import ./seat { team_time }
import ./state { State }

// This is for each person, so that nobody can fill the board and silence the rest.
const max_notes = 200

// A report on a follow-up that's hidden from its reader gives only the name.
pub data Topic { name: Text, area: Area? }

// An update has no author.
pub data PostedNote {
  key id: Text,
  author: Text?,
  is_from_leader: Bool,
  minute: Int,
  text: Text,
  about: Topic?,
}

// The notes that this person may read, in their board's order.
export query notes(user: User, db: State, id: Text) -> List<PostedNote> {
  claim succeeds == access.belongs(db, user.id, id)
  claim if succeeds {
    every shown in result {
      db.notes.row((id, shown.id)) is some(saved)
        and saved.text == shown.text
        and saved.minute == shown.minute
        and match saved.author_id {
          some(author_id) => shown.author == db.name_in(id, author_id)
            and shown.is_from_leader == access.is_leader_of(db, author_id, id)
          none => shown.author is none and not shown.is_from_leader
        }
        and match saved.about {
          some(check) => shown.about is some(about)
            and db.drills.row(id)?.setup.menu.get(check)?.name == about.name
            and (about.area is not none) == access.is_on_menu(db, user.id, id, check)
          none => shown.about is none
        }
    }
  }

  // Until the end, no responder is shown a note from a minute later than their clock.
  claim if succeeds and not access.is_told_everything(db, user.id, id) {
    db.seats.row((id, user.id)) is some(own)
      and every shown in result { shown.minute <= own.clock() }
  }

  // Nothing else is held back.
  claim if succeeds and access.is_told_everything(db, user.id, id) {
    result.size == db.notes.count_in(:under(id))
  }

  claim if succeeds {
    every note_id: Text {
      if db.notes.row((id, note_id)) is some(saved)
          and access.may_read_note(db, user.id, id, saved) {
        any shown in result { shown.id == note_id }
      }
    }
  }

  found = access.drill(db, user.id, id)
  menu = access.menu(db, user.id, id)
  access.board(db, user.id, id).notes.map(((key, note)) => PostedNote {
    id: key.1,
    author: note.author_id.map(author_id => db.name_in(id, author_id)),
    is_from_leader: note.author_id == found.leader_id,
    minute: note.minute,
    text: note.text,
    about: note.about.map(check => topic(found, check, menu)),
  })
}

fn topic(found: Drill, check: Int, menu: [Int]) -> Topic {
  item = found.setup.menu[check]
  Topic { name: item.name, area: if menu.has(check) { item.area } else { none } }
}

// `about` is the check whose finding the note reports, if any. A leader's note is news from the
// outside world, so it's stamped with the team's time.
export mutation post(edit db: State, edit tx: Tx, id: Text, about: Int?, text: Paragraph) {
  // The note is saved as it was written, with its author's clock, or the team's time for a leader.
  claim if succeeds {
    any (key, note) in db.notes.entries() {
      key.0 == id
        and (old db).notes.row(key) is none
        and note.author_id == tx.user_id
        and note.text == text
        and note.about == about
        and if access.is_leader_of(db, tx.user_id, id) {
          db.is_team_time(id, note.minute)
        } else {
          db.seats.row((id, tx.user_id))?.clock() == note.minute
        }
    }
  }

  is_leader = access.running_drill(db, tx.user_id, id).leader_id == tx.user_id
  own_seat = if is_leader { none } else { some(access.own_seat(db, tx.user_id, id)) }
  if about is some(check) and own_seat?.has_run(check) != true {
    fail calls.invalid("You can only report on a check that you've run.")
  }

  if db.board(id).count(note => note.author_id == tx.user_id) >= max_notes {
    fail calls.invalid("You've posted {max_notes} notes, which is the limit for one drill.")
  }

  minute = own_seat?.clock() else team_time(db.team(id))
  note_id = tx.new_id()
  db.notes.insert((id, note_id), Note { author_id: tx.user_id, minute, text, about })
}

// Posts those of `due` that aren't on the board yet, in order.
pub fn post_updates(edit db: State, edit tx: Tx, id: Str, due: [Update]) {
  claim identical(db, State { ..old db, notes: db.notes })
  claim every update in due { db.is_posted(id, update.id) }
  claim adds_only_updates(old db, db, id, due)

  fresh = db.unposted(id, due)
  for done, update in fresh {
    invariant every earlier in fresh[..done] { db.is_posted(id, earlier.id) }
    invariant adds_only_updates(old db, db, id, fresh[..done])

    if fresh[..done].any(it => it.id == update.id) { panic("no two updates have one id") }
    note_id = tx.new_id()
    db.notes.insert((id, note_id), Note.of_update(update))
  }
}

// No note is changed, and each new one is one of `updates` that no other note on this board is.
spec fn adds_only_updates(before: State, after: State, id: Str, updates: [Update]) -> Bool {
  every key: (Text, Text) {
    if before.notes.row(key) is none and after.notes.row(key) is some(added) {
      key.0 == id
        and (any update in updates { added == Note.of_update(update) })
        and every other: (Text, Text) {
          if other != key and other.0 == id and after.notes.row(other) is some(note) {
            note.update_id != added.update_id
          }
        }
    } else {
      after.notes.row(key) == before.notes.row(key)
    }
  }
}
