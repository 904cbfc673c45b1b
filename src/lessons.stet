// What a team decides to do differently, which it writes down during the debrief.
import calls
import server/backend { Tx, User }
import ../share/scenario { Paragraph }
import ./access
import ./drill { Lesson }
import ./state { State }

const max_lessons = 100

pub data ListedLesson { key id: Text, author: Text, text: Text, may_remove: Bool }

export query list(user: User, db: State, id: Text) -> List<ListedLesson> {
  claim succeeds == (access.belongs(db, user.id, id) and access.has_ended(db, id))
  claim if succeeds {
    result.size == db.lessons.count_in(:under(id)) and every shown in result {
      db.lessons.row((id, shown.id)) is some(saved) and saved.text == shown.text
    }
  }

  (ended, _) = access.ended_drill(db, user.id, id)
  db.lessons.all().under(id).to_list().map(((key, lesson)) => ListedLesson {
    id: key.1,
    author: db.name_in(id, lesson.author_id),
    text: lesson.text,
    may_remove: access.may_remove_lesson(user.id, ended, lesson),
  })
}

export mutation add(edit db: State, edit tx: Tx, id: Text, text: Paragraph) {
  _ = access.ended_drill(db, tx.user_id, id)
  if db.lessons.count_under(id) >= max_lessons {
    fail calls.invalid("There are {max_lessons} lessons already. Remove one to add another.")
  }

  lesson_id = tx.new_id()
  db.lessons.insert((id, lesson_id), Lesson { author_id: tx.user_id, text })
}

// A lesson is never edited, so its id is enough to say what the person saw.
export mutation remove(edit db: State, edit tx: Tx, id: Text, lesson_id: Text) {
  (ended, _) = access.ended_drill(db, tx.user_id, id)
  lesson = db.lessons.get((id, lesson_id)) else return
  if not access.may_remove_lesson(tx.user_id, ended, lesson) {
    fail calls.forbidden("Only its author or the drill's leader can remove a lesson.")
  }

  db.lessons.remove((id, lesson_id))
}
