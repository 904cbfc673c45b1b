// What the team will do differently on the real night.
import icons { Icon }
import widgets/dialog
import ../../src/lessons { ListedLesson }

pub view LessonList(drill_id: Str) {
  live listed = Server.lessons.list(drill_id)

  <section>
    <hgroup>
      <h2>"Lessons for the real night"</h2>
      <p>"What would have got you there sooner? Anyone who was in the drill can add to this."</p>
    </hgroup>
    if @listed is some(all) and not all.is_empty() {
      <ul class="list" tabindex="-1">
        for lesson in all { <LessonRow drill_id={drill_id} lesson={lesson}/> }
      </ul>
    }
    <form
      class="row no-print"
      on.submit={
        await Server.lessons.add(drill_id, form)
        form.reset()
      }
    >
      <div>
        <input name="text" aria-label="A lesson" placeholder="Next time, we will…" required/>
      </div>
      <button class="primary">"Add the lesson"</button>
    </form>
  </section>
}

view LessonRow(drill_id: Str, lesson: ListedLesson) {
  fn remove() {
    is_sure = await dialog.confirm(
      "Remove this lesson?",
      detail: lesson.text,
      accept: "Remove",
      is_destructive: true,
    )
    if is_sure { await Server.lessons.remove(drill_id, lesson.id) }
  }

  <li>
    <div><span class="prose lesson">{lesson.text}</span><small>{lesson.author}</small></div>
    if lesson.may_remove {
      <button
        class="ghost icon no-print"
        aria-label="Remove {lesson.text}"
        on.click={await remove()}
      >
        <Icon name={icons.trash_2}/>
      </button>
    }
  </li>
}
