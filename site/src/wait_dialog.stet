// The last step of joining a day's waiting list, where a student can add a note.
import time { Date }
import widgets/dialog { Dialog }
import widgets/toasts
import ../../share/requests { Request }
import ../../src/courses { CourseCard }
import ../../src/waiting
import ./book_dialog { NoteField }
import ./slot_parts { long_day }

pub view WaitDialog(
  course: CourseCard,
  day: Date,
  request: Request,
  edit note: Text,
  on.joined,
  on.close,
) {
  <Dialog aria-label="Wait for a seat" on.close={on.close()}>
    <hgroup>
      <h2>{request.topic() else "Private visit"}</h2>
      <p>"Waiting list for {long_day(day)}"</p>
    </hgroup>

    // Students share computers, so a half-written note mustn't stay on this one.
    <form
      data-never-store=""
      on.submit={
        // allow(unchecked-edit): the note is new, and replaces nothing
        await Server.waiting.start(course.id, day, request, form)
        toasts.show("You're on the waiting list for {long_day(day)}.", kind: :success)
        await on.joined()
      }
    >
      <NoteField request={request} name="note" value={edit @note}/>
      <p class="muted">
        "Only {course.professor} sees your note, or that you're waiting."
        if request is :shared(_) {
          " If you get a seat, classmates in that slot will see your name."
        }
      </p>
      <footer>
        <button type="button" on.click={on.close()}>"Back"</button>
        <button class="primary">"Join the waiting list"</button>
      </footer>
    </form>
  </Dialog>
}
