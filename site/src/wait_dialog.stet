// The last step of joining a day's waiting list, where a student can add a note.
import time { Date }
import widgets/toasts
import ../../share/requests { Request }
import ../../src/courses { CourseCard }
import ../../src/waiting
import ./note_dialog { NoteDialog, NoteField, WhoSees }
import ./slot_parts { long_day }

pub view WaitDialog(
  course: CourseCard,
  day: Date,
  request: Request,
  edit note: Text,
  on.joined,
  on.close,
) {
  <NoteDialog
    label="Wait for a seat"
    request={request}
    accept="Join the waiting list"
    on.close={on.close()}
    on.submit={
      // allow(unchecked-edit): the note is new, and replaces nothing
      await Server.waiting.start(course.id, day, request, form)
      toasts.show("You're on the waiting list for {long_day(day)}.", kind: :success)
      await on.joined()
    }
  >
    view details() { "Waiting list for {long_day(day)}" }
    <NoteField request={request} name="note" value={edit @note}/>
    <WhoSees professor={course.professor} welcomes_company={request is :shared(_)} is_wait={true}/>
  </NoteDialog>
}
