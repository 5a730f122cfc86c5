// The last step of booking, where a student can add a note.
import widgets/toasts
import ../../share/offers { Opening }
import ../../share/requests { Request }
import ../../src/courses { CourseCard }
import ../../src/visits
import ./note_dialog { NoteDialog, NoteField, WhenAndWhere, WhoSees }
import ./slot_parts { clock, long_day }

pub view BookDialog(
  course: CourseCard,
  offer: Opening,
  request: Request,
  edit note: Text,
  on.booked,
  on.close,
) {
  live when: Text = "{long_day(offer.slot.span.day)} at {clock(offer.slot.span)}"

  <NoteDialog
    label="Book a visit"
    request={request}
    accept={if offer.group is none { "Book it" } else { "Join the group" }}
    on.close={on.close()}
    on.submit={
      // allow(unchecked-edit): the note is new, and replaces nothing
      await Server.visits.book(course.id, offer.slot.id, request, form)
      toasts.show("You're booked for {@when}.", kind: :success)
      await on.booked()
    }
  >
    view details() { <WhenAndWhere slot={offer.slot}/> }
    <NoteField request={request} name="note" value={edit @note}/>
    <WhoSees professor={course.professor} welcomes_company={request is :shared(_)}/>
  </NoteDialog>
}
