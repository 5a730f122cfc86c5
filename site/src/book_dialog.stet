// The last step of booking, where a student can add a note.
import widgets/dialog { Dialog }
import widgets/toasts
import ../../share/offers { Opening }
import ../../share/requests { Request }
import ../../src/courses { CourseCard }
import ../../src/visits
import ./slot_parts { Sentence, clock, long_day }

pub view BookDialog(
  course: CourseCard,
  offer: Opening,
  request: Request,
  edit note: Text,
  on.booked,
  on.close,
) {
  live when: Text = "{long_day(offer.slot.span.day)} at {clock(offer.slot.span)}"

  <Dialog aria-label="Book a visit" on.close={on.close()}>
    <hgroup>
      <h2>{request.topic() else "Private visit"}</h2>
      <p><Sentence text={@when}/>" · {offer.slot.span.minutes()} min · {offer.slot.place}"</p>
    </hgroup>

    // Students share computers, so a half-written note mustn't stay on this one.
    <form
      data-never-store=""
      on.submit={
        // allow(unchecked-edit): the note is new, and replaces nothing
        await Server.visits.book(course.id, offer.slot.id, request, form)
        toasts.show("You're booked for {@when}.", kind: :success)
        await on.booked()
      }
    >
      <NoteField request={request} name="note" value={edit @note}/>
      <p class="muted">
        "Only {course.professor} sees your note."
        if request is :shared(_) { " Classmates in this slot will see your name." }
      </p>
      <footer>
        <button type="button" on.click={on.close()}>"Back"</button>
        <button class="primary">
          if offer.group is none { "Book it" } else { "Join the group" }
        </button>
      </footer>
    </form>
  </Dialog>
}

pub view NoteField(request: Request, ...textarea) {
  <div>
    <label>
      if request is :private {
        "What's it about? (optional)"
      } else {
        "Where are you stuck? (optional)"
      }
      <textarea rows="3" autofocus ...></textarea>
    </label>
  </div>
}
