// The dialog in which a student writes a note, as they book, wait or edit.
import widgets/dialog { Dialog }
import ../../share/requests { Request }
import ../../share/timetable { SlotCard }
import ./slot_parts { clock, long_day, title_of }

// `details` goes under the heading, and `accept` is the label of the button that sends the form.
pub view NoteDialog(
  label: Str,
  request: Request,
  accept: Str,
  details: view(),
  children: view(),
  on.close,
  ...form,
) {
  <Dialog aria-label={label} on.close={on.close()}>
    <hgroup>
      <h2>{title_of(request)}</h2>
      <p>details()</p>
    </hgroup>

    // Students share computers, so a half-written note mustn't stay on this one.
    <form data-never-store="" ...>
      children()
      <footer>
        <button type="button" on.click={on.close()}>"Back"</button>
        <button class="primary">{accept}</button>
      </footer>
    </form>
  </Dialog>
}

pub view WhenAndWhere(slot: SlotCard) {
  "{long_day(slot.span.day)} at "
  <time>{clock(slot.span)}</time>
  " · {slot.span.minutes()} min · {slot.place}"
}

pub view NoteField(request: Request, ...textarea) {
  <div>
    <label>
      if request is :private {
        "What's it about? (optional)"
      } else {
        "Where are you stuck? (optional)"
      }
      <textarea rows="3" autofocus ...></textarea>
    </label>
  </div>
}

pub view WhoSees(professor: Str, welcomes_company: Bool, is_wait: Bool = false) {
  <p class="muted">
    if is_wait {
      "Only {professor} sees your note, or that you're waiting."
      if welcomes_company {
        " If you get a seat, classmates in that slot will see your name."
      }
    } else {
      "Only {professor} sees your note."
      if welcomes_company { " Classmates in this slot will see your name." }
    }
  </p>
}
