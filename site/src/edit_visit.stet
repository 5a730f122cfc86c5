// Where a student changes their visit's note, or their mind about company.
import editing { Draft }
import widgets/dialog { Dialog }
import widgets/toasts
import ../../src/board { Visit }
import ../../src/visit_edits { Details }
import ./book_dialog { NoteField }
import ./slot_parts { Sentence, clock, long_day }

pub view EditVisitDialog(visit: Visit, on.close) {
  live when: Text = "{long_day(visit.slot.span.day)} at {clock(visit.slot.span)}"
  var draft = Draft.of(Details { note: visit.note, welcomes_company: visit.request is :shared(_) })

  <Dialog aria-label="Edit your visit" on.close={on.close()}>
    <hgroup>
      <h2>{visit.request.topic() else "Private visit"}</h2>
      <p><Sentence text={@when}/>" · {visit.slot.span.minutes()} min · {visit.slot.place}"</p>
    </hgroup>

    // Students share computers, so a half-written note mustn't stay on this one.
    <form
      data-never-store=""
      edits={edit @draft}
      key={visit.slot.id}
      on.submit={
        await Server.visit_edits.save(visit.course.id, visit.slot.id, visit.request.topic(), form)
        toasts.show("Your changes are saved.", kind: :success)
        await on.close()
      }
    >
      <NoteField request={visit.request} value={edit @draft.note}/>
      if visit.request is not :private {
        <label>
          <input type="checkbox" role="switch" checked={edit @draft.welcomes_company}/>
          "Company is welcome"
        </label>
      }
      <p class="muted">
        "Only {visit.course.professor} sees your note."
        if @draft.welcomes_company.value() == true {
          " Classmates in this slot will see your name."
        }
      </p>
      <footer>
        <button type="button" on.click={on.close()}>"Back"</button>
        <button class="primary">"Save"</button>
      </footer>
    </form>
  </Dialog>
}
