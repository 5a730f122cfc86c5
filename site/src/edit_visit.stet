// Where a student changes their visit's note, or their mind about company.
import editing { Draft }
import widgets/toasts
import ../../src/board { Visit }
import ../../src/visit_edits { Details }
import ./note_dialog { NoteDialog, NoteField, WhenAndWhere, WhoSees }

pub view EditVisitDialog(visit: Visit, on.close) {
  var draft = Draft.of(Details { note: visit.note, welcomes_company: visit.request is :shared(_) })

  <NoteDialog
    label="Edit your visit"
    request={visit.request}
    accept="Save"
    edits={edit @draft}
    key={visit.slot.id}
    on.close={on.close()}
    on.submit={
      await Server.visit_edits.save(visit.course.id, visit.slot.id, visit.request.topic(), form)
      toasts.show("Your changes are saved.", kind: :success)
      await on.close()
    }
  >
    view details() { <WhenAndWhere slot={visit.slot}/> }
    <NoteField request={visit.request} value={edit @draft.note}/>
    if visit.request is not :private {
      <label>
        <input type="checkbox" role="switch" checked={edit @draft.welcomes_company}/>
        "Company is welcome"
      </label>
    }
    <WhoSees
      professor={visit.course.professor}
      welcomes_company={@draft.welcomes_company.value() == true}
    />
  </NoteDialog>
}
