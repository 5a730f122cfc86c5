// A professor's list of students, and the code that lets more in.
import browser
import icons { Icon }
import extra/data_table { DataTable }
import widgets/dialog
import widgets/toasts
import ../../src/roster { RosterRow }
import ./teaching_layout { Teaching }

view RosterScreen(id: Text) at "/teaching/{id}/students" in Teaching {
  live class_list = await Server.roster.list(id)
  live columns = [
    data_table.column("name", "Name"), data_table.column("email", "Email"),
    data_table.actions_column("Actions"),
  ]
  live table = data_table.table(@class_list.students, row => row.id, @columns, default_sort: "name")

  <CodeCard course_id={id} code={@class_list.code}/>
  <DataTable table={@table} label="Students" empty="Nobody has joined yet.">
    view cell(student, field) {
      if field == "actions" {
        <RemoveButton course_id={id} student={student}/>
      } else {
        {@table.cell_text(student, field)}
      }
    }
  </DataTable>
}

view RemoveButton(course_id: Str, student: RosterRow) {
  action remove() {
    skip if running

    detail = "Their upcoming visits will be canceled. To keep them from joining again, replace the code too."
    if await dialog.confirm(
      "Remove {student.name}?",
      detail: detail,
      accept: "Remove from the course",
      is_destructive: true,
    ) {
      await Server.roster.remove(course_id, student.id)
    }
  }

  <button class="ghost icon small" aria-label="Remove {student.email}" on.click={remove()}>
    <Icon name={icons.user_minus}/>
  </button>
}

fn in_fours(code: Str) -> Text {
  code.bytes.chunks(4).map(part => part.utf8_lossy()).join(" ")
}

view CodeCard(course_id: Str, code: Str) {
  action copy_link() {
    skip if running

    link: Text = "{window.location.origin}/join/{code}"
    if await Clipboard.write(link) {
      toasts.show("The link is copied.", kind: :success)
    } else {
      toasts.show("This browser wouldn't copy it. The link is {link}", duration: 0s)
    }
  }

  action replace_code() {
    skip if running

    detail = "The old code and link will stop working. Students who have joined stay in."
    if await dialog.confirm("Replace the code?", detail: detail, accept: "Replace it") {
      await Server.roster.replace_code(course_id)
    }
  }

  <div class="card row">
    <div>
      <p class="muted">"Students join with this code, or with its link."</p>
      <p class="join-code">{in_fours(code)}</p>
    </div>
    <button class="primary end" on.click={copy_link()}><Icon name={icons.link}/>"Copy link"</button>
    <button on.click={replace_code()}>"Replace code"</button>
  </div>
}
