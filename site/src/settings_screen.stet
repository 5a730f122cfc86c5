// Where a professor renames a course, or deletes it when the term is over.
import editing { Draft }
import router
import widgets/dialog
import widgets/toasts
import ../../src/courses
import ./layout { Field }
import ./teaching_layout { Teaching }

action delete_course(id: Text) {
  skip if running

  if await dialog.confirm(
    "Delete this course?",
    detail: "This can't be undone.",
    accept: "Delete it",
    is_destructive: true,
  ) {
    await Server.courses.delete(id)
    router.push("/")
  }
}

view SettingsScreen(id: Text) at "/teaching/{id}/settings" in Teaching {
  live course = await Server.courses.one_taught(id)
  var draft = Draft.of(@course.title)

  <div class="columns">
    <form
      class="card"
      edits={edit @draft}
      key={id}
      on.submit={
        await Server.courses.rename(id, form)
        toasts.show("The course is renamed.", kind: :success)
      }
    >
      <Field label="Title" value={edit @draft} required/>
      <button class="primary">"Rename"</button>
    </form>
    <div class="card stack">
      <p>
        "When the term is over, delete the course to erase its sheets, its roster and every student's notes."
      </p>
      <button class="danger" on.click={delete_course(id)}>"Delete course"</button>
    </div>
  </div>
}
