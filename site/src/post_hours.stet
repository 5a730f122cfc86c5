// The form that posts a stretch of office hours.
import editing { Draft }
import time { Date, TimeOfDay }
import widgets/dialog { Dialog }
import widgets/toasts
import ../../share/timetable { Hours, slot_count }
import ../../src/posting
import ./layout { Field }

// `on.posted` is given the first day of the new slots.
pub view PostHoursDialog(course_id: Str, suggestion: Hours, on.posted: Date, on.close) {
  var draft = Draft<Hours>.blank().preset((edit new) => new.set(suggestion))
  live count = @draft.value().map(it => slot_count(it.from, it.until, it.minutes) * it.weeks)

  action post(hours: Hours) {
    skip if running

    posted = await Server.posting.post(course_id, hours)
    toasts.show("Posted {posted.with_noun("slot", "slots")}.", kind: :success)
    await on.posted(hours.day)
  }

  <Dialog aria-label="Post office hours" on.close={on.close()}>
    <h2>"Post office hours"</h2>
    <form edits={edit @draft} key={course_id} on.submit={post(form)}>
      <div class="pairs">
        <Field label="Day" type="date" value={edit @draft.day} required/>
        <Field label="Weeks in a row" type="number" value={edit @draft.weeks} required/>
        <Field label="From" type="time" value={edit @draft.from} required/>
        <Field label="Until" type="time" value={edit @draft.until} required/>
        <Field label="Minutes per slot" type="number" value={edit @draft.minutes} required/>
        <Field label="Seats per slot" type="number" value={edit @draft.seats} required/>
      </div>
      <Field label="Place" value={edit @draft.place} required/>
      <footer>
        <button type="button" on.click={on.close()}>"Cancel"</button>
        <button class="primary">
          if @count is some(count) {
            "Post {count.with_noun("slot", "slots")}"
          } else {
            "Post slots"
          }
        </button>
      </footer>
    </form>
  </Dialog>
}
