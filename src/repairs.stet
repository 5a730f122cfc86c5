// What the server puts right at each start, before it takes any request. These changes have no
// caller, so `State.rules` lets them do no more to a booking than seat students from the list.
import server/rules
import ./pausing
import ./serving
import ./state { database }
import ./wait_endings

// Serving comes last, so that it seats nobody in a course that should be paused, and nobody who is
// disabled.
pub fn run() {
  pause_courses()
  end_disabled_students_waits()
  serve_waiting_lists()
}

// An earlier release may have changed accounts without pausing their courses.
fn pause_courses() {
  for professor_id in Set.of(database.state().courses.all().map(row => row.value().professor_id)) {
    database.change(rules.no_caller(), (db, tx) => pausing.update(edit db, edit tx, professor_id))
  }
}

// An earlier release let a disabled student go on waiting.
fn end_disabled_students_waits() {
  database.change(
    rules.no_caller(),
    (db, tx) => wait_endings.end_waits_of_disabled(edit db, edit tx),
  )
}

// A wait can come to suit a slot with no change to make room. It may have been passed over for a
// visit that has since ended, or a clock that's set back may bring the slot back into reach. An
// earlier release may also have kept it from a group that spelled its topic differently.
fn serve_waiting_lists() {
  for course_id in Set.of(database.state().waits.all().keys().map(key => key.0)) {
    database.change(rules.no_caller(), (db, tx) => {
      course = db.courses.get(course_id) else panic("a deleted course leaves no waits")
      serving.serve(edit db, edit tx, course_id, course)
    })
  }
}
