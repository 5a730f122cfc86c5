// The rules about paused courses that are checked but not proved, and then the test behind a proved
// one.
import server/saved_state { Tx }
import ./booking_rules { Row, guests_in, is_told, keeps_topic }
import ./course_rules { teaches }
import ./notice { Notice }
import ./roles { Role }
import ./state { State }

pub fn guard(before: State, after: State, edit tx: Tx) {
  // A rule can't see which accounts changed, so it looks at every course after an admin's change.
  match_accounts = if tx.role >= Role.admin.rank() {
    after.courses.all().keys().all(id => pause_matches_account(after, tx, id))
  } else {
    after.paused.all_changes(before.paused, (id, _, _) => pause_matches_account(after, tx, id))
  }

  tx.guard_rule("a course is paused exactly while its professor can't teach", match_accounts)

  pause_told =
    after.paused.all_changes(before.paused, (id, _, _) => pause_is_told(before, after, tx, id))

  tx.guard_rule("a student with a visit to come is told of a pause, and of its end", pause_told)
}

// An account that has been used is never removed, so only a test's course lacks its professor's.
fn pause_matches_account(after: State, tx: Tx, course_id: Str) -> Bool {
  course = after.courses.get(course_id) else return not after.is_paused(course_id)
  professor = tx.members.get(course.professor_id) else return true
  after.is_paused(course_id) == (professor.disabled or not roles.may_teach(professor.role))
}

fn pause_is_told(before: State, after: State, tx: Tx, course_id: Str) -> Bool {
  notice: Notice = if after.is_paused(course_id) { :paused } else { :resumed }
  after.unfinished_slots(course_id, tx.now).all(slot => {
    slot.span.starts <= tx.now or guests_in(after.bookings.get(slot.id)).all(guest => {
      is_told(before, after, tx, course_id, guest.student_id, notice)
    })
  })
}

// ## Tests for the proved rules

// In a paused course, a student can only leave a slot. Nobody `teaches` one, but a proof can't know
// that.
pub fn respects_pause(before: State, tx: Tx, was: Row?, now: Row?) -> Bool {
  course_id = now?.owner else return true
  not before.is_paused(course_id)
    or teaches(before, tx, course_id)
    or (keeps_topic(was, now) and guests_in(now).all(guest => guests_in(was).has(guest)))
}
