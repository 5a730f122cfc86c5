// The tests behind `State.rules`. Each looks at one row that changed, as it `was` and as it is
// `now`. A row is none before it's added, and after it's removed.
import server/saved_state { Tx }
import ./roles { Role }
import ./state { Course, Slot, State }

pub fn teaches(db: State, tx: Tx, course_id: Str) -> Bool {
  roles.may_teach(tx.role) and db.courses.get(course_id)?.professor_id == tx.user_id
}

pub fn invitation_has_admin(after: State, tx: Tx, invitee_id: Str) -> Bool {
  sender_id = after.inviters.get(invitee_id) else return true
  tx.members.get(invitee_id)?.invited != true
    or (tx.members.get(sender_id) is some(sender)
      and not sender.disabled
      and sender.role >= Role.admin.rank())
}

pub fn is_own_course(tx: Tx, was: Course?, now: Course?) -> Bool {
  roles.may_teach(tx.role)
    and (was is none or was?.professor_id == tx.user_id)
    and (now is none or now?.professor_id == tx.user_id)
}

pub fn is_own_slot(before: State, tx: Tx, was: Slot?, now: Slot?) -> Bool {
  match (was, now) {
    (some(first), some(second)) => teaches(before, tx, first.course_id)
      and second.course_id == first.course_id
      and second.span == first.span
    (some(slot), none) | (none, some(slot)) => teaches(before, tx, slot.course_id)
    (none, none) => true
  }
}

pub fn overlaps_only_itself(after: State, now: Slot?) -> Bool {
  slot = now else return true
  course = after.courses.get(slot.course_id) else return false
  after.slots_during(course.professor_id, slot.span) == [slot]
}

// That covers its bookings too, since a slot can't be removed while it has one.
pub fn has_no_rows_left(after: State, course_id: Str) -> Bool {
  after.enrollments.count_under(course_id) == 0
    and after.waits.count_under(course_id) == 0
    and after.slots.all_by(it => it.start).under(course_id).count() == 0
}

// An account that has been used is never removed, so only a test's course lacks its professor's.
pub fn pause_matches_account(after: State, tx: Tx, course_id: Str) -> Bool {
  course = after.courses.get(course_id) else return not after.is_paused(course_id)
  professor = tx.members.get(course.professor_id) else return true
  after.is_paused(course_id) == (professor.disabled or not roles.may_teach(professor.role))
}
