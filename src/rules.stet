// The tests behind `State.rules`. Each compares the data before a change with the data after it.
import server/saved_state { Tx }
import ./roles { Role }
import ./state { State }

pub fn only_own_name(before: State, after: State, tx: Tx) -> Bool {
  tx.role >= Role.admin.rank()
    or after.names.all_changes(before.names, (id, _, _) => id == tx.user_id)
}

pub fn only_own_courses(before: State, after: State, tx: Tx) -> Bool {
  after.courses.all_changes(before.courses, (_, was, now) => {
    roles.may_teach(tx.role)
      and (was is none or was?.professor_id == tx.user_id)
      and (now is none or now?.professor_id == tx.user_id)
  })
}

pub fn teaches(db: State, tx: Tx, course_id: Str) -> Bool {
  roles.may_teach(tx.role) and db.courses.get(course_id)?.professor_id == tx.user_id
}

pub fn only_own_enrollments(before: State, after: State, tx: Tx) -> Bool {
  after.enrollments.all_changes(before.enrollments, (key, _, now) => {
    (course_id, student_id) = key
    student_id == tx.user_id or (now is none and teaches(before, tx, course_id))
  })
}

pub fn only_own_slots(before: State, after: State, tx: Tx) -> Bool {
  after.slots.all_changes(before.slots, (_, was, now) => match (was, now) {
    (some(first), some(second)) => teaches(before, tx, first.course_id)
      and second.course_id == first.course_id
      and second.span == first.span
    (some(slot), none) | (none, some(slot)) => teaches(before, tx, slot.course_id)
    (none, none) => true
  })
}

pub fn slots_are_apart(before: State, after: State) -> Bool {
  after.slots.all_changes(before.slots, (_, _, now) => {
    slot = now else return true
    course = after.courses.get(slot.course_id) else return false
    after.slots_during(course.professor_id, slot.span) == [slot]
  })
}

pub fn only_own_messages(before: State, after: State, tx: Tx) -> Bool {
  after.messages.all_old_rows(before.messages, message => message.owner == tx.user_id)
}
