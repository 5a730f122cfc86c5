// The tests behind `State.rules`. Each compares the data before a change with the data after it.
import server/saved_state { Tx }
import ./roles { Role }
import ./state { State }

pub fn only_own_name(before: State, after: State, tx: Tx) -> Bool {
  tx.role >= Role.admin.rank()
    or after.names.all_changes(before.names, (id, _, _) => id == tx.user_id)
}

pub fn only_own_courses(before: State, after: State, tx: Tx) -> Bool {
  after.courses.all_changes(before.courses, (_, was, now) => {
    roles.may_teach(tx.role)
      and (was is none or was?.professor_id == tx.user_id)
      and (now is none or now?.professor_id == tx.user_id)
  })
}

fn teaches(db: State, tx: Tx, course_id: Str) -> Bool {
  roles.may_teach(tx.role) and db.courses.get(course_id)?.professor_id == tx.user_id
}

pub fn only_own_enrollments(before: State, after: State, tx: Tx) -> Bool {
  after.enrollments.all_changes(before.enrollments, (key, _, now) => {
    (course_id, student_id) = key
    student_id == tx.user_id or (now is none and teaches(before, tx, course_id))
  })
}
