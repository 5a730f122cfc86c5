// Who may see and do what. Queries and mutations get their rows from these functions, and don't
// test the user themselves.
import calls
import server/backend { User }
import ./roles
import ./state { Course, State }

// The professor of one course. Only this module can make one, so an export can't skip the test.
pub check Professor { pub readonly course_id: Text, pub readonly course: Course }

const no_such_course = "That course doesn't exist, or you aren't in it."

pub fn check_may_teach(user: User) {
  if not roles.may_teach(user.role) { fail calls.forbidden("Only a professor can do that.") }
}

pub fn as_professor(db: State, user: User, course_id: Str) -> Professor {
  claim succeeds
    == (roles.may_teach(user.role) and db.courses.row(course_id)?.professor_id == user.id)

  check_may_teach(user)
  course = db.courses.get(course_id) else fail calls.not_found(no_such_course)
  if course.professor_id != user.id { fail calls.not_found(no_such_course) }
  Professor { course_id, course }
}

// The ids of the courses that the user teaches, oldest first.
pub fn taught_by(db: State, user: User) -> List<Text> {
  if not roles.may_teach(user.role) { return [] }
  db.courses.all_with_key(it => it.professor, user.id).keys()
}
