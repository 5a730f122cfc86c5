// Who is in a course, and how they get in.
import calls
import fields
import server/backend { Tx, User }
import ./access
import ./account
import ./courses { CourseCard }
import ./join_codes
import ./state { Course, Enrollment, State }

pub data RosterRow { key id: Text, name: Text, email: Text }
pub RosterRow is fields.Fields

pub data Roster { code: Text, students: List<RosterRow> }

export query list(user: User, db: State, course_id: Text) -> Roster {
  professor = access.as_professor(db, user, course_id)
  students = professor.enrollments(db).map(((id, enrollment)) => {
    RosterRow { id, name: account.name_of(db, id), email: enrollment.email }
  })

  Roster { code: professor.course.code, students }
}

// Shows someone who has followed a link which course they're about to join.
export query invitation(_user: User, db: State, code: Text) -> CourseCard {
  (id, course) = access.course_with_code(db, code)
  courses.card(db, id, course)
}

// Returns the course's id. Joining twice does no harm.
export mutation join(user: User, edit db: State, edit tx: Tx, code: Text) -> Text {
  (id, course) = access.course_with_code(db, code)
  if course.professor_id == user.id {
    fail calls.invalid("This is your own course. The code is for your students.", field: "code")
  }

  member = tx.members.get(user.id) else fail calls.refusal(:signed_out)
  db.enrollments.put((id, user.id), Enrollment { email: member.name })
  id
}

// The old code stops working, and those who used it stay in the course.
export mutation replace_code(user: User, edit db: State, edit tx: Tx, course_id: Text) {
  professor = access.as_professor(db, user, course_id)
  db.courses.put(course_id, Course {
    ..professor.course,
    code: join_codes.from_secret(tx.new_id()),
  })
}
