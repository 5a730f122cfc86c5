// Who is in a course, and how they get in and out.
import calls
import fields
import server/backend { Tx, User }
import ./access
import ./account
import ./courses { CourseCard }
import ./join_codes
import ./state { Course, Enrollment, State }
import ./inbox
import ./booking

pub data RosterRow { key id: Text, name: Text, email: Text }
pub RosterRow is fields.Fields

pub data Roster { code: Text, students: List<RosterRow> }

export query list(user: User, db: State, course_id: Text) -> Roster {
  professor = access.as_professor(db, user, course_id)
  students = professor.enrollments(db).map(((id, enrollment)) => {
    RosterRow { id, name: account.name_of(db, id), email: enrollment.email }
  })

  Roster { code: professor.course.code, students }
}

// Shows someone who has followed a link which course they're about to join.
export query invitation(_user: User, db: State, code: Text) -> CourseCard {
  (id, course) = access.course_with_code(db, code)
  courses.card(db, id, course)
}

// Returns the course's id. Joining twice does no harm.
export mutation join(user: User, edit db: State, edit tx: Tx, code: Text) -> Text {
  (id, course) = access.course_with_code(db, code)
  if course.professor_id == user.id {
    fail calls.invalid("This is your own course. The code is for your students.", field: "code")
  }

  member = tx.members.get(user.id) else fail calls.refusal(:signed_out)
  db.enrollments.put((id, user.id), Enrollment { email: member.name })
  id
}

// The old code stops working, and those who used it stay in the course.
export mutation replace_code(user: User, edit db: State, edit tx: Tx, course_id: Text) {
  professor = access.as_professor(db, user, course_id)
  db.courses.put(course_id, Course {
    ..professor.course,
    code: join_codes.from_secret(tx.new_id()),
  })
}

// Leaving a course gives up the student's upcoming seats in it.
export mutation leave(user: User, edit db: State, edit tx: Tx, course_id: Text) {
  student = access.as_student(db, user, course_id)
  for slot in db.unfinished_slots(course_id, tx.now) {
    free_seat(edit db, tx, slot.id, student.booking_to_change(db, tx, slot.id), user.id)
  }

  db.enrollments.remove((course_id, user.id))
}

export mutation remove(user: User, edit db: State, edit tx: Tx, course_id: Text, student_id: Text) {
  professor = access.as_professor(db, user, course_id)
  if not db.enrollments.has((course_id, student_id)) {
    fail calls.not_found("That student has already left.")
  }

  for slot in db.unfinished_slots(course_id, tx.now) {
    free_seat(edit db, tx, slot.id, professor.booking(db, slot.id), student_id)
  }

  db.enrollments.remove((course_id, student_id))
  inbox.tell(
    edit db,
    edit tx,
    professor,
    student_id,
    "You were removed from this course, and any upcoming visits were canceled.",
  )
}

fn free_seat(edit db: State, tx: Tx, slot_id: Str, booking: booking.Booking?, student_id: Str) {
  slot = db.slots.get(slot_id) else return
  if tx.now < slot.span.starts and booking is some(current) and current.has(student_id) {
    db.set_booking(slot.course_id, slot_id, current.without(student_id))
  }
}
