// Who may see and do what. Queries and mutations get their rows from these functions, and don't
// test the user themselves.
import calls
import server/backend { Tx, User }
import server/private_rows { Private, Reader }
import ../share/timetable { SlotCard }
import ./booking { Booking, Glimpse }
import ./join_codes
import ./roles
import ./state { Course, Enrollment, EnrollmentTable, Message, State, Wait }

const no_such_course = "That course doesn't exist, or you aren't in it."

// ## Professors

// The professor of one course. Only this module can make one, so an export can't skip the test.
pub check Professor { pub readonly course_id: Text, pub readonly course: Course, reader: Reader }

pub fn check_may_teach(user: User) {
  if not roles.may_teach(user.role) { fail calls.forbidden("Only a professor can do that.") }
}

pub fn as_professor(db: State, user: User, course_id: Str) -> Professor {
  claim succeeds
    == (roles.may_teach(user.role) and db.courses.row(course_id)?.professor_id == user.id)
  claim if succeeds { result.reader.owner == course_id }

  check_may_teach(user)
  course = db.courses.get(course_id) else fail calls.not_found(no_such_course)
  if course.professor_id != user.id { fail calls.not_found(no_such_course) }
  Professor { course_id, course, reader: private_rows.read_as(course_id) }
}

// The ids of the courses that the user teaches, oldest first.
pub fn taught_by(db: State, user: User) -> List<Text> {
  if not roles.may_teach(user.role) { return [] }
  db.courses.all_with_key(it => it.professor, user.id).keys()
}

// Each comes with its student's id.
pub fn Professor.enrollments(self, db: State) -> List<(Text, Enrollment)> {
  db.enrollments.all().under(@course_id).map(row => (row.key().1, row.value()))
}

pub fn Professor.booking(self, db: State, slot_id: Str) -> Booking? {
  db.read_booking(@reader, slot_id)
}

// Gives the oldest first, and each with its student's id.
pub fn Professor.waits(self, db: State, now: Moment) -> List<(Text, Wait)> {
  db.queue(@reader, now)
}

// A professor can act for one of their students, so as to remove them.
pub fn Professor.student(self, db: State, id: Str) -> Student {
  if not db.enrollments.has((@course_id, id)) {
    fail calls.not_found("That student has already left.")
  }

  Student { id, course_id: @course_id, course: @course, reader: @reader }
}

// ## Students

// A student in one course.
pub check Student {
  pub readonly id: Text,
  pub readonly course_id: Text,
  pub readonly course: Course,
  reader: Reader,
}

pub fn as_student(db: State, user: User, course_id: Str) -> Student {
  claim succeeds
    == (db.courses.row(course_id) is not none
      and db.enrollments.row((course_id, user.id)) is not none)
  claim if succeeds { result.id == user.id and result.reader.owner == course_id }

  course = db.courses.get(course_id) else fail calls.not_found(no_such_course)
  if not db.enrollments.has((course_id, user.id)) { fail calls.not_found(no_such_course) }
  Student { id: user.id, course_id, course, reader: private_rows.read_as(course_id) }
}

// The ids of the courses that the user has joined.
pub fn taken_by(enrollments: EnrollmentTable, user: User) -> List<Text> {
  claim every id: Text {
    result.has(id) == (enrollments.row((id, user.id)) is not none)
  }

  enrollments.all_with_key(it => it.student, user.id).keys().map(key => key.0)
}

pub fn Student.glimpses(self, db: State, slots: [SlotCard]) -> List<(SlotCard, Glimpse)> {
  slots.map(slot => (slot, @glimpse(db, slot.id)))
}

fn Student.glimpse(self, db: State, slot_id: Str) -> Glimpse {
  booking = db.read_booking(@reader, slot_id) else return :empty
  booking.seen_by(@id)
}

pub fn Student.waits(self, db: State, now: Moment) -> List<Wait> { db.waits_of(@reader, @id, now) }

// Joining or leaving a slot takes its whole booking. Only a mutation has a Tx, so no query can get
// one this way.
pub fn Student.booking_to_change(self, db: State, _tx: Tx, slot_id: Str) -> Booking? {
  db.read_booking(@reader, slot_id)
}

// Whoever has a course's code may see its title, and join it.
pub fn course_with_code(db: State, typed: Str) -> (Text, Course) {
  db.courses.find(it => it.code, join_codes.from_typed(typed)) else fail calls.invalid(
    "No course has that code. Ask your professor for the current one.",
    field: "code",
  )
}

// Each comes with its id.
pub fn own_messages(db: State, user: User) -> List<(Text, Message)> {
  db.messages.all()
    .under(user.id)
    .to_list()
    .filter_map(((key, stored)) => { some((key.1, try own_message(user, stored))) })
}

pub fn own_message(user: User, stored: Private<Message>) -> Message? {
  claim (result is not none) == (stored.owner == user.id)

  stored.read(private_rows.read_as(user.id))
}
