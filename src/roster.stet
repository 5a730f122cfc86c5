// Who is in a course, and how they get in and out.
import calls
import fields
import server/backend { Tx, User }
import ../share/offers { paused_reason }
import ./access { Student }
import ./account
import ./courses { CourseCard }
import ./from_list
import ./join_codes
import ./serving
import ./state { Course, State }
import ./inbox
import ./booking_rules { opened }

pub data RosterRow { key id: Text, name: Text, email: Text }
pub RosterRow is fields.Fields

pub data Roster { code: Text, students: List<RosterRow> }

export query list(user: User, db: State, course_id: Text) -> Roster {
  claim if succeeds { db.is_taught_by(user.id, course_id) }

  professor = access.as_professor(db, user, course_id)
  students = professor.enrollments(db).map(((id, enrollment)) => {
    RosterRow { id, name: account.name_of(db, id), email: enrollment.email }
  })

  Roster { code: professor.course.code, students }
}

// Shows someone who has followed a link which course they're about to join.
export query invitation(_user: User, db: State, code: Text) -> CourseCard {
  (id, course) = access.course_with_code(db, code)
  courses.card(db, id, course)
}

// Returns the course's id. Joining twice does no harm.
export mutation join(user: User, edit db: State, edit tx: Tx, code: Text) -> Text {
  claim if succeeds {
    db.courses.row(result) is some(joined)
      and joined.code == join_codes.from_typed(code)
      and joined.professor_id != user.id
      and db.is_enrolled(user.id, result)
      and db.enrollments.differs_only_at(old db.enrollments, (result, user.id))
  }

  (id, course) = access.course_with_code(db, code)
  if db.is_paused(id) { fail calls.invalid(paused_reason, field: "code") }
  if course.professor_id == user.id {
    fail calls.invalid("This is your own course. The code is for your students.", field: "code")
  }

  member = tx.members.get(user.id) else fail calls.refusal(:signed_out)
  db.enroll(id, user.id, member.name)
  id
}

// The old code stops working, and those who used it stay in the course.
export mutation replace_code(user: User, edit db: State, edit tx: Tx, course_id: Text) {
  professor = access.as_professor(db, user, course_id)
  db.courses.put(course_id, Course {
    ..professor.course,
    code: join_codes.from_secret(tx.new_id()),
  })
}

export mutation leave(user: User, edit db: State, edit tx: Tx, course_id: Text) {
  // Nobody else loses a seat, and any newcomer is from the waiting list.
  claim if succeeds {
    every id: Text {
      serving.has_left_at_most(old db, db, id, user.id, old tx.now)
    }
  }

  // The proofs of `State.rules` see only an export's claims, so these say it in the rules' terms.
  claim if succeeds { db.has_no_new_waits(old db) }
  claim if succeeds {
    every id: Text {
      serving.stays_sound(old db, db, course_id, id, old tx.now)
        and serving.keeps_others_in(old db, db, id, user.id, old tx.now)
        and not db.is_expected(user.id, course_id, id, old tx.now)
    }
  }

  student = access.as_student(db, user, course_id)
  withdraw(edit db, tx, student)
  spec vacated = db
  serving.serve(edit db, edit tx, course_id, student.course)
  prove every id: Text {
    serving.stays_sound(old db, db, course_id, id, tx.now)
      and serving.has_left_at_most(old db, db, id, user.id, tx.now)
      and not db.is_expected(user.id, course_id, id, tx.now)
  } by {
    refilling_is_sound(student, old db, vacated, db, id, tx.now)
  }

  prove every id: Text { serving.keeps_others_in(old db, db, id, user.id, tx.now) } by {
    serving.leaving_keeps_others(old db, db, id, user.id, tx.now)
  }
}

export mutation remove(user: User, edit db: State, edit tx: Tx, course_id: Text, student_id: Text) {
  professor = access.as_professor(db, user, course_id)
  student = professor.student(db, student_id)
  withdraw(edit db, tx, student)
  inbox.tell(edit db, edit tx, professor.course, student_id, :removed)
  spec vacated = db
  serving.serve(edit db, edit tx, course_id, professor.course)
  prove every id: Text {
    serving.stays_sound(old db, db, course_id, id, tx.now)
      and not db.is_expected(student_id, course_id, id, tx.now)
  } by {
    refilling_is_sound(student, old db, vacated, db, id, tx.now)
  }
}

// Takes a student out of a course, and out of its upcoming slots and its waiting list.
fn withdraw(edit db: State, tx: Tx, student: Student) {
  claim every id: Text {
    not db.is_expected(student.id, student.course_id, id, tx.now)
  }

  claim every id: Text { is_same_but_for(student, old db, db, id, tx.now) }
  claim db.has_no_new_waits(old db)
  claim db.waits.row((student.course_id, student.id)) is none

  cards = db.unfinished_slots(student.course_id, tx.now)
  for done, card in cards {
    invariant every id: Text { is_same_but_for(student, old db, db, id, tx.now) }
    invariant every i in 0..done {
      cards[i].span.starts <= tx.now or not db.is_seated(student.id, cards[i].id)
    }

    if db.slot_in(student.course_id, card.id).span.starts <= tx.now { continue }
    if student.booking_to_change(db, tx, card.id) is some(booking) and booking.has(student.id) {
      prove identical(db.bookings.row(card.id), (old db).bookings.row(card.id))
      db.set_booking(student.course_id, card.id, booking.without(student.id))
      prove is_same_but_for(student, old db, db, card.id, tx.now)
    }
  }

  db.set_waits(student.course_id, student.id, [])
  db.unenroll(student.course_id, student.id)
}

// A slot's booking is as it was, or else the student has left it in time.
spec fn is_same_but_for(
  student: Student,
  before: State,
  after: State,
  slot_id: Text,
  time: Moment,
) -> Bool {
  (was, now) = (before.bookings.row(slot_id), after.bookings.row(slot_id))
  if identical(was, now) { return true }

  (some(slot), some(booking)) = (before.slots.row(slot_id), opened(was)) else return false
  slot.course_id == student.course_id
    and time < slot.span.starts
    and booking.has(student.id)
    and identical(opened(now), booking.without(student.id))
    and (now is none or now?.owner == student.course_id)
}

// The student leaves a slot, or doesn't, and the waiting list is then served.
proof fn refilling_is_sound(
  student: Student,
  before: State,
  vacated: State,
  after: State,
  slot_id: Text,
  time: Moment,
) {
  require time < time + 60m
  require identical(before.slots, vacated.slots) and identical(before.slots, after.slots)
  require is_same_but_for(student, before, vacated, slot_id, time)
  require vacated.has_no_new_waits(before)
  require serving.is_same_or_filled(vacated, after, student.course_id, slot_id, time)
  require vacated.waits.row((student.course_id, student.id)) is none
  require not vacated.is_expected(student.id, student.course_id, slot_id, time)
  claim not after.is_expected(student.id, student.course_id, slot_id, time)
  claim serving.stays_sound(before, after, student.course_id, slot_id, time)
  claim serving.has_left_at_most(before, after, slot_id, student.id, time)

  prove every guest in after.guests_in(slot_id) {
    from_list.had_asked_in(before, after, time, slot_id, guest)
      or not from_list.had_asked_in(vacated, after, time, slot_id, guest)
  }
}
