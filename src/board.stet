// What a student sees of office hours: their own visits, and the slots that they could book.
import server/backend { Now, User }
import ../share/offers { Opening }
import ../share/requests { Request, Topic }
import ../share/timetable { SlotCard }
import ./access { Student }
import ./account
import ./courses { CourseCard }
import ./state { State }

pub data Visit {
  course: CourseCard,
  slot: SlotCard,
  request: Request,
  note: Text,
  companions: List<Text>,  // their names
  has_started: Bool,
}

// Both lists are in order of time.
pub data Board {
  course: CourseCard,
  topics: List<Topic>,
  openings: List<Opening>,
  visits: List<Visit>,
}

export query for_course(user: User, db: State, now: Now, course_id: Text) -> Board {
  student = access.as_student(db, user, course_id)
  Board {
    course: courses.card(db, course_id, student.course),
    topics: student.course.topics,
    openings: openings(db, student, now),
    visits: visits_in_course(db, student, now),
  }
}

// The user's visits in all of their courses, soonest first.
export query my_visits(user: User, db: State, now: Now) -> List<Visit> {
  students = access.taken_by(db, user).map(id => access.as_student(db, user, id))
  visits = students.flat_map(student => visits_in_course(db, student, now))
  visits.sorted_by(visit => visit.slot.span.starts)
}

// A slot that's closed or full is left out, just as if it had never been posted.
fn openings(db: State, student: Student, now: Moment) -> List<Opening> {
  upcoming = db.unfinished_slots(student.course_id, now).filter(slot => now < slot.span.starts)
  upcoming.filter_map(slot => match student.glimpse(db, slot.id) {
    :empty => some(Opening { slot, group: none })
    :group(group) if group.size < slot.seats => some(Opening { slot, group })
    else => none
  })
}

fn visits_in_course(db: State, student: Student, now: Moment) -> List<Visit> {
  db.unfinished_slots(student.course_id, now).filter_map(slot => {
    :own(seat) = student.glimpse(db, slot.id) else return none
    some(Visit {
      course: courses.card(db, student.course_id, student.course),
      slot,
      request: seat.request,
      note: seat.note,
      companions: seat.companion_ids.map(id => account.name_of(db, id)),
      has_started: slot.span.starts <= now,
    })
  })
}
