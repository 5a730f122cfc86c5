// What a student sees of office hours: their own visits, and the slots that they could book.
import server/backend { Now, User }
import server/store
import ../share/offers { Opening }
import ../share/requests { Request, Topic }
import ../share/timetable { SlotCard }
import ./access { Student }
import ./booking { Glimpse }
import ./courses { CourseCard }
import ./state { State, UserName }

pub data Visit {
  course: CourseCard,
  slot: SlotCard,
  request: Request,
  note: Text,
  companions: List<Text>,  // their names
  has_started: Bool,
}

// Both lists are in order of time.
pub data Board {
  course: CourseCard,
  topics: List<Topic>,
  openings: List<Opening>,
  visits: List<Visit>,
}

export query for_course(user: User, db: State, now: Now, course_id: Text) -> Board {
  student = access.as_student(db, user, course_id)
  course = courses.card(db, course_id, student.course)
  slots = student.glimpses(db, db.unfinished_slots(course_id, now))
  Board {
    course,
    topics: student.course.topics,
    openings: openings(slots, now),
    visits: own_visits(slots, course, db.names, now),
  }
}

// The user's visits in all of their courses, soonest first.
export query my_visits(user: User, db: State, now: Now) -> List<Visit> {
  boards = access.taken_by(db.enrollments, user).map(id => for_course(user, db, now, id))
  boards.flat_map(board => board.visits).sorted_by(visit => visit.slot.span.starts)
}

// A slot that's closed or full is left out, just as if it had never been posted.
fn openings(slots: [(SlotCard, Glimpse)], now: Moment) -> List<Opening> {
  slots.filter_map(((slot, glimpse)) => {
    if slot.span.starts <= now { return none }
    match glimpse {
      :empty => some(Opening { slot, group: none })
      :group(group) if group.size < slot.seats => some(Opening { slot, group })
      else => none
    }
  })
}

// This isn't given the State, so that it can't show more of a booking than its glimpse.
fn own_visits(
  slots: [(SlotCard, Glimpse)],
  course: CourseCard,
  names: store.Table<Text, UserName>,
  now: Moment,
) -> List<Visit> {
  slots.filter_map(((slot, glimpse)) => {
    :own(seat) = glimpse else return none
    some(Visit {
      course,
      slot,
      request: seat.request,
      note: seat.note,
      companions: seat.companion_ids.map(id => Text(names.get(id) else "Someone")),
      has_started: slot.span.starts <= now,
    })
  })
}
