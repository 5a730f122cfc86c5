// What a student sees of office hours: their own visits and waits, and the slots that they could
// book.
import time { Date }
import server/backend { Now, User }
import server/store
import ../share/offers { Group, Opening }
import ../share/requests { Note, Request, Topic }
import ../share/timetable { SlotCard }
import ./access { Student }
import ./booking { Glimpse }
import ./courses { CourseCard }
import ./state { State, UserName }

pub data Visit {
  course: CourseCard,
  slot: SlotCard,
  request: Request,
  note: Note,
  companions: List<Text>,  // their names
  has_started: Bool,
}

pub data Waiting { course: CourseCard, day: Date, request: Request, note: Text }

// All but the topics are in order of time.
pub data Board {
  course: CourseCard,
  topics: List<Topic>,
  openings: List<Opening>,
  visits: List<Visit>,
  waits: List<Waiting>,
  days_in_reach: List<Date>,  // those with a slot in reach, whether or not it has room
}

export query for_course(user: User, db: State, now: Now, course_id: Text) -> Board {
  claim succeeds == (db.courses.row(course_id) is not none and db.is_enrolled(user.id, course_id))

  // It has every slot that the student could sit in and no other, in order of time.
  claim if succeeds {
    every opening in result.openings { is_open_to(user, db, course_id, opening, now) }
  }

  claim if succeeds {
    every opening: Opening {
      if is_open_to(user, db, course_id, opening, now) { result.openings.has(opening) }
    }
  }

  claim if succeeds { offers.is_in_order(result.openings) }

  // It has every visit of theirs that hasn't ended, and nobody else's.
  claim if succeeds {
    every visit in result.visits {
      visit.course.id == course_id and is_held_by(user, db, visit, now)
    }
  }

  claim if succeeds {
    every slot: SlotCard {
      if state.is_unfinished(db.slots, course_id, slot, now) and db.is_seated(user.id, slot.id) {
        any visit in result.visits { visit.slot == slot }
      }
    }
  }

  // It has every day with a slot in reach and no other, unless the course is paused.
  claim if succeeds {
    every day: Date {
      result.days_in_reach.has(day)
        == (not db.is_paused(course_id) and any slot: SlotCard {
          state.is_unfinished(db.slots, course_id, slot, now)
            and slot.span.day == day
            and slot.span.starts >= now + 60m
        })
    }
  }

  student = access.as_student(db, user, course_id)
  course = courses.card(db, course_id, student.course)
  cards = db.unfinished_slots(course_id, now)
  slots = student.glimpses(db, cards)
  Board {
    course,
    topics: student.course.listed_topics(),
    openings: if course.is_paused { [] } else { openings(slots, now) },
    visits: own_visits(slots, course, db.names, now),
    waits: own_waits(db, student, now),
    days_in_reach: if course.is_paused { [] } else { days_in_reach(cards, now) },
  }
}

// The course isn't paused and the slot hasn't started. It's empty, or else has this group and room
// for the user to join.
spec fn is_open_to(user: User, db: State, course_id: Str, opening: Opening, now: Moment) -> Bool {
  Opening { slot, group, is_in_reach } = opening
  state.is_unfinished(db.slots, course_id, slot, now)
    and not db.is_paused(course_id)
    and now < slot.span.starts
    and is_in_reach == (slot.span.starts >= now + 60m)
    and match (db.booking_in(slot.id), group) {
      (none, none) => true
      (some(booking), some(shown)) => booking.request is :shared(topic)
        and shown.topic == topic
        and shown.size == booking.guests.size
        and shown.size < slot.seats
        and not booking.has(user.id)
      else => false
    }
}

// The user is in this slot, for this request, and it hasn't ended.
pub spec fn is_held_by(user: User, db: State, visit: Visit, now: Moment) -> Bool {
  state.is_unfinished(db.slots, visit.course.id, visit.slot, now)
    and db.is_seated(user.id, visit.slot.id)
    and db.booking_in(visit.slot.id)?.request == visit.request
}

// The user's visits in all of their courses, soonest first.
export query my_visits(user: User, db: State, now: Now) -> List<Visit> {
  claim succeeds == every id: Text {
    not db.is_enrolled(user.id, id) or db.courses.row(id) is not none
  }

  claim if succeeds {
    every visit in result {
      db.is_enrolled(user.id, visit.course.id) and is_held_by(user, db, visit, now)
    }
  }

  claim if succeeds {
    every course_id: Text {
      every slot: SlotCard {
        if db.is_enrolled(user.id, course_id)
            and state.is_unfinished(db.slots, course_id, slot, now)
            and db.is_seated(user.id, slot.id) {
          any visit in result { visit.slot == slot }
        }
      }
    }
  }

  course_ids = access.taken_by(db.enrollments, user)
  boards = course_ids.map(id => for_course(user, db, now, id))
  visits = boards.flat_map(board => board.visits)
  prove every i in 0..course_ids.size {
    every slot: SlotCard {
      if state.is_unfinished(db.slots, course_ids[i], slot, now)
          and db.is_seated(user.id, slot.id) {
        any visit in visits { visit.slot == slot }
      }
    }
  } by {
    prove every visit in boards[i].visits { visits.has(visit) }
  }

  visits.sorted_by(visit => visit.slot.span.starts)
}

// The user's waits in all of their courses, soonest first.
export query my_waits(user: User, db: State, now: Now) -> List<Waiting> {
  course_ids = access.taken_by(db.enrollments, user)
  lists = course_ids.map(id => waits_in_course(user, db, now, id))
  lists.flat_map(waits => waits).sorted_by(wait => wait.day)
}

pub fn waits_in_course(user: User, db: State, now: Moment, course_id: Str) -> List<Waiting> {
  claim succeeds == (db.courses.row(course_id) is not none and db.is_enrolled(user.id, course_id))

  own_waits(db, access.as_student(db, user, course_id), now)
}

fn own_waits(db: State, student: Student, now: Moment) -> List<Waiting> {
  course = courses.card(db, student.course_id, student.course)
  waits = student.waits(db, now).sorted_by(wait => wait.day)
  waits.map(wait => Waiting { course, day: wait.day, request: wait.request, note: wait.note })
}

fn days_in_reach(slots: [SlotCard], now: Moment) -> List<Date> {
  claim every day: Date {
    result.has(day) == any slot in slots { slot.span.day == day and slot.span.is_in_reach(now) }
  }

  var days = List<Date>()
  for slot in slots {
    if slot.span.is_in_reach(now) and days.last() != slot.span.day { days.push(slot.span.day) }
  }

  days
}

// A slot that's closed or full is left out, just as if it had never been posted.
fn openings(slots: [(SlotCard, Glimpse)], now: Moment) -> List<Opening> {
  claim result
    == slots
      .filter(((slot, glimpse)) => is_open(slot, glimpse, now))
      .map(((slot, glimpse)) => Opening {
        slot,
        group: group_in(glimpse),
        is_in_reach: slot.span.is_in_reach(now),
      })

  // Nobody is offered a slot that has started, or that has no chair left.
  claim every opening in result {
    now < opening.slot.span.starts and (opening.group?.size else 0) < opening.slot.seats
  }

  slots.filter_map(((slot, glimpse)) => {
    if now < slot.span.starts { glimpse.opening(slot, now) } else { none }
  })
}

spec fn is_open(slot: SlotCard, glimpse: Glimpse, now: Moment) -> Bool {
  now < slot.span.starts
    and (glimpse is :empty or (glimpse is :group(group) and group.size < slot.seats))
}

spec fn group_in(glimpse: Glimpse) -> Group? {
  if glimpse is :group(group) { group } else { none }
}

// This isn't given the State, so that it can't show more of a booking than its glimpse.
fn own_visits(
  slots: [(SlotCard, Glimpse)],
  course: CourseCard,
  names: store.Table<Text, UserName>,
  now: Moment,
) -> List<Visit> {
  slots.filter_map(((slot, glimpse)) => {
    :own(seat) = glimpse else return none
    some(Visit {
      course,
      slot,
      request: seat.request,
      note: seat.note,
      companions: seat.companion_ids.map(id => Text(names.get(id) else "Someone")),
      has_started: slot.span.starts <= now,
    })
  })
}
