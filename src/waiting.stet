// A student waits for a day that has no room for their question, or stops waiting.
import calls
import time { Date }
import server/backend { Tx, User }
import ../share/offers { first_in_reach, paused_reason, removed_topic_reason }
import ../share/requests { Note, Request }
import ./access
import ./board { Board }
import ./state { State, Wait }

export mutation start(
  user: User,
  edit db: State,
  edit tx: Tx,
  course_id: Text,
  day: Date,
  request: Request,
  note: Note,
) {
  claim if board.for_course(user, old db, old tx.now, course_id) returns screen {
    succeeds == may_wait(user, old db, old tx.now, course_id, screen, day, request)
  } else {
    fails
  }

  // The wait is saved as it was asked for, after the student's others, and nobody else's changes.
  claim if succeeds {
    saved = db.waits_in(course_id, user.id)
    saved.last() is some(newest)
      and (newest.day, newest.note) == (day, note)
      and newest.request.asks_the_same_spec(request)
      and saved == current(user, old db, old tx.now, course_id) + [newest]
      and db.waits.differs_only_at(old db.waits, (course_id, user.id))
  }

  student = access.as_student(db, user, course_id)
  shown = board.for_course(user, db, tx.now, course_id)
  if shown.course.is_paused { fail calls.invalid(paused_reason) }
  listed = request.as_listed(student.course.topics) else fail calls.invalid(removed_topic_reason)

  waits = student.waits(db, tx.now)
  held = shown.visits.map(visit => visit.request)
  if request.wait_limit_reached(held, waits.map(wait => wait.request)) is some(reason) {
    fail calls.invalid(reason)
  }

  if not shown.days_in_reach.has(day) { fail calls.invalid("It's too late to wait for that day.") }
  if first_in_reach(shown.openings, request, day) is not none {
    fail calls.invalid("There's a free time that day. Please book it.")
  }

  next_day = day.plus_days(1) else panic("a slot is never on the calendar's last day")
  ends = student.course.clocks().start_of_day(next_day)
  newest_wait = Wait { day, ends, request: listed, note, turn: tx.new_id() }
  db.set_waits(course_id, user.id, waits + [newest_wait])
}

spec fn current(user: User, db: State, now: Moment, course_id: Str) -> [Wait] {
  db.waits_in(course_id, user.id).filter(wait => now < wait.ends)
}

// The claims on `board.for_course` say what `screen` holds.
spec fn may_wait(
  user: User,
  db: State,
  now: Moment,
  course_id: Str,
  screen: Board,
  day: Date,
  request: Request,
) -> Bool {
  waits = current(user, db, now, course_id)
  course = db.courses.row(course_id) else return false
  is_within_limits = screen.visits.size + waits.size < 3
    and (every visit in screen.visits { not request.is_same_question_spec(visit.request) })
    and (every wait in waits { not request.is_same_question_spec(wait.request) })
  has_free_time = any opening in screen.openings {
    opening.slot.span.day == day and opening.is_in_reach and offers.suits(opening, request)
  }

  not db.is_paused(course_id)
    and request.is_current(course.topics)
    and is_within_limits
    and screen.days_in_reach.has(day)
    and not has_free_time
}

// This names the day too, so that an old screen can't stop a later wait for another day.
export mutation stop(
  user: User,
  edit db: State,
  edit tx: Tx,
  course_id: Text,
  day: Date,
  request: Request,
) {
  spec held = current(user, old db, old tx.now, course_id)
  claim succeeds
    == (old db.courses.row(course_id) is not none
      and (old db).is_enrolled(user.id, course_id)
      and any wait in held { wait.day == day and wait.request.asks_the_same_spec(request) })
  claim if succeeds {
    db.waits_in(course_id, user.id)
        == held.filter(wait => wait.day != day or not wait.request.asks_the_same_spec(request))
      and db.waits.differs_only_at(old db.waits, (course_id, user.id))
  }

  waits = access.as_student(db, user, course_id).waits(db, tx.now)
  others = waits.filter(wait => wait.day != day or not wait.request.asks_the_same(request))
  if others.size == waits.size {
    fail calls.invalid("You're no longer waiting for that. Check whether you were given a seat.")
  }

  db.set_waits(course_id, user.id, others)
}
