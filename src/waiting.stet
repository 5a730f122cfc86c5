// A student waits for a day that has no room for their question, or stops waiting.
import calls
import time { Date }
import server/backend { Tx, User }
import ../share/offers { first_in_reach, paused_reason, removed_topic_reason }
import ../share/requests { Note, Request }
import ./access
import ./board
import ./state { State, Wait }

export mutation start(
  user: User,
  edit db: State,
  edit tx: Tx,
  course_id: Text,
  day: Date,
  request: Request,
  note: Note,
) {
  student = access.as_student(db, user, course_id)
  shown = board.for_course(user, db, tx.now, course_id)
  if shown.course.is_paused { fail calls.invalid(paused_reason) }
  if request.topic() is some(topic) and not shown.topics.has(topic) {
    fail calls.invalid(removed_topic_reason)
  }

  waits = student.waits(db, tx.now)
  held = shown.visits.map(visit => visit.request)
  if request.wait_limit_reached(held, waits.map(wait => wait.request)) is some(reason) {
    fail calls.invalid(reason)
  }

  if not shown.days_in_reach.has(day) { fail calls.invalid("It's too late to wait for that day.") }
  if first_in_reach(shown.openings, request, day) is not none {
    fail calls.invalid("There's a free time that day. Please book it.")
  }

  next_day = day.plus_days(1) else panic("a slot is never on the calendar's last day")
  ends = student.course.clocks().start_of_day(next_day)
  db.set_waits(course_id, user.id, waits + [Wait { day, ends, request, note, turn: tx.new_id() }])
}

// This names the day too, so that an old screen can't stop a later wait for another day.
export mutation stop(
  user: User,
  edit db: State,
  edit tx: Tx,
  course_id: Text,
  day: Date,
  request: Request,
) {
  waits = access.as_student(db, user, course_id).waits(db, tx.now)
  others = waits.filter(wait => wait.day != day or wait.request != request)
  if others.size == waits.size {
    fail calls.invalid("You're no longer waiting for that. Check whether you were given a seat.")
  }

  db.set_waits(course_id, user.id, others)
}
