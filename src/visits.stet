// A student books a visit, or cancels one.
import calls { Seen }
import server/backend { Tx, User }
import ../share/offers { paused_reason, removed_topic_reason }
import ../share/requests { Note, Request }
import ../share/timetable { SlotCard, Span }
import ./access
import ./board { Visit }
import ./booking { Booking, Guest }
import ./booking_rules
import ./from_list
import ./limit_rules
import ./serving
import ./state { State, Wait }

// The slot may have changed since the student saw it. They get it if it still suits their request,
// so two who pick the same empty slot for the same topic end up sharing it.
export mutation book(
  user: User,
  edit db: State,
  edit tx: Tx,
  course_id: Text,
  slot_id: Text,
  request: Request,
  note: Note,
) {
  claim if board.my_visits(user, old db, old tx.now) returns held {
    succeeds == may_book(user, old db, old tx.now, held, course_id, slot_id, request)
  }

  // The student is added with their note, nobody who was there is lost, and no other slot changes.
  claim if succeeds {
    db.booking_in(slot_id) is some(saved)
      and saved.request.asks_the_same_spec(request)
      and saved.guests == (old db).guests_in(slot_id) + [Guest { student_id: user.id, note }]
      and db.bookings.differs_only_at(old db.bookings, slot_id)
  }

  // That ends their wait for this question, and nobody's for any other.
  claim if succeeds {
    db.waits_in(course_id, user.id) == other_waits(user, old db, old tx.now, course_id, request)
      and db.waits.differs_only_at(old db.waits, (course_id, user.id))
  }

  claim if succeeds {
    limit_rules.fits_with_other_visits(db, user.id, slot_id, tx.now)
  }

  student = access.as_student(db, user, course_id)
  if db.is_paused(course_id) { fail calls.invalid(paused_reason) }
  slot = db.upcoming_slot(course_id, slot_id, tx.now)
  listed = request.as_listed(student.course.topics) else fail calls.invalid(removed_topic_reason)

  visits = board.my_visits(user, db, tx.now)
  waits = student.waits(db, tx.now)
  prove waits.filter(wait => not request.is_same_question_spec(wait.request))
    == other_waits(user, db, tx.now, course_id, request)
  check_other_visits(visits, waits, course_id, slot.card(slot_id), request)

  // The list has each slot that the student holds, so the limits are true of the rows too.
  prove every id: Text {
    if limit_rules.holds(db, user.id, id, tx.now) {
      any visit in visits {
        visit.slot.id == id and db.slots.row(id)?.course_id == visit.course.id
      }
    }
  }

  prove not limit_rules.holds_three_others(db, user.id, course_id, slot_id, tx.now)
  prove every id: Text {
    if limit_rules.holds(db, user.id, id, tx.now) {
      not limit_rules.is_rival(db, id, slot, request)
    }
  }

  var booking = Booking { request: listed, guests: [Guest { student_id: user.id, note }] }
  if student.booking_to_change(db, tx, slot_id) is some(current) {
    booking = current.joined_by(booking, slot.seats) catch refusal {
      if refusal is :no_room {
        fail calls.invalid("That group has just filled up. Please pick another time.")
      }

      fail calls.invalid("That slot has just been taken. Please pick another time.")
    }
  }

  db.set_booking(course_id, slot_id, booking)
  prove db.bookings.differs_only_at(old db.bookings, slot_id)
  db.set_waits(course_id, user.id, waits.filter(wait => not request.is_same_question(wait.request)))
}

// `held` is the user's visits in all of their courses.
spec fn may_book(
  user: User,
  db: State,
  now: Moment,
  held: [Visit],
  course_id: Str,
  slot_id: Str,
  request: Request,
) -> Bool {
  (some(course), some(slot)) = (db.courses.row(course_id), db.slots.row(slot_id)) else return false
  is_welcome = match db.booking_in(slot_id) {
    none => true
    some(group) => request is :shared(_)
      and group.request.asks_the_same_spec(request)
      and group.guests.size < slot.seats
      and not group.has(user.id)
  }

  awaited = other_waits(user, db, now, course_id, request).size
  db.is_enrolled(user.id, course_id)
    and not db.is_paused(course_id)
    and db.is_upcoming(course_id, slot_id, now)
    and request.is_current(course.topics)
    and is_welcome
    and is_within_limits(held, awaited, course_id, slot.span, request)
}

spec fn is_within_limits(
  held: [Visit],
  awaited: Int,
  course_id: Str,
  span: Span,
  request: Request,
) -> Bool {
  held.count(visit => visit.course.id == course_id) + awaited < 3 and every visit in held {
    (visit.slot.span.ends <= span.starts or span.ends <= visit.slot.span.starts)
      and not (visit.course.id == course_id and request.is_same_question_spec(visit.request))
  }
}

// The user's waits in this course, apart from one for this question.
spec fn other_waits(
  user: User,
  db: State,
  now: Moment,
  course_id: Str,
  request: Request,
) -> [Wait] {
  db.waits_in(course_id, user.id)
    .filter(wait => now < wait.ends)
    .filter(wait => not request.is_same_question_spec(wait.request))
}

fn check_other_visits(
  held: [Visit],
  waits: [Wait],
  course_id: Str,
  slot: SlotCard,
  request: Request,
) {
  spec others = waits.filter(wait => not request.is_same_question_spec(wait.request))
  claim succeeds == is_within_limits(held, others.size, course_id, slot.span, request)

  if held.any(visit => visit.slot.span.overlaps(slot.span)) {
    fail calls.invalid("You already have a visit at that time.")
  }

  in_course = held.filter(visit => visit.course.id == course_id).map(visit => visit.request)
  awaited = waits.map(wait => wait.request)
  prove in_course.size == held.count(visit => visit.course.id == course_id)
  prove awaited.count(other => not request.is_same_question_spec(other)) == others.size
  if request.limit_reached(in_course, awaited) is some(reason) { fail calls.invalid(reason) }
}

// `seen` is what the visit was for, so an old screen can't cancel a later visit in the same slot.
export mutation cancel(
  user: User,
  edit db: State,
  edit tx: Tx,
  course_id: Text,
  slot_id: Text,
  seen: Seen<Request>,
) {
  claim succeeds
    == (old db.courses.row(course_id) is not none
      and (old db).is_enrolled(user.id, course_id)
      and (old db).is_upcoming(course_id, slot_id, old tx.now)
      and (old db).booking_in(slot_id) is some(held)
      and held.has(user.id)
      and seen.check_unchanged(held.request) succeeds)

  // Just that seat is given up, and any newcomer, in any slot, is from the waiting list.
  claim if succeeds {
    stayers = (old db).guests_in(slot_id).filter(guest => guest.student_id != user.id)
    from_list.rest_had_asked_in(old db, db, slot_id, stayers, old tx.now)
  }

  claim if succeeds {
    every id: Text {
      id == slot_id or serving.is_same_or_filled(old db, db, course_id, id, old tx.now)
    }
  }

  claim if succeeds {
    every id: Text { serving.stays_sound(old db, db, course_id, id, old tx.now) }
  }

  claim if succeeds { db.has_no_new_waits(old db) }
  claim if succeeds {
    every id: Text { serving.keeps_others_in(old db, db, id, user.id, old tx.now) }
  }

  // Nobody is seated in a paused course.
  claim if succeeds and (old db).is_paused(course_id) {
    every id: Text {
      booking_rules.keeps_topic((old db).bookings.row(id), db.bookings.row(id))
        and every guest in db.guests_in(id) { (old db).guests_in(id).has(guest) }
    }
  }

  student = access.as_student(db, user, course_id)
  _ = db.upcoming_slot(course_id, slot_id, tx.now)
  booking = student.booking_to_change(db, tx, slot_id) else fail not_booked()
  if not booking.has(user.id) { fail not_booked() }

  seen.check_unchanged(booking.request)
  db.set_booking(course_id, slot_id, booking.without(user.id))
  serving.serve(edit db, edit tx, course_id, student.course)
  prove every id: Text { serving.keeps_others_in(old db, db, id, user.id, tx.now) } by {
    serving.leaving_keeps_others(old db, db, id, user.id, tx.now)
  }
}

pub fn not_booked() -> calls.CallError {
  calls.invalid("You don't have a visit at that time. It may have been moved or canceled.")
}
