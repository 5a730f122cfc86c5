// A student books a visit, or cancels one.
import calls { Seen }
import server/backend { Tx, User }
import ../share/requests { Note, Request }
import ../share/timetable { SlotCard }
import ./access
import ./board { Visit }
import ./booking { Booking, Guest }
import ./state { State }

// The slot may have changed since the student saw it. They get it if it still suits their request,
// so two who pick the same empty slot for the same topic end up sharing it.
export mutation book(
  user: User,
  edit db: State,
  edit tx: Tx,
  course_id: Text,
  slot_id: Text,
  request: Request,
  note: Note,
) {
  student = access.as_student(db, user, course_id)
  slot = db.upcoming_slot(course_id, slot_id, tx.now)
  if request.topic() is some(topic) and not student.course.topics.has(topic) {
    fail calls.invalid("That topic is no longer on the list. Please pick another.")
  }

  check_other_visits(board.my_visits(user, db, tx.now), course_id, slot.card(slot_id), request)

  var booking = Booking { request, guests: [Guest { student_id: user.id, note }] }
  if student.booking_to_change(db, tx, slot_id) is some(current) {
    booking = current.joined_by(booking, slot.seats) catch refusal {
      if refusal is :no_room {
        fail calls.invalid("That group has just filled up. Please pick another time.")
      }

      fail calls.invalid("That slot has just been taken. Please pick another time.")
    }
  }

  db.set_booking(course_id, slot_id, booking)
}

fn check_other_visits(held: [Visit], course_id: Str, slot: SlotCard, request: Request) {
  if held.any(visit => visit.slot.span.overlaps(slot.span)) {
    fail calls.invalid("You already have a visit at that time.")
  }

  in_course = held.filter(visit => visit.course.id == course_id).map(visit => visit.request)
  if request.limit_reached(in_course) is some(reason) { fail calls.invalid(reason) }
}

// `seen` is what the visit was for, so an old screen can't cancel a later visit in the same slot.
export mutation cancel(
  user: User,
  edit db: State,
  edit tx: Tx,
  course_id: Text,
  slot_id: Text,
  seen: Seen<Request>,
) {
  student = access.as_student(db, user, course_id)
  _ = db.upcoming_slot(course_id, slot_id, tx.now)
  booking = student.booking_to_change(db, tx, slot_id) else fail not_booked()
  if not booking.has(user.id) { fail not_booked() }

  seen.check_unchanged(booking.request)
  db.set_booking(course_id, slot_id, booking.without(user.id))
}

fn not_booked() -> calls.CallError {
  calls.invalid("You don't have a visit at that time. It may have been moved or canceled.")
}
