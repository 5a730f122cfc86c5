// Gives free seats to the students who are waiting for them.
part serving_claims

import time { Date }
import server/backend { Tx }
import server/private_rows { Reader }
import ../share/offers { Opening, first_in_reach }
import ../share/requests { Request }
import ../share/timetable { SlotCard }
import ./booking { Booking, Guest }
import ./booking_rules  // for claims only
import ./from_list { all_had_asked_spec, had_asked_in, rest_had_asked_in }
import ./inbox
import ./notice { Notice }
import ./overlaps { has_another_visit_during }
import ./state { Course, State, Wait }

// Every change that can make room ends with this, so nobody else is ever offered that room first.
// Its caller mustn't learn who is waiting, or of their other courses, so it returns nothing and
// can't fail.
pub fn serve(edit db: State, edit tx: Tx, course_id: Str, course: Course) fails nothing {
  claim every id: Text { is_same_or_filled(old db, db, course_id, id, old tx.now) }
  claim db.has_no_new_waits(old db)

  // Nobody is left waiting while a slot in reach that day suits them, unless they already have a
  // visit for that question.
  claim db.is_paused(course_id) or leaves_none_suited(db, course_id, old tx.now)

  seated = seat_waits(edit db, private_rows.read_as(course_id), tx.now)
  news = seated.map(((student_id, slot)) => {
    overlaps_another = has_another_visit_during(db, student_id, slot, tx.now)
    (student_id, Notice.seated(slot.span, slot.place, overlaps_another))
  })

  inbox.tell_each(edit db, edit tx, course, news)
}

// Returns who was seated, and where. One pass is enough. A wait finds no offer only on a day with
// no empty slot, where no later one can start a group, and nobody loses a visit meanwhile.
fn seat_waits(edit db: State, reader: Reader, now: Moment) -> List<(Text, SlotCard)> {
  claim every id: Text { is_same_or_filled(old db, db, reader.owner, id, now) }
  claim db.has_no_new_waits(old db)
  claim db.is_paused(reader.owner) or leaves_none_suited(db, reader.owner, now)

  queue = db.queue(reader, now)
  if queue.is_empty() or db.is_paused(reader.owner) { return [] }

  slots = db.unfinished_slots(reader.owner, now)
  var openings = openings_in(db, reader, slots, now), seated = List<(Text, SlotCard)>()

  // Comparing topics is slow, and a long list asks for the same few things again and again.
  var unsuited = List<(Date, Request)>()
  for done, (student_id, wait) in queue {
    invariant every id: Text { is_same_or_filled(old db, db, reader.owner, id, now) }
    invariant db.has_no_new_waits(old db)
    invariant are_openings_in(openings, db, slots, now)
    invariant every (day, request) in unsuited {
      every slot in slots { not suits(db, slot, day, request, now) }
    }

    invariant every i in 0..done {
      not db.waits_in(reader.owner, queue[i].0).has(queue[i].1)
        or is_passed_over(db, reader.owner, queue[i].0, queue[i].1.request, now)
        or every slot in slots { not suits(db, slot, queue[i].1.day, queue[i].1.request, now) }
    }

    if unsuited.has((wait.day, wait.request)) { continue }
    offer = first_in_reach(openings, wait.request, wait.day) else {
      prove every slot in slots { not suits(db, slot, wait.day, wait.request, now) }
      unsuited.push((wait.day, wait.request))
      continue
    }

    if has_visit_for(db, reader, slots, student_id, wait.request) {
      prove is_passed_over(db, reader.owner, student_id, wait.request, now)
      continue
    }

    seat(edit db, reader, student_id, wait, offer.slot, now)
    prove db.booking_in(offer.slot.id) is some(saved)
      and wait.request.asks_the_same_spec(saved.request)
    prove had_asked_in(old db, db, now, offer.slot.id, Guest { student_id, note: wait.note })
    prove is_same_or_filled(old db, db, reader.owner, offer.slot.id, now)
    seated.push((student_id, offer.slot))
    openings = openings_in(db, reader, slots, now)
  }

  prove every id: Text {
    every wait in db.waits_in(reader.owner, id) { wait.ends <= now or queue.has((id, wait)) }
  }

  seated
}

// Nobody can start to wait for a question that they have a visit for, but a visit that had ended is
// back if the clock is set back. An earlier release also let in a second spelling.
fn has_visit_for(
  db: State,
  reader: Reader,
  slots: [SlotCard],
  student_id: Str,
  request: Request,
) -> Bool {
  claim result == any slot in slots { is_there_for(db, slot.id, student_id, request) }

  slots.any(slot => {
    db.read_booking(reader, slot.id) is some(booking)
      and booking.has(student_id)
      and request.is_same_question(booking.request)
  })
}

fn openings_in(db: State, reader: Reader, slots: [SlotCard], now: Moment) -> List<Opening> {
  claim are_openings_in(result, db, slots, now)

  slots.filter_map(slot => {
    glimpse = db.read_booking(reader, slot.id)?.seen_from_outside() else :empty
    glimpse.opening(slot, now)
  })
}

fn seat(edit db: State, reader: Reader, student_id: Str, wait: Wait, slot: SlotCard, now: Moment) {
  claim db.booking_in(slot.id) is some(saved)
    and saved.guests == (old db).guests_in(slot.id) + [Guest { student_id, note: wait.note }]
    and wait.request.asks_the_same_spec(saved.request)
    and saved.guests.size <= slot.seats
    and ((old db).booking_in(slot.id) is none
      or (saved.request is :shared(_) and (old db).booking_in(slot.id)?.request == saved.request))
  claim db.bookings.row(slot.id)?.owner == reader.owner
  claim db.bookings.differs_only_at(old db.bookings, slot.id)
  claim db.has_no_new_waits(old db)
  claim not db.waits_in(reader.owner, student_id).has(wait)
  claim every id: Text {
    every other in db.waits_in(reader.owner, id) { (old db).waits_in(reader.owner, id).has(other) }
  }

  // Seating a student never makes room for another.
  claim every card: SlotCard {
    every request: Request {
      has_room(old db, card, request) or not has_room(db, card, request)
    }
  }

  // Nor does it take a visit from anyone.
  claim every slot_id: Text {
    every id: Text {
      every request: Request {
        is_there_for(db, slot_id, id, request) or not is_there_for(old db, slot_id, id, request)
      }
    }
  }

  var booking = Booking { request: wait.request, guests: [Guest { student_id, note: wait.note }] }
  if db.read_booking(reader, slot.id) is some(group) {
    booking = group.joined_by(booking, slot.seats) catch _ {
      panic("the offer suits the wait, and its student isn't in that group")
    }
  }

  db.set_booking(reader.owner, slot.id, booking)
  others = db.waits_of(reader, student_id, now).filter(other => other != wait)
  db.set_waits(reader.owner, student_id, others)
}
