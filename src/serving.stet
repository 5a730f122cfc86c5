// Gives free seats to the students who are waiting for them.
import time { Date }
import server/backend { Tx }
import server/private_rows { Reader }
import ../share/offers { Group, Opening, first_in_reach }
import ../share/requests { Request }
import ../share/timetable { SlotCard }
import ./booking { Booking, Guest }
import ./booking_rules { keeps_others, keeps_topic, opened }
import ./inbox
import ./merging { has_another_visit_during }
import ./notice { Notice }
import ./state { Course, State, Wait }
import ./wait_rules { has_no_new_waits, is_from_list }

// Every change that can make room ends with this, so nobody else is ever offered that room first.
// Its caller mustn't learn who is waiting, or of their other courses, so it returns nothing and
// can't fail.
pub fn serve(edit db: State, edit tx: Tx, course_id: Str, course: Course) fails nothing {
  claim every id: Text { is_same_or_filled(old db, db, course_id, id, old tx.now) }
  claim has_no_new_waits(old db, db)

  // Nobody is left waiting while a slot in reach that day suits them.
  claim db.is_paused(course_id) or leaves_none_suited(db, course_id, old tx.now)

  seated = seat_waits(edit db, private_rows.read_as(course_id), tx.now)
  news = seated.map(((student_id, slot)) => {
    overlaps_another = has_another_visit_during(db, student_id, slot, tx.now)
    (student_id, Notice.seated(slot.span, slot.place, overlaps_another))
  })

  inbox.tell_each(edit db, edit tx, course, news)
}

// Returns who was seated, and where. One pass is enough, since a wait is only passed over on a day
// with no empty slot, where no later one can start a group.
fn seat_waits(edit db: State, reader: Reader, now: Moment) -> List<(Text, SlotCard)> {
  claim every id: Text { is_same_or_filled(old db, db, reader.owner, id, now) }
  claim has_no_new_waits(old db, db)
  claim db.is_paused(reader.owner) or leaves_none_suited(db, reader.owner, now)

  queue = db.queue(reader, now)
  if queue.is_empty() or db.is_paused(reader.owner) { return [] }

  slots = db.unfinished_slots(reader.owner, now)
  var openings = openings_in(db, slots, now), seated = List<(Text, SlotCard)>()
  for done, (student_id, wait) in queue {
    invariant every id: Text { is_same_or_filled(old db, db, reader.owner, id, now) }
    invariant has_no_new_waits(old db, db)
    invariant identical(openings, openings_in(db, slots, now))
    invariant every i in 0..done {
      not db.waits_in(reader.owner, queue[i].0).has(queue[i].1)
        or every slot in slots { not suits(db, slot, queue[i].1.day, queue[i].1.request, now) }
    }

    offer = first_in_reach(openings, wait.request, wait.day) else {
      prove every slot in slots { not suits(db, slot, wait.day, wait.request, now) }
      continue
    }

    seat(edit db, reader, student_id, wait, offer.slot, now)
    seated.push((student_id, offer.slot))
    openings = openings_in(db, slots, now)
  }

  seated
}

fn openings_in(db: State, slots: [SlotCard], now: Moment) -> List<Opening> {
  claim every opening in result {
    slots.has(opening.slot) and opening.is_in_reach == opening.slot.span.is_in_reach(now)
  }

  claim every opening in result {
    (opening.group is none) == (db.booking_in(opening.slot.id) is none)
  }

  claim every slot in slots {
    every request: Request {
      if has_room(db, slot, request) {
        any opening in result { opening.slot == slot and offers.suits(opening, request) }
      }
    }
  }

  slots.filter_map(slot => {
    is_in_reach = slot.span.is_in_reach(now)
    booking =
      opened(db.bookings.get(slot.id)) else return some(Opening { slot, group: none, is_in_reach })
    :shared(topic) = booking.request else return none
    if booking.guests.size >= slot.seats { return none }
    some(Opening { slot, group: Group { topic, size: booking.guests.size }, is_in_reach })
  })
}

fn seat(edit db: State, reader: Reader, student_id: Str, wait: Wait, slot: SlotCard, now: Moment) {
  claim not db.waits_in(reader.owner, student_id).has(wait)
  claim every id: Text {
    every other in db.waits_in(reader.owner, id) { (old db).waits_in(reader.owner, id).has(other) }
  }

  // Seating a student never makes room for another.
  claim every card: SlotCard {
    every request: Request {
      has_room(old db, card, request) or not has_room(db, card, request)
    }
  }

  var booking = Booking { request: wait.request, guests: [Guest { student_id, note: wait.note }] }
  if opened(db.bookings.get(slot.id)) is some(group) {
    booking = group.joined_by(booking, slot.seats) catch _ {
      panic("nobody waits for a topic that they have a visit on")
    }
  }

  db.set_booking(reader.owner, slot.id, booking)
  others = db.waits_of(reader, student_id, now).filter(other => other != wait)
  db.set_waits(reader.owner, student_id, others)
}

// ## For claims

// The slot is empty, or has a group on this topic with a chair to spare.
spec fn has_room(db: State, slot: SlotCard, request: Request) -> Bool {
  group = db.booking_in(slot.id) else return true
  request is :shared(_) and group.request == request and group.guests.size < slot.seats
}

spec fn suits(db: State, slot: SlotCard, day: Date, request: Request, now: Moment) -> Bool {
  slot.span.day == day and slot.span.starts >= now + 60m and has_room(db, slot, request)
}

spec fn leaves_none_suited(db: State, course_id: Str, now: Moment) -> Bool {
  every student_id: Text {
    every wait in db.waits_in(course_id, student_id) {
      every slot: SlotCard {
        if now < wait.ends and state.is_unfinished(db.slots, course_id, slot, now) {
          not suits(db, slot, wait.day, wait.request, now)
        }
      }
    }
  }
}

// The slot has these guests, in this order, and anyone after them is from the waiting list.
pub spec fn has_then_list(
  before: State,
  after: State,
  slot_id: Text,
  stayers: [Guest],
  time: Moment,
) -> Bool {
  guests = after.guests_in(slot_id)
  stayers.size <= guests.size
    and guests[..stayers.size] == stayers
    and every i in stayers.size..guests.size {
      is_from_list(before, after, time, slot_id, guests[i])
    }
}

// The slot is as it was, or else was empty or a group, and has gained students from the list who
// fit.
pub spec fn is_same_or_filled(
  before: State,
  after: State,
  course_id: Str,
  slot_id: Text,
  time: Moment,
) -> Bool {
  (was, now) = (before.bookings.row(slot_id), after.bookings.row(slot_id))
  if identical(was, now) { return true }

  (some(slot), some(booking)) = (before.slots.row(slot_id), opened(now)) else return false
  slot.course_id == course_id
    and now?.owner == course_id
    and not before.is_paused(course_id)
    and slot.span.starts >= time + 60m
    and booking.guests.size <= slot.seats
    and (was is none or (booking.request is :shared(_) and opened(was)?.request == booking.request))
    and has_then_list(before, after, slot_id, before.guests_in(slot_id), time)
}

// This is the form that the rule about a student's own seat needs.
pub spec fn keeps_others_in(
  before: State,
  after: State,
  slot_id: Text,
  student_id: Str,
  time: Moment,
) -> Bool {
  slot = before.slots.row(slot_id) else return true
  keeps_others(
    before,
    time,
    slot,
    student_id,
    before.bookings.row(slot_id),
    after.bookings.row(slot_id),
  )
}

pub spec fn has_left_at_most(
  before: State,
  after: State,
  slot_id: Text,
  student_id: Str,
  time: Moment,
) -> Bool {
  was = before.guests_in(slot_id)
  others = was.filter(guest => guest.student_id != student_id)
  (others.is_empty() or keeps_topic(before.bookings.row(slot_id), after.bookings.row(slot_id)))
    and (has_then_list(before, after, slot_id, was, time)
      or has_then_list(before, after, slot_id, others, time))
}

pub proof fn leaving_keeps_others(
  before: State,
  after: State,
  slot_id: Text,
  student_id: Str,
  time: Moment,
) {
  require identical(before.slots, after.slots)
  require has_left_at_most(before, after, slot_id, student_id, time)
  claim keeps_others_in(before, after, slot_id, student_id, time)
}
