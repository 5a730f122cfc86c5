// The two senses in which the rules take a guest to be "from the list":
// - They *had asked*: before the change, they were waiting for just this seat. The proved rules and
//   the claims use this.
// - They were *just seated*: they had asked, and this change has ended that wait. Having asked
//   isn't enough to tell, since a student whose wait is passed over may be in such a slot already.
part from_list_claims

import time { Date }
import ../share/requests { Note, Request }
import ./booking { Guest }
import ./booking_rules { Row, opened }
import ./state { Slot, State, Wait }
import ./wait_rules { current_waits, saved_waits }

// ## Had asked

// The guest was waiting for this slot's day and question, with this note, and has an hour's notice.
pub fn had_asked(before: State, time: Moment, slot: Slot, request: Request, guest: Guest) -> Bool {
  claim result == had_asked_spec(before, time, slot, request, guest)

  slot.span.starts >= time + 60m
    and saved_waits(before.waits.get((slot.course_id, guest.student_id)))
      .any(wait => asks_for(wait, slot, request, guest))
}

fn asks_for(wait: Wait, slot: Slot, request: Request, guest: Guest) -> Bool {
  wait.day == slot.span.day and wait.note == guest.note and wait.request.asks_the_same(request)
}

// Everyone in the slot had asked, so whatever it held before has ended. They may include a student
// who has just left it, and was waiting with another question.
pub fn all_had_asked(before: State, time: Moment, slot_id: Str, now: Row?) -> Bool {
  claim result == all_had_asked_spec(before, time, slot_id, now)

  (some(slot), some(booking)) = (before.slots.get(slot_id), opened(now)) else return false
  booking.guests.all(guest => had_asked(before, time, slot, booking.request, guest))
}

// The slot has these guests, in this order, and anyone after them had asked.
pub fn rest_had_asked(
  stayers: [Guest],
  before: State,
  time: Moment,
  slot: Slot,
  now: Row?,
) -> Bool {
  claim result == rest_had_asked_spec(stayers, before, time, slot, now)

  booking = opened(now) else return stayers.is_empty()
  stayers.size <= booking.guests.size
    and booking.guests[..stayers.size] == stayers
    and booking.guests[stayers.size..].all(
      guest => had_asked(before, time, slot, booking.request, guest)
    )
}

// ## Just seated

pub fn was_just_seated(
  before: State,
  after: State,
  time: Moment,
  slot_id: Str,
  guest: Guest,
) -> Bool {
  served_wait(before, after, time, slot_id, guest) is not none
}

// The wait that this change has turned into the guest's seat.
pub fn served_wait(before: State, after: State, time: Moment, slot_id: Str, guest: Guest) -> Wait? {
  (slot, booking) = (try after.slots.get(slot_id), try opened(after.bookings.get(slot_id)))
  if not had_asked(before, time, slot, booking.request, guest) { return none }

  left = current_waits(after, slot.course_id, guest.student_id, time)
  current_waits(before, slot.course_id, guest.student_id, time)
    .first_where(wait => asks_for(wait, slot, booking.request, guest) and not left.has(wait))
}
