// How claims say that a guest had asked. None of this is ever run.
part of from_list

// ## Twins
// Each is proved equal to the function in from_list.stet that has its name without `_spec`.

spec fn had_asked_spec(
  before: State,
  time: Moment,
  slot: Slot,
  request: Request,
  guest: Guest,
) -> Bool {
  waits = before.waits.row((slot.course_id, guest.student_id))
  slot.span.starts >= time + 60m and has_wait_for(waits, slot.span.day, request, guest.note)
}

spec fn has_wait_for(waits: wait_rules.Row?, day: Date, request: Request, note: Note) -> Bool {
  opaque

  any wait in saved_waits(waits) {
    wait.day == day and wait.note == note and wait.request.asks_the_same_spec(request)
  }
}

pub spec fn all_had_asked_spec(before: State, time: Moment, slot_id: Str, now: Row?) -> Bool {
  (some(slot), some(booking)) = (before.slots.row(slot_id), opened(now)) else return false
  every guest in booking.guests { had_asked_spec(before, time, slot, booking.request, guest) }
}

spec fn rest_had_asked_spec(
  stayers: [Guest],
  before: State,
  time: Moment,
  slot: Slot,
  now: Row?,
) -> Bool {
  match opened(now) {
    none => stayers.is_empty()
    some(booking) => stayers.size <= booking.guests.size
      and booking.guests[..stayers.size] == stayers
      and every i in stayers.size..booking.guests.size {
        had_asked_spec(before, time, slot, booking.request, booking.guests[i])
      }
  }
}

// ## By a slot's id
// These say the same as `had_asked` and `rest_had_asked`, of a slot that they look up in `after`.

pub spec fn had_asked_in(
  before: State,
  after: State,
  time: Moment,
  slot_id: Str,
  guest: Guest,
) -> Bool {
  (some(slot), some(booking)) =
    (after.slots.row(slot_id), after.booking_in(slot_id)) else return false
  had_asked_spec(before, time, slot, booking.request, guest)
}

pub spec fn rest_had_asked_in(
  before: State,
  after: State,
  slot_id: Text,
  stayers: [Guest],
  time: Moment,
) -> Bool {
  guests = after.guests_in(slot_id)
  stayers.size <= guests.size
    and guests[..stayers.size] == stayers
    and every i in stayers.size..guests.size {
      had_asked_in(before, after, time, slot_id, guests[i])
    }
}
