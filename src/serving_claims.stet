// The terms that claims use for what serving the waiting list does. None of this is ever run.
part of serving

// The slot is empty, or has a group on this topic with a chair to spare.
spec fn has_room(db: State, slot: SlotCard, request: Request) -> Bool {
  group = db.booking_in(slot.id) else return true
  request is :shared(_)
    and group.request.asks_the_same_spec(request)
    and group.guests.size < slot.seats
}

spec fn suits(db: State, slot: SlotCard, day: Date, request: Request, now: Moment) -> Bool {
  slot.span.day == day and slot.span.starts >= now + 60m and has_room(db, slot, request)
}

// Each opening is true of one of these slots, and any slot with room for a request has one that
// suits it.
spec fn are_openings_in(openings: [Opening], db: State, slots: [SlotCard], now: Moment) -> Bool {
  are_true = every opening in openings {
    slots.has(opening.slot)
      and opening.is_in_reach == opening.slot.span.is_in_reach(now)
      and (opening.group is none) == (db.booking_in(opening.slot.id) is none)
  }

  are_true and every slot in slots {
    every request: Request {
      if has_room(db, slot, request) {
        any opening in openings { opening.slot == slot and offers.suits(opening, request) }
      }
    }
  }
}

spec fn is_there_for(db: State, slot_id: Str, student_id: Str, request: Request) -> Bool {
  db.booking_in(slot_id) is some(booking)
    and booking.has(student_id)
    and request.is_same_question_spec(booking.request)
}

// The student has a visit for this question that hasn't ended.
spec fn is_passed_over(
  db: State,
  course_id: Str,
  student_id: Str,
  request: Request,
  now: Moment,
) -> Bool {
  any slot: SlotCard {
    state.is_unfinished(db.slots, course_id, slot, now)
      and is_there_for(db, slot.id, student_id, request)
  }
}

pub spec fn leaves_none_suited(db: State, course_id: Str, now: Moment) -> Bool {
  every student_id: Text {
    every wait in db.waits_in(course_id, student_id) {
      is_passed_over(db, course_id, student_id, wait.request, now) or every slot: SlotCard {
        if now < wait.ends and state.is_unfinished(db.slots, course_id, slot, now) {
          not suits(db, slot, wait.day, wait.request, now)
        }
      }
    }
  }
}

// The slot is as it was, or else was empty or a group, and has gained students from the list who
// fit.
pub spec fn is_same_or_filled(
  before: State,
  after: State,
  course_id: Str,
  slot_id: Text,
  time: Moment,
) -> Bool {
  (was, now) = (before.bookings.row(slot_id), after.bookings.row(slot_id))
  if identical(was, now) { return true }

  (some(slot), some(booking)) =
    (before.slots.row(slot_id), after.booking_in(slot_id)) else return false
  slot.course_id == course_id
    and now?.owner == course_id
    and not before.is_paused(course_id)
    and slot.span.starts >= time + 60m
    and booking.guests.size <= slot.seats
    and (was is none
      or (booking.request is :shared(_) and before.booking_in(slot_id)?.request == booking.request))
    and rest_had_asked_in(before, after, slot_id, before.guests_in(slot_id), time)
}

// A slot that has changed is one of this course's to come, isn't overfull, and kept its question
// and its privacy unless it was refilled. A long export says this for the proofs of `State.rules`,
// which may see no more of it than its claims.
pub spec fn stays_sound(
  before: State,
  after: State,
  course_id: Str,
  slot_id: Text,
  time: Moment,
) -> Bool {
  (was, now) = (before.bookings.row(slot_id), after.bookings.row(slot_id))
  identical(was, now)
    or (before.is_upcoming(course_id, slot_id, time)
      and (now is none or now?.owner == course_id)
      and booking_rules.has_room_to_grow(after, slot_id, was, now)
      and ((booking_rules.stays_closed(was, now) and booking_rules.keeps_topic(was, now))
        or all_had_asked_spec(before, time, slot_id, now)))
}

// Nobody but this student has left the slot, and any newcomer is from the waiting list.
pub spec fn has_left_at_most(
  before: State,
  after: State,
  slot_id: Text,
  student_id: Str,
  time: Moment,
) -> Bool {
  was = before.guests_in(slot_id)
  others = was.filter(guest => guest.student_id != student_id)
  (others.is_empty()
      or booking_rules.keeps_topic(before.bookings.row(slot_id), after.bookings.row(slot_id)))
    and (rest_had_asked_in(before, after, slot_id, was, time)
      or rest_had_asked_in(before, after, slot_id, others, time))
}

// This says the same, in the form that the rule about a student's own seat needs.
pub spec fn keeps_others_in(
  before: State,
  after: State,
  slot_id: Text,
  student_id: Str,
  time: Moment,
) -> Bool {
  slot = before.slots.row(slot_id) else return true
  (was, now) = (before.bookings.row(slot_id), after.bookings.row(slot_id))
  if booking_rules.keeps_others(before, time, slot, student_id, was, now) returns are_kept {
    are_kept
  }
}

pub proof fn leaving_keeps_others(
  before: State,
  after: State,
  slot_id: Text,
  student_id: Str,
  time: Moment,
) {
  require identical(before.slots, after.slots)
  require has_left_at_most(before, after, slot_id, student_id, time)
  claim keeps_others_in(before, after, slot_id, student_id, time)
}
