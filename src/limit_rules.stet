// The rules about a student's limits, which are checked for every way into a slot or onto the list,
// and proved only for booking. `visits.book` gives the refusals. Don't call its tests from here, or
// a slip in one would be in the rule too.
import server/saved_state { Tx }
import ../share/requests { Request }
import ../share/timetable { SlotCard }
import ./booking_rules { Row, is_lone_edit, keeps_visit, opened, sits_in }
import ./course_rules { teaches }
import ./from_list { had_asked_in, was_just_seated }
import ./state { Slot, State }
import ./wait_rules { current_waits, new_waits }

pub fn guard(before: State, after: State, edit tx: Tx) {
  within_limits = after.bookings.all_changes(before.bookings, (id, _, now) => {
    arrivals_are_within_limits(before, after, tx, id, now)
  })

  tx.guard_rule("a student stays within their limits, however they get a seat", within_limits)

  waits_fit = after.waits.all_changes(before.waits, (key, _, _) => {
    new_waits_are_within_limits(before, after, tx, key.0, key.1)
  })

  tx.guard_rule("a wait counts toward its student's limits", waits_fit)
}

fn arrivals_are_within_limits(
  before: State,
  after: State,
  tx: Tx,
  slot_id: Str,
  now: Row?,
) -> Bool {
  (some(slot), some(booking)) = (after.slots.get(slot_id), opened(now)) else return true
  booking.guests.all(guest => {
    id = guest.student_id
    if keeps_visit(before, after, id, slot_id) { return true }

    // A move or a seat from the list may clash with a visit in another course, since refusing it
    // would reveal that visit. Its student can still edit it.
    is_own_choice = id == tx.user_id
      and not was_just_seated(before, after, tx.now, slot_id, guest)
      and not is_lone_edit(id, before.bookings.get(slot_id), now)
    fits_in_course(before, after, id, slot.course_id, booking.request, tx.now)
      and (not is_own_choice or is_only_visit_then(after, id, slot.card(slot_id), tx.now))
  })
}

fn new_waits_are_within_limits(
  before: State,
  after: State,
  tx: Tx,
  course_id: Str,
  student_id: Str,
) -> Bool {
  new_waits(before, after, course_id, student_id).all(wait => {
    fits_in_course(before, after, student_id, course_id, wait.request, tx.now)
  })
}

// The student has at most three visits and waits there, and just one for this question. An
// earlier release, or a clock that's set back, can leave them with more. Then a change adds none.
fn fits_in_course(
  before: State,
  after: State,
  student_id: Str,
  course_id: Str,
  request: Request,
  time: Moment,
) -> Bool {
  now = load_of(after, student_id, course_id, request, time)
  if now.total <= 3 and now.for_it == 1 { return true }

  was = load_of(before, student_id, course_id, request, time)
  now.total <= max(3, was.total)
    and now.for_it <= max(1, was.for_it)
    and now.visits_for_it <= max(1, was.visits_for_it)
}

// A student's visits and waits in a course, those for one question, and the visits among those.
pub data Load { total: Int, for_it: Int, visits_for_it: Int }

pub fn load_of(db: State, student_id: Str, course_id: Str, request: Request, time: Moment) -> Load {
  slots = slots_held(db, student_id, course_id, time)
  held = slots.filter_map(slot => opened(db.bookings.get(slot.id))?.request)
  all = held + current_waits(db, course_id, student_id, time).map(wait => wait.request)
  Load {
    total: all.size,
    for_it: all.count(other => request.is_same_question(other)),
    visits_for_it: held.count(other => request.is_same_question(other)),
  }
}

fn slots_held(db: State, student_id: Str, course_id: Str, time: Moment) -> List<SlotCard> {
  db.unfinished_slots(course_id, time).filter(slot => sits_in(db, student_id, slot.id))
}

pub fn is_only_visit_then(db: State, student_id: Str, slot: SlotCard, time: Moment) -> Bool {
  taken = db.enrollments.all_with_key(it => it.student, student_id).keys()
  slots = taken.flat_map(((course_id, _)) => db.unfinished_slots(course_id, time))
  not slots.any(other => {
    other.id != slot.id and other.span.overlaps(slot.span) and sits_in(db, student_id, other.id)
  })
}

// ## The part that's proved

// If a student books the slot in this change, then they're within each limit.
pub spec fn books_within_limits(before: State, after: State, tx: Tx, slot_id: Str) -> Bool {
  slot = after.slots.row(slot_id) else return true
  teaches(before, tx, slot.course_id)
    or before.is_seated(tx.user_id, slot_id)
    or (every guest in after.guests_in(slot_id) {
      guest.student_id != tx.user_id or had_asked_in(before, after, tx.now, slot_id, guest)
    })
    or fits_with_other_visits(after, tx.user_id, slot_id, tx.now)
}

pub spec fn fits_with_other_visits(db: State, student_id: Str, slot_id: Str, time: Moment) -> Bool {
  (some(slot), some(booking)) = (db.slots.row(slot_id), db.booking_in(slot_id)) else return false
  has_no_rival = every id: Text {
    if id != slot_id and holds(db, student_id, id, time) {
      not is_rival(db, id, slot, booking.request)
    }
  }

  has_no_rival and not holds_three_others(db, student_id, slot.course_id, slot_id, time)
}

// The student has a seat in this slot, which hasn't ended, and is still in its course.
pub spec fn holds(db: State, student_id: Str, slot_id: Str, time: Moment) -> Bool {
  db.slots.row(slot_id) is some(slot)
    and state.is_unfinished(db.slots, slot.course_id, slot.card(slot_id), time)
    and db.is_enrolled(student_id, slot.course_id)
    and db.is_seated(student_id, slot_id)
}

// The other slot is at the same time, or is for the same question in the same course.
pub spec fn is_rival(db: State, other_id: Str, slot: Slot, request: Request) -> Bool {
  (some(other), some(booking)) = (db.slots.row(other_id), db.booking_in(other_id)) else return false
  (other.span.starts < slot.span.ends and slot.span.starts < other.span.ends)
    or (other.course_id == slot.course_id and request.is_same_question_spec(booking.request))
}

pub spec fn holds_three_others(
  db: State,
  student_id: Str,
  course_id: Str,
  slot_id: Str,
  time: Moment,
) -> Bool {
  any ids: (Text, Text, Text) {
    ids.0 != ids.1 and ids.1 != ids.2 and ids.0 != ids.2 and every id in [ids.0, ids.1, ids.2] {
      id != slot_id and db.slots.row(id)?.course_id == course_id and holds(db, student_id, id, time)
    }
  }
}
