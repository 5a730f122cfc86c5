// The rules about slots that are checked but not proved, and then the test behind a proved one.
import server/saved_state { Tx }
import ./booking_rules { guests_in, is_told }
import ./course_rules { teaches }
import ./from_list { was_just_seated }
import ./state { Slot, State }

pub fn guard(before: State, after: State, edit tx: Tx) {
  apart = after.slots.all_changes(before.slots, (_, _, now) => overlaps_only_itself(after, now))
  tx.guard_rule("a professor never has two slots at once", apart)

  place_told = after.slots.all_changes(before.slots, (id, was, now) => {
    new_place_is_told(before, after, tx, id, was, now)
  })

  tx.guard_rule("a slot's students are told of its new place", place_told)
}

fn overlaps_only_itself(after: State, now: Slot?) -> Bool {
  slot = now else return true
  course = after.courses.get(slot.course_id) else return false
  after.slots_during(course.professor_id, slot.span) == [slot]
}

fn new_place_is_told(
  before: State,
  after: State,
  tx: Tx,
  slot_id: Str,
  was: Slot?,
  now: Slot?,
) -> Bool {
  slot = now else return true
  was?.place == slot.place or guests_in(after.bookings.get(slot_id)).all(guest => {
    was_just_seated(before, after, tx.now, slot_id, guest)
      or is_told(
        before,
        after,
        tx,
        slot.course_id,
        guest.student_id,
        :relocated(slot.span, slot.place),
      )
  })
}

// ## Tests for the proved rules

pub fn is_own_slot(before: State, tx: Tx, was: Slot?, now: Slot?) -> Bool {
  match (was, now) {
    (some(first), some(second)) => teaches(before, tx, first.course_id)
      and second.course_id == first.course_id
      and second.span == first.span
    (some(slot), none) | (none, some(slot)) => teaches(before, tx, slot.course_id)
    (none, none) => true
  }
}
