// The tests behind the rules about the waiting list. They look inside any course's rows, so a claim
// in main.stet lists who may use them.
import server/private_rows { Private }
import server/saved_state { Tx }
import ./booking { Guest }
import ./booking_rules { opened }
import ./state { State, Wait }

// One student's waits in one course.
pub type Row = Private<List<Wait>>

pub fn saved_waits(row: Row?) -> List<Wait> {
  stored = row else return []
  waits = stored.read(private_rows.read_as(stored.owner)) else return []
  waits
}

// The guest was waiting for this slot's day and question, with this note, and has an hour's notice.
pub fn is_from_list(before: State, after: State, time: Moment, slot_id: Str, guest: Guest) -> Bool {
  slot = after.slots.get(slot_id) else return false
  booking = opened(after.bookings.get(slot_id)) else return false
  slot.span.starts >= time + 60m
    and saved_waits(before.waits.get((slot.course_id, guest.student_id))).any(wait => {
      wait.day == slot.span.day and wait.request == booking.request and wait.note == guest.note
    })
}

// Everyone in the slot came from the list, so whatever it held before has ended. They may include a
// student who has just left it, and was waiting with another question.
pub fn is_refilled(before: State, after: State, time: Moment, slot_id: Str) -> Bool {
  booking = opened(after.bookings.get(slot_id)) else return false
  booking.guests.all(guest => is_from_list(before, after, time, slot_id, guest))
}

// An edit counts as a new wait, so nobody else can change what a student asked for.
pub fn gains_only_own_waits(
  after: State,
  tx: Tx,
  course_id: Str,
  student_id: Str,
  was: Row?,
  now: Row?,
) -> Bool {
  if now is some(row) and row.owner != course_id { return false }

  saved_waits(now).all(wait => saved_waits(was).has(wait))
    or (student_id == tx.user_id
      and after.enrollments.has((course_id, student_id))
      and not after.is_paused(course_id))
}
