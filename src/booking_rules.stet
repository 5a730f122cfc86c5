// The tests behind the rules about bookings. They look inside every course's rows, so a claim in
// main.stet keeps anything but `State.rules` from calling them.
import server/private_rows { Private }
import server/saved_state { Tx }
import ./booking { Booking, Guest }
import ./rules { teaches }
import ./state { Slot, State }

fn opened(row: Private<Booking>?) -> Booking? {
  stored = try row
  stored.read(private_rows.read_as(stored.owner))
}

fn guests_in(row: Private<Booking>?) -> List<Guest> { opened(row)?.guests else [] }

// A closed booking begins with one guest, by the `where` on its type.
pub fn closed_slots_stay_closed(before: State, after: State) -> Bool {
  after.bookings.all_changes(before.bookings, (_, was, now) => {
    (some(first), some(second)) = (opened(was), opened(now)) else return true
    first.request is :shared(_) or second == first
  })
}

pub fn topics_are_kept(before: State, after: State) -> Bool {
  after.bookings.all_changes(before.bookings, (_, was, now) => {
    (some(first), some(second)) = (opened(was), opened(now)) else return true
    second.request == first.request
  })
}

// A slot could overflow by gaining a student, or by losing seats, as it does when it's removed.
pub fn everyone_fits(before: State, after: State) -> Bool {
  has_room_to_grow = after.bookings.all_changes(before.bookings, (id, was, now) => {
    size = guests_in(now).size
    size <= guests_in(was).size or size <= (after.slots.get(id)?.seats else 0)
  })

  has_room_to_grow and after.slots.all_changes(before.slots, (id, was, now) => {
    seats: Int = now?.seats else 0
    seats >= (was?.seats else 0) or guests_in(after.bookings.get(id)).size <= seats
  })
}

pub fn students_act_for_themselves(before: State, after: State, tx: Tx) -> Bool {
  after.bookings.all_changes(before.bookings, (id, was, now) => {
    course_id = before.slots.get(id)?.course_id else return false
    if now is some(row) and row.owner != course_id { return false }
    if teaches(before, tx, course_id) { return true }

    before.enrollments.has((course_id, tx.user_id))
      and guests_in(was).filter(guest => guest.student_id != tx.user_id)
        == guests_in(now).filter(guest => guest.student_id != tx.user_id)
  })
}

// Deleting a course erases the slots that are over, which takes nothing from their students.
fn is_being_erased(slot: Slot, after: State, tx: Tx) -> Bool {
  slot.span.ends <= tx.now and not after.courses.has(slot.course_id)
}

pub fn started_slots_are_settled(before: State, after: State, tx: Tx) -> Bool {
  after.bookings.all_changes(before.bookings, (id, _, now) => {
    slot = before.slots.get(id) else return false
    tx.now < slot.span.starts or (now is none and is_being_erased(slot, after, tx))
  })
}

pub fn losses_are_told(before: State, after: State, tx: Tx) -> Bool {
  after.bookings.all_changes(before.bookings, (slot_id, was, now) => {
    if before.slots.get(slot_id) is some(slot) and is_being_erased(slot, after, tx) { return true }

    guests_in(was).all(guest => {
      id = guest.student_id
      id == tx.user_id
        or guests_in(now).has(guest)
        or after.messages.count_under(id) > before.messages.count_under(id)
    })
  })
}

pub fn moves_are_merges(before: State, after: State, tx: Tx) -> Bool {
  after.bookings.all_changes(before.bookings, (id, was, now) => {
    moved = guests_in(now)
      .filter(guest => guest.student_id != tx.user_id and not guests_in(was).has(guest))
    if moved.is_empty() { return true }

    (some(slot), some(hosts)) = (before.slots.get(id), opened(was)) else return false
    before.slots_on(slot.course_id, slot.span.day).any(source => {
      opened(before.bookings.get(source.id)) is some(group)
        and group.request == hosts.request
        and group.guests == moved
        and not after.bookings.has(source.id)
    })
  })
}
