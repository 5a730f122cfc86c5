// The rules about who is in a slot that are checked but not proved, and then the tests behind the
// proved ones.
import server/private_rows { Private }
import server/saved_state { Tx }
import ../share/requests { is_same_topic }
import ./booking { Booking, Guest }
import ./course_rules { teaches }
import ./from_list { all_had_asked, rest_had_asked, was_just_seated }
import ./limit_rules
import ./notice { Notice }
import ./state { Message, Slot, State }

pub type Row = Private<Booking>

pub fn guard(before: State, after: State, edit tx: Tx) {
  only_merges = after.bookings.all_changes(before.bookings, (id, was, now) => {
    arrivals_are_a_group(before, after, tx, id, was, now)
  })

  tx.guard_rule(
    "a student is only moved with their whole group, to their topic on their day",
    only_merges,
  )

  in_reach = after.bookings.all_changes(before.bookings, (id, was, _) => {
    moves_give_notice(before, after, tx, id, was)
  })

  tx.guard_rule("nobody is moved to an earlier time with less than an hour's notice", in_reach)

  are_told = after.bookings.all_changes(before.bookings, (id, was, now) => {
    leavers_are_told(before, after, tx, id, was, now)
  })

  tx.guard_rule("nobody loses their slot without being told", are_told)
}

fn arrivals_are_a_group(
  before: State,
  after: State,
  tx: Tx,
  slot_id: Str,
  was: Row?,
  now: Row?,
) -> Bool {
  moved = guests_in(now).filter(guest => {
    guest.student_id != tx.user_id
      and not guests_in(was).has(guest)
      and not was_just_seated(before, after, tx.now, slot_id, guest)
  })

  if moved.is_empty() { return true }

  (some(slot), some(hosts)) = (before.slots.get(slot_id), opened(was)) else return false
  before.slots_on(slot.course_id, slot.span.day).any(source => {
    opened(before.bookings.get(source.id)) is some(group)
      and group.request.asks_the_same(hosts.request)
      and group.guests == moved
      and (not after.bookings.has(source.id)
        or all_had_asked(before, tx.now, source.id, after.bookings.get(source.id)))
  })
}

fn moves_give_notice(before: State, after: State, tx: Tx, slot_id: Str, was: Row?) -> Bool {
  slot = slot_of(before, after, slot_id) else return false
  guests_in(was).all(guest => {
    id = guest.student_id
    if id == tx.user_id or keeps_visit(before, after, id, slot_id) { return true }
    :moved(visit, to, _, _) = fate_of(before, after, tx, slot, id) else return true
    to.starts >= visit.starts or to.starts - tx.now >= 60m
  })
}

fn leavers_are_told(
  before: State,
  after: State,
  tx: Tx,
  slot_id: Str,
  was: Row?,
  now: Row?,
) -> Bool {
  slot = slot_of(before, after, slot_id) else return false
  if is_being_erased(slot, after, tx) { return true }

  guests_in(was).all(guest => {
    id = guest.student_id
    id == tx.user_id
      or (guests_in(now).has(guest) and keeps_topic(was, now))
      or is_told(before, after, tx, slot.course_id, id, fate_of(before, after, tx, slot, id))
  })
}

// What became of a student who lost this slot, going by the rows and not by the mutation.
fn fate_of(before: State, after: State, tx: Tx, lost: Slot, student_id: Str) -> Notice {
  key = (lost.course_id, student_id)
  if before.enrollments.has(key) and not after.enrollments.has(key) { return :removed }

  for slot in after.slots_on(lost.course_id, lost.span.day) {
    guests = guests_in(after.bookings.get(slot.id))
    guest = guests.first_where(other => other.student_id == student_id) else continue
    if not sits_in(before, student_id, slot.id)
        and not was_just_seated(before, after, tx.now, slot.id, guest) {
      overlaps_another = not limit_rules.is_only_visit_then(after, student_id, slot, tx.now)
      return :moved(lost.span, slot.span, slot.place, overlaps_another)
    }
  }

  :canceled(lost.span)
}

// ## Tests for the proved rules

// A closed booking begins with one guest, by the `where` on its type.
pub fn stays_closed(was: Row?, now: Row?) -> Bool {
  (some(first), some(second)) = (opened(was), opened(now)) else return true
  first.request is :shared(_) or second == first
}

pub fn keeps_topic(was: Row?, now: Row?) -> Bool {
  (some(first), some(second)) = (opened(was), opened(now)) else return true
  second.request == first.request
}

// The student had the slot to themselves, and is still first in it with the same question. Their
// note and their choice of company may differ, and so may the spelling of a topic that they open.
// Unless they now welcome company, they still have it to themselves.
pub fn is_lone_edit(student_id: Str, was: Row?, now: Row?) -> Bool {
  (some(first), some(second)) = (opened(was), opened(now)) else return false
  first.guests.size == 1
    and first.guests.first()?.student_id == student_id
    and second.guests.first()?.student_id == student_id
    and (second.request is :shared(_) or second.guests.size == 1)
    and match (first.request, second.request) {
      (:alone(words), :shared(spelling)) => is_same_topic(spelling, words)
      else => second.request.topic() == first.request.topic()
    }
}

pub fn has_room_to_grow(after: State, slot_id: Str, was: Row?, now: Row?) -> Bool {
  size = guests_in(now).size
  size <= guests_in(was).size or size <= (after.slots.get(slot_id)?.seats else 0)
}

// A slot could also overflow by losing seats, as it does when it's removed.
pub fn has_seats_to_spare(after: State, slot_id: Str, was: Slot?, now: Slot?) -> Bool {
  seats: Int = now?.seats else 0
  seats >= (was?.seats else 0) or guests_in(after.bookings.get(slot_id)).size <= seats
}

pub fn is_by_student_or_professor(
  before: State,
  after: State,
  tx: Tx,
  slot_id: Str,
  was: Row?,
  now: Row?,
) -> Bool {
  slot = slot_of(before, after, slot_id) else return false
  course_id = slot.course_id
  if now is some(row) and row.owner != course_id { return false }
  if teaches(before, tx, course_id) { return true }

  // A repair may only seat students from the list.
  if may_be_repair(tx)
      and keeps_topic(was, now)
      and rest_had_asked(guests_in(was), before, tx.now, slot, now) {
    return true
  }

  before.enrollments.has((course_id, tx.user_id))
    and (keeps_others(before, tx.now, slot, tx.user_id, was, now)
      or (is_lone_edit(tx.user_id, was, now)
        and rest_had_asked(guests_in(now)[..1], before, tx.now, slot, now)))
}

// The changes in repairs.stet have no caller. Nor does a visitor's or a job's, which look the same.
fn may_be_repair(tx: Tx) -> Bool { tx.user_id == "" }

// Only this student's seat differs, or else the list has filled the slot, which they may have left.
pub fn keeps_others(
  before: State,
  time: Moment,
  slot: Slot,
  student_id: Str,
  was: Row?,
  now: Row?,
) -> Bool {
  others = guests_in(was).filter(guest => guest.student_id != student_id)
  (others.is_empty() or keeps_topic(was, now))
    and (others == guests_in(now).filter(guest => guest.student_id != student_id)
      or rest_had_asked(others, before, time, slot, now)
      or rest_had_asked(guests_in(was), before, time, slot, now))
}

pub fn is_in_time(before: State, after: State, tx: Tx, slot_id: Str, now: Row?) -> Bool {
  slot = slot_of(before, after, slot_id) else return false
  tx.now < slot.span.starts or (now is none and is_being_erased(slot, after, tx))
}

// ## Helpers for any rule

pub fn opened(row: Row?) -> Booking? {
  stored = try row
  stored.read(private_rows.read_as(stored.owner))
}

pub fn guests_in(row: Row?) -> List<Guest> { opened(row)?.guests else [] }

pub fn sits_in(db: State, student_id: Str, slot_id: Str) -> Bool {
  claim result == db.is_seated(student_id, slot_id)

  guests_in(db.bookings.get(slot_id)).any(guest => guest.student_id == student_id)
}

// A student who leaves a slot may get it back from the waiting list, but that's a new visit.
pub fn keeps_visit(before: State, after: State, student_id: Str, slot_id: Str) -> Bool {
  sits_in(before, student_id, slot_id)
    and sits_in(after, student_id, slot_id)
    and keeps_topic(before.bookings.get(slot_id), after.bookings.get(slot_id))
}

// A slot may be filled from the waiting list by the change that posts it.
fn slot_of(before: State, after: State, slot_id: Str) -> Slot? {
  if before.slots.get(slot_id) is some(slot) { slot } else { after.slots.get(slot_id) }
}

// Deleting a course erases the slots that are over, which takes nothing from their students.
fn is_being_erased(slot: Slot, after: State, tx: Tx) -> Bool {
  slot.span.ends <= tx.now and not after.courses.has(slot.course_id)
}

// This change has saved a message that the student can read, from this course, which says just
// that.
pub fn is_told(
  before: State,
  after: State,
  tx: Tx,
  course_id: Str,
  student_id: Str,
  notice: Notice,
) -> Bool {
  course = before.courses.get(course_id) else return false
  owed = Private(student_id, Message { course: course.title, text: notice.text(), sent: tx.now })
  after.messages.all().under(student_id).keys().any(key => {
    not before.messages.has(key) and after.messages.get(key) == owed
  })
}
