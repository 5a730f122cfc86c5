// The rules about the waiting list that are checked but not proved, and then the test behind the
// proved one.
import time { Date }
import server/private_rows { Private }
import server/saved_state { Tx }
import ../share/requests { Request }
import ../share/timetable { SlotCard }
import ./booking { Booking, Guest }
import ./booking_rules { guests_in, is_told, keeps_visit, opened }
import ./from_list { served_wait, was_just_seated }
import ./limit_rules
import ./notice { Notice }
import ./state { State, Wait }

// One student's waits in one course.
pub type Row = Private<List<Wait>>

pub fn guard(before: State, after: State, edit tx: Tx) {
  still_valid = waits_stay_valid(before, after, tx)
  tx.guard_rule(
    "a wait ends with its topic, its student's place in the course, or a pause",
    still_valid,
  )

  are_full = after.waits.all_changes(before.waits, (key, _, _) => {
    new_waits_are_for_full_days(before, after, tx, key.0, key.1)
  })

  tx.guard_rule("a student only waits for a day whose slots in reach don't suit them", are_full)

  are_served = courses_with_new_room(before, after).all(id => list_is_served(before, after, tx, id))
  tx.guard_rule("room in reach goes to the oldest waits that it suits", are_served)

  are_enabled = after.bookings.all_changes(before.bookings, (id, _, _) => {
    newcomers_are_enabled(before, after, tx, id)
  })

  tx.guard_rule("nobody is seated from the list while their account is disabled", are_enabled)

  seats_told = after.bookings.all_changes(before.bookings, (id, _, _) => {
    newcomers_are_told(before, after, tx, id)
  })

  tx.guard_rule("nobody is seated from the list without being told", seats_told)

  endings_told = after.waits.all_changes(before.waits, (key, _, _) => {
    ended_waits_are_told(before, after, tx, key.0, key.1)
  })

  tx.guard_rule("nobody loses their place on the list without being told", endings_told)
}

// ## Who may go on waiting

// A change to any of these tables can leave a wait that should have ended.
fn waits_stay_valid(before: State, after: State, tx: Tx) -> Bool {
  after.waits.all_changes(
    before.waits,
    (key, _, _) => may_go_on_waiting(before, after, tx, key.0, key.1),
  )
    and after.enrollments.all_changes(
      before.enrollments,
      (key, _, _) => may_go_on_waiting(before, after, tx, key.0, key.1),
    )
    and after.courses.all_changes(
      before.courses,
      (id, _, _) => all_may_go_on_waiting(before, after, tx, id),
    )
    and after.paused.all_changes(
      before.paused,
      (id, _, _) => all_may_go_on_waiting(before, after, tx, id),
    )
}

fn all_may_go_on_waiting(before: State, after: State, tx: Tx, course_id: Str) -> Bool {
  keys = after.waits.all().under(course_id).keys()
  keys.all(key => may_go_on_waiting(before, after, tx, key.0, key.1))
}

// A clock that's set back can revive a wait whose topic has gone, or whose course has paused, since
// its day ended. The next change isn't to blame for that.
fn may_go_on_waiting(before: State, after: State, tx: Tx, course_id: Str, student_id: Str) -> Bool {
  current_waits(after, course_id, student_id, tx.now).all(wait => {
    is_valid(after, course_id, student_id, wait)
      or (current_waits(before, course_id, student_id, tx.now).has(wait)
        and not is_valid(before, course_id, student_id, wait))
  })
}

// The student is in the course, it isn't paused, and the topic is current.
fn is_valid(db: State, course_id: Str, student_id: Str, wait: Wait) -> Bool {
  topics = db.courses.get(course_id)?.topics else return false
  if not db.enrollments.has((course_id, student_id)) or db.is_paused(course_id) { return false }

  // A wait is nearly always spelled as its topic is listed, so `has` is only a shortcut for speed.
  words = wait.request.topic() else return true
  topics.has(words) or topics.any(topic => wait.request.is_about(topic))
}

// ## Who gets a seat

fn has_room_for(wait: Wait, slot: SlotCard, booking: Booking?) -> Bool {
  group = booking else return true
  wait.request is :shared(_)
    and group.guests.size < slot.seats
    and group.request.asks_the_same(wait.request)
}

fn slots_in_reach(db: State, course_id: Str, time: Moment) -> List<SlotCard> {
  db.unfinished_slots(course_id, time).filter(slot => slot.span.starts - time >= 60m)
}

fn new_waits_are_for_full_days(
  before: State,
  after: State,
  tx: Tx,
  course_id: Str,
  student_id: Str,
) -> Bool {
  new_waits(before, after, course_id, student_id).all(wait => {
    slots = slots_in_reach(after, course_id, tx.now).filter(slot => slot.span.day == wait.day)
    not slots.is_empty()
      and slots.all(slot => not has_room_for(wait, slot, opened(after.bookings.get(slot.id))))
  })
}

// The slot is new, has more seats, or has lost a student.
fn has_new_room(before: State, after: State, slot_id: Str) -> Bool {
  slot = after.slots.get(slot_id) else return false
  slot.seats > (before.slots.get(slot_id)?.seats else 0)
    or guests_in(before.bookings.get(slot_id))
      .any(guest => not keeps_visit(before, after, guest.student_id, slot_id))
}

// One change may make room in hundreds of slots, and their course's list is only read once.
fn courses_with_new_room(before: State, after: State) -> List<Text> {
  var slot_ids = List<Text>()
  _ = after.slots.all_changes(before.slots, (id, _, _) => {
    slot_ids.push(id)
    true
  })

  _ = after.bookings.all_changes(before.bookings, (id, _, _) => {
    slot_ids.push(id)
    true
  })

  roomier = slot_ids.filter(id => has_new_room(before, after, id))
  Set.of(roomier.filter_map(id => after.slots.get(id)?.course_id)).into_list()
}

// A slot once the list has been served. A turn is "" unless its guest came from the list just now.
data Outcome {
  day: Date,
  is_empty: Bool,
  has_chair: Bool,
  shared_key: Text?,
  first_turn: Text,
  last_turn: Text,
}

fn outcome_in(before: State, after: State, tx: Tx, slot: SlotCard) -> Outcome {
  booking = opened(after.bookings.get(slot.id))
  turns = (booking?.guests else []).map(guest => {
    served_wait(before, after, tx.now, slot.id, guest)?.turn else ""
  })

  Outcome {
    day: slot.span.day,
    is_empty: booking is none,
    has_chair: turns.size < slot.seats,
    shared_key: shared_key(booking?.request else :private),
    first_turn: turns.first() else "",
    last_turn: turns.max() else "",
  }
}

// Every wait is compared with every slot, so for speed each one's key is only worked out once.
fn shared_key(request: Request) -> Text? {
  if request is :shared(_) { request.question_key() } else { none }
}

// No slot in reach has room for a wait that's left, or gave a later wait a seat that would suit it.
// That leaves out a wait whose student has a visit for its question.
fn list_is_served(before: State, after: State, tx: Tx, course_id: Str) -> Bool {
  keys = after.waits.all().under(course_id).keys()
  left = keys.flat_map(key => current_waits(after, key.0, key.1, tx.now).map(wait => (key.1, wait)))
  if left.is_empty() { return true }

  slots = slots_in_reach(after, course_id, tx.now).map(slot => outcome_in(before, after, tx, slot))
  left.all(((student_id, wait)) => {
    // The first in a slot found it empty, which suits any wait. Those after them joined its topic.
    wanted = shared_key(wait.request)
    has_lost_out = slots.any(slot => {
      wait.day == slot.day
        and (slot.is_empty
          or wait.turn < slot.first_turn
          or ((slot.has_chair or wait.turn < slot.last_turn)
            and wanted is not none
            and wanted == slot.shared_key))
    })

    not has_lost_out
      or limit_rules.load_of(after, student_id, course_id, wait.request, tx.now).visits_for_it > 0
  })
}

fn newcomers_are_enabled(before: State, after: State, tx: Tx, slot_id: Str) -> Bool {
  guests_in(after.bookings.get(slot_id)).all(guest => {
    tx.members.get(guest.student_id)?.disabled != true
      or not was_just_seated(before, after, tx.now, slot_id, guest)
  })
}

// ## Who is told

fn newcomers_are_told(before: State, after: State, tx: Tx, slot_id: Str) -> Bool {
  slot = after.slots.get(slot_id) else return true
  guests_in(after.bookings.get(slot_id)).all(guest => {
    id = guest.student_id
    has_booked = id == tx.user_id and not has_new_room(before, after, slot_id)
    if has_booked or not was_just_seated(before, after, tx.now, slot_id, guest) { return true }

    overlaps_another = not limit_rules.is_only_visit_then(after, id, slot.card(slot_id), tx.now)
    news = Notice.seated(slot.span, slot.place, overlaps_another)
    is_told(before, after, tx, slot.course_id, id, news)
  })
}

// A student needn't be told of a wait that they end, or that ends as they're taken off the roster.
fn ended_waits_are_told(
  before: State,
  after: State,
  tx: Tx,
  course_id: Str,
  student_id: Str,
) -> Bool {
  if student_id == tx.user_id or not after.enrollments.has((course_id, student_id)) { return true }

  left = current_waits(after, course_id, student_id, tx.now)
  current_waits(before, course_id, student_id, tx.now).all(wait => {
    guest = Guest { student_id, note: wait.note }
    left.has(wait)
      or is_told(before, after, tx, course_id, student_id, :wait_ended(wait.day))
      or after.slots_on(course_id, wait.day).any(slot => {
        opened(after.bookings.get(slot.id)) is some(booking)
          and booking.guests.has(guest)
          and booking.request.asks_the_same(wait.request)
      })
  })
}

// ## Tests for the proved rules

// An edit counts as a new wait, so nobody else can change what a student asked for.
pub fn gains_only_own_waits(
  before: State,
  tx: Tx,
  course_id: Str,
  student_id: Str,
  was: Row?,
  now: Row?,
) -> Bool {
  if now is some(row) and row.owner != course_id { return false }

  saved_waits(now).all(wait => saved_waits(was).has(wait))
    or (student_id == tx.user_id
      and before.enrollments.has((course_id, student_id))
      and not before.is_paused(course_id))
}

// ## Helpers for any rule

pub fn saved_waits(row: Row?) -> List<Wait> {
  stored = row else return []
  waits = stored.read(private_rows.read_as(stored.owner)) else return []
  waits
}

pub fn current_waits(db: State, course_id: Str, student_id: Str, time: Moment) -> List<Wait> {
  saved_waits(db.waits.get((course_id, student_id))).filter(wait => time < wait.ends)
}

pub fn new_waits(before: State, after: State, course_id: Str, student_id: Str) -> List<Wait> {
  earlier = saved_waits(before.waits.get((course_id, student_id)))
  saved_waits(after.waits.get((course_id, student_id))).filter(wait => not earlier.has(wait))
}
