// Proofs that what a student is sent doesn't depend on what they may not know of a booking or a
// wait. Nothing calls them. Each runs a real export with one secret and then with another, and
// claims that the replies, or the refusals, are the same. Add one for each new export for students.
import calls { Edit, Seen }
import time { Date }
import server/backend { Now, Tx, User }
import ../share/requests { Note, Request, Topic }
import ./access
import ./account
import ./board
import ./booking { Booking, Guest }
import ./booking_rules { opened }
import ./courses
import ./inbox
import ./roster
import ./state { State, Wait }
import ./visit_edits { Details }
import ./visits
import ./waiting

// Two bookings that the same slot might have had, and two lists of what someone might be waiting
// for.
pub data Secret {
  course_id: Text,
  slot_id: Text,
  first: Booking,
  second: Booking,
  waiter_id: Text = "",
  first_waits: List<Wait> = [],
  second_waits: List<Wait> = [],
}

// This doesn't use `Booking.seen_by`, or a leak there would change the rule along with the code.
fn Secret.is_kept_from(self, student_id: Str) -> Bool {
  // Anything about anyone else's waits, even whether they have any.
  if @waiter_id == student_id { return false }

  is_outside = not @first.has(student_id) and not @second.has(student_id)
  are_closed = @first.request is not :shared(_) and @second.request is not :shared(_)
  are_alike = @first.request == @second.request and @first.guests.size == @second.guests.size

  // Who booked a closed visit, and why.
  if is_outside and are_closed { return true }

  // Who is in a group that the student hasn't joined, and what they wrote.
  if is_outside { return are_alike }

  // What the others in their own group wrote.
  are_alike
    and without_notes_of_others(@first, student_id) == without_notes_of_others(@second, student_id)
}

fn without_notes_of_others(booking: Booking, student_id: Str) -> List<Guest> {
  booking.guests.map(guest => if guest.student_id == student_id {
    guest
  } else {
    Guest { ..guest, note: "" }
  })
}

// Puts one secret in `db`, and returns a copy that has the other.
fn Secret.plant(self, edit db: State, user: User) -> State {
  proved require @is_kept_from(user.id)
  claim look_alike(db, result, user)
  claim identical(db.messages, result.messages)

  proof glimpses_agree(self, user)
  db.set_booking(@course_id, @slot_id, @first)
  db.set_waits(@course_id, @waiter_id, @first_waits)
  other_db = copy db
  db.set_booking(@course_id, @slot_id, @second)
  db.set_waits(@course_id, @waiter_id, @second_waits)
  other_db
}

// A refusal could give a secret away too.
type Outcome<T, E> = replied(T) | refused(E)

fn outcome<T, E>(ask: fn() -> T fails E) -> Outcome<T, E> {
  :replied(ask() catch refusal { return :refused(refusal) })
}

// ## Queries

pub fn board_keeps(
  secret: Secret,
  edit db: State,
  user: User,
  now: Now,
  course_id: Text,
) -> ProofOnly<Bool> fails nothing {
  claim result

  if not secret.is_kept_from(user.id) { return proof_only(true) }
  other_db = secret.plant(edit db, user)

  // The board is made from the student's glimpse of each slot, and none of those differs.
  if outcome(() => access.as_student(db, user, course_id)) is :replied(student) {
    slots = db.unfinished_slots(course_id, now)
    (seen, other_seen) = (student.glimpses(db, slots), student.glimpses(other_db, slots))
    prove identical(seen, other_seen)
  }

  reply = outcome(() => board.for_course(user, db, now, course_id))
  other_reply = outcome(() => board.for_course(user, other_db, now, course_id))
  proof_only(identical(reply, other_reply))
}

pub fn visit_list_keeps(secret: Secret, edit db: State, user: User, now: Now) -> ProofOnly<Bool>
    fails nothing {
  claim result

  if not secret.is_kept_from(user.id) { return proof_only(true) }
  other_db = secret.plant(edit db, user)
  visit_lists_agree(db, other_db, user, now)
}

pub fn wait_list_keeps(secret: Secret, edit db: State, user: User, now: Now) -> ProofOnly<Bool>
    fails nothing {
  claim result

  if not secret.is_kept_from(user.id) { return proof_only(true) }
  other_db = secret.plant(edit db, user)
  wait_lists_agree(db, other_db, user, now)
}

pub fn other_queries_keep(secret: Secret, edit db: State, user: User, code: Text) -> ProofOnly<Bool>
    fails nothing {
  claim result

  if not secret.is_kept_from(user.id) { return proof_only(true) }
  other_db = secret.plant(edit db, user)
  replies = (
    outcome(() => account.me(user, db)),
    outcome(() => courses.taken(user, db)),
    outcome(() => inbox.list(user, db)),
    outcome(() => roster.invitation(user, db, code)),
  )
  other_replies = (
    outcome(() => account.me(user, other_db)),
    outcome(() => courses.taken(user, other_db)),
    outcome(() => inbox.list(user, other_db)),
    outcome(() => roster.invitation(user, other_db, code)),
  )
  proof_only(identical(replies, other_replies))
}

// ## Mutations

pub fn booking_keeps(
  secret: Secret,
  edit db: State,
  edit tx: Tx,
  user: User,
  course_id: Text,
  slot_id: Text,
  request: Request,
  note: Note,
) -> ProofOnly<Bool> fails nothing {
  claim result

  if not secret.is_kept_from(user.id) { return proof_only(true) }
  var other_db = secret.plant(edit db, user)

  // A refusal may depend on the student's other visits.
  _ = visit_lists_agree(db, other_db, user, tx.now)
  held = outcome(() => board.my_visits(user, db, tx.now))
  other_held = outcome(() => board.my_visits(user, other_db, tx.now))
  prove identical(held, other_held)

  // It may also depend on whether the slot would take them.
  listed = request.as_listed(db.courses.get(course_id)?.topics else []) else request
  newcomer = Booking { request: listed, guests: [Guest { student_id: user.id, note }] }
  seats = db.slots.get(slot_id)?.seats else 1
  if opened(db.bookings.get(slot_id)) is some(one)
      and opened(other_db.bookings.get(slot_id)) is some(other) {
    prove identical(one.seen_by(user.id), other.seen_by(user.id))
    answer = outcome(() => { _ = one.joined_by(newcomer, seats) })
    other_answer = outcome(() => { _ = other.joined_by(newcomer, seats) })
    prove identical(answer, other_answer)
  }

  reply = outcome(() => visits.book(user, edit db, edit tx, course_id, slot_id, request, note))

  // allow(lost-edit): only the reply is compared
  other_reply =
    outcome(() => visits.book(user, edit other_db, edit tx, course_id, slot_id, request, note))
  proof_only(identical(reply, other_reply))
}

pub fn canceling_keeps(
  secret: Secret,
  edit db: State,
  edit tx: Tx,
  user: User,
  course_id: Text,
  slot_id: Text,
  seen: Seen<Request>,
) -> ProofOnly<Bool> fails nothing {
  claim result

  if not secret.is_kept_from(user.id) { return proof_only(true) }
  var other_db = secret.plant(edit db, user)
  reply = outcome(() => visits.cancel(user, edit db, edit tx, course_id, slot_id, seen))

  // allow(lost-edit): only the reply is compared
  other_reply = outcome(() => visits.cancel(user, edit other_db, edit tx, course_id, slot_id, seen))
  proof_only(identical(reply, other_reply))
}

pub fn editing_keeps(
  secret: Secret,
  edit db: State,
  edit tx: Tx,
  user: User,
  course_id: Text,
  slot_id: Text,
  topic: Topic?,
  change: Edit<Details>,
) -> ProofOnly<Bool> fails nothing {
  claim result

  if not secret.is_kept_from(user.id) { return proof_only(true) }
  var other_db = secret.plant(edit db, user)
  proof boards_agree(db, other_db, user, tx.now, course_id)

  // The answer is worked out from the student's screen and their glimpse of the slot.
  screen = outcome(() => board.for_course(user, db, tx.now, course_id))
  other_screen = outcome(() => board.for_course(user, other_db, tx.now, course_id))
  prove identical(screen, other_screen)
  if opened(db.bookings.get(slot_id)) is some(one)
      and opened(other_db.bookings.get(slot_id)) is some(other) {
    prove identical(one.seen_by(user.id), other.seen_by(user.id))
  }

  reply = outcome(() => visit_edits.save(user, edit db, edit tx, course_id, slot_id, topic, change))

  // allow(lost-edit): only the reply is compared
  other_reply =
    outcome(() => visit_edits.save(user, edit other_db, edit tx, course_id, slot_id, topic, change))
  proof_only(identical(reply, other_reply))
}

pub fn waiting_keeps(
  secret: Secret,
  edit db: State,
  edit tx: Tx,
  user: User,
  course_id: Text,
  day: Date,
  request: Request,
  note: Note,
) -> ProofOnly<Bool> fails nothing {
  claim result

  if not secret.is_kept_from(user.id) { return proof_only(true) }
  var other_db = secret.plant(edit db, user)
  proof boards_agree(db, other_db, user, tx.now, course_id)
  reply = outcome(() => waiting.start(user, edit db, edit tx, course_id, day, request, note))

  // allow(lost-edit): only the reply is compared
  other_reply =
    outcome(() => waiting.start(user, edit other_db, edit tx, course_id, day, request, note))
  proof_only(identical(reply, other_reply))
}

pub fn stopping_keeps(
  secret: Secret,
  edit db: State,
  edit tx: Tx,
  user: User,
  course_id: Text,
  day: Date,
  request: Request,
) -> ProofOnly<Bool> fails nothing {
  claim result

  if not secret.is_kept_from(user.id) { return proof_only(true) }
  var other_db = secret.plant(edit db, user)
  reply = outcome(() => waiting.stop(user, edit db, edit tx, course_id, day, request))

  // allow(lost-edit): only the reply is compared
  other_reply = outcome(() => waiting.stop(user, edit other_db, edit tx, course_id, day, request))
  proof_only(identical(reply, other_reply))
}

pub fn leaving_keeps(
  secret: Secret,
  edit db: State,
  edit tx: Tx,
  user: User,
  course_id: Text,
) -> ProofOnly<Bool> fails nothing {
  claim result

  if not secret.is_kept_from(user.id) { return proof_only(true) }
  var other_db = secret.plant(edit db, user)
  reply = outcome(() => roster.leave(user, edit db, edit tx, course_id))

  // allow(lost-edit): only the reply is compared
  other_reply = outcome(() => roster.leave(user, edit other_db, edit tx, course_id))
  proof_only(identical(reply, other_reply))
}

// ## Steps that those proofs share

// The student gets the same glimpse of each slot in both, and has the same waits.
spec fn look_alike(db: State, other_db: State, user: User) -> Bool {
  identical(db.names, other_db.names)
    and identical(db.courses, other_db.courses)
    and identical(db.slots, other_db.slots)
    and identical(db.enrollments, other_db.enrollments)
    and identical(db.paused, other_db.paused)
    and (every id: Text {
      identical(db.waits.row((id, user.id)), other_db.waits.row((id, user.id)))
    })
    and every id: Text {
      db.bookings.row(id)?.owner == other_db.bookings.row(id)?.owner
        and match (db.booking_in(id), other_db.booking_in(id)) {
          (some(one), some(other)) => identical(one.seen_by(user.id), other.seen_by(user.id))
          (none, none) => true
          else => false
        }
    }
}

proof fn glimpses_agree(secret: Secret, user: User) {
  require secret.is_kept_from(user.id)
  claim identical(secret.first.seen_by(user.id), secret.second.seen_by(user.id))
}

proof fn boards_agree(db: State, other_db: State, user: User, now: Now, course_id: Text) {
  require look_alike(db, other_db, user)
  claim if board.for_course(user, db, now, course_id) returns one
      and board.for_course(user, other_db, now, course_id) returns other {
    identical(one, other)
  }
}

fn visit_lists_agree(db: State, other_db: State, user: User, now: Now) -> ProofOnly<Bool> {
  proved require look_alike(db, other_db, user)
  claim result

  prove every id: Text {
    if board.for_course(user, db, now, id) returns one
        and board.for_course(user, other_db, now, id) returns other {
      identical(one, other)
    }
  } by {
    boards_agree(db, other_db, user, now, id)
  }

  course_ids = access.taken_by(db.enrollments, user)
  boards = outcome(() => course_ids.map(id => board.for_course(user, db, now, id)))
  other_boards = outcome(() => course_ids.map(id => board.for_course(user, other_db, now, id)))
  prove (boards is :replied(_)) == (other_boards is :replied(_))
  prove identical(boards, other_boards)

  reply = outcome(() => board.my_visits(user, db, now))
  other_reply = outcome(() => board.my_visits(user, other_db, now))
  prove if reply is :replied(one) and other_reply is :replied(other) { identical(one, other) }
  proof_only(identical(reply, other_reply))
}

proof fn waits_agree(db: State, other_db: State, user: User, now: Now, course_id: Text) {
  require look_alike(db, other_db, user)
  claim if board.waits_in_course(user, db, now, course_id) returns one
      and board.waits_in_course(user, other_db, now, course_id) returns other {
    identical(one, other)
  }
}

fn wait_lists_agree(db: State, other_db: State, user: User, now: Now) -> ProofOnly<Bool> {
  proved require look_alike(db, other_db, user)
  claim result

  course_ids = access.taken_by(db.enrollments, user)
  prove every id: Text {
    if board.waits_in_course(user, db, now, id) returns one
        and board.waits_in_course(user, other_db, now, id) returns other {
      identical(one, other)
    }
  } by {
    waits_agree(db, other_db, user, now, id)
  }

  lists = outcome(() => course_ids.map(id => board.waits_in_course(user, db, now, id)))
  other_lists = outcome(() => course_ids.map(id => board.waits_in_course(user, other_db, now, id)))
  prove (lists is :replied(_)) == (other_lists is :replied(_))
  prove identical(lists, other_lists)

  reply = outcome(() => board.my_waits(user, db, now))
  other_reply = outcome(() => board.my_waits(user, other_db, now))
  proof_only(identical(reply, other_reply))
}
