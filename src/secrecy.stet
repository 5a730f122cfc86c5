// The proof that a student's view of a course doesn't depend on who booked a closed visit, or why.
import server/backend { Now, User }
import ./access
import ./board
import ./booking { Booking }
import ./state { State }

// Two bookings that the same slot might have had.
pub data Secret { course_id: Text, slot_id: Text, first: Booking, second: Booking }

fn Secret.is_kept_from(self, user: User) -> Bool {
  @first.request is not :shared(_)
    and @second.request is not :shared(_)
    and not @first.has(user.id)
    and not @second.has(user.id)
}

// A refusal could give a secret away too.
type Outcome<T, E> = replied(T) | refused(E)

fn outcome<T, E>(ask: fn() -> T fails E) -> Outcome<T, E> {
  :replied(ask() catch refusal { return :refused(refusal) })
}

// Nothing calls this. It runs the real query with one classmate's visit in a slot and then with
// another's, and claims that the replies are the same.
pub fn board_keeps(
  secret: Secret,
  edit db: State,
  user: User,
  now: Now,
  course_id: Text,
) -> ProofOnly<Bool> fails nothing {
  claim result

  if not secret.is_kept_from(user) { return proof_only(true) }
  db.set_booking(secret.course_id, secret.slot_id, secret.first)
  other_db = copy db
  db.set_booking(secret.course_id, secret.slot_id, secret.second)

  // The board is made from the student's glimpse of each slot, and none of those differs.
  if outcome(() => access.as_student(db, user, course_id)) is :replied(student) {
    slots = db.unfinished_slots(course_id, now)
    (seen, other_seen) = (student.glimpses(db, slots), student.glimpses(other_db, slots))
    prove identical(seen, other_seen)
  }

  reply = outcome(() => board.for_course(user, db, now, course_id))
  other_reply = outcome(() => board.for_course(user, other_db, now, course_id))
  proof_only(identical(reply, other_reply))
}
