// A student changes their visit's note, or their mind about company.
import calls { Edit }
import unicode
import server/backend { Tx, User }
import ../share/offers { paused_reason }
import ../share/requests { Note, Request, Topic }
import ./access
import ./board { Board }
import ./serving
import ./state { State }
import ./visits { not_booked }

pub data Details { note: Note, welcomes_company: Bool }

// `topic` is what the visit was for, or none if it was private, so that an old form can't edit a
// later visit in the same slot.
export mutation save(
  user: User,
  edit db: State,
  edit tx: Tx,
  course_id: Text,
  slot_id: Text,
  topic: Topic?,
  change: Edit<Details>,
) -> Details {
  student = access.as_student(db, user, course_id)
  if db.is_paused(course_id) { fail calls.invalid(paused_reason) }
  _ = db.upcoming_slot(course_id, slot_id, tx.now)
  booking = student.booking_to_change(db, tx, slot_id) else fail not_booked()
  :own(seat) = booking.seen_by(user.id) else fail not_booked()
  if seat.request.topic() != topic { fail not_booked() }

  details = change.over(Details { note: seat.note, welcomes_company: seat.request is :shared(_) })
  request: Request = match (topic, details.welcomes_company) {
    (none, false) => :private
    (none, true) => fail calls.invalid("A private visit can't have company.")
    (some(words), true) if seat.request is :alone(_) =>
      :shared(topic_to_share(board.for_course(user, db, tx.now, course_id), slot_id, words))
    (some(words), true) => :shared(words)
    (some(words), false) => :alone(words)
  }

  edited = booking.edited_by(user.id, request, details.note) else fail calls.invalid(
    "You share this slot, so you can't turn company off. To meet alone, cancel and book another time."
  )

  db.set_booking(course_id, slot_id, edited)
  if request != booking.request { serving.serve(edit db, edit tx, course_id, student.course) }
  details
}

// A topic that's removed and added again keeps the spelling of its groups, but not that of a closed
// visit. Groups are found by their exact words, so one that opens has to take the current spelling.
fn topic_to_share(shown: Board, slot_id: Str, topic: Topic) -> Topic {
  others = shown.visits.filter(visit => visit.slot.id != slot_id).map(visit => visit.request)
    + shown.waits.map(wait => wait.request)
  if others.any(other => other.topic() is some(words) and are_alike(words, topic)) {
    fail calls.invalid("You have another visit or a wait for this topic. Give that up first.")
  }

  spellings =
    shown.topics + shown.openings.filter_map(opening => Topic.of(try opening.group?.topic))
  spellings.first_where(words => are_alike(words, topic)) else topic
}

fn are_alike(one: Str, other: Str) -> Bool { unicode.name_key(one) == unicode.name_key(other) }
