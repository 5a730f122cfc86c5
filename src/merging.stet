// A professor moves one group into another.
import calls { Seen }
import server/backend { Tx, User }
import ./access
import ./booking { Refusal }
import ./inbox
import ./sheet { Line }
import ./state { State }
import ./wording

pub data Pair { from: Line, into: Line }

table explain(refusal: Refusal) -> Str {
  :closed        => "Only students who welcome company can be moved or joined."
  :other_topic   => "Those groups are on different topics."
  :no_room       => "There aren't enough seats for everyone."
  :already_there => "Those students are already in that slot."
}

// Everyone in `from` moves, or nobody does. Their slot is then empty, for any topic.
export mutation merge(user: User, edit db: State, edit tx: Tx, course_id: Text, seen: Seen<Pair>) {
  professor = access.as_professor(db, user, course_id)
  (from_id, into_id) = (seen.value.from.slot.id, seen.value.into.slot.id)
  from = sheet.upcoming_line(db, professor, from_id, tx.now)
  into = sheet.upcoming_line(db, professor, into_id, tx.now)
  seen.check_unchanged(Pair { from, into }, message: sheet.bookings_changed)
  if from.slot.span.day != into.slot.span.day {
    fail calls.invalid("A group can only move within its day.")
  }

  (some(movers), some(hosts)) = (professor.booking(db, from_id), professor.booking(db, into_id))
    else fail calls.invalid("One of those slots is empty.")
  together = hosts.joined_by(movers, into.slot.seats) catch refusal {
    fail calls.invalid(explain(refusal))
  }

  db.set_booking(course_id, from_id, none)
  db.set_booking(course_id, into_id, together)
  for guest in movers.guests {
    inbox.tell(edit db, edit tx, professor, guest.student_id, news(from, into))
  }
}

fn news(from: Line, into: Line) -> Text {
  "Your visit on {wording.day_and_time(from.slot.span)} has moved to {wording.clock(into.slot.span)} "
    + "({into.slot.place}), to join classmates with the same question."
}
