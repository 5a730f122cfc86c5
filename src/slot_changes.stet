// What a professor can do to slots that are already posted.
import calls { Seen }
import server/backend { Tx, User }
import ./access
import ./inbox
import ./sheet { Line }
import ./state { State }
import ./wording

// This is refused if anyone has booked or left since the professor looked.
export mutation cancel(
  user: User,
  edit db: State,
  edit tx: Tx,
  course_id: Text,
  seen: Seen<List<Line>>,
) {
  professor = access.as_professor(db, user, course_id)
  lines = seen.value.map(line => sheet.upcoming_line(db, professor, line.slot.id, tx.now))
  seen.check_unchanged(lines, message: sheet.bookings_changed)

  for line in lines {
    // Looking again refuses a slot that's listed twice, whose students would be told twice.
    slot = db.upcoming_slot(course_id, line.slot.id, tx.now)
    db.bookings.remove(line.slot.id)
    db.slots.remove(line.slot.id)

    text: Text =
      "Your visit on {wording.day_and_time(slot.span)} was canceled. Please book another time."
    for attendee in line.attendees { inbox.tell(edit db, edit tx, professor, attendee.id, text) }
  }
}
