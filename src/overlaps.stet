// Whether a student who is moved or seated has to be warned of a visit in another course.
import server/private_rows
import ../share/timetable { SlotCard }
import ./limit_rules  // for the claim only
import ./state { State }

// This looks inside all of the student's courses, so only the student may learn the answer. Don't
// list it in main.stet, which would let any code call it.
pub fn has_another_visit_during(db: State, student_id: Str, slot: SlotCard, now: Moment) -> Bool {
  claim result == any id: Text {
    id != slot.id
      and limit_rules.holds(db, student_id, id, now)
      and db.slots.row(id) is some(other)
      and other.span.starts < slot.span.ends
      and slot.span.starts < other.span.ends
  }

  db.enrollments.all_with_key(it => it.student, student_id).keys().any(((course_id, _)) => {
    reader = private_rows.read_as(course_id)
    db.unfinished_slots(course_id, now).any(other => {
      other.id != slot.id
        and other.span.overlaps(slot.span)
        and db.read_booking(reader, other.id) is some(booking)
        and booking.has(student_id)
    })
  })
}
