// A course is paused while its professor is disabled or may not teach. A query can't see accounts,
// so `State.paused` lists those courses, and whatever changes an account has to call `update`.
import server/backend { Tx }
import server/private_rows
import ./inbox
import ./notice { Notice }
import ./roles
import ./state { Course, State }
import ./wait_endings { end_waits }

// Pauses or resumes each of this person's courses, to match their account.
pub fn update(edit db: State, edit tx: Tx, professor_id: Str) {
  is_teaching = tx.members.get(professor_id) is some(member)
    and not member.disabled
    and roles.may_teach(member.role)

  for (id, course) in db.courses.all_with_key(it => it.professor, professor_id).to_list() {
    invariant db.has_no_new_waits(old db)

    if is_teaching and db.is_paused(id) {
      db.paused.remove(id)
      announce(edit db, edit tx, id, course, :resumed)
    } else if not is_teaching and not db.is_paused(id) {
      db.paused.put(id, ())
      announce(edit db, edit tx, id, course, :paused)
      end_waits(edit db, edit tx, id, course, :paused)
    }
  }
}

// Tells each student who has a visit that hasn't started. An admin mustn't learn who they are, so
// this returns nothing and can't fail.
fn announce(edit db: State, edit tx: Tx, course_id: Str, course: Course, notice: Notice)
    fails nothing {
  reader = private_rows.read_as(course_id)
  upcoming = db.unfinished_slots(course_id, tx.now).filter(slot => tx.now < slot.span.starts)
  guests = upcoming.flat_map(slot => db.read_booking(reader, slot.id)?.guests else [])
  news = Map.of(guests, guest => (guest.student_id, notice)).map((id, told) => (id, told))
  inbox.tell_each(edit db, edit tx, course, news)
}
