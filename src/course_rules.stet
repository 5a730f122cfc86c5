// The rules about courses, their topics and their students that are checked but not proved, and
// then the tests behind the proved ones.
import server/saved_state { Tx }
import ../share/requests { is_same_topic }
import ./booking_rules { opened, sits_in }
import ./roles
import ./state { Course, State }

pub fn guard(before: State, after: State, edit tx: Tx) {
  erased = after.courses.all_changes(before.courses, (id, _, now) => {
    now is not none or has_no_rows_left(after, id)
  })

  tx.guard_rule("a deleted course leaves no slots or students behind", erased)

  one_spelling = after.courses.all_changes(before.courses, (id, was, now) => {
    new_topics_lead_to_groups(after, tx, id, was, now)
  })

  tx.guard_rule("a topic that's added leads to the groups that are on it", one_spelling)
}

// That covers its bookings too, since a slot can't be removed while it has one.
fn has_no_rows_left(after: State, course_id: Str) -> Bool {
  after.enrollments.count_under(course_id) == 0
    and after.waits.count_under(course_id) == 0
    and after.slots.all_by(it => it.start).under(course_id).count() == 0
}

// Groups may have several spellings, and any of those will do.
fn new_topics_lead_to_groups(
  after: State,
  tx: Tx,
  course_id: Str,
  was: Course?,
  now: Course?,
) -> Bool {
  added = (now?.topics else []).filter(topic => not (was?.topics else []).has(topic))
  added.all(topic => {
    spellings = after.unfinished_slots(course_id, tx.now).filter_map(slot => {
      some(:shared(words)) = opened(after.bookings.get(slot.id))?.request else return none
      if is_same_topic(words, topic) and tx.now < slot.span.starts {
        some(copy words)
      } else {
        none
      }
    })

    spellings.is_empty() or spellings.has(topic)
  })
}

// ## Tests for the proved rules

pub fn teaches(db: State, tx: Tx, course_id: Str) -> Bool {
  roles.may_teach(tx.role) and db.courses.get(course_id)?.professor_id == tx.user_id
}

pub fn is_own_course(tx: Tx, was: Course?, now: Course?) -> Bool {
  roles.may_teach(tx.role)
    and (was is none or was?.professor_id == tx.user_id)
    and (now is none or now?.professor_id == tx.user_id)
}

pub fn has_upcoming_seat(db: State, student_id: Str, course_id: Str, time: Moment) -> Bool {
  claim result == any slot_id: Text { db.is_expected(student_id, course_id, slot_id, time) }

  db.unfinished_slots(course_id, time)
    .any(slot => { time < slot.span.starts and sits_in(db, student_id, slot.id) })
}
