// Ends the waits that can no longer be served, and tells their students.
import time { Date }
import server/backend { Tx }
import server/private_rows
import ../share/requests { Topic }
import ./inbox
import ./notice { Notice }
import ./state { Course, State, Wait }
import ./wait_rules { has_no_new_waits }

pub type Ending = paused | topic_removed(Topic) | days_canceled(List<Date>)

fn Ending.covers(self, wait: Wait) -> Bool {
  match self {
    :paused => true
    :topic_removed(topic) => wait.request.topic() == topic
    :days_canceled(days) => days.has(wait.day)
  }
}

// An admin mustn't learn who was waiting, so this returns nothing and can't fail.
pub fn end_waits(edit db: State, edit tx: Tx, course_id: Str, course: Course, ending: Ending)
    fails nothing {
  claim has_no_new_waits(old db, db)

  reader = private_rows.read_as(course_id)
  var news = List<(Text, Notice)>()
  for (_, student_id) in db.waits.all().under(course_id).keys() {
    invariant has_no_new_waits(old db, db)

    waits = db.waits_of(reader, student_id, tx.now)
    ended = waits.filter(wait => ending.covers(wait))
    if ended.is_empty() { continue }

    db.set_waits(course_id, student_id, waits.filter(wait => not ending.covers(wait)))
    for wait in ended { news.push((student_id, :wait_ended(wait.day))) }
  }

  inbox.tell_each(edit db, edit tx, course, news)
}
