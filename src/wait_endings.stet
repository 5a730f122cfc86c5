// Ends the waits that can no longer be served, and tells their students.
import time { Date }
import server/backend { Tx }
import server/private_rows
import ../share/requests { Topic }
import ./inbox
import ./notice { Notice }
import ./state { Course, CourseTitle, State, Wait }

pub type Ending = paused | topic_removed(Topic) | days_canceled(List<Date>)

fn Ending.covers(self, wait: Wait) -> Bool {
  match self {
    :paused => true
    :topic_removed(topic) => wait.request.is_about(topic)
    :days_canceled(days) => days.has(wait.day)
  }
}

// An admin mustn't learn who was waiting, so this returns nothing and can't fail.
pub fn end_waits(edit db: State, edit tx: Tx, course_id: Str, course: Course, ending: Ending)
    fails nothing {
  claim db.has_no_new_waits(old db)

  reader = private_rows.read_as(course_id)
  var news = List<(Text, Notice)>()
  for (_, student_id) in db.waits.all().under(course_id).keys() {
    invariant db.has_no_new_waits(old db)

    waits = db.waits_of(reader, student_id, tx.now)
    ended = waits.filter(wait => ending.covers(wait))
    if ended.is_empty() { continue }

    db.set_waits(course_id, student_id, waits.filter(wait => not ending.covers(wait)))
    for wait in ended { news.push((student_id, :wait_ended(wait.day))) }
  }

  inbox.tell_each(edit db, edit tx, course, news)
}

// Ends every wait of each student who is disabled, since they could neither hear of a seat nor give
// it back. As above, this returns nothing and can't fail.
pub fn end_waits_of_disabled(edit db: State, edit tx: Tx) fails nothing {
  claim db.has_no_new_waits(old db)
  claim every key: (Text, Text) {
    if (old tx).members.get(key.1)?.disabled == true {
      db.waits.row(key) is none
    } else {
      identical(db.waits.row(key), old db.waits.row(key))
    }
  }

  var news = List<(Text, CourseTitle, Notice)>()
  keys = db.waits.all().keys()
  for done, (course_id, student_id) in keys {
    invariant db.has_no_new_waits(old db)
    invariant every i in 0..done {
      tx.members.get(keys[i].1)?.disabled != true or db.waits.row(keys[i]) is none
    }

    if tx.members.get(student_id)?.disabled != true { continue }
    course = db.courses.get(course_id) else panic("a deleted course leaves no waits")
    for wait in db.waits_of(private_rows.read_as(course_id), student_id, tx.now) {
      news.push((student_id, course.title, :wait_ended(wait.day)))
    }

    db.set_waits(course_id, student_id, [])
  }

  inbox.tell_across_courses(edit db, edit tx, news)
}
