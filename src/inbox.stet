// Tells students what has happened to their visits.
import server/backend { Tx, User }
import server/private_rows { Private }
import ./access
import ./inbox_mail
import ./notice { Notice }
import ./state { Course, CourseTitle, Message, State }

pub data Update { key id: Text, course: Text, text: Text, sent: Moment }

pub fn tell(edit db: State, edit tx: Tx, course: Course, student_id: Str, notice: Notice) {
  tell_each(edit db, edit tx, course, [(Text(student_id), notice)])
}

// Each notice comes with its student's id.
pub fn tell_each(edit db: State, edit tx: Tx, course: Course, news: [(Text, Notice)]) {
  titled = news.map(((student_id, notice)) => (student_id, course.title, notice))
  tell_across_courses(edit db, edit tx, titled)
}

// Each notice comes with its student's id and its course's title. These messages draw just one new
// id, or a gap in anyone's ids would show how many there are. A student's own are numbered, to keep
// them apart and in order.
pub fn tell_across_courses(edit db: State, edit tx: Tx, news: [(Text, CourseTitle, Notice)]) {
  id = tx.new_id()
  var counts = Map<Text, Int>()
  for (student_id, title, notice) in news {
    edit count = counts.get_or_insert(student_id, 0)
    count += 1
    message = Message { course: title, text: notice.text(), sent: tx.now }
    inbox_mail.queue(edit tx, student_id, message)
    db.messages.insert((student_id, "{id}-{count}"), Private(student_id, message))
  }
}

// Gives the oldest first, so that a visit that was moved twice reads in order.
export query list(user: User, db: State) -> List<Update> {
  access.own_messages(db, user).map(((id, message)) => {
    Update { id, course: message.course, text: message.text, sent: message.sent }
  })
}

export mutation dismiss(user: User, edit db: State, id: Text) { db.messages.remove((user.id, id)) }
