// A professor's list of current topics. Changing it never changes a slot that's booked.
import calls
import unicode
import server/backend { Now, Tx, User }
import ../share/requests { Topic }
import ./access { Professor }
import ./state { State }
import ./wait_endings { end_waits }

const max_topics = 20

export query list(user: User, db: State, course_id: Text) -> List<Topic> {
  access.as_professor(db, user, course_id).course.topics
}

export mutation add(user: User, edit db: State, now: Now, course_id: Text, topic: Topic) {
  professor = access.as_professor(db, user, course_id)
  var course = professor.course
  trimmed = Topic.of(unicode.trim(topic)) else fail calls.invalid("Enter a topic.", field: "topic")

  // Two spellings of one topic would split its students between slots.
  if course.topics.any(other => unicode.name_key(other) == unicode.name_key(trimmed)) {
    fail calls.invalid("That topic is already on the list.", field: "topic")
  }

  if course.topics.size >= max_topics {
    fail calls.invalid(
      "The list holds {max_topics} topics. Remove an old one first.",
      field: "topic",
    )
  }

  course.topics.push(as_groups_spell_it(db, professor, trimmed, now))
  db.courses.put(course_id, course)
}

// A topic that was removed may still have groups, which are found by its exact words. Students see
// the result, so a closed visit mustn't affect it.
fn as_groups_spell_it(db: State, professor: Professor, topic: Topic, now: Moment) -> Topic {
  for slot in db.unfinished_slots(professor.course_id, now) {
    if now < slot.span.starts
        and professor.booking(db, slot.id)?.request is some(:shared(words))
        and unicode.name_key(words) == unicode.name_key(topic) {
      return words
    }
  }

  topic
}

export mutation remove(user: User, edit db: State, edit tx: Tx, course_id: Text, topic: Topic) {
  var course = access.as_professor(db, user, course_id).course
  course.topics.retain(other => other != topic)
  db.courses.put(course_id, course)
  end_waits(edit db, edit tx, course_id, course, :topic_removed(topic))
}

// Puts `topic` just ahead of `before`, or else last.
export mutation move(user: User, edit db: State, course_id: Text, topic: Topic, before: Topic?) {
  var course = access.as_professor(db, user, course_id).course
  if not course.topics.has(topic) { fail calls.invalid("That topic has been removed.") }
  course.topics.retain(other => other != topic)
  position = course.topics.find_where(other => other == before) else course.topics.size
  course.topics.insert(position, topic)
  db.courses.put(course_id, course)
}
