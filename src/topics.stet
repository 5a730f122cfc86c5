// A professor's list of current topics. Changing it never changes a slot that's booked.
import calls
import server/backend { Now, Tx, User }
import ../share/requests { Topic, is_same_topic, with_single_spaces }
import ./access { Professor }
import ./state { State }
import ./wait_endings { end_waits }

const max_topics = 20

export query list(user: User, db: State, course_id: Text) -> List<Topic> {
  access.as_professor(db, user, course_id).course.listed_topics()
}

export mutation add(user: User, edit db: State, now: Now, course_id: Text, topic: Topic) {
  professor = access.as_professor(db, user, course_id)
  var course = professor.course
  tidied =
    Topic.of(with_single_spaces(topic)) else fail calls.invalid("Enter a topic.", field: "topic")

  // Two spellings of one topic would split its students between slots.
  if course.topics.any(other => is_same_topic(other, tidied)) {
    fail calls.invalid("That topic is already on the list.", field: "topic")
  }

  if course.listed_topics().size >= max_topics {
    fail calls.invalid(
      "The list holds {max_topics} topics. Remove an old one first.",
      field: "topic",
    )
  }

  course.topics.push(as_groups_spell_it(db, professor, tidied, now))
  db.courses.put(course_id, course)
}

// A topic that was removed may still have groups, and is listed as one of them spells it. Students
// see the result, so a closed visit mustn't affect it.
fn as_groups_spell_it(db: State, professor: Professor, topic: Topic, now: Moment) -> Topic {
  spellings = db.unfinished_slots(professor.course_id, now).filter_map(slot => {
    some(:shared(words)) = professor.booking(db, slot.id)?.request else return none
    if now < slot.span.starts and is_same_topic(words, topic) { some(copy words) } else { none }
  })

  if spellings.has(topic) { topic } else { spellings.first() else topic }
}

export mutation remove(user: User, edit db: State, edit tx: Tx, course_id: Text, topic: Topic) {
  var course = access.as_professor(db, user, course_id).course
  course.topics.retain(other => not is_same_topic(other, topic))
  db.courses.put(course_id, course)
  end_waits(edit db, edit tx, course_id, course, :topic_removed(topic))
}

// Puts `topic` just ahead of `before`, or else last.
export mutation move(user: User, edit db: State, course_id: Text, topic: Topic, before: Topic?) {
  var course = access.as_professor(db, user, course_id).course
  listed = copy (course.topics.first_where(other => is_same_topic(other, topic))
    else fail calls.invalid("That topic has been removed."))
  course.topics.retain(other => not is_same_topic(other, topic))
  position = course.topics.find_where(other => before is some(next) and is_same_topic(other, next))
    else course.topics.size
  course.topics.insert(position, listed)
  db.courses.put(course_id, course)
}
