// A professor's list of current topics. Changing it never changes a slot that's booked.
import calls
import unicode
import server/backend { User }
import ../share/requests { Topic }
import ./access
import ./state { State }

const max_topics = 20

export query list(user: User, db: State, course_id: Text) -> List<Topic> {
  access.as_professor(db, user, course_id).course.topics
}

export mutation add(user: User, edit db: State, course_id: Text, topic: Topic) {
  var course = access.as_professor(db, user, course_id).course
  trimmed = Topic.of(unicode.trim(topic)) else fail calls.invalid("Enter a topic.", field: "topic")

  // Two spellings of one topic would split its students between slots.
  if course.topics.any(other => unicode.name_key(other) == unicode.name_key(trimmed)) {
    fail calls.invalid("That topic is already on the list.", field: "topic")
  }

  if course.topics.size >= max_topics {
    fail calls.invalid(
      "The list holds {max_topics} topics. Remove an old one first.",
      field: "topic",
    )
  }

  course.topics.push(trimmed)
  db.courses.put(course_id, course)
}

export mutation remove(user: User, edit db: State, course_id: Text, topic: Topic) {
  var course = access.as_professor(db, user, course_id).course
  course.topics.retain(other => other != topic)
  db.courses.put(course_id, course)
}

// Puts `topic` just ahead of `before`, or else last.
export mutation move(user: User, edit db: State, course_id: Text, topic: Topic, before: Topic?) {
  var course = access.as_professor(db, user, course_id).course
  if not course.topics.has(topic) { fail calls.invalid("That topic has been removed.") }
  course.topics.retain(other => other != topic)
  position = course.topics.find_where(other => other == before) else course.topics.size
  course.topics.insert(position, topic)
  db.courses.put(course_id, course)
}
