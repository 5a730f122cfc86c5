// Listing, creating, renaming and deleting courses.
import calls { Edit }
import tzdata
import server/backend { Tx, User }
import ./access
import ./account
import ./join_codes
import ./state { Course, CourseTitle, State }

pub data CourseCard {
  key id: Text,
  title: CourseTitle,
  professor: Text,
  zone: Text,
  is_paused: Bool,
}

pub fn card(db: State, id: Str, course: Course) -> CourseCard {
  professor = account.name_of(db, course.professor_id)
  CourseCard { id, title: course.title, professor, zone: course.zone, is_paused: db.is_paused(id) }
}

export query taught(user: User, db: State) -> List<CourseCard> {
  access.taught_by(db, user).map(id => card(db, id, access.as_professor(db, user, id).course))
}

export query one_taught(user: User, db: State, id: Text) -> CourseCard {
  card(db, id, access.as_professor(db, user, id).course)
}

export query taken(user: User, db: State) -> List<CourseCard> {
  access.taken_by(db.enrollments, user)
    .map(id => card(db, id, access.as_student(db, user, id).course))
}

export query zones(_user: User) -> List<Text> { tzdata.names() }

// Returns the new course's id.
export mutation create(
  user: User,
  edit db: State,
  edit tx: Tx,
  title: CourseTitle,
  zone: Text,
) -> Text {
  access.check_may_teach(user)
  if tzdata.load(zone) is none {
    fail calls.invalid("Choose a time zone from the list.", field: "zone")
  }

  id = tx.new_id()
  code = join_codes.from_secret(tx.new_id())
  db.courses.insert(id, Course { title, professor_id: user.id, zone, code })
  id
}

export mutation rename(
  user: User,
  edit db: State,
  id: Text,
  change: Edit<CourseTitle>,
) -> CourseTitle {
  course = access.as_professor(db, user, id).course
  title = change.over(course.title)
  db.courses.put(id, Course { ..course, title })
  title
}

// Erases a course that's over, with its roster, its waits and every note in it.
export mutation delete(user: User, edit db: State, edit tx: Tx, id: Text) {
  _ = access.as_professor(db, user, id)
  for slot_id in db.slots.all_by(it => it.start).under(id).keys() {
    invariant db.has_only_lost_slots(old db, id)

    slot = db.slot_in(id, slot_id)
    if tx.now < slot.span.ends {
      fail calls.invalid(
        "This course has slots that aren't over. Cancel them first, so that students are told."
      )
    }

    db.bookings.remove(slot_id)
    db.slots.remove(slot_id)
  }

  for (_, student_id) in db.enrollments.all().under(id).keys() { db.unenroll(id, student_id) }

  for key in db.waits.all().under(id).keys() {
    invariant db.has_no_new_waits(old db)

    db.waits.remove(key)
  }

  db.courses.remove(id)
}
