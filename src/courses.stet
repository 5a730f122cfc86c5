// Creating and listing courses.
import calls
import tzdata
import server/backend { Tx, User }
import ./access
import ./account
import ./join_codes
import ./state { Course, CourseTitle, State }

pub data CourseCard { key id: Text, title: Text, professor: Text, zone: Text }

pub fn card(db: State, id: Str, course: Course) -> CourseCard {
  professor = account.name_of(db, course.professor_id)
  CourseCard { id, title: course.title, professor, zone: course.zone }
}

export query taught(user: User, db: State) -> List<CourseCard> {
  access.taught_by(db, user).map(id => card(db, id, access.as_professor(db, user, id).course))
}

export query one_taught(user: User, db: State, id: Text) -> CourseCard {
  card(db, id, access.as_professor(db, user, id).course)
}

export query taken(user: User, db: State) -> List<CourseCard> {
  access.taken_by(db, user).map(id => card(db, id, access.as_student(db, user, id).course))
}

export query zones(_user: User) -> List<Text> { tzdata.names() }

// Returns the new course's id.
export mutation create(
  user: User,
  edit db: State,
  edit tx: Tx,
  title: CourseTitle,
  zone: Text,
) -> Text {
  access.check_may_teach(user)
  if tzdata.load(zone) is none {
    fail calls.invalid("Choose a time zone from the list.", field: "zone")
  }

  id = tx.new_id()
  code = join_codes.from_secret(tx.new_id())
  db.courses.insert(id, Course { title, professor_id: user.id, zone, code })
  id
}
