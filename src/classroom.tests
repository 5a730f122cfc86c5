// The course that most scenes begin with.
import time { Date, TimeOfDay }
import server/scenarios { TestClient }
import ../share/timetable { Hours }
import ./account { joined }
import ./courses
import ./people { invited }
import ./posting
import ./roster
import ./sheet { Line }

pub data Classroom { professor: TestClient, professor_id: Text, id: Text }

pub fn Classroom.new(professor_name: Str = "Noether", zone: Str = "UTC") -> Classroom {
  (professor, professor_id) = invited(professor_name, :professor)
  id = professor.send(Server.courses.create("Algebra", zone))
  Classroom { professor, professor_id, id }
}

pub fn Classroom.code(self) -> Text { copy @professor.send(Server.roster.list(@id)).code }

// Has someone make an account and join the course.
pub fn Classroom.student(self, name: Str) -> TestClient {
  student = joined(name)
  _ = student.send(Server.roster.join(@code()))
  student
}

// A scene starts on Monday, March 1, 2027, just after 09:00 UTC.
pub fn march(day: Int) -> Date { Date.of(2027, 3, day) else panic("March has no such day") }

pub fn at(time: Str) -> TimeOfDay { TimeOfDay.parse(time) else panic("that isn't a time") }

// Four slots of three seats, from 2:00 today.
pub fn afternoon() -> Hours {
  Hours {
    day: march(1),
    from: at("14:00"),
    until: at("15:00"),
    minutes: 15,
    seats: 3,
    place: "Room 4",
    weeks: 1,
  }
}

pub fn Classroom.post(self, hours: Hours) -> Int {
  @professor.send(Server.posting.post(@id, hours))
}

pub fn Classroom.lines(self, day: Date? = none) -> List<Line> {
  copy @professor.send(Server.sheet.for_day(@id, day)).lines
}
