// The course that most scenes begin with.
import server/scenarios { TestClient }
import ./account { joined }
import ./courses
import ./people { invited }
import ./roster

pub data Classroom { professor: TestClient, professor_id: Text, id: Text }

pub fn Classroom.new(professor_name: Str = "Noether", zone: Str = "UTC") -> Classroom {
  (professor, professor_id) = invited(professor_name, :professor)
  id = professor.send(Server.courses.create("Algebra", zone))
  Classroom { professor, professor_id, id }
}

pub fn Classroom.code(self) -> Text { copy @professor.send(Server.roster.list(@id)).code }

// Has someone make an account and join the course.
pub fn Classroom.student(self, name: Str) -> TestClient {
  student = joined(name)
  _ = student.send(Server.roster.join(@code()))
  student
}
