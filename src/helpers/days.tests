// The days that scenes begin with, on which students have already booked.
import calls { Edit }
import server/scenarios { TestClient }
import ../../share/timetable { Hours }
import ../courses
import ../roster
import ../sheet
import ../topics
import ./classroom { Classroom, afternoon, at, march, open_for_booking }

pub data BookedDay {
  algebra: Classroom,
  ann: TestClient,
  bo: TestClient,
  cy: TestClient,
  di: TestClient,
  eve: TestClient,
}

// Today has four slots of three seats. Ann and Bo have rings at 2:00, Cy has a private visit at
// 2:15, and Di has fields without company at 2:30. Eve has nothing.
pub fn BookedDay.new() -> BookedDay {
  algebra = Classroom()
  for topic in ["Rings", "Fields"] { algebra.professor.send(Server.topics.add(algebra.id, topic)) }
  _ = algebra.post(afternoon())

  [ann, bo, cy, di, eve] = ["Ann", "Bo", "Cy", "Di", "Eve"].map(name => algebra.student(name))
    else panic("there are five names")
  ann.send(algebra.booking("14:00", :shared("Rings"), note: "Part b"))
  bo.send(algebra.booking("14:00", :shared("Rings")))
  cy.send(algebra.booking("14:15", :private, note: "My grade"))
  di.send(algebra.booking("14:30", :alone("Fields")))
  BookedDay { algebra, ann, bo, cy, di, eve }
}

pub data FullDay {
  algebra: Classroom,
  ann: TestClient,
  bo: TestClient,
  cy: TestClient,
  di: TestClient,
  eve: TestClient,
  fay: TestClient,
  gus: TestClient,
  hal: TestClient,
  ivy: TestClient,
}

// Today has three slots of two seats. Ann and Bo have rings at 2:00, Cy has a private visit at
// 2:15, and Di has fields without company at 2:30.
pub fn FullDay.with_no_waits() -> FullDay {
  algebra = Classroom()
  for topic in ["Rings", "Fields"] { algebra.professor.send(Server.topics.add(algebra.id, topic)) }
  _ = algebra.post(Hours { ..afternoon(), until: at("14:45"), seats: 2 })

  names = ["Ann", "Bo", "Cy", "Di", "Eve", "Fay", "Gus", "Hal", "Ivy"]
  [ann, bo, cy, di, eve, fay, gus, hal, ivy] =
    names.map(name => algebra.student(name)) else panic("there are nine names")
  ann.send(algebra.booking("14:00", :shared("Rings")))
  bo.send(algebra.booking("14:00", :shared("Rings")))
  cy.send(algebra.booking("14:15", :private))
  di.send(algebra.booking("14:30", :alone("Fields")))
  FullDay { algebra, ann, bo, cy, di, eve, fay, gus, hal, ivy }
}

// Eve, Fay, Gus and Hal then wait, in that order. Ivy has nothing.
pub fn FullDay.new() -> FullDay {
  day = FullDay.with_no_waits()
  day.eve.send(day.algebra.waiting(:shared("Rings"), note: "Part b"))
  day.fay.send(day.algebra.waiting(:private, note: "My grade"))
  day.gus.send(day.algebra.waiting(:shared("Fields")))
  day.hal.send(day.algebra.waiting(:shared("Rings")))
  day
}

// The names on today's waiting list, in order.
pub fn FullDay.still_waiting(self) -> List<Text> {
  shown = @algebra.professor.send(Server.sheet.for_day(@algebra.id, march(1)))
  shown.waits.map(wait => wait.student.name)
}

// The student joins another course, whose slots of 15 minutes begin at this time.
pub fn join_physics(student: TestClient, time: Str) -> Classroom {
  physics = Classroom("Meitner")
  _ = physics.post(Hours { ..afternoon(), from: at(time) })
  _ = student.send(Server.roster.join(physics.code()))
  physics
}

// Ann and Cy have rings at 2:00, and Bo at 2:15. Ann and Cy also take physics, whose slots last 15
// minutes.
pub data TwoCourses { algebra: Classroom, physics: Classroom, ann: TestClient, cy: TestClient }

pub fn TwoCourses.new(physics_from: Str) -> TwoCourses {
  (algebra, physics) = (open_for_booking(), Classroom("Meitner"))
  _ = physics.professor.send(Server.courses.rename(physics.id, Edit.of("Algebra", "Physics")))
  _ = physics.post(Hours { ..afternoon(), from: at(physics_from) })
  algebra.student("Bo").send(algebra.booking("14:15", :shared("Rings")))
  (ann, cy) = (algebra.student("Ann"), algebra.student("Cy"))
  for student in [copy ann, copy cy] {
    student.send(algebra.booking("14:00", :shared("Rings")))
    _ = student.send(Server.roster.join(physics.code()))
  }

  TwoCourses { algebra, physics, ann, cy }
}
