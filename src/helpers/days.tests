// The days that scenes begin with, on which students have already booked.
import calls
import server/scenarios { TestClient }
import ../../share/requests { Note }
import ../../share/timetable { Hours }
import ../sheet
import ../topics
import ./classroom { Classroom, afternoon, at, march, open_for_booking }

pub data BookedDay {
  algebra: Classroom,
  ann: TestClient,
  bo: TestClient,
  cy: TestClient,
  di: TestClient,
  eve: TestClient,
}

// Today has four slots of three seats. Ann and Bo have rings at 2:00, Cy has a private visit at
// 2:15, and Di has fields without company at 2:30. Eve has nothing.
pub fn BookedDay.new() -> BookedDay { book_day(afternoon(), "Part b", "My grade") }

fn book_day(hours: Hours, anns_note: Note, cys_note: Note) -> BookedDay {
  algebra = Classroom()
  for topic in ["Rings", "Fields"] { algebra.professor.send(Server.topics.add(algebra.id, topic)) }
  _ = algebra.post(hours)

  [ann, bo, cy, di, eve] = ["Ann", "Bo", "Cy", "Di", "Eve"].map(name => algebra.student(name))
    else panic("there are five names")
  ann.send(algebra.booking("14:00", :shared("Rings"), note: anns_note))
  bo.send(algebra.booking("14:00", :shared("Rings")))
  cy.send(algebra.booking("14:15", :private, note: cys_note))
  di.send(algebra.booking("14:30", :alone("Fields")))
  BookedDay { algebra, ann, bo, cy, di, eve }
}

pub data FullDay {
  algebra: Classroom,
  ann: TestClient,
  bo: TestClient,
  cy: TestClient,
  di: TestClient,
  eve: TestClient,
  fay: TestClient,
  gus: TestClient,
  hal: TestClient,
  ivy: TestClient,
}

// The visits are a BookedDay's, without their notes. They fill today's three slots of two seats.
pub fn FullDay.with_no_waits() -> FullDay {
  BookedDay { algebra, ann, bo, cy, di, eve } =
    book_day(Hours { ..afternoon(), until: at("14:45"), seats: 2 }, "", "")
  [fay, gus, hal, ivy] = ["Fay", "Gus", "Hal", "Ivy"].map(name => algebra.student(name))
    else panic("there are four names")
  FullDay { algebra, ann, bo, cy, di, eve, fay, gus, hal, ivy }
}

// Eve, Fay, Gus and Hal then wait, in that order. Ivy has nothing.
pub fn FullDay.new() -> FullDay {
  day = FullDay.with_no_waits()
  day.eve.send(day.algebra.waiting(:shared("Rings"), note: "Part b"))
  day.fay.send(day.algebra.waiting(:private, note: "My grade"))
  day.gus.send(day.algebra.waiting(:shared("Fields")))
  day.hal.send(day.algebra.waiting(:shared("Rings")))
  day
}

// The names on today's waiting list, in order.
pub fn FullDay.still_waiting(self) -> List<Text> {
  shown = @algebra.professor.send(Server.sheet.for_day(@algebra.id, march(1)))
  shown.waits.map(wait => wait.student.name)
}

// The student joins another course, whose slots of 15 minutes begin at this time.
pub fn join_physics(student: TestClient, time: Str) -> Classroom {
  physics = Classroom("Meitner", title: "Physics")
  _ = physics.post(Hours { ..afternoon(), from: at(time) })
  physics.admit(student)
  physics
}

// Ann and Cy have rings at 2:00, and Bo at 2:15. Ann and Cy also take physics.
pub data TwoCourses { algebra: Classroom, physics: Classroom, ann: TestClient, cy: TestClient }

pub fn TwoCourses.new(physics_from: Str) -> TwoCourses {
  algebra = open_for_booking()
  algebra.student("Bo").send(algebra.booking("14:15", :shared("Rings")))
  (ann, cy) = (algebra.student("Ann"), algebra.student("Cy"))
  for student in [copy ann, copy cy] { student.send(algebra.booking("14:00", :shared("Rings"))) }

  physics = join_physics(ann, physics_from)
  physics.admit(cy)
  TwoCourses { algebra, physics, ann, cy }
}
