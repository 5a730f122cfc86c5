// The day that scenes about the waiting list begin with.
import sim
import server/scenarios { TestClient, wait }
import ../share/requests { Request }
import ../share/timetable { Hours }
import ./board
import ./classroom { Classroom, afternoon, at, march }
import ./sheet
import ./topics

pub data FullDay {
  algebra: Classroom,
  ann: TestClient,
  bo: TestClient,
  cy: TestClient,
  di: TestClient,
  eve: TestClient,
  fay: TestClient,
  gus: TestClient,
  hal: TestClient,
  ivy: TestClient,
}

// Today has three slots of two seats. Ann and Bo have rings at 2:00, Cy has a private visit at
// 2:15, and Di has fields without company at 2:30.
pub fn FullDay.with_no_waits() -> FullDay {
  algebra = Classroom()
  for topic in ["Rings", "Fields"] { algebra.professor.send(Server.topics.add(algebra.id, topic)) }
  _ = algebra.post(Hours { ..afternoon(), until: at("14:45"), seats: 2 })

  names = ["Ann", "Bo", "Cy", "Di", "Eve", "Fay", "Gus", "Hal", "Ivy"]
  [ann, bo, cy, di, eve, fay, gus, hal, ivy] =
    names.map(name => algebra.student(name)) else panic("there are nine names")
  ann.send(algebra.booking("14:00", :shared("Rings")))
  bo.send(algebra.booking("14:00", :shared("Rings")))
  cy.send(algebra.booking("14:15", :private))
  di.send(algebra.booking("14:30", :alone("Fields")))
  FullDay { algebra, ann, bo, cy, di, eve, fay, gus, hal, ivy }
}

// Eve, Fay, Gus and Hal then wait, in that order. Ivy has nothing.
pub fn FullDay.new() -> FullDay {
  day = FullDay.with_no_waits()
  day.eve.send(day.algebra.waiting(:shared("Rings"), note: "Part b"))
  day.fay.send(day.algebra.waiting(:private, note: "My grade"))
  day.gus.send(day.algebra.waiting(:shared("Fields")))
  day.hal.send(day.algebra.waiting(:shared("Rings")))
  day
}

pub fn awaited(student: TestClient) -> List<Request> {
  student.send(Server.board.my_waits()).map(waiting => waiting.request)
}

// The names on today's waiting list, in order.
pub fn FullDay.still_waiting(self) -> List<Text> {
  shown = @algebra.professor.send(Server.sheet.for_day(@algebra.id, march(1)))
  shown.waits.map(wait => wait.student.name)
}

// The time is in UTC. Calls then take no time, so they're made at just that moment.
pub fn wait_until(time: Str, day: Int = 1) {
  sim.set_max_delay(0ms)
  wait(march(day).at(at(time)) - Clock.now())
}
