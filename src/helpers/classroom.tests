// The course that most scenes begin with. A method that ends in "ing" only builds a call, for
// whoever the scene has send it.
import calls { Edit, ExportCall, Seen }
import sim
import test_tabs { BrowserTab }
import time { Date, TimeOfDay }
import server/scenarios { Checkpoint, TestClient, wait }
import ../../share/requests { Note, Request, Topic }
import ../../share/timetable { Hours, Place, Seats }
import ../board
import ../courses
import ../inbox
import ../merging { Pair }
import ../posting
import ../roster
import ../sheet { Line }
import ../slot_changes { Setup }
import ../state { CourseTitle }
import ../topics
import ../visit_edits { Details }
import ../visits
import ../waiting
import ./users { invited, joined }

// ## Times

// A scene starts on Monday, March 1, 2027, just after 09:00 UTC.
pub fn march(day: Int) -> Date { Date.of(2027, 3, day) else panic("March has no such day") }

pub fn at(time: Str) -> TimeOfDay { TimeOfDay.parse(time) else panic("that isn't a time") }

// The time is in UTC. Calls then take no time, so they're made at just that moment.
pub fn wait_until(time: Str, day: Int = 1) {
  sim.set_max_delay(0ms)
  wait(march(day).at(at(time)) - Clock.now())
}

// Four slots of three seats, from 2:00 today.
pub fn afternoon() -> Hours {
  Hours {
    day: march(1),
    from: at("14:00"),
    until: at("15:00"),
    minutes: 15,
    seats: 3,
    place: "Room 4",
    weeks: 1,
  }
}

// ## The course

pub data Classroom { professor: TestClient, professor_id: Text, id: Text }

pub fn Classroom.new(
  professor_name: Str = "Noether",
  zone: Str = "UTC",
  title: CourseTitle = "Algebra",
) -> Classroom {
  (professor, professor_id) = invited(professor_name, :professor)
  id = professor.send(Server.courses.create(title, zone))
  Classroom { professor, professor_id, id }
}

// A course with three topics and this afternoon's slots.
pub fn open_for_booking(professor_name: Str = "Noether") -> Classroom {
  course = Classroom(professor_name)
  for topic in ["Rings", "Fields", "Ideals"] {
    course.professor.send(Server.topics.add(course.id, topic))
  }

  _ = course.post(afternoon())
  course
}

pub fn Classroom.code(self) -> Text { copy @professor.send(Server.roster.list(@id)).code }

pub fn Classroom.admit(self, student: TestClient) { _ = student.send(Server.roster.join(@code())) }

// Has someone make an account and join the course.
pub fn Classroom.student(self, name: Str) -> TestClient {
  student = joined(name)
  @admit(student)
  student
}

pub fn Classroom.post(self, hours: Hours) -> Int {
  @professor.send(Server.posting.post(@id, hours))
}

// Posts one slot of 15 minutes.
pub fn Classroom.post_one(self, time: Str, day: Int = 1) {
  _ = @post(Hours { ..afternoon(), day: march(day), from: at(time), until: at(time).plus(15m) })
}

pub fn Classroom.lines(self, day: Date? = none) -> List<Line> {
  copy @professor.send(Server.sheet.for_day(@id, day)).lines
}

pub fn Classroom.line(self, time: Str, day: Date? = none) -> Line {
  copy (@lines(day).first_where(line => line.slot.span.from == at(time)) else panic("no such slot"))
}

pub fn Classroom.slot_id(self, time: Str) -> Text { copy @line(time).slot.id }

pub fn Classroom.booking(
  self,
  time: Str,
  request: Request,
  note: Note = "",
  day: Date? = none,
) -> ExportCall<()> {
  Server.visits.book(@id, @line(time, day).slot.id, request, note)
}

pub fn Classroom.canceling(self, time: Str, request: Request) -> ExportCall<()> {
  Server.visits.cancel(@id, @slot_id(time), Seen.of(request))
}

// Each pair is a note, and whether company is welcome.
pub fn Classroom.editing(
  self,
  time: Str,
  topic: Topic?,
  was: (Note, Bool),
  now: (Note, Bool),
) -> ExportCall<Details> {
  change = Edit.of(
    Details { note: was.0, welcomes_company: was.1 },
    Details { note: now.0, welcomes_company: now.1 },
  )
  Server.visit_edits.save(@id, @slot_id(time), topic, change)
}

pub fn Classroom.waiting(self, request: Request, note: Note = "", day: Int = 1) -> ExportCall<()> {
  Server.waiting.start(@id, march(day), request, note)
}

pub fn Classroom.moving(self, from: Str, into: Str) -> ExportCall<()> {
  Server.merging.merge(@id, Seen.of(Pair { from: @line(from), into: @line(into) }))
}

pub fn Classroom.canceling_slots(self, times: [Str], day: Int = 1) -> ExportCall<()> {
  Server.slot_changes.cancel(@id, Seen.of(times.map(time => @line(time, march(day)))))
}

// The booked slots on the professor's sheet, as in "14:00 Rings: Ann, Bo".
pub fn Classroom.summary(self) -> List<Text> {
  @lines().filter_map(line => {
    (request, from) = (try line.request, line.slot.span.from)
    names = line.attendees.map(attendee => attendee.name).join(", ")
    some("{from.hour}:{from.minute.zero_pad(2)} {request.topic() else "private"}: {names}")
  })
}

pub fn Classroom.notes_at(self, time: Str) -> List<Text> {
  @line(time).attendees.map(attendee => attendee.note)
}

pub fn Classroom.open_sheet(self) -> BrowserTab { @professor.open_tab("/teaching/{@id}") }

pub fn Classroom.open_board(self, student: TestClient) -> BrowserTab {
  student.open_tab("/courses/{@id}")
}

pub fn Classroom.set_seats(self, time: Str, seats: Seats) {
  slot = @line(time).slot
  was = Setup { place: slot.place, seats: slot.seats }
  _ = @professor.send(
    Server.slot_changes.rearrange(@id, slot.id, Edit.of(was, Setup { ..was, seats }), false)
  )
}

pub fn Classroom.relocate(self, time: Str, place: Place) {
  slot = @line(time).slot
  was = Setup { place: slot.place, seats: slot.seats }
  change = Edit.of(was, Setup { ..was, place })
  _ = @professor.send(Server.slot_changes.rearrange(@id, slot.id, change, false))
}

// The professor removes a topic, and adds it again in capitals.
pub fn Classroom.respell_fields(self, from: Topic = "Fields") {
  @professor.send(Server.topics.remove(@id, from))
  @professor.send(Server.topics.add(@id, "FIELDS"))
}

// ## What a student has, and is told

pub fn awaited(student: TestClient) -> List<Request> {
  student.send(Server.board.my_waits()).map(waiting => waiting.request)
}

pub fn updates(student: TestClient) -> List<Text> {
  student.send(Server.inbox.list()).map(update => update.text)
}

// What each email to them has said, above its closing link. Spell `name` as it was when they
// joined.
pub fn emails(name: Str, since: Checkpoint) -> List<Text> {
  wait(20s)
  since.outgoing_calls("MAIL {name}@example.com").map(email => {
    lines = email.body.lines().filter(line => not line.is_blank())
    lines[..lines.size - 1].join(" | ")
  })
}

pub fn seated_at(time: Str, place: Str = "Room 4") -> Text {
  "A seat came free, and you're booked for Monday, March 1 at {time} PM ({place}). Please cancel if you can't come."
}
