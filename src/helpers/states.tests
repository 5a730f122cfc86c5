// Saved data that's made by hand, for the tests that break each of `State.rules` on purpose. The
// mutations never do, so nothing else would notice if a rule were weakened or removed.
import server/private_rows { Private }
import server/saved_state
import ../../share/requests { Request }
import ../../share/timetable { Span }
import ../booking { Booking, Guest }
import ../notice { Notice }
import ../roles { Role }
import ../state { Course, Message, Slot, State, empty_state }
import ./classroom { at, march }

pub fn course_of(professor_id: Str, code: Str = "NEW") -> Course {
  Course { title: "Algebra", professor_id, zone: "UTC", code }
}

// Noether teaches algebra to five students, and has four slots of three seats, named for their
// times.
pub fn sample_state() -> State {
  var db = empty_state()
  db.courses.insert("algebra", course_of("noether", code: "OLD"))
  for id in ["ann", "bo", "cy", "di", "ed"] { db.enroll("algebra", id, "") }
  for id in ["14:00", "14:15", "14:30", "14:45"] { db.slots.insert(id, slot_at(id)) }
  db
}

pub fn slot_at(time: Str) -> Slot {
  starts = march(1).at(at(time))
  span = Span { day: march(1), from: at(time), starts, ends: starts + 15m }
  Slot { course_id: "algebra", span, place: "Room 4", seats: 3 }
}

pub fn booking_of(request: Request, student_ids: [Str]) -> Booking {
  Booking { request, guests: student_ids.map(id => Guest { student_id: id, note: "" }) }
}

pub fn force(edit db: State, slot_id: Str, request: Request, student_ids: [Str]) {
  db.bookings.put(slot_id, Private("algebra", booking_of(request, student_ids)))
}

pub fn tell(
  edit db: State,
  student_id: Str,
  notice: Notice,
  course: Str = "Algebra",
  time: Str = "09:00",
) {
  message = Message { course, text: notice.text(), sent: march(1).at(at(time)) }
  db.messages.put((student_id, "1"), Private(student_id, message))
}

table role_of(user_id: Str) -> Role {
  "admin"                => :admin
  "noether" or "hilbert" => :professor
  else                   => :student
}

// Returns the name of the first rule that the edit breaks.
pub fn broken_rule(before: State, user_id: Str, now: Moment, make_edit: fn(edit State)) -> Text? {
  var after = copy before, tx = saved_state.fake_tx(user_id, now, role_of(user_id).rank())
  make_edit(edit after)
  saved_state.run_rules(before, after, edit tx)
  tx.broken_rule.map(rule => "{rule.text()}")
}

pub fn is_allowed(user_id: Str, make_edit: fn(edit State)) -> Bool {
  broken_rule(sample_state(), user_id, Moment.epoch(), make_edit) is none
}

// Ann and Bo share 14:00, Cy has the same topic at 14:15, and Di has a private visit at 14:30.
pub fn verdict(user_id: Str, time: Str = "09:00", make_edit: fn(edit State)) -> Text {
  var db = sample_state()
  force(edit db, "14:00", :shared("Rings"), ["ann", "bo"])
  force(edit db, "14:15", :shared("Rings"), ["cy"])
  force(edit db, "14:30", :private, ["di"])
  broken_rule(db, user_id, march(1).at(at(time)), make_edit) else "allowed"
}
