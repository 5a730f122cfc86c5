// These break each rule about the waiting list on purpose, as rules.tests does the others.
import ../share/requests { Request }
import ./booking { booking_of }
import ./classroom { at, march }
import ./rules { broken_rule, course_of, sample_state }
import ./state { Course }

fn wait_for(request: Request, turn: Str) -> Wait {
  Wait { day: march(1), ends: march(2).start_of_day(), request, note: "", turn }
}

// Ann has the only seat at 14:00, on rings, and Bo has a private visit at 14:15. Those are all the
// slots. Cy and then Di wait for rings.
fn full_state() -> State {
  var db = sample_state()
  db.courses.put("algebra", Course {
    ..course_of("noether"),
    topics: ["Rings", "Fields", "Ideals"],
  })

  for id in ["14:30", "14:45"] { db.slots.remove(id) }
  _ = db.slots.update("14:00", slot => { slot.seats = 1 })
  db.set_booking("algebra", "14:00", booking_of(:shared("Rings"), ["ann"]))
  db.set_booking("algebra", "14:15", booking_of(:private, ["bo"]))
  db.set_waits("algebra", "cy", [wait_for(:shared("Rings"), "1")])
  db.set_waits("algebra", "di", [wait_for(:shared("Rings"), "2")])
  db
}

fn verdict(user_id: Str, time: Str = "09:00", make_edit: fn(edit State)) -> Text {
  broken_rule(full_state(), user_id, march(1).at(at(time)), make_edit) else "allowed"
}

test "a student waits only for themselves, in their own course, unless it's paused" {
  rule = "a student waits only for themselves, in their own course, unless it's paused"
  waits = [wait_for(:private, "3")]
  expect verdict("ed", db => db.set_waits("algebra", "ed", waits)) == "allowed"
  expect verdict(each("ann", "noether"), db => db.set_waits("algebra", "ed", waits)) == rule
  expect verdict("noether", db => db.set_waits("algebra", "cy", waits)) == rule
  expect verdict("flo", db => db.set_waits("algebra", "flo", waits)) == rule

  var paused = sample_state()
  paused.paused.put("algebra", ())
  expect broken_rule(paused, "ed", Moment.epoch(), db => db.set_waits("algebra", "ed", waits))
    == rule
}
