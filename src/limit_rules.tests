// These seat Ann without going through `visits.book`, as a later mutation might.
import ./helpers/classroom { at, march }
import ./helpers/states { booking_of, broken_rule, course_of, sample_state, slot_at }

const rule = "a student stays within their limits, however they get a seat"

// Ann has these visits in algebra, and a private one in logic. She then takes algebra's 14:45.
fn verdict(
  held: [Request],
  request: Request,
  time: Str = "09:00",
  logic_at: Str = "16:00",
) -> Text {
  var db = sample_state()
  for i, other in held {
    db.set_booking("algebra", ["14:00", "14:15", "14:30"][i], booking_of(other, ["ann"]))
  }

  db.courses.insert("logic", course_of("hilbert"))
  db.enroll("logic", "ann", "")
  db.slots.insert("logic", Slot { ..slot_at(logic_at), course_id: "logic" })
  db.set_booking("logic", "logic", booking_of(:private, ["ann"]))

  broken = broken_rule(db, "ann", march(1).at(at(time)), after => {
    after.set_booking("algebra", "14:45", booking_of(request, ["ann"]))
  })

  broken else "allowed"
}

test "in each course, a student has one visit for each topic and one private" {
  expect verdict([:shared("Rings")], each(Request.shared("Rings"), Request.alone("Rings"))) == rule
  expect verdict([:private], :private) == rule
  expect verdict([:shared("Rings")], each(Request.shared("Fields"), Request.private)) == "allowed"
}

test "a student holds three visits in a course, and each counts until it ends" {
  three = [Request.shared("Rings"), :alone("Fields"), :private]
  expect verdict(three[..2], :shared("Ideals")) == "allowed"
  expect verdict(three, :shared("Ideals"), time: each("09:00", "14:14:59")) == rule
  expect verdict(three, :shared("Rings"), time: "14:15") == "allowed"
}

test "a student can't book two visits at once, even in different courses" {
  expect verdict([], :private, logic_at: each("14:31", "14:45", "14:59")) == rule
  expect verdict([], :private, logic_at: each("14:30", "15:00")) == "allowed"
}
