// These break each rule about bookings on purpose, as rules.tests does the others.
import ../share/requests { Request }
import ./booking { booking_of }
import ./classroom { at, march }
import ./rules { broken_rule, sample_state, slot_at }
import ./state { Message, Slot }

fn force(edit db: State, slot_id: Str, request: Request, student_ids: [Str]) {
  db.bookings.put(slot_id, Private("algebra", booking_of(request, student_ids)))
}

// Ann and Bo share 14:00, Cy has the same topic at 14:15, and Di has a private visit at 14:30.
fn verdict(user_id: Str, time: Str = "09:00", make_edit: fn(edit State)) -> Text {
  var db = sample_state()
  force(edit db, "14:00", :shared("Rings"), ["ann", "bo"])
  force(edit db, "14:15", :shared("Rings"), ["cy"])
  force(edit db, "14:30", :private, ["di"])
  broken_rule(db, user_id, march(1).at(at(time)), make_edit) else "allowed"
}

test "nobody is added to a private visit" {
  rule = "nobody is added to a private visit, or to a student who wants no company"
  expect verdict(each("ed", "noether"), db => force(edit db, "14:30", :shared("Rings"), [
    "di", "ed",
  ])) == rule
  expect verdict("noether", db => force(edit db, "14:30", :private, ["ed"])) == rule
}

test "a shared slot keeps its topic until its last student leaves" {
  rule = "a shared slot keeps its topic until its last student leaves"
  expect verdict("ann", db => force(edit db, "14:00", :shared("Fields"), ["bo"])) == rule
  expect verdict(each("cy", "noether"), db => force(edit db, "14:15", :private, ["cy"])) == rule
  expect verdict("cy", db => db.bookings.remove("14:15")) == "allowed"
}

test "a slot never has more students than seats" {
  rule = "a slot never has more students than seats"
  expect verdict("ed", db => force(edit db, "14:00", :shared("Rings"), ["ann", "bo", "ed"]))
    == "allowed"
  expect verdict("noether", db => force(edit db, "14:00", :shared("Rings"), [
    "ann", "bo", "cy", "ed",
  ])) == rule
  expect verdict("noether", db => db.slots.put("14:00", Slot { ..slot_at("14:00"), seats: 2 }))
    == "allowed"
  expect verdict("noether", db => db.slots.put("14:00", Slot { ..slot_at("14:00"), seats: 1 }))
    == rule
  expect verdict("noether", db => db.slots.remove("14:30")) == rule
}

test "a student books and cancels only for themselves, in their own course" {
  rule = "a student books and cancels only for themselves, in their own course"
  expect verdict("ed", db => force(edit db, "14:45", :private, ["ed"])) == "allowed"
  expect verdict("ed", db => force(edit db, "14:45", :private, ["ann"])) == rule
  expect verdict("flo", db => force(edit db, "14:45", :private, ["flo"])) == rule
  expect verdict(each("ann", "hilbert", "admin"), db => db.bookings.remove("14:00")) == rule
  expect verdict("ed", db => db.bookings.put("14:45", Private("logic", booking_of(:private, [
    "ed",
  ])))) == rule
}

test "once a slot has started, who is in it can't change" {
  expect verdict("di", time: "14:29:59", db => db.bookings.remove("14:30")) == "allowed"
  expect verdict(each("di", "noether"), time: "14:30", db => db.bookings.remove("14:30"))
    == "once a slot has started, who is in it can't change"
}

fn tell(edit db: State, student_id: Str) {
  message = Message { course: "Algebra", text: "Sorry.", sent: Moment.epoch() }
  db.messages.insert((student_id, "1"), Private(student_id, message))
}

test "nobody loses their slot without being told" {
  told = each("di", "ann")
  outcome = verdict("noether", db => {
    db.bookings.remove("14:30")
    tell(edit db, told)
  })

  expect outcome
    == if told == "di" { "allowed" } else { "nobody loses their slot without being told" }
}

// The professor empties one slot, tells everyone, and says who is then in a group on rings.
fn verdict_on_move(from: Str, into: Str, student_ids: [Str]) -> Text {
  verdict("noether", db => {
    db.bookings.remove(from)
    force(edit db, into, :shared("Rings"), student_ids)
    for id in ["ann", "bo", "cy", "di"] { tell(edit db, id) }
  })
}

test "a student is only moved with their whole group, to their topic on their day" {
  rule = "a student is only moved with their whole group, to their topic on their day"
  expect verdict_on_move("14:00", "14:15", ["cy", "ann", "bo"]) == "allowed"
  expect verdict_on_move("14:00", "14:15", ["cy", "ann"]) == rule
  expect verdict_on_move("14:30", "14:15", ["cy", "di"]) == rule
  expect verdict_on_move("14:45", "14:00", ["ann", "bo", "cy"]) == rule
  expect verdict_on_move("14:15", "14:45", ["cy"]) == rule
}

test "deleting a course only erases a booking unannounced once it's over" {
  time = each("09:00", "14:44", "14:45")
  outcome = verdict("noether", time: time, db => {
    db.bookings.remove("14:30")
    db.courses.remove("algebra")
  })

  expect (outcome == "allowed") == (time == "14:45")
}
