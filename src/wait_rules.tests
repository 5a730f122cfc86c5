import server/members
import server/saved_state
import ../share/requests { Request }
import ./helpers/classroom { at, march }
import ./helpers/states { booking_of, broken_rule, course_of, force, sample_state, slot_at, tell }
import ./state { Course, Slot, database }

fn wait_for(request: Request, turn: Str) -> Wait {
  Wait { day: march(1), ends: march(2).start_of_day(), request, note: "", turn }
}

// Ann has the only seat at 14:00, on rings, and Bo has a private visit at 14:15. Those are all the
// slots. Cy and then Di wait for rings.
fn full_state() -> State {
  var db = sample_state()
  db.courses.put("algebra", Course {
    ..course_of("noether"),
    topics: ["Rings", "Fields", "Ideals"],
  })

  for id in ["14:30", "14:45"] { db.slots.remove(id) }
  _ = db.slots.update("14:00", slot => { slot.seats = 1 })
  db.set_booking("algebra", "14:00", booking_of(:shared("Rings"), ["ann"]))
  db.set_booking("algebra", "14:15", booking_of(:private, ["bo"]))
  db.set_waits("algebra", "cy", [wait_for(:shared("Rings"), "1")])
  db.set_waits("algebra", "di", [wait_for(:shared("Rings"), "2")])
  db
}

fn verdict(user_id: Str, time: Str = "09:00", make_edit: fn(edit State)) -> Text {
  broken_rule(full_state(), user_id, march(1).at(at(time)), make_edit) else "allowed"
}

test "a student waits only for themselves, in their own course, unless it's paused" {
  rule = "a student waits only for themselves, in their own course, unless it's paused"
  waits = [wait_for(:private, "3")]
  expect verdict("ed", db => db.set_waits("algebra", "ed", waits)) == "allowed"
  expect verdict(each("ann", "noether"), db => db.set_waits("algebra", "ed", waits)) == rule
  expect verdict("noether", db => db.set_waits("algebra", "cy", waits)) == rule
  expect verdict("flo", db => db.set_waits("algebra", "flo", waits)) == rule

  var paused = sample_state()
  paused.paused.put("algebra", ())
  expect broken_rule(paused, "ed", Moment.epoch(), db => db.set_waits("algebra", "ed", waits))
    == rule
}

// Seats these students from the list, and tells them.
fn seat(edit db: State, slot_id: Str, request: Request, student_ids: [Str], time: Str = "09:00") {
  force(edit db, slot_id, request, student_ids)
  for id in student_ids {
    db.set_waits("algebra", id, [])
    tell(edit db, id, :seated(slot_at(slot_id).span, "Room 4", false), time: time)
  }
}

const in_order = "room in reach goes to the oldest waits that it suits"

test "nobody is left waiting while a slot in reach suits them, however the room appeared" {
  time = each("13:00", "13:15:01")
  expected = if time == "13:00" { in_order } else { "allowed" }
  expect verdict("ann", time: time, db => db.bookings.remove("14:00")) == expected
  expect verdict("noether", time: time, db => db.slots.put("14:00", slot_at("14:00"))) == expected
  expect verdict("noether", db => db.slots.put("15:00", slot_at("15:00"))) == in_order
  expect verdict("bo", db => seat(edit db, "14:15", :shared("Rings"), ["cy"])) == in_order
  expect verdict("bo", db => seat(edit db, "14:15", :shared("Rings"), ["cy", "di"])) == "allowed"
}

test "nobody loses a seat to someone who asked later" {
  winner = each("cy", "di")
  on_joining = verdict("noether", db => {
    db.slots.put("14:00", Slot { ..slot_at("14:00"), seats: 2 })
    seat(edit db, "14:00", :shared("Rings"), [winner])
    force(edit db, "14:00", :shared("Rings"), ["ann", winner])
  })

  expect on_joining == if winner == "cy" { "allowed" } else { in_order }

  var before = full_state()
  before.set_waits("algebra", "ed", [wait_for(:private, if winner == "cy" { "3" } else { "0" })])
  on_emptying = broken_rule(before, "bo", march(1).at(at("09:00")), db => {
    seat(edit db, "14:15", :private, ["ed"])
  })

  expect (on_emptying is none) == (winner == "di")
}

test "nobody is seated from the list without having asked for just that, an hour ahead" {
  user_id = each("ann", "noether")
  rule = "a shared slot keeps its topic until its last student leaves"
  expect verdict(user_id, db => seat(edit db, "14:00", :alone("Rings"), ["cy"])) == rule
  expect verdict(user_id, db => seat(edit db, "14:00", :shared("Fields"), ["cy"])) == rule

  for (id, time) in [("cy", "13:00"), ("cy", "13:00:01"), ("ed", "13:00")] {
    outcome = verdict(user_id, time: time, db => {
      seat(edit db, "14:00", :shared("Rings"), [id], time: time)
      tell(edit db, "ann", :canceled(slot_at("14:00").span), time: time)
    })

    expect (outcome == "allowed") == (id == "cy" and time == "13:00")
  }
}

test "a wait doesn't let anyone into a private visit, or let a student take another's seat" {
  expect verdict(each("cy", "noether"), db => seat(edit db, "14:15", :shared("Rings"), [
    "bo", "cy",
  ])) == "nobody is added to a private visit, or to a student who wants no company"
  expect verdict(each("cy", "ed"), db => seat(edit db, "14:15", :shared("Rings"), ["cy", "di"]))
    == "a student books and cancels only for themselves, in their own course"
}

test "a change that nobody made only seats students from the list" {
  var before = full_state()
  before.slots.put("14:00", slot_at("14:00"))
  group = each("ann cy", "ann ed", "cy")
  broken = broken_rule(before, "", march(1).at(at("09:00")), db => {
    seat(edit db, "14:00", :shared("Rings"), ["cy"])
    force(edit db, "14:00", :shared("Rings"), group.words().list())
  })

  rule = "a student books and cancels only for themselves, in their own course"
  expect (broken else "allowed") == if group == "ann cy" { "allowed" } else { rule }
}

test "nobody is seated from the list without being told when and where to come" {
  span = slot_at("14:00").span
  right = Notice.seated(span, "Room 4", false)
  news = each(
    Notice.seated(span, "Room 4", false),
    Notice.seated(span, "Library", false),
    Notice.seated(span, "Room 4", true),
    Notice.wait_ended(march(1)),
  )

  outcome = verdict("ann", db => {
    seat(edit db, "14:00", :shared("Rings"), ["cy"])
    tell(edit db, "cy", news)
  })

  rule = "nobody is seated from the list without being told"
  expect outcome == if news == right { "allowed" } else { rule }
}

test "nobody is seated from the list while their account is disabled" {
  var before = full_state(), tx = saved_state.fake_tx("ann", march(1).at(at("09:00")), 0)
  id = copy members.add_account(edit tx, "flo", members.no_password(), database).id
  before.enroll("algebra", id, "")
  before.set_waits("algebra", id, [wait_for(:shared("Rings"), "0")])
  is_disabled = each(false, true)
  if is_disabled {
    members.disable(edit tx, id, members.allowed_by_app(), database)
  }

  var after = copy before
  seat(edit after, "14:00", :shared("Rings"), [id])
  saved_state.run_rules(before, after, edit tx)
  rule = "nobody is seated from the list while their account is disabled"
  expect (tx.broken_rule.map(broken => "{broken.text()}") else "allowed")
    == if is_disabled { rule } else { "allowed" }
}

test "nobody loses their place on the list without being told" {
  rule = "nobody loses their place on the list without being told"
  expect verdict("cy", db => db.set_waits("algebra", "cy", [])) == "allowed"
  expect verdict(each("di", "noether"), db => db.set_waits("algebra", "cy", [])) == rule

  day = each(1, 2)
  outcome = verdict("noether", db => {
    db.set_waits("algebra", "cy", [])
    tell(edit db, "cy", :wait_ended(march(day)))
  })

  expect outcome == if day == 1 { "allowed" } else { rule }
}

test "a wait ends with its topic, its student's place in the course, or a pause" {
  rule = "a wait ends with its topic, its student's place in the course, or a pause"
  expect verdict("noether", db => db.courses.put("algebra", course_of("noether"))) == rule
  expect verdict("cy", db => db.unenroll("algebra", "cy")) == rule
  expect verdict("admin", time: "15:00", db => db.paused.put("algebra", ())) == rule
  expect verdict("ed", db => db.set_waits("algebra", "ed", [wait_for(:alone("Units"), "3")]))
    == rule
}

test "a wait counts toward its student's limits" {
  rule = "a wait counts toward its student's limits"
  three = [Request.private, :alone("Fields"), :shared("Ideals")].map(it => wait_for(it, "3"))
  expect verdict("ed", db => db.set_waits("algebra", "ed", three)) == "allowed"
  expect verdict("ann", db => db.set_waits("algebra", "ann", three)) == rule
  expect verdict("bo", db => db.set_waits("algebra", "bo", [wait_for(:private, "3")])) == rule

  // A wait that's served has to end, or else its student has been moved there, or has booked.
  expect verdict("ann", db => force(edit db, "14:00", :shared("Rings"), ["cy"]))
    == "a student is only moved with their whole group, to their topic on their day"
  var roomier = full_state()
  roomier.slots.put("14:30", slot_at("14:30"))
  expect broken_rule(
    roomier,
    "cy",
    Moment.epoch(),
    db => force(edit db, "14:30", :shared("Rings"), ["cy"]),
  ) == "a student stays within their limits, however they get a seat"
}

test "a wait whose student has a visit for its question is passed over, and can't be served" {
  var before = full_state()
  before.set_waits("algebra", "ann", [wait_for(:shared("Rings"), "0")])
  winners = each("cy di", "ann cy di").words().list()
  broken = broken_rule(before, "bo", march(1).at(at("09:00")), db => {
    seat(edit db, "14:15", :shared("Rings"), winners)
  })

  rule = "a student stays within their limits, however they get a seat"
  expect (broken else "allowed") == if winners.has("ann") { rule } else { "allowed" }
}

test "a student only waits for a day whose slots in reach don't suit them" {
  rule = "a student only waits for a day whose slots in reach don't suit them"
  waits = [wait_for(:private, "3")]
  expect verdict("ed", time: "13:15:01", db => db.set_waits("algebra", "ed", waits)) == rule
  expect broken_rule(
    sample_state(),
    "ed",
    Moment.epoch(),
    db => db.set_waits("algebra", "ed", waits),
  ) == rule
}
