import ../share/requests { Request }
import ../share/timetable { Place }
import ./helpers/classroom { at, march }
import ./helpers/states {
  booking_of, broken_rule, course_of, force, sample_state, slot_at, tell, verdict,
}

test "nobody is added to a private visit" {
  rule = "nobody is added to a private visit, or to a student who wants no company"
  expect verdict(each("ed", "noether"), db => force(edit db, "14:30", :shared("Rings"), [
    "di", "ed",
  ])) == rule
  expect verdict("noether", db => force(edit db, "14:30", :private, ["ed"])) == rule
}

test "a shared slot keeps its topic until its last student leaves" {
  rule = "a shared slot keeps its topic until its last student leaves"
  expect verdict("ann", db => force(edit db, "14:00", :shared("Fields"), ["bo"])) == rule
  expect verdict(each("cy", "noether"), db => force(edit db, "14:15", :private, ["cy"])) == rule
  expect verdict("cy", db => db.bookings.remove("14:15")) == "allowed"
}

test "only a student who is alone in a slot changes its choice of company, and nobody its question" {
  var before = sample_state()
  force(edit before, "14:00", :alone("Rings"), ["ann"])
  user_id = each("ann", "bo", "noether")
  morning = march(1).at(at("09:00"))
  for (request, student_ids) in [
    (Request.shared("Rings"), "ann"), (:shared("Rings"), "ann bo"), (:shared("Fields"), "ann"),
    (:private, "ann"),
  ] {
    broken = broken_rule(
      before,
      user_id,
      morning,
      db => force(edit db, "14:00", request, student_ids.words().list()),
    )
    expect (broken is none)
      == (user_id == "ann" and request == :shared("Rings") and student_ids == "ann")
  }

  rule = "a shared slot keeps its topic until its last student leaves"
  expect verdict(user_id, db => force(edit db, "14:15", :alone("Rings"), ["cy"])) == rule
  expect verdict("cy", db => force(edit db, "14:15", :alone("Rings"), ["cy"])) == "allowed"
  expect verdict("ann", db => force(edit db, "14:00", :alone("Rings"), ["ann"])) == rule
  expect verdict("di", db => force(edit db, "14:30", :shared("Rings"), ["di"]))
    == "nobody is added to a private visit, or to a student who wants no company"
}

test "only its student changes a note" {
  (user_id, (slot_id, writer)) =
    (each("ann", "bo", "di", "noether"), each(("14:00", "ann"), ("14:30", "di")))
  outcome = verdict(user_id, db => {
    booking = opened(db.bookings.get(slot_id)) else panic("it's booked")
    db.set_booking("algebra", slot_id, booking.edited_by(writer, booking.request, "Part b"))
  })

  expect (outcome == "allowed") == (user_id == writer)
}

test "a slot never has more students than seats" {
  rule = "a slot never has more students than seats"
  expect verdict("ed", db => force(edit db, "14:00", :shared("Rings"), ["ann", "bo", "ed"]))
    == "allowed"
  expect verdict("noether", db => force(edit db, "14:00", :shared("Rings"), [
    "ann", "bo", "cy", "ed",
  ])) == rule
  expect verdict("noether", db => db.slots.put("14:00", Slot { ..slot_at("14:00"), seats: 2 }))
    == "allowed"
  expect verdict("noether", db => db.slots.put("14:00", Slot { ..slot_at("14:00"), seats: 1 }))
    == rule
  expect verdict("noether", db => db.slots.remove("14:30")) == rule
}

test "a student books and cancels only for themselves, in their own course" {
  rule = "a student books and cancels only for themselves, in their own course"
  expect verdict("ed", db => force(edit db, "14:45", :private, ["ed"])) == "allowed"
  expect verdict("ed", db => force(edit db, "14:45", :private, ["ann"])) == rule
  expect verdict("flo", db => force(edit db, "14:45", :private, ["flo"])) == rule
  expect verdict(each("ann", "hilbert", "admin"), db => db.bookings.remove("14:00")) == rule
  expect verdict("ed", db => db.bookings.put("14:45", Private("logic", booking_of(:private, [
    "ed",
  ])))) == rule
}

test "once a slot has started, who is in it can't change" {
  expect verdict("di", time: "14:29:59", db => db.bookings.remove("14:30")) == "allowed"
  expect verdict(each("di", "noether"), time: "14:30", db => db.bookings.remove("14:30"))
    == "once a slot has started, who is in it can't change"
}

fn canceled(time: Str) -> Notice { :canceled(slot_at(time).span) }

fn moved(from: Str, into: Str, place: Place = "Room 4", overlaps: Bool = false) -> Notice {
  :moved(slot_at(from).span, slot_at(into).span, place, overlaps)
}

const must_be_told = "nobody loses their slot without being told"

test "nobody loses their slot without being told" {
  told = each("di", "ann")
  outcome = verdict("noether", db => {
    db.bookings.remove("14:30")
    tell(edit db, told, canceled("14:30"))
  })

  expect outcome == if told == "di" { "allowed" } else { must_be_told }
}

test "a message about another visit, fate or course doesn't tell of a cancellation" {
  (notice, course) = each(
    (canceled("14:45"), "Algebra"),
    (moved("14:30", "14:45"), "Algebra"),
    (Notice.removed, "Algebra"),
    (canceled("14:30"), "Logic"),
  )

  outcome = verdict("noether", db => {
    db.bookings.remove("14:30")
    tell(edit db, "di", notice, course: course)
  })

  expect outcome == must_be_told
}

test "a message that was already there doesn't count" {
  var before = sample_state()
  force(edit before, "14:30", :private, ["di"])
  tell(edit before, "di", canceled("14:30"))
  expect broken_rule(before, "noether", march(1).at(at("09:00")), db => db.bookings.remove("14:30"))
    == must_be_told
}

test "each student who is moved has to be told when and where to come" {
  right = moved("14:00", "14:15")
  for_bo = each(
    moved("14:00", "14:15"),
    moved("14:00", "14:45"),
    moved("14:00", "14:15", place: "Library"),
    canceled("14:00"),
  )

  outcome = verdict("noether", db => {
    db.bookings.remove("14:00")
    force(edit db, "14:15", :shared("Rings"), ["cy", "ann", "bo"])
    tell(edit db, "ann", right)
    tell(edit db, "bo", for_bo)
  })

  expect outcome == if for_bo == right { "allowed" } else { must_be_told }
}

test "a student who is moved is warned exactly when that overlaps another of their visits" {
  (logic_at, is_warned) = (each("14:00", "14:01", "14:15", "14:29", "14:30"), each(false, true))
  var before = sample_state()
  force(edit before, "14:15", :shared("Rings"), ["bo"])
  force(edit before, "14:45", :shared("Rings"), ["ann"])
  before.courses.insert("logic", course_of("hilbert"))
  before.enroll("logic", "ann", "")
  before.slots.insert("logic", Slot { ..slot_at(logic_at), course_id: "logic" })
  before.set_booking("logic", "logic", booking_of(:private, ["ann"]))

  broken = broken_rule(before, "noether", march(1).at(at("09:00")), db => {
    db.bookings.remove("14:45")
    force(edit db, "14:15", :shared("Rings"), ["bo", "ann"])
    tell(edit db, "ann", moved("14:45", "14:15", overlaps: is_warned))
  })

  overlaps = logic_at is not "14:00" | "14:30"
  expect (broken else "allowed") == if is_warned == overlaps { "allowed" } else { must_be_told }
}

// The professor empties one slot, tells everyone, and says who is then in a group on rings.
fn verdict_on_move(from: Str, into: Str, student_ids: [Str], time: Str = "09:00") -> Text {
  verdict("noether", time: time, db => {
    db.bookings.remove(from)
    force(edit db, into, :shared("Rings"), student_ids)
    for id in ["ann", "bo", "cy", "di"] { tell(edit db, id, moved(from, into), time: time) }
  })
}

test "a student is only moved with their whole group, to their topic on their day" {
  rule = "a student is only moved with their whole group, to their topic on their day"
  expect verdict_on_move("14:00", "14:15", ["cy", "ann", "bo"]) == "allowed"
  expect verdict_on_move("14:00", "14:15", ["cy", "ann"]) == rule
  expect verdict_on_move("14:30", "14:15", ["cy", "di"]) == rule
  expect verdict_on_move("14:45", "14:00", ["ann", "bo", "cy"]) == rule
  expect verdict_on_move("14:15", "14:45", ["cy"]) == rule
}

test "nobody is moved to an earlier time with less than an hour's notice" {
  expect verdict_on_move("14:15", "14:00", ["ann", "bo", "cy"], time: "13:00") == "allowed"
  expect verdict_on_move("14:15", "14:00", ["ann", "bo", "cy"], time: "13:00:01")
    == "nobody is moved to an earlier time with less than an hour's notice"
  expect verdict_on_move("14:00", "14:15", ["cy", "ann", "bo"], time: "13:59") == "allowed"
}
