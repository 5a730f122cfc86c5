import ./helpers/states { course_of, is_allowed, verdict }

test "only a professor has a course, and only they change it" {
  expect is_allowed("hilbert", db => db.courses.put("logic", course_of("hilbert")))
  expect not is_allowed("ann", db => db.courses.put("logic", course_of("ann")))
  expect not is_allowed("hilbert", db => db.courses.put("logic", course_of("noether")))
  expect not is_allowed("admin", db => db.courses.put("algebra", course_of("admin")))
  expect not is_allowed("hilbert", db => db.courses.remove("algebra"))
}

test "a student joins for themselves, and only they or the professor can undo it" {
  expect is_allowed("flo", db => db.enroll("algebra", "flo", ""))
  expect not is_allowed(each("ann", "noether"), db => db.enroll("algebra", "flo", ""))
  expect is_allowed(each("ed", "noether"), db => db.unenroll("algebra", "ed"))
  expect not is_allowed(each("bo", "hilbert"), db => db.unenroll("algebra", "ed"))
}

test "a student who leaves a course gives up their upcoming seats" {
  expect verdict(each("di", "noether"), time: "14:29:59", db => db.unenroll("algebra", "di"))
    == "a student who leaves a course gives up their upcoming seats"
  expect verdict("di", time: "14:30", db => db.unenroll("algebra", "di")) == "allowed"
  outcome = verdict("di", db => {
    db.bookings.remove("14:30")
    db.unenroll("algebra", "di")
  })

  expect outcome == "allowed"
}

test "a topic that's added leads to the groups that are on it" {
  (topic, time) = (each("Rings", "rings", "Fields"), each("14:14", "14:15"))
  outcome = verdict("noether", time: time, db => {
    db.courses.put("algebra", Course { ..course_of("noether"), topics: [topic] })
  })

  rule = "a topic that's added leads to the groups that are on it"
  expect outcome == if topic == "rings" and time == "14:14" { rule } else { "allowed" }
}

// `spared` is the id of a slot or a student to leave behind.
fn erase_course(edit db: State, spared: Str = "") {
  for id in db.slots.all().keys().filter(id => id != spared) {
    db.bookings.remove(id)
    db.slots.remove(id)
  }

  for (_, id) in db.enrollments.all().keys() {
    if id != spared { db.unenroll("algebra", id) }
  }

  db.courses.remove("algebra")
}

test "a deleted course leaves no slots or students behind" {
  spared = each("14:30", "14:45", "ed")
  expect verdict("noether", time: "15:00", db => erase_course(edit db, spared: spared))
    == "a deleted course leaves no slots or students behind"
}

test "deleting a course only erases a booking unannounced once it's over" {
  time = each("09:00", "14:44", "14:45")
  outcome = verdict("noether", time: time, db => { erase_course(edit db) })

  expect (outcome == "allowed") == (time == "14:45")
}
