import calls { Edit, Seen }
import server/access_test { Customer }
import server/scenarios { TestClient, anonymous }
import server/two_worlds
import ../share/requests { Note, Request }
import ../share/timetable { Hours }
import ./account
import ./board
import ./courses
import ./helpers/classroom { Classroom, afternoon, march, open_for_booking }
import ./helpers/days { FullDay, TwoCourses, join_physics }
import ./helpers/users { id_of, invited, joined, signed_in }
import ./inbox
import ./main { play }
import ./merging { Pair }
import ./people
import ./roster
import ./sheet { Line }
import ./slot_changes { Setup }
import ./topics
import ./visit_edits { Details }
import ./waiting

// This fails if a user can see or change what's another's, or use what's only for admins. It finds
// each export by itself.
test "each route keeps users apart" with scenarios {
  set_time_limit(5m)
  access_test.run(play, set_up_users, [
    :shared("/_calls/account/join"),
    :shared("/_calls/reset/*"),
    :shared("/_calls/courses/zones"),

    // A course's code works for whoever has it.
    :shared_input("/_calls/roster/invitation", "code"),
    :shared_input("/_calls/roster/join", "code"),
  ])
}

// Each of these plays a scene twice, changing only a secret, and fails if any route then sends an
// outsider something different.
test "only an admin can tell what a member's email address is" with scenarios {
  set_time_limit(5m)
  two_worlds.run(play, worlds => {
    algebra = open_for_booking()
    (admin, bo) = (signed_in("admin"), algebra.student("Bo"))
    _ = worlds.secretly_either(
      owner: admin,
      outsiders: [copy bo, anonymous()],
      () => admin.post_call(Server.people.invite("Ann", "ann@example.com", :student)),
      () => admin.post_call(Server.people.invite("Ann", "amy@example.com", :student)),
    )

    pry(algebra, [bo, anonymous()])
  })
}

test "nobody but the professor can tell who booked a private visit, or why" with scenarios {
  set_time_limit(5m)
  two_worlds.run(play, worlds => {
    algebra = open_for_booking()
    (ann, bo, cy) = (algebra.student("Ann"), algebra.student("Bo"), algebra.student("Cy"))
    for student in [copy ann, copy bo, copy cy] {
      student.send(algebra.booking("14:15", :shared("Rings")))
    }

    for_ann = algebra.booking("14:00", :private, note: "My grade")
    for_bo = algebra.booking("14:00", :alone("Fields"), note: "I've been ill")
    outsiders = [cy, signed_in("admin"), anonymous()]
    _ = worlds.secretly_either(
      owner: algebra.professor,
      outsiders: outsiders,
      () => ann.post_call(for_ann),
      () => bo.post_call(for_bo),
    )

    pry(algebra, outsiders)
  })
}

test "nobody in a group can tell what another's note says" with scenarios {
  set_time_limit(5m)
  two_worlds.run(play, worlds => {
    algebra = open_for_booking()
    (ann, bo) = (algebra.student("Ann"), algebra.student("Bo"))
    plain = algebra.booking("14:00", :shared("Rings"))
    with_note = algebra.booking("14:00", :shared("Rings"), note: "I'm lost")
    bo.send(plain)
    _ = worlds.secretly_either(
      owner: ann,
      outsiders: [copy bo],
      () => ann.post_call(plain),
      () => ann.post_call(with_note),
    )

    pry(algebra, [bo])
  })
}

test "nobody outside a group can tell who is in it" with scenarios {
  set_time_limit(5m)
  two_worlds.run(play, worlds => {
    algebra = open_for_booking()
    (ann, bo, cy) = (algebra.student("Ann"), algebra.student("Bo"), algebra.student("Cy"))
    cy.send(algebra.booking("14:15", :shared("Ideals")))  // so that Cy has a visit to cancel
    call = algebra.booking("14:00", :shared("Rings"))
    _ = worlds.secretly_either(
      owner: algebra.professor,
      outsiders: [copy cy],
      () => ann.post_call(call),
      () => bo.post_call(call),
    )

    // Joining is meant to tell. With its topic gone, Cy is still sent the group but can't join it.
    algebra.professor.send(Server.topics.remove(algebra.id, "Rings"))
    pry(algebra, [cy])
  })
}

test "a move, a pause and a resumption tell staff nothing of a visit in someone else's course"
    with scenarios {
  set_time_limit(5m)
  two_worlds.run(play, worlds => {
    TwoCourses { algebra, physics, ann, .. } = TwoCourses("14:20")
    (admin, booking) = (signed_in("admin"), physics.booking("14:20", :private))
    outsiders = [copy algebra.professor, copy admin]
    _ = worlds.secretly(owner: ann, outsiders: outsiders, () => ann.post_call(booking))

    algebra.professor.send(algebra.moving("14:00", "14:15"))
    admin.send(Server.people.set_role(physics.professor_id, :student))
    admin.send(Server.people.set_role(physics.professor_id, :professor))
    admin.send(Server.people.set_disabled(physics.professor_id, true))
    pry(algebra, outsiders)
  })
}

// The professor can tell the two worlds apart to the end, by the list or by who has 2:15.
test "no student can tell who else is waiting, or why, before or after seats come free"
    with scenarios {
  set_time_limit(20m)
  two_worlds.run(play, worlds => {
    FullDay { algebra, bo, cy, eve, fay, gus, hal, ivy, .. } = FullDay.with_no_waits()
    (jo, outsiders) = (algebra.student("Jo"), [copy eve, copy cy, ivy])
    eve.send(algebra.waiting(:shared("Rings"), note: "Part b"))
    _ = worlds.secretly_either(
      owner: algebra.professor,
      outsiders: outsiders,
      () => fay.post_call(algebra.waiting(:private, note: "My grade")),
      () => jo.post_call(algebra.waiting(:alone("Fields"))),
    )

    gus.send(algebra.waiting(:shared("Fields")))
    hal.send(algebra.waiting(:shared("Rings")))
    look_around(algebra, outsiders)
    bo.send(algebra.canceling("14:00", :shared("Rings")))
    look_around(algebra, outsiders)
    cy.send(algebra.canceling("14:15", :private))
    pry(algebra, outsiders)
  })
}

// two_worlds only reads for them at the end of a scene.
fn look_around(course: Classroom, students: [TestClient]) {
  for student in students {
    _ = student.send(Server.board.for_course(course.id))
    _ = student.send(Server.board.my_visits())
    _ = student.send(Server.board.my_waits())
    _ = student.send(Server.inbox.list())
  }
}

test "a seat from the list tells nobody else of its student's visit in another course"
    with scenarios {
  set_time_limit(5m)
  two_worlds.run(play, worlds => {
    FullDay { algebra, bo, eve, .. } = FullDay()
    booking = join_physics(eve, "14:05").booking("14:05", :private)
    outsiders = [copy algebra.professor, copy bo]
    _ = worlds.secretly(owner: eve, outsiders: outsiders, () => eve.post_call(booking))

    bo.send(algebra.canceling("14:00", :shared("Rings")))
    pry(algebra, outsiders)
  })
}

test "staff can't tell who waits in someone else's course, even by pausing it" with scenarios {
  set_time_limit(5m)
  two_worlds.run(play, worlds => {
    FullDay { algebra, ivy, .. } = FullDay.with_no_waits()
    (physics, admin) = (join_physics(ivy, "14:05"), signed_in("admin"))
    outsiders = [copy physics.professor, copy admin]
    _ = worlds.secretly(
      owner: ivy,
      outsiders: outsiders,
      () => ivy.post_call(algebra.waiting(:private)),
    )

    pry(algebra, outsiders)
    admin.send(Server.people.set_disabled(algebra.professor_id, true))
  })
}

// Eve's wait stays, so that the professor can still tell the two worlds apart at the end.
test "an admin learns nothing of a student's waits by disabling them" with scenarios {
  set_time_limit(10m)
  two_worlds.run(play, worlds => {
    FullDay { algebra, eve, ivy, .. } = FullDay.with_no_waits()
    admin = signed_in("admin")
    _ = worlds.secretly(owner: algebra.professor, outsiders: [copy admin], () => {
      eve.send(algebra.waiting(:private))
      ivy.post_call(algebra.waiting(:private))
    })

    for is_disabled in [true, false] {
      admin.send(Server.people.set_disabled(id_of(admin, "Ivy"), is_disabled))
    }

    admin.send(Server.people.invite("Jo", "jo@example.com", :student))
    for name in ["Ivy", "Jo"] {
      _ = admin.post_call(Server.people.withdraw(id_of(admin, name)))
    }

    pry(algebra, [admin])
  })
}

// Has each outsider make the calls whose arguments two_worlds can't guess, aimed at the slot at
// 14:00. None of them joins or leaves a group on rings.
fn pry(course: Classroom, outsiders: [TestClient]) {
  fill_tomorrow(course, course.student("Zed"))

  // An outsider has to guess who is in a slot, and makes the same guess in both worlds.
  guesses = course.lines().map(line => Line { ..line, request: none, attendees: [] })
  pair = Pair { from: guesses[0], into: guesses[1] }
  shrink = Edit.of(Setup { place: "Room 4", seats: 3 }, Setup { place: "Room 4", seats: 1 })
  for outsider in outsiders {
    name = outsider.send(Server.account.me()).name catch _ { "Visitor" }
    _ = outsider.post_call(Server.account.rename(Edit.of(name, "Ann")))
    _ = outsider.post_call(Server.courses.rename(course.id, Edit.of("Algebra", "Mine")))
    _ = outsider.post_call(Server.merging.merge(course.id, Seen.of(pair)))
    _ = outsider.post_call(Server.roster.invitation(course.code()))
    _ = outsider.post_call(Server.sheet.for_day(course.id, march(1)))
    _ = outsider.post_call(Server.slot_changes.cancel(course.id, Seen.of(guesses)))
    _ = outsider.post_call(
      Server.slot_changes.rearrange(course.id, pair.from.slot.id, shrink, true)
    )
    edit_own_visits(outsider)
    for request in [Request.private, :alone("Fields"), :shared("Fields")] {
      _ = outsider.post_call(course.booking("14:00", request))
      guess = (Note(if request is :private { "My grade" } else { "" }), request is :shared(_))
      _ = outsider.post_call(course.editing("14:00", request.topic(), guess, ("Mine", guess.1)))
      _ = outsider.post_call(course.canceling("14:00", request))
      for day in [1, 2] {
        _ = outsider.post_call(course.waiting(request, day: day))
        _ = outsider.post_call(Server.waiting.stop(course.id, march(day), request))
      }
    }
  }
}

fn edit_own_visits(student: TestClient) {
  held = student.send(Server.board.my_visits()) catch _ { return }  // A visitor has none.
  for visit in held {
    was = Details { note: visit.note, welcomes_company: visit.request is :shared(_) }
    change = Edit.of(was, Details { ..was, note: "Mine" })
    _ = student.post_call(
      Server.visit_edits.save(visit.course.id, visit.slot.id, visit.request.topic(), change)
    )
  }
}

// Tomorrow's only slot is then taken, so it can be waited for.
fn fill_tomorrow(course: Classroom, student: TestClient) {
  course.post_one("14:00", day: 2)
  student.send(course.booking("14:00", :private, day: march(2)))
}

// This is called twice on one server, to set up two courses that have nobody in common.
fn set_up_users(name: Str) -> Customer {
  (signed_out, admin) = (joined("old-{name}"), signed_in("admin"))
  expect signed_out.post("/_calls/sign_out", "").status() == 204
  (leaver, leaver_id) = invited("left-{name}", :professor)
  _ = leaver.send(Server.courses.create("Old course of {name}", "UTC"))

  (professor, professor_id) = invited("prof-{name}", :professor)
  id = professor.send(Server.courses.create("Course of {name}", "UTC"))
  course = Classroom { professor: copy professor, professor_id, id }
  (student, mate) = (course.student(name), course.student("mate-{name}"))
  hold_office_hours(course, student, mate, name)
  tutor = take_a_course(professor, name)

  Customer {
    people: [professor, tutor, student, mate],
    staff: [copy admin],
    staff_only: ["/_calls/people/*"],
    refused: [(signed_out, "/_calls/account/me")],
    leavers: [(leaver, admin.new_call(Server.people.set_disabled(leaver_id, true)))],
  }
}

// Shows the test a working call for each export whose arguments it couldn't guess.
fn hold_office_hours(course: Classroom, student: TestClient, mate: TestClient, name: Str) {
  request = Request.shared("Topic of {name}")
  _ = course.post(Hours { ..afternoon(), place: "Office of {name}" })
  course.professor.send(Server.topics.add(course.id, "Topic of {name}"))
  fill_tomorrow(course, mate)
  for kind in [copy request, :alone("Topic of {name}"), :private] {
    student.send(course.waiting(kind, day: 2))
    student.send(Server.waiting.stop(course.id, march(2), kind))
  }

  student.send(course.booking("14:00", :private, note: "Reason of {name}"))
  for kind in [copy request, :alone("Topic of {name}")] {
    student.send(course.booking("14:45", kind))
    is_shared = kind is :shared(_)
    _ = student.send(
      course.editing("14:45", kind.topic(), ("", is_shared), ("Step of {name}", is_shared))
    )
    student.send(course.canceling("14:45", kind))
  }

  student.send(course.booking("14:15", request))
  mate.send(course.booking("14:30", request))
  course.professor.send(course.moving("14:15", "14:30"))
  course.professor.send(course.canceling_slots(["14:15"]))
  course.professor.send(Server.topics.add(course.id, "Puzzle of {name}"))
  student.send(course.waiting(:shared("Puzzle of {name}"), note: "Hope of {name}", day: 2))
}

// The test reads as the first of `people`, so they need a course, a visit, a wait and a message
// to show. Returns that course's professor.
fn take_a_course(student: TestClient, name: Str) -> TestClient {
  (professor, professor_id) = invited("tutor-{name}", :professor)
  id = professor.send(Server.courses.create("Seminar of {name}", "UTC"))
  seminar = Classroom { professor, professor_id, id }
  _ = seminar.post(Hours { ..afternoon(), place: "Study of {name}" })
  seminar.admit(student)
  student.send(seminar.booking("14:00", :private))
  seminar.professor.send(seminar.canceling_slots(["14:00"]))
  student.send(seminar.booking("14:15", :private, note: "Worry of {name}"))
  seminar.post_one("14:00", day: 2)
  for topic in ["Essay of {name}", "Thesis of {name}"] {
    seminar.professor.send(Server.topics.add(id, topic))
  }

  student.send(seminar.booking("14:00", :alone("Essay of {name}"), day: march(2)))
  student.send(seminar.waiting(:alone("Thesis of {name}"), note: "Doubt of {name}", day: 2))
  seminar.professor
}
