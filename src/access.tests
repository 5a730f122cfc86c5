import calls { Seen }
import server/access_test { Customer }
import server/scenarios { TestClient, anonymous }
import server/two_worlds
import ../share/requests { Request }
import ../share/timetable { Hours }
import ./account { joined, signed_in }
import ./main { play }
import ./merging { moving }
import ./people { invited }
import ./classroom { Classroom, afternoon, open_for_booking }
import ./courses
import ./topics
import ./roster
import ./slot_changes

// This fails if a user can see or change what's another's, or use what's only for admins. It finds
// each export by itself.
test "each route keeps users apart" with scenarios {
  set_time_limit(5m)
  access_test.run(play, set_up_users, [
    :shared("/_calls/account/join"),
    :shared("/_calls/reset/*"),
    :shared("/_calls/courses/zones"),

    // A course's code works for whoever has it.
    :shared_input("/_calls/roster/invitation", "code"),
    :shared_input("/_calls/roster/join", "code"),
  ])
}

// Each of these plays a scene twice, changing only a secret, and fails if any route then sends an
// outsider something different.
test "only an admin can tell what a member's email address is" with scenarios {
  set_time_limit(5m)
  two_worlds.run(play, worlds => {
    (admin, (bo, _)) = (signed_in("admin"), invited("bo"))
    _ = worlds.secretly_either(
      owner: admin,
      outsiders: [bo, anonymous()],
      () => admin.post_call(Server.people.invite("Ann", "ann@example.com", :student)),
      () => admin.post_call(Server.people.invite("Ann", "amy@example.com", :student)),
    )
  })
}

test "nobody but the professor can tell who booked a private visit, or why" with scenarios {
  set_time_limit(5m)
  two_worlds.run(play, worlds => {
    algebra = open_for_booking()
    (ann, bo, cy) = (algebra.student("Ann"), algebra.student("Bo"), algebra.student("Cy"))
    for student in [copy ann, copy bo, copy cy] {
      student.send(algebra.booking("14:15", :shared("Rings")))
    }

    for_ann = algebra.booking("14:00", :private, note: "My grade")
    for_bo = algebra.booking("14:00", :alone("Fields"), note: "I've been ill")
    _ = worlds.secretly_either(
      owner: algebra.professor,
      outsiders: [copy cy, signed_in("admin"), anonymous()],
      () => ann.post_call(for_ann),
      () => bo.post_call(for_bo),
    )

    _ = cy.post_call(Server.roster.invitation(algebra.code()))
    for request in [Request.private, :alone("Fields"), :shared("Fields")] {
      _ = cy.post_call(algebra.booking("14:00", request))
      _ = cy.post_call(algebra.canceling("14:00", request))
    }
  })
}

test "nobody in a group can tell what another's note says" with scenarios {
  set_time_limit(5m)
  two_worlds.run(play, worlds => {
    algebra = open_for_booking()
    (ann, bo) = (algebra.student("Ann"), algebra.student("Bo"))
    plain = algebra.booking("14:00", :shared("Rings"))
    with_note = algebra.booking("14:00", :shared("Rings"), note: "I'm lost")
    bo.send(plain)
    _ = worlds.secretly_either(
      owner: ann,
      outsiders: [bo],
      () => ann.post_call(plain),
      () => ann.post_call(with_note),
    )
  })
}

// This is called twice on one server, to set up two courses that have nobody in common.
fn set_up_users(name: Str) -> Customer {
  (signed_out, admin) = (joined("old-{name}"), signed_in("admin"))
  expect signed_out.post("/_calls/sign_out", "").status() == 204
  (leaver, leaver_id) = invited("left-{name}", :professor)
  _ = leaver.send(Server.courses.create("Old course of {name}", "UTC"))

  (professor, professor_id) = invited("prof-{name}", :professor)
  id = professor.send(Server.courses.create("Course of {name}", "UTC"))
  course = Classroom { professor: copy professor, professor_id, id }
  student = course.student(name)
  hold_office_hours(course, student, name)

  Customer {
    people: [professor, student],
    staff: [copy admin],
    staff_only: ["/_calls/people/*"],
    refused: [(signed_out, "/_calls/account/me")],
    leavers: [(leaver, admin.new_call(Server.people.set_disabled(leaver_id, true)))],
  }
}

// Shows the test a working call for each export whose arguments it couldn't guess.
fn hold_office_hours(course: Classroom, student: TestClient, name: Str) {
  request = Request.shared("Topic of {name}")
  _ = course.post(Hours { ..afternoon(), place: "Office of {name}" })
  course.professor.send(Server.topics.add(course.id, "Topic of {name}"))
  student.send(course.booking("14:00", :private, note: "Reason of {name}"))
  student.send(course.booking("14:45", request))
  student.send(course.canceling("14:45", request))

  student.send(course.booking("14:15", request))
  course.student("mate-{name}").send(course.booking("14:30", request))
  course.professor.send(moving(course, "14:15", "14:30"))
  course.professor.send(Server.slot_changes.cancel(course.id, Seen.of([course.line("14:15")])))
}
