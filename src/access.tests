import server/access_test { Customer }
import server/scenarios { anonymous }
import server/two_worlds
import ../share/timetable { Hours }
import ./account { joined, signed_in }
import ./main { play }
import ./people { invited }
import ./classroom { Classroom, afternoon }
import ./courses
import ./topics

// This fails if a user can see or change what's another's, or use what's only for admins. It finds
// each export by itself.
test "each route keeps users apart" with scenarios {
  set_time_limit(5m)
  access_test.run(play, set_up_users, [
    :shared("/_calls/account/join"),
    :shared("/_calls/reset/*"),
    :shared("/_calls/courses/zones"),

    // A course's code works for whoever has it.
    :shared_input("/_calls/roster/invitation", "code"),
    :shared_input("/_calls/roster/join", "code"),
  ])
}

// Each of these plays a scene twice, changing only a secret, and fails if any route then sends an
// outsider something different.
test "only an admin can tell what a member's email address is" with scenarios {
  set_time_limit(5m)
  two_worlds.run(play, worlds => {
    (admin, (bo, _)) = (signed_in("admin"), invited("bo"))
    _ = worlds.secretly_either(
      owner: admin,
      outsiders: [bo, anonymous()],
      () => admin.post_call(Server.people.invite("Ann", "ann@example.com", :student)),
      () => admin.post_call(Server.people.invite("Ann", "amy@example.com", :student)),
    )
  })
}

// This is called twice on one server, to set up two courses that have nobody in common.
fn set_up_users(name: Str) -> Customer {
  (signed_out, admin) = (joined("old-{name}"), signed_in("admin"))
  expect signed_out.post("/_calls/sign_out", "").status() == 204
  (professor, professor_id) = invited("prof-{name}", :professor)
  (leaver, leaver_id) = invited("left-{name}", :professor)
  _ = leaver.send(Server.courses.create("Old course of {name}", "UTC"))
  id = professor.send(Server.courses.create("Course of {name}", "UTC"))
  course = Classroom { professor: copy professor, professor_id, id }
  _ = course.post(Hours { ..afternoon(), place: "Office of {name}" })
  student = course.student(name)
  professor.send(Server.topics.add(id, "Topic of {name}"))
  student.send(course.booking("14:00", :private, note: "Reason of {name}"))
  student.send(course.booking("14:15", :shared("Topic of {name}")))
  student.send(course.canceling("14:15", :shared("Topic of {name}")))
  Customer {
    people: [professor, student],
    staff: [copy admin],
    staff_only: ["/_calls/people/*"],
    refused: [(signed_out, "/_calls/account/me")],
    leavers: [(leaver, admin.new_call(Server.people.set_disabled(leaver_id, true)))],
  }
}
