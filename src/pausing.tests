import tasks
import test_tabs { css }
import server/scenarios { TestClient, checkpoint, kill, start, wait }
import ../share/requests { Request }
import ../share/timetable { Hours }
import ./account
import ./courses
import ./helpers/classroom { Classroom, afternoon, emails, march, open_for_booking, updates }
import ./helpers/screens { marked_visits, offered, pick }
import ./helpers/users { joined, set_disabled, set_role, signed_in }
import ./main { main_after_earlier_release, play, scene_settings }
import ./people
import ./roster

with scenarios

const refusal = "This course's office hours are paused."

const paused =
  "Office hours are paused. Your visits are on hold, so please don't come until you hear more."

const resumed = "Office hours have resumed. Your upcoming visits go ahead as booked."

test "a paused course holds its visits and takes nobody new, even after a restart" with test_tabs {
  play(() => {
    algebra = open_for_booking()
    (ann, bo, dee) = (algebra.student("Ann"), algebra.student("Bo"), joined("Dee"))
    ann.send(algebra.booking("14:00", :shared("Rings")))
    ann.send(algebra.booking("14:30", :private))
    (code, booking) = (algebra.code(), algebra.booking("14:15", :shared("Rings")))
    tab = algebra.open_board(bo)
    pick(tab, "Rings")
    tab.click("Book Mon, Mar 1 at 2:15 PM")

    since = checkpoint()
    set_disabled("Noether", true)
    wait(20s)
    if each(false, true) {
      kill()
      start([])
    }

    expect updates(ann) == [paused] and emails("Ann", since) == ["Algebra | {paused}"]
    expect updates(bo).is_empty() and emails("Bo", since).is_empty()
    for screen in [ann.open_tab("/"), algebra.open_board(ann)] {
      expect marked_visits(screen) == ["Rings", "On hold", "Private visit", "On hold"]
    }

    expect bo.send(booking) fails e and e.message == refusal
    tab.click("Book it")
    expect tab.has_text(css("dialog form"), refusal)
    tab.click("Back")
    expect tab.is_visible(refusal) and offered(tab).is_empty()
    expect tab.texts(css(".empty")) == ["You can pick a time once office hours resume."]

    outside = dee.open_tab("/")
    outside.type("Course code", code)
    outside.click("Join a course")
    expect outside.is_visible(refusal)
    outside.visit("/join/{code}")
    outside.click("Join this course")
    expect outside.screen().contains(refusal) and dee.send(Server.courses.taken()).is_empty()
  })
}

test "a course resumes only once its professor is enabled and may teach" with test_tabs {
  play(() => {
    algebra = open_for_booking()
    (ann, bo) = (algebra.student("Ann"), algebra.student("Bo"))
    ann.send(algebra.booking("14:00", :shared("Rings")))
    ann.send(algebra.booking("14:30", :private))
    (canceling, since) = (algebra.canceling("14:30", :private), checkpoint())
    (home, tab) = (ann.open_tab("/"), algebra.open_board(bo))
    pick(tab, "Rings")

    set_disabled("Noether", true)
    ann.send(canceling)
    set_role("Noether", :student)
    set_disabled("Noether", false)
    wait(20s)
    expect updates(ann) == [paused] and marked_visits(home) == ["Rings", "On hold"]
    expect tab.is_visible(refusal) and offered(tab).is_empty()

    set_role("Noether", :professor)
    expect emails("Ann", since) == ["Algebra | {paused}", "Algebra | {resumed}"]
    expect updates(ann) == [paused, resumed] and marked_visits(home) == ["Rings"]
    expect not tab.is_visible(refusal)
    expect offered(tab)
      == ["Mon, Mar 1 at 2:00 PM", "1 of 3 seats", "2:15 PM", "2:30 PM", "2:45 PM"]
  })
}

test "a visit stays on hold when its time comes, but only one to come gets its student told"
    with test_tabs {
  play(() => {
    algebra = open_for_booking()
    (ann, bo) = (algebra.student("Ann"), algebra.student("Bo"))
    ann.send(algebra.booking("14:00", :shared("Rings")))
    bo.send(algebra.booking("14:45", :shared("Rings")))
    set_role("Noether", :admin)
    expect updates(ann).is_empty() and updates(bo).is_empty()

    wait(3h)
    set_disabled("Noether", true)
    expect updates(ann) == [paused] and updates(bo) == [paused]

    wait(2h + 5m)
    home = ann.open_tab("/")
    expect marked_visits(home) == ["Rings", "On hold"]
    expect not home.is_visible("Cancel Mon, Mar 1 at 2:00 PM")
    home.close()

    wait(each(0m, 15m))
    set_disabled("Noether", false)
    expect updates(ann) == [paused] and updates(bo) == [paused, resumed]
  })
}

test "a visit on hold still clashes with another, until its student leaves the course" {
  play(() => {
    (algebra, logic) = (open_for_booking(), open_for_booking("Hilbert"))
    ann = algebra.student("Ann")
    logic.admit(ann)
    ann.send(algebra.booking("14:00", :private))
    set_disabled("Noether", true)
    expect ann.send(logic.booking("14:00", :private)) fails e
      and e.message == "You already have a visit at that time."

    ann.send(Server.roster.leave(algebra.id))
    ann.send(logic.booking("14:00", :private))
    set_disabled("Noether", false)
    expect updates(ann) == [paused]
  })
}

test "all of a professor's courses pause, and each tells its own students" {
  play(() => {
    algebra = open_for_booking()
    id = algebra.professor.send(Server.courses.create("Topology", "UTC"))
    (topology, ann) = (Classroom { ..algebra, id }, algebra.student("Ann"))
    _ = topology.post(Hours { ..afternoon(), day: march(2) })
    topology.admit(ann)
    ann.send(algebra.booking("14:00", :private))
    ann.send(topology.booking("14:00", :private))

    set_role("Noether", :student)
    expect ann.send(Server.inbox.list()).map(message => "{message.course}: {message.text}")
      == ["Algebra: {paused}", "Topology: {paused}"]
  })
}

test "an invitation can't change the role of a professor who has a course" {
  play(() => {
    algebra = open_for_booking()
    set_disabled("Noether", each(false, true))
    inviting = Server.people.invite("Noether", "noether@example.com", :student)
    expect signed_in("admin").post_call(inviting).status() == 409
  })
}

test "a student who books just as the course pauses is either refused or told" {
  play(() => {
    algebra = open_for_booking()
    ann = algebra.student("Ann")
    racers = [
      (copy ann, algebra.booking("14:00", :private)),
      (signed_in("admin"), Server.people.set_disabled(algebra.professor_id, true)),
    ]
    replies = simulate(only: [], () => tasks.map_index(2, i => racers[i].0.post_call(racers[i].1)))
    if replies[0].status() == 200 {
      expect updates(ann) == [paused]
    } else {
      expect replies[0].contains(refusal) and updates(ann).is_empty()
    }
  })
}

test "a course whose professor left before this release is paused, and its students told once" {
  (setting, admin) = (each("DISABLED", "DEMOTED"), each("admin", "new-admin"))
  scenarios.run(main_after_earlier_release, settings: scene_settings(), () => {
    algebra = open_for_booking()
    ann = algebra.student("Ann")
    ann.send(algebra.booking("14:00", :private))
    (booking, since) = (algebra.booking("14:15", :shared("Rings")), checkpoint())
    for _ in 0..2 {
      kill()
      start(["{setting}={algebra.professor_id}", "ADMIN_EMAIL={admin}@example.com"])
      expect ann.send(booking) fails e and e.message == refusal
      expect updates(ann) == [paused] and emails("Ann", since) == ["Algebra | {paused}"]
    }

    expect signed_in(admin).send(Server.account.me()).is_admin
    set_role("Noether", :professor)
    set_disabled("Noether", false)
    expect updates(ann) == [paused, resumed]
    ann.send(booking)
  })
}

// Ids that are made within one millisecond count up. Setting the clock back keeps the store in one.
test "an admin can't count a paused course's visitors or waits by the gap between two ids" {
  play(() => {
    (algebra, admin) = (open_for_booking(), signed_in("admin"))
    algebra.post_one("14:00", day: 2)
    algebra.student("Di").send(algebra.booking("14:00", :private, day: march(2)))
    var gaps = Set<Int>(), students = List<TestClient>()
    for name in ["Ann", "Bo", "Cy"] {
      wait(1m)
      first = admin.send(Server.courses.create("Before", "UTC"))
      scenarios.move_clock(-10s)
      admin.send(Server.people.set_role(algebra.professor_id, :student))
      second = admin.send(Server.courses.create("After", "UTC"))
      counters = [first, second].map(id => id[..14].parse_digits(16) else panic("ids are in hex"))
      gaps.add(counters[1] - counters[0])

      set_role("Noether", :professor)
      newcomer = algebra.student(name)
      newcomer.send(algebra.booking("14:00", :shared("Rings")))
      students.push(newcomer)
      for student in students {
        for request in [Request.private, :alone("Fields")] {
          student.send(algebra.waiting(request, day: 2))
        }
      }
    }

    expect gaps.size == 1
  })
}
