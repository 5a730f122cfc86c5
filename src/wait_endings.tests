import calls
import tasks
import test_tabs { css }
import server/scenarios { TestClient, checkpoint, kill, start, wait }
import ../share/offers { paused_reason }
import ./board
import ./courses
import ./helpers/classroom { Classroom, awaited, emails, march, updates, wait_until }
import ./helpers/days { BookedDay, FullDay }
import ./helpers/screens { marked_visits }
import ./helpers/users { id_of, joined, set_disabled, set_role, signed_in }
import ./main { main_after_earlier_release, play, scene_settings }
import ./people
import ./roster
import ./topics

with scenarios

const ended = "You're no longer on the waiting list for Monday, March 1."

test "removing a topic or pausing ends waits with a message, and removing a student has its own"
    with test_tabs {
  play(() => {
    day = FullDay()
    (algebra, since) = (day.algebra, checkpoint())
    algebra.professor.send(Server.topics.remove(algebra.id, "Fields"))
    expect updates(day.gus) == [ended] and emails("Gus", since) == ["Algebra | {ended}"]
    expect algebra.summary()[2] == "14:30 Fields: Di" and updates(day.di).is_empty()

    students = algebra.professor.send(Server.roster.list(algebra.id)).students
    hal = students.first_where(row => row.name == "Hal") else panic("Hal has joined")
    algebra.professor.send(Server.roster.remove(algebra.id, hal.id))
    expect day.still_waiting() == ["Eve", "Fay"]

    set_disabled("Noether", true)
    expect day.ivy.send(algebra.waiting(:private)) fails e and e.message == paused_reason
    wait_until("14:05")
    expect marked_visits(day.ann.open_tab("/")) == ["Rings", "On hold"]

    set_disabled("Noether", false)
    expect marked_visits(day.ann.open_tab("/")) == ["Rings", "Now"]
    expect [day.eve, day.fay, day.gus, day.hal].all(student => awaited(student).is_empty())
    expect updates(day.gus) == [ended]
    expect updates(day.eve) == [ended] and emails("Eve", since) == ["Algebra | {ended}"]
    expect updates(day.fay) == [ended] and emails("Fay", since) == ["Algebra | {ended}"]
    expect updates(day.hal)
      == ["You were removed from this course, and any upcoming visits were canceled."]
  })
}

test "canceling ends a day's waits only once it leaves no slot still to start" {
  play(() => {
    day = FullDay()
    wait_until(each("10:00", "13:59"))
    day.algebra.professor.send(day.algebra.canceling_slots(["14:00"]))
    expect day.still_waiting() == ["Eve", "Fay", "Gus", "Hal"]

    day.algebra.professor.send(day.algebra.canceling_slots(["14:15", "14:30"]))
    expect day.still_waiting().is_empty()
    expect [day.eve, day.fay, day.gus, day.hal].all(student => updates(student) == [ended])
  })
}

test "a slot that has started doesn't keep a wait, and canceling another day's slots ends none" {
  play(() => {
    day = FullDay()
    day.algebra.post_one("14:00", day: 2)
    is_today = each(true, false)
    wait_until(if is_today { "14:15" } else { "15:00" })
    if is_today {
      day.algebra.professor.send(day.algebra.canceling_slots(["14:30"]))
    } else {
      day.algebra.professor.send(day.algebra.canceling_slots(["14:00"], day: 2))
    }

    expect awaited(day.eve).is_empty() == is_today
    expect updates(day.eve).size == if is_today { 1 } else { 0 }
  })
}

test "a student is told of each wait that ends, but not of one whose day is over" {
  play(() => {
    day = FullDay()
    algebra = day.algebra
    algebra.post_one("14:00", day: 2)
    day.ivy.send(algebra.booking("14:00", :private, day: march(2)))
    day.eve.send(algebra.waiting(:private, day: 2))
    day.eve.send(algebra.waiting(:alone("Fields"), day: 2))

    wait_until("00:00", day: 2)
    since = checkpoint()
    set_role("Noether", :student)
    tuesday = "You're no longer on the waiting list for Tuesday, March 2."
    expect updates(day.eve) == [tuesday, tuesday] and updates(day.fay).is_empty()
    expect emails("Eve", since) == ["Algebra | {tuesday} | Algebra | {tuesday}"]
  })
}

test "disabling a student ends their wait and keeps their visits, and enabling doesn't undo it"
    with test_tabs {
  play(() => {
    BookedDay { algebra, ann, bo, cy, eve, .. } = BookedDay()
    bo.send(algebra.booking("14:45", :private))
    eve.send(algebra.waiting(:private))
    ann.send(algebra.waiting(:private))
    since = checkpoint()
    for name in ["Eve", "Bo"] { set_disabled(name, true) }
    expect algebra.open_sheet().texts(css(".waiting-list .name")) == ["Ann"]

    cy.send(algebra.canceling("14:15", :private))
    expect algebra.summary()
      == ["14:00 Rings: Ann, Bo", "14:15 private: Ann", "14:30 Fields: Di", "14:45 private: Bo"]

    for name in ["Eve", "Bo"] { set_disabled(name, false) }
    returned = signed_in("Eve")
    expect returned.send(Server.board.my_visits()).is_empty() and awaited(returned).is_empty()
    expect updates(returned) == [ended] and emails("Eve", since).is_empty()
    expect updates(signed_in("Bo")).is_empty()
  })
}

// The student joins a new course, and waits for its only slot, which is tomorrow.
fn wait_in_new_course(student: TestClient, title: Str) {
  course = Classroom("Prof-{title}", title: CourseTitle(title))
  course.post_one("14:00", day: 2)
  course.student("Holder-{title}").send(course.booking("14:00", :private))
  course.admit(student)
  student.send(course.waiting(:private, day: 2))
}

test "a disabled student is told once of each wait in every course, unless its day is over" {
  play(() => {
    day = FullDay()
    day.eve.send(day.algebra.waiting(:private))
    wait_in_new_course(day.eve, "Logic")
    is_today = each(true, false)
    if not is_today { wait_until("00:00", day: 2) }
    for is_disabled in [true, true, false] { set_disabled("Eve", is_disabled) }

    eve = signed_in("Eve")
    in_algebra: List<Text> = if is_today { ["Algebra: {ended}", "Algebra: {ended}"] } else { [] }
    expect eve.send(Server.inbox.list()).map(message => "{message.course}: {message.text}")
      == in_algebra + ["Logic: You're no longer on the waiting list for Tuesday, March 2."]
    expect awaited(eve).is_empty()
  })
}

test "a student who starts to wait just as they're disabled is left with no wait" {
  play(() => {
    day = FullDay()
    (admin, waiting) = (signed_in("admin"), day.algebra.waiting(:private))
    racers = [
      (copy day.ivy, waiting),
      (copy admin, Server.people.set_disabled(id_of(admin, "Ivy"), true)),
    ]
    replies = simulate(only: [], () => tasks.map_index(2, i => racers[i].0.post_call(racers[i].1)))
    expect replies[0].status() is 200 | 401 and replies[1].status() == 200
    expect day.still_waiting() == ["Eve", "Fay", "Gus", "Hal"]
  })
}

test "a student who was disabled before this release loses their wait, and is told once" {
  scenarios.run(main_after_earlier_release, settings: scene_settings(), () => {
    day = FullDay()
    eve_id = id_of(signed_in("admin"), "Eve")
    for _ in 0..2 {
      kill()
      start(["DISABLED={eve_id}"])
      expect day.still_waiting() == ["Fay", "Gus", "Hal"]
    }

    day.bo.send(day.algebra.canceling("14:00", :shared("Rings")))
    expect day.algebra.summary()[0] == "14:00 Rings: Ann, Hal"
    set_disabled("Eve", false)
    expect updates(signed_in("Eve")) == [ended]
  })
}

// Ids that are made within one millisecond count up. Setting the clock back keeps the store in one.
test "an admin can't count a student's courses or waits by the gap between two ids" {
  play(() => {
    (admin, students) = (signed_in("admin"), ["Ann", "Bo", "Cy"].map(name => joined(name)))
    for (i, title) in [(1, "Logic"), (2, "Physics"), (2, "Topology")] {
      wait_in_new_course(students[i], title)
    }

    var gaps = Set<Int>()
    for id in ["Ann", "Bo", "Cy"].map(name => id_of(admin, name)) {
      wait(1m)
      first = admin.send(Server.courses.create("Before", "UTC"))
      scenarios.move_clock(-10s)
      admin.send(Server.people.set_disabled(id, true))
      second = admin.send(Server.courses.create("After", "UTC"))
      counters =
        [first, second].map(made => made[..14].parse_digits(16) else panic("ids are in hex"))
      gaps.add(counters[1] - counters[0])
    }

    expect gaps.size == 1
  })
}
