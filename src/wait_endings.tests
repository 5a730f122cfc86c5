import calls { Seen }
import test_tabs
import server/scenarios { checkpoint }
import ../share/offers { paused_reason }
import ../share/timetable { Hours }
import ./account { signed_in }
import ./classroom { Classroom, afternoon, at, emails, march, marked_visits, updates }
import ./full_day { FullDay, awaited, wait_until }
import ./main { play }
import ./people
import ./roster
import ./slot_changes
import ./topics

with scenarios

const ended = "You're no longer on the waiting list for Monday, March 1."

fn cancel_slots(course: Classroom, times: [Str], day: Int = 1) {
  lines = times.map(time => course.line(time, march(day)))
  course.professor.send(Server.slot_changes.cancel(course.id, Seen.of(lines)))
}

test "removing a topic or pausing ends waits with a message, and removing a student has its own"
    with test_tabs {
  play(() => {
    day = FullDay()
    (algebra, admin, since) = (day.algebra, signed_in("admin"), checkpoint())
    algebra.professor.send(Server.topics.remove(algebra.id, "Fields"))
    expect updates(day.gus) == [ended] and emails("Gus", since) == ["Algebra | {ended}"]
    expect algebra.summary()[2] == "14:30 Fields: Di" and updates(day.di).is_empty()

    students = algebra.professor.send(Server.roster.list(algebra.id)).students
    hal = students.first_where(row => row.name == "Hal") else panic("Hal has joined")
    algebra.professor.send(Server.roster.remove(algebra.id, hal.id))
    expect day.still_waiting() == ["Eve", "Fay"]

    admin.send(Server.people.set_disabled(algebra.professor_id, true))
    expect day.ivy.send(algebra.waiting(:private)) fails e and e.message == paused_reason
    wait_until("14:05")
    expect marked_visits(day.ann.open_tab("/")) == ["Rings", "On hold"]

    admin.send(Server.people.set_disabled(algebra.professor_id, false))
    expect marked_visits(day.ann.open_tab("/")) == ["Rings", "Now"]
    expect [day.eve, day.fay, day.gus, day.hal].all(student => awaited(student).is_empty())
    expect updates(day.gus) == [ended]
    expect updates(day.eve) == [ended] and emails("Eve", since) == ["Algebra | {ended}"]
    expect updates(day.fay) == [ended] and emails("Fay", since) == ["Algebra | {ended}"]
    expect updates(day.hal)
      == ["You were removed from this course, and any upcoming visits were canceled."]
  })
}

test "canceling ends a day's waits only once it leaves no slot still to start" {
  play(() => {
    day = FullDay()
    wait_until(each("10:00", "13:59"))
    cancel_slots(day.algebra, ["14:00"])
    expect day.still_waiting() == ["Eve", "Fay", "Gus", "Hal"]

    cancel_slots(day.algebra, ["14:15", "14:30"])
    expect day.still_waiting().is_empty()
    expect [day.eve, day.fay, day.gus, day.hal].all(student => updates(student) == [ended])
  })
}

test "a slot that has started doesn't keep a wait, and canceling another day's slots ends none" {
  play(() => {
    day = FullDay()
    _ = day.algebra.post(Hours { ..afternoon(), day: march(2), until: at("14:15") })
    is_today = each(true, false)
    wait_until(if is_today { "14:15" } else { "15:00" })
    if is_today {
      cancel_slots(day.algebra, ["14:30"])
    } else {
      cancel_slots(day.algebra, ["14:00"], day: 2)
    }

    expect awaited(day.eve).is_empty() == is_today
    expect updates(day.eve).size == if is_today { 1 } else { 0 }
  })
}

test "a student is told of each wait that ends, but not of one whose day is over" {
  play(() => {
    day = FullDay()
    algebra = day.algebra
    _ = algebra.post(Hours { ..afternoon(), day: march(2), until: at("14:15") })
    day.ivy.send(algebra.booking("14:00", :private, day: march(2)))
    day.eve.send(algebra.waiting(:private, day: 2))
    day.eve.send(algebra.waiting(:alone("Fields"), day: 2))

    wait_until("00:00", day: 2)
    since = checkpoint()
    signed_in("admin").send(Server.people.set_role(algebra.professor_id, :student))
    tuesday = "You're no longer on the waiting list for Tuesday, March 2."
    expect updates(day.eve) == [tuesday, tuesday] and updates(day.fay).is_empty()
    expect emails("Eve", since) == ["Algebra | {tuesday} | Algebra | {tuesday}"]
  })
}
