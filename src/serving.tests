import calls { Edit }
import tasks
import test_tabs
import server/scenarios { TestClient, checkpoint, kill, start }
import ../share/requests { Request }
import ../share/timetable { Hours }
import ./board
import ./helpers/classroom { afternoon, at, awaited, emails, march, seated_at, updates, wait_until }
import ./helpers/days { FullDay, join_physics }
import ./helpers/screens { marked_visits }
import ./main { play }
import ./roster
import ./slot_changes { Setup }
import ./waiting

with scenarios

const overlap = " It now overlaps another of your visits, so please cancel one of them."

fn FullDay.bo_cancels(self) { @bo.send(@algebra.canceling("14:00", :shared("Rings"))) }
fn FullDay.cy_cancels(self) { @cy.send(@algebra.canceling("14:15", :private)) }

test "a freed seat goes to the oldest wait that it suits, with its note, a message and an email" {
  play(() => {
    day = FullDay()
    (algebra, since) = (day.algebra, checkpoint())
    day.bo_cancels()
    expect day.ivy.send(Server.board.for_course(algebra.id)).openings.is_empty()
    expect updates(day.eve) == [seated_at("2:00")]
    expect emails("Eve", since) == ["Algebra | {seated_at("2:00")}"]

    day.cy_cancels()
    kill()
    start([])
    expect algebra.summary() == ["14:00 Rings: Ann, Eve", "14:15 private: Fay", "14:30 Fields: Di"]
    expect algebra.notes_at("14:00") == ["", "Part b"]
    expect algebra.notes_at("14:15") == ["My grade"] and updates(day.fay) == [seated_at("2:15")]
    expect day.still_waiting() == ["Gus", "Hal"]
    expect [day.ann, day.gus, day.hal].all(student => updates(student).is_empty())

    // Either could have an empty slot, and Gus is still ahead.
    day.di.send(algebra.canceling("14:30", :alone("Fields")))
    expect day.still_waiting() == ["Hal"]
  })
}

test "an emptied slot is refilled for any question, after a cancellation or a move" with test_tabs {
  play(() => {
    day = FullDay()
    algebra = day.algebra
    day.cy_cancels()
    expect algebra.summary()
      == ["14:00 Rings: Ann, Bo", "14:15 Rings: Eve, Hal", "14:30 Fields: Di"]
    expect day.still_waiting() == ["Fay", "Gus"]

    day.ann.send(algebra.canceling("14:00", :shared("Rings")))
    day.hal.send(algebra.canceling("14:15", :shared("Rings")))
    expect day.still_waiting() == ["Fay", "Gus"]

    office = algebra.open_sheet()
    office.click("Move the 2:15 PM group")
    expect office.is_visible("If it's at least an hour away, the waiting list has it first.")
    office.click("Move to 2:00 PM")
    expect algebra.summary() == ["14:00 Rings: Bo, Eve", "14:15 private: Fay", "14:30 Fields: Di"]
    expect day.still_waiting() == ["Gus"]
  })
}

test "more seats and new hours serve the waits that they suit, on their own day" {
  play(() => {
    day = FullDay()
    algebra = day.algebra
    algebra.set_seats("14:15", 3)
    _ = algebra.post(Hours { ..afternoon(), day: march(2) })
    expect day.still_waiting() == ["Eve", "Fay", "Gus", "Hal"]

    algebra.set_seats("14:00", 3)
    _ = algebra.post(Hours { ..afternoon(), from: at("15:00"), until: at("15:30"), seats: 2 })
    expect algebra.summary() == [
      "14:00 Rings: Ann, Bo, Eve",
      "14:15 private: Cy",
      "14:30 Fields: Di",
      "15:00 private: Fay",
      "15:15 Fields: Gus",
    ]
    expect day.still_waiting() == ["Hal"]

    day.hal.send(algebra.booking("14:00", :shared("Rings"), day: march(2)))
    expect day.still_waiting().is_empty() and updates(day.hal).is_empty()
  })
}

test "a seat is given out with exactly an hour to go" {
  play(() => {
    day = FullDay()
    call = day.algebra.canceling("14:00", :shared("Rings"))
    wait_until("13:00")
    day.bo.send(call)
    expect day.eve.send(Server.inbox.list()).map(message => (message.text, message.sent))
      == [(seated_at("2:00"), march(1).at(at("13:00")))]
  })
}

test "with less than an hour to go, a seat is left for anyone to book" {
  play(() => {
    day = FullDay()
    call = day.algebra.canceling("14:00", :shared("Rings"))
    wait_until(each("13:00:00.001", "13:01"))
    day.bo.send(call)
    expect day.still_waiting() == ["Eve", "Fay", "Gus", "Hal"]
    day.hal.send(day.algebra.booking("14:00", :shared("Rings")))
    expect day.algebra.summary()[0] == "14:00 Rings: Ann, Hal"

    wait_until("13:31")
    expect day.ivy.send(day.algebra.waiting(:private)) fails e
      and e.message == "It's too late to wait for that day."
    wait_until("00:00", day: 2)
    expect day.still_waiting().is_empty()
    expect [day.eve, day.fay, day.gus, day.hal].all(student => updates(student).is_empty())
  })
}

fn take_physics(student: TestClient, time: Str) {
  student.send(join_physics(student, time).booking(time, :private))
}

test "a student who is seated onto a visit in another course is told, and both are marked"
    with test_tabs {
  play(() => {
    day = FullDay()
    take_physics(day.eve, "14:05")
    day.bo_cancels()
    expect updates(day.eve) == [seated_at("2:00") + overlap]
    expect marked_visits(day.eve.open_tab("/"))
      == ["Rings", "Overlaps another visit", "Private visit", "Overlaps another visit"]
  })
}

test "a student who waits again goes last" {
  play(() => {
    day = FullDay()
    day.eve.send(Server.waiting.stop(day.algebra.id, march(1), :shared("Rings")))
    day.eve.send(day.algebra.waiting(:shared("Rings")))
    day.bo_cancels()
    expect day.still_waiting() == ["Fay", "Gus", "Eve"]
  })
}

test "a student who leaves or is removed frees their seats for others, and not for themselves" {
  play(() => {
    day = FullDay.with_no_waits()
    algebra = day.algebra
    day.cy.send(algebra.waiting(:shared("Fields")))
    day.eve.send(algebra.waiting(:alone("Rings")))
    day.hal.send(algebra.waiting(:shared("Rings")))
    if each(false, true) {
      day.cy.send(Server.roster.leave(algebra.id))
    } else {
      algebra.professor.send(
        Server.roster.remove(algebra.id, algebra.line("14:15").attendees[0].id)
      )
    }

    expect algebra.summary()[1] == "14:15 Rings: Eve" and day.still_waiting() == ["Hal"]
    expect algebra.line("14:15").request == some(:alone("Rings"))
  })
}

test "a student who cancels can get the same slot back for another question, even if it clashes" {
  play(() => {
    day = FullDay.with_no_waits()
    algebra = day.algebra
    day.cy.send(algebra.waiting(:shared("Rings")))
    day.hal.send(algebra.waiting(:shared("Rings")))
    day.hal.send(algebra.waiting(:private))
    day.cy_cancels()
    expect algebra.summary()[1] == "14:15 Rings: Cy, Hal" and updates(day.cy) == [seated_at("2:15")]

    take_physics(day.ivy, "14:20")
    day.cy.send(algebra.canceling("14:15", :shared("Rings")))
    day.hal.send(Server.waiting.stop(algebra.id, march(1), :private))
    day.ivy.send(algebra.waiting(:shared("Fields")))
    day.ivy.send(algebra.waiting(:private))
    day.hal.send(algebra.canceling("14:15", :shared("Rings")))
    day.ivy.send(algebra.canceling("14:15", :shared("Fields")))
    expect algebra.summary()[1] == "14:15 private: Ivy"
    expect updates(day.ivy) == [seated_at("2:15") + overlap, seated_at("2:15") + overlap]
  })
}

test "a student who is moved can get their old slot back for another question, and is told of both" {
  play(() => {
    day = FullDay.with_no_waits()
    algebra = day.algebra
    day.cy_cancels()
    day.bo_cancels()
    day.eve.send(algebra.booking("14:15", :shared("Rings")))
    day.eve.send(algebra.waiting(:private))
    algebra.professor.send(algebra.moving("14:15", "14:00"))
    expect algebra.summary()[..2] == ["14:00 Rings: Ann, Eve", "14:15 private: Eve"]
    expect updates(day.eve) == [
      "Your visit on Monday, March 1 at 2:15 PM has moved to 2:00 PM (Room 4), to join classmates with the same question.",
      seated_at("2:15"),
    ]
  })
}

test "a student who gets a seat as its place changes is only told of the new place" {
  play(() => {
    day = FullDay()
    change = Edit.of(Setup { place: "Room 4", seats: 2 }, Setup { place: "Library", seats: 3 })
    _ = day.algebra.professor.send(
      Server.slot_changes.rearrange(day.algebra.id, day.algebra.slot_id("14:00"), change, true)
    )
    expect updates(day.eve) == [seated_at("2:00", place: "Library")]
  })
}

test "one change can serve several of a student's waits, and tells of each in order" {
  play(() => {
    day = FullDay.with_no_waits()
    for request in [Request.private, :shared("Fields"), :alone("Rings")] {
      day.eve.send(day.algebra.waiting(request))
    }

    _ = day.algebra.post(Hours { ..afternoon(), from: at("15:00"), until: at("16:00") })
    expect day.algebra.summary()[3..]
      == ["15:00 private: Eve", "15:15 Fields: Eve", "15:30 Rings: Eve"]
    expect updates(day.eve) == ["3:00", "3:15", "3:30"].map(time => seated_at(time))
  })
}

test "whoever else acts as a seat comes free, it goes to the oldest wait that's left" {
  play(() => {
    day = FullDay()
    algebra = day.algebra
    racers = [
      (copy day.bo, algebra.canceling("14:00", :shared("Rings"))),
      (copy day.eve, Server.waiting.stop(algebra.id, march(1), :shared("Rings"))),
      (copy day.ivy, algebra.booking("14:00", :shared("Rings"))),
      (copy day.cy, algebra.waiting(:shared("Rings"))),
    ]
    replies = simulate(only: [], () => tasks.map_index(4, i => racers[i].0.post_call(racers[i].1)))
    statuses = replies.map(reply => reply.status())
    expect statuses[0] == 200 and statuses[2] == 400 and statuses[3] == 200
    expect algebra.summary()[0]
      == "14:00 Rings: Ann, {if statuses[1] == 200 { "Hal" } else { "Eve" }}"
    expect awaited(day.eve).is_empty() and awaited(day.cy) == [:shared("Rings")]
  })
}
