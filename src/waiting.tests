import test_tabs { BrowserTab, css }
import server/scenarios { kill, wait }
import ../share/timetable { Hours }
import ./board
import ./courses
import ./helpers/classroom { Classroom, afternoon, awaited, march, updates, wait_until }
import ./helpers/days { FullDay }
import ./helpers/screens { offered, pick }
import ./helpers/users { joined }
import ./main { play }
import ./roster
import ./topics

with scenarios, test_tabs

const too_late = "It's too late to wait for that day."
const free_time = "There's a free time that day. Please book it."

const at_limit =
  "You can hold 3 visits and waits at a time in a course. Give one up to add another."

test "a student can wait only for a day that has slots in reach, and none that suits them" {
  play(() => {
    FullDay { algebra, bo, ivy, .. } = FullDay.with_no_waits()
    _ = algebra.post(Hours { ..afternoon(), day: march(2) })
    bo.send(algebra.canceling("14:00", :shared("Rings")))

    expect ivy.send(algebra.waiting(:private, day: 2)) fails e and e.message == free_time
    expect ivy.send(algebra.waiting(:shared("Rings"))) fails e and e.message == free_time
    expect ivy.send(algebra.waiting(:private, day: 3)) fails e and e.message == too_late
    expect ivy.send(algebra.waiting(:shared("Units"))) fails e and e.message == removed_topic_reason
    expect joined("Jo").send(algebra.waiting(:private)) fails e and e.kind is :not_found

    ivy.send(algebra.waiting(:alone("Rings"), note: "Part c"))
    kill()
    scenarios.start([])
    shown = ivy.send(Server.board.for_course(algebra.id)).waits
    expect shown.map(it => (it.day, it.request, it.note)) == [(march(1), :alone("Rings"), "Part c")]
    expect ivy.send(Server.board.my_waits()) == shown
  })
}

test "room that isn't in reach doesn't stop a wait, which can begin an hour before the last slot" {
  play(() => {
    FullDay { algebra, bo, hal, ivy, .. } = FullDay.with_no_waits()
    bo.send(algebra.canceling("14:00", :shared("Rings")))
    wait_until("13:30")
    hal.send(algebra.waiting(:shared("Rings")))
    expect ivy.send(algebra.waiting(:shared("Rings"))) fails e and e.message == too_late
  })
}

test "a wait counts as a visit, but its own question can still be booked, which ends it" {
  play(() => {
    FullDay { algebra, ann, gus, .. } = FullDay()
    for topic in ["Ideals", "Units"] {
      algebra.professor.send(Server.topics.add(algebra.id, topic))
    }

    _ = algebra.post(Hours { ..afternoon(), day: march(2) })

    expect ann.send(algebra.waiting(:shared("Rings"))) fails e
      and e.message == "You already have a visit for this. Cancel it to pick another time."
    for request in [Request.shared("Fields"), :alone("Fields")] {
      expect gus.send(algebra.waiting(request)) fails e
        and e.message == "You're already waiting for this. Stop waiting to pick another day."
    }

    gus.send(algebra.waiting(:shared("Ideals")))
    gus.send(algebra.waiting(:private))
    for call in [
      algebra.waiting(:shared("Units")),
      algebra.booking("14:00", :shared("Units"), day: march(2)),
    ] {
      expect gus.send(call) fails e and e.message == at_limit
    }

    fields = each(Request.shared("Fields"), Request.alone("Fields"))
    gus.send(algebra.booking("14:00", fields, day: march(2)))
    expect awaited(gus) == [:shared("Ideals"), :private] and updates(gus).is_empty()
    expect gus.send(algebra.waiting(:shared("Units"))) fails e and e.message == at_limit
  })
}

test "stopping ends just the wait that the student saw" {
  play(() => {
    FullDay { algebra, eve, hal, .. } = FullDay()
    eve.send(algebra.waiting(:private))
    expect eve.send(Server.waiting.stop(algebra.id, march(2), :private)) fails e
      and e.message == "You're no longer waiting for that. Check whether you were given a seat."

    eve.send(Server.waiting.stop(algebra.id, march(1), :shared("Rings")))
    expect awaited(eve) == [:private] and awaited(hal) == [:shared("Rings")]
  })
}

test "a wait lasts until its day ends in the course's time zone, and then doesn't count" {
  play(() => {
    algebra = Classroom(zone: "America/Chicago")
    for topic in ["Rings", "Fields", "Ideals"] {
      algebra.professor.send(Server.topics.add(algebra.id, topic))
    }

    algebra.post_one("14:00")
    _ = algebra.post(Hours { ..afternoon(), day: march(2) })
    algebra.student("Ann").send(algebra.booking("14:00", :private))
    bo = algebra.student("Bo")
    for topic in ["Rings", "Fields", "Ideals"] { bo.send(algebra.waiting(:shared(topic))) }
    booking = algebra.booking("14:00", :private, day: march(2))

    wait_until("05:59:59", day: 2)
    expect awaited(bo).size == 3
    expect bo.send(booking) fails e and e.message == at_limit
    wait_until("06:00", day: 2)
    expect awaited(bo).is_empty() and updates(bo).is_empty()
    bo.send(booking)
  })
}

test "leaving a course ends a student's waits for good, and so does deleting it" {
  play(() => {
    FullDay { algebra, eve, fay, .. } = FullDay()
    eve.send(Server.roster.leave(algebra.id))
    algebra.admit(eve)
    expect awaited(eve).is_empty() and updates(eve).is_empty()

    wait_until("15:00")
    expect awaited(fay) == [:private]
    algebra.professor.send(Server.courses.delete(algebra.id))
    expect awaited(fay).is_empty() and updates(fay).is_empty()
  })
}

fn full_days(tab: BrowserTab) -> List<Text> { tab.texts(css(".full-days button")) }

fn shown_waits(tab: BrowserTab) -> List<Text> { tab.texts(css(".wait p, .wait h3")) }

test "a student is shown the full days with the offers, waits for one, and stops" {
  play(() => {
    FullDay { algebra, ivy, .. } = FullDay()
    algebra.post_one("14:00", day: 2)
    tab = algebra.open_board(ivy)
    pick(tab, "Rings")
    expect offered(tab) == ["2:00 PM"] and full_days(tab) == ["Wait for Mon, Mar 1"]

    tab.click("Wait for Mon, Mar 1")
    tab.type("Where are you stuck? (optional)", "Part c")
    tab.set_network(each(:ok, :lost_reply(1)))
    tab.click("Join the waiting list")
    wait(45s)
    expect shown_waits(tab) == ["Mon, Mar 1", "Rings", "Company is welcome", "Part c"]
    expect tab.texts(css(".question span")) == ["Rings", "Waiting", "Fields", "Something private"]
    pick(tab, "Rings")
    expect offered(tab) == ["2:00 PM"] and full_days(tab).is_empty()
    expect tab.screen().contains("Booking a time for this ends that wait.")

    tab.visit("/")
    expect shown_waits(tab) == ["Mon, Mar 1", "Rings", "Algebra", "Company is welcome", "Part c"]
    tab.click("Stop waiting for Rings")
    tab.click("Give up my place")
    expect not tab.is_visible("You're waiting for") and awaited(ivy).is_empty()
  })
}

test "the days to wait for follow the question, the clock and the student's limits" {
  play(() => {
    FullDay { algebra, ann, bo, ivy, .. } = FullDay.with_no_waits()
    bo.send(algebra.canceling("14:00", :shared("Rings")))
    (tab, booked) = (algebra.open_board(ivy), algebra.open_board(ann))
    pick(booked, "Rings")
    pick(tab, "Rings")
    expect full_days(tab).is_empty() and full_days(booked).is_empty()
    tab.click("Company is welcome")
    expect offered(tab).is_empty() and full_days(tab) == ["Wait for Mon, Mar 1"]
    tab.close()
    booked.close()

    wait_until("13:29:50")
    later = algebra.open_board(ivy)
    pick(later, "Rings")
    expect offered(later) == ["Mon, Mar 1 at 2:00 PM", "1 of 2 seats"]
    later.click("Wait for Mon, Mar 1")
    wait(1m)
    later.click("Join the waiting list")
    expect later.is_visible(too_late) and full_days(later).is_empty()
  })
}

test "a student who is told of a free time as they write keeps their note for booking it" {
  play(() => {
    FullDay { algebra, cy, ivy, .. } = FullDay.with_no_waits()
    tab = algebra.open_board(ivy)
    pick(tab, "Something private")
    tab.click("Wait for Mon, Mar 1")
    tab.type(css("textarea"), "My grade")
    cy.send(algebra.canceling("14:15", :private))
    wait(3s)
    tab.click("Join the waiting list")
    expect tab.is_visible(free_time)

    tab.click("Back")
    tab.click("Book Mon, Mar 1 at 2:15 PM")
    tab.click("Book it")
    expect algebra.line("14:15").attendees.map(attendee => attendee.note) == ["My grade"]
  })
}

test "a student sees only their own wait, and then sees it become a visit" {
  play(() => {
    FullDay { algebra, bo, eve, .. } = FullDay()
    tab = algebra.open_board(eve)
    expect shown_waits(tab) == ["Mon, Mar 1", "Rings", "Company is welcome", "Part b"]
    expect ["Fay", "Gus", "Hal", "My grade"].all(secret => not tab.received_text().contains(secret))

    bo.send(algebra.canceling("14:00", :shared("Rings")))
    wait(3s)
    expect shown_waits(tab).is_empty()
    expect tab.texts(css(".visit p, .visit h3"))
      == ["Mon, Mar 1 at 2:00 PM", "Rings", "Room 4", "With Ann", "Part b"]
  })
}

test "a half-written note for a wait isn't left on the device" {
  play(() => {
    FullDay { algebra, ivy, .. } = FullDay.with_no_waits()
    tab = algebra.open_board(ivy)
    for _ in 0..2 {
      pick(tab, "Something private")
      tab.click("Wait for Mon, Mar 1")
      expect tab.value(css("textarea")) == "" and not tab.screen().contains("My grade")
      tab.type(css("textarea"), "My grade")
      wait(3s)
      tab.reload()
      wait(3s)
    }
  })
}
