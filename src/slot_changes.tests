import test_tabs { css }
import server/scenarios { becomes_true, wait }
import ./helpers/classroom { Classroom, open_for_booking, updates }
import ./helpers/days { BookedDay }
import ./main { play }

with scenarios

test "a professor cancels a slot, and just its students are told" with test_tabs {
  play(() => {
    algebra = open_for_booking()
    (ann, bo, cy) = (algebra.student("Ann"), algebra.student("Bo"), algebra.student("Cy"))
    joining = algebra.booking("14:00", :shared("Rings"))
    ann.send(joining)
    bo.send(joining)
    cy.send(algebra.booking("14:15", :private))

    (office, tab) = (algebra.open_sheet(), algebra.open_board(ann))
    office.click("Options for 2:00 PM")
    office.click("Cancel this slot")
    expect office.is_visible("Ann and Bo will be told to book another time.")
    office.click("Cancel 1 slot")
    expect office.texts(css(".when strong")) == ["2:15 PM", "2:30 PM", "2:45 PM"]
    expect cy.send(joining) fails e and e.message == "That slot has been canceled."

    news = "Your visit on Monday, March 1 at 2:00 PM was canceled. Please book another time."
    expect becomes_true(5s, () => tab.is_visible(news) and not tab.is_visible("Your visits"))
    wait(1s)
    tab.click("Got it")
    expect updates(ann).is_empty() and updates(bo) == [news] and updates(cy).is_empty()
  })
}

test "canceling the rest of a day keeps the slots that have started" with test_tabs {
  play(() => {
    algebra = open_for_booking()
    wait(5h + 20m)
    office = algebra.open_sheet()
    office.click("Cancel the rest of the day")
    office.click("Cancel 2 slots")
    expect office.texts(css(".when strong")) == ["2:00 PM", "2:15 PM"]
    expect not office.is_visible("Options for 2:15 PM")
    expect algebra.professor.send(
      Server.slot_changes.cancel(algebra.id, Seen.of(algebra.lines()))
    ) fails e and e.message == "That slot has already started."
  })
}

test "slots aren't canceled from a stale sheet, twice over, or by anyone else" {
  play(() => {
    (algebra, logic) = (open_for_booking(), Classroom("Hilbert"))
    (ann, stale) = (algebra.student("Ann"), Seen.of(algebra.lines()))
    ann.send(algebra.booking("14:45", :private))
    expect algebra.professor.send(Server.slot_changes.cancel(algebra.id, stale)) fails e
      and e.message.contains("has booked or left since")

    (fresh, twice) = (Seen.of(algebra.lines()), Seen.of(algebra.lines() + algebra.lines()))
    expect algebra.professor.send(Server.slot_changes.cancel(algebra.id, twice)) fails e
      and e.kind is :not_found
    expect ann.send(Server.slot_changes.cancel(algebra.id, fresh)) fails e and e.kind is :forbidden
    expect logic.professor.send(Server.slot_changes.cancel(logic.id, fresh)) fails e
      and e.kind is :not_found
    expect algebra.lines().size == 4 and updates(ann).is_empty()
  })
}

test "another seat lets two groups merge, and no seat is taken from a student" with test_tabs {
  play(() => {
    algebra = open_for_booking()
    for (name, time) in [("Ann", "14:00"), ("Bo", "14:00"), ("Cy", "14:15"), ("Di", "14:15")] {
      algebra.student(name).send(algebra.booking(time, :shared("Rings")))
    }

    office = algebra.open_sheet()
    expect office.count(css(".move")) == 0
    office.click("Options for 2:00 PM")
    office.click("Change seats or place")
    office.type("Seats", "1")
    office.click("Save")
    expect office.is_visible("2 students have already booked this slot.")
    office.type("Seats", "4")
    office.click("Save")

    expect not office.is_visible("Move the 2:00 PM group")
    office.click("Move the 2:15 PM group")
    office.click("Move to 2:00 PM")
    expect office.is_visible("4 of 4 seats")
  })
}

test "a new place is told to just the students whose slots it changes" {
  play(() => {
    algebra = open_for_booking()
    students = ["Ann", "Bo", "Cy"].map(name => algebra.student(name))
    for i, time in ["14:00", "14:15", "14:45"] { students[i].send(algebra.booking(time, :private)) }

    moves_later_slots = each(true, false)
    change = Edit.of(Setup { place: "Room 4", seats: 3 }, Setup { place: "Library", seats: 1 })
    call =
      Server.slot_changes.rearrange(algebra.id, algebra.slot_id("14:15"), change, moves_later_slots)
    expect students[1].send(call) fails e and e.kind is :forbidden
    _ = algebra.professor.send(call)

    later = if moves_later_slots { "Library, 3" } else { "Room 4, 3" }
    expect algebra.lines().map(line => "{line.slot.place}, {line.slot.seats}")
      == ["Room 4, 3", "Library, 1", later, later]
    expect updates(students[0]).is_empty()
    expect updates(students[1])
      == ["Your visit on Monday, March 1 at 2:15 PM has a new place: Library"]
    expect updates(students[2]).is_empty() != moves_later_slots
  })
}

test "a student's edit makes a sheet stale too" {
  play(() => {
    BookedDay { algebra, ann, bo, .. } = BookedDay()
    stale = algebra.canceling_slots(["14:00"])
    _ = ann.send(algebra.editing("14:00", "Rings", ("Part b", true), ("Part c", true)))
    expect algebra.professor.send(stale) fails e
      and e.message
        == "Someone has booked or left since you looked. Check the sheet, and try again."
    expect algebra.summary()[0] == "14:00 Rings: Ann, Bo" and updates(bo).is_empty()

    algebra.professor.send(algebra.canceling_slots(["14:00"]))
    news = "Your visit on Monday, March 1 at 2:00 PM was canceled. Please book another time."
    expect updates(ann) == [news] and updates(bo) == [news]
  })
}
