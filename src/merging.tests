import calls
import tasks
import test_tabs { css }
import server/scenarios { checkpoint, wait }
import ../share/timetable { Hours }
import ./helpers/classroom {
  Classroom, afternoon, at, emails, march, open_for_booking, updates, wait_until,
}
import ./helpers/days { TwoCourses }
import ./helpers/screens { marked_visits }
import ./main { play }

with scenarios

test "a professor moves a group, which keeps its notes, is told, and frees its slot"
    with test_tabs {
  play(() => {
    algebra = open_for_booking()
    (ann, bo, cy) = (algebra.student("Ann"), algebra.student("Bo"), algebra.student("Cy"))
    ann.send(algebra.booking("14:00", :shared("Rings")))
    ann.send(algebra.booking("14:15", :shared("Fields")))
    bo.send(algebra.booking("14:30", :shared("Rings"), note: "Part b"))
    cy.send(algebra.booking("14:30", :shared("Rings")))
    algebra.student("Di").send(algebra.booking("14:45", :alone("Rings")))

    office = algebra.open_sheet()
    expect office.count(css(".move")) == 2 and office.is_visible("Move the 2:00 PM group")
    office.click("Move the 2:30 PM group")
    expect office.is_visible("Bo and Cy will be told, and 2:30 PM will be free to book.")
    expect office.texts(css(".target div > *")) == ["With Ann", "That fills 3 of 3 seats."]
    office.click("Move to 2:00 PM")
    expect office.is_visible("Moved Bo and Cy to 2:00 PM.") and not office.is_visible("Back")
    expect office.count(css(".move")) == 0 and office.is_visible("Part b")
    expect algebra.summary() == ["14:00 Rings: Ann, Bo, Cy", "14:15 Fields: Ann", "14:45 Rings: Di"]

    told = "Your visit on Monday, March 1 at 2:30 PM has moved to 2:00 PM (Room 4), to join classmates with the same question."
    expect updates(ann).is_empty() and updates(bo) == [told] and updates(cy) == [told]
    cy.send(algebra.booking("14:30", :shared("Ideals")))
  })
}

test "a merge that the sheet doesn't offer is refused with its reason, and moves nobody" {
  play(() => {
    algebra = open_for_booking()
    _ = algebra.post(Hours { ..afternoon(), from: at("15:00"), until: at("15:30") })
    (ann, bo, cy) = (algebra.student("Ann"), algebra.student("Bo"), algebra.student("Cy"))
    for student in [copy ann, bo] { student.send(algebra.booking("14:00", :shared("Rings"))) }
    for student in [copy cy, algebra.student("Di")] {
      student.send(algebra.booking("14:15", :shared("Rings")))
    }

    ann.send(algebra.booking("14:30", :shared("Fields")))
    cy.send(algebra.booking("14:45", :alone("Fields")))
    cy.send(algebra.booking("15:00", :private))

    before = algebra.summary()
    expect algebra.professor.send(Server.sheet.for_day(algebra.id, none)).merges.is_empty()
    for (first, second, reason) in [
      ("14:00", "14:15", "enough seats"),
      ("14:15", "14:30", "different topics"),
      ("14:30", "14:45", "welcome company"),
      ("14:30", "15:00", "welcome company"),
      ("14:30", "15:15", "is empty"),
      ("14:30", "14:30", "already in that slot"),
    ] {
      for call in [algebra.moving(first, second), algebra.moving(second, first)] {
        expect algebra.professor.send(call) fails e and e.message.contains(reason)
      }
    }

    expect algebra.summary() == before and updates(ann).is_empty()
  })
}

test "only the professor moves a group, within its day, and before either slot starts" {
  play(() => {
    algebra = open_for_booking()
    _ = algebra.post(Hours { ..afternoon(), day: march(2) })
    ann = algebra.student("Ann")
    ann.send(algebra.booking("14:00", :shared("Rings")))
    algebra.student("Bo").send(algebra.booking("14:45", :shared("Rings")))
    algebra.student("Cy").send(algebra.booking("14:00", :shared("Rings"), day: march(2)))

    (earlier, later) = (algebra.moving("14:45", "14:00"), algebra.moving("14:00", "14:45"))
    expect ann.send(later) fails e and e.kind is :forbidden
    expect Classroom("Hilbert").professor.send(later) fails e and e.kind is :not_found

    overnight = Seen.of(Pair { from: algebra.line("14:00"), into: algebra.line("14:00", march(2)) })
    expect algebra.professor.send(Server.merging.merge(algebra.id, overnight)) fails e
      and e.message == "A group can only move within its day."

    wait(5h + 5m)
    expect algebra.professor.send(Server.sheet.for_day(algebra.id, none)).merges.is_empty()
    for call in [earlier, later] {
      expect algebra.professor.send(call) fails e and e.message == "That slot has already started."
    }
  })
}

test "a group is moved even onto a visit in another course, since a refusal would reveal it" {
  play(() => {
    (algebra, logic) = (open_for_booking(), open_for_booking("Hilbert"))
    ann = algebra.student("Ann")
    logic.admit(ann)
    ann.send(logic.booking("14:00", :private))
    ann.send(algebra.booking("14:15", :shared("Rings")))
    algebra.student("Bo").send(algebra.booking("14:00", :shared("Rings")))
    algebra.professor.send(algebra.moving("14:15", "14:00"))

    // Nor does Ann's clash stop anyone else from joining her.
    algebra.student("Cy").send(algebra.booking("14:00", :shared("Rings")))
    expect algebra.summary() == ["14:00 Rings: Bo, Ann, Cy"]
  })
}

test "a student who joined after the professor looked isn't moved unseen" {
  play(() => {
    algebra = open_for_booking()
    algebra.student("Ann").send(algebra.booking("14:00", :shared("Rings")))
    algebra.student("Bo").send(algebra.booking("14:15", :shared("Rings")))
    stale = algebra.moving("14:15", "14:00")
    algebra.student("Cy").send(algebra.booking("14:15", :shared("Rings")))
    expect algebra.professor.send(stale) fails e and e.message.contains("has booked or left since")
  })
}

test "when a merge and a student race for the last seat, one gets it and nobody is dropped" {
  play(() => {
    algebra = open_for_booking()
    joining = algebra.booking("14:00", :shared("Rings"))
    for name in ["Ann", "Bo"] { algebra.student(name).send(joining) }
    algebra.student("Cy").send(algebra.booking("14:15", :shared("Rings")))

    racers = [
      (copy algebra.professor, algebra.moving("14:15", "14:00")),
      (algebra.student("Di"), joining),
    ]
    won = simulate(
      only: [],
      () => tasks.map_index(2, i => racers[i].0.post_call(racers[i].1).status() == 200),
    )
    if won[0] {
      expect not won[1] and algebra.summary() == ["14:00 Rings: Ann, Bo, Cy"]
    } else {
      expect won[1] and algebra.summary() == ["14:00 Rings: Ann, Bo, Di", "14:15 Rings: Cy"]
    }
  })
}

test "a student who is moved twice reads of it in order" {
  play(() => {
    algebra = open_for_booking()
    students = ["Ann", "Bo", "Cy"].map(name => algebra.student(name))
    for i, time in ["14:00", "14:15", "14:30"] {
      students[i].send(algebra.booking(time, :shared("Rings")))
    }

    algebra.professor.send(algebra.moving("14:00", "14:15"))
    algebra.professor.send(algebra.moving("14:15", "14:30"))
    expect updates(students[0]) is [first, second]
      and first.contains("to 2:15")
      and second.contains("to 2:30")
  })
}

const needs_notice = "A move to an earlier time needs an hour's notice."

test "with under an hour to go, a group can be moved later but not earlier" {
  play(() => {
    algebra = open_for_booking()
    (ann, bo) = (algebra.student("Ann"), algebra.student("Bo"))
    ann.send(algebra.booking("14:00", :shared("Rings")))
    bo.send(algebra.booking("14:45", :shared("Rings")))
    wait(3h)
    (from_noon, since) = (algebra.moving("14:45", "14:00"), checkpoint())

    wait(1h + 1m)
    expect algebra.professor.send(from_noon) fails e and e.message == needs_notice
    expect algebra.summary() == ["14:00 Rings: Ann", "14:45 Rings: Bo"]
    expect updates(ann).is_empty() and updates(bo).is_empty() and emails("Bo", since).is_empty()
    expect algebra.professor.send(Server.sheet.for_day(algebra.id, none)).merges
      == [sheet.Merge { from_id: algebra.slot_id("14:00"), into_id: algebra.slot_id("14:45") }]

    wait(58m)
    algebra.professor.send(algebra.moving("14:00", "14:45"))
    expect algebra.summary() == ["14:45 Rings: Bo, Ann"]
  })
}

test "exactly an hour's notice is enough" {
  play(() => {
    algebra = open_for_booking()
    algebra.student("Ann").send(algebra.booking("14:00", :shared("Rings")))
    bo = algebra.student("Bo")
    bo.send(algebra.booking("14:45", :shared("Rings")))
    (call, one_o_clock) = (algebra.moving("14:45", "14:00"), march(1).at(at("13:00")))
    wait_until("13:00")
    algebra.professor.send(call)
    expect bo.send(Server.inbox.list()).map(message => message.sent) == [one_o_clock]
    expect algebra.summary() == ["14:00 Rings: Ann, Bo"]
  })
}

test "an open sheet stops offering an earlier time an hour before it, and says why" with test_tabs {
  play(() => {
    algebra = open_for_booking()
    algebra.student("Ann").send(algebra.booking("14:00", :shared("Rings")))
    algebra.student("Bo").send(algebra.booking("14:45", :shared("Rings")))
    wait(3h + 59m + 50s)
    office = algebra.open_sheet()
    office.click("Move the 2:45 PM group")
    expect office.is_visible("Move to 2:00 PM")

    wait(15s)
    expect not office.is_visible("Move to 2:00 PM") and office.screen().contains(needs_notice)
    office.click("Back")
    expect office.count(css(".move")) == 1 and office.is_visible("Move the 2:00 PM group")
  })
}

const moved_later = "Your visit on Monday, March 1 at 2:00 PM has moved to 2:15 PM (Room 4), to join classmates with the same question."

test "a student who is moved onto another visit is told, and both are marked" with test_tabs {
  play(() => {
    TwoCourses { algebra, physics, ann, cy } = TwoCourses("14:20")
    ann.send(physics.booking("14:20", :private))
    cy.send(physics.booking("14:35", :private))
    since = checkpoint()
    algebra.professor.send(algebra.moving("14:00", "14:15"))

    warning: Text =
      "{moved_later} It now overlaps another of your visits, so please cancel one of them."
    expect updates(ann) == [warning] and emails("Ann", since) == ["Algebra | {warning}"]
    expect updates(cy) == [moved_later] and emails("Cy", since) == ["Algebra | {moved_later}"]
    expect marked_visits(cy.open_tab("/")) == ["Rings", "Private visit"]

    home = ann.open_tab("/")
    expect marked_visits(home)
      == ["Rings", "Overlaps another visit", "Private visit", "Overlaps another visit"]
    home.click("Cancel Mon, Mar 1 at 2:20 PM")
    home.click("Cancel my visit")
    expect marked_visits(home) == ["Rings"]
  })
}

test "visits that only touch don't overlap" with test_tabs {
  play(() => {
    TwoCourses { algebra, physics, ann, .. } = TwoCourses("14:30")
    ann.send(physics.booking("14:30", :private))
    algebra.professor.send(algebra.moving("14:00", "14:15"))
    expect updates(ann) == [moved_later]
    expect marked_visits(ann.open_tab("/")) == ["Rings", "Private visit"]
  })
}
