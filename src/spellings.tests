// Topics that differ only in how they're typed are one topic.
import test_tabs { css }
import server/scenarios { wait }
import ../share/requests { Topic }
import ./board
import ./helpers/days { BookedDay }
import ./helpers/screens { offered, pick }
import ./main { play }
import ./topics

with scenarios, test_tabs

const has_one = "You already have a visit for this. Cancel it to pick another time."

test "a student can't book or wait for a topic that they have in other capitals" {
  play(() => {
    BookedDay { algebra, di, eve, .. } = BookedDay()
    algebra.respell_fields()
    expect algebra.open_board(eve).texts(css(".question :is(.title, .badge)"))
      == ["Rings", "1 group", "FIELDS", "Something private"]

    tab = algebra.open_board(di)
    expect tab.texts(css(".question :is(.title, .badge)"))
      == ["Rings", "1 group", "FIELDS", "Booked", "Something private"]
    pick(tab, "FIELDS")
    expect tab.is_visible(has_one)
    expect di.send(algebra.booking("14:45", :shared("FIELDS"))) fails e and e.message == has_one

    eve.send(algebra.booking("14:45", :private))
    expect di.send(algebra.waiting(:shared("FIELDS"))) fails e and e.message == has_one
  })
}

test "a visit without company on a retyped topic looks just like a private one to classmates" {
  play(() => {
    BookedDay { algebra, di, eve, .. } = BookedDay()
    algebra.respell_fields()
    without_company = eve.send(Server.board.for_course(algebra.id))

    di.send(algebra.canceling("14:30", :alone("Fields")))
    di.send(algebra.booking("14:30", :private))
    algebra.respell_fields(from: "FIELDS")
    expect eve.send(Server.board.for_course(algebra.id)) == without_company
  })
}

test "groups on one topic in two spellings are both offered, and can merge" {
  play(() => {
    BookedDay { algebra, ann, bo, cy, di, eve } = BookedDay()
    algebra.respell_fields()
    for student in [eve, copy ann, bo] { student.send(algebra.booking("14:45", :shared("FIELDS"))) }
    algebra.professor.send(Server.topics.remove(algebra.id, "FIELDS"))
    _ = di.send(algebra.editing("14:30", "Fields", ("", false), ("", true)))
    ann.send(algebra.canceling("14:45", :shared("FIELDS")))
    office = algebra.open_sheet()
    expect office.is_visible("Move the 2:30 PM group")
      and office.is_visible("Move the 2:45 PM group")

    algebra.professor.send(Server.topics.add(algebra.id, "FIELDS"))
    tab = algebra.open_board(cy)
    expect tab.is_visible("2 groups")
    pick(tab, "FIELDS")
    expect offered(tab)
      == ["Mon, Mar 1 at 2:30 PM", "1 of 3 seats", "Mon, Mar 1 at 2:45 PM", "2 of 3 seats"]
    wait(20s)
    expect office.count(css(".line.topic-2")) == 2

    office.click("Move the 2:30 PM group")
    office.click("Move to 2:45 PM")
    expect algebra.summary()[2..] == ["14:45 FIELDS: Eve, Bo, Di"]
  })
}

test "any run of white space in a topic counts as one space" {
  play(() => {
    BookedDay { algebra, ann, bo, .. } = BookedDay()
    (professor, pasted) = (algebra.professor, Topic("Problem\u{a0}2"))
    professor.send(Server.topics.add(algebra.id, pasted))
    for topic in [Topic("Problem 2"), "Problem  2", "Problem\u{3000}2"] {
      expect professor.send(Server.topics.add(algebra.id, topic)) fails e
        and e.message == "That topic is already on the list."
    }

    professor.send(Server.topics.add(algebra.id, "Problem 22"))
    ann.send(algebra.booking("14:45", :shared(pasted)))
    professor.send(Server.topics.remove(algebra.id, pasted))
    professor.send(Server.topics.add(algebra.id, "Problem 2"))
    expect professor.send(Server.topics.list(algebra.id))
      == ["Rings", "Fields", "Problem 22", "Problem 2"]

    tab = algebra.open_board(bo)
    tab.click(css(".question:nth-of-type(4)"))
    expect offered(tab) == ["Mon, Mar 1 at 2:45 PM", "1 of 3 seats"]
  })
}

test "topics that differ by a hyphen and a dash are two topics" {
  play(() => {
    BookedDay { algebra, bo, eve, .. } = BookedDay()
    (hyphened, dashed) = (Topic("Problems 2-3"), Topic("Problems 2\u{2013}3"))
    for topic in [hyphened, dashed] { algebra.professor.send(Server.topics.add(algebra.id, topic)) }
    expect algebra.professor.send(Server.topics.list(algebra.id))
      == ["Rings", "Fields", hyphened, dashed]

    eve.send(algebra.booking("14:45", :shared(hyphened)))
    expect bo.send(algebra.booking("14:45", :shared(dashed))) fails e
      and e.message == "That slot has just been taken. Please pick another time."
  })
}
