import test_tabs { css }
import server/scenarios
import ../share/offers { offers_for }
import ./board
import ./helpers/classroom { Classroom, open_for_booking }
import ./main { play }

with scenarios

test "a professor adds, reorders and removes topics" with test_tabs {
  play(() => {
    algebra = Classroom()
    tab = algebra.professor.open_tab("/teaching/{algebra.id}/topics")
    for topic in ["Rings", " Fields ", "Ideals", "RINGS "] {
      tab.type("New topic", topic)
      tab.click("Add topic")
    }

    expect tab.is_visible("That topic is already on the list.")
    expect algebra.professor.send(Server.topics.list(algebra.id)) == ["Rings", "Fields", "Ideals"]

    algebra.professor.send(Server.topics.move(algebra.id, "Ideals", "Fields"))
    algebra.professor.send(Server.topics.move(algebra.id, "Rings", none))
    tab.reload()
    expect tab.texts(css(".title")) == ["Ideals", "Fields", "Rings"]
    tab.click("Remove Fields")
    expect tab.texts(css(".title")) == ["Ideals", "Rings"]
    expect algebra.professor.send(Server.topics.move(algebra.id, "Fields", none)) fails e
      and e.message == "That topic has been removed."
  })
}

test "the list holds twenty topics, and only its professor changes it" {
  play(() => {
    algebra = Classroom()
    for number in 1..=20 {
      algebra.professor.send(Server.topics.add(algebra.id, "Problem {number}"))
    }

    adding = Server.topics.add(algebra.id, "Rings")
    expect algebra.professor.send(adding) fails e and e.message.contains("holds 20 topics")

    removing = Server.topics.remove(algebra.id, "Problem 1")
    moving = Server.topics.move(algebra.id, "Problem 1", none)
    (ann, hilbert) = (algebra.student("Ann"), Classroom("Hilbert").professor)
    for call in [adding, removing, moving] {
      expect ann.send(call) fails e and e.kind is :forbidden
      expect hilbert.send(call) fails e and e.kind is :not_found
    }
  })
}

test "students see topics in the order that the professor puts them in" with test_tabs {
  play(() => {
    algebra = open_for_booking()
    office = algebra.professor.open_tab("/teaching/{algebra.id}/topics")
    office.press_in(css("li:last-child button:not(.ghost)"), "space")
    office.press("up")
    office.press("space")
    expect algebra.student("Ann").send(Server.board.for_course(algebra.id)).topics
      == ["Rings", "Ideals", "Fields"]
  })
}

test "a topic that's removed and typed again in another case still leads to its group" {
  play(() => {
    algebra = open_for_booking()
    algebra.student("Ann").send(algebra.booking("14:30", :shared("Rings")))
    algebra.professor.send(Server.topics.remove(algebra.id, "Rings"))
    algebra.professor.send(Server.topics.add(algebra.id, "rings"))

    shown = algebra.student("Bo").send(Server.board.for_course(algebra.id))
    first_offer = copy offers_for(shown.openings, :shared(shown.topics[2]))[0]
    expect first_offer.slot.id == algebra.slot_id("14:30")
  })
}

test "how a topic is spelled says nothing of a visit without company" {
  play(() => {
    algebra = open_for_booking()
    algebra.student("Ann").send(algebra.booking("14:30", :alone("Rings")))
    algebra.professor.send(Server.topics.remove(algebra.id, "Rings"))
    algebra.professor.send(Server.topics.add(algebra.id, "rings"))
    expect algebra.professor.send(Server.topics.list(algebra.id)) == ["Fields", "Ideals", "rings"]
  })
}
