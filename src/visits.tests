import tasks
import server/scenarios { anonymous, kill, start, wait }
import ./helpers/classroom { Classroom, open_for_booking }
import ./helpers/users { joined }
import ./main { play }
import ./roster
import ./topics

with scenarios

test "a shared slot keeps its topic until its last student leaves" {
  play(() => {
    algebra = open_for_booking()
    (ann, bo, cy) = (algebra.student("Ann"), algebra.student("Bo"), algebra.student("Cy"))
    ann.send(algebra.booking("14:00", :shared("Rings")))
    bo.send(algebra.booking("14:00", :shared("Rings")))
    ann.send(algebra.canceling("14:00", :shared("Rings")))
    expect cy.send(algebra.booking("14:00", :shared("Fields"))) fails e
      and e.message.contains("just been taken")
    expect algebra.summary() == ["14:00 Rings: Bo"]

    bo.send(algebra.canceling("14:00", :shared("Rings")))
    cy.send(algebra.booking("14:00", :shared("Fields")))
    expect algebra.summary() == ["14:00 Fields: Cy"]
  })
}

test "nobody joins or cancels a closed visit, or closes a group, and every refusal reads alike" {
  play(() => {
    algebra = open_for_booking()
    (ann, bo) = (algebra.student("Ann"), algebra.student("Bo"))
    ann.send(algebra.booking("14:00", :private))
    ann.send(algebra.booking("14:15", :alone("Rings")))
    ann.send(algebra.booking("14:30", :shared("Fields")))
    for time in ["14:00", "14:15", "14:30"] {
      for request in [Request.private, :alone("Rings"), :shared("Rings"), :alone("Fields")] {
        expect bo.send(algebra.booking(time, request)) fails e
          and e.message.contains("just been taken")
        expect bo.send(algebra.canceling(time, request)) fails e
          and e.message.contains("don't have a visit")
      }
    }

    expect algebra.summary() == ["14:00 private: Ann", "14:15 Rings: Ann", "14:30 Fields: Ann"]
    expect bo.send(Server.board.for_course(algebra.id)).openings.map(it => it.slot.id)
      == [algebra.slot_id("14:30"), algebra.slot_id("14:45")]
  })
}

test "five students race for three seats, and the other two are told that it's full" {
  play(() => {
    algebra = open_for_booking()
    students = ["Ann", "Bo", "Cy", "Di", "Ed"].map(name => algebra.student(name))
    call = algebra.booking("14:00", :shared("Rings"))
    replies = simulate(only: [], () => tasks.map_index(5, i => students[i].post_call(call)))
    expect replies.count(reply => reply.status() == 200) == 3
    expect replies.count(reply => reply.contains("just filled up")) == 2
    expect algebra.lines()[0].attendees.size == 3
  })
}

test "a student who books four slots at the same moment gets three" {
  play(() => {
    algebra = open_for_booking()
    ann = algebra.student("Ann")
    wanted = [
      algebra.booking("14:00", :private),
      algebra.booking("14:15", :shared("Rings")),
      algebra.booking("14:30", :shared("Fields")),
      algebra.booking("14:45", :alone("Ideals")),
    ]
    replies = simulate(only: [], () => tasks.map_index(4, i => ann.post_call(wanted[i])))
    expect replies.count(reply => reply.status() == 200) == 3
    expect replies.count(reply => reply.contains("hold 3 visits")) == 1
    expect algebra.summary().size == 3
  })
}

test "a student who books just as they're removed is left with no seat" {
  play(() => {
    algebra = open_for_booking()
    ann = algebra.student("Ann")
    ann_id = copy algebra.professor.send(Server.roster.list(algebra.id)).students[0].id
    racers = [
      (ann, algebra.booking("14:00", :private)),
      (copy algebra.professor, Server.roster.remove(algebra.id, ann_id)),
    ]
    replies = simulate(only: [], () => tasks.map_index(2, i => racers[i].0.post_call(racers[i].1)))
    expect replies[0].status() == 200 or replies[0].contains("you aren't in it")
    expect replies[1].status() == 200 and algebra.summary().is_empty()
  })
}

test "a booking is saved once, even if the server crashes or its disk fails" {
  play(() => {
    algebra = open_for_booking()
    same_call = algebra.student("Ann").with_header("idempotency-key", "first-booking")
    call = algebra.booking("14:00", :shared("Rings"))
    _ = simulate(() => same_call.post_call(call))
    same_call.send(call)
    kill()
    start([])
    expect algebra.summary() == ["14:00 Rings: Ann"]
  })
}

test "a student holds one visit for each question, three in a course, and one at a time" {
  play(() => {
    (algebra, logic) = (open_for_booking(), open_for_booking("Hilbert"))
    ann = algebra.student("Ann")
    logic.admit(ann)
    ann.send(algebra.booking("14:00", :shared("Rings")))
    ann.send(algebra.booking("14:15", :private))
    for again in [Request.private, :alone("Rings"), :shared("Rings")] {
      expect ann.send(algebra.booking("14:30", again)) fails e
        and e.message.contains("a visit for this")
    }

    ann.send(algebra.booking("14:30", :shared("Fields")))
    expect ann.send(algebra.booking("14:45", :shared("Ideals"))) fails e
      and e.message.contains("hold 3 visits")
    expect ann.send(logic.booking("14:30", :private)) fails e
      and e.message.contains("a visit at that time")
    ann.send(logic.booking("14:45", :private))
  })
}

test "a slot that has started can't be booked or left, and a visit is listed until it ends" {
  play(() => {
    algebra = open_for_booking()
    (ann, bo) = (algebra.student("Ann"), algebra.student("Bo"))
    ann.send(algebra.booking("14:00", :shared("Rings")))
    wait(5h + 5m)
    expect bo.send(algebra.booking("14:00", :shared("Rings"))) fails e
      and e.message == "That slot has already started."
    expect ann.send(algebra.canceling("14:00", :shared("Rings"))) fails e
      and e.message == "That slot has already started."
    expect bo.send(Server.board.for_course(algebra.id)).openings.size == 3
    expect ann.send(Server.board.my_visits()).map(visit => visit.has_started) == [true]

    wait(15m)
    expect ann.send(Server.board.my_visits()).is_empty()
    ann.send(algebra.booking("14:45", :shared("Rings")))
  })
}

test "removing a topic stops new bookings, and keeps the old ones" {
  play(() => {
    algebra = open_for_booking()
    call = algebra.booking("14:00", :shared("Rings"))
    algebra.student("Ann").send(call)
    algebra.professor.send(Server.topics.remove(algebra.id, "Rings"))
    expect algebra.student("Bo").send(call) fails e and e.message.contains("no longer on the list")
    expect algebra.summary() == ["14:00 Rings: Ann"]
  })
}

test "someone who isn't in the course can't see or book its slots" {
  play(() => {
    (algebra, logic) = (open_for_booking(), Classroom("Hilbert"))
    (mal, call) = (logic.student("Mal"), algebra.booking("14:00", :private))
    expect anonymous().send(call) fails e and e.kind is :signed_out
    for outsider in [copy mal, joined("Flo"), copy algebra.professor] {
      expect outsider.send(call) fails e and e.kind is :not_found
      expect outsider.send(Server.board.for_course(algebra.id)) fails e and e.kind is :not_found
    }

    by_own_course = Server.visits.book(logic.id, algebra.slot_id("14:00"), :private, "")
    expect mal.send(by_own_course) fails e and e.kind is :not_found
  })
}
