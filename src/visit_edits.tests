import tasks
import server/scenarios { TestClient, checkpoint, kill, start }
import ./classroom { Classroom, afternoon, emails, updates }
import ./full_day { FullDay, awaited, wait_until }
import ./main { play }
import ./serving { join_physics, seated_at }
import ./topics

with scenarios

pub const no_visit = "You don't have a visit at that time. It may have been moved or canceled."

pub const is_shared =
  "You share this slot, so you can't turn company off. To meet alone, cancel and book another time."

pub data BookedDay {
  algebra: Classroom,
  ann: TestClient,
  bo: TestClient,
  cy: TestClient,
  di: TestClient,
  eve: TestClient,
}

// Today has four slots of three seats. Ann and Bo have rings at 2:00, Cy has a private visit at
// 2:15, and Di has fields without company at 2:30. Eve has nothing.
pub fn BookedDay.new() -> BookedDay {
  algebra = Classroom()
  for topic in ["Rings", "Fields"] { algebra.professor.send(Server.topics.add(algebra.id, topic)) }
  _ = algebra.post(afternoon())

  [ann, bo, cy, di, eve] = ["Ann", "Bo", "Cy", "Di", "Eve"].map(name => algebra.student(name))
    else panic("there are five names")
  ann.send(algebra.booking("14:00", :shared("Rings"), note: "Part b"))
  bo.send(algebra.booking("14:00", :shared("Rings")))
  cy.send(algebra.booking("14:15", :private, note: "My grade"))
  di.send(algebra.booking("14:30", :alone("Fields")))
  BookedDay { algebra, ann, bo, cy, di, eve }
}

test "a refused edit changes nothing, whether it would close a group or open a private visit" {
  play(() => {
    BookedDay { algebra, ann, bo, cy, .. } = BookedDay()
    before = algebra.lines()
    expect ann.send(algebra.editing("14:00", "Rings", ("Part b", true), ("New", false))) fails e
      and e.message == is_shared
    expect bo.send(algebra.editing("14:00", "Rings", ("", true), ("New", false))) fails e
      and e.message == is_shared
    expect cy.send(algebra.editing("14:15", none, ("My grade", false), ("New", true))) fails e
      and e.message == "A private visit can't have company."
    expect algebra.lines() == before

    ann.send(algebra.canceling("14:00", :shared("Rings")))
    _ = bo.send(algebra.editing("14:00", "Rings", ("", true), ("New", false)))
    expect algebra.line("14:00").request == some(:alone("Rings"))
    expect algebra.notes_at("14:00") == ["New"]
  })
}

test "nobody edits another's visit, and a right guess at it is refused as a wrong one is" {
  play(() => {
    BookedDay { algebra, eve, .. } = BookedDay()
    before = algebra.lines()
    for call in [
      algebra.editing("14:00", "Rings", ("Part b", true), ("New", true)),
      algebra.editing("14:15", none, ("My grade", false), ("New", false)),
      algebra.editing("14:15", none, ("I've been ill", false), ("New", false)),
      algebra.editing("14:30", "Fields", ("", false), ("", true)),
      algebra.editing("14:45", none, ("", false), ("New", false)),
    ] {
      expect eve.send(call) fails e and e.message == no_visit
      expect algebra.professor.send(call) fails e and e.kind is :not_found
    }

    expect algebra.lines() == before
  })
}

test "an old form doesn't undo a newer edit, or edit a later visit in the same slot" {
  play(() => {
    BookedDay { algebra, di, .. } = BookedDay()
    late = algebra.editing("14:30", "Fields", ("", false), ("", true))
    _ = di.send(algebra.editing("14:30", "Fields", ("", false), ("Question 2", false)))
    expect di.send(late) fails e and e.code == "changed_elsewhere"
    expect algebra.notes_at("14:30") == ["Question 2"]

    di.send(algebra.canceling("14:30", :alone("Fields")))
    di.send(algebra.booking("14:30", :alone("Rings")))
    expect di.send(late) fails e and e.message == no_visit
    expect algebra.line("14:30").request == some(:alone("Rings"))
  })
}

test "turning company on seats the oldest wait for that topic, if the slot is in reach" {
  play(() => {
    day = FullDay()
    (algebra, since) = (day.algebra, checkpoint())
    day.ivy.send(algebra.waiting(:shared("Fields")))
    is_in_reach = each(true, false)
    call = algebra.editing("14:30", "Fields", ("", false), ("Question 2", true))
    wait_until(if is_in_reach { "13:30" } else { "13:30:00.001" })
    _ = day.di.send(call)
    expect updates(day.di).is_empty() and emails("Di", since).is_empty()

    kill()
    start([])
    if is_in_reach {
      expect algebra.summary()[2] == "14:30 Fields: Di, Gus"
      expect algebra.notes_at("14:30") == ["Question 2", ""]
      expect updates(day.gus) == [seated_at("2:30")]
      expect day.still_waiting() == ["Eve", "Fay", "Hal", "Ivy"]
    } else {
      expect algebra.summary()[2] == "14:30 Fields: Di" and updates(day.gus).is_empty()
      expect day.still_waiting() == ["Eve", "Fay", "Gus", "Hal", "Ivy"]
    }
  })
}

test "a visit that overlaps another can still be edited" {
  play(() => {
    day = FullDay()
    algebra = day.algebra
    day.eve.send(join_physics(day.eve, "14:05").booking("14:05", :private))
    for student in [copy day.bo, copy day.ann] {
      student.send(algebra.canceling("14:00", :shared("Rings")))
    }

    day.hal.send(algebra.canceling("14:00", :shared("Rings")))
    expect algebra.summary()[0] == "14:00 Rings: Eve"
    _ = day.eve.send(algebra.editing("14:00", "Rings", ("Part b", true), ("Part b", false)))
    _ = day.eve.send(algebra.editing("14:00", "Rings", ("Part b", false), ("Part c", true)))
    expect algebra.notes_at("14:00") == ["Part c"]
  })
}

test "if one student turns company off just as another joins, only one of them succeeds" {
  play(() => {
    BookedDay { algebra, di, eve, .. } = BookedDay()
    _ = di.send(algebra.editing("14:30", "Fields", ("", false), ("", true)))
    closing = algebra.editing("14:30", "Fields", ("", true), ("Just me", false))
    joining = algebra.booking("14:30", :shared("Fields"))
    replies = simulate(only: [], () => tasks.map_index(2, i => {
      if i == 0 { di.post_call(closing) } else { eve.post_call(joining) }
    }))

    if replies[0].status() == 200 {
      expect replies[1].contains("just been taken") and algebra.notes_at("14:30") == ["Just me"]
    } else {
      expect replies[0].contains(is_shared) and algebra.notes_at("14:30") == ["", ""]
    }
  })
}

test "two students in a group who edit at the same moment each keep their note" {
  play(() => {
    BookedDay { algebra, ann, bo, .. } = BookedDay()
    racers = [
      (ann, algebra.editing("14:00", "Rings", ("Part b", true), ("Part c", true))),
      (bo, algebra.editing("14:00", "Rings", ("", true), ("Part d", true))),
    ]
    _ = simulate(only: [], () => tasks.map_index(2, i => racers[i].0.post_call(racers[i].1)))
    expect algebra.notes_at("14:00") == ["Part c", "Part d"]
  })
}
