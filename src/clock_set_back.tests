// Setting the server's clock back revives visits and waits that had ended.
import calls { Edit }
import server/scenarios { kill, move_clock, start }
import ./board
import ./courses
import ./helpers/classroom { at, awaited, seated_at, updates, wait_until }
import ./helpers/days { BookedDay }
import ./helpers/users { id_of, set_disabled, signed_in }
import ./main { play }
import ./roster
import ./topics

with scenarios

test "a wait is passed over while its student's visit for that question is under way again" {
  play(() => {
    BookedDay { algebra, cy, eve, .. } = BookedDay()
    algebra.post_one("18:00")
    eve.send(algebra.booking("18:00", :private))
    wait_until("14:31")
    cy.send(algebra.waiting(:private))

    move_clock(-2m)
    eve.send(algebra.canceling("18:00", :private))
    algebra.post_one("19:00")
    expect algebra.line("18:00").request is none and algebra.line("19:00").request is none
    expect awaited(cy) == [:private] and updates(cy).is_empty()

    move_clock(2m)
    algebra.post_one("20:00")
    expect awaited(cy).is_empty() and updates(cy) == [seated_at("6:00")]
  })
}

test "a wait that was passed over is served by a restart once that visit is over, and just once" {
  play(() => {
    BookedDay { algebra, cy, eve, .. } = BookedDay()
    algebra.post_one("18:00")
    eve.send(algebra.booking("18:00", :private))
    wait_until("14:31")
    cy.send(algebra.waiting(:private))

    move_clock(-5m)
    eve.send(algebra.canceling("18:00", :private))
    kill()
    start([])
    expect awaited(cy) == [:private] and updates(cy).is_empty()
    wait_until("14:35")
    expect awaited(cy) == [:private] and updates(cy).is_empty()

    for _ in 0..2 {
      kill()
      start([])
      expect algebra.summary().last() == "18:00 private: Cy"
      expect awaited(cy).is_empty() and updates(cy) == [seated_at("6:00")]
    }
  })
}

type Change =
  | cancel
  | join_group
  | edit_note
  | leave
  | remove
  | merge
  | relocate
  | add_seats
  | cancel_slot
  | post
  | add_topic
  | rename
  | pause
  | disable

// Neither Ann, Cy nor Di makes any of these, and a refusal fails the test.
fn BookedDay.make(self, change: Change) {
  (algebra, admin) = (@algebra, signed_in("admin"))
  match change {
    :cancel => @bo.send(algebra.canceling("14:00", :shared("Rings")))
    :join_group => algebra.student("Fay").send(algebra.booking("14:00", :shared("Rings")))
    :edit_note => _ = @bo.send(algebra.editing("14:00", "Rings", ("", true), ("Part c", true)))
    :leave => @eve.send(Server.roster.leave(algebra.id))
    :remove => algebra.professor.send(Server.roster.remove(algebra.id, id_of(admin, "Bo")))
    :merge => algebra.professor.send(algebra.moving("14:00", "14:45"))
    :relocate => algebra.relocate("14:00", "Library")
    :add_seats => algebra.set_seats("14:00", 4)
    :cancel_slot => algebra.professor.send(algebra.canceling_slots(["14:00"]))
    :post => algebra.post_one("19:00")
    :add_topic => algebra.professor.send(Server.topics.add(algebra.id, "Units"))
    :rename =>
      _ = algebra.professor.send(Server.courses.rename(algebra.id, Edit.of("Algebra", "Rings")))
    :pause => set_disabled("Noether", true)
    :disable => set_disabled("Ann", true)
  }
}

test "whatever a clock that's set back revives, everyone else's change succeeds" {
  set_time_limit(5m)
  play(() => {
    day = BookedDay()
    BookedDay { algebra, ann, cy, di, eve, .. } = day
    algebra.post_one("18:00")
    eve.send(algebra.booking("14:45", :shared("Rings")))
    eve.send(algebra.booking("18:00", :private))

    // Each waits for just what they had, and Di's other waits take her over her limit.
    wait_until("14:46")
    ann.send(algebra.waiting(:shared("Rings"), note: "Part b"))
    cy.send(algebra.waiting(:private, note: "My grade"))
    di.send(algebra.waiting(:private))
    di.send(algebra.waiting(:shared("Rings")))
    di.send(algebra.waiting(:alone("Fields")))

    // A topic that goes after midnight leaves yesterday's waits for it where they are.
    is_next_day = each(false, true)
    if is_next_day {
      wait_until("00:46", day: 2)
      algebra.professor.send(Server.topics.remove(algebra.id, "Fields"))
    }

    move_clock(if is_next_day { -13h } else { -3h })
    day.make(Change.all[each(0..Change.all.size)])
    expect cy.send(Server.board.my_visits()).map(visit => visit.slot.span.from) == [at("14:15")]
  })
}

test "a student who left during their visit is told if it's moved or canceled after all" {
  play(() => {
    day = BookedDay()
    day.eve.send(day.algebra.booking("14:45", :shared("Rings")))
    wait_until("14:01")
    day.ann.send(Server.roster.leave(day.algebra.id))
    move_clock(-2m)
    day.make(each(Change.merge, Change.cancel_slot))
    expect updates(day.ann).size == 1 and updates(day.ann) == updates(day.bo)
  })
}
