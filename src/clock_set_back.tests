// Setting the server's clock back revives visits and waits that had ended.
import server/scenarios { move_clock }
import ../share/timetable { Hours }
import ./classroom { Classroom, afternoon, at, updates }
import ./full_day { awaited, wait_until }
import ./main { play }
import ./serving { seated_at }
import ./visit_edits { BookedDay }

with scenarios

fn post_one(course: Classroom, time: Str) {
  _ = course.post(Hours { ..afternoon(), from: at(time), until: at(time).plus(15m) })
}

test "a wait is passed over while its student's visit for that question is under way again" {
  play(() => {
    BookedDay { algebra, cy, eve, .. } = BookedDay()
    post_one(algebra, "18:00")
    eve.send(algebra.booking("18:00", :private))
    wait_until("14:31")
    cy.send(algebra.waiting(:private))

    move_clock(-2m)
    eve.send(algebra.canceling("18:00", :private))
    post_one(algebra, "19:00")
    expect algebra.line("18:00").request is none and algebra.line("19:00").request is none
    expect awaited(cy) == [:private] and updates(cy).is_empty()

    move_clock(2m)
    post_one(algebra, "20:00")
    expect awaited(cy).is_empty() and updates(cy) == [seated_at("6:00")]
  })
}
