// Starts on the data in earlier_release/, which was saved by a release that took two spellings of a
// topic for two topics. Its scene began with `BookedDay()` two days early, so that its calls' keys
// have expired, and went on:
// - Noether added "Problem 2" with one space and with two, removed Fields and added FIELDS.
// - Di booked FIELDS at 2:45.
// - Noether posted 3:00, and Bo booked it for "Problem 2" with one space.
// - Bo and Cy waited for it with two spaces, and Ann for both spellings without company.
// - Bea, an admin, invited Kim.
import test_tabs { css }
import server/scenarios { kill, start }
import ../share/timetable { Hours }
import ./courses
import ./helpers/classroom { Classroom, afternoon, at, awaited, seated_at, updates }
import ./helpers/days { BookedDay }
import ./helpers/users { id_of, set_disabled, signed_in }
import ./main { scene_settings }
import ./people
import ./topics

with scenarios

const first_log: [u8] = embed "earlier_release/state.0"
const second_log: [u8] = embed "earlier_release/state.1"
const log_end: [u8] = embed "earlier_release/state.end"

fn play_upgraded(scene: fn(BookedDay)) {
  files = [("data/state.0", first_log), ("data/state.1", second_log), ("data/state.end", log_end)]
  scenarios.run(main.main, settings: scene_settings(), files: files, () => {
    [admin, professor, ann, bo, cy, di, eve] = [
      "admin", "Noether", "Ann", "Bo", "Cy", "Di", "Eve",
    ].map(name => signed_in(name)) else panic("there are seven names")
    id = copy professor.send(Server.courses.taught())[0].id
    algebra = Classroom { professor, professor_id: id_of(admin, "Noether"), id }
    scene(BookedDay { algebra, ann, bo, cy, di, eve })
  })
}

test "a student who had two visits on one topic keeps both, and their course goes on working" {
  play_upgraded(day => {
    BookedDay { algebra, di, eve, .. } = day
    expect algebra.summary()[..4]
      == ["14:00 Rings: Ann, Bo", "14:15 private: Cy", "14:30 Fields: Di", "14:45 FIELDS: Di"]
    eve.send(algebra.booking("14:45", :shared("FIELDS")))
    algebra.relocate("14:45", "Library")
    di.send(algebra.canceling("14:30", :alone("Fields")))
    expect algebra.summary()[2..4] == ["14:30 Problem 2: Ann", "14:45 FIELDS: Di, Eve"]
  })
}

test "a student who had two visits on one topic can close one, or be moved" {
  play_upgraded(day => {
    BookedDay { algebra, di, eve, .. } = day
    if each(false, true) {
      _ = di.send(algebra.editing("14:45", "FIELDS", ("", true), ("", false)))
      expect algebra.line("14:45").request == some(:alone("FIELDS"))
    } else {
      _ = algebra.post(Hours { ..afternoon(), from: at("16:00"), until: at("16:30") })
      eve.send(algebra.booking("16:15", :shared("FIELDS")))
      algebra.professor.send(algebra.moving("14:45", "16:15"))
      expect algebra.summary().last() == "16:15 FIELDS: Eve, Di"
    }
  })
}

test "a wait that was kept from its group by a spelling is served at the start, and just once" {
  play_upgraded(day => {
    kill()
    start([])
    expect day.algebra.summary()[4] == "15:00 Problem 2: Bo, Cy"
    expect updates(day.cy) == [seated_at("3:00")] and updates(day.bo).is_empty()
  })
}

test "a second wait for one topic gets no second seat, and fails nobody's change" {
  play_upgraded(day => {
    BookedDay { algebra, ann, bo, eve, .. } = day
    _ = algebra.post(Hours { ..afternoon(), from: at("16:00"), until: at("16:45") })
    eve.send(algebra.booking("15:00", :shared("Problem 2")))
    eve.send(algebra.canceling("15:00", :shared("Problem 2")))
    eve.send(algebra.booking("16:30", :shared("Problem 2")))
    algebra.professor.send(algebra.moving("15:00", "16:30"))
    expect algebra.summary()[4..] == ["16:00 Problem 2: Ann", "16:30 Problem 2: Eve, Bo, Cy"]
    expect updates(ann) == [seated_at("4:00")]
    expect awaited(ann) == [:alone("Problem  2")] and awaited(bo) == [:shared("Problem  2")]
  })
}

test "a topic that was listed twice shows once, and is moved and removed as one" with test_tabs {
  play_upgraded(day => {
    BookedDay { algebra, ann, .. } = day
    listing = Server.topics.list(algebra.id)
    expect algebra.professor.send(listing) == ["Rings", "Problem 2", "FIELDS"]
    expect algebra.open_board(ann).texts(css(".question :is(.title, .warning)"))
      == ["Rings", "Problem 2", "Waiting", "FIELDS", "Something private"]
    expect algebra.open_sheet().texts(css(".tally")) == ["1 for Problem 2", "2 others"]
    if each(false, true) {
      algebra.professor.send(Server.topics.move(algebra.id, "Problem 2", none))
      expect algebra.professor.send(listing) == ["Rings", "FIELDS", "Problem 2"]
    }

    algebra.professor.send(Server.topics.remove(algebra.id, "Problem 2"))
    expect algebra.professor.send(listing) == ["Rings", "FIELDS"] and awaited(ann).is_empty()
  })
}

test "a topic that was listed twice counts once toward the twenty" {
  play_upgraded(day => {
    for number in 4..=20 {
      day.algebra.professor.send(Server.topics.add(day.algebra.id, "Problem {number}"))
    }

    expect day.algebra.professor.send(Server.topics.list(day.algebra.id)).size == 20
  })
}

test "an invitation whose sender wasn't recorded outlasts them" {
  play_upgraded(_ => {
    set_disabled("Bea", true)
    expect signed_in("admin")
      .send(Server.people.list())
      .any(person => person.name == "Kim" and person.is_invited)
  })
}
