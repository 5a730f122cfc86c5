import test_tabs { css, open_tab }
import server/scenarios { wait }
import ./helpers/classroom { Classroom, open_for_booking, updates, wait_until }
import ./helpers/days { BookedDay, join_physics }
import ./helpers/users { id_of, join_by_form, joined, signed_in }
import ./main { play }

with scenarios

test "a student joins by typing the code, and is told if it's wrong" with test_tabs {
  play(() => {
    (algebra, tab) = (Classroom(), joined("Ann").open_tab("/"))
    tab.type("Course code", "WRONG")
    tab.click("Join a course")
    expect tab.is_visible("No course has that code. Ask your professor for the current one.")
    tab.type("Course code", algebra.code().lower_ascii())
    tab.click("Join a course")
    tab.visit("/")
    expect tab.texts(css(".course > *")) == ["Algebra", "Noether"]
  })
}

test "a newcomer follows the professor's link, and the roster lists them" with test_tabs {
  play(() => {
    algebra = Classroom()
    _ = (algebra.student("Bo"), Classroom("Hilbert").student("Cy"))
    office = algebra.professor.open_tab("/teaching/{algebra.id}/students")
    office.click("Copy link")
    expect (office.copied() else "").ends_with("/join/{algebra.code()}")

    tab = open_tab("/join/{algebra.code()}", browser: "phone")
    join_by_form(tab, "Ann")
    tab.click("Join this course")
    office.reload()
    expect office.texts(css("tbody td"))
      == ["Ann", "Ann@example.com", "", "Bo", "Bo@example.com", ""]
  })
}

test "a replaced code stops working, and those who used it stay" {
  play(() => {
    algebra = Classroom()
    (ann, old_code) = (algebra.student("Ann"), algebra.code())
    algebra.professor.send(Server.roster.replace_code(algebra.id))
    expect joined("Bo").send(Server.roster.join(old_code)) fails e and e.kind is :invalid
    expect ann.send(Server.courses.taken()).size == 1
  })
}

test "only its professor sees a roster or replaces a code, and they can't join" {
  play(() => {
    algebra = Classroom()
    for other in [algebra.student("Ann"), Classroom("Hilbert").professor, signed_in("admin")] {
      expect other.send(Server.roster.list(algebra.id)) fails e
        and e.kind is :forbidden | :not_found
      expect other.send(Server.roster.replace_code(algebra.id)) fails e
        and e.kind is :forbidden | :not_found
    }

    expect algebra.professor.send(Server.roster.join(algebra.code())) fails e
      and e.message.contains("your own course")
  })
}

test "a student who leaves or is removed gives up their upcoming seats, and nobody else's"
    with test_tabs {
  play(() => {
    algebra = open_for_booking()
    ann = algebra.student("Ann")
    ann.send(algebra.booking("14:00", :alone("Fields")))
    ann.send(algebra.booking("14:30", :shared("Rings")))
    ann.send(algebra.booking("14:45", :private))
    algebra.student("Bo").send(algebra.booking("14:30", :shared("Rings")))
    wait(5h + 5m)

    is_removed = each(true, false)
    if is_removed {
      office = algebra.professor.open_tab("/teaching/{algebra.id}/students")
      office.click("Remove Ann@example.com")
      office.click("Remove from the course")
    } else {
      tab = algebra.open_board(ann)
      tab.click("Leave course")
      tab.click("Leave")
      expect tab.address() == "/"
    }

    expect algebra.summary() == ["14:00 Fields: Ann", "14:30 Rings: Bo"]
    expect ann.send(algebra.booking("14:45", :private)) fails e and e.kind is :not_found
    expect updates(ann).size == if is_removed { 1 } else { 0 }
  })
}

test "a visit under way in a course that its student has left only clashes if they rejoin" {
  play(() => {
    BookedDay { algebra, ann, .. } = BookedDay()
    booking = join_physics(ann, "14:05").booking("14:05", :private)
    wait_until("14:01")
    ann.send(Server.roster.leave(algebra.id))
    if each(false, true) {
      algebra.admit(ann)
      expect ann.send(booking) fails e and e.message == "You already have a visit at that time."
    } else {
      ann.send(booking)
    }

    expect algebra.summary()[0] == "14:00 Rings: Ann, Bo"
  })
}

test "removing a student who has just left is refused, and tells them nothing" {
  play(() => {
    BookedDay { algebra, bo, .. } = BookedDay()
    stale = Server.roster.remove(algebra.id, id_of(signed_in("admin"), "Bo"))
    bo.send(Server.roster.leave(algebra.id))
    expect algebra.professor.send(stale) fails e and e.message == "That student has already left."
    expect updates(bo).is_empty() and algebra.summary()[0] == "14:00 Rings: Ann"
  })
}

test "a student can't remove a classmate, and a professor can't remove a stranger" {
  play(() => {
    (algebra, logic) = (Classroom(), Classroom("Hilbert"))
    _ = algebra.student("Ann")
    ann_id = copy algebra.professor.send(Server.roster.list(algebra.id)).students[0].id
    expect algebra.student("Bo").send(Server.roster.remove(algebra.id, ann_id)) fails e
      and e.kind is :forbidden
    expect logic.professor.send(Server.roster.remove(logic.id, ann_id)) fails e
      and e.kind is :not_found
  })
}

test "a course's code has twelve letters, and can be typed as the professor sees it"
    with test_tabs {
  play(() => {
    algebra = Classroom()
    office = algebra.professor.open_tab("/teaching/{algebra.id}/students")
    shown = copy office.texts(css(".join-code"))[0]
    expect shown.split(' ').list().map(part => part.size) == [4, 4, 4]
    expect joined("Ann").send(Server.roster.join(shown)) == algebra.id
  })
}

test "a code that's pasted with other kinds of space or hyphen works" {
  play(() => {
    algebra = Classroom()
    code = algebra.code()
    pasted =
      ["\u{a0}", "\u{3000}", "\u{2011}"].map(gap => [code[..4], code[4..8], code[8..]].join(gap))
    for i, typed in pasted + ["{code}\u{a0}"] {
      expect joined("student{i}").send(Server.roster.join(typed)) == algebra.id
    }
  })
}

test "however a course gets its code, a year of guessing is unlikely to find any" {
  set_time_limit(2m)
  play(() => {
    (algebra, is_replaced) = (Classroom(), each(false, true))
    var codes = List<Text>()
    for _ in 0..150 {
      var course = copy algebra
      if is_replaced {
        course.professor.send(Server.roster.replace_code(course.id))
      } else {
        course.id = course.professor.send(Server.courses.create("Logic", "UTC"))
      }

      codes.push(course.code())
    }

    var possible = 1.0
    for position in 0..codes[0].size {
      possible *= F64(Set.of(codes.map(code => code[position])).size)
    }

    // That's 50,000 guesses a second, at a site with 1,000 courses.
    guesses = 50_000.0 * 86_400.0 * 365.0
    expect guesses * 1000.0 / possible < 0.01
    expect Set.of(codes).size == codes.size
  })
}
