import test_tabs { css, open_tab }
import server/scenarios
import ./account { join_by_form, joined, signed_in }
import ./classroom { Classroom }
import ./main { play }

with scenarios

test "a student joins by typing the code, and is told if it's wrong" with test_tabs {
  play(() => {
    (algebra, tab) = (Classroom(), joined("Ann").open_tab("/"))
    tab.type("Course code", "WRONG")
    tab.click("Join a course")
    expect tab.is_visible("No course has that code. Ask your professor for the current one.")
    tab.type("Course code", algebra.code().lower_ascii())
    tab.click("Join a course")
    tab.visit("/")
    expect tab.texts(css(".course > *")) == ["Algebra", "Noether"]
  })
}

test "a newcomer follows the professor's link, and the roster lists them" with test_tabs {
  play(() => {
    algebra = Classroom()
    _ = (algebra.student("Bo"), Classroom("Hilbert").student("Cy"))
    office = algebra.professor.open_tab("/teaching/{algebra.id}/students")
    office.click("Copy link")
    expect (office.copied() else "").ends_with("/join/{algebra.code()}")

    tab = open_tab("/join/{algebra.code()}", browser: "phone")
    join_by_form(tab, "Ann")
    tab.click("Join this course")
    office.reload()
    expect office.texts(css("tbody td")) == ["Ann", "Ann@example.com", "Bo", "Bo@example.com"]
  })
}

test "a replaced code stops working, and those who used it stay" {
  play(() => {
    algebra = Classroom()
    (ann, old_code) = (algebra.student("Ann"), algebra.code())
    algebra.professor.send(Server.roster.replace_code(algebra.id))
    expect joined("Bo").send(Server.roster.join(old_code)) fails e and e.kind is :invalid
    expect ann.send(Server.courses.taken()).size == 1
  })
}

test "only its professor sees a roster or replaces a code, and they can't join" {
  play(() => {
    algebra = Classroom()
    for other in [algebra.student("Ann"), Classroom("Hilbert").professor, signed_in("admin")] {
      expect other.send(Server.roster.list(algebra.id)) fails e
        and e.kind is :forbidden | :not_found
      expect other.send(Server.roster.replace_code(algebra.id)) fails e
        and e.kind is :forbidden | :not_found
    }

    expect algebra.professor.send(Server.roster.join(algebra.code())) fails e
      and e.message.contains("your own course")
  })
}
