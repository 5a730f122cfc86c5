import test_tabs { css }
import server/scenarios { anonymous, wait }
import ./helpers/classroom { open_for_booking }
import ./helpers/users { invited, joined, set_role }
import ./main { play }

with scenarios

test "a professor creates a course, which no other professor sees" with test_tabs {
  play(() => {
    ((noether, _), (hilbert, _)) = (invited("Noether", :professor), invited("Hilbert", :professor))
    tab = noether.open_tab("/")
    tab.click("New course")
    tab.type("Title", "Algebra")
    tab.click("Create")
    tab.visit("/")
    expect tab.texts(css(".course > *")) == ["Algebra", "Noether"]
    expect hilbert.send(Server.courses.taught()).is_empty()
  })
}

test "only a professor can create a course, and only in a real time zone" with test_tabs {
  play(() => {
    (ann, (noether, _)) = (joined("Ann"), invited("Noether", :professor))
    creating = Server.courses.create("Algebra", "UTC")
    expect not ann.open_tab("/").is_visible("New course")
    expect ann.send(creating) fails e and e.message == "Only a professor can do that."
    expect anonymous().send(creating) fails e and e.kind is :signed_out
    expect noether.send(Server.courses.create("Algebra", "Mars/Olympus")) fails e
      and e.message == "Choose a time zone from the list."
  })
}

test "a course can be renamed, and deleted once its last slot is over" with test_tabs {
  play(() => {
    (algebra, logic) = (open_for_booking(), open_for_booking("Hilbert"))
    ann = algebra.student("Ann")
    ann.send(algebra.booking("14:00", :private))
    logic.student("Bo").send(logic.booking("14:00", :private))

    office = algebra.professor.open_tab("/teaching/{algebra.id}/settings")
    office.type("Title", "Modern Algebra")
    office.click("Rename")
    expect ann.send(Server.courses.taken())[0].title == "Modern Algebra"
    office.click("Delete course")
    office.click("Delete it")
    expect office.has_text(css("body"), "This course has slots that aren't over.")

    office.hide()
    wait(6h)
    office.show()
    expect ann.send(Server.courses.delete(algebra.id)) fails e and e.kind is :forbidden
    expect logic.professor.send(Server.courses.delete(algebra.id)) fails e and e.kind is :not_found
    office.click("Delete course")
    office.click("Delete it")
    expect office.address() == "/" and office.count(css(".course")) == 0
    expect ann.send(Server.courses.taken()).is_empty() and logic.summary() == ["14:00 private: Bo"]
  })
}

test "a professor searches for their time zone, which decides what day it is" with test_tabs {
  play(() => {
    tab = invited("Noether", :professor).0.open_tab("/")
    tab.click("New course")
    tab.type("Title", "Algebra")
    tab.type("Your office's time zone", "honol")
    expect tab.texts(css("[role=option]")) == ["Pacific/Honolulu"]
    tab.click("Pacific/Honolulu")
    tab.click("Create")
    expect tab.is_visible("Noether · Honolulu time") and tab.is_visible("Sunday, Feb 28")
  })
}

test "a professor who is made a student loses their course" {
  play(() => {
    algebra = open_for_booking()
    set_role("Noether", :student)
    renaming = Server.courses.rename(algebra.id, Edit.of("Algebra", "Mine"))
    expect algebra.professor.send(Server.courses.taught()).is_empty()
    expect algebra.professor.send(renaming) fails e and e.kind is :forbidden
    expect algebra.lines() fails e and e.kind is :forbidden
  })
}
