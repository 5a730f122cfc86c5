import test_tabs { css }
import server/scenarios { anonymous }
import ./account { joined }
import ./main { play }
import ./people { invited }

with scenarios

test "a professor creates a course, which no other professor sees" with test_tabs {
  play(() => {
    ((noether, _), (hilbert, _)) = (invited("Noether", :professor), invited("Hilbert", :professor))
    tab = noether.open_tab("/")
    tab.click("New course")
    tab.type("Title", "Algebra")
    tab.click("Create")
    tab.visit("/")
    expect tab.texts(css(".course > *")) == ["Algebra", "Noether"]
    expect hilbert.send(Server.courses.taught()).is_empty()
  })
}

test "only a professor can create a course, and only in a real time zone" with test_tabs {
  play(() => {
    (ann, (noether, _)) = (joined("Ann"), invited("Noether", :professor))
    creating = Server.courses.create("Algebra", "UTC")
    expect not ann.open_tab("/").is_visible("New course")
    expect ann.send(creating) fails e and e.message == "Only a professor can do that."
    expect anonymous().send(creating) fails e and e.kind is :signed_out
    expect noether.send(Server.courses.create("Algebra", "Mars/Olympus")) fails e
      and e.message == "Choose a time zone from the list."
  })
}
