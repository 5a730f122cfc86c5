import test_tabs { BrowserTab, css }
import server/scenarios { becomes_true, wait }
import ./helpers/classroom { Classroom, march, open_for_booking }
import ./helpers/days { FullDay }
import ./helpers/users { sign_in_by_form }
import ./main { play }
import ./waiting

with scenarios

test "a professor posts hours, after being told that the first try has passed" with test_tabs {
  play(() => {
    tab = Classroom().open_sheet()
    expect tab.has_text(css(".empty"), "There are no slots on this day.")
    tab.click("Post hours")
    tab.type("Day", "2027-02-23")
    tab.type("From", "13:00")
    tab.type("Until", "14:10")
    tab.type("Minutes per slot", "20")
    tab.type("Seats per slot", "5")
    tab.type("Weeks in a row", "2")
    tab.type("Place", "Room 9")
    tab.click("Post 6 slots")
    expect tab.is_visible("That time has already passed.")

    tab.type("Day", "2027-03-02")
    tab.click("Post 6 slots")
    expect tab.texts(css("[role=tab]")) == ["Tue, Mar 2", "Tue, Mar 9"]
    expect tab.texts(css(".when strong")) == ["1:00 PM", "1:20 PM", "1:40 PM"]
    expect tab.count(css("small", text: "20 min · Room 9")) == 3
    expect tab.count(css(".subject", text: "Empty · 5 seats")) == 3

    tab.click("Tue, Mar 9")
    expect tab.is_visible("Tuesday, Mar 9")
    tab.click("Earlier day")
    expect tab.is_visible("Tuesday, Mar 2")

    tab.click("Post hours")
    suggested = ["Day", "From", "Until", "Minutes per slot", "Place"].map(it => tab.value(it))
    expect suggested == ["2027-03-16", "13:00", "14:00", "20", "Room 9"]
  })
}

test "the sheet lists topics, names and notes as students book, and adds them up" with test_tabs {
  play(() => {
    algebra = open_for_booking()
    (tab, ann) = (algebra.open_sheet(), algebra.student("Ann"))
    ann.send(algebra.booking("14:45", :private, note: "My grade"))
    ann.send(algebra.booking("14:00", :shared("Rings")))
    algebra.student("Bo").send(algebra.booking("14:00", :shared("Rings"), note: "Part b"))
    algebra.student("Cy").send(algebra.booking("14:00", :shared("Rings")))
    algebra.student("Di").send(algebra.booking("14:15", :alone("Fields")))

    expect becomes_true(5s, () => tab.texts(css(".stats dd")) == ["4", "3 of 4", "2 slots"])
    expect tab.texts(css(".when strong, .subject > *, .name, .note")).join(" | ")
      == "2:00 PM | Rings | 3 of 3 seats | Ann | Bo | Part b | Cy | "
        + "2:15 PM | Fields | No company | Di | "
        + "2:30 PM | Empty · 3 seats | "
        + "2:45 PM | Private visit | Only you see this | Ann | My grade"
  })
}

test "the sheet marks the slot that's under way" with test_tabs {
  play(() => {
    algebra = open_for_booking()
    wait(5h + 20m)
    tab = algebra.open_sheet()
    expect tab.texts(css(".over strong")) == ["2:00 PM"]
    expect tab.texts(css(".when strong, .when .badge"))
      == ["2:00 PM", "2:15 PM", "Now", "2:30 PM", "2:45 PM"]
  })
}

test "a professor can hide notes and private names from whoever is beside them" with test_tabs {
  play(() => {
    algebra = open_for_booking()
    algebra.student("Ann").send(algebra.booking("14:00", :shared("Rings"), note: "Part b"))
    algebra.student("Bo").send(algebra.booking("14:15", :private, note: "My grade"))
    algebra.student("Cy").send(algebra.booking("14:30", :alone("Rings")))

    tab = algebra.open_sheet()
    tab.click("Hide private details")
    tab.reload()
    expect tab.texts(css(".name, .note")) == ["Ann"]
    tab.click("Cancel the rest of the day")
    expect tab.is_visible("Whoever has booked will be told to book another time.")
  })
}

test "with private details hidden, the totals don't give away who has the private visit"
    with test_tabs {
  play(() => {
    algebra = open_for_booking()
    ann = algebra.student("Ann")
    ann.send(algebra.booking("14:00", :shared("Rings")))
    ann.send(algebra.booking("14:15", :private))

    // Two booked slots and one student would mean that both are Ann's.
    tab = algebra.open_sheet()
    tab.click("Hide private details")
    expect tab.texts(css(".name")) == ["Ann"]
    expect tab.texts(css(".stats dd")) == ["2", "2 of 4", "0 slots"]
  })
}

test "with private details hidden, the topic of a visit without company is hidden too"
    with test_tabs {
  play(() => {
    algebra = open_for_booking()
    algebra.student("Ann").send(algebra.booking("14:00", :alone("Fields")))
    tab = algebra.open_sheet()
    expect tab.is_visible("Fields")
    tab.click("Hide private details")
    expect not tab.is_visible("Fields")
  })
}

// The sheet, by itself and with each dialog that speaks of students.
fn overlooked(tab: BrowserTab) -> List<Text> {
  tab.reload()
  var screens: List<Text> = [tab.screen()]
  screens.push(tab.attribute(css(".line", showing: "2:30 PM"), "class") else "")  // its color

  ways_in: List<List<Text>> = [
    ["Cancel the rest of the day"],
    ["Options for 2:30 PM", "Cancel this slot"],
    ["Move the 2:00 PM group"],
  ]
  for buttons in ways_in {
    for button in buttons { tab.click(button) }
    screens.push(tab.screen())
    tab.click("Back")
  }

  screens
}

test "with private details hidden, the screen is the same whoever has a closed visit, and why"
    with test_tabs {
  set_time_limit(2m)
  play(() => {
    algebra = open_for_booking()
    students = ["Ann", "Bo", "Cy"].map(name => algebra.student(name))
    students[0].send(algebra.booking("14:00", :shared("Ideals")))
    students[1].send(algebra.booking("14:15", :shared("Ideals")))
    tab = algebra.open_sheet()
    tab.click("Hide private details")

    var seen = List<List<Text>>()
    for student in students {
      for request in [Request.private, :alone("Rings"), :alone("Fields")] {
        student.send(algebra.booking("14:30", request, note: "Help! ".repeat(seen.size)))
        seen.push(overlooked(tab))
        student.send(algebra.canceling("14:30", request))
      }
    }

    for screens in seen { expect screens == seen[0] }
  })
}

test "private details are still hidden after the professor signs out and in" with test_tabs {
  play(() => {
    algebra = open_for_booking()
    algebra.student("Bo").send(algebra.booking("14:15", :private, note: "My grade"))
    tab = algebra.open_sheet()
    tab.click("Hide private details")

    // Someone else uses the computer in between.
    for name in ["admin", "Noether"] {
      tab.click("Sign out")
      sign_in_by_form(tab, name, "a-password")
    }

    tab.visit("/teaching/{algebra.id}")
    expect tab.texts(css(".name, .note")).is_empty() and tab.is_visible("Booked")
    expect tab.browser_messages().is_empty()
  })
}

test "details that an earlier release hid stay hidden, until the professor shows them"
    with test_tabs {
  play(() => {
    algebra = open_for_booking()
    algebra.student("Bo").send(algebra.booking("14:15", :private))
    tab = algebra.open_sheet()
    tab.store(:local, "hides-private-details", "true")
    tab.reload()
    expect tab.texts(css(".name")).is_empty()
    tab.click("Hide private details")
    tab.reload()
    expect tab.texts(css(".name")) == ["Bo"]
  })
}

fn waiting_list(tab: BrowserTab) -> Text {
  parts = ["h3", ".badge", ".name", ".note"].map(part => ".waiter {part}").join(", ")
  tab.texts(css(parts)).join(" | ")
}

test "the sheet lists the day's waits in order and counts them, and can hide the private ones"
    with test_tabs {
  play(() => {
    FullDay { algebra, ann, ivy, .. } = FullDay()
    algebra.post_one("14:00", day: 2)
    ann.send(algebra.booking("14:00", :private, day: march(2)))
    ivy.send(algebra.waiting(:alone("Rings"), day: 2))

    tab = algebra.open_sheet()
    expect waiting_list(tab)
      == "Rings | Eve | Part b | Private visit | Only you see this | Fay | My grade | "
        + "Fields | Gus | Rings | Hal"
    expect tab.texts(css(".tally")) == ["2 for Rings", "1 for Fields", "1 other"]
    tab.click("Tue, Mar 2")
    expect waiting_list(tab) == "Rings | No company | Ivy"
    expect tab.texts(css(".tally")) == ["1 other"]

    tab.click("Today")
    tab.click("Hide private details")
    expect waiting_list(tab) == "Rings | Eve | Waiting | Fields | Gus | Rings | Hal"
    expect tab.texts(css(".tally")) == ["2 for Rings", "1 for Fields", "1 other"]
    expect ["Fay", "Private", "Part b", "My grade"].all(secret => not tab.screen().contains(secret))
  })
}

test "with private details hidden, the screen is the same whoever has a closed wait, and why"
    with test_tabs {
  play(() => {
    FullDay { algebra, gus, ivy, .. } = FullDay.with_no_waits()
    tab = algebra.open_sheet()
    expect not tab.is_visible("Waiting list")
    tab.click("Hide private details")

    var seen = List<(Text, Text?)>()
    for student in [gus, ivy] {
      for request in [Request.private, :alone("Rings"), :alone("Fields")] {
        student.send(algebra.waiting(request, note: "Help! ".repeat(seen.size)))
        tab.reload()
        seen.push((tab.screen(), tab.attribute(css(".waiting-list li"), "class")))
        student.send(Server.waiting.stop(algebra.id, march(1), request))
      }
    }

    for shown in seen { expect shown == seen[0] }
  })
}

test "a new course's form suggests tomorrow afternoon" with test_tabs {
  play(() => {
    tab = Classroom("Meitner").open_sheet()
    tab.click("Post hours")
    fields = [
      "Day", "From", "Until", "Minutes per slot", "Seats per slot", "Place", "Weeks in a row",
    ]
    expect fields.map(field => tab.value(field))
      == ["2027-03-02", "14:00", "16:00", "15", "4", "Office", "1"]
  })
}
