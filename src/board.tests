import calls { Edit }
import test_tabs { css }
import server/scenarios { becomes_true, wait }
import ../share/timetable { Hours }
import ./account
import ./helpers/classroom { afternoon, march, open_for_booking }
import ./helpers/screens { offered, pick }
import ./main { play }
import ./topics

with scenarios, test_tabs

test "groups on the topic are offered before earlier empty slots, unless company isn't welcome" {
  play(() => {
    algebra = open_for_booking()
    (ann, bo) = (algebra.student("Ann"), algebra.student("Bo"))
    ann.send(algebra.booking("14:45", :shared("Rings")))
    bo.send(algebra.booking("14:45", :shared("Rings")))
    bo.send(algebra.booking("14:15", :shared("Fields")))

    tab = algebra.open_board(algebra.student("Cy"))
    expect tab.texts(css(".question span"))
      == ["Rings", "1 group", "Fields", "1 group", "Ideals", "Something private"]
    pick(tab, "Rings")
    expect offered(tab) == ["Mon, Mar 1 at 2:45 PM", "2 of 3 seats", "2:00 PM", "2:30 PM"]
    expect tab.count(css(".seats i")) == 3 and tab.count(css(".seats i.taken")) == 2
    tab.click("Company is welcome")
    expect offered(tab) == ["2:00 PM", "2:30 PM"]

    tab.click("Book Mon, Mar 1 at 2:30 PM")
    tab.click("Book it")
    expect algebra.line("14:30").request == some(:alone("Rings"))
    pick(tab, "Rings")
    expect tab.is_visible("You already have a visit for this. Cancel it to pick another time.")
  })
}

test "a student learns a group's names by joining it, but not their notes, and can leave" {
  play(() => {
    algebra = open_for_booking()
    algebra.student("Annika").send(algebra.booking("14:15", :shared("Rings"), note: "I'm lost"))
    tab = algebra.open_board(algebra.student("Bo"))
    pick(tab, "Rings")
    expect not tab.received_text().contains("Annika")

    tab.click("Join Mon, Mar 1 at 2:15 PM")
    tab.type("Where are you stuck? (optional)", "Part b")
    tab.click("Join the group")
    expect tab.texts(css(".visit p, .visit h3"))
      == ["Mon, Mar 1 at 2:15 PM", "Rings", "Room 4", "With Annika", "Part b"]
    expect not tab.received_text().contains("I'm lost")

    tab.visit("/")
    expect tab.has_text(css(".visit"), "Algebra")
    tab.click("Cancel Mon, Mar 1 at 2:15 PM")
    tab.click("Cancel my visit")
    expect not tab.is_visible("Your visits") and algebra.summary() == ["14:15 Rings: Annika"]
  })
}

test "a full group and a private visit just drop out of the offers" {
  play(() => {
    algebra = open_for_booking()
    tab = algebra.open_board(algebra.student("Ed"))
    pick(tab, "Rings")
    for name in ["Ann", "Bo", "Cy"] {
      algebra.student(name).send(algebra.booking("14:00", :shared("Rings")))
    }

    algebra.student("Dimitra").send(algebra.booking("14:30", :private, note: "My grade"))
    expect becomes_true(5s, () => offered(tab) == ["2:15 PM", "2:45 PM"])
    expect not tab.received_text().contains("Dimitra")
      and not tab.received_text().contains("My grade")
  })
}

test "of two students who pick the same slot for a private visit, the second is told" {
  play(() => {
    algebra = open_for_booking()
    tabs = ["Ann", "Bo"].map(name => algebra.open_board(algebra.student(name)))
    for tab in tabs {
      pick(tab, "Something private")
      tab.click("Book Mon, Mar 1 at 2:00 PM")
    }

    tabs[0].click("Book it")
    wait(3s)
    tabs[1].click("Book it")
    expect tabs[0].is_visible("Just you and Noether")
    expect tabs[1].is_visible("That slot has just been taken. Please pick another time.")
    expect algebra.summary() == ["14:00 private: Ann"]
  })
}

test "a visit is booked once, whatever the network does" {
  play(() => {
    algebra = open_for_booking()
    tab = algebra.open_board(algebra.student("Ann"))
    pick(tab, "Rings")
    tab.click("Book Mon, Mar 1 at 2:00 PM")
    tab.set_network(each(:lost_request(1), :lost_reply(1), :repeat(5s)))
    tab.click("Book it")
    wait(45s)
    expect tab.is_visible("Nobody else has joined yet") and not tab.is_visible("Book it")
    expect algebra.summary() == ["14:00 Rings: Ann"]
  })
}

test "later weeks are a click away" {
  play(() => {
    algebra = open_for_booking()
    _ = algebra.post(Hours { ..afternoon(), day: march(3), weeks: 3 })
    tab = algebra.open_board(algebra.student("Ann"))
    pick(tab, "Ideals")
    expect tab.texts(css("h4")) == ["Monday, Mar 1", "Wednesday, Mar 3", "Wednesday, Mar 10"]
    tab.click("Show later days")
    expect tab.is_visible("Wednesday, Mar 17") and offered(tab).size == 16
  })
}

test "the home screen lists a student's visits in all their courses, soonest first" {
  play(() => {
    (algebra, logic) = (open_for_booking(), open_for_booking("Hilbert"))
    ann = algebra.student("Ann")
    logic.admit(ann)
    ann.send(algebra.booking("14:45", :shared("Rings")))
    ann.send(logic.booking("14:15", :private))
    ann.send(algebra.booking("14:00", :alone("Fields")))
    expect ann.open_tab("/").texts(css(".visit h3")) == ["Fields", "Private visit", "Rings"]
    expect algebra.open_board(ann).texts(css(".question span"))
      == ["Rings", "Booked", "Fields", "Booked", "Ideals", "Something private"]
  })
}

test "a student whose slot was taken as they wrote keeps their note for the next" {
  play(() => {
    algebra = open_for_booking()
    tab = algebra.open_board(algebra.student("Ann"))
    pick(tab, "Rings")
    tab.click("Book Mon, Mar 1 at 2:00 PM")
    tab.type("Where are you stuck? (optional)", "Part b")
    algebra.student("Bo").send(algebra.booking("14:00", :private))
    wait(3s)
    tab.click("Book it")
    expect tab.is_visible("That slot has just been taken. Please pick another time.")

    tab.click("Back")
    tab.click("Book Mon, Mar 1 at 2:15 PM")
    tab.click("Book it")
    expect algebra.line("14:15").attendees.map(attendee => attendee.note) == ["Part b"]
  })
}

type Interruption = back | escape | slot_taken | slot_canceled | slot_started | topic_removed

test "whatever interrupts a booking, its note is kept or quoted" {
  play(() => {
    algebra = open_for_booking()
    wait(4h + 59m)
    tab = algebra.open_board(algebra.student("Ann"))
    pick(tab, "Rings")
    tab.click("Book Mon, Mar 1 at 2:00 PM")
    tab.type(css("textarea"), "Part b")

    interruption = Interruption.all[each(0..6)]
    match interruption {
      :back | :escape => {}
      :slot_taken => algebra.student("Bo").send(algebra.booking("14:00", :private))
      :slot_canceled => algebra.professor.send(algebra.canceling_slots(["14:00"]))
      :slot_started => wait(1m)
      :topic_removed => algebra.professor.send(Server.topics.remove(algebra.id, "Rings"))
    }

    wait(3s)
    if interruption is :topic_removed {
      expect tab.screen().contains("You had typed: “Part b”")
      return
    }

    if interruption is not :back | :escape { tab.click("Book it") }
    if interruption is :escape { tab.press("escape") } else { tab.click("Back") }
    tab.click("Book Mon, Mar 1 at 2:15 PM")
    tab.click("Book it")
    expect algebra.line("14:15").attendees.map(attendee => attendee.note) == ["Part b"]

    // Once it's saved, it isn't quoted, or left for the next visit.
    pick(tab, "Fields")
    tab.click("Book Mon, Mar 1 at 2:30 PM")
    expect tab.value(css("textarea")) == "" and not tab.screen().contains("You had typed")
  })
}

test "a half-written note isn't left on the device" {
  play(() => {
    algebra = open_for_booking()
    tab = algebra.open_board(algebra.student("Ann"))
    for _ in 0..2 {
      pick(tab, "Something private")
      tab.click("Book Mon, Mar 1 at 2:00 PM")
      expect not tab.screen().contains("My grade")
      tab.type(css("textarea"), "My grade")
      wait(3s)
      tab.reload()
      wait(3s)
      expect not tab.screen().contains("My grade")
    }
  })
}

test "a note that's too long is refused, and stays in its field" {
  play(() => {
    algebra = open_for_booking()
    tab = algebra.open_board(algebra.student("Ann"))
    pick(tab, "Rings")
    tab.click("Book Mon, Mar 1 at 2:00 PM")
    tab.type(css("textarea"), "?".repeat(501))
    tab.click("Book it")
    expect tab.is_visible("Keep the note to 500 characters.")
    expect tab.value(css("textarea")).size == 501 and algebra.summary().is_empty()
  })
}

test "a student who is writing their note is shown the slot's new place" {
  play(() => {
    algebra = open_for_booking()
    tab = algebra.open_board(algebra.student("Ann"))
    pick(tab, "Rings")
    tab.click("Book Mon, Mar 1 at 2:00 PM")
    algebra.relocate("14:00", "Library")
    wait(3s)
    expect tab.texts(css("dialog hgroup p")) == ["Monday, Mar 1 at 2:00 PM · 15 min · Library"]
  })
}

type News = new_place | group_formed | group_left | professor_renamed

test "after any change, an open booking dialog says what a fresh one would" {
  play(() => {
    algebra = open_for_booking()
    (bo, news) = (algebra.student("Bo"), News.all[each(0..4)])
    if news is :group_left { bo.send(algebra.booking("14:00", :shared("Rings"))) }

    tab = algebra.open_board(algebra.student("Ann"))
    pick(tab, "Rings")
    first_slot = css("button[aria-label$='at 2:00 PM']")
    tab.click(first_slot)
    match news {
      :new_place => algebra.relocate("14:00", "Library")
      :group_formed => bo.send(algebra.booking("14:00", :shared("Rings")))
      :group_left => bo.send(algebra.canceling("14:00", :shared("Rings")))
      :professor_renamed => {
        _ = algebra.professor.send(Server.account.rename(Edit.of("Noether", "Emmy")))
      }
    }

    wait(3s)
    left_open = tab.screen()
    tab.click("Back")
    tab.click(first_slot)
    expect left_open == tab.screen()
  })
}
