import tasks
import test_tabs { BrowserTab, css }
import server/scenarios { TestClient, checkpoint, kill, start, wait }
import ./board { Board, Visit }
import ./helpers/classroom { awaited, emails, seated_at, updates, wait_until }
import ./helpers/days { BookedDay, FullDay, join_physics }
import ./helpers/screens { offered, pick }
import ./helpers/users { set_disabled }
import ./main { play }
import ./topics

with scenarios

const no_visit = "You don't have a visit at that time. It may have been moved or canceled."

const is_shared =
  "You share this slot, so you can't turn company off. To meet alone, cancel and book another time."

const stuck = "Where are you stuck? (optional)"
const company = "Company is welcome"

fn open_edit(tab: BrowserTab, time: Str) { tab.click("Edit Mon, Mar 1 at {time} PM") }

fn switch_company(student: TestClient, time: Str) {
  tab = student.open_tab("/")
  open_edit(tab, time)
  tab.click(company)
  tab.click("Save")
  expect tab.count(css("dialog form")) == 0
}

fn refusal(tab: BrowserTab) -> List<Text> {
  tab.texts(css("dialog .form-error, dialog .field-error"))
}

// All that a student's screens are drawn from.
fn BookedDay.sent_to(self, student: TestClient) -> (Board, List<Visit>) {
  (student.send(Server.board.for_course(@algebra.id)), student.send(Server.board.my_visits()))
}

test "a student rewrites their note and keeps their place, and nobody hears of it" with test_tabs {
  play(() => {
    day = BookedDay()
    (algebra, for_bo, since) = (day.algebra, day.sent_to(day.bo), checkpoint())
    tab = day.ann.open_tab("/")
    open_edit(tab, "2:00")
    expect tab.value(stuck) == "Part b" and tab.is_checked(company)
    tab.type(stuck, "Parts b and c")
    tab.click("Save")
    expect tab.texts(css(".visit p, .visit h3"))
      == ["Mon, Mar 1 at 2:00 PM", "Rings", "Algebra", "Room 4", "With Bo", "Parts b and c"]

    kill()
    start([])
    expect algebra.open_sheet().texts(css(".attendee .name, .attendee .note"))
      == ["Ann", "Parts b and c", "Bo", "Cy", "My grade", "Di"]
    expect day.sent_to(day.bo) == for_bo
    expect [day.ann, day.bo, day.cy, day.di, day.eve].all(student => updates(student).is_empty())
    expect emails("Ann", since).is_empty() and emails("Bo", since).is_empty()

    open_edit(tab, "2:00")
    tab.type(stuck, "é".repeat(501))
    tab.click("Save")
    expect refusal(tab) == ["Keep the note to 500 characters."]
    expect algebra.notes_at("14:00") == ["Parts b and c", ""]

    note = each("", "é".repeat(500))
    tab.type(stuck, note)
    tab.click("Save")
    expect algebra.notes_at("14:00") == [note, ""]
  })
}

test "a private visit's form has only its note" with test_tabs {
  play(() => {
    day = BookedDay()
    (tab, for_eve) = (day.algebra.open_board(day.cy), day.sent_to(day.eve))
    open_edit(tab, "2:15")
    expect tab.value("What's it about? (optional)") == "My grade" and not tab.is_visible(company)
    tab.type("What's it about? (optional)", "My midterm")
    tab.click("Save")
    expect day.algebra.open_sheet().texts(css(".line:nth-child(2) :is(h3, .name, .note)"))
      == ["Private visit", "Cy", "My midterm"]
    expect day.sent_to(day.eve) == for_eve
  })
}

test "one save turns company on and writes a note, and classmates are then offered the group"
    with test_tabs {
  play(() => {
    BookedDay { algebra, di, eve, .. } = BookedDay()
    tab = di.open_tab("/")
    open_edit(tab, "2:30")
    expect not tab.is_checked(company)
    tab.click(company)
    tab.type(stuck, "Question 2")
    tab.click("Save")
    expect algebra.open_sheet().texts(css(".line:nth-child(3) :is(h3, .seats, .note)"))
      == ["Fields", "1 of 3 seats", "Question 2"]

    joining = algebra.open_board(eve)
    pick(joining, "Fields")
    expect offered(joining) == ["Mon, Mar 1 at 2:30 PM", "1 of 3 seats", "2:45 PM"]
    joining.click("Join Mon, Mar 1 at 2:30 PM")
    joining.click("Join the group")
    wait(20s)
    expect tab.is_visible("With Eve")

    // Her own edit doesn't make Cancel ask again.
    tab.click("Cancel Mon, Mar 1 at 2:30 PM")
    tab.click("Cancel my visit")
    expect algebra.summary()[2] == "14:30 Fields: Eve"
  })
}

test "the sheet's moves and the offers follow the switch" with test_tabs {
  play(() => {
    BookedDay { algebra, ann, di, eve, .. } = BookedDay()
    eve.send(algebra.booking("14:45", :shared("Fields")))
    expect algebra.open_sheet().count(css(".move")) == 0

    switch_company(di, "2:30")
    both = algebra.open_sheet()
    expect both.is_visible("Move the 2:30 PM group") and both.is_visible("Move the 2:45 PM group")

    switch_company(eve, "2:45")
    sheet = algebra.open_sheet()
    expect sheet.texts(css(".line:nth-child(4) :is(h3, .badge)")) == ["Fields", "No company"]
    expect sheet.count(css(".move")) == 0
    tab = algebra.open_board(ann)
    pick(tab, "Fields")
    expect offered(tab) == ["Mon, Mar 1 at 2:30 PM", "1 of 3 seats"]
  })
}

test "a visit can be edited without its topic, but not while paused or once it starts"
    with test_tabs {
  play(() => {
    BookedDay { algebra, di, .. } = BookedDay()
    tab = di.open_tab("/")
    algebra.professor.send(Server.topics.remove(algebra.id, "Fields"))
    open_edit(tab, "2:30")
    tab.type(stuck, "Question 2")
    tab.click("Save")
    expect algebra.notes_at("14:30") == ["Question 2"]

    set_disabled("Noether", true)
    open_edit(tab, "2:30")
    tab.type(stuck, "Question 3")
    tab.click("Save")
    expect refusal(tab) == ["This course's office hours are paused."]

    set_disabled("Noether", false)
    wait_until("14:30")
    tab.click("Save")
    expect refusal(tab) == ["That slot has already started."]
    tab.click("Back")
    expect tab.texts(css(".visit button")).is_empty() and tab.is_visible("Question 2")
  })
}

test "a form stays open when its visit is canceled or moved, and its save is refused"
    with test_tabs {
  play(() => {
    BookedDay { algebra, di, eve, .. } = BookedDay()
    tab = if each(true, false) { di.open_tab("/") } else { algebra.open_board(di) }
    open_edit(tab, "2:30")
    tab.click(company)
    tab.type(stuck, "Question 2")
    if each(true, false) {
      other_tab = di.open_tab("/")
      other_tab.click("Cancel Mon, Mar 1 at 2:30 PM")
      other_tab.click("Cancel my visit")
    } else {
      _ = di.send(algebra.editing("14:30", "Fields", ("", false), ("", true)))
      algebra.student("Fay").send(algebra.booking("14:45", :shared("Fields")))
      wait(20s)
      algebra.professor.send(algebra.moving("14:30", "14:45"))
    }

    eve.send(algebra.booking("14:30", :alone("Fields"), note: "Mine"))
    before = algebra.lines()
    wait(20s)
    tab.click("Save")
    expect refusal(tab) == [no_visit] and tab.value(stuck) == "Question 2"
    expect algebra.lines() == before
  })
}

test "a form doesn't undo an edit that was made in another tab, even one that respelled its topic"
    with test_tabs {
  play(() => {
    BookedDay { algebra, di, .. } = BookedDay()
    topic = Topic(each("Fields", "FIELDS"))
    if topic == "FIELDS" { algebra.respell_fields() }
    tab = di.open_tab("/")
    open_edit(tab, "2:30")
    tab.type(stuck, "Question 2")
    switch_company(di, "2:30")
    wait(20s)
    expect tab.is_checked(company)
    tab.click("Save")  // The first press only points out the other change.
    tab.click("Save")
    expect algebra.line("14:30").request == some(:shared(topic))
    expect algebra.notes_at("14:30") == ["Question 2"]
  })
}

test "a form keeps what was typed if someone joins before company is turned off" with test_tabs {
  play(() => {
    BookedDay { algebra, eve, .. } = BookedDay()
    eve.send(algebra.booking("14:45", :shared("Fields")))
    tab = eve.open_tab("/")
    open_edit(tab, "2:45")
    tab.click(company)
    tab.type(stuck, "Question 2")
    algebra.student("Fay").send(algebra.booking("14:45", :shared("Fields")))
    tab.click("Save")
    expect refusal(tab) == [is_shared] and algebra.notes_at("14:45") == ["", ""]

    tab.click(company)
    tab.click("Save")
    expect algebra.notes_at("14:45") == ["Question 2", ""]
  })
}

test "a refused edit changes nothing, whether it would close a group or open a private visit" {
  play(() => {
    BookedDay { algebra, ann, bo, cy, .. } = BookedDay()
    before = algebra.lines()
    expect ann.send(algebra.editing("14:00", "Rings", ("Part b", true), ("New", false))) fails e
      and e.message == is_shared
    expect bo.send(algebra.editing("14:00", "Rings", ("", true), ("New", false))) fails e
      and e.message == is_shared
    expect cy.send(algebra.editing("14:15", none, ("My grade", false), ("New", true))) fails e
      and e.message == "A private visit can't have company."
    expect algebra.lines() == before

    ann.send(algebra.canceling("14:00", :shared("Rings")))
    _ = bo.send(algebra.editing("14:00", "Rings", ("", true), ("New", false)))
    expect algebra.line("14:00").request == some(:alone("Rings"))
    expect algebra.notes_at("14:00") == ["New"]
  })
}

test "nobody edits another's visit, and a right guess at it is refused as a wrong one is" {
  play(() => {
    BookedDay { algebra, eve, .. } = BookedDay()
    before = algebra.lines()
    for call in [
      algebra.editing("14:00", "Rings", ("Part b", true), ("New", true)),
      algebra.editing("14:15", none, ("My grade", false), ("New", false)),
      algebra.editing("14:15", none, ("I've been ill", false), ("New", false)),
      algebra.editing("14:30", "Fields", ("", false), ("", true)),
      algebra.editing("14:45", none, ("", false), ("New", false)),
    ] {
      expect eve.send(call) fails e and e.message == no_visit
      expect algebra.professor.send(call) fails e and e.kind is :not_found
    }

    expect algebra.lines() == before
  })
}

test "an old form doesn't undo a newer edit, or edit a later visit in the same slot" {
  play(() => {
    BookedDay { algebra, di, .. } = BookedDay()
    late = algebra.editing("14:30", "Fields", ("", false), ("", true))
    _ = di.send(algebra.editing("14:30", "Fields", ("", false), ("Question 2", false)))
    expect di.send(late) fails e and e.code == "changed_elsewhere"
    expect algebra.notes_at("14:30") == ["Question 2"]

    di.send(algebra.canceling("14:30", :alone("Fields")))
    di.send(algebra.booking("14:30", :alone("Rings")))
    expect di.send(late) fails e and e.message == no_visit
    expect algebra.line("14:30").request == some(:alone("Rings"))
  })
}

test "turning company on seats the oldest wait for that topic, if the slot is in reach" {
  play(() => {
    day = FullDay()
    (algebra, since) = (day.algebra, checkpoint())
    day.ivy.send(algebra.waiting(:shared("Fields")))
    is_in_reach = each(true, false)
    call = algebra.editing("14:30", "Fields", ("", false), ("Question 2", true))
    wait_until(if is_in_reach { "13:30" } else { "13:30:00.001" })
    _ = day.di.send(call)
    expect updates(day.di).is_empty() and emails("Di", since).is_empty()

    kill()
    start([])
    if is_in_reach {
      expect algebra.summary()[2] == "14:30 Fields: Di, Gus"
      expect algebra.notes_at("14:30") == ["Question 2", ""]
      expect updates(day.gus) == [seated_at("2:30")]
      expect day.still_waiting() == ["Eve", "Fay", "Hal", "Ivy"]
    } else {
      expect algebra.summary()[2] == "14:30 Fields: Di" and updates(day.gus).is_empty()
      expect day.still_waiting() == ["Eve", "Fay", "Gus", "Hal", "Ivy"]
    }
  })
}

test "a visit that opens takes its topic's current spelling, and so the waits for it" {
  play(() => {
    FullDay { algebra, di, gus, .. } = FullDay.with_no_waits()
    algebra.respell_fields()
    gus.send(algebra.waiting(:shared("FIELDS")))
    _ = di.send(algebra.editing("14:30", "Fields", ("", false), ("Question 2", false)))
    expect algebra.summary()[2] == "14:30 Fields: Di"
    _ = di.send(algebra.editing("14:30", "Fields", ("Question 2", false), ("Question 2", true)))
    expect algebra.summary()[2] == "14:30 FIELDS: Di, Gus"
  })
}

test "a visit that opens can be merged with a group on its topic, even once that's removed" {
  play(() => {
    BookedDay { algebra, di, eve, .. } = BookedDay()
    algebra.respell_fields()
    eve.send(algebra.booking("14:45", :shared("FIELDS")))
    algebra.professor.send(Server.topics.remove(algebra.id, "FIELDS"))
    _ = di.send(algebra.editing("14:30", "Fields", ("", false), ("", true)))
    algebra.professor.send(algebra.moving("14:30", "14:45"))
    expect algebra.summary()[2] == "14:45 FIELDS: Eve, Di"
  })
}

test "a visit can't be opened while its student has another, or a wait, on its topic" {
  play(() => {
    FullDay { algebra, cy, di, .. } = FullDay.with_no_waits()
    algebra.respell_fields()
    algebra.post_one("18:00")
    cy.send(algebra.booking("18:00", :alone("Rings")))
    wait_until("14:46")
    di.send(algebra.waiting(:shared("FIELDS")))
    if each(false, true) { cy.send(algebra.canceling("18:00", :alone("Rings"))) }
    scenarios.move_clock(-1h)
    before = (algebra.lines(), awaited(di))
    expect di.send(algebra.editing("14:30", "Fields", ("", false), ("New", true))) fails e
      and e.message == "You have another visit or a wait for this topic. Give that up first."
    expect (algebra.lines(), awaited(di)) == before
  })
}

test "a visit that overlaps another can still be edited" {
  play(() => {
    day = FullDay()
    algebra = day.algebra
    day.eve.send(join_physics(day.eve, "14:05").booking("14:05", :private))
    for student in [copy day.bo, copy day.ann] {
      student.send(algebra.canceling("14:00", :shared("Rings")))
    }

    day.hal.send(algebra.canceling("14:00", :shared("Rings")))
    expect algebra.summary()[0] == "14:00 Rings: Eve"
    _ = day.eve.send(algebra.editing("14:00", "Rings", ("Part b", true), ("Part b", false)))
    _ = day.eve.send(algebra.editing("14:00", "Rings", ("Part b", false), ("Part c", true)))
    expect algebra.notes_at("14:00") == ["Part c"]
  })
}

test "if one student turns company off just as another joins, only one of them succeeds" {
  play(() => {
    BookedDay { algebra, di, eve, .. } = BookedDay()
    _ = di.send(algebra.editing("14:30", "Fields", ("", false), ("", true)))
    closing = algebra.editing("14:30", "Fields", ("", true), ("Just me", false))
    joining = algebra.booking("14:30", :shared("Fields"))
    replies = simulate(only: [], () => tasks.map_index(2, i => {
      if i == 0 { di.post_call(closing) } else { eve.post_call(joining) }
    }))

    if replies[0].status() == 200 {
      expect replies[1].contains("just been taken") and algebra.notes_at("14:30") == ["Just me"]
    } else {
      expect replies[0].contains(is_shared) and algebra.notes_at("14:30") == ["", ""]
    }
  })
}

test "two students in a group who edit at the same moment each keep their note" {
  play(() => {
    BookedDay { algebra, ann, bo, .. } = BookedDay()
    racers = [
      (ann, algebra.editing("14:00", "Rings", ("Part b", true), ("Part c", true))),
      (bo, algebra.editing("14:00", "Rings", ("", true), ("Part d", true))),
    ]
    _ = simulate(only: [], () => tasks.map_index(2, i => racers[i].0.post_call(racers[i].1)))
    expect algebra.notes_at("14:00") == ["Part c", "Part d"]
  })
}
