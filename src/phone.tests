// Long unbroken text on a phone. These need layout, so they run in Chromium.
import calls { Edit }
import test_tabs { BrowserTab, css }
import server/scenarios
import ../share/requests { Note, Topic }
import ../share/timetable { Place }
import ./account { UserName }
import ./courses
import ./helpers/days { BookedDay }
import ./helpers/screens { pick }
import ./helpers/users { signed_in }
import ./main { play }
import ./people
import ./state { CourseTitle }
import ./topics

with scenarios, test_tabs

const width = 375

const meeting_link =
  "https://meet.example.com/j/93847561029?pwd=dGhpc2lzYXZlcnlsb25ncGFzc3dvcmQxMjM0NTY3ODkw"

fn on_phone(tab: BrowserTab) -> BrowserTab {
  tab.resize(width, 700)
  tab
}

fn is_on_screen(tab: BrowserTab, target: Str) -> Bool {
  tab.bounding_boxes(target).all(box => 0.0 <= box.x and box.x + box.width <= F64(width))
}

// A dialog is fixed in place, so the page's own width says nothing of it.
fn fits(tab: BrowserTab) -> Bool {
  not tab.overflows_horizontally(css("html"))
    and (tab.count(css("dialog[open]")) == 0
      or (is_on_screen(tab, css("dialog[open]"))
        and not tab.overflows_horizontally(css("dialog[open]"))))
}

// Two lines of any of the page's text are taller than this.
fn is_one_line(tab: BrowserTab, target: Str) -> Bool {
  tab.bounding_boxes(target).all(box => box.height < 30.0)
}

test "a meeting link as the place fits on a phone" {
  set_time_limit(2m)
  play(() => {
    BookedDay { algebra, ann, eve, .. } = BookedDay()
    for time in ["14:00", "14:45"] { algebra.relocate(time, meeting_link) }

    home = on_phone(ann.open_tab("/"))
    expect fits(home) and is_on_screen(home, "Got it")
    home.click("Edit Mon, Mar 1 at 2:00 PM")
    expect fits(home)

    offers = on_phone(algebra.open_board(eve))
    pick(offers, "Rings")
    expect fits(offers)
    offers.click("Book Mon, Mar 1 at 2:45 PM")
    expect fits(offers)

    sheet = on_phone(algebra.open_sheet())
    expect fits(sheet) and sheet.texts(css(".when strong"))[0] == "2:00 PM"
    expect is_one_line(sheet, css(".when strong"))
  })
}

// Notes the screen if anything runs off its side, or if a time on it is broken across lines.
fn inspect(tab: BrowserTab, screen: Str, edit faulty: List<Text>) {
  tab.screenshot(screen, whole_page: tab.count(css("dialog[open]")) == 0)
  times = css("time, .line .when strong")
  spills = tab.overflows_horizontally(css("h1, h2, h3, p, small, li, .card, .question"))
  if not fits(tab) or spills or (tab.count(times) > 0 and not is_one_line(tab, times)) {
    faulty.push(screen)
  }
}

fn inspect_dialog(tab: BrowserTab, name: Str, buttons: [Str], edit faulty: List<Text>) {
  for button in buttons { tab.click(button) }
  expect tab.count(css("dialog[open]")) == 1
  inspect(tab, name, edit faulty)
  tab.press("escape")
}

test "each screen and dialog fits on a phone, with every text as long as it can be and unbroken" {
  set_time_limit(5m)
  play(() => {
    BookedDay { algebra, ann, bo, cy, di, eve } = BookedDay()
    (professor, admin) = (algebra.professor, signed_in("admin"))
    (topic, note, name) = (Topic("T".repeat(100)), Note("N".repeat(500)), UserName("W".repeat(100)))
    _ = professor.send(
      Server.courses.rename(algebra.id, Edit.of("Algebra", CourseTitle("C".repeat(80))))
    )
    for (person, was) in [(professor, "Noether"), (ann, "Ann"), (bo, "Bo")] {
      _ = person.send(Server.account.rename(Edit.of(UserName(was), name)))
    }

    admin.send(Server.people.invite(name, "{"e".repeat(64)}@example.com", :student))
    professor.send(Server.topics.add(algebra.id, topic))
    cy.send(algebra.canceling("14:15", :private))
    ann.send(algebra.booking("14:15", :shared(topic), note: note))
    bo.send(algebra.booking("14:45", :shared(topic), note: note))
    di.send(algebra.waiting(:alone(topic), note: note))
    for time in ["14:00", "14:15", "14:30", "14:45"] {
      algebra.relocate(time, Place("P".repeat(120)))
    }

    var faulty = List<Text>()
    home = on_phone(ann.open_tab("/"))
    inspect(home, "visits", edit faulty)
    inspect_dialog(home, "edit-dialog", ["Edit Mon, Mar 1 at 2:15 PM"], edit faulty)
    inspect_dialog(home, "cancel-dialog", ["Cancel Mon, Mar 1 at 2:15 PM"], edit faulty)
    inspect(on_phone(algebra.open_board(di)), "waits", edit faulty)
    inspect(on_phone(eve.open_tab("/join/{algebra.code()}")), "joining", edit faulty)
    inspect(on_phone(admin.open_tab("/people")), "people", edit faulty)

    offers = on_phone(algebra.open_board(eve))
    pick(offers, topic)
    inspect(offers, "offers", edit faulty)
    inspect_dialog(offers, "book-dialog", ["Join Mon, Mar 1 at 2:15 PM"], edit faulty)
    offers.click("Company is welcome")
    inspect_dialog(offers, "wait-dialog", ["Wait for Mon, Mar 1"], edit faulty)

    office = on_phone(algebra.open_sheet())
    inspect(office, "sheet", edit faulty)
    inspect_dialog(office, "move-dialog", ["Move the 2:15 PM group"], edit faulty)
    inspect_dialog(
      office,
      "rearrange-dialog",
      ["Options for 2:15 PM", "Change seats or place"],
      edit faulty,
    )
    inspect_dialog(office, "cancel-day-dialog", ["Cancel the rest of the day"], edit faulty)
    inspect_dialog(office, "post-dialog", ["Post hours"], edit faulty)
    for section in ["Topics", "Settings", "Students"] {
      office.click(section)
      inspect(office, section, edit faulty)
    }

    inspect_dialog(office, "remove-dialog", ["Remove Ann@example.com"], edit faulty)
    expect faulty == []
  })
}
