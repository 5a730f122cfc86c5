// Long unbroken text on a phone. These need layout, so they run in Chromium.
import test_tabs { BrowserTab, css }
import server/scenarios
import ./board { pick }
import ./main { play }
import ./visit_edits { BookedDay }

with scenarios, test_tabs

const width = 375

const meeting_link =
  "https://meet.example.com/j/93847561029?pwd=dGhpc2lzYXZlcnlsb25ncGFzc3dvcmQxMjM0NTY3ODkw"

fn on_phone(tab: BrowserTab) -> BrowserTab {
  tab.resize(width, 700)
  tab
}

fn is_on_screen(tab: BrowserTab, target: Str) -> Bool {
  tab.bounding_boxes(target).all(box => 0.0 <= box.x and box.x + box.width <= F64(width))
}

// A dialog is fixed in place, so the page's own width says nothing of it.
fn fits(tab: BrowserTab) -> Bool {
  not tab.overflows_horizontally(css("html"))
    and (tab.count(css("dialog[open]")) == 0
      or (is_on_screen(tab, css("dialog[open]"))
        and not tab.overflows_horizontally(css("dialog[open]"))))
}

// Two lines of any of the page's text are taller than this.
fn is_one_line(tab: BrowserTab, target: Str) -> Bool {
  tab.bounding_boxes(target).all(box => box.height < 30.0)
}

test "a meeting link as the place fits on a phone" {
  set_time_limit(2m)
  play(() => {
    BookedDay { algebra, ann, eve, .. } = BookedDay()
    for time in ["14:00", "14:45"] { algebra.relocate(time, meeting_link) }

    home = on_phone(ann.open_tab("/"))
    expect fits(home) and is_on_screen(home, "Got it")
    home.click("Edit Mon, Mar 1 at 2:00 PM")
    expect fits(home)

    offers = on_phone(algebra.open_board(eve))
    pick(offers, "Rings")
    expect fits(offers)
    offers.click("Book Mon, Mar 1 at 2:45 PM")
    expect fits(offers)

    sheet = on_phone(algebra.open_sheet())
    expect fits(sheet) and sheet.texts(css(".when strong"))[0] == "2:00 PM"
    expect is_one_line(sheet, css(".when strong"))
  })
}
