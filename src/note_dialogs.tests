// What the three dialogs with a note say. Their features' own tests send them.
import test_tabs { BrowserTab, css }
import server/scenarios
import ./helpers/days { BookedDay, FullDay }
import ./helpers/screens { pick }
import ./main { play }

with scenarios, test_tabs

// Reads the dialog that this button opens, and closes it.
fn read_dialog(tab: BrowserTab, button: Str) -> List<Text> {
  tab.click(button)
  texts = tab.texts(css("dialog[open] :is(h2, p, time, label, button)"))
  tab.click("Back")
  expect tab.count(css("dialog[open]")) == 0
  texts
}

const stuck = "Where are you stuck? (optional)"
const about = "What's it about? (optional)"

test "booking says when and where, and who sees the note and the name" {
  play(() => {
    BookedDay { algebra, eve, .. } = BookedDay()
    tab = algebra.open_board(eve)
    pick(tab, "Rings")
    expect read_dialog(tab, "Join Mon, Mar 1 at 2:00 PM") == [
      "Rings",
      "Monday, Mar 1 at 2:00 PM · 15 min · Room 4",
      "2:00 PM",
      stuck,
      "Only Noether sees your note. Classmates in this slot will see your name.",
      "Back",
      "Join the group",
    ]
    pick(tab, "Something private")
    expect read_dialog(tab, "Book Mon, Mar 1 at 2:45 PM") == [
      "Private visit",
      "Monday, Mar 1 at 2:45 PM · 15 min · Room 4",
      "2:45 PM",
      about,
      "Only Noether sees your note.",
      "Back",
      "Book it",
    ]
  })
}

test "waiting says which day, and who sees the wait and the name" {
  play(() => {
    FullDay { algebra, eve, .. } = FullDay.with_no_waits()
    tab = algebra.open_board(eve)
    pick(tab, "Rings")
    expect read_dialog(tab, "Wait for Mon, Mar 1") == [
      "Rings",
      "Waiting list for Monday, Mar 1",
      stuck,
      "Only Noether sees your note, or that you're waiting. If you get a seat, classmates in that slot will see your name.",
      "Back",
      "Join the waiting list",
    ]
    pick(tab, "Something private")
    expect read_dialog(tab, "Wait for Mon, Mar 1") == [
      "Private visit",
      "Waiting list for Monday, Mar 1",
      about,
      "Only Noether sees your note, or that you're waiting.",
      "Back",
      "Join the waiting list",
    ]
  })
}

test "editing says when and where, and who sees the name follows the switch" {
  play(() => {
    tab = BookedDay().di.open_tab("/")
    expect read_dialog(tab, "Edit Mon, Mar 1 at 2:30 PM") == [
      "Fields",
      "Monday, Mar 1 at 2:30 PM · 15 min · Room 4",
      "2:30 PM",
      stuck,
      "Company is welcome",
      "Only Noether sees your note.",
      "Back",
      "Save",
    ]
    tab.click("Edit Mon, Mar 1 at 2:30 PM")
    tab.click("Company is welcome")
    expect tab.is_visible(
      "Only Noether sees your note. Classmates in this slot will see your name."
    )
  })
}
