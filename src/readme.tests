// The example in README.md, step by step. If this has to change, so does that.
import test_tabs { BrowserTab, css, open_tab }
import server/scenarios
import ./helpers/screens { pick }
import ./helpers/users { join_by_form, sign_in_by_form }
import ./main { play }

with scenarios, test_tabs

fn join_and_pick(tab: BrowserTab, name: Str, code: Str) {
  join_by_form(tab, name)
  tab.type("Course code", code)
  tab.click("Join a course")
  pick(tab, "Rings")
}

test "the README's example goes from the first start to two students sharing a slot" {
  play(() => {
    office = open_tab("/")
    sign_in_by_form(office, "admin", "a-password")
    office.click("New course")
    office.type("Title", "Algebra")
    office.click("Create")
    office.click("Post hours")
    office.click("Post 8 slots")
    office.click("Topics")
    office.type("New topic", "Rings")
    office.click("Add topic")
    office.click("Students")
    code = copy office.texts(css(".join-code"))[0]

    private_window = open_tab("/", browser: "private")
    join_and_pick(private_window, "Ann", code)
    private_window.click("Book Tue, Mar 2 at 2:00 PM")
    private_window.click("Book it")
    private_window.click("Sign out")

    join_and_pick(private_window, "Bo", code)
    expect private_window.is_visible("Already on this topic")
    private_window.click("Join Tue, Mar 2 at 2:00 PM")
    private_window.click("Join the group")

    office.click("Sheet")
    expect office.texts(css(".line:first-child :is(time, h3, .seats, .name)"))
      == ["2:00 PM", "Rings", "2 of 4 seats", "Ann", "Bo"]
  })
}
