import test_tabs { open_tab }
import server/scenarios { anonymous, checkpoint }
import ./helpers/users { joined, mailed_code, post_join, sign_in_by_form, signed_in }
import ./inbox
import ./main { play }

test "signing in takes the right password, which its owner can change" with scenarios, test_tabs {
  play(() => {
    (_, tab) = (joined("ann"), open_tab("/"))
    sign_in_by_form(tab, "ann", "a-wrong-one")
    expect tab.is_visible("Those details don't match an account.")
    sign_in_by_form(tab, "ann", "a-password")
    tab.visit("/account")
    tab.type("Current password", "a-password")
    tab.type("New password", "another-password")
    tab.click("Change password")
    expect tab.is_visible("Your password has been changed.")
  })
}

test "nobody joins without the code that was mailed to their address" with scenarios {
  play(() => {
    since = checkpoint()
    _ = post_join("ann", none)
    code = if anyone_may_join { mailed_code("ann", since) } else { "" }
    refusal = if anyone_may_join { "That code is wrong" } else { "You need an invitation" }
    expect post_join("bo", code).contains(refusal)
    expect anonymous().send(Server.account.sign_in("bo@example.com", "a-password")) fails _
  })
}

test "someone changes the name that others see" with scenarios, test_tabs {
  play(() => {
    admin = signed_in("admin")
    tab = admin.open_tab("/account")
    tab.type("Your name", "Emmy Noether")
    tab.click("Change name")
    expect admin.send(Server.account.me()).name == "Emmy Noether"
  })
}

// The busiest real user is a professor who empties a roster of 1,000, or an admin who invites them.
test "an account can save 2,000 changes in a day and no more, which holds up nobody else"
    with scenarios {
  set_time_limit(2m)
  play(() => {
    (mal, call) = (joined("mal"), Server.inbox.dismiss("no such message"))
    for _ in 0..2000 { mal.send(call) }
    expect mal.post_call(call).status() == 429
    joined("ann").send(call)

    scenarios.wait(25h)
    mal.send(call)
  })
}

test "a campus that has one address can sign in more than 2,000 times in a day" with scenarios {
  set_time_limit(2m)
  play(() => {
    _ = joined("ann")
    for i in 0..2001 {
      visitor = anonymous().with_header("idempotency-key", "a-visitor-signs-in-{i}")
      visitor.send(Server.account.sign_in("ann@example.com", "a-password"))
      scenarios.wait(5s)
    }
  })
}
