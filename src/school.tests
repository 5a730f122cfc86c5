import calls { ExportCall }
import test_tabs { open_tab }
import server/scenarios { anonymous, checkpoint, kill, last_as_reply, start, wait }
import ./account
import ./helpers/users { joined, signed_in }
import ./main { play }
import ./people
import ./reset

const refusal = "Use your school email address, without a + in it."
const two_domains = "school.example, grad.school.example"

fn set_domains(domains: Str) {
  kill()
  start(["SCHOOL_DOMAINS={domains}"])
}

fn joining(email: Str, code: Text?) -> ExportCall<()> {
  Server.account.join("Dee", email, "a-password", code)
}

// The code in the mail that `ask` causes, which is alone on its line or ends a link.
fn code_from(ask: fn()) -> Text {
  since = checkpoint()
  ask()
  wait(20s)
  line = copy last_as_reply(since.outgoing_calls("MAIL")).body.lines()[0]
  Text(line.cut('#').1 else line)
}

fn make_account(email: Str) {
  anonymous().send(joining(email, code_from(() => anonymous().send(joining(email, none)))))
  expect anonymous().send(Server.account.sign_in(email, "a-password")) succeeds
}

test "only the whole domain counts, in any capitals" {
  domains: List<Text> = ["School.Example", "école.example"]
  expect admits(domains, each("dee@school.example", "d.e-e@SCHOOL.EXAMPLE", "dee@ÉCOLE.example"))
  expect not admits(
    domains,
    each(
      "",
      "school.example",
      "dee@",
      "+@school.example",
      "dee@school.example.",
      "dee@example",
      "school.example@evil.example",
      "dee@school.example@evil.example",
      "dee@evil.example@school.example",
    ),
  )
}

test "a domain that's written with an @ admits nobody" {
  expect not admits(["@school.example"], "dee@school.example")
}

test "someone with a school address makes an account" with scenarios {
  play(() => {
    set_domains(two_domains)
    for email in ["dee@school.example", "Eve@GRAD.School.Example"] { make_account(email) }
  })
}

test "anyone else is refused at either step, even with a good code, and gets no mail"
    with scenarios {
  email = each(
    "dee+1@school.example",
    "dee@notschool.example",
    "dee@mail.school.example",
    "dee@school.example.org",
  )

  play(() => {
    code = code_from(() => anonymous().send(joining(email, none)))
    set_domains(two_domains)
    since = checkpoint()
    for call in [joining(email, none), joining(email, code)] {
      expect anonymous().send(call) fails e and e.message == refusal
    }

    wait(1m)
    expect since.outgoing_calls("MAIL").is_empty()
    expect anonymous().send(Server.account.sign_in(email, "a-password")) fails _
  })
}

test "a school address that a relay would send elsewhere gets no code" with scenarios {
  play(() => {
    set_domains(two_domains)
    since = checkpoint()
    for name in ["mal%evil.example", "evil.example!mal", `"mal"`, "mal,dee"] {
      _ = anonymous().post_call(joining("{name}@school.example", none))
    }

    wait(1m)
    expect since.outgoing_calls("MAIL").is_empty()
  })
}

test "the form says why an address is refused, and takes another" with scenarios, test_tabs {
  play(() => {
    set_domains(two_domains)
    tab = open_tab("/")
    tab.click("Create an account")
    tab.type("Email", "dee@example.com")
    tab.type("Name", "Dee")
    tab.type("Password", "a-password")
    tab.click("Join")
    expect tab.is_visible(refusal) and not tab.is_visible("Code")

    tab.type("Email", "dee@school.example")
    tab.type("Code", code_from(() => tab.click("Join")))
    tab.click("Join")
    expect tab.is_visible("Sign out")
  })
}

test "invitations and existing accounts aren't affected" with scenarios {
  play(() => {
    _ = joined("ann")
    set_domains(two_domains)
    inviting = Server.people.invite("Guest", "guest+1@example.com", :student)
    invitation = code_from(() => signed_in("admin").send(inviting))
    anonymous().send(Server.reset.set_password(invitation, "a-password"))
    for name in ["guest+1", "ann"] { _ = signed_in(name).send(Server.account.me()) }

    link = code_from(() => anonymous().send(Server.reset.send_link("ann@example.com")))
    anonymous().send(Server.reset.set_password(link, "another-password"))
    expect anonymous().send(Server.account.sign_in("ann@example.com", "another-password")) succeeds
  })
}

test "with a blank setting, any address will do" with scenarios {
  play(() => {
    set_domains(each("", "  "))
    make_account("dee+1@example.com")
  })
}
