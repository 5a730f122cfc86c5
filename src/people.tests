import tasks
import test_tabs { open_tab }
import server/scenarios { anonymous, checkpoint, kill, start }
import ./account
import ./helpers/classroom { emails, open_for_booking, updates }
import ./helpers/users {
  accepts, id_of, invited, mailed_code, send_invitation, set_disabled, signed_in,
}
import ./main { play }
import ./people
import ./reset

test "an admin invites someone as another, demotes them, and disables them"
    with scenarios, test_tabs {
  play(() => {
    (office, since) = (signed_in("admin").open_tab("/account"), checkpoint())
    office.click("People")
    office.type("Their name", "ann")
    office.type("Their email", "ann@example.com")
    office.type("Their role", "admin")
    office.click("Invite")
    anonymous().send(Server.reset.set_password(mailed_code("ann", since), "a-password"))

    ann = signed_in("ann")
    expect ann.send(Server.people.list()).size == 2
    office.click("Options for ann@example.com")
    office.click("Make student")
    expect ann.send(Server.people.list()) fails e and e.kind is :forbidden
    office.click("Options for ann@example.com")
    office.click("Disable")
    expect ann.send(Server.people.list()) fails e and e.kind is :signed_out
  })
}

test "a professor can't list, invite, promote or disable anyone" with scenarios {
  play(() => {
    ((ann, _), (_, bo_id)) = (invited("ann", :professor), invited("bo"))
    inviting = Server.people.invite("cy", "cy@example.com", :student)
    expect ann.send(Server.people.list()) fails e and e.kind is :forbidden
    expect ann.send(inviting) fails e and e.kind is :forbidden
    expect ann.send(Server.people.set_role(bo_id, :professor)) fails e and e.kind is :forbidden
    expect ann.send(Server.people.set_disabled(bo_id, true)) fails e and e.kind is :forbidden
  })
}

test "an admin can disable another, even the first, but not themselves" with scenarios {
  play(() => {
    ((ann, ann_id), first) = (invited("ann", :admin), signed_in("admin"))
    ann.send(Server.people.set_disabled(id_of(ann, "admin"), true))
    expect first.send(Server.people.list()) fails e and e.kind is :signed_out
    expect ann.send(Server.people.set_disabled(ann_id, true)) fails e and e.kind is :forbidden
  })
}

test "only an admin withdraws an invitation, and its link then stops working" with scenarios {
  play(() => {
    ((ann, ann_id), admin) = (invited("ann", :professor), signed_in("admin"))
    since = checkpoint()
    admin.send(Server.people.invite("bo", "bo@example.com", :professor))
    (link, call) = (mailed_code("bo", since), Server.people.withdraw(id_of(admin, "bo")))
    expect ann.send(call) fails e and e.kind is :forbidden

    admin.send(call)
    expect anonymous().send(Server.reset.set_password(link, "a-password")) fails e
      and e.kind is :invalid

    // Ann has accepted hers.
    expect admin.send(Server.people.withdraw(ann_id)) fails _
    expect ann.send(Server.account.me()).name == "ann"
  })
}

test "an admin who is disabled or demoted loses the invitations that they sent last, for good"
    with scenarios {
  play(() => {
    ((bea, bea_id), admin) = (invited("bea", :admin), signed_in("admin"))
    own_link = send_invitation(bea, "bea2", :admin)
    expect accepts(send_invitation(bea, "max", :professor))
    _ = send_invitation(bea, "kim", :professor)
    kims_link = send_invitation(admin, "kim", :professor)
    kill()
    start([])

    for change in each(
      [Server.people.set_disabled(bea_id, true), Server.people.set_disabled(bea_id, false)],
      [Server.people.set_role(bea_id, :professor), Server.people.set_role(bea_id, :admin)],
    ) {
      admin.send(change)
      expect admin.send(Server.people.list()).map(person => person.name).sorted()
        == ["Admin", "bea", "kim", "max"]
      expect not accepts(own_link)
      since = checkpoint()
      anonymous().send(Server.reset.send_link("bea2@example.com"))
      expect emails("bea2", since).is_empty()
    }

    expect accepts(kims_link)
    expect ["kim", "max"].all(name => signed_in(name).send(Server.account.me()).may_teach)
  })
}

test "an invitation stays its last sender's, even if another admin changes its role"
    with scenarios {
  play(() => {
    ((bea, _), (cal, _)) = (invited("bea", :admin), invited("cal", :admin))
    admin = signed_in("admin")
    _ = send_invitation(cal, "kim", :professor)
    bea.send(Server.people.set_role(id_of(bea, "kim"), :admin))

    set_disabled("bea", true)
    expect admin.send(Server.people.list())
      .any(person => person.name == "kim" and person.is_invited and person.role is :admin)
    set_disabled("cal", true)
    expect admin.send(Server.people.list()).all(person => person.name != "kim")
  })
}

test "an invitation that's sent just as its sender is shut out doesn't stay" with scenarios {
  play(() => {
    ((bea, bea_id), admin) = (invited("bea", :admin), signed_in("admin"))
    inviting = Server.people.invite("bea2", "bea2@example.com", :admin)
    shutting_out =
      each(Server.people.set_disabled(bea_id, true), Server.people.set_role(bea_id, :professor))
    replies = simulate(only: [], () => tasks.map_index(2, i => {
      if i == 0 { bea.post_call(inviting) } else { admin.post_call(shutting_out) }
    }))

    expect replies[0].status() is 200 | 401 | 403 and replies[1].status() == 200
    expect admin.send(Server.people.list()).map(person => person.name).sorted() == ["Admin", "bea"]
  })
}

test "an invitee who was disabled goes with their sender too, and can be invited afresh"
    with scenarios {
  play(() => {
    ((bea, bea_id), admin) = (invited("bea", :admin), signed_in("admin"))
    old_link = send_invitation(bea, "kim", :admin)
    for id in [id_of(admin, "kim"), bea_id] { admin.send(Server.people.set_disabled(id, true)) }

    new_link = send_invitation(admin, "kim", :student)
    expect not accepts(old_link) and accepts(new_link)
    expect not signed_in("kim").send(Server.account.me()).is_admin
  })
}

test "when a professor is disabled or demoted, visitors are told and nobody can book"
    with scenarios {
  play(() => {
    algebra = open_for_booking()
    (ann, bo) = (algebra.student("Ann"), algebra.student("Bo"))
    ann.send(algebra.booking("14:00", :shared("Rings")))
    ann.send(algebra.booking("14:30", :private))
    booking = algebra.booking("14:15", :private)

    signed_in("admin").send(
      each(
        Server.people.set_disabled(algebra.professor_id, true),
        Server.people.set_role(algebra.professor_id, :student),
      )
    )
    expect bo.send(booking) fails e and e.message == "This course's office hours are paused."
    expect updates(ann) == [
      "Office hours are paused. Your visits are on hold, so please don't come until you hear more.",
    ]
  })
}
