import server/members
import server/password_reset
import server/private_rows { Private }
import ./helpers/states { broken_rule, is_allowed, sample_state }
import ./state { Message, database, empty_state }

test "only an admin sets someone else's name" {
  expect is_allowed(each("ann", "admin"), db => db.names.put("ann", "Ann"))
  expect not is_allowed(each("bo", "noether"), db => db.names.put("ann", "Ann"))
}

test "an invitation belongs to whoever sent it last" {
  expect is_allowed("admin", db => db.inviters.put("kim", "admin"))
  expect not is_allowed("admin", db => db.inviters.put("kim", "bea"))
}

test "an open invitation's sender is an admin who can sign in" {
  (role, is_disabled) = (Role.all[each(0..3)], each(false, true))
  var db = empty_state(), tx = saved_state.fake_tx("admin", Moment.epoch(), Role.admin.rank())
  sender_id = copy members.add_account(edit tx, "bea", members.no_password(), database).id
  members.set_role(edit tx, sender_id, role.rank(), members.allowed_by_app(), database)
  if is_disabled {
    members.disable(edit tx, sender_id, members.allowed_by_app(), database)
  }

  invitee = password_reset.invite(edit tx, "kim", members.allowed_by_app(), database)
  db.inviters.put(invitee.id, sender_id)
  saved_state.run_rules(db, db, edit tx)
  expect (tx.broken_rule is none) == (role is :admin and not is_disabled)
}

test "only its student dismisses a message" {
  var before = sample_state()
  message = Message { course: "Algebra", text: "Canceled.", sent: Moment.epoch() }
  before.messages.insert(("ann", "1"), Private("ann", message))
  user_id = each("ann", "bo", "noether")
  broken = broken_rule(before, user_id, Moment.epoch(), db => db.messages.remove(("ann", "1")))
  expect (broken is none) == (user_id == "ann")
}
