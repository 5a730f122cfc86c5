// These tests break each rule on purpose. The mutations never do, so nothing else would notice if
// one were weakened or removed.
import server/members
import server/password_reset
import server/private_rows { Private }
import ./helpers/states { broken_rule, course_of, sample_state, slot_at }
import ./roles { Role }
import ./state { Message, database, empty_state }

fn enroll(edit db: State, student_id: Str) { db.enroll("algebra", student_id, "") }

fn is_allowed(user_id: Str, make_edit: fn(edit State)) -> Bool {
  broken_rule(sample_state(), user_id, Moment.epoch(), make_edit) is none
}

test "only an admin sets someone else's name" {
  expect is_allowed(each("ann", "admin"), db => db.names.put("ann", "Ann"))
  expect not is_allowed(each("bo", "noether"), db => db.names.put("ann", "Ann"))
}

test "only a professor has a course, and only they change it" {
  expect is_allowed("hilbert", db => db.courses.put("logic", course_of("hilbert")))
  expect not is_allowed("ann", db => db.courses.put("logic", course_of("ann")))
  expect not is_allowed("hilbert", db => db.courses.put("logic", course_of("noether")))
  expect not is_allowed("admin", db => db.courses.put("algebra", course_of("admin")))
  expect not is_allowed("hilbert", db => db.courses.remove("algebra"))
}

test "a student joins for themselves, and only they or the professor can undo it" {
  expect is_allowed("flo", db => enroll(edit db, "flo"))
  expect not is_allowed(each("ann", "noether"), db => enroll(edit db, "flo"))
  expect is_allowed(each("ed", "noether"), db => db.unenroll("algebra", "ed"))
  expect not is_allowed(each("bo", "hilbert"), db => db.unenroll("algebra", "ed"))
}

test "only its professor changes a course's slots, and a slot keeps its time" {
  user_id = each("noether", "hilbert", "admin", "ann")
  expect is_allowed(user_id, db => db.slots.put("new", slot_at("15:00"))) == (user_id == "noether")
  expect is_allowed(user_id, db => db.slots.remove("14:00")) == (user_id == "noether")
  roomier = Slot { ..slot_at("14:00"), seats: 9 }
  expect is_allowed(user_id, db => db.slots.put("14:00", roomier)) == (user_id == "noether")
  expect not is_allowed(user_id, db => db.slots.put("14:00", slot_at("15:00")))
}

test "a slot lasts from 5 to 60 minutes" {
  minutes = each(0, 4, 5, 60, 61)
  var slot = slot_at("16:00")
  slot.span.ends = slot.span.starts + 1m * minutes
  expect is_allowed("noether", db => db.slots.put("new", slot)) == (minutes is 5 | 60)
}

test "a professor never has two slots at once" {
  expect not is_allowed(
    "noether",
    db => db.slots.put("new", slot_at(each("13:46", "14:00", "14:59"))),
  )
}

test "only its student dismisses a message" {
  var before = sample_state()
  message = Message { course: "Algebra", text: "Canceled.", sent: Moment.epoch() }
  before.messages.insert(("ann", "1"), Private("ann", message))
  user_id = each("ann", "bo", "noether")
  broken = broken_rule(before, user_id, Moment.epoch(), db => db.messages.remove(("ann", "1")))
  expect (broken is none) == (user_id == "ann")
}

test "a course is paused exactly while its professor can't teach" {
  (role, is_disabled, is_paused) = (Role.all[each(0..3)], each(false, true), each(false, true))
  var before = empty_state(), tx = saved_state.fake_tx("admin", Moment.epoch(), Role.admin.rank())
  id = copy members.add_account(edit tx, "noether", members.no_password(), database).id
  members.set_role(edit tx, id, role.rank(), members.allowed_by_app(), database)
  if is_disabled {
    members.disable(edit tx, id, members.allowed_by_app(), database)
  }

  before.courses.insert("algebra", course_of(id))

  var after = copy before
  if is_paused { after.paused.put("algebra", ()) }
  saved_state.run_rules(before, after, edit tx)
  expect (tx.broken_rule is none) == (is_paused == (is_disabled or role is :student))
}

test "an open invitation's sender is an admin who can sign in" {
  (role, is_disabled) = (Role.all[each(0..3)], each(false, true))
  var db = empty_state(), tx = saved_state.fake_tx("admin", Moment.epoch(), Role.admin.rank())
  sender_id = copy members.add_account(edit tx, "bea", members.no_password(), database).id
  members.set_role(edit tx, sender_id, role.rank(), members.allowed_by_app(), database)
  if is_disabled {
    members.disable(edit tx, sender_id, members.allowed_by_app(), database)
  }

  invitee = password_reset.invite(edit tx, "kim", members.allowed_by_app(), database)
  db.inviters.put(invitee.id, sender_id)
  saved_state.run_rules(db, db, edit tx)
  expect (tx.broken_rule is none) == (role is :admin and not is_disabled)
}

test "an invitation belongs to whoever sent it last" {
  expect is_allowed("admin", db => db.inviters.put("kim", "admin"))
  expect not is_allowed("admin", db => db.inviters.put("kim", "bea"))
}
