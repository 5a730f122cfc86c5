import server/members
import ./helpers/classroom { at, march }
import ./helpers/states { broken_rule, course_of, force, sample_state, tell, verdict }
import ./state { database, empty_state }

test "a course is paused exactly while its professor can't teach" {
  (role, is_disabled, is_paused) = (Role.all[each(0..3)], each(false, true), each(false, true))
  var before = empty_state(), tx = saved_state.fake_tx("admin", Moment.epoch(), Role.admin.rank())
  id = copy members.add_account(edit tx, "noether", members.no_password(), database).id
  members.set_role(edit tx, id, role.rank(), members.allowed_by_app(), database)
  if is_disabled {
    members.disable(edit tx, id, members.allowed_by_app(), database)
  }

  before.courses.insert("algebra", course_of(id))

  var after = copy before
  if is_paused { after.paused.put("algebra", ()) }
  saved_state.run_rules(before, after, edit tx)
  expect (tx.broken_rule is none) == (is_paused == (is_disabled or role is :student))
}

// Algebra is paused, and Ann and Bo share 14:00.
fn verdict_while_paused(user_id: Str, make_edit: fn(edit State)) -> Text {
  var db = sample_state()
  force(edit db, "14:00", :shared("Rings"), ["ann", "bo"])
  db.paused.put("algebra", ())
  broken_rule(db, user_id, march(1).at(at("09:00")), make_edit) else "allowed"
}

test "nobody joins a paused course, or books in one" {
  rule = "nobody joins a paused course, or books in one"
  expect verdict_while_paused("flo", db => db.enroll("algebra", "flo", "")) == rule
  expect verdict_while_paused("cy", db => force(edit db, "14:15", :private, ["cy"])) == rule
  for (user_id, group, expected) in [("cy", "ann bo cy", rule), ("bo", "ann", "allowed")] {
    outcome = verdict_while_paused(user_id, db => {
      force(edit db, "14:00", :shared("Rings"), group.words().list())
    })

    expect outcome == expected
  }
}

test "nobody changes their mind about company in a paused course" {
  var before = sample_state()
  force(edit before, "14:00", :alone("Rings"), ["ann"])
  before.paused.put("algebra", ())
  expect broken_rule(
    before,
    "ann",
    Moment.epoch(),
    db => force(edit db, "14:00", :shared("Rings"), ["ann"]),
  ) == "nobody joins a paused course, or books in one"
}

test "neither pausing nor resuming changes who is in a slot" {
  rule = "neither pausing nor resuming changes who is in a slot"
  on_pausing = verdict("di", db => {
    db.paused.put("algebra", ())
    db.bookings.remove("14:30")
  })

  on_resuming = verdict_while_paused("bo", db => {
    db.paused.remove("algebra")
    force(edit db, "14:00", :shared("Rings"), ["ann"])
  })

  expect on_pausing == rule and on_resuming == rule
}

test "a student with a visit to come is told of a pause, and of its end" {
  rule = "a student with a visit to come is told of a pause, and of its end"
  expect verdict("admin", time: "14:29:59", db => db.paused.put("algebra", ())) == rule
  expect verdict("admin", time: "14:30", db => db.paused.put("algebra", ())) == "allowed"

  for_bo = each(Notice.resumed, Notice.paused)
  outcome = verdict_while_paused("admin", db => {
    db.paused.remove("algebra")
    tell(edit db, "ann", :resumed)
    tell(edit db, "bo", for_bo)
  })

  expect outcome == if for_bo is :resumed { "allowed" } else { rule }
}
