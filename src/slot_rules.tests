import ./helpers/states { is_allowed, slot_at, tell, verdict }

test "only its professor changes a course's slots, and a slot keeps its time" {
  user_id = each("noether", "hilbert", "admin", "ann")
  expect is_allowed(user_id, db => db.slots.put("new", slot_at("15:00"))) == (user_id == "noether")
  expect is_allowed(user_id, db => db.slots.remove("14:00")) == (user_id == "noether")
  roomier = Slot { ..slot_at("14:00"), seats: 9 }
  expect is_allowed(user_id, db => db.slots.put("14:00", roomier)) == (user_id == "noether")
  expect not is_allowed(user_id, db => db.slots.put("14:00", slot_at("15:00")))
}

test "a slot lasts from 5 to 60 minutes" {
  minutes = each(0, 4, 5, 60, 61)
  var slot = slot_at("16:00")
  slot.span.ends = slot.span.starts + 1m * minutes
  expect is_allowed("noether", db => db.slots.put("new", slot)) == (minutes is 5 | 60)
}

test "a professor never has two slots at once" {
  expect not is_allowed(
    "noether",
    db => db.slots.put("new", slot_at(each("13:46", "14:00", "14:59"))),
  )
}

test "a slot's students are told of its new place" {
  (slot, told, place) = (slot_at("14:00"), each("bo", "cy"), each("Library", "Room 4"))
  outcome = verdict("noether", db => {
    db.slots.put("14:00", Slot { ..slot, place: "Library" })
    tell(edit db, "ann", :relocated(slot.span, "Library"))
    tell(edit db, told, :relocated(slot.span, place))
  })

  is_right = told == "bo" and place == "Library"
  expect outcome == if is_right { "allowed" } else { "a slot's students are told of its new place" }
}
