import ./helpers/states { booking_of }

test "two groups merge if they just fit, and not with one seat fewer" {
  first = booking_of(:shared("Rings"), ["ann", "bo"])
  second = booking_of(:shared("Rings"), ["cy", "di"])
  expect first.joined_by(second, 4) == booking_of(:shared("Rings"), ["ann", "bo", "cy", "di"])
  expect first.joined_by(second, 3) fails Refusal.no_room
}

test "a group takes nobody on another topic, and nobody twice" {
  group = booking_of(:shared("Rings"), ["ann"])
  expect group.joined_by(booking_of(:shared("Fields"), ["bo"]), 4) fails Refusal.other_topic
  expect group.joined_by(group, 4) fails Refusal.already_there
}

test "someone who wants no company neither takes anyone in nor is put in a group" {
  closed = booking_of(each(Request.private, Request.alone("Rings")), ["ann"])
  group = booking_of(:shared("Rings"), ["bo"])
  expect closed.joined_by(group, 4) fails Refusal.closed
  expect group.joined_by(closed, 4) fails Refusal.closed
  expect closed.joined_by(booking_of(closed.request, ["bo"]), 4) fails Refusal.closed
}

test "a topic outlasts the student who chose it, and goes with the last one" {
  rest = booking_of(:shared("Rings"), ["bo"])
  expect booking_of(:shared("Rings"), ["ann", "bo"]).without("ann") == rest
  expect rest.without("bo") is none
}
