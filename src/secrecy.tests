// The proofs would pass if nothing counted as a secret, so this says what does.
import ./helpers/classroom { march }
import ./helpers/states { booking_of }

fn is_secret(first: Booking, second: Booking) -> Bool {
  Secret { course_id: "algebra", slot_id: "14:00", first, second }.is_kept_from("me")
}

fn with_notes(mine: Note, theirs: Note) -> Booking {
  guests = [Guest { student_id: "me", note: mine }, Guest { student_id: "ann", note: theirs }]
  Booking { request: :shared("Rings"), guests }
}

test "a closed visit, another group's names and a groupmate's note are all secrets" {
  expect is_secret(booking_of(:private, ["ann"]), booking_of(:alone("Rings"), ["bo"]))
  expect is_secret(booking_of(:shared("Rings"), ["ann"]), booking_of(:shared("Rings"), ["bo"]))
  expect is_secret(with_notes("Part b", ""), with_notes("Part b", "I'm lost"))
}

test "a group's topic and size aren't secrets, and nor is one's own note" {
  group = booking_of(:shared("Rings"), ["ann"])
  expect not is_secret(group, booking_of(:shared("Fields"), ["ann"]))
  expect not is_secret(group, booking_of(:shared("Rings"), ["ann", "bo"]))
  expect not is_secret(with_notes("Part b", ""), with_notes("Part c", ""))
}

test "a classmate's waits are secret, and one's own aren't" {
  (group, waiter_id) = (booking_of(:shared("Rings"), ["ann"]), each("bo", "me"))
  wait = Wait {
    day: march(1),
    ends: march(2).start_of_day(),
    request: :private,
    note: "",
    turn: "1",
  }

  secret = Secret {
    course_id: "algebra",
    slot_id: "14:00",
    first: group,
    second: group,
    waiter_id,
    first_waits: [wait],
  }

  expect secret.is_kept_from("me") == (waiter_id == "bo")
}
