// What a professor can do to slots that are already posted.
import calls { Edit, Seen }
import server/backend { Tx, User }
import ../share/timetable { Place, Seats }
import ./access { Professor }
import ./inbox
import ./serving
import ./sheet { Line }
import ./state { Slot, State }
import ./wait_endings { end_waits }

// This is refused if anyone has booked or left since the professor looked.
export mutation cancel(
  user: User,
  edit db: State,
  edit tx: Tx,
  course_id: Text,
  seen: Seen<List<Line>>,
) {
  professor = access.as_professor(db, user, course_id)
  lines = seen.value.map(line => sheet.upcoming_line(db, professor, line.slot.id, tx.now))
  seen.check_unchanged(lines, message: sheet.bookings_changed)

  for line in lines {
    invariant db.has_only_lost_slots(old db, course_id)

    // Looking again refuses a slot that's listed twice, whose students would be told twice.
    slot = db.upcoming_slot(course_id, line.slot.id, tx.now)
    db.bookings.remove(line.slot.id)
    db.slots.remove(line.slot.id)
    for attendee in line.attendees {
      inbox.tell(edit db, edit tx, professor.course, attendee.id, :canceled(slot.span))
    }
  }

  to_come = db.unfinished_slots(course_id, tx.now).filter(slot => tx.now < slot.span.starts)
  days = lines.map(line => line.slot.span.day)
  emptied = days.filter(day => to_come.all(slot => slot.span.day != day))
  end_waits(edit db, edit tx, course_id, professor.course, :days_canceled(emptied))
}

pub data Setup { place: Place, seats: Seats }

// With `moves_later_slots`, the rest of that day's slots get this place too.
export mutation rearrange(
  user: User,
  edit db: State,
  edit tx: Tx,
  course_id: Text,
  slot_id: Text,
  change: Edit<Setup>,
  moves_later_slots: Bool,
) -> Setup {
  professor = access.as_professor(db, user, course_id)
  slot = db.upcoming_slot(course_id, slot_id, tx.now)
  setup = change.over(Setup { place: slot.place, seats: slot.seats })
  booked = professor.booking(db, slot_id)?.guests.size else 0
  if setup.seats < booked {
    fail calls.invalid("{booked} students have already booked this slot.", field: "seats")
  }

  db.slots.put(slot_id, Slot { ..slot, seats: setup.seats })
  spec resized = db.slots
  for other in db.slots_on(course_id, slot.span.day) {
    invariant every id: Text { is_same_but_for_place(resized.row(id), db.slots.row(id)) }
    invariant every id: Text {
      identical(db.slots.row(id), old db.slots.row(id))
        or old db.slots.row(id)?.course_id == course_id
    }

    if other.id == slot_id or (moves_later_slots and other.span.starts > slot.span.starts) {
      relocate(edit db, edit tx, professor, other.id, setup.place)
    }
  }

  prove every id: Text {
    identical(db.slots.row(id), old db.slots.row(id))
      or ((old db.slots.row(id), db.slots.row(id)) is (some(was), some(now))
        and was.course_id == course_id
        and now.course_id == course_id
        and now.span == was.span)
  }

  serving.serve(edit db, edit tx, course_id, professor.course)
  setup
}

spec fn is_same_but_for_place(was: Slot?, now: Slot?) -> Bool {
  was?.course_id == now?.course_id and was?.span == now?.span and was?.seats == now?.seats
}

fn relocate(edit db: State, edit tx: Tx, professor: Professor, slot_id: Str, place: Place) {
  slot = db.upcoming_slot(professor.course_id, slot_id, tx.now)
  if slot.place == place { return }

  db.slots.put(slot_id, Slot { ..slot, place })
  for guest in professor.booking(db, slot_id)?.guests else [] {
    inbox.tell(edit db, edit tx, professor.course, guest.student_id, :relocated(slot.span, place))
  }
}
