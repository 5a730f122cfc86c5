// Gives free seats to the students who are waiting for them.
import server/backend { Tx }
import server/private_rows { Reader }
import ../share/offers { Group, Opening, first_in_reach }
import ../share/timetable { SlotCard }
import ./booking { Booking, Guest }
import ./booking_rules { opened }
import ./inbox
import ./merging { has_another_visit_during }
import ./notice { Notice }
import ./state { Course, State, Wait }

// Every change that can make room ends with this, so nobody else is ever offered that room first.
// Its caller mustn't learn who is waiting, or of their other courses, so it returns nothing and
// can't fail.
pub fn serve(edit db: State, edit tx: Tx, course_id: Str, course: Course) fails nothing {
  seated = seat_waits(edit db, private_rows.read_as(course_id), tx.now)
  news = seated.map(((student_id, slot)) => {
    overlaps_another = has_another_visit_during(db, student_id, slot, tx.now)
    (student_id, Notice.seated(slot.span, slot.place, overlaps_another))
  })

  inbox.tell_each(edit db, edit tx, course, news)
}

// Returns who was seated, and where. One pass is enough, since a wait is only passed over on a day
// with no empty slot, where no later one can start a group.
fn seat_waits(edit db: State, reader: Reader, now: Moment) -> List<(Text, SlotCard)> {
  queue = db.queue(reader, now)
  if queue.is_empty() or db.is_paused(reader.owner) { return [] }

  slots = db.unfinished_slots(reader.owner, now)
  var openings = openings_in(db, slots, now), seated = List<(Text, SlotCard)>()
  for (student_id, wait) in queue {
    offer = first_in_reach(openings, wait.request, wait.day) else continue
    seat(edit db, reader, student_id, wait, offer.slot, now)
    seated.push((student_id, offer.slot))
    openings = openings_in(db, slots, now)
  }

  seated
}

fn openings_in(db: State, slots: [SlotCard], now: Moment) -> List<Opening> {
  slots.filter_map(slot => {
    is_in_reach = slot.span.is_in_reach(now)
    booking =
      opened(db.bookings.get(slot.id)) else return some(Opening { slot, group: none, is_in_reach })
    :shared(topic) = booking.request else return none
    if booking.guests.size >= slot.seats { return none }
    some(Opening { slot, group: Group { topic, size: booking.guests.size }, is_in_reach })
  })
}

fn seat(edit db: State, reader: Reader, student_id: Str, wait: Wait, slot: SlotCard, now: Moment) {
  var booking = Booking { request: wait.request, guests: [Guest { student_id, note: wait.note }] }
  if opened(db.bookings.get(slot.id)) is some(group) {
    booking = group.joined_by(booking, slot.seats) catch _ {
      panic("nobody waits for a topic that they have a visit on")
    }
  }

  db.set_booking(reader.owner, slot.id, booking)
  others = db.waits_of(reader, student_id, now).filter(other => other != wait)
  db.set_waits(reader.owner, student_id, others)
}
