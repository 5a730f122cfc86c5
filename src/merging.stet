// A professor moves one group into another.
import calls { Seen }
import server/backend { Tx, User }
import ../share/timetable { SlotCard }
import ./access
import ./booking { Refusal }
import ./from_list
import ./inbox
import ./notice { Notice }
import ./overlaps { has_another_visit_during }
import ./serving
import ./sheet { Line }
import ./state { Course, State }

pub data Pair { from: Line, into: Line }

table explain(refusal: Refusal) -> Str {
  :closed        => "Only students who welcome company can be moved or joined."
  :other_topic   => "Those groups are on different topics."
  :no_room       => "There aren't enough seats for everyone."
  :already_there => "Those students are already in that slot."
}

// Everyone in `from` moves, or nobody does. Their slot is then free for any question, and the
// waiting list has it first.
export mutation merge(user: User, edit db: State, edit tx: Tx, course_id: Text, seen: Seen<Pair>) {
  spec source = seen.value.from.slot.id
  spec target = seen.value.into.slot.id
  claim succeeds
    == (is_up_to_date(user, old db, old tx.now, course_id, seen)
      and may_merge(old db, old tx.now, course_id, source, target))

  // Both groups are then in one slot with their notes. Any other newcomer, in any slot, is from the
  // waiting list, and no third slot loses anyone.
  spec both_groups = (old db).guests_in(target) + (old db).guests_in(source)
  claim if succeeds {
    from_list.rest_had_asked_in(old db, db, source, [], old tx.now)
      and from_list.rest_had_asked_in(old db, db, target, both_groups, old tx.now)
  }

  claim if succeeds {
    every id: Text {
      id == source
        or id == target
        or serving.is_same_or_filled(old db, db, course_id, id, old tx.now)
    }
  }

  claim if succeeds {
    every id: Text { serving.stays_sound(old db, db, course_id, id, old tx.now) }
  }

  claim if succeeds { db.has_no_new_waits(old db) }

  // Nobody who is moved ends up without a chair, or in a talk about something else.
  claim if succeeds {
    db.guests_in(target).size <= (db.slots.row(target)?.seats else 0)
      and every guest in (old db).guests_in(source) { db.is_seated(guest.student_id, target) }
  }

  claim if succeeds {
    (db.booking_in(target), (old db).booking_in(source)) is (some(joined), some(moved))
      and joined.request.asks_the_same_spec(moved.request)
  }

  // Nobody finds that they're due sooner than they thought, with less than an hour to get there.
  claim if succeeds and db.slots.row(source) is some(was) and db.slots.row(target) is some(due) {
    due.span.starts >= was.span.starts or due.span.starts >= (old tx.now) + 60m
  }

  professor = access.as_professor(db, user, course_id)
  (from_id, into_id) = (seen.value.from.slot.id, seen.value.into.slot.id)
  from = sheet.upcoming_line(db, professor, from_id, tx.now)
  into = sheet.upcoming_line(db, professor, into_id, tx.now)
  seen.check_unchanged(Pair { from, into }, message: sheet.bookings_changed)
  if from.slot.span.day != into.slot.span.day {
    fail calls.invalid("A group can only move within its day.")
  }

  (some(movers), some(hosts)) = (professor.booking(db, from_id), professor.booking(db, into_id))
    else fail calls.invalid("One of those slots is empty.")
  together = hosts.joined_by(movers, into.slot.seats) catch refusal {
    fail calls.invalid(explain(refusal))
  }

  if sheet.is_short_notice(from.slot.span, into.slot.span, tx.now) {
    fail calls.invalid("A move to an earlier time needs an hour's notice.")
  }

  db.set_booking(course_id, from_id, none)
  db.set_booking(course_id, into_id, together)
  prove db.booking_in(into_id) is some(saved) and saved.request.asks_the_same_spec(movers.request)
  prove db.guests_in(target) == (old db).guests_in(target) + (old db).guests_in(source)

  for guest in movers.guests {
    tell_of_move(edit db, edit tx, professor.course, guest.student_id, from.slot, into.slot)
  }

  serving.serve(edit db, edit tx, course_id, professor.course)
}

// This looks at the student's other courses. The professor mustn't learn of those, so it returns
// nothing and can't fail.
fn tell_of_move(
  edit db: State,
  edit tx: Tx,
  course: Course,
  student_id: Str,
  from: SlotCard,
  into: SlotCard,
) fails nothing {
  overlaps_another = has_another_visit_during(db, student_id, into, tx.now)
  news = Notice.moved(from.span, into.span, into.place, overlaps_another)
  inbox.tell(edit db, edit tx, course, student_id, news)
}

// The user teaches the course, and what they saw of both slots is what the sheet shows now.
spec fn is_up_to_date(
  user: User,
  db: State,
  now: Moment,
  course_id: Str,
  seen: Seen<Pair>,
) -> Bool {
  access.as_professor(db, user, course_id) returns professor
    and sheet.upcoming_line(db, professor, seen.value.from.slot.id, now) returns from
    and sheet.upcoming_line(db, professor, seen.value.into.slot.id, now) returns into
    and seen.check_unchanged(Pair { from, into }) succeeds
}

spec fn may_merge(db: State, now: Moment, course_id: Str, source: Str, target: Str) -> Bool {
  (some(from), some(into)) = (db.slots.row(source), db.slots.row(target)) else return false
  (some(movers), some(hosts)) = (db.booking_in(source), db.booking_in(target)) else return false
  db.is_upcoming(course_id, source, now)
    and db.is_upcoming(course_id, target, now)
    and from.span.day == into.span.day
    and (into.span.starts >= from.span.starts or into.span.starts >= now + 60m)
    and movers.request is :shared(_)
    and movers.request.asks_the_same_spec(hosts.request)
    and movers.guests.size + hosts.guests.size <= into.seats
    and every guest in movers.guests { not hosts.has(guest.student_id) }
}
