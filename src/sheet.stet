// A professor's sheet for one day.
import time { Date }
import server/backend { Now, User }
import ../share/requests { Request }
import ../share/timetable { SlotCard, Span }
import ./access { Professor }
import ./account
import ./state { State }

pub data Attendee { key id: Text, name: Text, note: Text }
pub type Phase = upcoming | under_way | over

// An empty slot has no `request`.
pub data Line { slot: SlotCard, phase: Phase, request: Request?, attendees: List<Attendee> }

pub data Waiter { student: Attendee, request: Request }

pub data Merge { from_id: Text, into_id: Text }

pub data Sheet {
  day: Date,
  today: Date,
  lines: List<Line>,
  waits: List<Waiter>,  // oldest first
  merges: List<Merge>,  // each way that one of these groups could move into another
  earlier: Date?,       // the last day before this one that has slots
  days: List<Date>,     // this day, and each from today on that has slots
}

// With no `day`, this gives today, or else the next day that has slots.
export query for_day(user: User, db: State, now: Now, course_id: Text, day: Date?) -> Sheet {
  claim if succeeds { db.is_taught_by(user.id, course_id) }

  professor = access.as_professor(db, user, course_id)
  today = professor.course.clocks().to_local(now).date
  var days = db.days_from(course_id, today)
  shown = day else days.first() else today
  if not days.has(shown) { days.push(shown) }

  lines = db.slots_on(course_id, shown).map(slot => line(db, professor, slot, now))
  merges = possible_merges(db, professor, lines, now)
  Sheet {
    day: shown,
    today,
    lines,
    waits: waiters(db, professor, shown, now),
    merges,
    earlier: db.day_before(course_id, shown),
    days: days.sorted(),
  }
}

fn waiters(db: State, professor: Professor, day: Date, now: Moment) -> List<Waiter> {
  professor.waits(db, now).filter(((_, wait)) => wait.day == day).map(((id, wait)) => {
    student = Attendee { id, name: account.name_of(db, id), note: wait.note }
    Waiter { student, request: wait.request }
  })
}

fn possible_merges(db: State, professor: Professor, lines: [Line], now: Moment) -> List<Merge> {
  movable = lines.filter(line => line.phase is :upcoming and line.request is some(:shared(_)))
  groups = movable.filter_map(line => some((line.slot, try professor.booking(db, line.slot.id))))

  // `joined_by` would refuse another topic too. The keys are for speed, as every pair is tried.
  keys = groups.map(((_, group)) => group.request.question_key())
  var merges = List<Merge>()
  for i, (from, movers) in groups {
    for j, (into, hosts) in groups {
      if keys[i] != keys[j] or is_short_notice(from.span, into.span, now) { continue }
      _ = hosts.joined_by(movers, into.seats) catch _ { continue }
      merges.push(Merge { from_id: from.id, into_id: into.id })
    }
  }

  merges
}

// A group that's moved to an earlier slot needs an hour to hear of it and get there.
pub fn is_short_notice(from: Span, into: Span, now: Moment) -> Bool {
  into.starts < from.starts and into.starts < now + 1h
}

pub const bookings_changed =
  "Someone has booked or left since you looked. Check the sheet, and try again."

// A line as it is now, for a mutation to compare with what the professor saw.
pub fn upcoming_line(db: State, professor: Professor, slot_id: Str, now: Moment) -> Line {
  claim succeeds == db.is_upcoming(professor.course_id, slot_id, now)

  line(db, professor, db.upcoming_slot(professor.course_id, slot_id, now).card(slot_id), now)
}

fn line(db: State, professor: Professor, slot: SlotCard, now: Moment) -> Line {
  booking = professor.booking(db, slot.id)
  attendees = (booking?.guests else []).map(guest => {
    Attendee { id: guest.student_id, name: account.name_of(db, guest.student_id), note: guest.note }
  })

  Line { slot, phase: phase(slot, now), request: booking?.request, attendees }
}

fn phase(slot: SlotCard, now: Moment) -> Phase {
  if now < slot.span.starts { :upcoming } else if now < slot.span.ends { :under_way } else { :over }
}
