// Posting office hours, which are saved as one row for each slot.
import calls
import time { Date, TimeOfDay }
import zone
import server/backend { Now, Tx, User }
import ../share/timetable { Hours, Minutes, SlotCard, Span, slot_count }
import ./access
import ./serving
import ./state { Slot, State }
import ./wording

// A student's screen is sent every opening, so there has to be a limit.
const max_upcoming = 600
const max_days_ahead = 366

// Posts all of the slots or none, and returns how many.
export mutation post(
  user: User,
  edit db: State,
  edit tx: Tx,
  course_id: Text,
  hours: Hours,
) -> Int {
  professor = access.as_professor(db, user, course_id)
  spans = spans_of(hours, professor.course.clocks())
  check_dates(spans, tx.now)
  if db.unfinished_slots(course_id, tx.now).size + spans.size > max_upcoming {
    fail calls.invalid(
      "A course can have {max_upcoming} upcoming slots. Post fewer weeks at a time."
    )
  }

  for span in spans {
    invariant every id: Text {
      old db.slots.row(id) is none or identical(db.slots.row(id), old db.slots.row(id))
    }

    if db.slots_during(user.id, span).first() is some(other) {
      fail calls.invalid("That overlaps your slot on {wording.day_and_time(other.span)}.")
    }

    db.slots.insert(tx.new_id(), Slot { course_id, span, place: hours.place, seats: hours.seats })
  }

  serving.serve(edit db, edit tx, course_id, professor.course)
  spans.size
}

fn check_dates(spans: [Span], now: Moment) {
  first =
    spans.first() else fail calls.invalid("That doesn't leave time for a slot.", field: "until")
  if first.starts <= now {
    fail calls.invalid("That time has already passed.", field: "from")
  }

  if first.starts > now + 24h * max_days_ahead { fail too_far_ahead() }
}

fn too_far_ahead() -> calls.CallError {
  calls.invalid("Choose a day within the next year.", field: "day")
}

// Each week's slots are at the same time on the office's clock, even across daylight saving.
fn spans_of(hours: Hours, clocks: zone.Zone) -> List<Span> {
  claim if succeeds {
    every span in result { 5m <= span.ends - span.starts <= 1h }
  }

  length = 1m * hours.minutes
  var spans = List<Span>()
  for week in 0..hours.weeks {
    day = hours.day.plus_days(7 * week) else fail too_far_ahead()
    for index in 0..slot_count(hours.from, hours.until, hours.minutes) {
      from = hours.from.plus(length * index)
      :unique(starts) = clocks.to_moment(zone.LocalTime { date: day, time: from })
        else fail calls.invalid("The clocks change during those hours. Choose another time.")
      spans.push(Span { day, from, starts, ends: starts + length })
    }
  }

  spans
}

// Suggests the last hours that were posted, on the next free day that's the same weekday.
export query suggestion(user: User, db: State, now: Now, course_id: Text) -> Hours {
  today = access.as_professor(db, user, course_id).course.clocks().to_local(now).date
  last_day = db.days_from(course_id, today).last() else db.day_before(course_id, today) else today
  repeat_of(db.slots_on(course_id, last_day), today) else Hours {
    day: today.plus_days(1) else today,
    from: TimeOfDay { hour: 14, minute: 0, second: 0, ms: 0 },
    until: TimeOfDay { hour: 16, minute: 0, second: 0, ms: 0 },
    minutes: 15,
    seats: 4,
    place: "Office",
    weeks: 1,
  }
}

fn repeat_of(slots: [SlotCard], today: Date) -> Hours? {
  (first, last) = (try slots.first(), try slots.last())
  weeks_ago = max(0, time.days_between(first.span.day, today)) / 7
  Hours {
    day: try first.span.day.plus_days(7 * (weeks_ago + 1)),
    from: first.span.from,
    until: last.span.from.plus(last.span.ends - last.span.starts),
    minutes: try Minutes.of(first.span.minutes()),
    seats: first.seats,
    place: first.place,
    weeks: 1,
  }
}
