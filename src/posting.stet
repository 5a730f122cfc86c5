// Posting office hours, which are saved as one row for each slot.
import calls
import zone
import server/backend { Tx, User }
import ../share/timetable { Hours, Span, slot_count }
import ./access
import ./state { Slot, State }
import ./wording

// A student's screen is sent every opening, so there has to be a limit.
const max_upcoming = 600
const max_days_ahead = 366

// Posts all of the slots or none, and returns how many.
export mutation post(
  user: User,
  edit db: State,
  edit tx: Tx,
  course_id: Text,
  hours: Hours,
) -> Int {
  professor = access.as_professor(db, user, course_id)
  spans = spans_of(hours, professor.course.clocks())
  check_dates(spans, tx.now)
  if db.unfinished_slots(course_id, tx.now).size + spans.size > max_upcoming {
    fail calls.invalid(
      "A course can have {max_upcoming} upcoming slots. Post fewer weeks at a time."
    )
  }

  for span in spans {
    if db.slots_during(user.id, span).first() is some(other) {
      fail calls.invalid("That overlaps your slot on {wording.day_and_time(other.span)}.")
    }

    db.slots.insert(tx.new_id(), Slot { course_id, span, place: hours.place, seats: hours.seats })
  }

  spans.size
}

fn check_dates(spans: [Span], now: Moment) {
  first =
    spans.first() else fail calls.invalid("That doesn't leave time for a slot.", field: "until")
  if first.starts <= now {
    fail calls.invalid("That time has already passed.", field: "from")
  }

  if first.starts > now + 24h * max_days_ahead { fail too_far_ahead() }
}

fn too_far_ahead() -> calls.CallError {
  calls.invalid("Choose a day within the next year.", field: "day")
}

// Each week's slots are at the same time on the office's clock, even across daylight saving.
fn spans_of(hours: Hours, clocks: zone.Zone) -> List<Span> {
  length = 1m * hours.minutes
  var spans = List<Span>()
  for week in 0..hours.weeks {
    day = hours.day.plus_days(7 * week) else fail too_far_ahead()
    for index in 0..slot_count(hours.from, hours.until, hours.minutes) {
      from = hours.from.plus(length * index)
      :unique(starts) = clocks.to_moment(zone.LocalTime { date: day, time: from })
        else fail calls.invalid("The clocks change during those hours. Choose another time.")
      spans.push(Span { day, from, starts, ends: starts + length })
    }
  }

  spans
}
