// A professor's sheet for one day.
import time { Date }
import server/backend { Now, User }
import ../share/timetable { SlotCard }
import ./access
import ./state { State }

pub data Line { slot: SlotCard }

pub data Sheet {
  day: Date,
  today: Date,
  lines: List<Line>,
  earlier: Date?,    // the last day before this one that has slots
  days: List<Date>,  // this day, and each from today on that has slots
}

// With no `day`, this gives today, or else the next day that has slots.
export query for_day(user: User, db: State, now: Now, course_id: Text, day: Date?) -> Sheet {
  professor = access.as_professor(db, user, course_id)
  today = professor.course.clocks().to_local(now).date
  var days = db.days_from(course_id, today)
  shown = day else days.first() else today
  if not days.has(shown) { days.push(shown) }

  lines = db.slots_on(course_id, shown).map(slot => Line { slot })
  Sheet { day: shown, today, lines, earlier: db.day_before(course_id, shown), days: days.sorted() }
}
