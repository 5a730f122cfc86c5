// Dates and times in the server's own messages.
import time { Date }
import zone
import ../share/timetable { Span }

pub fn clock(span: Span) -> Text { zone.format("%-I:%M %p", span.day.at(span.from)) }

pub fn long_day(day: Date) -> Text { zone.format("%A, %B %-d", day.start_of_day()) }

pub fn day_and_time(span: Span) -> Text { "{long_day(span.day)} at {clock(span)}" }
