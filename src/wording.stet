// Dates and times in the server's own messages.
import zone
import ../share/timetable { Span }

pub fn clock(span: Span) -> Text { zone.format("%-I:%M %p", span.day.at(span.from)) }

pub fn day_and_time(span: Span) -> Text {
  "{zone.format("%A, %B %-d", span.day.start_of_day())} at {clock(span)}"
}
