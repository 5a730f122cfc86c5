// The pieces that both professors and students see of a slot.
import locale
import time { Date }
import ../../share/requests { Request, topic_key }
import ../../share/timetable { Span }

pub fn clock(span: Span) -> Text { locale.time(span.from) }

pub fn short_day(day: Date) -> Text {
  "{locale.date(day, :short_weekday)}, {locale.date(day, :month_and_day)}"
}

pub fn long_day(day: Date) -> Text {
  "{locale.date(day, :weekday)}, {locale.date(day, :month_and_day)}"
}

// Turns "America/New_York" into "New York time".
pub fn zone_label(zone: Str) -> Text { "{(zone.cut_last('/').1 else zone).replace("_", " ")} time" }

pub fn title_of(request: Request) -> Text { request.topic() else "Private visit" }

// A topic has the same color on every screen, from its place in the list. 0 is gray.
pub fn hue(topics: [Text], topic: Text?) -> Int {
  key = topic_key(topic else return 0)
  topics.find_where(other => topic_key(other) == key).map(position => position % 6 + 1) else 0
}

pub view SeatDots(taken: Int, seats: Int) {
  <span class="seats">
    for seat in 0..seats { <i class.taken={seat < taken}></i> }
    <span>"{taken} of {seats.with_noun("seat", "seats")}"</span>
  </span>
}
