// The pieces that both professors and students see of a slot.
import locale
import time { Date }
import ../../share/requests { topic_key }
import ../../share/timetable { Span }

pub fn clock(span: Span) -> Text { locale.time(span.from) }

pub fn short_day(day: Date) -> Text {
  "{locale.date(day, :short_weekday)}, {locale.date(day, :month_and_day)}"
}

pub fn long_day(day: Date) -> Text {
  "{locale.date(day, :weekday)}, {locale.date(day, :month_and_day)}"
}

// Turns "America/New_York" into "New York time".
pub fn zone_label(zone: Str) -> Text { "{(zone.cut_last('/').1 else zone).replace("_", " ")} time" }

// A topic has the same color on every screen, from its place in the list. 0 is gray.
pub fn hue(topics: [Text], topic: Text?) -> Int {
  key = topic_key(topic else return 0)
  topics.find_where(other => topic_key(other) == key).map(position => position % 6 + 1) else 0
}

// Shows a sentence so that no line of it ends between "2:00" and "PM".
pub view Sentence(text: Str) {
  for position, (words, is_time) in split_at_times(text) key position {
    if is_time { <time>{words}</time> } else { {words} }
  }
}

fn split_at_times(text: Str) -> List<(Text, Bool)> {
  var pieces = List<(Text, Bool)>(), done = 0
  for at in 0..text.size {
    if not [" AM", " PM"].any(ending => text.bytes[at..].starts_with(ending)) { continue }
    start = text.bytes[..at]
        .find_last_where(byte => byte is not '0'..='9' | ':')
        .map(last => last + 1)
      else 0
    if start == at { continue }
    pieces += [(Text(text[done..start]), false), (Text(text[start..at + 3]), true)]
    done = at + 3
  }

  pieces + [(Text(text[done..]), false)]
}

expect split_at_times("À 9:05 AM, 12:30 PM (Room PM)")
  == [("À ", false), ("9:05 AM", true), (", ", false), ("12:30 PM", true), (" (Room PM)", false)]

pub view SeatDots(taken: Int, seats: Int) {
  <span class="seats">
    for seat in 0..seats { <i class.taken={seat < taken}></i> }
    <span>"{taken} of {seats.with_noun("seat", "seats")}"</span>
  </span>
}
