// All that a student can be told. Others may read it over their shoulder, so there's no room here
// for a topic or a note.
import time { Date }
import ../share/timetable { Place, Span }
import ./wording { clock, day_and_time, long_day }

// Each `visit` is the time that the student had booked, or has been given from the waiting list.
pub type Notice =
  | canceled(visit: Span)
  | moved(visit: Span, to: Span, place: Place, overlaps_another: Bool)
  | relocated(visit: Span, place: Place)
  | seated(visit: Span, place: Place, overlaps_another: Bool)
  | wait_ended(Date)
  | removed
  | paused
  | resumed

pub fn Notice.text(self) -> Text {
  match self {
    :canceled(visit) =>
      "Your visit on {day_and_time(visit)} was canceled. Please book another time."
    :moved(visit, to, place, overlaps_another) => {
      news = "Your visit on {day_and_time(visit)} has moved to {clock(to)} "
        + "({place}), to join classmates with the same question."
      with_warning(news, overlaps_another)
    }
    :seated(visit, place, overlaps_another) => {
      news = "A seat came free, and you're booked for {day_and_time(visit)} ({place}). "
        + "Please cancel if you can't come."
      with_warning(news, overlaps_another)
    }
    :relocated(visit, place) => "Your visit on {day_and_time(visit)} has a new place: {place}"
    :wait_ended(day) => "You're no longer on the waiting list for {long_day(day)}."
    :removed => "You were removed from this course, and any upcoming visits were canceled."
    :paused =>
      "Office hours are paused. Your visits are on hold, so please don't come until you hear more."
    :resumed => "Office hours have resumed. Your upcoming visits go ahead as booked."
  }
}

fn with_warning(news: Str, overlaps_another: Bool) -> Text {
  if not overlaps_another { return news }
  "{news} It now overlaps another of your visits, so please cancel one of them."
}
