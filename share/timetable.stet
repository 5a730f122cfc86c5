// When and where slots are, and how a stretch of office hours is cut into them.
import time { Date, TimeOfDay }

pub const max_seats = 12
pub const max_minutes = 60

pub type Seats = Int where 1 <= it <= max_seats, "Choose from 1 to 12 seats."
pub type Minutes = Int where 5 <= it <= max_minutes, "Choose from 5 to 60 minutes."
pub type Weeks = Int where 1 <= it <= 16, "Choose from 1 to 16 weeks."

pub type Place = Text
  where not it.is_blank() and it.char_count() <= 120, "Enter a place of up to 120 characters."

// `day` and `from` are what the office's calendar and clock show at `starts`.
pub data Span { day: Date, from: TimeOfDay, starts: Moment, ends: Moment }

// What everyone in a course may know about a slot.
pub data SlotCard { key id: Text, span: Span, place: Place, seats: Seats }

// What a professor posts.
pub data Hours {
  day: Date,
  from: TimeOfDay,
  until: TimeOfDay,
  minutes: Minutes,
  seats: Seats,
  place: Place,
  weeks: Weeks,
}

// How many whole slots fit between two times on one day.
pub fn slot_count(from: TimeOfDay, until: TimeOfDay, minutes: Minutes) -> Int {
  spec length = max(0, until.ms_since_midnight() - from.ms_since_midnight())
  claim result * minutes * 60_000 <= length < (result + 1) * minutes * 60_000

  max(0, until.ms_since_midnight() - from.ms_since_midnight()) / (minutes * 60_000)
}

pub fn Span.overlaps(self, other: Span) -> Bool { @starts < other.ends and other.starts < @ends }

// The waiting list only gives out a seat that its student has an hour to hear of and get to.
pub fn Span.is_in_reach(self, now: Moment) -> Bool { @starts >= now + 1h }

pub fn Span.minutes(self) -> Int { (@ends - @starts).ms() / 60_000 }
