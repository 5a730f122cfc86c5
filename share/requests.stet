// What a student can ask for. A form shows the message that follows each `where`.

// A topic is known by its words, so it means the same thing for as long as a slot has it.
pub type Topic = Text
  where not it.is_blank() and it.char_count() <= 100, "Enter a topic of up to 100 characters."

pub type Note = Text where it.char_count() <= 500, "Keep the note to 500 characters."

pub type Request =
  | shared(Topic)  // Company is welcome.
  | alone(Topic)
  | private

pub fn Request.topic(self) -> Topic? {
  match self {
    :shared(topic) | :alone(topic) => topic
    :private => none
  }
}

const max_visits = 3

// One student can't use up the professor's afternoon. `held` is what they've booked in this course,
// and `awaited` is what they're waiting for there. The result says why they can't book this too.
// Booking ends a wait for the same question, so that one doesn't count.
pub fn Request.limit_reached(self, held: [Request], awaited: [Request]) -> Text? {
  claim (result is none)
    == (held.size + awaited.count(other => not @is_same_question(other)) < 3
      and every other in held { not @is_same_question(other) })

  if held.any(other => other.topic() == @topic()) {
    "You already have a visit for this. Cancel it to pick another time."
  } else if held.size >= max_visits {
    "You can hold {max_visits} visits at a time in a course. Cancel one to book another."
  } else if held.size + awaited.count(other => other.topic() != @topic()) >= max_visits {
    "You can hold {max_visits} visits and waits at a time in a course. Give one up to add another."
  } else {
    none
  }
}

// Says why they can't wait for this too.
pub fn Request.wait_limit_reached(self, held: [Request], awaited: [Request]) -> Text? {
  claim (result is none)
    == (held.size + awaited.size < 3
      and every other in held + awaited { not @is_same_question(other) })

  if awaited.any(other => other.topic() == @topic()) {
    "You're already waiting for this. Stop waiting to pick another day."
  } else {
    @limit_reached(held, awaited)
  }
}

// Both are private, or both are on one topic, with or without company.
pub spec fn Request.is_same_question(self, other: Request) -> Bool {
  match (self, other) {
    (:private, :private) => true
    (:shared(first) | :alone(first), :shared(second) | :alone(second)) => first == second
    else => false
  }
}
