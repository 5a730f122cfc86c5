// What a student can ask for. A form shows the message that follows each `where`.
import unicode

// A topic is known by its words, so it means the same thing for as long as a slot has it. It may be
// spelled in several ways, so compare two by `is_same_topic`, and never by `==`.
pub type Topic = Text
  where not it.is_blank() and it.char_count() <= 100, "Enter a topic of up to 100 characters."

pub type Note = Text where it.char_count() <= 500, "Keep the note to 500 characters."

pub type Request =
  | shared(Topic)  // Company is welcome.
  | alone(Topic)
  | private

pub fn Request.topic(self) -> Topic? {
  match self {
    :shared(topic) | :alone(topic) => topic
    :private => none
  }
}

// ## Comparing
// Each of these is proved equal to a twin that ends in `_spec`, which only claims use.

pub fn is_same_topic(one: Str, other: Str) -> Bool {
  claim result == is_same_topic_spec(one, other)

  one == other or topic_key(one) == topic_key(other)
}

// It's on this topic, with or without company, or else it's private and there's no topic.
pub fn Request.is_about(self, topic: Str?) -> Bool {
  claim result == @is_about_spec(topic)

  match (self, topic) {
    (:shared(own) | :alone(own), some(words)) => is_same_topic(own, words)
    (:private, none) => true
    else => false
  }
}

// Both are private, or both are on one topic, with or without company.
pub fn Request.is_same_question(self, other: Request) -> Bool {
  claim result == @is_same_question_spec(other)

  match other {
    :shared(topic) | :alone(topic) => @is_about(topic)
    :private => self is :private
  }
}

// They have the same question, and the same choice of company.
pub fn Request.asks_the_same(self, other: Request) -> Bool {
  claim result == @asks_the_same_spec(other)

  (self is :shared(_)) == (other is :shared(_)) and @is_same_question(other)
}

// ## Keys
// A key is slow to work out, so a long loop may keep some, and compare those instead.

// Capitals don't count, and any run of white space is one space.
pub fn topic_key(words: Str) -> Text { unicode.name_key(with_single_spaces(words)) }

pub fn with_single_spaces(words: Str) -> Text { unicode.words(words).join(" ") }

// Two requests are for the same question if this is the same. It's none for a private one.
pub fn Request.question_key(self) -> Text? { topic_key(try @topic()) }

// ## What a student may ask for

// This request as a course's list spells it, or none if its topic isn't on the list.
pub fn Request.as_listed(self, topics: [Topic]) -> Request? {
  claim (result is not none) == @is_current(topics)
  claim if result is some(listed) { listed.asks_the_same_spec(self) }

  match self {
    :shared(words) => :shared(try topics.first_where(topic => is_same_topic(topic, words)))
    :alone(words) => :alone(try topics.first_where(topic => is_same_topic(topic, words)))
    :private => :private
  }
}

const max_visits = 3

// One student can't use up the professor's afternoon. `held` is what they've booked in this course,
// and `awaited` is what they're waiting for there. The result says why they can't book this too.
// Booking ends a wait for the same question, so that one doesn't count.
pub fn Request.limit_reached(self, held: [Request], awaited: [Request]) -> Text? {
  claim (result is none)
    == (held.size + awaited.count(other => not @is_same_question_spec(other)) < 3
      and every other in held { not @is_same_question_spec(other) })

  if held.any(other => @is_same_question(other)) {
    "You already have a visit for this. Cancel it to pick another time."
  } else if held.size >= max_visits {
    "You can hold {max_visits} visits at a time in a course. Cancel one to book another."
  } else if held.size + awaited.count(other => not @is_same_question(other)) >= max_visits {
    "You can hold {max_visits} visits and waits at a time in a course. Give one up to add another."
  } else {
    none
  }
}

// Says why they can't wait for this too.
pub fn Request.wait_limit_reached(self, held: [Request], awaited: [Request]) -> Text? {
  claim (result is none)
    == (held.size + awaited.size < 3
      and every other in held + awaited { not @is_same_question_spec(other) })

  if awaited.any(other => @is_same_question(other)) {
    "You're already waiting for this. Stop waiting to pick another day."
  } else {
    @limit_reached(held, awaited)
  }
}

// ## Terms for claims

// This asks whether `topic_key` returns, since a proof can't know that it does
// (`stet doc PROVE-MORE.grows`).
pub spec fn is_same_topic_spec(one: Str, other: Str) -> Bool {
  one == other
    or not (if topic_key(one) returns first and topic_key(other) returns second { first != second })
}

pub spec fn Request.is_about_spec(self, topic: Str?) -> Bool {
  match (self, topic) {
    (:private, none) => true
    (:shared(first) | :alone(first), some(second)) => is_same_topic_spec(first, second)
    else => false
  }
}

pub spec fn Request.is_same_question_spec(self, other: Request) -> Bool {
  match (self, other) {
    (:private, :private) => true
    (:shared(first) | :alone(first), :shared(second) | :alone(second)) =>
      is_same_topic_spec(first, second)
    else => false
  }
}

pub spec fn Request.asks_the_same_spec(self, other: Request) -> Bool {
  @is_same_question_spec(other) and (self is :shared(_)) == (other is :shared(_))
}

pub spec fn Request.is_current(self, topics: [Topic]) -> Bool {
  self is :private or any topic in topics { @is_about_spec(topic) }
}
