// What a student can ask for. A form shows the message that follows each `where`.

// A topic is known by its words, so it means the same thing for as long as a slot has it.
pub type Topic = Text
  where not it.is_blank() and it.char_count() <= 100, "Enter a topic of up to 100 characters."

pub type Note = Text where it.char_count() <= 500, "Keep the note to 500 characters."

pub type Request =
  | shared(Topic)  // Company is welcome.
  | alone(Topic)
  | private

pub fn Request.topic(self) -> Topic? {
  match self {
    :shared(topic) | :alone(topic) => topic
    :private => none
  }
}
