// Which slots a student is offered, and in what order.
import time { Date }
import ./requests { Request, is_same_topic_spec, topic_key }
import ./timetable { SlotCard }

pub const paused_reason = "This course's office hours are paused."
pub const removed_topic_reason = "That topic is no longer on the list. Please pick another."

pub data Group { topic: Text, size: Int }

// A slot with a free seat. It has no `group` if it's empty.
pub data Opening { slot: SlotCard, group: Group?, is_in_reach: Bool }

// The groups that this request could join come first, and then the empty slots. Each kind keeps the
// order that it has in `openings`.
pub fn offers_for(openings: [Opening], request: Request) -> List<Opening> {
  claim every opening in openings { result.has(opening) == suits(opening, request) }
  claim every offer in result { openings.has(offer) }
  claim every i in 1..result.size {
    if result[i].group is not none { result[i - 1].group is not none }
  }

  // Nothing is repeated, and the offers of each kind stay in their order.
  claim result
    == openings.filter(opening => opening.group is not none and suits(opening, request))
      + openings.filter(opening => opening.group is none)
  claim if is_in_order(openings) {
    every j in 0..result.size {
      every i in 0..j {
        result[i].slot.span.starts <= result[j].slot.span.starts
          or (result[i].group is not none and result[j].group is none)
      }
    }
  }

  // Someone who wants no company is never offered any.
  claim if request is not :shared(_) {
    every offer in result { offer.group is none }
  }

  // For speed, the request's key is only worked out once.
  wanted = request.question_key()
  groups = openings.filter(opening => {
    request is :shared(_) and opening.group is some(group) and topic_key(group.topic) == wanted
  })

  groups + openings.filter(opening => opening.group is none)
}

// The offer that a wait for this day would be given. A student can only wait while there's none.
pub fn first_in_reach(openings: [Opening], request: Request, day: Date) -> Opening? {
  claim (result is none) == every opening in openings {
    not (opening.is_in_reach and opening.slot.span.day == day and suits(opening, request))
  }

  claim if result is some(offer) {
    openings.has(offer)
      and offer.is_in_reach
      and offer.slot.span.day == day
      and suits(offer, request)
  }

  that_day = openings.filter(opening => opening.is_in_reach and opening.slot.span.day == day)
  offers_for(that_day, request).first()
}

pub spec fn suits(opening: Opening, request: Request) -> Bool {
  match (opening.group, request) {
    (none, _) => true
    (some(group), :shared(topic)) => is_same_topic_spec(group.topic, topic)
    else => false
  }
}

pub spec fn is_in_order(openings: [Opening]) -> Bool {
  every j in 0..openings.size {
    every i in 0..j { openings[i].slot.span.starts <= openings[j].slot.span.starts }
  }
}
