// Who is in one slot, and how that may change. These are plain values, with no store or caller.
import ../share/offers { Group, Opening }
import ../share/requests { Note, Request }
import ../share/timetable { SlotCard }

pub data Guest { student_id: Text, note: Note }

// `request` is what the first student asked for. An empty slot has no Booking.
pub data Booking { request: Request, guests: List<Guest> }
  where guests.size == 1 or (guests.size > 1 and request is :shared(_) and are_distinct(guests))

fn are_distinct(guests: [Guest]) -> Bool {
  guests.all(guest => guests.count(other => other.student_id == guest.student_id) == 1)
}

pub type Refusal = closed | other_topic | no_room | already_there

pub fn Booking.has(self, student_id: Str) -> Bool {
  claim result == any guest in @guests { guest.student_id == student_id }

  @guests.any(guest => guest.student_id == student_id)
}

// Puts `newcomers` in this slot, whether they're one student who books or a group that's moved.
// The slot keeps its own spelling of the topic.
pub fn Booking.joined_by(self, newcomers: Booking, seats: Int) -> Booking fails Refusal {
  claim succeeds
    == (@request is :shared(_)
      and newcomers.request.asks_the_same_spec(@request)
      and @guests.size + newcomers.guests.size <= seats
      and every guest in newcomers.guests { not @has(guest.student_id) })
  claim if succeeds {
    result.request == @request and result.guests == @guests + newcomers.guests
  }

  // Nobody walks in on someone who wanted to be alone, and nobody is left without a chair.
  claim if @request is :private | :alone(_) or newcomers.request is :private | :alone(_) { fails }
  claim if succeeds { result.guests.size <= seats }

  if @request is not :shared(_) or newcomers.request is not :shared(_) { fail Refusal.closed }
  if not newcomers.request.asks_the_same(@request) { fail Refusal.other_topic }
  if newcomers.guests.any(guest => @has(guest.student_id)) { fail Refusal.already_there }
  if @guests.size + newcomers.guests.size > seats { fail Refusal.no_room }
  Booking { request: @request, guests: @guests + copy newcomers.guests }
}

// What's left when a student leaves, or none if they were the last.
pub fn Booking.without(self, student_id: Str) -> Booking? {
  claim (result is none) == every guest in @guests { guest.student_id == student_id }
  claim if result is some(rest) {
    rest.request == @request
      and not rest.has(student_id)
      and rest.guests == @guests.filter(guest => guest.student_id != student_id)
  }

  guests = @guests.filter(guest => guest.student_id != student_id)
  if guests.is_empty() { none } else { Booking { request: @request, guests } }
}

// The slot once a student in it has edited their visit.
pub fn Booking.edited_by(self, student_id: Str, request: Request, note: Note) -> Booking {
  proved require request is :shared(_) or @guests.size == 1
  claim result.request == request and result.guests.size == @guests.size
  claim every i, guest in @guests {
    result.guests[i] == if guest.student_id == student_id { Guest { ..guest, note } } else { guest }
  }

  claim result.guests.filter(guest => guest.student_id != student_id)
    == @guests.filter(guest => guest.student_id != student_id)

  guests = @guests.map(guest => if guest.student_id == student_id {
    Guest { ..guest, note }
  } else {
    guest
  })

  Booking { request, guests }
}

// All that one student may know of who is in a slot.
pub type Glimpse = empty | taken | group(Group) | own(Seat)

pub data Seat { request: Request, note: Note, companion_ids: List<Text> }

pub fn Booking.seen_by(self, student_id: Str) -> Glimpse {
  claim (result is :own(_)) == @has(student_id)
  claim if not @has(student_id) and @request is not :shared(_) { result is :taken }
  claim if not @has(student_id) and @request is :shared(topic) {
    result is :group(group) and group.topic == topic and group.size == @guests.size
  }

  claim if result is :own(seat) { seat.request == @request }
  claim if result is :own(seat) { seat.companion_ids.is_empty() == (@guests.size == 1) }

  if @guests.first_where(guest => guest.student_id == student_id) is some(own) {
    companion_ids = @guests.map(guest => guest.student_id).filter(id => id != student_id)
    return :own(Seat { request: @request, note: own.note, companion_ids })
  }

  @seen_from_outside()
}

pub fn Booking.seen_from_outside(self) -> Glimpse {
  if @request is :shared(topic) { :group(Group { topic, size: @guests.size }) } else { :taken }
}

// A slot has an opening if it's empty, or has a group with a chair to spare.
pub fn Glimpse.opening(self, slot: SlotCard, now: Moment) -> Opening? {
  is_in_reach = slot.span.is_in_reach(now)
  match self {
    :empty => Opening { slot, group: none, is_in_reach }
    :group(group) if group.size < slot.seats => Opening { slot, group, is_in_reach }
    else => none
  }
}
