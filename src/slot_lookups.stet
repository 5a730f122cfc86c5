// Ways to find slots. These say nothing of who has booked them. Lists are in order of time.
part of state

pub fn Slot.card(self, id: Str) -> SlotCard {
  SlotCard { id, span: @span, place: @place, seats: @seats }
}

pub fn State.slot_in(self, course_id: Str, id: Str) -> Slot {
  if @slots.get(id) is some(slot) and slot.course_id == course_id { return slot }
  fail calls.not_found("That slot has been canceled.")
}

// Fails unless the slot can still be changed.
pub fn State.upcoming_slot(self, course_id: Str, id: Str, now: Moment) -> Slot {
  slot = @slot_in(course_id, id)
  if slot.span.starts <= now { fail calls.invalid("That slot has already started.") }
  slot
}

pub spec fn State.is_upcoming(self, course_id: Str, id: Str, now: Moment) -> Bool {
  @slots.row(id) is some(slot) and slot.course_id == course_id and now < slot.span.starts
}

pub fn State.slots_on(self, course_id: Str, day: Date) -> List<SlotCard> {
  slots =
    @slots.all_with_key(it => it.day, (course_id, day)).map(row => row.value().card(row.key()))
  slots.sorted_by(slot => slot.span.starts)
}

pub fn State.unfinished_slots(self, course_id: Str, now: Moment) -> List<SlotCard> {
  unfinished_in(@slots, course_id, now)
}

// This takes just the table, so that secrecy.stet knows that no booking affects it.
fn unfinished_in(slots: SlotTable, course_id: Str, now: Moment) -> List<SlotCard> {
  claim every card in result { is_unfinished(slots, course_id, card, now) }
  claim every card: SlotCard {
    if is_unfinished(slots, course_id, card, now) { result.has(card) }
  }

  claim every j in 0..result.size {
    every i in 0..j { result[i].span.starts <= result[j].span.starts }
  }

  recent = starting_from(slots, course_id, now - 1m * max_minutes)
  recent.map(((id, slot)) => slot.card(id)).filter(slot => now < slot.span.ends)
}

// The card is that of a slot in this course that hasn't ended. None lasts over an hour.
pub spec fn is_unfinished(slots: SlotTable, course_id: Str, card: SlotCard, now: Moment) -> Bool {
  slots.row(card.id) is some(slot)
    and slot.course_id == course_id
    and card == slot.card(card.id)
    and now - 1h <= slot.span.starts
    and now < slot.span.ends
}

fn starting_from(slots: SlotTable, course_id: Str, time: Moment) -> List<(Text, Slot)> {
  claim every (id, slot) in result { identical(slots.row(id), some(slot)) }
  claim every (_, slot) in result { slot.course_id == course_id and time <= slot.span.starts }
  claim every id: Text {
    if slots.row(id) is some(slot) and slot.course_id == course_id and time <= slot.span.starts {
      any row in result { row.0 == id }
    }
  }

  claim every j in 0..result.size {
    every i in 0..j { result[i].1.span.starts <= result[j].1.span.starts }
  }

  slots.all_by(it => it.start).under(course_id).from((course_id, time)).to_list()
}

// The slots that overlap `span`, course by course, in all that this professor teaches.
pub fn State.slots_during(self, professor_id: Str, span: Span) -> List<Slot> {
  @courses.all_with_key(it => it.professor, professor_id).keys().flat_map(id => {
    nearby = @slots
      .all_by(it => it.start)
      .from((id, span.starts - 1m * max_minutes))
      .through((id, span.ends))
    nearby.values().filter(slot => slot.span.overlaps(span))
  })
}

// The days that have slots, from `first` on.
pub fn State.days_from(self, course_id: Str, first: Date) -> List<Date> {
  var days = List<Date>()
  for slot in @slots.all_by(it => it.day).under(course_id).from((course_id, first)).values() {
    if days.last() != slot.span.day { days.push(slot.span.day) }
  }

  days
}

pub fn State.day_before(self, course_id: Str, day: Date) -> Date? {
  earlier = @slots.all_by(it => it.day).under(course_id).before((course_id, day))
  earlier.reversed().limit(1).values().first()?.span.day
}
