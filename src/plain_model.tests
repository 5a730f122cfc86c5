// A slow, plain model of two courses over two days, written from NOTES.md. It mustn't call the
// server's code. visits_model.tests compares the server with it.

pub table Student | first_name: Str {
  ann             | "Ann"
  bo              | "Bo"
  cy              | "Cy"
  di              | "Di"
}

pub type Subject = algebra | logic
pub type SlotNumber = Int where 0 <= it <= 7
pub type Capacity = Int where 1 <= it <= 4

pub table Theme | topic: Str {
  rings         | "Rings"
  fields        | "Fields"
  ideals        | "Prime ideals"
}

pub table Room | place: Str {
  office       | "Room 4"
  library      | "Library"
}

pub type Rank = student | professor | admin
pub data Account { rank: Rank = :professor, is_disabled: Bool = false }

pub type Wish = shared(Theme) | alone(Theme) | private

fn Wish.theme(self) -> Theme? {
  if self is :shared(theme) | :alone(theme) { theme } else { none }
}

pub type Step =
  | book(who: Student, slot: SlotNumber, wish: Wish)
  | cancel_visit(who: Student, slot: SlotNumber)
  | edit_visit(who: Student, slot: SlotNumber, welcomes_company: Bool, has_note: Bool)
  | wait(who: Student, day_of: SlotNumber, wish: Wish)
  | stop_waiting(who: Student, day_of: SlotNumber, wish: Wish)
  | post_again(SlotNumber)
  | merge(from: SlotNumber, into: SlotNumber)
  | cancel_slot(SlotNumber)
  | rearrange(slot: SlotNumber, seats: Capacity, room: Room, moves_later_slots: Bool)
  | add_topic(Subject, Theme)
  | remove_topic(Subject, Theme)
  | join(Student, Subject)
  | leave(Student, Subject)
  | remove(Student, Subject)
  | set_rank(professor_of: Subject, rank: Rank)
  | set_disabled(professor_of: Subject, is_disabled: Bool)
  | set_student_disabled(who: Student, is_disabled: Bool)
  | pass_time
  | set_clock_back
  | restart

// A day in March, and the minutes after 2:00 PM.
pub type Time = (Int, Int)

pub data Slot {
  subject: Subject,
  starts: Time,
  seats: Int = 3,
  room: Room = :office,
  is_canceled: Bool = false,
}

fn Slot.ends(self) -> Time { (@starts.0, @starts.1 + 15) }

// Logic's first slot straddles two of algebra's, and its second is at the same time as one.
const timetable: List<Slot> = [
  Slot { subject: :algebra, starts: (1, 0) },
  Slot { subject: :algebra, starts: (1, 15) },
  Slot { subject: :algebra, starts: (1, 30) },
  Slot { subject: :algebra, starts: (1, 45) },
  Slot { subject: :algebra, starts: (2, 0) },
  Slot { subject: :algebra, starts: (2, 15) },
  Slot { subject: :logic, starts: (1, 10) },
  Slot { subject: :logic, starts: (1, 45) },
]

// Each time that time passes, the clock goes on to the next of these. It's set back to the one
// before, within its day.
const stops: List<Time> = [
  (1, -300), (1, -55), (1, 0), (1, 15), (1, 30), (1, 50), (2, -300), (2, 5), (2, 30),
]

pub data Seat { who: Student, slot: Int, wish: Wish, has_note: Bool = true }

pub data Wait { who: Student, subject: Subject, day: Int, wish: Wish }

pub data Model {
  now: Time = (1, -300),
  was_set_back: Bool = false,
  slots: List<Slot> = timetable,
  seats: List<Seat> = [],  // in the order that students sat down
  waits: List<Wait> = [],  // oldest first
  absent: List<(Student, Subject)> = [],
  disabled: List<Student> = [],
  removed_topics: List<(Subject, Theme)> = [],
  messages: List<(Student, Text)> = [],
  professors: List<Account> = [Account {}, Account {}],  // by subject
}

pub fn Model.is_paused(self, subject: Subject) -> Bool {
  professor = @professors[Int(subject)]
  professor.is_disabled or professor.rank is :student
}

pub fn Model.sitting_in(self, slot: Int) -> List<Seat> { @seats.filter(seat => seat.slot == slot) }

pub fn Model.is_upcoming(self, slot: Int) -> Bool {
  not @slots[slot].is_canceled and @now < @slots[slot].starts
}

pub fn Model.visits_of(self, who: Student) -> List<Seat> {
  held = @seats.filter(seat => {
    slot = @slots[seat.slot]
    seat.who == who and @now < slot.ends() and not @absent.has((who, slot.subject))
  })

  held.sorted_by(seat => (@slots[seat.slot].starts, seat.slot))
}

pub fn Model.is_legal_slot(self, slot: Int) -> Bool {
  group = @sitting_in(slot)
  group.all(seat => {
    group.size <= (if seat.wish is :shared(_) { @slots[slot].seats } else { 1 })
      and group.all(other => other.wish == seat.wish)
      and group.count(other => other.who == seat.who) == 1
  })
}

pub fn Model.is_in_reach(self, slot: Int) -> Bool {
  @is_upcoming(slot) and @slots[slot].starts >= (@now.0, @now.1 + 60)
}

// That day's slots in reach, groups first.
fn Model.reachable(self, wait: Wait) -> List<Int> {
  that_day = List.filled_by(@slots.size, slot => slot).filter(slot => {
    @slots[slot].subject == wait.subject and @slots[slot].starts.0 == wait.day
  })

  that_day.filter(slot => @is_in_reach(slot)).sorted_by(slot => @sitting_in(slot).is_empty())
}

fn Model.seat_for(self, wait: Wait) -> Seat? {
  choices = @reachable(wait).map(slot => Seat { who: wait.who, slot, wish: wait.wish })
  choices.first_where(seat => Model { ..self, seats: @seats + [seat] }.is_legal_slot(seat.slot))
}

// The student's limits aside.
pub fn Model.is_full_for(self, wait: Wait) -> Bool {
  not @is_paused(wait.subject) and not @reachable(wait).is_empty() and @seat_for(wait) is none
}

fn Model.themes_held(self, who: Student, subject: Subject) -> List<Theme?> {
  held = @visits_of(who).filter(seat => @slots[seat.slot].subject == subject)
  held.map(seat => seat.wish.theme())
}

// The student has at most three visits and waits in the slot's course, and one for this question.
fn Model.is_within_limits(self, who: Student, slot: Int, wish: Wish) -> Bool {
  subject = @slots[slot].subject
  awaited = @waits.filter(wait => wait.who == who and wait.subject == subject)
  themes = @themes_held(who, subject) + awaited.map(wait => wait.wish.theme())
  themes.size <= 3 and themes.count(theme => theme == wish.theme()) == 1
}

// Returns none if the step should be refused.
pub fn Model.after(self, step: Step) -> Model? {
  var next = copy self
  is_legal = next.apply(step)
    and next.seats.all(seat => next.is_legal_slot(seat.slot))
    and match step {
      :book(who, slot, wish) | :wait(who, slot, wish) => next.is_within_limits(who, slot, wish)
      else => true
    }

  if not is_legal { return none }

  // This follows every step, and starts again from the oldest wait after each seat.
  // Once the clock has been set back, a wait is only served by a restart or a step that can make
  // room.
  served = Subject.all.filter(
    subject => not next.was_set_back or step is :restart or @makes_room_in(step) == subject
  )
  while next.waits.find_where(wait => served.has(wait.subject) and next.can_seat(wait))
      is some(position) {
    next.give_seat(next.waits.remove(position))
  }

  next
}

fn Model.can_seat(self, wait: Wait) -> Bool {
  @seat_for(wait) is not none and not @themes_held(wait.who, wait.subject).has(wait.wish.theme())
}

fn Model.makes_room_in(self, step: Step) -> Subject? {
  match step {
    :cancel_visit(_, slot) | :post_again(slot) | :merge(slot, _) | :rearrange(slot, _, _, _) =>
      @slots[slot].subject
    :edit_visit(_, slot, is_welcome, _)
      if @sitting_in(slot).any(seat => (seat.wish is :shared(_)) != is_welcome) =>
        @slots[slot].subject
    :leave(_, subject) | :remove(_, subject) => subject
    else => none
  }
}

fn Model.give_seat(edit self, wait: Wait) {
  seat = @seat_for(wait) else panic("a seat was just found")
  slot = copy @slots[seat.slot]
  var news = "A seat came free, and you're booked for {date(wait.day)} at {clock(slot.starts)} "
    + "({slot.room.place}). Please cancel if you can't come."
  if @is_busy(wait.who, slot) {
    news += " It now overlaps another of your visits, so please cancel one of them."
  }

  @messages.push((wait.who, news))
  @seats.push(seat)
}

fn Model.end_waits(edit self, subject: Subject, is_ended: fn(Wait) -> Bool) {
  for wait in @waits.filter(wait => wait.subject == subject and is_ended(wait)) {
    @messages.push((wait.who, "You're no longer on the waiting list for {date(wait.day)}."))
    @waits.retain(other => other != wait)
  }
}

pub fn Model.wait_for(self, who: Student, day_of: Int, wish: Wish) -> Wait {
  Wait { who, subject: @slots[day_of].subject, day: @slots[day_of].starts.0, wish }
}

// The course whose professor takes this step, if a professor does.
fn Model.taught_in(self, step: Step) -> Subject? {
  match step {
    :merge(slot, _) | :cancel_slot(slot) | :rearrange(slot, _, _, _) | :post_again(slot) =>
      @slots[slot].subject
    :add_topic(subject, _) | :remove_topic(subject, _) | :remove(_, subject) => subject
    else => none
  }
}

// The student who takes this step, if a student does.
fn taken_by(step: Step) -> Student? {
  match step {
    :book(who, _, _) | :cancel_visit(who, _) | :edit_visit(who, _, _, _) => who
    :wait(who, _, _) | :stop_waiting(who, _, _) | :join(who, _) | :leave(who, _) => who
    else => none
  }
}

fn Model.apply(edit self, step: Step) -> Bool {
  if taken_by(step) is some(who) and @disabled.has(who) { return false }
  if @taught_in(step) is some(subject) and @is_paused(subject) { return false }

  match step {
    :book(who, slot, wish) => return @book(Seat { who, slot, wish })
    :cancel_visit(who, slot) => {
      if not @is_upcoming(slot) or @absent.has((who, @slots[slot].subject)) { return false }
      @seats.remove(
        @seats.find_where(seat => seat.who == who and seat.slot == slot) else return false
      )
    }
    :edit_visit(who, slot, welcomes_company, has_note) => {
      if not @is_upcoming(slot) or @is_paused(@slots[slot].subject) { return false }
      if @absent.has((who, @slots[slot].subject)) { return false }
      position = @seats.find_where(seat => seat.who == who and seat.slot == slot) else return false
      @seats[position].has_note = has_note
      theme = @seats[position].wish.theme() else return not welcomes_company

      // A visit isn't opened while its student has another, or a wait, on its topic.
      subject = @slots[slot].subject
      has_another = @themes_held(who, subject).count(held => held == theme) > 1
        or @waits.any(
          wait => (wait.who, wait.subject, wait.wish.theme()) == (who, subject, some(theme))
        )
      if has_another and welcomes_company and @seats[position].wish is :alone(_) { return false }
      @seats[position].wish = if welcomes_company { :shared(theme) } else { :alone(theme) }
    }
    :wait(who, day_of, wish) => {
      wait = @wait_for(who, day_of, wish)
      if @absent.has((who, wait.subject)) or not @is_full_for(wait) { return false }
      if wish.theme() is some(theme) and @removed_topics.has((wait.subject, theme)) { return false }
      @waits.push(wait)
    }
    :stop_waiting(who, day_of, wish) => {
      _ = @waits.remove(@waits.find(@wait_for(who, day_of, wish)) else return false)
    }
    :post_again(slot) => {
      if not @slots[slot].is_canceled or @slots[slot].starts <= @now { return false }
      @slots[slot] = timetable[slot]
    }
    :merge(from, into) => return @merge(from, into)
    :cancel_slot(slot) => {
      if not @is_upcoming(slot) { return false }
      @tell(slot, "was canceled. Please book another time.")
      @seats.retain(seat => seat.slot != slot)
      @slots[slot].is_canceled = true
      others =
        List.filled_by(@slots.size, other => other).filter(other => @share_a_sheet(slot, other))
      if not others.any(other => @is_upcoming(other)) {
        Slot { subject, starts, .. } = copy @slots[slot]
        @end_waits(subject, wait => wait.day == starts.0)
      }
    }
    :rearrange(slot, seats, room, moves_later_slots) => {
      if not @is_upcoming(slot) { return false }
      @slots[slot].seats = seats
      for other in slot..@slots.size {
        if other == slot or (moves_later_slots and @share_a_sheet(slot, other)) {
          @relocate(other, room)
        }
      }
    }
    :add_topic(subject, theme) => {
      if not @removed_topics.has((subject, theme)) { return false }
      @removed_topics.retain(removed => removed != (subject, theme))
    }
    :remove_topic(subject, theme) => {
      @removed_topics.push((subject, theme))
      @end_waits(subject, wait => wait.wish.theme() == theme)
    }
    :join(who, subject) => {
      if @is_paused(subject) { return false }
      @absent.retain(absence => absence != (who, subject))
    }
    :leave(who, subject) => return @withdraw(who, subject)
    :remove(who, subject) => {
      @messages.push(
        (who, "You were removed from this course, and any upcoming visits were canceled.")
      )
      return @withdraw(who, subject)
    }
    :set_rank(subject, rank) => @set_account(subject, Account { ..@professors[Int(subject)], rank })
    :set_disabled(subject, is_disabled) =>
      @set_account(subject, Account { ..@professors[Int(subject)], is_disabled })
    :set_student_disabled(who, is_disabled) => {
      @disabled.retain(other => other != who)
      if is_disabled {
        @disabled.push(who)
        for subject in Subject.all { @end_waits(subject, wait => wait.who == who) }
      }
    }
    :pass_time => {
      @now = stops.first_where(stop => stop > @now) else @now
      @waits = @waits.filter(wait => wait.day >= @now.0)
    }
    :set_clock_back => {
      @now = stops.last_where(stop => stop < @now and stop.0 == @now.0) else return false
      @was_set_back = true
    }
    :restart => {}
  }

  true
}

fn Model.book(edit self, seat: Seat) -> Bool {
  slot = copy @slots[seat.slot]
  if not @is_upcoming(seat.slot) or @absent.has((seat.who, slot.subject)) { return false }
  if @is_paused(slot.subject) { return false }
  if seat.wish.theme() is some(theme) and @removed_topics.has((slot.subject, theme)) {
    return false
  }

  if @is_busy(seat.who, slot) { return false }

  @waits.retain(wait => {
    wait.who != seat.who or wait.subject != slot.subject or wait.wish.theme() != seat.wish.theme()
  })

  @seats.push(seat)
  true
}

fn Model.is_busy(self, who: Student, slot: Slot) -> Bool {
  @visits_of(who).any(visit => {
    other = @slots[visit.slot]
    other.starts < slot.ends() and slot.starts < other.ends()
  })
}

fn Model.merge(edit self, from: Int, into: Int) -> Bool {
  if from == into or not @share_a_sheet(from, into) { return false }
  if [from, into].any(slot => not @is_upcoming(slot) or @sitting_in(slot).is_empty()) {
    return false
  }

  in_an_hour = (@now.0, @now.1 + 60)
  if @slots[into].starts < @slots[from].starts and @slots[into].starts < in_an_hour { return false }

  (time, place) = (clock(@slots[into].starts), @slots[into].room.place)
  for seat in @sitting_in(from) {
    var news = "has moved to {time} ({place}), to join classmates with the same question."
    if @is_busy(seat.who, @slots[into]) {
      news += " It now overlaps another of your visits, so please cancel one of them."
    }

    @tell_one(seat, news)
  }

  moved = @sitting_in(from).map(seat => Seat { ..seat, slot: into })
  @seats = @seats.filter(seat => seat.slot != from) + moved
  true
}

fn Model.relocate(edit self, slot: Int, room: Room) {
  if @slots[slot].room != room { @tell(slot, "has a new place: {room.place}") }
  @slots[slot].room = room
}

fn Model.withdraw(edit self, who: Student, subject: Subject) -> Bool {
  if @absent.has((who, subject)) { return false }
  @absent.push((who, subject))
  @waits.retain(wait => wait.who != who or wait.subject != subject)
  @seats = @seats.filter(seat => {
    seat.who != who or @slots[seat.slot].subject != subject or not @is_upcoming(seat.slot)
  })

  true
}

fn Model.set_account(edit self, subject: Subject, account: Account) {
  was_paused = @is_paused(subject)
  @professors[Int(subject)] = account
  if @is_paused(subject) == was_paused { return }

  news = if was_paused {
    "Office hours have resumed. Your upcoming visits go ahead as booked."
  } else {
    "Office hours are paused. Your visits are on hold, so please don't come until you hear more."
  }

  for who in Student.all {
    held = @seats.filter(seat => seat.who == who and @slots[seat.slot].subject == subject)
    if held.any(seat => @is_upcoming(seat.slot)) { @messages.push((who, news)) }
  }

  if not was_paused { @end_waits(subject, _ => true) }
}

pub fn Model.share_a_sheet(self, one: Int, other: Int) -> Bool {
  @slots[one].subject == @slots[other].subject and @slots[one].starts.0 == @slots[other].starts.0
}

fn Model.tell(edit self, slot: Int, news: Str) {
  for seat in @sitting_in(slot) { @tell_one(seat, news) }
}

fn Model.tell_one(edit self, seat: Seat, news: Str) {
  starts = @slots[seat.slot].starts
  @messages.push((seat.who, "Your visit on {date(starts.0)} at {clock(starts)} {news}"))
}

fn date(day: Int) -> Str {
  if day == 1 { "Monday, March 1" } else { "Tuesday, March 2" }
}

fn clock(time: Time) -> Text { "2:{time.1.zero_pad(2)} PM" }
