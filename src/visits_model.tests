// Plays random afternoons against the server and against plain_model.tests, and compares all that
// each person is shown.
import calls { Edit, Seen }
import random
import server/scenarios { Reply, TestClient, kill, move_clock, start, wait }
import ../share/offers { first_in_reach, offers_for }
import ../share/requests { Note, Request, Topic }
import ../share/timetable { Hours }
import ./board { Board, Visit }
import ./helpers/classroom { Classroom, afternoon, at, march, open_for_booking, updates }
import ./helpers/users { signed_in }
import ./main { play }
import ./merging { Pair }
import ./people
import ./plain_model {
  Model, Rank, Room, Seat, SlotNumber, Step, Student, Subject, Theme, Wait, Wish,
}
import ./posting
import ./roles { Role }
import ./roster
import ./sheet { Line }
import ./slot_changes { Setup }
import ./topics
import ./visit_edits { Details }
import ./visits
import ./waiting

const slot_numbers: List<SlotNumber> = [0, 1, 2, 3, 4, 5, 6, 7]

// Each list is in the model's order.
data School {
  admin: TestClient,
  courses: List<Classroom>,
  codes: List<Text>,
  students: List<TestClient>,
  student_ids: List<Text>,
  first_lines: List<Line>,
  steps_taken: Int = 0,
}

fn School.new() -> School {
  (algebra, logic) = (open_for_booking(), Classroom("Hilbert"))
  _ = algebra.post(Hours { ..afternoon(), day: march(2), until: at("14:30") })
  _ = logic.post(Hours { ..afternoon(), from: at("14:45") })
  logic.post_one("14:10")
  algebra.professor.send(Server.topics.add(algebra.id, Theme.ideals.topic))
  for theme in Theme.all {
    logic.professor.send(Server.topics.add(logic.id, theme.topic))
  }

  students = Student.all.map(who => algebra.student(who.first_name))
  for student in students { logic.admit(student) }
  rows = algebra.professor.send(Server.roster.list(algebra.id)).students
  student_ids = rows.sorted_by(row => row.name[..]).map(row => row.id)
  first_lines = algebra.lines() + algebra.lines(march(2)) + logic.lines()
  codes = [algebra.code(), logic.code()]
  School {
    admin: signed_in("admin"),
    courses: [algebra, logic],
    codes,
    students,
    student_ids,
    first_lines,
  }
}

// The model knows nothing of spelling, so each step types its topic in another way.
fn School.spell(self, theme: Theme) -> Topic {
  ways = [Text(theme.topic), theme.topic.upper_ascii(), theme.topic.lower_ascii()]
  gap = [" ", "  ", "\u{a0}", "\u{3000}"][@steps_taken % 4]
  Topic(ways[@steps_taken % 3].replace(" ", gap))
}

fn School.ask(self, wish: Wish) -> Request {
  match wish {
    :shared(theme) => :shared(@spell(theme))
    :alone(theme) => :alone(@spell(theme))
    :private => :private
  }
}

// What the server shows, in the model's terms.
fn wish_for(request: Request) -> Wish {
  words = request.topic() else return :private
  theme =
    Theme.all.first_where(it => it.topic.equals_no_case_ascii(words)) else panic("no such topic")
  if request is :shared(_) { :shared(theme) } else { :alone(theme) }
}

table role_for(rank: Rank) -> Role {
  :student   => :student
  :professor => :professor
  :admin     => :admin
}

fn note_of(seat: Seat) -> Note {
  if seat.has_note { "by {seat.who.name}" } else { "" }
}

fn details_of(seat: Seat) -> Details {
  Details { note: note_of(seat), welcomes_company: seat.wish is :shared(_) }
}

// ## Taking a step

// The slot's course, and its line as it is now, or as it first was if it isn't on any sheet.
fn School.find(self, model: Model, slot: Int) -> (Classroom, Line) {
  (course, first) = (@courses[Int(model.slots[slot].subject)], @first_lines[slot])
  if model.is_paused(model.slots[slot].subject) { return (course, first) }
  lines = course.lines(first.slot.span.day)
  (course, copy (lines.first_where(line => line.slot.id == first.slot.id) else first))
}

// Returns none for a step that isn't a call.
fn School.call(self, model: Model, step: Step) -> Reply? {
  match step {
    :book(who, slot, wish) => {
      (course, line) = @find(model, slot)
      @students[Int(who)].post_call(
        Server.visits.book(course.id, line.slot.id, @ask(wish), "by {who.name}")
      )
    }
    :cancel_visit(who, slot) => {
      (course, line) = @find(model, slot)

      // A student sends back the words that they were shown, and anyone else guesses right.
      held = @students[Int(who)].send(Server.board.my_visits()) catch _ { List<Visit>() }
      shown = held.first_where(visit => visit.slot.id == line.slot.id)?.request
      seen = Seen.of(shown else line.request else :private)
      @students[Int(who)].post_call(Server.visits.cancel(course.id, line.slot.id, seen))
    }
    :edit_visit(who, slot, welcomes_company, has_note) => {
      (course, line) = @find(model, slot)

      // A student who isn't in the slot guesses right at someone who is.
      group = model.sitting_in(slot).sorted_by(seat => seat.who != who)
      seat = group.first() else Seat { who, slot, wish: :private }
      typed = Details { note: note_of(Seat { ..seat, who, has_note }), welcomes_company }
      (topic, change) = (@ask(seat.wish).topic(), Edit.of(details_of(seat), typed))
      @students[Int(who)].post_call(Server.visit_edits.save(course.id, line.slot.id, topic, change))
    }
    :wait(who, day_of, wish) => {
      asked = model.wait_for(who, day_of, wish)
      course = @courses[Int(asked.subject)]
      @students[Int(who)].post_call(course.waiting(@ask(wish), "by {who.name}", asked.day))
    }
    :stop_waiting(who, day_of, wish) => {
      asked = model.wait_for(who, day_of, wish)
      course = @courses[Int(asked.subject)]
      @students[Int(who)].post_call(Server.waiting.stop(course.id, march(asked.day), @ask(wish)))
    }
    :post_again(slot) => {
      (course, span) = (@courses[Int(model.slots[slot].subject)], @first_lines[slot].slot.span)
      hours = Hours { ..afternoon(), day: span.day, from: span.from, until: span.from.plus(15m) }
      course.professor.post_call(Server.posting.post(course.id, hours))
    }
    :merge(source, target) => {
      ((course, from), (_, into)) = (@find(model, source), @find(model, target))
      course.professor.post_call(Server.merging.merge(course.id, Seen.of(Pair { from, into })))
    }
    :cancel_slot(slot) => {
      (course, line) = @find(model, slot)
      course.professor.post_call(Server.slot_changes.cancel(course.id, Seen.of([line])))
    }
    :rearrange(slot, seats, room, moves_later_slots) => {
      (course, line) = @find(model, slot)
      was = Setup { place: line.slot.place, seats: line.slot.seats }
      change = Edit.of(was, Setup { place: room.place, seats })
      course.professor.post_call(
        Server.slot_changes.rearrange(course.id, line.slot.id, change, moves_later_slots)
      )
    }
    :add_topic(subject, theme) => {
      course = @courses[Int(subject)]
      course.professor.post_call(Server.topics.add(course.id, @spell(theme)))
    }
    :remove_topic(subject, theme) => {
      course = @courses[Int(subject)]
      course.professor.post_call(Server.topics.remove(course.id, @spell(theme)))
    }
    :join(who, subject) => @students[Int(who)].post_call(Server.roster.join(@codes[Int(subject)]))
    :leave(who, subject) =>
      @students[Int(who)].post_call(Server.roster.leave(@courses[Int(subject)].id))
    :remove(who, subject) => {
      course = @courses[Int(subject)]
      course.professor.post_call(Server.roster.remove(course.id, @student_ids[Int(who)]))
    }
    :set_rank(subject, rank) =>
      @admin.post_call(Server.people.set_role(@courses[Int(subject)].professor_id, role_for(rank)))
    :set_disabled(subject, is_disabled) =>
      @admin.post_call(Server.people.set_disabled(@courses[Int(subject)].professor_id, is_disabled))
    :set_student_disabled(who, is_disabled) =>
      @admin.post_call(Server.people.set_disabled(@student_ids[Int(who)], is_disabled))
    :pass_time | :set_clock_back | :restart => none
  }
}

// Takes the step on the server and in the model, which have to agree on whether it's refused.
fn School.take_step(edit self, edit model: Model, step: Step) {
  @steps_taken += 1
  expected = model.after(step)
  if @call(model, step) is some(reply) {
    expect reply.status() < 500
    expect (step, reply.status() == 200) == (step, expected is not none)
  }

  if expected is some(next) { model = next }
  if step is :post_again(slot) and expected is not none {
    span = copy @first_lines[slot].slot.span
    lines = @courses[Int(model.slots[slot].subject)].lines(span.day)
    @first_lines[slot] = lines.first_where(line => line.slot.span == span) else panic("it's posted")
  }

  to_go = march(model.now.0).at(at("14:00")) + 1m * model.now.1 - Clock.now()
  if step is :pass_time and to_go > 0s { wait(to_go) }
  if step is :set_clock_back and expected is not none { move_clock(to_go) }

  if step is :set_disabled(subject, false) {
    @courses[Int(subject)].professor = signed_in(["Noether", "Hilbert"][Int(subject)])
  }

  if step is :set_student_disabled(who, false) { @students[Int(who)] = signed_in(who.first_name) }
  if step is :restart {
    kill()
    start([])
  }

  for first_slot in [0, 4, 6] { @check_sheet(model, first_slot) }
}

// ## Comparing what's shown

fn School.number_of(self, slot_id: Str) -> Int {
  @first_lines.find_where(line => line.slot.id == slot_id) else panic("no such slot was posted")
}

fn School.check_sheet(self, model: Model, first_slot: Int) {
  subject = model.slots[first_slot].subject
  course = @courses[Int(subject)]
  call = Server.sheet.for_day(course.id, @first_lines[first_slot].slot.span.day)
  if model.is_paused(subject) {
    expect course.professor.send(call) fails e and e.kind is :signed_out | :forbidden
    expect @admin.send(call) fails e and e.kind is :not_found
    return
  }

  shown = course.professor.send(call)
  slots = slot_numbers.filter(
    slot => model.share_a_sheet(first_slot, slot) and not model.slots[slot].is_canceled
  )
  expect shown.lines.map(line => @number_of(line.slot.id)) == slots.map(slot => Int(slot))

  day = model.slots[first_slot].starts.0
  expect shown.waits.map(it => ("{it.student.name}, {it.student.note}", wish_for(it.request)))
    == model.waits
      .filter(it => it.subject == subject and it.day == day)
      .map(it => ("{it.who.first_name}, by {it.who.name}", it.wish))

  var merges = List<(Int, Int)>()
  for i, line in shown.lines {
    (slot, group) = (model.slots[slots[i]], model.sitting_in(slots[i]))
    expect line.slot.seats == slot.seats and line.slot.place == slot.room.place
    expect line.request.map(wish_for) == group.first()?.wish
    expect line.attendees.map(attendee => "{attendee.name}, {attendee.note}")
      == group.map(seat => "{seat.who.first_name}, {note_of(seat)}")
    for into in slots {
      if model.after(:merge(slots[i], into)) is not none { merges.push((slots[i], into)) }
    }
  }

  expect shown.merges.map(merge => (@number_of(merge.from_id), @number_of(merge.into_id))) == merges
}

fn School.check_student(self, model: Model, who: Student) {
  student = @students[Int(who)]
  if model.disabled.has(who) {
    expect student.send(Server.board.my_visits()) fails e and e.kind is :signed_out
    return
  }

  expect updates(student) == model.messages.filter(((to, _)) => to == who).map(((_, text)) => text)

  (shown, held) = (student.send(Server.board.my_visits()), model.visits_of(who))
  expect shown.map(visit => @number_of(visit.slot.id)) == held.map(seat => seat.slot)
  for i, visit in shown {
    others = model.sitting_in(held[i].slot).filter(seat => seat.who != who)
    expect visit.companions == others.map(seat => Text(seat.who.first_name))
    expect wish_for(visit.request) == held[i].wish and visit.note == note_of(held[i])
    expect visit.has_started != model.is_upcoming(held[i].slot)
  }

  waits = model.waits.filter(it => it.who == who).sorted_by(it => (it.day, Int(it.subject)))
  expect student.send(Server.board.my_waits())
      .map(it => (it.course.id, it.day, wish_for(it.request)))
    == waits.map(it => (@courses[Int(it.subject)].id, march(it.day), it.wish))

  for subject in Subject.all { @check_offers(model, who, subject) }
}

fn School.check_offers(self, model: Model, who: Student, subject: Subject) {
  (student, call) = (@students[Int(who)], Server.board.for_course(@courses[Int(subject)].id))
  if model.absent.has((who, subject)) {
    expect student.send(call) fails e and e.kind is :not_found
    return
  }

  Board { openings, days_in_reach, .. } = student.send(call)
  for wish in [Wish.shared(:rings), :shared(:fields), :shared(:ideals), :alone(:rings), :private] {
    fitting = slot_numbers.filter(slot => {
      model.slots[slot].subject == subject
        and not model.is_paused(subject)
        and model.is_upcoming(slot)
        and Model { ..model, seats: model.seats + [Seat { who, slot, wish }] }.is_legal_slot(slot)
    })

    expect offers_for(openings, @ask(wish)).map(offer => @number_of(offer.slot.id))
      == fitting.sorted_by(slot => model.sitting_in(slot).is_empty()).map(slot => Int(slot))
    full = days_in_reach.filter(day => first_in_reach(openings, @ask(wish), day) is none)
    expect full
      == [1, 2].filter(day => model.is_full_for(Wait { who, subject, day, wish })).map(march)
  }
}

// One student's screens are compared after each step, in turn, and everyone's at the end,
// once they can all sign in.
fn compare(steps: [Step]) {
  play(() => {
    var school = School(), model = Model {}
    for i, step in steps {
      school.take_step(edit model, step)
      school.check_student(model, Student.all[i % Student.all.size])
    }

    for who in copy model.disabled {
      school.take_step(edit model, :set_student_disabled(who, false))
    }

    for who in Student.all { school.check_student(model, who) }
  })
}

// ## Choosing the steps

type EarlySlot = Int where 0 <= it <= 3

// This one shrinks a failure to a few steps.
test "the sheet and the offers match a plain model" (
  rush: [(EarlySlot, Wish); 4],
  steps: List<Step>,
) with scenarios {
  set_time_limit(5m)
  compare(Student.all.map(who => Step.book(who, rush[Int(who)].0, rush[Int(who)].1)) + steps)
}

test "two busy days match a plain model" (seed: u32) with scenarios {
  set_time_limit(5m)
  compare(random_days(seed, List.filled_by(58, kind => kind)))
}

test "two days with a long waiting list match a plain model" (seed: u32) with scenarios {
  set_time_limit(5m)

  // Slots mostly fill, are waited for, and are given up or opened. Any other step is rare.
  common = [0, 8, 8, 8, 18, 18, 18, 21, 26, 29, 48, 48, 48, 48, 48, 50, 51, 51].flat_map(
    kind => List.filled(16, kind)
  )
  compare(random_days(seed, common + List.filled_by(58, kind => kind)))
}

test "days on which topics are often typed again match a plain model" (seed: u32) with scenarios {
  set_time_limit(5m)
  common = [0, 8, 8, 18, 21, 30, 30, 31, 48, 48, 51].flat_map(kind => List.filled(16, kind))
  compare(random_days(seed, common + List.filled_by(58, kind => kind)))
}

test "days on which the clock is set back match a plain model" (seed: u32, wish: Wish)
    with scenarios {
  set_time_limit(5m)

  // Tomorrow is full. Once Ann's visit has ended, she waits for the same question.
  opening = [
    Step.book(:ann, 0, wish), :book(:bo, 0, wish), :book(:cy, 4, :private), :book(:di, 5, :private),
    :pass_time, :pass_time, :pass_time, :wait(:ann, 4, wish), :set_clock_back,
  ]
  common = [18, 26, 43, 48, 58].flat_map(kind => List.filled(8, kind))
  compare(random_days(seed, common + List.filled_by(58, kind => kind), opening: opening))
}

test "a move onto another visit matches a plain model, whatever became of that visit"
    with scenarios {
  meanwhile = each(
    Step.restart,
    Step.cancel_visit(:ann, 6),
    Step.cancel_slot(6),
    Step.leave(:ann, :logic),
    Step.set_disabled(:logic, true),
    Step.book(:cy, 3, :shared(:rings)),
  )

  compare([
    :book(:ann, 6, :private),
    :book(:ann, 3, :shared(:rings)),
    :book(:bo, 1, :shared(:rings)),
    meanwhile,
    :merge(3, 1),
  ])
}

test "an edit or a disabled account before room appears matches a plain model" with scenarios {
  meanwhile = each(
    Step.edit_visit(:ann, 4, true, false),
    Step.edit_visit(:bo, 5, true, true),
    Step.edit_visit(:cy, 4, true, true),
    Step.set_student_disabled(:cy, true),
    Step.set_student_disabled(:ann, true),
  )

  compare([
    :book(:ann, 4, :alone(:rings)),
    :book(:bo, 5, :private),
    :wait(:cy, 4, :shared(:rings)),
    :wait(:di, 4, :shared(:rings)),
    meanwhile,
    :edit_visit(:ann, 4, false, true),
    :cancel_visit(:bo, 5),
  ])
}

// Most steps that are drawn blindly are refused, so three in four get more tries at being allowed.
fn random_days(seed: u32, kinds: [Int], opening: [Step] = []) -> List<Step> {
  var rng = random.new(seed), model = Model {}, steps = List<Step>()
  for step in opening {
    if model.after(step) is some(next) { model = next }
    steps.push(step)
  }

  for _ in 0..80 {
    (kind, tries) = (kinds[rng.below(kinds.size)], if rng.below(4) == 0 { 0 } else { 30 })
    var step = draw(edit rng, kind)
    for _ in 0..tries {
      if model.after(step) is not none { break }
      step = draw(edit rng, kind)
    }

    if model.after(step) is some(next) { model = next }
    steps.push(step)
  }

  steps
}

fn draw(edit rng: random.Rng, kind: Int) -> Step {
  (who, subject) = (Student.all[rng.below(4)], Subject.all[rng.below(2)])
  (slot, theme) = (slot_numbers[rng.below(8)], Theme.all[rng.below(3)])
  wish = [Wish.shared(theme), :alone(theme), :private][rng.below(3)]
  match kind {
    // One topic is popular, so that groups fill up.
    0..=7 => :book(who, slot, :shared(:rings))
    8..=17 => :book(who, slot, wish)
    18..=20 => :cancel_visit(who, slot)
    21..=25 => :merge(slot, slot_numbers[rng.below(8)])
    26..=28 => :rearrange(slot, 1 + rng.below(4), Room.all[rng.below(2)], rng.below(2) == 0)
    29 => :cancel_slot(slot)
    30 => :add_topic(subject, theme)
    31 => :remove_topic(subject, theme)
    32 | 33 => :join(who, subject)
    34 => :leave(who, subject)
    35 => :remove(who, subject)
    36 => :restart

    // Most of these end a pause, so that a course is seldom idle for long.
    37 => :set_rank(subject, Rank.all[rng.below(3)])
    38 => :set_disabled(subject, rng.below(3) > 0)
    39 | 40 => :set_rank(subject, :professor)
    41 | 42 => :set_disabled(subject, false)
    43..=46 => :pass_time
    47 | 48 => :wait(who, slot, if rng.below(3) == 0 { :shared(:rings) } else { wish })
    49 => :stop_waiting(who, slot, wish)
    50 => :post_again(slot)
    51..=54 => :edit_visit(who, slot, rng.below(2) == 0, rng.below(2) == 0)

    // Likewise, a student is seldom disabled for long.
    55 => :set_student_disabled(who, true)
    56 | 57 => :set_student_disabled(who, false)
    else => :set_clock_back
  }
}
