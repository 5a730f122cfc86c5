// What the server saves, and the rules that every change has to follow. Rows are held in memory,
// and each change is synced to a log on disk before the reply is sent.
part slot_lookups
part wait_lookups

import calls
import time { Date }
import tzdata
import zone { Zone }
import server/members
import server/private_rows { Private, Reader }
import server/saved_state
import server/store
import ../share/requests { Note, Request, Topic, topic_key }
import ../share/timetable { Place, Seats, SlotCard, Span, max_minutes }
import ./account_rules
import ./booking { Booking, Guest }
import ./booking_rules
import ./course_rules
import ./from_list
import ./limit_rules
import ./pause_rules
import ./roles { Role }
import ./slot_rules
import ./wait_rules

// A form shows the message that follows each `where`.
pub type UserName = Text
  where not it.is_blank() and it.char_count() <= 100, "Enter a name of up to 100 characters."

pub type CourseTitle = Text
  where not it.is_blank() and it.char_count() <= 80, "Enter a title of up to 80 characters."

// `zone` names the time zone of the professor's office, as in "America/Chicago". Students join
// with `code`.
pub data Course {
  title: CourseTitle,
  professor_id: Text,
  zone: Text,
  code: Text,
  topics: List<Topic> = [],
}

pub fn Course.clocks(self) -> Zone {
  tzdata.load(@zone) else panic("a course's zone is checked when it's created")
}

// An earlier release could list one topic in two spellings, and the first stands for both.
pub fn Course.listed_topics(self) -> List<Topic> {
  var keys = Set<Text>(), listed = List<Topic>()
  for topic in @topics {
    if keys.add(topic_key(topic)) { listed.push(topic) }
  }

  listed
}

pub data CourseIndexes { professor: store.Index<Text>, code: store.Index<Text> }

pub CourseIndexes is store.Indexes<Text, Course> {
  fn add_keys(edit self, _id: Text, course: Course) {
    @professor.add(course.professor_id)
    @code.add_unique(course.code)
  }
}

// Anyone can choose any name, so the professor is also shown the address that they confirmed.
pub data Enrollment { email: Text }

pub data EnrollmentIndexes { student: store.Index<Text> }

pub EnrollmentIndexes is store.Indexes<(Text, Text), Enrollment> {
  fn add_keys(edit self, key: (Text, Text), _enrollment: Enrollment) { @student.add(key.1) }
}

pub data Slot { course_id: Text, span: Span, place: Place, seats: Seats }

// Both begin with the course's id.
pub data SlotIndexes { start: store.Index<(Text, Moment)>, day: store.Index<(Text, Date)> }

pub SlotIndexes is store.Indexes<Text, Slot> {
  fn add_keys(edit self, _id: Text, slot: Slot) {
    @start.add((slot.course_id, slot.span.starts))
    @day.add((slot.course_id, slot.span.day))
  }
}

// `ends` is when `day` does, in the course's time zone. An older wait's `turn` sorts first. It's
// never sent to a student, who could count the waits between two of their own.
pub data Wait { day: Date, ends: Moment, request: Request, note: Note, turn: Text }

pub data Message { course: Text, text: Text, sent: Moment }

pub type SlotTable = store.Table<Text, Slot, store.InMemory, SlotIndexes>
pub type EnrollmentTable = store.Table<(Text, Text), Enrollment, store.InMemory, EnrollmentIndexes>

pub type State {
  // By user id. Show these to others, and not email addresses.
  pub names: store.Table<Text, UserName> = store.Table(),
  pub courses: store.Table<Text, Course, store.InMemory, CourseIndexes> = store.Table(),
  pub slots: SlotTable = store.Table(),

  // By slot id. A row's owner is its course, so nothing on the outside says who booked it.
  pub bookings: store.Table<Text, Private<Booking>> = store.Table(),

  // By student and id.
  pub messages: store.Table<(Text, Text), Private<Message>> = store.Table(),

  // By course and student. Other modules add a row only by `enroll`.
  pub readonly enrollments: EnrollmentTable = store.Table(),

  // The ids of the courses that are paused. See pausing.stet.
  pub paused: store.Table<Text, ()> = store.Table(),

  // By course and student. A row's owner is its course, and nothing on the outside says what for.
  pub waits: store.Table<(Text, Text), Private<List<Wait>>> = store.Table(),

  // The id of the admin who last invited each user. An earlier release didn't record that.
  pub inviters: store.Table<Text, Text> = store.Table(),
}

pub State is store.Tables

pub fn State.read_booking(self, reader: Reader, slot_id: Str) -> Booking? {
  claim identical(result, @booking_in(slot_id))

  stored = try @bookings.get(slot_id)
  booking = stored.read(reader) else panic("the slot is in another course")
  booking
}

pub fn State.set_booking(edit self, course_id: Str, slot_id: Str, booking: Booking?) {
  claim identical(@booking_in(slot_id), booking)

  if booking is some(row) {
    @bookings.put(slot_id, Private(course_id, row))
  } else {
    @bookings.remove(slot_id)
  }
}

// A rule can't see what the student typed, so a claim in main.stet lets only `roster.join` use
// this.
pub fn State.enroll(edit self, course_id: Str, student_id: Str, email: Str) {
  @enrollments.put((course_id, student_id), Enrollment { email })
}

pub fn State.unenroll(edit self, course_id: Str, student_id: Str) {
  @enrollments.remove((course_id, student_id))
}

pub fn State.is_paused(self, course_id: Str) -> Bool { @paused.has(course_id) }

// Only a claim can call this, so it needs no Reader.
pub spec fn State.booking_in(self, slot_id: Str) -> Booking? {
  booking_rules.opened(@bookings.row(slot_id))
}

pub spec fn State.guests_in(self, slot_id: Str) -> [Guest] { @booking_in(slot_id)?.guests else [] }

pub spec fn State.is_seated(self, student_id: Str, slot_id: Str) -> Bool {
  @booking_in(slot_id) is some(booking) and booking.has(student_id)
}

// The student has a seat in this slot, all of which is still to come.
pub spec fn State.is_expected(
  self,
  student_id: Str,
  course_id: Str,
  slot_id: Str,
  now: Moment,
) -> Bool {
  @slots.row(slot_id) is some(slot)
    and is_unfinished(@slots, course_id, slot.card(slot_id), now)
    and now < slot.span.starts
    and @is_seated(student_id, slot_id)
}

pub spec fn State.is_enrolled(self, student_id: Str, course_id: Str) -> Bool {
  @enrollments.row((course_id, student_id)) is not none
}

pub spec fn State.is_taught_by(self, user_id: Str, course_id: Str) -> Bool {
  @courses.row(course_id)?.professor_id == user_id
}

// Each slot and its booking are as they were, or else were this course's and are both gone.
pub spec fn State.has_only_lost_slots(self, before: State, course_id: Str) -> Bool {
  every id: Text {
    (identical(@slots.row(id), before.slots.row(id))
        and identical(@bookings.row(id), before.bookings.row(id)))
      or (before.slots.row(id)?.course_id == course_id
        and @slots.row(id) is none
        and @bookings.row(id) is none)
  }
}

pub const database = saved_state.Database<State>.new()

// Users sign in with an email address that they've shown is theirs. Their session is in a cookie.
pub const store_options: saved_state.Options = saved_state.Options {
  members: members.Options {
    token_transport: :cookie,
    names: :confirmed_emails,
    top_role: Role.admin.rank(),  // This lets one admin remove another who has left.
  },

  // Each mutation's reply stays in memory for a day, and anyone can make an account.
  max_idempotency_keys_per_caller: 2000,
}

pub State is saved_state.Stored {
  keeps_members = true
  keeps_jobs = true
  staff_role = Role.admin.rank()

  // This runs after every change, and nothing is saved if a rule is broken. Under each heading are
  // the rules that are also proved, and then a call to the `guard` that has the rest. Keep a proved
  // rule's `all_changes` here, since the prover doesn't follow one that's in a helper through a
  // mutation's loops.
  //
  // Most tests look at one row that changed, as it `was` and as it is `now`. A row is none before
  // it's added, and after it's removed. They can look inside any course's rows, so a claim in
  // main.stet lists who may use them.
  fn rules(before: State, after: State, edit tx: saved_state.Tx) {
    // A new table won't compile until it's listed here, as a reminder to give it a rule.
    State {
      names,
      courses,
      slots,
      bookings,
      enrollments,
      paused,
      waits,
      messages: _,
      inviters: _,
    } = after

    // ## Names, invitations and messages

    own_name = tx.role >= Role.admin.rank()
      or names.all_changes(before.names, (id, _, _) => id == tx.user_id)
    kept_own_name = tx.keeps_rule("only an admin sets someone else's name", own_name)
    proved require kept_own_name

    account_rules.guard(before, after, edit tx)

    // ## Courses, their topics and their students

    own_course =
      courses.all_changes(before.courses, (_, was, now) => course_rules.is_own_course(tx, was, now))
    kept_own_course =
      tx.keeps_rule("only a professor has a course, and only they change it", own_course)
    proved require kept_own_course

    own_enrollment = enrollments.all_changes(before.enrollments, (key, _, now) => {
      (course_id, student_id) = key
      student_id == tx.user_id or (now is none and course_rules.teaches(before, tx, course_id))
    })

    kept_own_enrollment = tx.keeps_rule(
      "a student joins for themselves, and only they or the professor can undo it",
      own_enrollment,
    )
    proved require kept_own_enrollment

    freed = enrollments.all_changes(before.enrollments, (key, _, now) => {
      now is not none
        or not courses.has(key.0)
        or not course_rules.has_upcoming_seat(after, key.1, key.0, tx.now)
    })

    kept_freed = tx.keeps_rule("a student who leaves a course gives up their upcoming seats", freed)
    proved require kept_freed

    course_rules.guard(before, after, edit tx)

    // ## Slots

    own_slot =
      slots.all_changes(before.slots, (_, was, now) => slot_rules.is_own_slot(before, tx, was, now))
    kept_own_slot = tx.keeps_rule(
      "only its professor changes a course's slots, and a slot keeps its time",
      own_slot,
    )
    proved require kept_own_slot

    // The lookups by time would miss a longer slot, and so would the rules that use them.
    is_short = slots.all_new_values(
      before.slots,
      slot => slot.span,
      span => 5m <= span.ends - span.starts <= 1h,
    )
    kept_short = tx.keeps_rule("a slot lasts from 5 to 60 minutes", is_short)
    proved require kept_short

    slot_rules.guard(before, after, edit tx)

    // ## Who is in a slot

    closed = bookings.all_changes(before.bookings, (id, was, now) => {
      booking_rules.stays_closed(was, now)
        or booking_rules.is_lone_edit(tx.user_id, was, now)
        or from_list.all_had_asked(before, tx.now, id, now)
    })

    kept_closed = tx.keeps_rule(
      "nobody is added to a private visit, or to a student who wants no company",
      closed,
    )
    proved require kept_closed

    same_topic = bookings.all_changes(before.bookings, (id, was, now) => {
      booking_rules.keeps_topic(was, now)
        or booking_rules.is_lone_edit(tx.user_id, was, now)
        or from_list.all_had_asked(before, tx.now, id, now)
    })

    kept_same_topic =
      tx.keeps_rule("a shared slot keeps its topic until its last student leaves", same_topic)
    proved require kept_same_topic

    has_room = bookings.all_changes(before.bookings, (id, was, now) => {
      booking_rules.has_room_to_grow(after, id, was, now)
    })

    has_seats = slots.all_changes(before.slots, (id, was, now) => {
      booking_rules.has_seats_to_spare(after, id, was, now)
    })

    kept_seats = tx.keeps_rule("a slot never has more students than seats", has_room and has_seats)
    proved require kept_seats

    own_seat = bookings.all_changes(before.bookings, (id, was, now) => {
      booking_rules.is_by_student_or_professor(before, after, tx, id, was, now)
    })

    kept_own_seat = tx.keeps_rule(
      "a student books and cancels only for themselves, in their own course",
      own_seat,
    )
    proved require kept_own_seat

    in_time = bookings.all_changes(before.bookings, (id, _, now) => {
      booking_rules.is_in_time(before, after, tx, id, now)
    })

    kept_in_time = tx.keeps_rule("once a slot has started, who is in it can't change", in_time)
    proved require kept_in_time

    booking_rules.guard(before, after, edit tx)

    // ## A student's limits

    if not tx.skips_proof {
      proved require every id: Text { limit_rules.books_within_limits(before, after, tx, id) }
    }

    limit_rules.guard(before, after, edit tx)

    // ## Paused courses

    no_joins = enrollments.all_changes(before.enrollments, (key, _, now) => {
      now is none or not after.is_paused(key.0)
    })

    no_bookings = bookings.all_changes(before.bookings, (_, was, now) => {
      pause_rules.respects_pause(before, tx, was, now)
    })

    kept_pause =
      tx.keeps_rule("nobody joins a paused course, or books in one", no_joins and no_bookings)
    proved require kept_pause

    same_seats = paused.all_changes(before.paused, (_, _, _) => false)
      or bookings.all_changes(before.bookings, (_, _, _) => false)
    kept_same_seats =
      tx.keeps_rule("neither pausing nor resuming changes who is in a slot", same_seats)
    proved require kept_same_seats

    pause_rules.guard(before, after, edit tx)

    // ## The waiting list

    own_wait = waits.all_changes(before.waits, (key, was, now) => {
      wait_rules.gains_only_own_waits(before, tx, key.0, key.1, was, now)
    })

    kept_own_wait = tx.keeps_rule(
      "a student waits only for themselves, in their own course, unless it's paused",
      own_wait,
    )
    proved require kept_own_wait

    wait_rules.guard(before, after, edit tx)
  }
}
