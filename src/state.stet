// What the server saves, and the rules that every change has to follow. Rows are held in memory,
// and each change is synced to a log on disk before the reply is sent.
part slot_lookups

import calls
import time { Date }
import tzdata
import zone { Zone }
import server/members
import server/private_rows { Private }
import server/saved_state
import server/store
import ../share/requests { Topic }
import ../share/timetable { Place, Seats, SlotCard, Span, max_minutes }
import ./booking { Booking }
import ./booking_rules
import ./roles { Role }
import ./rules

// A form shows the message that follows each `where`.
pub type UserName = Text
  where not it.is_blank() and it.char_count() <= 100, "Enter a name of up to 100 characters."

pub type CourseTitle = Text
  where not it.is_blank() and it.char_count() <= 80, "Enter a title of up to 80 characters."

// `zone` names the time zone of the professor's office, as in "America/Chicago". Students join
// with `code`.
pub data Course {
  title: CourseTitle,
  professor_id: Text,
  zone: Text,
  code: Text,
  topics: List<Topic> = [],
}

pub fn Course.clocks(self) -> Zone {
  tzdata.load(@zone) else panic("a course's zone is checked when it's created")
}

pub data CourseIndexes { professor: store.Index<Text>, code: store.Index<Text> }

pub CourseIndexes is store.Indexes<Text, Course> {
  fn add_keys(edit self, _id: Text, course: Course) {
    @professor.add(course.professor_id)
    @code.add_unique(course.code)
  }
}

// Anyone can choose any name, so the professor is also shown the address that they confirmed.
pub data Enrollment { email: Text }

pub data EnrollmentIndexes { student: store.Index<Text> }

pub EnrollmentIndexes is store.Indexes<(Text, Text), Enrollment> {
  fn add_keys(edit self, key: (Text, Text), _enrollment: Enrollment) { @student.add(key.1) }
}

pub data Slot { course_id: Text, span: Span, place: Place, seats: Seats }

// Both begin with the course's id.
pub data SlotIndexes { start: store.Index<(Text, Moment)>, day: store.Index<(Text, Date)> }

pub SlotIndexes is store.Indexes<Text, Slot> {
  fn add_keys(edit self, _id: Text, slot: Slot) {
    @start.add((slot.course_id, slot.span.starts))
    @day.add((slot.course_id, slot.span.day))
  }
}

pub data Message { course: Text, text: Text, sent: Moment }

pub type State {
  // By user id. Show these to others, and not email addresses.
  pub names: store.Table<Text, UserName> = store.Table(),
  pub courses: store.Table<Text, Course, store.InMemory, CourseIndexes> = store.Table(),
  pub slots: store.Table<Text, Slot, store.InMemory, SlotIndexes> = store.Table(),

  // By slot id. A row's owner is its course, so nothing on the outside says who booked it.
  pub bookings: store.Table<Text, Private<Booking>> = store.Table(),

  // By student and id.
  pub messages: store.Table<(Text, Text), Private<Message>> = store.Table(),

  // By course and student.
  pub enrollments: store.Table<(Text, Text), Enrollment, store.InMemory, EnrollmentIndexes> =
    store.Table(),
}

pub State is store.Tables

pub fn State.set_booking(edit self, course_id: Str, slot_id: Str, booking: Booking?) {
  if booking is some(row) {
    @bookings.put(slot_id, Private(course_id, row))
  } else {
    @bookings.remove(slot_id)
  }
}

pub const database = saved_state.Database<State>.new()

// Users sign in with an email address that they've shown is theirs. Their session is in a cookie.
pub const store_options: saved_state.Options = saved_state.Options {
  members: members.Options {
    token_transport: :cookie,
    names: :confirmed_emails,
    top_role: Role.admin.rank(),  // This lets one admin remove another who has left.
  },
}

pub State is saved_state.Stored {
  keeps_members = true
  keeps_jobs = true
  staff_role = Role.admin.rank()

  // This runs after every change, and nothing is saved if a rule is broken. Where there's a
  // `proved require`, it's also proved that no mutation breaks it. rules.stet spells each one out.
  fn rules(before: State, after: State, edit tx: saved_state.Tx) {
    // A new table won't compile until it's listed here, as a reminder to give it a rule.
    State { names: _, courses: _, slots: _, bookings: _, messages: _, enrollments: _ } = after

    names = tx.keeps_rule(
      "only an admin sets someone else's name",
      rules.only_own_name(before, after, tx),
    )
    proved require names

    courses = tx.keeps_rule(
      "only a professor has a course, and only they change it",
      rules.only_own_courses(before, after, tx),
    )
    proved require courses

    enrollments = tx.keeps_rule(
      "a student joins for themselves, and only they or the professor can undo it",
      rules.only_own_enrollments(before, after, tx),
    )
    proved require enrollments

    slots = tx.keeps_rule(
      "only its professor changes a course's slots, and a slot keeps its time",
      rules.only_own_slots(before, after, tx),
    )
    proved require slots

    tx.guard_rule("a professor never has two slots at once", rules.slots_are_apart(before, after))

    closed = tx.keeps_rule(
      "nobody is added to a private visit, or to a student who wants no company",
      booking_rules.closed_slots_stay_closed(before, after),
    )
    proved require closed

    topics = tx.keeps_rule(
      "a shared slot keeps its topic until its last student leaves",
      booking_rules.topics_are_kept(before, after),
    )
    proved require topics

    seats = tx.keeps_rule(
      "a slot never has more students than seats",
      booking_rules.everyone_fits(before, after),
    )
    proved require seats

    students = tx.keeps_rule(
      "a student books and cancels only for themselves, in their own course",
      booking_rules.students_act_for_themselves(before, after, tx),
    )
    proved require students

    settled = tx.keeps_rule(
      "once a slot has started, who is in it can't change",
      booking_rules.started_slots_are_settled(before, after, tx),
    )
    proved require settled

    tx.guard_rule(
      "a student is only moved with their whole group, to their topic on their day",
      booking_rules.moves_are_merges(before, after, tx),
    )
    tx.guard_rule(
      "nobody loses their slot without being told",
      booking_rules.losses_are_told(before, after, tx),
    )
    tx.guard_rule(
      "only its student dismisses a message",
      rules.only_own_messages(before, after, tx),
    )
  }
}
