// The terms that claims use for what an edit does. None of this is ever run.
part of visit_edits

// The claims on `board.for_course` say what `screen` holds.
spec fn may_choose(screen: Board, slot_id: Str, seat: Seat, is_welcome: Bool) -> Bool {
  match (seat.request, is_welcome) {
    (:private, true) => false
    (:alone(topic), true) => (every visit in screen.visits {
      visit.slot.id == slot_id or not visit.request.is_about_spec(topic)
    }) and every wait in screen.waits { not wait.request.is_about_spec(topic) }
    (:shared(_), false) => seat.companion_ids.is_empty()
    else => true
  }
}

// The student may edit in this course. Either the slot is a group that keeps its topic and everyone
// else, or they had it to themselves and anyone behind them is from the list.
spec fn is_sound_edit(
  before: State,
  after: State,
  course_id: Str,
  slot_id: Text,
  student_id: Str,
  time: Moment,
) -> Bool {
  slot = before.slots.row(slot_id) else return false
  (was, now) = (before.bookings.row(slot_id), after.bookings.row(slot_id))
  before.is_enrolled(student_id, course_id)
    and not before.is_paused(course_id)
    and before.is_upcoming(course_id, slot_id, time)
    and now?.owner == course_id
    and has_room_to_grow(after, slot_id, was, now)
    and if before.guests_in(slot_id).size == 1 {
      (if is_lone_edit(student_id, was, now) returns is_lone { is_lone })
        and (if from_list.rest_had_asked(
          guests_in(now)[..1],
          before,
          time,
          slot,
          now,
        ) returns is_filled {
          is_filled
        })
    } else {
      stays_closed(was, now)
        and keeps_topic(was, now)
        and serving.keeps_others_in(before, after, slot_id, student_id, time)
    }
}
