// A student changes their visit's note, or their mind about company.
part visit_edit_claims

import calls { Edit }
import server/backend { Tx, User }
import ../share/offers { paused_reason }
import ../share/requests { Note, Request, Topic, is_same_topic }
import ./access
import ./board { Board }
import ./booking { Guest, Seat }
import ./booking_rules { guests_in, has_room_to_grow, is_lone_edit, keeps_topic, stays_closed }
import ./from_list
import ./serving
import ./state { State }
import ./visits { not_booked }

pub data Details { note: Note, welcomes_company: Bool }

// `topic` is what the visit was for, or none if it was private, so that an old form can't edit a
// later visit in the same slot.
export mutation save(
  user: User,
  edit db: State,
  edit tx: Tx,
  course_id: Text,
  slot_id: Text,
  topic: Topic?,
  change: Edit<Details>,
) -> Details {
  claim if board.for_course(user, old db, old tx.now, course_id) returns screen {
    succeeds
      == (not (old db).is_paused(course_id)
        and (old db).is_upcoming(course_id, slot_id, old tx.now)
        and (old db).booking_in(slot_id)?.seen_by(user.id) is some(:own(held))
        and held.request.is_about_spec(topic)
        and change.over(details_of(held)) returns typed
        and may_choose(screen, slot_id, held, typed.welcomes_company))
  } else {
    fails
  }

  claim if fails { identical(db, old db) }

  // The note and the choice of company are saved as they were typed, and the question stays.
  claim if succeeds {
    (old db).booking_in(slot_id)?.seen_by(user.id) is some(:own(held))
      and change.over(details_of(held)) returns typed
      and result == typed
  }

  claim if succeeds {
    db.booking_in(slot_id) is some(saved)
      and (saved.request is :shared(_)) == result.welcomes_company
      and saved.request.is_about_spec(topic)
  }

  // Everyone keeps their position, no other note changes, and any newcomer is from the list.
  claim if succeeds {
    stayers = (old db).guests_in(slot_id).map(guest => if guest.student_id == user.id {
      Guest { ..guest, note: result.note }
    } else {
      guest
    })

    from_list.rest_had_asked_in(old db, db, slot_id, stayers, old tx.now)
  }

  claim if succeeds {
    every id: Text {
      id == slot_id or serving.is_same_or_filled(old db, db, course_id, id, old tx.now)
    }
  }

  claim identical(db.slots, old db.slots)

  // A new note alone seats nobody and tells nobody. Room that's made goes to the list.
  claim if succeeds {
    if db.booking_in(slot_id)?.request == (old db).booking_in(slot_id)?.request {
      db.bookings.differs_only_at(old db.bookings, slot_id)
        and identical(db.messages, old db.messages)
    } else {
      serving.leaves_none_suited(db, course_id, old tx.now)
    }
  }

  // The proofs of `State.rules` see only an export's claims, so these say it in the rules' terms.
  claim db.has_no_new_waits(old db)
  claim if succeeds {
    is_sound_edit(old db, db, course_id, slot_id, user.id, old tx.now)
  }

  claim if succeeds {
    every id: Text {
      id == slot_id
        or (serving.stays_sound(old db, db, course_id, id, old tx.now)
          and serving.keeps_others_in(old db, db, id, user.id, old tx.now))
    }
  }

  student = access.as_student(db, user, course_id)
  if db.is_paused(course_id) { fail calls.invalid(paused_reason) }
  _ = db.upcoming_slot(course_id, slot_id, tx.now)
  booking = student.booking_to_change(db, tx, slot_id) else fail not_booked()
  :own(seat) = booking.seen_by(user.id) else fail not_booked()
  if not seat.request.is_about(topic) { fail not_booked() }

  details = change.over(details_of(seat))
  shown = board.for_course(user, db, tx.now, course_id)
  request = choose_company(shown, slot_id, seat, details.welcomes_company)
  db.set_booking(course_id, slot_id, booking.edited_by(user.id, request, details.note))
  if request != booking.request { serving.serve(edit db, edit tx, course_id, student.course) }
  prove every id: Text {
    id == slot_id or serving.is_same_or_filled(old db, db, course_id, id, tx.now)
  }

  prove every id: Text {
    id == slot_id or serving.has_left_at_most(old db, db, id, user.id, tx.now)
  }

  prove every id: Text {
    id == slot_id or serving.keeps_others_in(old db, db, id, user.id, tx.now)
  } by {
    if id != slot_id {
      serving.leaving_keeps_others(old db, db, id, user.id, tx.now)
    }
  }

  details
}

fn details_of(seat: Seat) -> Details {
  Details { note: seat.note, welcomes_company: seat.request is :shared(_) }
}

// This is given only what the student can see, so that a refusal tells them nothing more.
fn choose_company(shown: Board, slot_id: Str, seat: Seat, is_welcome: Bool) -> Request {
  claim succeeds == may_choose(shown, slot_id, seat, is_welcome)
  claim if succeeds {
    match (seat.request, is_welcome) {
      (:shared(topic), false) => result == :alone(topic)
      (:alone(topic), true) => result is :shared(_) and result.is_about_spec(topic)
      else => result == seat.request
    }
  }

  match (seat.request, is_welcome) {
    (:private, true) => fail calls.invalid("A private visit can't have company.")
    (:alone(topic), true) => {
      check_only_one_on(shown, slot_id, topic)
      :shared(public_spelling(shown, topic))
    }
    (:shared(topic), false) if seat.companion_ids.is_empty() => :alone(topic)
    (:shared(_), false) => fail calls.invalid(
      "You share this slot, so you can't turn company off. To meet alone, cancel and book another time."
    )
    else => seat.request
  }
}

// An earlier release, or a clock that's set back, can leave a student with two on one topic.
fn check_only_one_on(shown: Board, slot_id: Str, topic: Topic) {
  others = shown.visits.filter(visit => visit.slot.id != slot_id).map(visit => visit.request)
    + shown.waits.map(wait => wait.request)
  if others.any(other => other.is_about(topic)) {
    fail calls.invalid("You have another visit or a wait for this topic. Give that up first.")
  }
}

// A topic that's removed and added again keeps the spelling of its groups, but not that of a closed
// visit. So one that opens takes the spelling that classmates now see.
fn public_spelling(shown: Board, topic: Topic) -> Topic {
  spellings =
    shown.topics + shown.openings.filter_map(opening => Topic.of(try opening.group?.topic))
  spellings.first_where(words => is_same_topic(words, topic)) else topic
}
