// The times that a student is offered for their question, and the days that they can wait for.
import icons { Icon }
import time { Date }
import ../../share/offers { Opening, first_in_reach, offers_for }
import ../../share/requests { Request }
import ../../src/board { Board }
import ./book_dialog { BookDialog }
import ./slot_parts { SeatDots, clock, hue, long_day, short_day }
import ./wait_dialog { WaitDialog }

const days_at_first = 3

pub view OfferList(shown: Board, request: Request, on.done) {
  live offered = offers_for(shown.openings, request)
  live held = shown.visits.map(visit => visit.request)
  live awaited = shown.waits.map(wait => wait.request)
  live refusal = request.limit_reached(@held, @awaited)
  var chosen: Opening? = none
  var chosen_day: Date? = none
  var note = ""  // This outlasts the dialog, in case the student has to pick another time.

  if shown.course.is_paused {
    <p class="empty">"You can pick a time once office hours resume."</p>
  } else if @refusal is some(reason) {
    <p class="empty">{reason}</p>
  } else {
    if @offered.is_empty() {
      <p class="empty">"There's no free time for this right now. New slots will show up here."</p>
    }
    <div class="stack topic-{hue(shown.topics, request.topic())}">
      <Groups
        offered={@offered.filter(offer => offer.group is not none)}
        on.choose={@chosen = value}
      />
      <EmptySlots
        offered={@offered.filter(offer => offer.group is none)}
        request={request}
        on.choose={@chosen = value}
      />
      <FullDays shown={shown} request={request} on.choose={@chosen_day = value}/>
    </div>
  }
  if @chosen is some(chosen) {
    // If the offer has gone, the dialog stays, so that the server can say why.
    offer = @offered.first_where(current => current.slot.id == chosen.slot.id) else chosen
    <BookDialog
      course={shown.course}
      offer={offer}
      request={request}
      note={edit @note}
      on.booked={on.done()}
      on.close={@chosen = none}
    />
  }
  if @chosen_day is some(day) {
    <WaitDialog
      course={shown.course}
      day={day}
      request={request}
      note={edit @note}
      on.joined={on.done()}
      on.close={@chosen_day = none}
    />
  }
}

view Groups(offered: [Opening], on.choose: Opening) {
  if not offered.is_empty() { <h3>"Already on this topic"</h3> }
  for offer in offered key offer.slot.id {
    when: Text = "{short_day(offer.slot.span.day)} at {clock(offer.slot.span)}"
    <div class="group">
      <div>
        <strong>{when}</strong>
        <small class="muted">"{offer.slot.span.minutes()} min · {offer.slot.place}"</small>
      </div>
      <SeatDots taken={offer.group?.size else 0} seats={offer.slot.seats}/>
      <button class="primary" aria-label="Join {when}" on.click={on.choose(offer)}>"Join"</button>
    </div>
  }
}

table promise_for(request: Request) -> Str {
  :shared(_) => "Start a group. Classmates with the same question can join you."
  :alone(_)  => "The slot will be yours alone, and classmates won't see it."
  :private   => "Classmates will never see who booked it, or why."
}

view EmptySlots(offered: [Opening], request: Request, on.choose: Opening) {
  live days = by_day(offered)
  var shows_all = false

  if offered.is_empty() { return }
  <hgroup><h3>"Empty slots"</h3><p>{promise_for(request)}</p></hgroup>
  for position, day in @days.keys() if @shows_all or position < days_at_first key day {
    <div class="day">
      <h4>{long_day(day)}</h4>
      for offer in @days.get(day) else [] key offer.slot.id {
        <button
          aria-label="Book {short_day(day)} at {clock(offer.slot.span)}"
          on.click={on.choose(offer)}
        >
          {clock(offer.slot.span)}
        </button>
      }
    </div>
  }
  if @days.size > days_at_first and not @shows_all {
    <button class="ghost" on.click={@shows_all = true}>
      <Icon name={icons.chevron_down}/>"Show later days"
    </button>
  }
}

view FullDays(shown: Board, request: Request, on.choose: Date) {
  live days =
    shown.days_in_reach.filter(day => first_in_reach(shown.openings, request, day) is none)

  if shown.waits.first_where(wait => wait.request.is_same_question(request)) is some(wait) {
    <p class="muted">
      "You're on the waiting list for {long_day(wait.day)}. Booking a time for this ends that wait."
    </p>
  } else if not @days.is_empty() {
    <hgroup>
      <h3>"Wait for a seat"</h3>
      <p>"If one comes free at least an hour ahead, the first in line is booked and emailed."</p>
    </hgroup>
    <div class="row full-days">
      for day in @days key day {
        <button on.click={on.choose(day)}>
          <Icon name={icons.hourglass}/>"Wait for {short_day(day)}"
        </button>
      }
    </div>
  }
}

fn by_day(offered: [Opening]) -> Map<Date, List<Opening>> {
  var days = Map<Date, List<Opening>>()
  for offer in offered { days.get_or_insert(offer.slot.span.day, []).push(offer) }
  days
}
