// The visits that a student has booked.
import calls
import icons { Icon }
import locale
import widgets/dialog
import ../../src/board { Visit }
import ../../src/visits
import ./slot_parts { clock, short_day }

pub view VisitList(held: [Visit], names_course: Bool = false) {
  if held.is_empty() { return }
  <div class="stack">
    <h2>"Your visits"</h2>
    <ul class="visits">
      for visit in held key visit.slot.id {
        overlaps_another = held.any(
          other => other.slot.id != visit.slot.id and other.slot.span.overlaps(visit.slot.span)
        )
        <VisitCard visit={visit} names_course={names_course} overlaps_another={overlaps_another}/>
      }
    </ul>
  </div>
}

fn company(visit: Visit) -> Text {
  if visit.request is not :shared(_) { return "Just you and {visit.course.professor}" }
  if visit.companions.is_empty() {
    "Nobody else has joined yet"
  } else {
    "With {locale.list(visit.companions)}"
  }
}

view VisitCard(visit: Visit, names_course: Bool, overlaps_another: Bool) {
  live decision = calls.deciding_on(visit.request)
  live when: Text = "{short_day(visit.slot.span.day)} at {clock(visit.slot.span)}"

  <li class="visit">
    <div>
      <p class="when">{@when}</p>
      <h3>{visit.request.topic() else "Private visit"}</h3>
      if visit.course.is_paused { <span class="badge warning">"On hold"</span> }
      if overlaps_another { <span class="badge danger">"Overlaps another visit"</span> }
      if names_course {
        <p><Icon name={icons.book_open}/>{visit.course.title}</p>
      }
      <p><Icon name={icons.map_pin}/>{visit.slot.place}</p>
      <p>
        <Icon name={if visit.request is :shared(_) { icons.users } else { icons.lock }}/>
        {company(visit)}
      </p>
      if not visit.note.is_blank() { <p><Icon name={icons.message_square}/>{visit.note}</p> }
    </div>
    if visit.has_started {
      if not visit.course.is_paused { <span class="badge success">"Now"</span> }
    } else {
      <button
        class="small"
        aria-label="Cancel {@when}"
        on.click={
          if await dialog.confirm(
            "Cancel your visit on {@when}?",
            accept: "Cancel my visit",
            decline: "Keep it",
            is_destructive: true,
          ) {
            await Server.visits.cancel(visit.course.id, visit.slot.id, @decision.seen)
          }
        }
      >
        "Cancel"
      </button>
    }
  </li>
}
