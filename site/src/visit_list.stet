// The visits that a student has booked, and the ones that they're waiting for.
import calls
import icons { Icon }
import locale
import widgets/dialog
import ../../src/board { Visit, Waiting }
import ../../src/visits
import ../../src/waiting
import ./edit_visit { EditVisitDialog }
import ./slot_parts { clock, short_day, title_of }

pub view VisitList(held: [Visit], names_course: Bool = false) {
  var chosen: Visit? = none

  if not held.is_empty() {
    <div class="stack">
      <h2>"Your visits"</h2>
      <ul class="visits">
        for visit in held key visit.slot.id {
          overlaps_another = held.any(
            other => other.slot.id != visit.slot.id and other.slot.span.overlaps(visit.slot.span)
          )
          <VisitCard
            visit={visit}
            names_course={names_course}
            overlaps_another={overlaps_another}
            on.choose={@chosen = visit}
          />
        }
      </ul>
    </div>
  }
  if @chosen is some(chosen) {
    // If the visit has gone, the dialog stays, so that the server can say why.
    current: read Visit? = held.first_where(visit => {
      visit.slot.id == chosen.slot.id and visit.request.is_same_question(chosen.request)
    })

    <EditVisitDialog visit={current else chosen} on.close={@chosen = none}/>
  }
}

fn company(visit: Visit) -> Text {
  if visit.request is not :shared(_) { return "Just you and {visit.course.professor}" }
  if visit.companions.is_empty() {
    "Nobody else has joined yet"
  } else {
    "With {locale.list(visit.companions)}"
  }
}

view VisitCard(visit: Visit, names_course: Bool, overlaps_another: Bool, on.choose) {
  live decision = calls.deciding_on(visit.request)
  live when: Text = "{short_day(visit.slot.span.day)} at {clock(visit.slot.span)}"

  <li class="visit">
    <div>
      <p class="when">{@when}</p>
      <h3>{title_of(visit.request)}</h3>
      if visit.course.is_paused { <span class="badge warning">"On hold"</span> }
      if overlaps_another { <span class="badge danger">"Overlaps another visit"</span> }
      if names_course {
        <p><Icon name={icons.book_open}/>{visit.course.title}</p>
      }
      <p><Icon name={icons.map_pin}/>{visit.slot.place}</p>
      <p>
        <Icon name={if visit.request is :shared(_) { icons.users } else { icons.lock }}/>
        {company(visit)}
      </p>
      if not visit.note.is_blank() { <p><Icon name={icons.message_square}/>{visit.note}</p> }
    </div>
    if visit.has_started {
      if not visit.course.is_paused { <span class="badge success">"Now"</span> }
    } else {
      <footer>
        <button class="small" aria-label="Edit {@when}" on.click={on.choose()}>"Edit"</button>
        <button
          class="small"
          aria-label="Cancel {@when}"
          on.click={
            if await dialog.confirm(
              "Cancel your visit on {@when}?",
              accept: "Cancel my visit",
              decline: "Keep it",
              is_destructive: true,
            ) {
              await Server.visits.cancel(visit.course.id, visit.slot.id, @decision.seen)
            }
          }
        >
          "Cancel"
        </button>
      </footer>
    }
  </li>
}

pub view WaitList(waits: [Waiting], names_course: Bool = false) {
  if waits.is_empty() { return }
  <div class="stack">
    <h2>"You're waiting for"</h2>
    <ul class="visits">
      for wait in waits key "{wait.course.id} {wait.request.topic() else ""}" {
        <WaitCard wait={wait} names_course={names_course}/>
      }
    </ul>
  </div>
}

view WaitCard(wait: Waiting, names_course: Bool) {
  live subject = title_of(wait.request)

  <li class="wait">
    <div>
      <p class="when">{short_day(wait.day)}</p>
      <h3>{@subject}</h3>
      if names_course {
        <p><Icon name={icons.book_open}/>{wait.course.title}</p>
      }
      if wait.request is :shared(_) {
        <p><Icon name={icons.users}/>"Company is welcome"</p>
      } else {
        <p><Icon name={icons.lock}/>"Just you and {wait.course.professor}"</p>
      }
      if not wait.note.is_blank() { <p><Icon name={icons.message_square}/>{wait.note}</p> }
    </div>
    <button
      class="small"
      aria-label="Stop waiting for {@subject}"
      on.click={
        if await dialog.confirm(
          "Stop waiting for {short_day(wait.day)}?",
          detail: "If you wait again, you'll be last in line.",
          accept: "Give up my place",
          decline: "Keep waiting",
          is_destructive: true,
        ) {
          await Server.waiting.stop(wait.course.id, wait.day, wait.request)
        }
      }
    >
      "Stop waiting"
    </button>
  </li>
}
