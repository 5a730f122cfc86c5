// One slot on a professor's sheet.
import avatar { Avatar }
import icons { Icon }
import ../../src/sheet { Attendee, Line }
import ./discretion
import ./merge_groups { MoveGroup }
import ./slot_menu { SlotMenu }
import ./slot_parts { SeatDots, clock, hue }

pub view SheetLine(
  course_id: Str,
  line: Line,
  targets: [Line],
  has_waits: Bool,
  current_topics: [Text],
) {
  live is_hidden = discretion.is_on and line.request is some(:private | :alone(_))
  live color = if @is_hidden { 0 } else { hue(current_topics, line.request?.topic()) }

  <li class="line topic-{@color}" class.over={line.phase is :over}>
    <div class="when">
      <strong><time>{clock(line.slot.span)}</time></strong>
      <small class="muted">"{line.slot.span.minutes()} min · {line.slot.place}"</small>
      if line.phase is :under_way { <span class="badge success">"Now"</span> }
    </div>
    <div class="slot" class.vacant={line.request is none}>
      <div class="subject">
        if @is_hidden { <h3>"Booked"</h3> } else { <Subject line={line}/> }
      </div>
      <MoveGroup course_id={course_id} line={line} targets={targets} has_waits={has_waits}/>
      if line.phase is :upcoming { <SlotMenu course_id={course_id} line={line}/> }
      <div class="attendees">
        for attendee in line.attendees if not @is_hidden { <Person attendee={attendee}/> }
      </div>
    </div>
  </li>
}

pub view Person(attendee: Attendee) {
  <div class="attendee">
    <Avatar class="initials" name={attendee.name}/>
    <span>
      <span class="name">{attendee.name}</span>
      if not discretion.is_on and not attendee.note.is_blank() {
        <span class="note">{attendee.note}</span>
      }
    </span>
  </div>
}

view Subject(line: Line) {
  match line.request {
    none => <span class="muted">"Empty · {line.slot.seats.with_noun("seat", "seats")}"</span>
    some(:shared(topic)) => {
      <h3>{topic}</h3>
      <SeatDots taken={line.attendees.size} seats={line.slot.seats}/>
    }
    some(:alone(topic)) => {
      <h3>{topic}</h3>
      <span class="badge"><Icon name={icons.user}/>"No company"</span>
    }
    some(:private) => {
      <h3>"Private visit"</h3>
      <span class="badge"><Icon name={icons.lock}/>"Only you see this"</span>
    }
  }
}
