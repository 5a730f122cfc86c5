// One slot on a professor's sheet.
import ../../src/sheet { Line }
import ./discretion
import ./merge_groups { MoveGroup }
import ./sheet_parts { Person, Subject }
import ./slot_menu { SlotMenu }
import ./slot_parts { SeatDots, clock, hue }

pub view SheetLine(
  course_id: Str,
  line: Line,
  targets: [Line],
  has_waits: Bool,
  current_topics: [Text],
) {
  live is_hidden = discretion.is_on and line.request is some(:private | :alone(_))
  live color = if @is_hidden { 0 } else { hue(current_topics, line.request?.topic()) }

  <li class="line topic-{@color}" class.over={line.phase is :over}>
    <div class="when">
      <strong><time>{clock(line.slot.span)}</time></strong>
      <small class="muted">"{line.slot.span.minutes()} min · {line.slot.place}"</small>
      if line.phase is :under_way { <span class="badge success">"Now"</span> }
    </div>
    <div class="slot" class.vacant={line.request is none}>
      <div class="subject">
        if @is_hidden {
          <h3>"Booked"</h3>
        } else if line.request is some(request) {
          <Subject request={request}/>
          if request is :shared(_) {
            <SeatDots taken={line.attendees.size} seats={line.slot.seats}/>
          }
        } else {
          <span class="muted">"Empty · {line.slot.seats.with_noun("seat", "seats")}"</span>
        }
      </div>
      <MoveGroup course_id={course_id} line={line} targets={targets} has_waits={has_waits}/>
      if line.phase is :upcoming { <SlotMenu course_id={course_id} line={line}/> }
      <div class="attendees">
        for attendee in line.attendees if not @is_hidden { <Person attendee={attendee}/> }
      </div>
    </div>
  </li>
}
