// A professor's day, as a list of topics and names.
import icons { Icon }
import time { Date }
import widgets/tabs
import ../../src/posting
import ../../src/sheet { Line, Sheet }
import ../../src/topics
import ./cancel_slots { CancelSlotsDialog }
import ./discretion { DiscretionSwitch }
import ./post_hours { PostHoursDialog }
import ./sheet_line { SheetLine }
import ./sheet_waits { SheetWaits }
import ./slot_parts { long_day, short_day }
import ./teaching_layout { Teaching }

view SheetScreen(id: Text, edit day: Date? = none) at "/teaching/{id}" in Teaching {
  live shown = await Server.sheet.for_day(id, @day)
  live current_topics = await Server.topics.list(id)
  live suggestion = await Server.posting.suggestion(id)
  var is_posting = false

  if @current_topics.is_empty() {
    <p class="alert warning">
      <span>
        "Students have nothing to pick from yet. "
        <a href="/teaching/{id}/topics">"Add some topics"</a> "."
      </span>
    </p>
  }
  <div class="days">
    <button
      class="ghost icon"
      aria-label="Earlier day"
      disabled={@shown.earlier is none}
      on.click={@day = @shown.earlier}
    >
      <Icon name={icons.chevron_left}/>
    </button>
    <tabs.Tabs
      id="days"
      class="day-tabs"
      aria-label="Days"
      items={@shown.days}
      selected={@shown.day}
      on.select={@day = value}
    >
      view label(date) {
        if date == @shown.today { "Today" } else { {short_day(date)} }
      }
    </tabs.Tabs>
    <button class="primary" on.click={@is_posting = true}>
      <Icon name={icons.plus}/>"Post hours"
    </button>
  </div>
  <tabs.Panel id="days" class="stack">
    <Day course_id={id} shown={@shown} current_topics={@current_topics} key={@shown.day}/>
  </tabs.Panel>
  if @is_posting {
    <PostHoursDialog
      course_id={id}
      suggestion={@suggestion}
      on.posted={(@day, @is_posting) = (value, false)}
      on.close={@is_posting = false}
    />
  }
}

view Day(course_id: Str, shown: Sheet, current_topics: [Text]) {
  live upcoming = shown.lines.filter(line => line.phase is :upcoming)
  var is_canceling = false

  <div class="row">
    <h2>{long_day(shown.day)}</h2>
    if not shown.lines.is_empty() { <DiscretionSwitch/> }
    if not @upcoming.is_empty() {
      <button class="ghost small" on.click={@is_canceling = true}>
        <Icon name={icons.calendar_x}/>"Cancel the rest of the day"
      </button>
    }
  </div>
  if @is_canceling {
    <CancelSlotsDialog
      course_id={course_id}
      title="Cancel the rest of {long_day(shown.day)}?"
      lines={@upcoming}
      on.close={@is_canceling = false}
    />
  }
  if shown.lines.is_empty() {
    <p class="empty">
      "There are no slots on this day. Post some hours for your students to book."
    </p>
  } else {
    <div class="day">
      <ol class="lines">
        for line in shown.lines key line.slot.id {
          <SheetLine
            course_id={course_id}
            line={line}
            targets={merge_targets(shown, line)}
            has_waits={not shown.waits.is_empty()}
            current_topics={current_topics}
          />
        }
      </ol>
      <Totals lines={shown.lines}/>
    </div>
    <SheetWaits waits={shown.waits} current_topics={current_topics}/>
  }
}

fn merge_targets(shown: Sheet, from: Line) -> List<Line> {
  ids = shown.merges.filter(merge => merge.from_id == from.slot.id).map(merge => merge.into_id)
  shown.lines.filter(line => ids.has(line.slot.id))
}

view Totals(lines: [Line]) {
  live seats_taken = lines.sum(line => line.attendees.size)
  live students = Set.of(lines.flat_map(line => line.attendees.map(it => it.id))).size
  live booked = lines.count(line => line.request is not none)

  <dl class="stats">
    // The number of students would tell whether a hidden name is one of those that show.
    if discretion.is_on {
      <div><dt>"Visits"</dt><dd>"{@seats_taken}"</dd></div>
    } else {
      <div><dt>"Students"</dt><dd>"{@students}"</dd></div>
    }
    <div><dt>"Slots booked"</dt><dd>"{@booked} of {lines.size}"</dd></div>
    <div>
      <dt>"Saved by sharing"</dt><dd>{(@seats_taken - @booked).with_noun("slot", "slots")}</dd>
    </div>
  </dl>
}
