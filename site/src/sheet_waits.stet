// The day's waiting list on a professor's sheet.
import ../../src/sheet { Waiter }
import ./discretion
import ./sheet_parts { Person, Subject }
import ./slot_parts { hue }

pub view SheetWaits(waits: [Waiter], current_topics: [Text]) {
  live others = waits.count(wait => wait.request is not :shared(_))

  if waits.is_empty() { return }
  <section class="stack waiting-list">
    <h2>"Waiting list"</h2>
    <div class="row demand">
      for topic in current_topics {
        count = waits.count(wait => wait.request is :shared(_) and wait.request.is_about(topic))
        if count > 0 {
          <span class="tally topic-{hue(current_topics, topic)}">"{count} for {topic}"</span>
        }
      }
      if @others > 0 {
        <span class="tally topic-0">{@others.with_noun("other", "others")}</span>
      }
    </div>
    <ol>
      for position, wait in waits key position {
        <WaitLine wait={wait} current_topics={current_topics}/>
      }
    </ol>
  </section>
}

view WaitLine(wait: Waiter, current_topics: [Text]) {
  live is_hidden = discretion.is_on and wait.request is not :shared(_)
  live color = if @is_hidden { 0 } else { hue(current_topics, wait.request.topic()) }

  <li class="topic-{@color}">
    <div class="waiter">
      if @is_hidden {
        <h3>"Waiting"</h3>
      } else {
        <div class="subject"><Subject request={wait.request}/></div>
        <Person attendee={wait.student}/>
      }
    </div>
  </li>
}
