// Asks before a professor cancels one slot, or the rest of a day.
import calls
import locale
import widgets/dialog { Dialog }
import ../../src/sheet { Line }
import ../../src/slot_changes
import ./discretion

pub view CancelSlotsDialog(course_id: Str, title: Str, lines: List<Line>, on.close) {
  live decision = calls.deciding_on(lines)
  live names = Map.of(lines.flat_map(line => line.attendees), it => (it.id, it.name)).values()

  <Dialog aria-label={title} on.close={on.close()}>
    <h2>{title}</h2>
    <form
      on.submit={
        await Server.slot_changes.cancel(course_id, @decision.seen)
        await on.close()
      }
    >
      <p>
        if @names.is_empty() {
          "Nobody has booked."
        } else if discretion.is_on {
          "Whoever has booked will be told to book another time."
        } else {
          "{locale.list(@names)} will be told to book another time."
        }
      </p>
      <footer>
        <button type="button" on.click={on.close()}>"Back"</button>
        <button class="danger">"Cancel {lines.size.with_noun("slot", "slots")}"</button>
      </footer>
    </form>
  </Dialog>
}
