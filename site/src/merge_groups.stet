// The button and the dialog that move one group into another.
import calls
import icons { Icon }
import locale
import widgets/dialog { Dialog }
import widgets/toasts
import ../../src/merging { Pair }
import ../../src/sheet { Line }
import ./slot_parts { clock }

fn names(line: Line) -> Text { locale.list(line.attendees.map(attendee => attendee.name)) }

// `targets` are the groups that this line's could join.
pub view MoveGroup(course_id: Str, line: Line, targets: [Line], has_waits: Bool) {
  live title: Text = "Move the {clock(line.slot.span)} group"
  var is_open = false

  if not targets.is_empty() {
    <button class="small move" aria-label={@title} on.click={@is_open = true}>
      <Icon name={icons.merge}/>"Move"
    </button>
  }
  if @is_open {
    <Dialog aria-label="Move a group" on.close={@is_open = false}>
      <h2>{@title}</h2>
      <div class="stack">
        if targets.is_empty() {
          <p>
            "There's no longer a group that this one can move into. The bookings may have changed. "
            "A move to an earlier time needs an hour's notice."
          </p>
        } else {
          <p>
            "{names(line)} will be told, and "
            <time>{clock(line.slot.span)}</time>
            " will be free to book."
          </p>
          if has_waits {
            <p>"If it's at least an hour away, the waiting list has it first."</p>
          }
        }
        for into in targets key into.slot.id {
          <Target
            course_id={course_id}
            pair={Pair { from: line, into }}
            on.moved={@is_open = false}
          />
        }
        <div class="row"><button class="end" on.click={@is_open = false}>"Back"</button></div>
      </div>
    </Dialog>
  }
}

view Target(course_id: Str, pair: Pair, on.moved) {
  live decision = calls.deciding_on(pair)
  live time = clock(pair.into.slot.span)
  live size = pair.from.attendees.size + pair.into.attendees.size

  <form
    class="target"
    on.submit={
      done: Text = "Moved {names(pair.from)} to {@time}."
      await Server.merging.merge(course_id, @decision.seen)
      toasts.show(done, kind: :success)
      await on.moved()
    }
  >
    <div>
      <strong>"With {names(pair.into)}"</strong>
      <small class="muted">"That fills {@size} of {pair.into.slot.seats} seats."</small>
    </div>
    <button class="primary">"Move to {@time}"</button>
  </form>
}
