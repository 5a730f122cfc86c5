// The menu on each upcoming slot of a professor's sheet.
import editing { Draft }
import icons { Icon }
import widgets/dialog { Dialog }
import widgets/menus { Menu, MenuItem }
import ../../share/timetable { SlotCard }
import ../../src/sheet { Line }
import ../../src/slot_changes { Setup }
import ./cancel_slots { CancelSlotsDialog }
import ./layout { Field }
import ./slot_parts { clock }

pub view SlotMenu(course_id: Str, line: Line) {
  live time = clock(line.slot.span)
  var is_editing = false
  var is_canceling = false

  <Menu class="ghost icon small" aria-label="Options for {@time}">
    view label() { <Icon name={icons.ellipsis}/> }
    <MenuItem on.click={@is_editing = true}>"Change seats or place"</MenuItem>
    <MenuItem on.click={@is_canceling = true}>"Cancel this slot"</MenuItem>
  </Menu>
  if @is_editing {
    <SetupDialog course_id={course_id} slot={line.slot} on.close={@is_editing = false}/>
  }
  if @is_canceling {
    <CancelSlotsDialog
      course_id={course_id}
      title="Cancel the {@time} slot?"
      lines={[line]}
      on.close={@is_canceling = false}
    />
  }
}

view SetupDialog(course_id: Str, slot: SlotCard, on.close) {
  var draft = Draft.of(Setup { place: slot.place, seats: slot.seats })

  <Dialog aria-label="Change a slot" on.close={on.close()}>
    <h2>"Change the {clock(slot.span)} slot"</h2>
    <form
      edits={edit @draft}
      key={slot.id}
      on.submit={
        await Server.slot_changes.rearrange(course_id, slot.id, form)
        await on.close()
      }
    >
      <Field label="Seats" type="number" value={edit @draft.seats} required/>
      <Field label="Place" value={edit @draft.place} required/>
      <label>
        <input type="checkbox" name="moves_later_slots"/>"Use this place for the rest of the day"
      </label>
      <footer>
        <button type="button" on.click={on.close()}>"Back"</button>
        <button class="primary">"Save"</button>
      </footer>
    </form>
  </Dialog>
}
