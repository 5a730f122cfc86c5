// The menu on each upcoming slot of a professor's sheet.
import icons { Icon }
import widgets/menus { Menu, MenuItem }
import ../../src/sheet { Line }
import ./cancel_slots { CancelSlotsDialog }
import ./slot_parts { clock }

pub view SlotMenu(course_id: Str, line: Line) {
  live time = clock(line.slot.span)
  var is_canceling = false

  <Menu class="ghost icon small" aria-label="Options for {@time}">
    view label() { <Icon name={icons.ellipsis}/> }
    <MenuItem on.click={@is_canceling = true}>"Cancel this slot"</MenuItem>
  </Menu>
  if @is_canceling {
    <CancelSlotsDialog
      course_id={course_id}
      title="Cancel the {@time} slot?"
      lines={[line]}
      on.close={@is_canceling = false}
    />
  }
}
