// Students sit beside the professor's screen, so the sheet can hide what they shouldn't read.
import storage

live setting = storage.slot("hides-private-details", false)
pub live is_on = @setting.value

pub view DiscretionSwitch() {
  <label class="end">
    <input type="checkbox" role="switch" checked={@is_on} on.change={@setting.set(checked)}/>
    "Hide private details"
  </label>
}
