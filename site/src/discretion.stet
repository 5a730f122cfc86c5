// Students sit beside the professor's screen, so the sheet can hide what they shouldn't read.
import storage

// `:unsent` is the one area that's the account's own and outlasts a sign-out.
live setting = storage.slot("discretion", false, area: :unsent)

// This is where an earlier release kept it.
live earlier_setting = storage.slot("hides-private-details", false)

pub live is_on = @setting.found else @earlier_setting.value

pub view DiscretionSwitch() {
  <label class="end">
    <input type="checkbox" role="switch" checked={@is_on} on.change={@setting.set(checked)}/>
    "Hide private details"
  </label>
}
