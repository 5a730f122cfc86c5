// The form that creates a course.
import locale
import router
import text_search
import widgets/combobox { Option, SearchableSelect }
import widgets/dialog { Dialog }
import ../../src/courses
import ./layout { Field }

fn zone_option(zone: Str) -> Option { Option { value: zone, label: zone.replace("_", " ") } }

fn matching_zones(names: [Text], search: Str) -> List<Option> {
  names.map(name => zone_option(name)).filter(option => text_search.contains(option.label, search))
}

pub view NewCourseDialog(on.close) {
  live zones = Server.courses.zones()
  var search = ""
  live options = @zones.map(names => matching_zones(names, @search))
  var own_zone = zone_option(locale.zone_name() else "UTC")

  <Dialog aria-label="Create a course" on.close={on.close()}>
    <h2>"Create a course"</h2>
    // allow(unchecked-edit): This adds a course, and only suggests the device's time zone.
    <form
      on.submit={
        id = await Server.courses.create(form)
        router.push("/teaching/{id}")
      }
    >
      <Field label="Title" name="title" placeholder="MATH 221: Linear Algebra" required autofocus/>
      <div>
        <label>
          "Your office's time zone"
          <SearchableSelect
            name="zone"
            options={@options}
            initial={@own_zone}
            on.search={@search = value}
          />
        </label>
      </div>
      <footer>
        <button type="button" on.click={on.close()}>"Cancel"</button>
        <button class="primary">"Create"</button>
      </footer>
    </form>
  </Dialog>
}
