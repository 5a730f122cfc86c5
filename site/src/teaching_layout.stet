// Goes around a professor's screens for one course.
import icons { Icon }
import router
import ../../src/courses
import ./layout { Shell }
import ./slot_parts { zone_label }

pub view Teaching(id: Text, children: view()) at "/teaching/{id}" in Shell {
  live course = await Server.courses.one_taught(id)
  live section = Text(router.segments().get(2) else "")

  <title>{@course.title}</title>
  <header>
    <hgroup>
      <h1>{@course.title}</h1><p>"{@course.professor} · {zone_label(@course.zone)}"</p>
    </hgroup>
  </header>
  <nav class="sections" aria-label="Course">
    <a href="/teaching/{id}" aria-current={if @section == "" { "page" }}>
      <Icon name={icons.calendar_clock}/>"Sheet"
    </a>
    <a href="/teaching/{id}/topics" aria-current={if @section == "topics" { "page" }}>
      <Icon name={icons.list}/>"Topics"
    </a>
    <a href="/teaching/{id}/students" aria-current={if @section == "students" { "page" }}>
      <Icon name={icons.users}/>"Students"
    </a>
    <a href="/teaching/{id}/settings" aria-current={if @section == "settings" { "page" }}>
      <Icon name={icons.settings}/>"Settings"
    </a>
  </nav>
  children()
}
