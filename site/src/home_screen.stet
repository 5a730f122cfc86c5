// The first screen lists a person's courses.
import icons { Icon }
import ../../src/account
import ../../src/courses { CourseCard }
import ./layout { Shell }
import ./new_course { NewCourseDialog }

view Home() at "/" in Shell {
  live me = await Server.account.me()
  live taught = await Server.courses.taught()
  var is_creating = false

  <title>"Your courses"</title>
  <header>
    <h1>"Your courses"</h1>
    if @me.may_teach {
      <button class="primary" on.click={@is_creating = true}>
        <Icon name={icons.plus}/>"New course"
      </button>
    }
  </header>
  if @taught.is_empty() { <p class="empty">"You have no courses yet."</p> }
  <div class="courses">
    for course in @taught { <CourseLink course={course} href="/teaching/{course.id}"/> }
  </div>
  if @is_creating { <NewCourseDialog on.close={@is_creating = false}/> }
}

view CourseLink(course: CourseCard, ...a) {
  <a class="card course" ...>
    <h3>{course.title}</h3>
    <p class="muted">{course.professor}</p>
  </a>
}
