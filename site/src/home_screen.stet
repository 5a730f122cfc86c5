// The first screen lists a person's courses, and their visits and waits.
import icons { Icon }
import ../../src/account
import ../../src/board
import ../../src/courses { CourseCard }
import ./join_course { JoinCourseForm }
import ./layout { Shell }
import ./new_course { NewCourseDialog }
import ./visit_list { VisitList, WaitList }

view Home() at "/" in Shell {
  live me = await Server.account.me()
  live taught = await Server.courses.taught()
  live taken = await Server.courses.taken()
  live held = await Server.board.my_visits()
  live waits = await Server.board.my_waits()
  var is_creating = false

  <title>"Your courses"</title>
  <header>
    <h1>"Your courses"</h1>
    if @me.may_teach {
      <button class="primary" on.click={@is_creating = true}>
        <Icon name={icons.plus}/>"New course"
      </button>
    }
  </header>
  if @taught.is_empty() and @taken.is_empty() {
    <p class="muted">
      if @me.may_teach {
        "Create a course, post some slots and topics, and give your students its code."
      } else {
        "Enter your course's code to see its office hours. If you teach, ask this site's admin to make you a professor."
      }
    </p>
  }
  <div class="courses">
    for course in @taught { <CourseLink course={course} href="/teaching/{course.id}"/> }
    for course in @taken { <CourseLink course={course} href="/courses/{course.id}"/> }
    <JoinCourseForm/>
  </div>
  <VisitList held={@held} names_course={true}/>
  <WaitList waits={@waits} names_course={true}/>
  if @is_creating { <NewCourseDialog on.close={@is_creating = false}/> }
}

view CourseLink(course: CourseCard, ...a) {
  <a class="card course" ...>
    <h3>{course.title}</h3>
    <p class="muted">{course.professor}</p>
  </a>
}
