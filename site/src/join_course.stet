// The two ways into a course: typing its code, and following its link.
import router
import ../../src/roster
import ./layout { Shell }

action join(code: Text) {
  skip if running

  id = await Server.roster.join(code)
  router.push("/courses/{id}")
}

pub view JoinCourseForm() {
  <form class="card" on.submit={join(form)}>
    <div>
      <label>
        "Course code"
        <input name="code" placeholder="From your professor" autocomplete="off" required/>
      </label>
    </div>
    <button>"Join a course"</button>
  </form>
}

view Invitation(code: Text) at "/join/{code}" in Shell {
  live course = await Server.roster.invitation(code)

  <title>"Join {@course.title}"</title>
  <div class="card stack sign-in">
    <hgroup><h1>{@course.title}</h1><p>"Office hours with {@course.professor}"</p></hgroup>
    <p class="muted">"Your professor will see your name and your email address."</p>
    <button class="primary" on.click={join(code)}>"Join this course"</button>
  </div>
}
