// What a visitor sees: the idea of the app, beside the sign-in form.
import ./sign_in { SignInForm }
import ./slot_parts { SeatDots, title_of }

pub view Welcome() {
  <main class="welcome">
    <div class="stack">
      <h1>"Office hours, by question"</h1>
      <p class="muted">
        "Stuck on the same problem as your classmates? Share a slot, and leave more time for everyone. Private visits stay private."
      </p>
      <div class="sample" aria-hidden="true">
        <div class="topic-1">
          "2:00" <b>"Homework 4, problem 2"</b><SeatDots taken={3} seats={4}/>
        </div>
        <div class="topic-0">"2:15" <b>{title_of(:private)}</b></div>
        <div class="topic-2">"2:30" <b>"Midterm question 5"</b><SeatDots taken={2} seats={4}/></div>
      </div>
    </div>
    <SignInForm/>
  </main>
}
