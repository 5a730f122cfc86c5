// Where a student picks a question, and then a time.
import icons { Icon }
import router
import widgets/dialog
import ../../share/offers { paused_reason }
import ../../share/requests { Request, Topic, is_same_topic, topic_key }
import ../../src/board { Board }
import ../../src/roster
import ./layout { Shell }
import ./offer_list { OfferList }
import ./slot_parts { hue, zone_label }
import ./visit_list { VisitList, WaitList }

type Question = about(Topic) | private

action leave(course_id: Text) {
  skip if running

  detail = "Your upcoming visits and waits will be canceled, and you'll need the code to come back."
  if await dialog.confirm(
    "Leave this course?",
    detail: detail,
    accept: "Leave",
    is_destructive: true,
  ) {
    await Server.roster.leave(course_id)
    router.push("/")
  }
}

view CourseScreen(id: Text) at "/courses/{id}" in Shell {
  live shown = await Server.board.for_course(id)
  var question: Question? = none
  var welcomes_company = true

  live request: Request? = match @question {
    some(:private) => some(:private)
    some(:about(topic)) if @welcomes_company => Request.shared(topic).as_listed(@shown.topics)
    some(:about(topic)) => Request.alone(topic).as_listed(@shown.topics)
    none => none
  }

  <title>{@shown.course.title}</title>
  <header>
    <hgroup>
      <h1>{@shown.course.title}</h1>
      <p>"Office hours with {@shown.course.professor} · {zone_label(@shown.course.zone)}"</p>
    </hgroup>
  </header>
  if @shown.course.is_paused { <p class="alert warning" role="status">{paused_reason}</p> }
  <VisitList held={@shown.visits}/>
  <WaitList waits={@shown.waits}/>
  <div class="steps">
    <div class="stack">
      <h2>"What's your question?"</h2>
      <Questions shown={@shown} question={edit @question}/>
    </div>
    <div class="stack" id="times" tabindex="-1">
      <div class="row">
        <h2>"Pick a time"</h2>
        if @question is some(:about(_)) {
          <label class="end">
            <input type="checkbox" role="switch" checked={edit @welcomes_company}/>
            "Company is welcome"
          </label>
        }
      </div>
      if @request is some(request) {
        <OfferList shown={@shown} request={request} on.done={@question = none}/>
      } else {
        <p class="empty">
          "Pick a question first. If classmates have the same one, you can share their slot."
        </p>
      }
    </div>
  </div>
  <p><button class="link" on.click={leave(id)}>"Leave course"</button></p>
}

view Questions(shown: Board, edit question: Question?) {
  // There may be hundreds of groups, so for speed each one's key is only worked out once.
  live group_keys = shown.openings.filter_map(opening => some(topic_key(try opening.group?.topic)))

  // On a phone, the times are below the questions, and would otherwise be out of sight.
  fn pick(picked: Question) {
    @question = picked
    Window.focus("times")
  }

  <div class="questions">
    for topic in shown.topics {
      wanted = topic_key(topic)
      groups = @group_keys.count(key => key == wanted)
      <button
        class="plain question topic-{hue(shown.topics, topic)}"
        aria-pressed={@question is some(:about(picked)) and is_same_topic(picked, topic)}
        on.click={pick(:about(topic))}
      >
        <i></i>
        <span class="title">{topic}</span>
        if shown.visits.any(visit => visit.request.is_about(topic)) {
          <span class="badge success">"Booked"</span>
        } else if shown.waits.any(wait => wait.request.is_about(topic)) {
          <span class="badge warning">"Waiting"</span>
        } else if groups > 0 {
          <span class="badge">{groups.with_noun("group", "groups")}</span>
        }
      </button>
    }
    <button
      class="plain question topic-0"
      aria-pressed={@question is some(:private)}
      on.click={pick(:private)}
    >
      <Icon name={icons.lock}/>
      <span class="title">"Something private"</span>
    </button>
  </div>
}
