// Where a professor keeps the list of topics that students pick from.
import icons { Icon }
import extra/sortable { Sortable }
import ../../src/topics
import ./teaching_layout { Teaching }

view TopicsScreen(id: Text) at "/teaching/{id}/topics" in Teaching {
  live current = await Server.topics.list(id)

  <div class="stack topics">
    <p class="muted">
      "Students pick from this list, in this order. The narrower a topic is, the more its group has in common. Removing one stops new bookings and ends its waits, but keeps the visits that are booked."
    </p>
    <form
      class="row"
      on.submit={
        await Server.topics.add(id, form)
        form.reset()
      }
    >
      <div>
        <input
          name="topic"
          aria-label="New topic"
          placeholder="Homework 4, problem 2"
          autocomplete="off"
          required
        />
      </div>
      <button class="primary">"Add topic"</button>
    </form>
    if @current.is_empty() {
      <p class="empty">"With no topics, students can only book private visits."</p>
    }
    <Sortable
      items={@current}
      id={topic => topic}
      name={topic => topic}
      label="Current topics"
      on.move={await Server.topics.move(id, value.id, value.before)}
    >
      view row(topic) {
        <span class="title">{topic}</span>
        <button
          class="ghost icon"
          aria-label="Remove {topic}"
          on.click={await Server.topics.remove(id, topic)}
        >
          <Icon name={icons.x}/>
        </button>
      }
    </Sortable>
  </div>
}
