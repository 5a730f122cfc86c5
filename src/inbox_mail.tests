import calls { Seen }
import server/scenarios { becomes_true, checkpoint, kill, last_as_reply, set_peer, start, wait }
import ./helpers/classroom { open_for_booking, updates }
import ./main { play }
import ./slot_changes

test "a cancellation is mailed after an outage and a restart, without the visit's reason"
    with scenarios {
  play(() => {
    algebra = open_for_booking()
    algebra.student("ann").send(algebra.booking("14:00", :private, note: "My grade"))
    set_peer("smtp", :down)
    algebra.professor.send(Server.slot_changes.cancel(algebra.id, Seen.of(algebra.lines())))
    wait(5s)
    kill()

    since = checkpoint()
    set_peer("smtp", :ok)
    start([])
    expect becomes_true(15m, () => not since.outgoing_calls("MAIL ann@example.com").is_empty())
    body = last_as_reply(since.outgoing_calls("MAIL ann@example.com")).body
    expect body.contains("Algebra") and body.contains("Monday, March 1 at 2:00 PM was canceled.")
    expect not body.contains("My grade") and not body.lower_ascii().contains("private")
  })
}

test "after an outage, a student's newest email names the place where their visit is"
    with scenarios {
  play(() => {
    algebra = open_for_booking()
    algebra.student("ann").send(algebra.booking("14:00", :private))
    set_peer("smtp", :down)
    algebra.relocate("14:00", "Library")
    wait(20m)

    since = checkpoint()
    set_peer("smtp", :ok)
    algebra.relocate("14:00", "Room 9")
    wait(30m)
    expect last_as_reply(since.outgoing_calls("MAIL ann@example.com")).body.contains("Room 9")
  })
}

type Event = change | outage | slowdown | recovery | minutes_pass | restart

test "every message is emailed, and the emails end as the messages do, whatever the relay does" (
  events: [Event; 12],
) with scenarios {
  set_time_limit(5m)
  play(() => {
    algebra = open_for_booking()
    ann = algebra.student("ann")
    ann.send(algebra.booking("14:00", :private))
    since = checkpoint()
    for i, event in events {
      match event {
        :change => algebra.relocate("14:00", "Hall {i}")
        :outage => set_peer("smtp", :down, optional: true)
        :slowdown => set_peer("smtp", :slow(20s), optional: true)
        :recovery => set_peer("smtp", :ok, optional: true)
        :minutes_pass => wait(3m)
        :restart => {
          kill()
          start([])
        }
      }
    }

    set_peer("smtp", :ok, optional: true)
    wait(15m)
    emails = since.outgoing_calls("MAIL ann@example.com")
    lines = emails.flat_map(email => email.body.lines().map(line => Text(line)))
    news = lines.filter(line => line.starts_with("Your visit"))

    // News may come twice, and the student goes by the later telling.
    expect Set.of(news.reversed()).into_list().reversed() == updates(ann)
  })
}
