import calls { Seen }
import server/scenarios { becomes_true, checkpoint, kill, last_as_reply, set_peer, start, wait }
import ./classroom { open_for_booking }
import ./main { play }
import ./slot_changes

test "a cancellation is mailed after an outage and a restart, without the visit's reason"
    with scenarios {
  play(() => {
    algebra = open_for_booking()
    algebra.student("ann").send(algebra.booking("14:00", :private, note: "My grade"))
    set_peer("smtp", :down)
    algebra.professor.send(Server.slot_changes.cancel(algebra.id, Seen.of(algebra.lines())))
    wait(5s)
    kill()

    since = checkpoint()
    set_peer("smtp", :ok)
    start([])
    expect becomes_true(15m, () => not since.outgoing_calls("MAIL ann@example.com").is_empty())
    body = last_as_reply(since.outgoing_calls("MAIL ann@example.com")).body
    expect body.contains("Algebra") and body.contains("Monday, March 1 at 2:00 PM was canceled.")
    expect not body.contains("My grade") and not body.lower_ascii().contains("private")
  })
}
