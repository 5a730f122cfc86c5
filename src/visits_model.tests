// Plays random afternoons against the server and against a plain model, and compares them.
import server/scenarios { TestClient }
import ../share/offers { offers_for }
import ../share/requests { Request }
import ./board
import ./classroom { Classroom, open_for_booking }
import ./main { play }
import ./merging { moving }

const names: List<Text> = ["Ann", "Bo", "Cy", "Di"]
const times: List<Text> = ["14:00", "14:15", "14:30", "14:45"]

type Pick = Int where 0 <= it <= 3
type Wish = Int where 0 <= it <= 7

type Step =
  | book(who: Pick, slot: Pick, wish: Wish)
  | leave(who: Pick, slot: Pick)
  | merge(from: Pick, into: Pick)

// One topic is popular, so that groups fill up.
table request_for(wish: Wish) -> Request {
  5    => :private
  6    => :alone("Rings")
  7    => :shared("Fields")
  else => :shared("Rings")
}

// The model is just a list of these, in the order that students sat down.
data Seat { who: Int, slot: Int, request: Request }

fn is_legal(seats: [Seat]) -> Bool {
  seats.all(seat => {
    room = seats.filter(other => other.slot == seat.slot)
    own = seats.filter(other => other.who == seat.who)
    room.size <= (if seat.request is :shared(_) { 3 } else { 1 })
      and room.all(other => other.request == seat.request)
      and own.count(other => other.request.topic() == seat.request.topic()) == 1
  })
}

// Returns none if the step should be refused.
fn model(seats: [Seat], step: Step) -> List<Seat>? {
  next: List<Seat> = match step {
    :book(who, slot, wish) => seats + [Seat { who, slot, request: request_for(wish) }]
    :leave(who, slot) => seats.filter(seat => seat.who != who or seat.slot != slot)
    :merge(from, into) => {
      if from == into or not seats.any(seat => seat.slot == into) { return none }
      moved = seats.filter(seat => seat.slot == from).map(seat => Seat { ..seat, slot: into })
      seats.filter(seat => seat.slot != from) + moved
    }
  }

  if next != seats and is_legal(next) { next } else { none }
}

fn is_accepted(course: Classroom, students: [TestClient], step: Step) -> Bool {
  reply = match step {
    :book(who, slot, wish) =>
      students[who].post_call(course.booking(times[slot], request_for(wish)))
    :leave(who, slot) => students[who].post_call(
      course.canceling(times[slot], course.line(times[slot]).request else :private)
    )
    :merge(from, into) => course.professor.post_call(moving(course, times[from], times[into]))
  }

  expect reply.status() < 500
  reply.status() == 200
}

fn summary(seats: [Seat]) -> List<Text> {
  [0, 1, 2, 3].filter_map(slot => {
    room = seats.filter(seat => seat.slot == slot)
    topic = (try room.first()).request.topic() else "private"
    some("{times[slot]} {topic}: {room.map(seat => names[seat.who]).join(", ")}")
  })
}

// The times that would take a newcomer, with those that have company first.
fn times_for_newcomer(seats: [Seat], request: Request) -> List<Text> {
  fitting = [0, 1, 2, 3].filter(slot => is_legal(seats + [Seat { who: names.size, slot, request }]))
  fitting.sorted_by(slot => not seats.any(seat => seat.slot == slot)).map(slot => times[slot])
}

test "the sheet and the offers match a plain model" (rush: [(Pick, Wish); 4], steps: List<Step>)
    with scenarios {
  set_time_limit(5m)
  play(() => {
    algebra = open_for_booking()
    students = names.map(name => algebra.student(name))
    first_steps = [0, 1, 2, 3].map(who => Step.book(who, rush[who].0, rush[who].1))
    var seats = List<Seat>()
    for step in first_steps + steps {
      expected = model(seats, step)
      expect is_accepted(algebra, students, step) == (expected is not none)
      if expected is some(next) { seats = next }
      expect algebra.summary() == summary(seats)
    }

    openings = copy algebra.student("Ed").send(Server.board.for_course(algebra.id)).openings
    for wish in 4..=7 {
      offered = offers_for(openings, request_for(wish)).map(offer => offer.slot.id)
      expect offered
        == times_for_newcomer(seats, request_for(wish)).map(time => algebra.slot_id(time))
    }
  })
}
