// Ways to find and save waits. Each Reader is for one course. A wait whose day has ended is never
// found, and is erased with the next change to its student's row.
part of state

// Gives the oldest first.
pub fn State.waits_of(self, reader: Reader, student_id: Str, now: Moment) -> List<Wait> {
  claim result == @waits_in(reader.owner, student_id).filter(wait => now < wait.ends)

  stored = @waits.get((reader.owner, student_id)) else return []
  waits = stored.read(reader) else panic("a wait's owner is its course")
  waits.filter(wait => now < wait.ends)
}

// All of a course's waits, oldest first. Each comes with its student's id.
pub fn State.queue(self, reader: Reader, now: Moment) -> List<(Text, Wait)> {
  claim every (student_id, wait) in result { @waits_in(reader.owner, student_id).has(wait) }
  claim every student_id: Text {
    every wait in @waits_in(reader.owner, student_id) {
      wait.ends <= now or result.has((student_id, wait))
    }
  }

  keys = @waits.all().under(reader.owner).keys()
  var waits = List<(Text, Wait)>()
  for done, (_, student_id) in keys {
    invariant every (id, wait) in waits { @waits_in(reader.owner, id).has(wait) }
    invariant every i in 0..done {
      every wait in @waits_in(reader.owner, keys[i].1) {
        wait.ends <= now or waits.has((keys[i].1, wait))
      }
    }

    waits += @waits_of(reader, student_id, now).map(wait => (student_id, wait))
  }

  waits.sorted_by(row => row.1.turn[..])
}

pub fn State.set_waits(edit self, course_id: Str, student_id: Str, waits: List<Wait>) {
  claim @waits_in(course_id, student_id) == waits
  claim @waits.differs_only_at(old @waits, (course_id, student_id))

  if waits.is_empty() {
    @waits.remove((course_id, student_id))
  } else {
    @waits.put((course_id, student_id), Private(course_id, waits))
  }
}

// Only a claim can call this, so it needs no Reader. It includes those whose day has ended.
pub spec fn State.waits_in(self, course_id: Str, student_id: Str) -> [Wait] {
  wait_rules.saved_waits(@waits.row((course_id, student_id)))
}

// Waits may have ended, but none has begun or been altered.
pub spec fn State.has_no_new_waits(self, before: State) -> Bool {
  every key: (Text, Text) {
    (was, now) = (before.waits.row(key), @waits.row(key))
    identical(was, now)
      or now is none
      or (now?.owner == key.0
        and every wait in wait_rules.saved_waits(now) { wait_rules.saved_waits(was).has(wait) })
  }
}
