// The tests behind the rules about the waiting list. They look inside any course's rows, so a claim
// in main.stet lists who may use them.
import server/private_rows { Private }
import server/saved_state { Tx }
import ./state { State, Wait }

// One student's waits in one course.
pub type Row = Private<List<Wait>>

pub fn saved_waits(row: Row?) -> List<Wait> {
  stored = row else return []
  waits = stored.read(private_rows.read_as(stored.owner)) else return []
  waits
}

// An edit counts as a new wait, so nobody else can change what a student asked for.
pub fn gains_only_own_waits(
  after: State,
  tx: Tx,
  course_id: Str,
  student_id: Str,
  was: Row?,
  now: Row?,
) -> Bool {
  if now is some(row) and row.owner != course_id { return false }

  saved_waits(now).all(wait => saved_waits(was).has(wait))
    or (student_id == tx.user_id
      and after.enrollments.has((course_id, student_id))
      and not after.is_paused(course_id))
}
