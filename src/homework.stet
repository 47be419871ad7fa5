// A pupil's side of assignments: counting her answers toward them, and showing her how far she is.
import server/backend { User }
import server/private_rows { Private }
import ../share/assignment { Assignment, Status, Tally }
import ../share/curriculum { SkillId }
import ./access
import ./progress { Attempt }
import ./state { State }

// She isn't sent the assignment's id, which would show whether it was set for others before her.
pub data Homework { assignment: Assignment, tally: Tally, status: Status }

// Her unfinished assignments come first. After that it's the earliest due, and then the oldest.
pub fn list(db: State, user: User, class_id: Str, now: Moment) -> List<Homework> {
  hers = access.own_assignments(db, user, class_id).map(given => Homework {
    assignment: given.assignment,
    tally: given.tally,
    status: given.tally.status(given.assignment.due, now),
  })

  hers.sorted_by(it => (it.status.is_finished, it.assignment.due))
}

// Counts her answer to problem `number` toward each of her unfinished assignments in its skill.
pub fn count(
  edit db: State,
  user: User,
  class_id: Str,
  skill: SkillId,
  number: Int,
  attempt: Attempt,
) {
  for given in access.own_assignments(db, user, class_id) {
    if given.assignment.skill != skill or given.tally.finished_at is not none { continue }
    var tally = given.tally
    tally.count(number, attempt.is_right, given.assignment.target, attempt.at)
    db.tallies.put((class_id, given.id, user.id), Private(user.id, tally))
  }
}
