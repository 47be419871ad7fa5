// A pupil's side of assignments: counting her answers toward them, and showing her how far she is.
import server/backend { User }
import server/private_rows { Private }
import ../share/curriculum { SkillId }
import ./access { Given }
import ./progress { Attempt }
import ./state { State }

// Counts her answer to problem `number` toward each of her unfinished assignments in its skill.
pub fn count(
  edit db: State,
  user: User,
  class_id: Str,
  skill: SkillId,
  number: Int,
  attempt: Attempt,
) {
  for given in access.own_assignments(db, user, class_id) {
    if given.assignment.skill != skill or given.tally.finished_at is not none { continue }
    var tally = given.tally
    tally.count(number, attempt.is_right, given.assignment.target, attempt.at)
    db.tallies.put((class_id, given.id, user.id), Private(user.id, tally))
  }
}
