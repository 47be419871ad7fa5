// A pupil's side of assignments: counting her answers toward them, and showing her how far she is.
import server/backend { User }
import server/private_rows { Private }
import ../share/assignment { Assignment, Status, Tally }
import ../share/curriculum { SkillId }
import ./access
import ./progress { Attempt }
import ./state { State }

// She isn't sent the assignment's id, which would show whether it was set for others before her.
pub data Homework { assignment: Assignment, tally: Tally, status: Status }

// The earliest due comes first, and the oldest in a tie.
pub fn list(db: State, user: User, class_id: Str, now: Moment) -> List<Homework> {
  hers = access.own_assignments(db, user, class_id).map(given => Homework {
    assignment: given.assignment,
    tally: given.tally,
    status: given.tally.status(given.assignment.due, now),
  })

  hers.sorted_by(it => it.assignment.due)
}

pub fn Homework.is_open_in(self, skill: SkillId) -> Bool {
  @assignment.skill == skill and not @status.is_finished
}

// The first of the assignments that an answer counted toward, and how many of them it finished. It
// doesn't list them all, since the server keeps each reply in case it has to be sent again.
pub data Credit { first: Homework?, finished_count: Int }

// For a repeat, this leaves out any assignment that a later answer has counted toward.
pub fn credit_for(db: State, user: User, class_id: Str, number: Int, now: Moment) -> Credit {
  counted = list(db, user, class_id, now).filter(it => it.tally.last_number == number)
  Credit { first: counted.first(), finished_count: counted.count(it => it.status.is_finished) }
}

// Counts her answer to problem `number` toward each of her unfinished assignments in its skill.
pub fn count(
  edit db: State,
  user: User,
  class_id: Str,
  skill: SkillId,
  number: Int,
  attempt: Attempt,
) {
  for given in access.own_assignments(db, user, class_id) {
    if given.assignment.skill != skill or given.tally.finished_at is not none { continue }
    var tally = given.tally
    tally.count(number, attempt.is_right, given.assignment.target, attempt.at)
    db.tallies.put((class_id, given.id, user.id), Private(user.id, tally))
  }
}
