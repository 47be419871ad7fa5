// A pupil's side of assignments: counting her answers toward them, and showing her how far she is.
import server/backend { User }
import server/private_rows { Private }
import ../share/assignment { Assignment, Status, Tally }
import ../share/curriculum { SkillId }
import ./access
import ./practice_rules { counts_toward }
import ./progress { Attempt }
import ./state { State }

// She isn't sent the assignment's id, which would show whether it was set for others before her.
pub data Homework { assignment: Assignment, tally: Tally, status: Status }

// Every assignment that she's shown comes from this list, which leaves out those that are put away.
// The earliest due comes first, and the oldest in a tie.
pub fn list(db: State, user: User, class_id: Str, now: Moment) -> List<Homework> {
  // All that she's shown of an assignment is its skill, target and due time, and her own counts.
  claim if succeeds {
    every shown in result {
      any id: Text {
        db.assignments.row((class_id, id)) == shown.assignment
          and db.tallies.row((class_id, id, user.id)) is some(row)
          and shown.tally == state.tally_in(row)
          and shown.status == shown.tally.status(shown.assignment.due, now)
      }
    }
  }

  // None that's put away is shown, and each of her others is.
  claim if succeeds {
    every shown in result { not shown.assignment.is_away }
  }

  claim if succeeds and db.classes.has(class_id) {
    every id: Text {
      if db.assignments.row((class_id, id)) is some(saved)
          and not saved.is_away
          and db.tallies.has((class_id, id, user.id)) {
        result.any(shown => shown.assignment == saved)
      }
    }
  }

  current = access.own_assignments(db, user, class_id).filter(it => not it.assignment.is_away)
  hers = current.map(own => Homework {
    assignment: own.assignment,
    tally: own.tally,
    status: own.tally.status(own.assignment.due, now),
  })

  hers.sorted_by(it => it.assignment.due)
}

pub fn Homework.is_open_in(self, skill: SkillId) -> Bool {
  @assignment.skill == skill and not @status.is_finished
}

// The first of the assignments that an answer counted toward, and how many of them it finished. It
// doesn't list them all, since the server keeps each reply in case it has to be sent again.
pub data Credit { first: Homework?, finished_count: Int }

// For a repeat, this leaves out any assignment that a later answer has counted toward.
pub fn credit_for(db: State, user: User, class_id: Str, number: Int, now: Moment) -> Credit {
  counted = list(db, user, class_id, now).filter(it => it.tally.last_number == number)
  Credit { first: counted.first(), finished_count: counted.count(it => it.status.is_finished) }
}

// Counts her answer to problem `number` toward each of her unfinished assignments in its skill,
// including those that are put away.
pub fn count(
  edit db: State,
  user: User,
  class_id: Str,
  skill: SkillId,
  number: Int,
  attempt: Attempt,
) {
  spec original = db.tallies
  hers = access.own_assignments(db, user, class_id)
  for done, own in hers {
    invariant every key: (Text, Text, Text) {
      identical(db.tallies.row(key), original.row(key))
        or (key.0 == class_id
          and key.2 == user.id
          and is_counted(db, original.row(key), key, skill, attempt))
    }

    invariant every i in 0..done {
      key = (Text(class_id), hers[i].id, user.id)
      if hers[i].assignment.skill == skill and hers[i].tally.finished_at is none {
        is_counted(db, original.row(key), key, skill, attempt)
      }
    }

    if own.assignment.skill != skill or own.tally.finished_at is not none { continue }
    var tally = own.tally
    tally.count(number, attempt.is_right, own.assignment.target, attempt.at)
    prove counts_toward(own.tally, tally, attempt, own.assignment.target)
    spec counted = tally
    row = Private(user.id, tally)
    prove state.tally_in(row) == counted
    db.tallies.put((class_id, own.id, user.id), row)
  }
}

// Whether the row at `key` is `was`, with this answer in this skill counted once.
spec fn is_counted(
  db: State,
  was: Private<Tally>?,
  key: (Text, Text, Text),
  skill: SkillId,
  attempt: Attempt,
) -> Bool {
  db.assignments.row((key.0, key.1)) is some(assigned)
    and assigned.skill == skill
    and was is some(earlier)
    and db.tallies.row(key) is some(now)
    and now.owner == key.2
    and counts_toward(state.tally_in(earlier), state.tally_in(now), attempt, assigned.target)
}
