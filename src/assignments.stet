// A teacher's side of assignments: setting and changing them, and seeing who has done them.
import calls { Edit, Seen }
import server/backend { Now, Tx, User }
import server/private_rows { Private }
import ../share/assignment { Assignment, Status, Tally, Target }
import ../share/curriculum { SkillId }
import ./access
import ./reports { Summary }
import ./state { State }

const max_assignments = 100

// Nobody is moved, and nobody's runs, mastery, waiting problems or answers change.
spec fn leaves_practice(before: State, after: State) -> Bool {
  identical(after.progress, before.progress) and identical(after.attempts, before.attempts)
}

pub data Plan { skill: SkillId, target: Target, due: Moment, pupil_ids: List<Text> }

// Returns the new assignment's id.
export mutation set(user: User, edit db: State, edit tx: Tx, class_id: Text, plan: Plan) -> Text {
  claim leaves_practice(old db, db)

  Plan { skill, target, due, pupil_ids } = plan
  class = access.taught_class(db, user, class_id)
  if db.assignments.count_under(class_id) >= max_assignments {
    fail calls.invalid("A class can have up to {max_assignments} assignments.")
  }

  _ = class.skill(skill)
  check_is_ahead(due, tx.now)
  id = tx.new_id()
  db.assignments.insert((class_id, id), Assignment { skill, target, due })
  give(edit db, user, class_id, id, pupil_ids)
  id
}

fn check_is_ahead(due: Moment, now: Moment) {
  if due <= now {
    fail calls.invalid("Choose a due time that's in the future.", field: "due")
  }
}

// A pupil who already has it keeps her counts.
fn give(edit db: State, user: User, class_id: Str, id: Str, pupil_ids: [Text]) {
  if pupil_ids.is_empty() {
    fail calls.invalid("Choose at least one pupil.", field: "pupil_ids")
  }

  access.check_are_in_class(db, user, class_id, pupil_ids)
  for pupil_id in pupil_ids {
    if db.tallies.has((class_id, id, pupil_id)) { continue }
    row = Private(pupil_id, Tally {})
    prove state.tally_in(row) == Tally {}
    db.tallies.insert((class_id, id, pupil_id), row)
  }
}

pub data Deadline { due: Moment }

export mutation change_due(
  user: User,
  now: Now,
  edit db: State,
  class_id: Text,
  id: Text,
  edited: Edit<Deadline>,
) -> Deadline {
  claim leaves_practice(old db, db)

  saved = access.taught_assignment(db, user, class_id, id)
  Deadline { due } = edited.over(Deadline { due: saved.due })
  if due != saved.due { check_is_ahead(due, now) }
  db.assignments.put((class_id, id), Assignment { ..saved, due })
  Deadline { due }
}

export mutation add_pupils(
  user: User,
  edit db: State,
  class_id: Text,
  id: Text,
  pupil_ids: List<Text>,
) {
  claim leaves_practice(old db, db)

  _ = access.taught_assignment(db, user, class_id, id)
  give(edit db, user, class_id, id, pupil_ids)
}

// Her counts go too, so she would start from 0 if she were added back.
export mutation take_off(user: User, edit db: State, class_id: Text, id: Text, pupil_id: Text) {
  claim leaves_practice(old db, db)

  _ = access.taught_assignment(db, user, class_id, id)
  db.tallies.remove((class_id, id, pupil_id))
}

// Puts it away, or brings it back.
export mutation set_away(user: User, edit db: State, class_id: Text, id: Text, is_away: Bool) {
  claim leaves_practice(old db, db)
  claim succeeds
    == (access.is_teacher_of(old db, user, class_id) and (old db).assignments.has((class_id, id)))

  // The record of who did what is kept, and so are its due time and every other assignment.
  claim identical(db.tallies, (old db).tallies)
  claim if succeeds {
    every key: (Text, Text) {
      was = (old db).assignments.row(key)
      is_this = key.0 == class_id and key.1 == id
      db.assignments.row(key)
        == if is_this { was.map(it => Assignment { ..it, is_away }) } else { was }
    }
  }

  saved = access.taught_assignment(db, user, class_id, id)
  db.assignments.put((class_id, id), Assignment { ..saved, is_away })
}

// What someone else may have changed since the teacher decided to delete an assignment.
pub data Terms { id: Text, due: Moment, pupil_count: Int }

export mutation delete(user: User, edit db: State, class_id: Text, seen: Seen<Terms>) {
  claim leaves_practice(old db, db)

  id = seen.value.id
  due = access.taught_assignment(db, user, class_id, id).due
  seen.check_unchanged(Terms { id, due, pupil_count: db.tallies.count_under((class_id, id)) })
  discard(edit db, class_id, id)
}

pub fn discard(edit db: State, class_id: Str, id: Str) {
  db.assignments.remove((class_id, id))
  _ = db.tallies.remove_range(:under((class_id, id)))
}

// `done_count` includes those who were late.
pub data AssignmentHeading {
  key id: Text,
  assignment: Assignment,
  done_count: Int,
  pupil_count: Int,
}

// The latest due comes first, and the newest in a tie.
export query list(user: User, db: State, class_id: Text) -> List<AssignmentHeading> {
  headings = access.taught_assignments(db, user, class_id).map(((id, saved)) => {
    heading(id, saved, access.taught_tallies(db, user, class_id, id))
  })

  headings.sorted_by(it => it.assignment.due).reversed()
}

fn heading(id: Str, saved: Assignment, tallies: Map<Text, Tally>) -> AssignmentHeading {
  done_count = tallies.count((_, tally) => tally.finished_at is not none)
  AssignmentHeading { id, assignment: saved, done_count, pupil_count: tallies.size }
}

pub data Entry { pupil: Summary, tally: Tally, status: Status }

// `entries` has the unfinished pupils first, and is otherwise in the order of their names.
pub data Report { heading: AssignmentHeading, entries: List<Entry> }

export query report(user: User, now: Now, db: State, class_id: Text, id: Text) -> Report {
  saved = access.taught_assignment(db, user, class_id, id)
  tallies = access.taught_tallies(db, user, class_id, id)
  entries = reports.summaries(db, user, class_id).filter_map(pupil => {
    tally = try tallies.get(pupil.id)
    some(Entry { pupil, tally, status: tally.status(saved.due, now) })
  })

  Report {
    heading: heading(id, saved, tallies),
    entries: entries.sorted_by(entry => entry.status.is_finished),
  }
}
