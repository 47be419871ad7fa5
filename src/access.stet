// Who may do what. Queries and mutations get their rows from these functions, and don't test the
// user themselves.
import calls
import server/backend { User }
import server/private_rows { Private }
import ../share/assignment { Assignment, Tally }
import ./class_code
import ./progress { Attempt, Progress }
import ./roles { Role }
import ./state { Class, State }

// Someone else knows a temporary password, so it opens nothing, whatever role its account has been
// given since. routes.identify turns it away first, but the proofs can't see that.
pub fn check_has_own_password(db: State, user_id: Str) {
  if db.temporary_passwords.has(user_id) {
    fail calls.forbidden("Choose your own password first.").with_code("temporary_password")
  }
}

pub fn check_is_teacher(db: State, user: User) {
  check_has_own_password(db, user.id)
  if user.role < Role.teacher.rank() { fail calls.forbidden("Only a teacher can do that.") }
}

pub fn check_is_pupil(user: User) {
  if user.role != Role.pupil.rank() { fail calls.forbidden("Only a pupil can do that.") }
}

// An admin counts as the teacher of every class, so that none is stranded when its teacher leaves.
fn teaches(user: User, class: Class) -> Bool {
  user.role >= Role.admin.rank()
    or (user.role >= Role.teacher.rank() and class.teacher_id == user.id)
}

// The same rule for claims, about the class that's saved under this id.
pub spec fn is_teacher_of(db: State, user: User, class_id: Str) -> Bool {
  not db.temporary_passwords.has(user.id)
    and db.classes.row(class_id) is some(class)
    and (user.role >= Role.admin.rank()
      or (user.role >= Role.teacher.rank() and class.teacher_id == user.id))
}

pub fn taught_classes(db: State, user: User) -> List<(Text, Class)> {
  db.classes.all().to_list().filter(((_, class)) => teaches(user, class))
}

// Someone else's class gets the same answer as one that doesn't exist.
pub fn taught_class(db: State, user: User, class_id: Str) -> Class {
  claim succeeds == is_teacher_of(db, user, class_id)

  check_has_own_password(db, user.id)
  if db.classes.get(class_id) is some(class) and teaches(user, class) { return class }
  fail calls.not_found("That class isn't one of yours.")
}

// Whoever has a class's code may join it. Returns its id.
pub fn class_with_code(db: State, code: Str) -> Text {
  (class_id, _) = db.classes.find(it => it.code, class_code.tidy(code))
    else fail calls.invalid("No class has that code. Check it with your teacher.", field: "code")
  class_id
}

// ## Passwords

// Whoever knows her password could get into all of her classes. An admin needn't name one, since
// she may have left them all.
pub fn check_may_replace_password(db: State, user: User, class_id: Text?, pupil_id: Str) {
  claim if succeeds { may_replace_password(db, user, pupil_id) }

  check_has_own_password(db, user.id)
  if class_id is some(id) {
    _ = taught_work(db, user, id, pupil_id)
  } else {
    roles.check_at_least(user.role, :admin)
  }

  for (joined_id, _) in db.progress.all_with_key(it => it.pupil, pupil_id).keys() {
    if db.classes.get(joined_id) is some(class) and teaches(user, class) { continue }
    fail calls.forbidden("Ask an admin to replace this pupil's password.")
  }
}

pub spec fn may_replace_password(db: State, user: User, pupil_id: Str) -> Bool {
  teaches_one = any id: Text {
    is_teacher_of(db, user, id) and db.progress.has((id, pupil_id))
  }

  teaches_all = every key: (Text, Text) {
    if db.progress.row(key)?.owner == pupil_id { is_teacher_of(db, user, key.0) }
  }

  teaches_all and (teaches_one or user.role >= Role.admin.rank())
}

// ## Pupils' work

// This is the only way for a query or a mutation to look inside a pupil's row.
pub fn open<T: Copy>(db: State, user: User, class: Class, row: Private<T>) -> T {
  claim succeeds
    == (not db.temporary_passwords.has(user.id)
      and (row.owner == user.id
        or user.role >= Role.admin.rank()
        or (user.role >= Role.teacher.rank() and class.teacher_id == user.id)))

  check_has_own_password(db, user.id)
  reader = private_rows.read_as(if teaches(user, class) { row.owner } else { user.id })
  row.read(reader) else fail calls.not_found()
}

// The newest class comes first.
pub fn joined_class_ids(db: State, user: User) -> List<Text> {
  db.progress
    .all_with_key(it => it.pupil, user.id)
    .reversed()
    .keys()
    .map(((class_id, _)) => class_id)
}

pub fn own_work(db: State, user: User, class_id: Str) -> (Class, Progress) {
  claim if succeeds {
    identical(result.1, state.contents(db.progress.row((class_id, user.id))))
  }

  (some(class), some(row)) = (db.classes.get(class_id), db.progress.get((class_id, user.id)))
    else fail calls.not_found("You aren't in that class.")
  (class, open(db, user, class, row))
}

pub fn own_attempt(db: State, user: User, class_id: Str, number: Int) -> Attempt? {
  claim if succeeds and result is some(attempt) {
    db.attempts.row((class_id, user.id, number)) is some(row)
      and identical(attempt, state.answer_in(row))
  }

  claim if succeeds and result is some(attempt) { attempt.has_true_mark() }

  class = try db.classes.get(class_id)
  saved = open(db, user, class, try db.attempts.get((class_id, user.id, number)))
  progress.check_marks([saved])
  saved
}

pub fn taught_work(db: State, user: User, class_id: Str, pupil_id: Str) -> (Class, Progress) {
  claim succeeds == (is_teacher_of(db, user, class_id) and db.progress.has((class_id, pupil_id)))
  claim if succeeds {
    identical(result.1, state.contents(db.progress.row((class_id, pupil_id))))
  }

  class = taught_class(db, user, class_id)
  row = db.progress.get((class_id, pupil_id))
    else fail calls.not_found("That pupil isn't in this class.")
  (class, open(db, user, class, row))
}

// One pupil's progress, for her or her teacher.
pub fn work_of(db: State, user: User, class_id: Str, pupil_id: Str) -> (Class, Progress) {
  if pupil_id == user.id { return own_work(db, user, class_id) }
  taught_work(db, user, class_id, pupil_id)
}

// Her newest answers come first.
pub fn latest_attempts(
  db: State,
  user: User,
  class_id: Str,
  pupil_id: Str,
  limit: Int,
) -> List<Attempt> {
  claim if succeeds { pupil_id == user.id or is_teacher_of(db, user, class_id) }
  claim if succeeds {
    every attempt in result { attempt.has_true_mark() }
  }

  claim if succeeds {
    every attempt in result {
      any key: (Text, Text, Int) {
        key.0 == class_id
          and key.1 == pupil_id
          and db.attempts.row(key) is some(row)
          and identical(attempt, state.answer_in(row))
      }
    }
  }

  (class, _) = work_of(db, user, class_id, pupil_id)
  rows = db.attempts.all().under((class_id, pupil_id)).reversed().limit(limit).values()
  saved = rows.map(row => open(db, user, class, row))
  progress.check_marks(saved)
  saved
}

// Only its teacher may know who is in a class.
pub fn pupil_ids(db: State, user: User, class_id: Str) -> List<Text> {
  _ = taught_class(db, user, class_id)
  db.progress.keys_in(:under(class_id)).map(((_, pupil_id)) => pupil_id)
}

pub fn check_are_in_class(db: State, user: User, class_id: Str, pupil_ids: [Text]) {
  _ = taught_class(db, user, class_id)
  if not pupil_ids.all(id => db.progress.has((class_id, id))) {
    fail calls.invalid("One of those pupils isn't in this class.", field: "pupil_ids")
  }
}

// ## Assignments

// The oldest comes first.
pub fn taught_assignments(db: State, user: User, class_id: Str) -> List<(Text, Assignment)> {
  claim if succeeds { is_teacher_of(db, user, class_id) }

  _ = taught_class(db, user, class_id)
  db.assignments.all().under(class_id).to_list().map((((_, id), saved)) => (id, saved))
}

pub fn taught_assignment(db: State, user: User, class_id: Str, id: Str) -> Assignment {
  claim succeeds == (is_teacher_of(db, user, class_id) and db.assignments.has((class_id, id)))

  _ = taught_class(db, user, class_id)
  db.assignments.get((class_id, id)) else fail calls.not_found("That assignment has been deleted.")
}

// The counts of everyone who has this assignment, by pupil.
pub fn taught_tallies(db: State, user: User, class_id: Str, id: Str) -> Map<Text, Tally> {
  claim if succeeds { is_teacher_of(db, user, class_id) }
  claim if succeeds {
    every pupil_id, tally in result {
      db.tallies.row((class_id, id, pupil_id)) is some(row) and tally == state.tally_in(row)
    }
  }

  class = taught_class(db, user, class_id)
  var found = Map<Text, Tally>()
  for ((_, _, pupil_id), row) in db.tallies.all().under((class_id, id)).to_list() {
    found[pupil_id] = open(db, user, class, row)
  }

  found
}

pub data OwnAssignment { id: Text, assignment: Assignment, tally: Tally }

// Her own assignments, oldest first.
pub fn own_assignments(db: State, user: User, class_id: Str) -> List<OwnAssignment> {
  // Each is hers, and as it's saved.
  claim if succeeds {
    every own in result {
      db.assignments.row((class_id, own.id)) == own.assignment
        and db.tallies.row((class_id, own.id, user.id)) is some(row)
        and own.tally == state.tally_in(row)
    }
  }

  // None of hers is left out.
  claim if succeeds and db.classes.has(class_id) {
    every id: Text {
      if db.assignments.has((class_id, id)) and db.tallies.has((class_id, id, user.id)) {
        result.any(own => own.id == id)
      }
    }
  }

  class = db.classes.get(class_id) else return []
  db.assignments.all().under(class_id).to_list().filter_map((((_, id), saved)) => {
    row = try db.tallies.get((class_id, id, user.id))
    some(OwnAssignment { id, assignment: saved, tally: open(db, user, class, row) })
  })
}
