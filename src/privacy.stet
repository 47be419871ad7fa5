// Proves that a pupil's progress makes no difference to what an outsider is told. Nothing calls
// this code. A proof can't compare two walks of a table that has changed, so access.tests covers
// the queries that list pupils or classes, and her saved answers.
import server/backend { Now, User }
import server/private_rows { Private }
import ./practice
import ./progress { Progress }
import ./reports
import ./roles { Role }
import ./state { State }

type Outcome<T, E> = replied(T) | refused(E)

fn outcome<T, E>(query: fn() -> T fails E) -> Outcome<T, E> {
  :replied(query() catch refusal { return :refused(refusal) })
}

// That includes her classmates, and the teachers of her other classes. This doesn't call
// access.stet, or a mistake there would change the rule along with the code.
fn is_outsider(db: State, user: User, class_id: Str, pupil_id: Str) -> Bool {
  is_teacher = user.role >= Role.teacher.rank() and db.classes.get(class_id)?.teacher_id == user.id
  user.id != pupil_id and user.role < Role.admin.rank() and not is_teacher
}

// With none, she isn't in the class at all.
fn set_progress(edit db: State, class_id: Str, pupil_id: Str, work: Progress?) {
  if work is some(other) {
    db.progress.put((class_id, pupil_id), Private(pupil_id, other))
  } else {
    db.progress.remove((class_id, pupil_id))
  }
}

pub fn desk_keeps_secret(
  edit db: State,
  user: User,
  now: Now,
  asked_class: Text,
  class_id: Str,
  pupil_id: Str,
  other_work: Progress?,
) -> ProofOnly<Bool> fails nothing {
  claim result

  if not is_outsider(db, user, class_id, pupil_id) { return proof_only(true) }
  before = outcome(() => practice.desk(user, now, db, asked_class))
  set_progress(edit db, class_id, pupil_id, other_work)
  after = outcome(() => practice.desk(user, now, db, asked_class))
  proof_only(identical(before, after))
}

pub fn report_keeps_secret(
  edit db: State,
  user: User,
  asked_class: Text,
  asked_pupil: Text?,
  class_id: Str,
  pupil_id: Str,
  other_work: Progress?,
) -> ProofOnly<Bool> fails nothing {
  claim result

  if not is_outsider(db, user, class_id, pupil_id) { return proof_only(true) }
  before = outcome(() => reports.work(user, db, asked_class, asked_pupil))
  set_progress(edit db, class_id, pupil_id, other_work)
  after = outcome(() => reports.work(user, db, asked_class, asked_pupil))
  proof_only(identical(before, after))
}
