// The rules that every change has to follow, whichever mutation makes it. If one is broken, nothing
// is saved. They don't call access.stet or decide as journey.stet does, so that a mistake there
// isn't here too.
part of state

fn only_own_name(before: State, after: State, tx: saved_state.Tx) -> Bool {
  tx.role >= Role.admin.rank()
    or after.names.all_changes(before.names, (id, _, _) => id == tx.user_id)
}

fn only_own_classes(before: State, after: State, tx: saved_state.Tx) -> Bool {
  after.classes.all_changes(before.classes, (_, old_class, new_class) => {
    (old_class is none or is_by_teacher(tx, old_class))
      and (new_class is none or is_by_teacher(tx, new_class))
  })
}

fn only_own_progress(before: State, after: State, tx: saved_state.Tx) -> Bool {
  after.progress.all_changes(before.progress, ((class_id, pupil_id), _, row) => {
    (row is none or row?.owner == pupil_id)
      and (pupil_id == tx.user_id or is_by_teacher(tx, before.classes.get(class_id)))
  })
}

fn only_own_answers(before: State, after: State, tx: saved_state.Tx) -> Bool {
  after.attempts.all_changes(before.attempts, ((class_id, pupil_id, _), _, row) => match row {
    some(attempt) => pupil_id == tx.user_id and attempt.owner == pupil_id
    none => pupil_id == tx.user_id or is_by_teacher(tx, before.classes.get(class_id))
  })
}

fn is_by_teacher(tx: saved_state.Tx, class: Class?) -> Bool {
  tx.role >= Role.admin.rank()
    or (tx.role >= Role.teacher.rank() and class?.teacher_id == tx.user_id)
}

fn marks_stand(before: State, after: State) -> Bool {
  after.attempts.all_changes(before.attempts, (_, was, now) => was is none or now is none)
}

fn problems_count_once(before: State, after: State) -> Bool {
  after.progress.all_changes(before.progress, ((class_id, pupil_id), old_row, new_row) => {
    (was, now) = (contents(old_row), contents(new_row))
    key = (class_id, pupil_id, was.number)
    is_answered = after.attempts.has(key) and not before.attempts.has(key)
    new_row is none or counts_once(was, now, is_answered)
  })
}

fn trails_follow_skills(before: State, after: State) -> Bool {
  after.progress.all_changes(before.progress, ((class_id, _), old_row, new_row) => {
    if new_row is none { return true }
    class = after.classes.get(class_id) else return false
    is_fair_move(contents(old_row).journey.trail, contents(new_row).journey.trail, class.curriculum)
  })
}

fn contents(row: Private<Progress>?) -> Progress {
  stored = row else return Progress {}
  stored.read(private_rows.read_as(stored.owner)) else panic("its owner can read it")
}

// A count goes up only as the waiting problem is answered, and then by one. That problem's number
// never comes up again.
fn counts_once(was: Progress, now: Progress, is_answered: Bool) -> Bool {
  moves_on = if is_answered { now.number > was.number } else { now.number >= was.number }
  moves_on and now.journey.records.all((id, record) => {
    added = if is_answered and was.journey.trail.last() == id { 1 } else { 0 }
    record.answered == (was.journey.records.get(id)?.answered else 0) + added
  })
}

// She may go back along her trail, or one step further down. Off a detour, she may change skills.
fn is_fair_move(was: [SkillId], now: [SkillId], curriculum: Curriculum) -> Bool {
  if was.size <= 1 and now.size <= 1 { return true }
  if now.size <= was.size { return now == was[..now.size] }
  failed = was.last() else return false
  now[..now.size - 1] == was
    and curriculum.skills.any(
      skill => skill.id == failed and skill.prerequisites.has(now[now.size - 1])
    )
}
