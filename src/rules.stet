// The rules that every change has to follow, whichever mutation makes it. If one is broken, nothing
// is saved, and the log names it. They don't call access.stet or decide as journey.stet does, so
// that a mistake there isn't here too.
//
// Each rule is a function below, under the same heading as in `rules`. `keeps_rule` checks it on
// every change, and the `proved require` after that has it proved for every mutation too. That line
// never runs, so it needs the result in a name, which is always `kept`.
part of state

pub State is saved_state.Stored {
  keeps_members = true
  keeps_jobs = true
  staff_role = Role.teacher.rank()  // The lowest rank for an export that takes `Staff`.

  fn rules(before: State, after: State, edit tx: Tx) {
    // Temporary passwords
    temporary_password_changes_no_work(before, after, edit tx)
    password_is_temporary_until_she_chooses(before, after, edit tx)

    // Who may change what
    only_admin_sets_others_names(before, after, edit tx)
    only_teacher_sets_up_class(before, after, edit tx)
    only_she_and_teacher_change_progress(before, after, edit tx)
    only_she_joins_class(before, after, edit tx)
    only_she_answers(before, after, edit tx)

    // Saved answers
    marked_answer_never_changes(before, after, edit tx)
    answer_is_marked_exactly(before, after, edit tx)
    answer_is_read_as_meant(before, after, edit tx)
    answer_uses_up_waiting_problem(before, after, edit tx)
    answer_is_only_dropped_for_room(before, after, edit tx)

    // Her counts in each skill
    answer_counts_once(before, after, edit tx)
    nothing_else_counts(before, after, edit tx)

    // Detours, and needing help
    detour_goes_to_prerequisite_and_back(before, after, edit tx)
    only_answers_or_teacher_move_her(before, after, edit tx)
    she_needs_help_until_she_mends(before, after, edit tx)

    // The problems that she's asked
    problem_comes_from_her_skill(before, after, edit tx)
    problem_waits_until_answered(before, after, edit tx)

    // Assignments
    only_teacher_sets_up_assignment(before, after, edit tx)
    only_teacher_says_who_has_assignment(before, after, edit tx)
    assignment_keeps_skill_and_target(before, after, edit tx)
    assignment_counts_only_her_answers(before, after, edit tx)
    assignment_counts_every_answer(before, after, edit tx)

    // Checked on every change, but not proved
    her_work_goes_with_her(before, after, edit tx)
    assignment_needs_skill_and_pupils(before, after, edit tx)
    skill_keeps_its_kind(before, after, edit tx)
    nobody_is_left_on_lost_step(before, after, edit tx)

    // This asks nothing, but the proofs need it. A function only passes the `proved require` lines
    // of those that it calls on to its own callers, here the mutations, if it has such a line too.
    proved require true
  }
}

// ## Temporary passwords

fn temporary_password_changes_no_work(before: State, after: State, edit tx: Tx) {
  // A new table won't compile until it's listed here.
  State { classes, progress, attempts, assignments, tallies, names: _, temporary_passwords: _ } =
    after
  holds = not before.temporary_passwords.has(tx.user_id)
    or (classes.all_changes(before.classes, (_, _, _) => false)
      and progress.all_changes(before.progress, (_, _, _) => false)
      and attempts.all_changes(before.attempts, (_, _, _) => false)
      and assignments.all_changes(before.assignments, (_, _, _) => false)
      and tallies.all_changes(before.tallies, (_, _, _) => false))
  kept = tx.keeps_rule("a temporary password changes no class or work", holds)
  proved require kept
}

fn password_is_temporary_until_she_chooses(before: State, after: State, edit tx: Tx) {
  holds = after.temporary_passwords.all_changes(
    before.temporary_passwords,
    (id, _, now) => now is not none or id == tx.user_id,
  )
  kept = tx.keeps_rule("a password is temporary until she chooses her own", holds)
  proved require kept
}

// ## Who may change what

fn only_admin_sets_others_names(before: State, after: State, edit tx: Tx) {
  holds = after.names.all_changes(
    before.names,
    (id, _, _) => id == tx.user_id or tx.role >= Role.admin.rank(),
  )
  kept = tx.keeps_rule("only an admin can set someone else's name", holds)
  proved require kept
}

fn only_teacher_sets_up_class(before: State, after: State, edit tx: Tx) {
  holds = after.classes.all_changes(before.classes, (_, was, now) => {
    (was is none or is_by_teacher(tx, was)) and (now is none or is_by_teacher(tx, now))
  })

  kept = tx.keeps_rule("only its teacher can set up a class", holds)
  proved require kept
}

fn only_she_and_teacher_change_progress(before: State, after: State, edit tx: Tx) {
  holds = after.progress.all_changes(before.progress, ((class_id, pupil_id), _, row) => {
    (row is none or row?.owner == pupil_id)
      and (pupil_id == tx.user_id or is_by_teacher(tx, before.classes.get(class_id)))
  })

  kept = tx.keeps_rule("only a pupil and her teacher can change her progress", holds)
  proved require kept
}

// Otherwise a teacher could put any pupil in their class, and then replace her password.
fn only_she_joins_class(before: State, after: State, edit tx: Tx) {
  holds = after.progress.all_changes(before.progress, ((_, pupil_id), was, now) => {
    was is not none or now is none or pupil_id == tx.user_id
  })

  kept = tx.keeps_rule("only a pupil herself can join a class", holds)
  proved require kept
}

fn only_she_answers(before: State, after: State, edit tx: Tx) {
  holds = after.attempts.all_changes(before.attempts, ((class_id, pupil_id, _), _, row) => {
    if row is some(attempt) { return pupil_id == tx.user_id and attempt.owner == pupil_id }
    pupil_id == tx.user_id or is_by_teacher(tx, before.classes.get(class_id))
  })

  kept = tx.keeps_rule("only a pupil herself can answer her problems", holds)
  proved require kept
}

// ## Saved answers

fn marked_answer_never_changes(before: State, after: State, edit tx: Tx) {
  holds = after.attempts.all_changes(before.attempts, (_, was, now) => was is none or now is none)
  kept = tx.keeps_rule("a marked answer never changes", holds)
  proved require kept
}

// As a `where` on Attempt, this would stop every proof about a change that removes one.
fn answer_is_marked_exactly(before: State, after: State, edit tx: Tx) {
  holds = after.attempts.all_changes(before.attempts, (_, _, row) => {
    attempt = answer_in(row else return true)
    attempt.is_right == attempt.problem.is_solved_by(attempt.given)
  })

  kept = tx.keeps_rule("an answer is marked right just when it is", holds)
  proved require kept
}

fn answer_is_read_as_meant(before: State, after: State, edit tx: Tx) {
  holds = after.attempts.all_changes(before.attempts, (_, _, row) => {
    is_read_as_meant(answer_in(row else return true))
  })

  kept = tx.keeps_rule("the number that's marked is the one she meant", holds)
  proved require kept
}

// Otherwise an answer could be dropped in one change, and saved with another mark in the next.
fn answer_uses_up_waiting_problem(before: State, after: State, edit tx: Tx) {
  holds = after.attempts.all_changes(before.attempts, ((class_id, pupil_id, number), _, row) => {
    attempt = answer_in(row else return true)
    (was, now) = her_progress(before, after, class_id, pupil_id)
    was.number == number and was.problem() == attempt.problem and now.number > number
  })

  kept = tx.keeps_rule("an answer is to her waiting problem, and uses it up", holds)
  proved require kept
}

fn answer_is_only_dropped_for_room(before: State, after: State, edit tx: Tx) {
  holds = after.attempts.all_changes(before.attempts, ((class_id, pupil_id, _), _, row) => {
    row is not none
      or not after.progress.has((class_id, pupil_id))
      or after.attempts.count_under((class_id, pupil_id)) >= kept_attempts
  })

  kept = tx.keeps_rule("an answer is only dropped to make room, or when she leaves", holds)
  proved require kept
}

// ## Her counts in each skill

fn answer_counts_once(before: State, after: State, edit tx: Tx) {
  holds = after.attempts.all_changes(before.attempts, ((class_id, pupil_id, _), _, row) => {
    attempt = answer_in(row else return true)
    class = after.classes.get(class_id) else return false
    (was, now) = her_progress(before, after, class_id, pupil_id)
    counts_once(was.journey, now.journey, attempt.is_right, class.pace)
  })

  kept = tx.keeps_rule("each problem counts once, as it was marked", holds)
  proved require kept
}

fn nothing_else_counts(before: State, after: State, edit tx: Tx) {
  holds = after.progress.all_changes(before.progress, ((class_id, pupil_id), old_row, new_row) => {
    was = contents(old_row)
    if new_row is none or has_just_answered(before, after, class_id, pupil_id, was) { return true }
    class = after.classes.get(class_id) else return false
    now = contents(new_row)
    now.number >= was.number and keeps_records(was.journey, now.journey, class.curriculum)
  })

  kept = tx.keeps_rule("each problem counts once, and nothing else counts", holds)
  proved require kept
}

// ## Detours, and needing help

fn detour_goes_to_prerequisite_and_back(before: State, after: State, edit tx: Tx) {
  holds = after.attempts.all_changes(before.attempts, ((class_id, pupil_id, _), _, row) => {
    attempt = answer_in(row else return true)
    class = after.classes.get(class_id) else return false
    (was, now) = her_progress(before, after, class_id, pupil_id)
    is_fair_move(was.journey, now.journey.trail, attempt.is_right, class.curriculum, class.pace)
  })

  kept =
    tx.keeps_rule("a detour goes only to a prerequisite, and back to where she left off", holds)
  proved require kept
}

fn only_answers_or_teacher_move_her(before: State, after: State, edit tx: Tx) {
  holds = after.progress.all_changes(before.progress, ((class_id, pupil_id), old_row, new_row) => {
    is_teacher = is_by_teacher(tx, before.classes.get(class_id))
    if new_row is none { return is_teacher }  // Or she could leave the class, and join afresh.
    was = contents(old_row)
    has_just_answered(before, after, class_id, pupil_id, was)
      or keeps_trail(was.journey.trail, contents(new_row).journey.trail, is_teacher)
  })

  kept = tx.keeps_rule("only her answers move her on a detour, unless her teacher ends it", holds)
  proved require kept
}

fn she_needs_help_until_she_mends(before: State, after: State, edit tx: Tx) {
  holds = after.progress.all_changes(before.progress, ((class_id, _), old_row, new_row) => {
    if new_row is none { return true }
    class = after.classes.get(class_id) else return false
    keeps_need_for_help(contents(old_row).journey, contents(new_row).journey, class.pace)
  })

  kept = tx.keeps_rule("she needs help until she mends or masters that skill", holds)
  proved require kept
}

// ## The problems that she's asked

fn problem_comes_from_her_skill(before: State, after: State, edit tx: Tx) {
  holds = after.progress.all_changes(before.progress, ((class_id, _), old_row, new_row) => {
    if new_row is none { return true }
    class = after.classes.get(class_id) else return false
    has_fitting_problem(contents(old_row), contents(new_row), class.curriculum)
  })

  kept = tx.keeps_rule("her problem comes from the skill that she's on", holds)
  proved require kept
}

fn problem_waits_until_answered(before: State, after: State, edit tx: Tx) {
  holds = after.progress.all_changes(before.progress, ((class_id, pupil_id), old_row, new_row) => {
    if new_row is none { return true }
    class = after.classes.get(class_id) else return false
    was = contents(old_row)
    is_answered = has_just_answered(before, after, class_id, pupil_id, was)
    keeps_problems(was, contents(new_row), class.curriculum, is_answered)
  })

  kept = tx.keeps_rule("she only gets rid of a problem by answering it", holds)
  proved require kept
}

// ## Assignments

fn only_teacher_sets_up_assignment(before: State, after: State, edit tx: Tx) {
  holds = after.assignments.all_changes(
    before.assignments,
    ((class_id, _), _, _) => is_by_teacher(tx, before.classes.get(class_id)),
  )
  kept = tx.keeps_rule("only its teacher can set up an assignment", holds)
  proved require kept
}

fn only_teacher_says_who_has_assignment(before: State, after: State, edit tx: Tx) {
  holds = after.tallies.all_changes(before.tallies, ((class_id, _, pupil_id), was, now) => {
    (now is none or now?.owner == pupil_id)
      and ((was is not none and now is not none) or is_by_teacher(tx, before.classes.get(class_id)))
  })

  kept = tx.keeps_rule("only its teacher can say who has an assignment", holds)
  proved require kept
}

fn assignment_keeps_skill_and_target(before: State, after: State, edit tx: Tx) {
  holds = after.assignments.all_changes(before.assignments, (_, was, row) => {
    now = row else return true
    (was is none or (was?.skill == now.skill and was?.target == now.target))
      and (was?.due == now.due or now.due > tx.now)
  })

  kept = tx.keeps_rule("its skill and target stay, and a new due time is one that's ahead", holds)
  proved require kept
}

fn assignment_counts_only_her_answers(before: State, after: State, edit tx: Tx) {
  holds = after.tallies.all_changes(
    before.tallies,
    ((class_id, id, pupil_id), old_row, new_row) => {
      now = tally_in(new_row else return true)
      was = tally_in(old_row else return now == Tally {})
      work = contents(before.progress.get((class_id, pupil_id)))
      assigned = before.assignments.get((class_id, id)) else return false
      attempt = answer_in(after.attempts.get((class_id, pupil_id, work.number)) else return false)
      has_just_answered(before, after, class_id, pupil_id, work)
        and work.journey.trail.last() == assigned.skill
        and counts_toward(was, now, attempt, assigned.target)
    },
  )

  kept = tx.keeps_rule(
    "an assignment's counts start at 0, and only her answers in its skill add to them",
    holds,
  )
  proved require kept
}

fn assignment_counts_every_answer(before: State, after: State, edit tx: Tx) {
  holds = after.attempts.all_changes(before.attempts, ((class_id, pupil_id, _), _, row) => {
    attempt = answer_in(row else return true)
    skill = contents(before.progress.get((class_id, pupil_id))).journey.trail.last()
    before.assignments.keys_in(:under(class_id)).all(((_, id)) => {
      assigned = before.assignments.get((class_id, id)) else return true
      if assigned.skill != skill { return true }
      was = tally_in(before.tallies.get((class_id, id, pupil_id)) else return true)
      now = tally_in(after.tallies.get((class_id, id, pupil_id)) else return false)
      was.finished_at is not none or counts_toward(was, now, attempt, assigned.target)
    })
  })

  kept =
    tx.keeps_rule("an answer counts toward each of her unfinished assignments in its skill", holds)
  proved require kept
}

// ## Checked on every change, but not proved

fn her_work_goes_with_her(before: State, after: State, edit tx: Tx) {
  holds = after.classes.all_changes(
    before.classes,
    (id, _, now) => now is not none or after.progress.count_under(id) == 0,
  )
    and after.progress.all_changes(
      before.progress,
      (key, _, now) => now is not none or after.attempts.count_under(key) == 0,
    )
  tx.guard_rule("her work goes when she or her class does", holds)
}

// Each link can be broken from either end.
fn assignment_needs_skill_and_pupils(before: State, after: State, edit tx: Tx) {
  State { classes, progress, assignments, tallies, .. } = after
  holds = assignments.all_changes(before.assignments, (key, _, now) => {
    assigned = now else return tallies.count_under(key) == 0
    classes.get(key.0) is some(class) and class.curriculum.has(assigned.skill)
  })
    and classes.all_changes(before.classes, (class_id, _, now) => {
      class = now else return assignments.count_under(class_id) == 0
      assignments.all().under(class_id).values().all(it => class.curriculum.has(it.skill))
    })
    and tallies.all_changes(before.tallies, ((class_id, id, pupil_id), _, now) => {
      now is none or (assignments.has((class_id, id)) and progress.has((class_id, pupil_id)))
    })
    and progress.all_changes(before.progress, ((class_id, pupil_id), _, now) => {
      now is not none
        or assignments.keys_in(:under(class_id))
          .all(((_, id)) => not tallies.has((class_id, id, pupil_id)))
    })

  tx.guard_rule("an assignment needs its skill, and its pupils' place in the class", holds)
}

fn skill_keeps_its_kind(before: State, after: State, edit tx: Tx) {
  holds = after.classes.all_changes(before.classes, (_, old_class, new_class) => {
    (some(was), some(now)) = (old_class, new_class) else return true
    was.curriculum.skills.all(
      skill => now.curriculum.skills.all(
        other => other.id != skill.id or other.recipe.kind == skill.recipe.kind
      )
    )
  })

  tx.guard_rule("a skill's kind of problem never changes", holds)
}

fn nobody_is_left_on_lost_step(before: State, after: State, edit tx: Tx) {
  holds = after.classes.all_changes(before.classes, (id, _, now) => {
    class = now else return true
    after.progress.all().under(id).values().all(row => {
      work = contents(row)
      follows_skills(work.journey.trail, class.curriculum)
        and work.waiting.all((skill_id, _) => class.curriculum.has(skill_id))
    })
  })

  tx.guard_rule("a change to the skills leaves nobody on a lost step", holds)
}

// ## What the rules share

// Her progress before the change, and after it.
fn her_progress(
  before: State,
  after: State,
  class_id: Text,
  pupil_id: Text,
) -> (Progress, Progress) {
  key = (class_id, pupil_id)
  (contents(before.progress.get(key)), contents(after.progress.get(key)))
}

// Whether this change saved an answer to the problem that she was being asked in `was`.
fn has_just_answered(
  before: State,
  after: State,
  class_id: Text,
  pupil_id: Text,
  was: Progress,
) -> Bool {
  key = (class_id, pupil_id, was.number)
  after.attempts.has(key) and not before.attempts.has(key)
}

fn is_by_teacher(tx: Tx, class: Class?) -> Bool {
  tx.role >= Role.admin.rank()
    or (tx.role >= Role.teacher.rank() and class?.teacher_id == tx.user_id)
}

// These three are public for proofs. The claim in main.stet keeps any other code from calling them.
pub fn contents(row: Private<Progress>?) -> Progress {
  stored = row else return Progress {}
  stored.read(private_rows.read_as(stored.owner)) else panic("its owner can read it")
}

pub fn answer_in(row: Private<Attempt>) -> Attempt {
  row.read(private_rows.read_as(row.owner)) else panic("its owner can read it")
}

pub fn tally_in(row: Private<Tally>) -> Tally {
  row.read(private_rows.read_as(row.owner)) else panic("its owner can read it")
}
