// The rules that every change has to follow, whichever mutation makes it. If one is broken, nothing
// is saved. They don't call access.stet or decide as journey.stet does, so that a mistake there
// isn't here too.
part of state

pub State is saved_state.Stored {
  keeps_members = true
  keeps_jobs = true
  staff_role = Role.teacher.rank()  // The lowest rank for an export that takes `Staff`.

  // Each rule is checked on every change. Those that say `proved` are proved for every mutation
  // too.
  fn rules(before: State, after: State, edit tx: saved_state.Tx) {
    State { names, classes, progress, attempts, assignments, tallies, temporary_passwords } = after

    waits_for_password = not before.temporary_passwords.has(tx.user_id)
      or (classes.all_changes(before.classes, (_, _, _) => false)
        and progress.all_changes(before.progress, (_, _, _) => false)
        and attempts.all_changes(before.attempts, (_, _, _) => false)
        and assignments.all_changes(before.assignments, (_, _, _) => false)
        and tallies.all_changes(before.tallies, (_, _, _) => false))

    kept_out = tx.keeps_rule("a temporary password changes no class or work", waits_for_password)
    proved require kept_out

    own_password = temporary_passwords.all_changes(
      before.temporary_passwords,
      (id, _, now) => now is not none or id == tx.user_id,
    )
    kept_password = tx.keeps_rule("a password is temporary until she chooses her own", own_password)
    proved require kept_password

    own_name = names.all_changes(
      before.names,
      (id, _, _) => id == tx.user_id or tx.role >= Role.admin.rank(),
    )
    kept_names = tx.keeps_rule("only an admin can set someone else's name", own_name)
    proved require kept_names

    own_classes = classes.all_changes(before.classes, (_, was, now) => {
      (was is none or is_by_teacher(tx, was)) and (now is none or is_by_teacher(tx, now))
    })

    kept_classes = tx.keeps_rule("only its teacher can set up a class", own_classes)
    proved require kept_classes

    own_progress = progress.all_changes(before.progress, ((class_id, pupil_id), _, row) => {
      (row is none or row?.owner == pupil_id)
        and (pupil_id == tx.user_id or is_by_teacher(tx, before.classes.get(class_id)))
    })

    kept_progress =
      tx.keeps_rule("only a pupil and her teacher can change her progress", own_progress)
    proved require kept_progress

    // Otherwise a teacher could put any pupil in their class, and then replace her password.
    joins_herself = progress.all_changes(before.progress, ((_, pupil_id), was, now) => {
      was is not none or now is none or pupil_id == tx.user_id
    })

    kept_joining = tx.keeps_rule("only a pupil herself can join a class", joins_herself)
    proved require kept_joining

    own_answers = attempts.all_changes(before.attempts, ((class_id, pupil_id, _), _, row) => {
      if row is some(attempt) { return pupil_id == tx.user_id and attempt.owner == pupil_id }
      pupil_id == tx.user_id or is_by_teacher(tx, before.classes.get(class_id))
    })

    kept_answers = tx.keeps_rule("only a pupil herself can answer her problems", own_answers)
    proved require kept_answers

    marks_stand = attempts.all_changes(before.attempts, (_, was, now) => was is none or now is none)
    kept_marks = tx.keeps_rule("a marked answer never changes", marks_stand)
    proved require kept_marks

    // As a `where` on Attempt, this would stop every proof about a change that removes one.
    marked_exactly = attempts.all_changes(before.attempts, (_, _, row) => {
      attempt = answer_in(row else return true)
      attempt.is_right == attempt.problem.is_solved_by(attempt.given)
    })

    kept_exact = tx.keeps_rule("an answer is marked right just when it is", marked_exactly)
    proved require kept_exact

    read_as_meant = attempts.all_changes(before.attempts, (_, _, row) => {
      is_read_as_meant(answer_in(row else return true))
    })

    kept_meaning = tx.keeps_rule("the number that's marked is the one she meant", read_as_meant)
    proved require kept_meaning

    // Otherwise an answer could be dropped in one change, and saved with another mark in the next.
    was_asked = attempts.all_changes(before.attempts, ((class_id, pupil_id, number), _, row) => {
      attempt = row else return true
      was = contents(before.progress.get((class_id, pupil_id)))
      now = contents(progress.get((class_id, pupil_id)))
      was.number == number and was.problem() == answer_in(attempt).problem and now.number > number
    })

    kept_asked = tx.keeps_rule("an answer is to her waiting problem, and uses it up", was_asked)
    proved require kept_asked

    counted_once = attempts.all_changes(before.attempts, ((class_id, pupil_id, _), _, row) => {
      attempt = answer_in(row else return true)
      class = classes.get(class_id) else return false
      was = contents(before.progress.get((class_id, pupil_id)))
      now = contents(progress.get((class_id, pupil_id)))
      counts_once(was.journey, now.journey, attempt.is_right, class.pace)
    })

    kept_counts = tx.keeps_rule("each problem counts once, as it was marked", counted_once)
    proved require kept_counts

    records_stand = progress.all_changes(before.progress, ((class_id, pupil_id), was, now) => {
      waiting = (class_id, pupil_id, contents(was).number)
      if now is none or (attempts.has(waiting) and not before.attempts.has(waiting)) { return true }
      class = classes.get(class_id) else return false
      contents(now).number >= contents(was).number
        and keeps_records(contents(was).journey, contents(now).journey, class.curriculum)
    })

    kept_records = tx.keeps_rule("each problem counts once, and nothing else counts", records_stand)
    proved require kept_records

    moves_fairly = attempts.all_changes(before.attempts, ((class_id, pupil_id, _), _, row) => {
      attempt = answer_in(row else return true)
      class = classes.get(class_id) else return false
      was = contents(before.progress.get((class_id, pupil_id)))
      now = contents(progress.get((class_id, pupil_id)))
      is_fair_move(was.journey, now.journey.trail, attempt.is_right, class.curriculum, class.pace)
    })

    kept_moves = tx.keeps_rule(
      "a detour goes only to a prerequisite, and back to where she left off",
      moves_fairly,
    )
    proved require kept_moves

    trails_stand = progress.all_changes(before.progress, ((class_id, pupil_id), was, now) => {
      is_teacher = is_by_teacher(tx, before.classes.get(class_id))
      if now is none { return is_teacher }  // Or she could leave the class, and join afresh.
      waiting = (class_id, pupil_id, contents(was).number)
      if attempts.has(waiting) and not before.attempts.has(waiting) { return true }
      keeps_trail(contents(was).journey.trail, contents(now).journey.trail, is_teacher)
    })

    kept_trails = tx.keeps_rule(
      "only her answers move her on a detour, unless her teacher ends it",
      trails_stand,
    )
    proved require kept_trails

    asked_fairly = progress.all_changes(before.progress, ((class_id, _), was, now) => {
      if now is none { return true }
      class = classes.get(class_id) else return false
      has_fitting_problem(contents(was), contents(now), class.curriculum)
    })

    kept_problems = tx.keeps_rule("her problem comes from the skill that she's on", asked_fairly)
    proved require kept_problems

    skips_nothing = progress.all_changes(before.progress, ((class_id, pupil_id), was, now) => {
      if now is none { return true }
      class = classes.get(class_id) else return false
      waiting = (class_id, pupil_id, contents(was).number)
      is_answered = attempts.has(waiting) and not before.attempts.has(waiting)
      keeps_problems(contents(was), contents(now), class.curriculum, is_answered)
    })

    kept_unanswered = tx.keeps_rule("she only gets rid of a problem by answering it", skips_nothing)
    proved require kept_unanswered

    help_stands = progress.all_changes(before.progress, ((class_id, _), was, now) => {
      if now is none { return true }
      class = classes.get(class_id) else return false
      keeps_need_for_help(contents(was).journey, contents(now).journey, class.pace)
    })

    kept_help = tx.keeps_rule("she needs help until she mends or masters that skill", help_stands)
    proved require kept_help

    kept_history = tx.keeps_rule(
      "an answer is only dropped to make room, or when she leaves",
      loses_no_answer(before, after),
    )
    proved require kept_history

    own_assignments = assignments.all_changes(
      before.assignments,
      ((class_id, _), _, _) => is_by_teacher(tx, before.classes.get(class_id)),
    )
    kept_setting = tx.keeps_rule("only its teacher can set up an assignment", own_assignments)
    proved require kept_setting

    own_tallies = tallies.all_changes(before.tallies, ((class_id, _, pupil_id), was, now) => {
      (now is none or now?.owner == pupil_id)
        and ((was is not none and now is not none)
          or is_by_teacher(tx, before.classes.get(class_id)))
    })

    kept_giving = tx.keeps_rule("only its teacher can say who has an assignment", own_tallies)
    proved require kept_giving

    fair_terms = assignments.all_changes(before.assignments, (_, was, row) => {
      now = row else return true
      (was is none or (was?.skill == now.skill and was?.target == now.target))
        and (was?.due == now.due or now.due > tx.now)
    })

    kept_terms =
      tx.keeps_rule("its skill and target stay, and a new due time is one that's ahead", fair_terms)
    proved require kept_terms

    only_answers = tallies.all_changes(
      before.tallies,
      ((class_id, id, pupil_id), old_row, new_row) => {
        now = tally_in(new_row else return true)
        was = tally_in(old_row else return now == Tally {})
        work = contents(before.progress.get((class_id, pupil_id)))
        waiting = (class_id, pupil_id, work.number)
        assigned = before.assignments.get((class_id, id)) else return false
        attempt = answer_in(attempts.get(waiting) else return false)
        not before.attempts.has(waiting)
          and work.journey.trail.last() == assigned.skill
          and counts_toward(was, now, attempt, assigned.target)
      },
    )

    kept_tallies = tx.keeps_rule(
      "an assignment's counts start at 0, and only her answers in its skill add to them",
      only_answers,
    )
    proved require kept_tallies

    kept_credit = tx.keeps_rule(
      "an answer counts toward each of her unfinished assignments in its skill",
      counts_every_answer(before, after),
    )
    proved require kept_credit

    tx.guard_rule("her work goes when she or her class does", leaves_no_work(before, after))
    tx.guard_rule(
      "an assignment needs its skill, and its pupils' place in the class",
      leaves_no_assignment(before, after),
    )
    tx.guard_rule("a skill's kind of problem never changes", keeps_kinds(before, after))
    tx.guard_rule(
      "a change to the skills leaves nobody on a lost step",
      strands_nobody(before, after),
    )
  }
}

fn loses_no_answer(before: State, after: State) -> Bool {
  after.attempts.all_changes(before.attempts, ((class_id, pupil_id, _), _, row) => {
    row is not none
      or not after.progress.has((class_id, pupil_id))
      or after.attempts.count_under((class_id, pupil_id)) >= kept_attempts
  })
}

fn leaves_no_work(before: State, after: State) -> Bool {
  after.classes.all_changes(
    before.classes,
    (id, _, now) => now is not none or after.progress.count_under(id) == 0,
  )
    and after.progress.all_changes(
      before.progress,
      (key, _, now) => now is not none or after.attempts.count_under(key) == 0,
    )
}

fn counts_every_answer(before: State, after: State) -> Bool {
  after.attempts.all_changes(before.attempts, ((class_id, pupil_id, _), _, row) => {
    attempt = answer_in(row else return true)
    skill = contents(before.progress.get((class_id, pupil_id))).journey.trail.last()
    before.assignments.keys_in(:under(class_id)).all(((_, id)) => {
      assigned = before.assignments.get((class_id, id)) else return true
      if assigned.skill != skill { return true }
      was = tally_in(before.tallies.get((class_id, id, pupil_id)) else return true)
      now = tally_in(after.tallies.get((class_id, id, pupil_id)) else return false)
      was.finished_at is not none or counts_toward(was, now, attempt, assigned.target)
    })
  })
}

// Each link can be broken from either end.
fn leaves_no_assignment(before: State, after: State) -> Bool {
  State { classes, progress, assignments, tallies, .. } = after
  assignments.all_changes(before.assignments, (key, _, now) => {
    assigned = now else return tallies.count_under(key) == 0
    classes.get(key.0) is some(class) and class.curriculum.has(assigned.skill)
  })
    and classes.all_changes(before.classes, (class_id, _, now) => {
      class = now else return assignments.count_under(class_id) == 0
      assignments.all().under(class_id).values().all(it => class.curriculum.has(it.skill))
    })
    and tallies.all_changes(before.tallies, ((class_id, id, pupil_id), _, now) => {
      now is none or (assignments.has((class_id, id)) and progress.has((class_id, pupil_id)))
    })
    and progress.all_changes(before.progress, ((class_id, pupil_id), _, now) => {
      now is not none
        or assignments.keys_in(:under(class_id))
          .all(((_, id)) => not tallies.has((class_id, id, pupil_id)))
    })
}

fn keeps_kinds(before: State, after: State) -> Bool {
  after.classes.all_changes(before.classes, (_, old_class, new_class) => {
    (some(was), some(now)) = (old_class, new_class) else return true
    was.curriculum.skills.all(
      skill => now.curriculum.skills.all(
        other => other.id != skill.id or other.recipe.kind == skill.recipe.kind
      )
    )
  })
}

fn strands_nobody(before: State, after: State) -> Bool {
  after.classes.all_changes(before.classes, (id, _, now) => {
    class = now else return true
    after.progress.all().under(id).values().all(row => {
      work = contents(row)
      follows_skills(work.journey.trail, class.curriculum)
        and work.waiting.all((skill_id, _) => class.curriculum.has(skill_id))
    })
  })
}

fn is_by_teacher(tx: saved_state.Tx, class: Class?) -> Bool {
  tx.role >= Role.admin.rank()
    or (tx.role >= Role.teacher.rank() and class?.teacher_id == tx.user_id)
}

// These three are public for proofs. The claim in main.stet keeps any other code from calling them.
pub fn contents(row: Private<Progress>?) -> Progress {
  stored = row else return Progress {}
  stored.read(private_rows.read_as(stored.owner)) else panic("its owner can read it")
}

pub fn answer_in(row: Private<Attempt>) -> Attempt {
  row.read(private_rows.read_as(row.owner)) else panic("its owner can read it")
}

pub fn tally_in(row: Private<Tally>) -> Tally {
  row.read(private_rows.read_as(row.owner)) else panic("its owner can read it")
}
