// These tests break each rule in `State.rules` on purpose. The mutations never do, so nothing else
// would notice if a rule were weakened or removed.

import ../share/curriculum { diamond, skill_of }
import ../share/fraction { whole }
import ../share/journey { Journey }
import ../share/problem { Problem }
import ../share/record { Record, Standing }

// Tess teaches Room 5. Ann is on a detour there, from skill 4 to skill 2. She has answered problem
// 6, and problem 7 is waiting.
fn sample_state() -> State {
  var sample = State {}
  sample.classes.insert("room-5", class_of("tess"))
  var journey = Journey { trail: [4, 2] }
  journey.records[4] = Record { answered: 3 }
  journey.records[2] = Record { answered: 1, right: 1, successes: 1 }
  var work = Progress { journey, number: 7 }
  work.waiting[2] = :least_common_multiple(4, 6)
  sample.progress.insert(("room-5", "ann"), Private("ann", work))
  put_attempt(edit sample, 6)
  sample
}

fn off_detour() -> State {
  var sample = sample_state()
  put_trail(edit sample, [4])
  sample
}

fn edit_work(edit db: State, make_edit: fn(edit Progress)) {
  var work = contents(db.progress.get(("room-5", "ann")))
  make_edit(edit work)
  db.progress.put(("room-5", "ann"), Private("ann", work))
}

// Moves her, and asks her a problem there.
fn put_trail(edit db: State, trail: [SkillId]) {
  edit_work(edit db, work => {
    work.journey.trail = trail
    work.ask_next(diamond())
  })
}

fn put_record(edit db: State, id: SkillId, record: Record) {
  edit_work(edit db, work => { work.journey.records[id] = record })
}

fn put_attempt(
  edit db: State,
  number: Int,
  given: Int = 24,
  problem: Problem = :least_common_multiple(4, 6),
) {
  attempt = Attempt {
    skill: "Multiples",
    problem,
    typed: "{given}",
    given: whole(given),
    is_right: given == 12,
    slip: none,
    turn: :carry_on,
    next_skill: "Multiples",
    at: Moment.epoch(),
  }

  db.attempts.put(("room-5", "ann", number), Private("ann", attempt))
}

const after_miss = Record { answered: 2, right: 1, misses: 1 }
const after_success = Record { answered: 2, right: 2, successes: 2 }

fn answer_waiting_problem(edit db: State, is_right: Bool = false, record: Record = after_miss) {
  put_attempt(edit db, 7, given: if is_right { 12 } else { 24 })
  put_record(edit db, 2, record)
  edit_work(edit db, work => { work.number = 8 })
}

fn class_of(teacher_id: Str) -> Class {
  Class { teacher_id, name: "Room 5", code: "code of {teacher_id}", curriculum: diamond() }
}

table role_of(user_id: Str) -> Role {
  "admin"         => :admin
  "tess" or "tom" => :teacher
  else            => :pupil
}

// Returns the name of the rule that stops `user_id` from making this edit, or "" if none does.
fn broken_rule(user_id: Str, make_edit: fn(edit State), before: State = sample_state()) -> Text {
  var after = copy before
  var tx = saved_state.fake_tx(user_id, Moment.epoch(), role_of(user_id).rank())
  make_edit(edit after)
  saved_state.run_rules(before, after, edit tx)
  if tx.broken_rule is some(rule) { "{rule.text()}" } else { "" }
}

fn with_temporary_password(user_id: Str) -> State {
  var sample = sample_state()
  sample.temporary_passwords.put(user_id, ())
  sample
}

test "a temporary password changes no class or work" {
  (ann, tess) = (with_temporary_password("ann"), with_temporary_password("tess"))
  broken = [
    broken_rule("ann", db => answer_waiting_problem(edit db), before: ann),
    broken_rule(
      "ann",
      db => db.progress.insert(("room-6", "ann"), Private("ann", Progress {})),
      before: ann,
    ),
    broken_rule("tess", db => put_skills(edit db, Curriculum {}), before: tess),
    broken_rule("tess", db => put_assignment(edit db), before: tess),
    broken_rule("tess", db => put_tally(edit db, Tally {}), before: tess),
  ]
  expect broken.all(rule => rule.contains("a temporary password"))
  expect broken_rule("tess", db => put_trail(edit db, [4]), before: ann) == ""
}

test "a password is temporary until she chooses her own" {
  (user_id, before) = (each("ann", "tess", "admin", ""), with_temporary_password("ann"))
  rule = broken_rule(user_id, db => db.temporary_passwords.remove("ann"), before: before)
  expect if user_id == "ann" { rule == "" } else { rule.contains("until she chooses") }
}

test "only an admin can set someone else's name" {
  expect broken_rule(each("ann", "admin"), db => db.names.put("ann", "Ann")) == ""
  expect broken_rule(each("bo", "tess"), db => db.names.put("ann", "Ann")).contains("else's name")
}

test "only its teacher can set up a class" {
  rule = "only its teacher can set up a class"
  expect broken_rule(each("tess", "admin"), db => db.classes.put("room-5", Class {
    ..class_of("tess"),
    name: "Owls",
  })) == ""

  expect broken_rule(each("tom", "ann"), db => db.classes.remove("room-5")).contains(rule)
  expect broken_rule("tom", db => db.classes.put("room-5", class_of("tom"))).contains(rule)
  expect broken_rule("ann", db => db.classes.put("room-6", class_of("ann"))).contains(rule)
}

test "only a pupil and her teacher can change her progress" {
  expect broken_rule(each("tess", "admin"), db => put_trail(edit db, [4])) == ""
  expect broken_rule("ann", db => put_trail(edit db, [3]), before: off_detour()) == ""
  expect broken_rule(each("bo", "tom"), db => put_trail(edit db, [4])).contains("her progress")
}

test "only a pupil herself can join a class" {
  user_id = each("bo", "tess", "admin")
  rule =
    broken_rule(user_id, db => db.progress.insert(("room-5", "bo"), Private("bo", Progress {})))
  expect if user_id == "bo" { rule == "" } else { rule.contains("herself can join") }
}

test "only a pupil herself can answer her problems" {
  expect broken_rule("ann", db => answer_waiting_problem(edit db)) == ""
  expect broken_rule(each("tess", "admin"), db => answer_waiting_problem(edit db))
    .contains("herself")
  expect broken_rule("bo", db => db.attempts.remove(("room-5", "ann", 6))).contains("herself")
}

test "a marked answer never changes" {
  expect broken_rule("ann", db => put_attempt(edit db, 6, given: 12)).contains("never changes")
}

test "an answer is marked right just when it is" {
  // put_attempt marks only 12 as right, and this problem's answer is 24.
  expect broken_rule(
    "ann",
    db => put_attempt(edit db, 7, given: each(12, 24), problem: :least_common_multiple(3, 8)),
  ).contains("marked right")
}

test "the number that's marked is the one she meant" {
  (typed, problem) =
    each(("21", Problem.least_common_multiple(4, 6)), ("24/2", Problem.missing_top(whole(6), 2)))
  rule = broken_rule("ann", db => {
    put_attempt(edit db, 7, given: 12, problem: problem)
    saved = answer_in(db.attempts.get(("room-5", "ann", 7)) else panic("it was just put there"))
    db.attempts.put(("room-5", "ann", 7), Private("ann", Attempt { ..saved, typed }))
  })

  expect rule.contains("the one she meant")
}

test "an answer is to her waiting problem, and uses it up" {
  rule = "her waiting problem"
  expect broken_rule("ann", db => put_attempt(edit db, each(5, 7, 8))).contains(rule)
  expect broken_rule("ann", db => {
    answer_waiting_problem(edit db)
    put_attempt(edit db, 7, problem: :least_common_multiple(3, 4))
  }).contains(rule)
}

test "an answer is only dropped to make room, or when she leaves" {
  expect broken_rule(each("ann", "tess"), db => db.attempts.remove(("room-5", "ann", 6)))
    .contains("only dropped")
  expect broken_rule("tess", db => remove_ann(edit db)) == ""
}

fn remove_ann(edit db: State) {
  db.progress.remove(("room-5", "ann"))
  db.attempts.remove(("room-5", "ann", 6))
}

const counts_rule = "each problem counts once"

test "a miss counts once, as a miss" {
  miscounted = each(
    Record { ..after_miss, answered: each(1, 3) },
    Record { ..after_miss, right: each(0, 2) },
    Record { ..after_miss, misses: each(0, 2) },
    Record { ..after_miss, successes: 1 },
  )
  expect broken_rule("ann", db => answer_waiting_problem(edit db, record: miscounted))
    .contains(counts_rule)
}

test "a success counts once, as a success" {
  expect broken_rule("ann", db => answer_waiting_problem(edit db, true, after_success)) == ""
  miscounted = each(
    Record { ..after_success, answered: each(1, 3) },
    Record { ..after_success, right: each(1, 3) },
    Record { ..after_success, successes: each(1, 3) },
    Record { ..after_success, misses: 1 },
  )
  expect broken_rule("ann", db => answer_waiting_problem(edit db, true, miscounted))
    .contains(counts_rule)
}

test "no other count changes or is lost, whether or not she answers" {
  (is_answered, record) = (
    each(false, true),
    each(none, some(Record { answered: 4 }), some(Record { answered: 3, misses: 1 })),
  )
  rule = broken_rule("ann", db => {
    if is_answered { answer_waiting_problem(edit db) }
    edit_work(edit db, work => { _ = work.journey.records.swap_remove(4) })
    if record is some(changed) { put_record(edit db, 4, changed) }
  })

  expect rule.contains(counts_rule)
}

test "a problem's number never comes up again" {
  expect broken_rule("ann", db => edit_work(edit db, work => { work.number = 6 }))
    .contains(counts_rule)
  expect broken_rule("ann", db => {
    answer_waiting_problem(edit db)
    edit_work(edit db, work => { work.number = 7 })
  }).contains("uses it up")
}

// She needs help in skill 2, where she has `successes` in a row, and answers once more.
fn rule_broken_by_standing(successes: Int, is_right: Bool, standing: Standing) -> Text {
  var before = sample_state()
  put_trail(edit before, [2])
  put_problem(edit before, 7, :least_common_multiple(4, 6))
  put_record(edit before, 2, Record { standing: :stuck, answered: 9, right: 4, successes })
  record = if is_right {
    Record { standing, answered: 10, right: 5, successes: successes + 1 }
  } else {
    Record { standing, answered: 10, right: 4, misses: 1 }
  }

  broken_rule("ann", db => answer_waiting_problem(edit db, is_right, record), before: before)
}

test "she needs help until she mends or masters that skill" {
  (successes, is_right, standing) = (each(1, 2), each(false, true), each(Standing.all))
  rule = rule_broken_by_standing(successes, is_right, standing)
  is_allowed = (standing is :stuck) != (is_right and successes == 2)
  expect if is_allowed { rule == "" } else { rule.contains("she needs help until") }
}

const moves_rule = "only to a prerequisite"

// She gives her third answer in a row of one kind, in skill 2, and her trail becomes `now`.
fn rule_broken_by_full_run(is_right: Bool, was: [SkillId], now: [SkillId]) -> Text {
  var before = sample_state()
  edit_work(edit before, work => { work.journey.trail = was })
  put_record(
    edit before,
    2,
    if is_right { after_success } else { Record { answered: 2, misses: 2 } },
  )
  record = if is_right {
    Record { answered: 3, right: 3, successes: 3 }
  } else {
    Record { answered: 3 }
  }

  broken_rule("ann", before: before, db => {
    answer_waiting_problem(edit db, is_right, record)
    put_problem(edit db, 8, none)
    put_trail(edit db, now)
  })
}

test "a run of misses takes her to a prerequisite, and keeps the way back" {
  expect rule_broken_by_full_run(false, [4, 2], [4, 2, 1]) == ""
  unfair: List<List<SkillId>> = [
    [4, 2],
    [4, 2, 3],
    [4, 2, 4],
    [4, 3],
    [3, 2, 1],
    [2, 1],
    [4],
    [2],
    [3],
  ]
  for trail in unfair {
    expect rule_broken_by_full_run(false, [4, 2], trail).contains(moves_rule)
  }
}

test "a run of successes takes her back one step, and no further" {
  expect rule_broken_by_full_run(true, [4, 3, 2], [4, 3]) == ""
  unfair: List<List<SkillId>> = [[4, 3, 2], [4], [3], [], [4, 3, 2, 1]]
  for trail in unfair {
    expect rule_broken_by_full_run(true, [4, 3, 2], trail).contains(moves_rule)
  }
}

test "a shorter run doesn't move her" {
  (is_right, record) = each((true, after_success), (false, after_miss))
  expect broken_rule("ann", db => {
    answer_waiting_problem(edit db, is_right, record)
    put_trail(edit db, each([4][..], [4, 2, 1][..]))
  }).contains(moves_rule)
}

test "she can't leave a detour unfinished, and nobody can put her on one" {
  rule = "only her answers move her"
  unfair: List<List<SkillId>> = [
    [4, 2, 1],
    [4, 2, 3],
    [4, 2, 4],
    [4, 3],
    [3, 2, 1],
    [2, 1],
    [2],
    [3],
  ]
  user_id = each("ann", "tess")
  for trail in unfair {
    expect broken_rule(user_id, db => put_trail(edit db, trail)).contains(rule)
  }

  expect broken_rule(user_id, db => put_trail(edit db, [4, 2]), before: off_detour()).contains(rule)
  expect broken_rule("ann", db => put_trail(edit db, [4])).contains(rule)
  expect broken_rule("ann", db => put_trail(edit db, [])).contains(rule)
  expect broken_rule("ann", db => remove_ann(edit db)).contains(rule)
}

test "her problem comes from the skill that she's on" {
  rule = "the skill that she's on"
  expect broken_rule("tess", db => edit_work(edit db, work => { work.journey.trail = [4] }))
    .contains(rule)
  expect broken_rule("ann", db => put_problem(edit db, 7, :least_common_multiple(2, 9)))
    .contains(rule)
  expect broken_rule("ann", db => {
    answer_waiting_problem(edit db)
    put_problem(edit db, 8, :least_common_multiple(2, 9))
  }) == ""

  misfits: List<Problem?> = [none, :least_common_multiple(2, 10), :greatest_common_factor(2, 9)]
  for problem in misfits {
    expect broken_rule("ann", db => put_problem(edit db, 8, problem)).contains(rule)
  }
}

fn put_problem(edit db: State, number: Int, problem: Problem?) {
  edit_work(edit db, work => {
    work.number = number
    _ = work.waiting.swap_remove(2)
    if problem is some(asked) { work.waiting[2] = asked }
  })
}

const skips_rule = "by answering it"

test "she can't swap her problem, or drop one that she has left" {
  expect broken_rule("ann", db => put_problem(edit db, 8, :least_common_multiple(2, 9)))
    .contains(skips_rule)
  other = each(none, some(Problem.least_common_multiple(2, 9)))
  expect broken_rule(
    each("ann", "tess"),
    db => put_problem(edit db, 9, other),
    before: off_detour(),
  ).contains(skips_rule)
}

test "a problem that's out of range is replaced when she comes back, and no sooner" {
  (was_on, now_on, largest) = (each(2, 4), each(2, 4), each(9, 10))
  var before = off_detour()
  put_trail(edit before, [was_on])
  put_problem(edit before, 9, :least_common_multiple(4, largest))
  rule = broken_rule("ann", before: before, db => {
    put_trail(edit db, [now_on])
    put_problem(edit db, 10, :least_common_multiple(2, 9))
  })

  expect if (was_on, now_on, largest) == (4, 2, 10) {
    rule == ""
  } else {
    rule.contains(skips_rule)
  }
}

test "a problem that she has answered isn't left waiting" {
  var before = sample_state()
  put_record(edit before, 2, after_success)
  expect broken_rule("ann", before: before, db => {
    answer_waiting_problem(edit db, true, Record { answered: 3, right: 3, successes: 3 })
    put_trail(edit db, [4])
  }).contains(skips_rule)
}

test "a deleted skill's problem goes with it" {
  deleted = diamond().without(diamond().skills[1])
  expect broken_rule("tess", db => put_skills(edit db, deleted), before: off_detour())
    .contains("lost step")
  expect broken_rule("tess", before: off_detour(), db => {
    put_skills(edit db, deleted)
    edit_work(edit db, work => work.fit_to(deleted))
  }) == ""
}

test "her work goes when she or her class does" {
  expect broken_rule("tess", db => db.classes.remove("room-5")).contains("her work goes")
  expect broken_rule("tess", db => db.progress.remove(("room-5", "ann"))).contains("her work goes")
}

fn put_skills(edit db: State, curriculum: Curriculum?) {
  db.classes.put("room-5", Class {
    ..class_of("tess"),
    curriculum: curriculum else panic("that's a circle"),
  })
}

test "a change to the skills can't spoil her problem or her way back" {
  expect broken_rule(
    "tess",
    db => put_skills(edit db, diamond().with_skill(skill_of(2, [1], :division))),
  ).contains("kind of problem")
  unlinked = diamond().with_skill(skill_of(4, [3], :adding_fractions))
  expect broken_rule("tess", db => put_skills(edit db, unlinked)).contains("lost step")
  deleted = diamond().without(diamond().skills[3])
  var no_problem = off_detour()
  edit_work(edit no_problem, work => { _ = work.waiting.swap_remove(4) })
  expect broken_rule("tess", db => put_skills(edit db, deleted), before: no_problem)
    .contains("lost step")
  expect broken_rule("tess", db => put_skills(edit db, unlinked), before: off_detour()) == ""
}

const homework = Assignment { skill: 2, target: 2, due: Moment.epoch() + 1h }
const away = Assignment { ..homework, is_away: true }
const halfway = Tally { answered: 3, right: 1 }

fn put_assignment(edit db: State, assigned: Assignment = homework) {
  db.assignments.put(("room-5", "sums"), assigned)
}

fn put_tally(edit db: State, tally: Tally, pupil_id: Str = "ann") {
  db.tallies.put(("room-5", "sums", pupil_id), Private(pupil_id, tally))
}

// Ann has an assignment, which is usually in the skill of her waiting problem.
fn with_homework(tally: Tally = halfway, assigned: Assignment = homework) -> State {
  var sample = sample_state()
  put_assignment(edit sample, assigned)
  put_tally(edit sample, tally)
  sample
}

fn take_ann_off(edit db: State) { db.tallies.remove(("room-5", "sums", "ann")) }

test "only its teacher can set up an assignment, or say who has it" {
  var unassigned = with_homework()
  take_ann_off(edit unassigned)
  user_id = each("tess", "admin", "tom", "ann")
  broken = [
    broken_rule(user_id, db => put_assignment(edit db)),
    broken_rule(user_id, db => put_assignment(edit db, away), before: with_homework()),
    broken_rule(user_id, db => put_assignment(edit db), before: with_homework(assigned: away)),
    broken_rule(user_id, db => db.assignments.remove(("room-5", "sums")), before: unassigned),
    broken_rule(user_id, db => put_tally(edit db, Tally {}), before: unassigned),
    broken_rule(user_id, db => take_ann_off(edit db), before: with_homework()),
  ]
  expect broken.all(rule => if user_id is "tess" | "admin" {
    rule == ""
  } else {
    rule.contains("only its teacher")
  })

  expect broken_rule("tess", before: unassigned, db => {
    db.tallies.put(("room-5", "sums", "ann"), Private("bo", Tally {}))
  }).contains("who has an assignment")
}

test "an assignment's skill and target stay, and a new due time is one that's ahead" {
  (sooner, past) = (
    Assignment { ..homework, due: Moment.epoch() + 1ms },
    Assignment { ..homework, due: Moment.epoch() },
  )
  expect broken_rule("tess", db => put_assignment(edit db, sooner), before: with_homework()) == ""
  expect broken_rule("tess", db => put_assignment(edit db, past)).contains("that's ahead")
  changed = each(past, Assignment { ..homework, skill: 1 }, Assignment { ..homework, target: 1 })
  expect broken_rule("tess", db => put_assignment(edit db, changed), before: with_homework())
    .contains("that's ahead")
}

fn rule_broken_by_counting(is_right: Bool, now: Tally, before: State = with_homework()) -> Text {
  broken_rule("ann", before: before, db => {
    answer_waiting_problem(edit db, is_right, if is_right { after_success } else { after_miss })
    put_tally(edit db, now)
  })
}

const tally_rule = "only her answers in its skill"
const one_more_miss = Tally { answered: 4, right: 1 }
const just_finished = Tally { answered: 4, right: 2, finished_at: Moment.epoch() }

test "an answer counts once toward an assignment, as it was marked" {
  expect rule_broken_by_counting(false, one_more_miss) == ""
  expect rule_broken_by_counting(true, just_finished) == ""
  (is_right, miscounted) = each(
    (false, Tally { ..one_more_miss, answered: 5 }),
    (false, Tally { ..one_more_miss, right: each(0, 2) }),
    (false, Tally { ..one_more_miss, finished_at: Moment.epoch() }),
    (true, one_more_miss),
    (true, Tally { ..just_finished, answered: 3 }),
    (true, Tally { ..just_finished, right: 3 }),
    (true, Tally { ..just_finished, finished_at: each(none, some(Moment.epoch() - 1s)) }),
  )
  expect rule_broken_by_counting(is_right, miscounted).contains(tally_rule)
}

test "nothing else adds to an assignment's counts" {
  in_another_skill = with_homework(assigned: Assignment { ..homework, skill: 4 })
  expect rule_broken_by_counting(false, one_more_miss, before: in_another_skill)
    .contains(tally_rule)
  expect rule_broken_by_counting(
    false,
    Tally { answered: 5, right: 2 },
    before: with_homework(just_finished),
  ).contains(tally_rule)
  expect broken_rule(
    each("ann", "tess"),
    db => put_tally(edit db, each(one_more_miss, Tally {})),
    before: with_homework(),
  ).contains(tally_rule)
  expect broken_rule("tess", db => {
    put_assignment(edit db)
    put_tally(edit db, halfway)
  }).contains(tally_rule)
}

test "no answer is left out of an unfinished assignment in its skill" {
  expect rule_broken_by_counting(each(false, true), halfway).contains("each of her unfinished")
  expect rule_broken_by_counting(true, halfway, before: with_homework(assigned: away))
    .contains("each of her unfinished")
  expect rule_broken_by_counting(true, just_finished, before: with_homework(just_finished)) == ""
}

test "an assignment needs its skill, and its pupils' place in the class" {
  before = with_homework(assigned: Assignment { ..homework, skill: 3 })
  broken = [
    broken_rule("tess", db => put_assignment(edit db, Assignment { ..homework, skill: 9 })),
    broken_rule("tess", db => put_tally(edit db, Tally {})),
    broken_rule("tess", db => put_tally(edit db, Tally {}, "bo"), before: before),
    broken_rule("tess", db => db.assignments.remove(("room-5", "sums")), before: before),
    broken_rule("tess", db => remove_ann(edit db), before: before),
    broken_rule(
      "tess",
      db => put_skills(edit db, diamond().without(diamond().skills[2])),
      before: before,
    ),
    broken_rule("tess", before: before, db => {
      remove_ann(edit db)
      take_ann_off(edit db)
      db.classes.remove("room-5")
    }),
  ]
  expect broken.all(rule => rule.contains("needs its skill"))
}
