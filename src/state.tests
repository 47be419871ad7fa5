// These tests break each rule in `State.rules` on purpose. The mutations never do, so nothing else
// would notice if a rule were weakened or removed.

import ../share/curriculum { diamond }
import ../share/fraction { whole }
import ../share/journey { Journey }
import ../share/problem { Problem }
import ../share/record { Record }

// Tess teaches Room 5. Ann is on a detour there, from skill 4 to skill 2. She has answered problem
// 6, and problem 7 is waiting.
fn sample_state() -> State {
  var sample = State {}
  sample.classes.insert("room-5", class_of("tess"))
  put_progress(edit sample)
  put_attempt(edit sample, 6)
  sample
}

fn put_progress(edit db: State, trail: List<SkillId> = [4, 2], number: Int = 7, answered: Int = 1) {
  journey = Journey { trail, records: Map.of([2], id => (id, Record { answered })) }
  db.progress.put(("room-5", "ann"), Private("ann", Progress {
    journey,
    number,
    problem: :least_common_multiple(4, 6),
  }))
}

fn put_attempt(
  edit db: State,
  number: Int,
  given: Int = 24,
  problem: Problem = :least_common_multiple(4, 6),
) {
  attempt = Attempt {
    skill: "Multiples",
    problem,
    typed: "{given}",
    given: whole(given),
    is_right: given == 12,
    slip: none,
    turn: :carry_on,
    next_skill: "Multiples",
    at: Moment.epoch(),
  }

  db.attempts.put(("room-5", "ann", number), Private("ann", attempt))
}

fn answer_waiting_problem(edit db: State, number: Int = 8, answered: Int = 2) {
  put_attempt(edit db, 7)
  put_progress(edit db, number: number, answered: answered)
}

fn class_of(teacher_id: Str) -> Class {
  Class { teacher_id, name: "Room 5", code: "code of {teacher_id}", curriculum: diamond() }
}

table role_of(user_id: Str) -> Role {
  "admin"         => :admin
  "tess" or "tom" => :teacher
  else            => :pupil
}

// Returns the name of the rule that stops `user_id` from making this edit, or "" if none does.
fn broken_rule(user_id: Str, make_edit: fn(edit State)) -> Text {
  before = sample_state()
  var after = copy before
  var tx = saved_state.fake_tx(user_id, Moment.epoch(), role_of(user_id).rank())
  make_edit(edit after)
  saved_state.run_rules(before, after, edit tx)
  if tx.broken_rule is some(rule) { "{rule.text()}" } else { "" }
}

test "only an admin can set someone else's name" {
  expect broken_rule(each("ann", "admin"), db => db.names.put("ann", "Ann")) == ""
  expect broken_rule(each("bo", "tess"), db => db.names.put("ann", "Ann")).contains("else's name")
}

test "only its teacher can set up a class" {
  rule = "only its teacher can set up a class"
  expect broken_rule(each("tess", "admin"), db => db.classes.put("room-5", Class {
    ..class_of("tess"),
    name: "Owls",
  })) == ""

  expect broken_rule(each("tom", "ann"), db => db.classes.remove("room-5")).contains(rule)
  expect broken_rule("tom", db => db.classes.put("room-5", class_of("tom"))).contains(rule)
  expect broken_rule("ann", db => db.classes.put("room-6", class_of("ann"))).contains(rule)
}

test "only a pupil and her teacher can change her progress" {
  expect broken_rule(each("ann", "tess", "admin"), db => put_progress(edit db, [4])) == ""
  expect broken_rule(each("bo", "tom"), db => put_progress(edit db, [4])).contains("her progress")
}

test "only a pupil herself can answer her problems" {
  expect broken_rule("ann", db => answer_waiting_problem(edit db)) == ""
  expect broken_rule(each("tess", "admin"), db => answer_waiting_problem(edit db))
    .contains("herself")
  expect broken_rule("bo", db => db.attempts.remove(("room-5", "ann", 6))).contains("herself")
}

test "a marked answer never changes" {
  expect broken_rule("ann", db => put_attempt(edit db, 6, given: 12)).contains("never changes")
}

test "an answer is marked right just when it is" {
  // put_attempt marks only 12 as right, and this problem's answer is 24.
  expect broken_rule(
    "ann",
    db => put_attempt(edit db, 7, given: each(12, 24), problem: :least_common_multiple(3, 8)),
  ).contains("marked right")
}

test "an answer is to her waiting problem, and uses it up" {
  rule = "her waiting problem"
  expect broken_rule("ann", db => put_attempt(edit db, each(5, 7, 8))).contains(rule)
  expect broken_rule("ann", db => {
    answer_waiting_problem(edit db)
    put_attempt(edit db, 7, problem: :least_common_multiple(3, 4))
  }).contains(rule)
}

test "an answer is only dropped to make room, or when she leaves" {
  expect broken_rule(each("ann", "tess"), db => db.attempts.remove(("room-5", "ann", 6)))
    .contains("only dropped")
  expect broken_rule("tess", db => remove_ann(edit db)) == ""
}

fn remove_ann(edit db: State) {
  db.progress.remove(("room-5", "ann"))
  db.attempts.remove(("room-5", "ann", 6))
}

test "each problem counts once" {
  rule = "each problem counts once"
  expect broken_rule("ann", db => answer_waiting_problem(edit db, answered: each(1, 3)))
    .contains(rule)
  expect broken_rule("ann", db => answer_waiting_problem(edit db, number: 7)).contains(rule)
  expect broken_rule("ann", db => put_progress(edit db, number: 8, answered: 2)).contains(rule)
  expect broken_rule("ann", db => put_progress(edit db, number: 6)).contains(rule)
}

test "a detour goes only to a prerequisite, and keeps the way back" {
  expect broken_rule("ann", db => put_progress(edit db, [4, 2, 1])) == ""
  unfair: List<List<SkillId>> = [[4, 2, 3], [4, 2, 4], [4, 3], [3, 2, 1], [2, 1], [2], [3]]
  for trail in unfair {
    expect broken_rule("ann", db => put_progress(edit db, trail)).contains("only to a prerequisite")
  }
}
