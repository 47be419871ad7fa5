// Plays generated lessons against the server and against a plain model, which is written from
// NOTES.md. The store's rules judge what's saved. This also judges what's accepted and shown.
import calls { Seen }
import server/scenarios { kill, start }
import ../share/problem { Problem, by_hand }
import ../share/record { Pace }
import ./main { play }
import ./practice { Question }
import ./pupils
import ./reports
import ./school { Pupil, Room, empty_room, usual, wrong_answer }

// Skill 3 rests on 2, and 2 rests on 1, so a detour has just one place to go.
type Level = Int where 1 <= it <= 3
type Few = Int where 2 <= it <= 4

type Action =
  | answer(is_right: Bool)
  | answer_many(is_right: Bool, times: Few)
  | answer_again(is_right: Bool)
  | choose(Level)
  | end_detours
  | set_pace(misses: Few, successes: Few)
  | crash

type Actions = List<Action> where it.size <= 16

// For each skill, `marks` has all of her answers, and `recent` those since she last failed it or
// was sent to it. `unanswered` has the problem that she's been shown there, until she answers it.
data Model {
  trail: List<Int> = [3],
  marks: List<List<Bool>> = [[], [], [], []],
  recent: List<List<Bool>> = [[], [], [], []],
  unanswered: List<Problem?> = [none, none, none, none],
  answered: List<(Question, Bool)> = [],
  pace: Pace = Pace {},
}

fn Model.in_a_row(self, skill: Int, is_right: Bool) -> Int {
  @recent[skill].reversed().find(not is_right) else @recent[skill].size
}

fn Model.answer(edit self, question: Question, is_right: Bool) {
  skill = @trail[@trail.size - 1]
  @answered.push((question, is_right))
  @unanswered[skill] = none
  @marks[skill].push(is_right)
  @recent[skill].push(is_right)
  if @trail.size > 1 and @in_a_row(skill, true) >= @pace.successes_to_return { _ = @trail.pop() }
  if @in_a_row(skill, false) < @pace.misses_to_detour { return }
  @recent[skill].clear()
  if skill > 1 {
    @trail.push(skill - 1)
    @recent[skill - 1].clear()
  }
}

fn act(action: Action, room: Room, ann: Pupil, edit model: Model) {
  match action {
    :answer(is_right) => answer(is_right, ann, edit model)
    :answer_many(is_right, times) => for _ in 0..times { answer(is_right, ann, edit model) }
    :answer_again(is_right) => for (question, first_mark) in model.answered {
      marked = ann.submit(question, typed(question, is_right))
      expect marked.is_repeat and marked.attempt.is_right == first_mark
    }
    :choose(skill) => if model.trail.size == 1 or model.trail.has(skill) {
      ann.practice(skill, "")
      if model.trail.size == 1 { model.trail = [skill] }
    } else {
      expect ann.practice(skill, "") fails e and e.message.starts_with("Finish your detour")
    }
    :end_detours => if model.trail.size > 1 {
      room.teacher.send(Server.pupils.end_detours(room.id, room.id_of("ann"), Seen.of(model.trail)))
      model.trail.truncate(1)
    }
    :set_pace(misses, successes) => {
      model.pace = Pace { misses_to_detour: misses, successes_to_return: successes }
      room.set_pace(model.pace)
    }
    :crash => {
      kill()
      start([])
    }
  }
}

fn answer(is_right: Bool, ann: Pupil, edit model: Model) {
  question = ann.desk().question
  marked = ann.submit(question, typed(question, is_right))
  expect not marked.is_repeat and marked.attempt.is_right == is_right
  model.answer(question, is_right)
}

fn typed(question: Question, is_right: Bool) -> Text {
  if is_right { by_hand(question.problem) } else { wrong_answer }
}

fn expect_same(ann: Pupil, edit model: Model) {
  report = ann.client.send(Server.reports.work(ann.class_id, none))
  expect report.journey.trail == model.trail
  expect report.attempts.reversed().map(attempt => (attempt.problem, attempt.is_right))
    == model.answered.map(((question, is_right)) => (question.problem, is_right))
  for skill in 1..=3 {
    record = report.journey.record(skill)
    expect record.answered == model.marks[skill].size
    expect record.right == model.marks[skill].count(is_right => is_right)
    expect record.successes == model.in_a_row(skill, true)
    expect record.misses == model.in_a_row(skill, false)
  }

  (desk, current) = (ann.desk(), model.trail[model.trail.size - 1])
  expect desk.record == report.journey.record(current)
  if model.unanswered[current] is some(left) { expect desk.question.problem == left }
  model.unanswered[current] = desk.question.problem
}

fn play_lesson(actions: [Action]) {
  play(() => {
    room = empty_room()
    _ = room.add(usual(:common_factors, []))
    _ = room.add(usual(:simplifying_fractions, [1]))
    _ = room.add(usual(:dividing_fractions, [2]))
    ann = room.new_pupil("ann")
    ann.practice(3, "")
    var model = Model {}
    for action in actions {
      act(action, room, ann, edit model)
      expect_same(ann, edit model)
    }
  })
}

test "the server agrees with a plain model of a lesson" (actions: Actions) with scenarios {
  set_time_limit(5m)
  play_lesson(actions)
}

test "the server agrees with the model down two detours, when she's stuck, and all the way back"
    with scenarios {
  (misses, successes) = (Action.answer_many(false, 3), Action.answer_many(true, 3))
  play_lesson([
    :choose(2),
    :answer_many(true, 2),
    :choose(3),
    misses,
    misses,
    misses,
    successes,
    :choose(1),
    :crash,
    successes,
    :set_pace(2, 4),
    misses,
    :end_detours,
    :answer_again(true),
  ])
}
