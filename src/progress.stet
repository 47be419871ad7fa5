// What's saved of one pupil's work in one class.
import calls { CallError }
import json { Json }
import random
import server/store
import ../share/curriculum { Curriculum, SkillId }
import ../share/fraction { Fraction }
import ../share/generator
import ../share/journey { Journey, Turn }
import ../share/problem { Problem }
import ../share/record { Pace }
import ../share/slip { Slip }
import ./practice_rules {
  counts_once, has_fitting_problem, is_asked_from_her_skill, is_fair_move, is_out_of_range,
  keeps_need_for_help, keeps_problems, keeps_records, keeps_trail,
}

// Older answers are dropped, which bounds a class's memory. They stay in her totals.
pub const kept_attempts = 200

// A problem stays `waiting` in its skill until she answers it. She's being asked the one in the
// skill that she's on. `number` goes up each time that one is asked, even if it's been asked
// before, so her answers are numbered in the order that she gave them.
pub data Progress {
  journey: Journey = Journey {},
  number: Int = 0,
  waiting: Map<SkillId, Problem> = Map(),
}

pub Progress is store.Row {
  version = 2

  fn upgrade(take old: ProgressV1) -> Progress {
    var waiting = Map<SkillId, Problem>()
    if (old.journey.trail.last(), old.problem) is (some(id), some(asked)) { waiting[id] = asked }
    Progress { journey: old.journey, number: old.number, waiting }
  }
}

data ProgressV1 { journey: Journey = Journey {}, number: Int = 0, problem: Problem? = none }
pub ProgressV1 is store.Row

pub fn Progress.problem(self) -> Problem? { @waiting.get(try @journey.current()) }

// A marked answer. It keeps the skills' names, so that it still makes sense if they're deleted.
pub data Attempt {
  skill: Text,
  problem: Problem,
  typed: Text,
  given: Fraction,  // the number that `typed` was read as
  is_right: Bool,
  slip: Slip?,
  turn: Turn,
  next_skill: Text,
  at: Moment,
}

// Whoever may see an attempt may see all of it.
pub Attempt is Json

pub spec fn Attempt.has_true_mark(self) -> Bool { @is_right == @problem.has_answer(@given) }

// The store's rules don't see a row that an upgrade has changed, so each is checked as it's read.
// `typed` isn't read again, since an earlier version may have read it another way.
pub fn check_marks(attempts: [Attempt]) {
  claim succeeds == every attempt in attempts { attempt.has_true_mark() }

  if attempts.any(it => it.is_right != it.problem.is_solved_by(it.given)) {
    fail CallError {
      kind: :failed,
      message: "A saved mark disagrees with its answer. Tell an admin.",
    }
  }
}

// Marks her answer to the waiting problem, and moves her on. `given` is the value of `typed`.
pub fn Progress.mark(
  edit self,
  typed: Str,
  given: Fraction,
  curriculum: Curriculum,
  pace: Pace,
  at: Moment,
) -> Attempt {
  claim result.problem == old @problem() and result.typed == typed and result.given == given
  claim result.is_right == result.problem.has_answer(given)
  claim @number > old @number
  claim counts_once(old @journey, @journey, result.is_right, pace)
  claim is_fair_move(old @journey, @journey.trail, result.is_right, curriculum, pace)
  claim keeps_need_for_help(old @journey, @journey, pace)
  claim keeps_problems(old self, self, curriculum, is_answered: true)
  claim is_asked_from_her_skill(self, curriculum)

  practiced = @journey.current() else panic("she hasn't chosen a skill")
  asked = @waiting.swap_remove(practiced) else panic("no problem is waiting")
  skill = @skill_name(curriculum)
  (is_right, mistake) = (asked.is_solved_by(given), slip.recognize(asked, given))
  turn = if is_right { @journey.succeed(pace) } else { @journey.miss(mistake, curriculum, pace) }
  @ask_next(curriculum, answered: asked)
  next_skill = @skill_name(curriculum)
  Attempt { skill, problem: asked, typed, given, is_right, slip: mistake, turn, next_skill, at }
}

fn Progress.skill_name(self, curriculum: Curriculum) -> Text {
  curriculum.name_of(@journey.current() else panic("a problem always has a skill"))
}

// Asks her the problem that she left in the skill that she's now on, if it still fits the range.
// Otherwise she gets a fresh one, which isn't the one that she has just `answered`.
pub fn Progress.ask_next(edit self, curriculum: Curriculum, answered: Problem? = none) {
  claim @number == old @number + 1 and identical(@journey, old @journey)
  claim every id, left in old @waiting {
    @waiting.get(id) == left
      or (@journey.trail.last() == id and is_out_of_range(left, id, curriculum))
  }

  claim is_asked_from_her_skill(self, curriculum)

  @number += 1
  id = @journey.current() else return
  skill = curriculum.get(id) else panic("nobody is left on a deleted skill")
  if @waiting.get(id) is some(left) and generator.is_from(left, skill.recipe) { return }
  var rng = random.new(Random.bytes(8).load_le64(0))
  @waiting[id] = generator.fresh_problem(skill.recipe, answered, edit rng)
}

pub fn Progress.fit_to(edit self, curriculum: Curriculum) {
  claim @number >= old @number
  claim keeps_records(old @journey, @journey, curriculum)
  claim every pace: Pace { keeps_need_for_help(old @journey, @journey, pace) }
  claim keeps_trail(old @journey.trail, @journey.trail, is_by_teacher: true)
  claim has_fitting_problem(old self, self, curriculum)
  claim keeps_problems(old self, self, curriculum, is_answered: false)

  skill_before = @journey.current()
  @journey.fit_to(curriculum)
  @waiting.retain((id, _) => curriculum.has(id))
  if @journey.current() != skill_before { @ask_next(curriculum) }
}
