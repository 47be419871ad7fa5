// What's saved of one pupil's work in one class.
import json { Json }
import random
import ../share/curriculum { Curriculum }
import ../share/fraction { Fraction }
import ../share/generator
import ../share/journey { Journey, Turn }
import ../share/problem { Problem }
import ../share/record { Pace }
import ../share/slip { Slip }
import ./practice_rules {
  counts_once, has_fitting_problem, is_asked_from_her_skill, is_fair_move, keeps_records,
  keeps_trail,
}

// Older answers are dropped, which bounds a class's memory. They stay in her totals.
pub const kept_attempts = 200

// `problem` is the one that's waiting for her answer. Each new one gets a higher `number`.
pub data Progress { journey: Journey = Journey {}, number: Int = 0, problem: Problem? = none }

// A marked answer. It keeps the skills' names, so that it still makes sense if they're deleted.
pub data Attempt {
  skill: Text,
  problem: Problem,
  typed: Text,
  given: Fraction,
  is_right: Bool,
  slip: Slip?,
  turn: Turn,
  next_skill: Text,
  at: Moment,
}

// Whoever may see an attempt may see all of it.
pub Attempt is Json

// Marks her answer to the waiting problem, and moves her on. `given` is the value of `typed`.
pub fn Progress.mark(
  edit self,
  typed: Str,
  given: Fraction,
  curriculum: Curriculum,
  pace: Pace,
  at: Moment,
) -> Attempt {
  claim result.problem == old @problem and result.typed == typed and result.given == given
  claim result.is_right == result.problem.has_answer(given)
  claim @number > old @number
  claim counts_once(old @journey, @journey, result.is_right, pace)
  claim is_fair_move(old @journey, @journey.trail, result.is_right, curriculum, pace)
  claim is_asked_from_her_skill(self, curriculum)

  asked = @problem else panic("no problem is waiting")
  skill = @skill_name(curriculum)
  (is_right, mistake) = (asked.is_solved_by(given), slip.recognize(asked, given))
  turn = if is_right { @journey.succeed(pace) } else { @journey.miss(mistake, curriculum, pace) }
  @ask_next(curriculum)
  next_skill = @skill_name(curriculum)
  Attempt { skill, problem: asked, typed, given, is_right, slip: mistake, turn, next_skill, at }
}

fn Progress.skill_name(self, curriculum: Curriculum) -> Text {
  curriculum.name_of(@journey.current() else panic("a problem always has a skill"))
}

// Replaces her problem with a fresh one, from the skill that she's now practicing.
pub fn Progress.ask_next(edit self, curriculum: Curriculum) {
  claim @number == old @number + 1 and identical(@journey, old @journey)
  claim is_asked_from_her_skill(self, curriculum)

  var rng = random.new(Random.bytes(8).load_le64(0))
  @number += 1
  @problem = if @journey.current() is some(id) and curriculum.get(id) is some(skill) {
    generator.fresh_problem(skill.recipe, @problem, edit rng)
  } else {
    none
  }
}

pub fn Progress.fit_to(edit self, curriculum: Curriculum) {
  claim @number >= old @number
  claim keeps_records(old @journey, @journey, curriculum)
  claim keeps_trail(old @journey.trail, @journey.trail, is_by_teacher: true)
  claim has_fitting_problem(old self, self, curriculum)

  skill_before = @journey.current()
  @journey.fit_to(curriculum)
  if @journey.current() != skill_before { @ask_next(curriculum) }
}
