// How one change may move a pupil's progress. `State.rules` holds every mutation to these. They
// don't decide as journey.stet and record.stet do, so that a mistake there isn't here too.
import ../share/assignment { Tally, Target }
import ../share/curriculum { Curriculum, SkillId }
import ../share/fraction
import ../share/generator
import ../share/journey { Journey }
import ../share/problem { Problem }
import ../share/record { Pace, Record, RunLength }
import ./progress { Attempt, Progress }

// ## When she answers

// The number that's marked is the one that she meant. Where only a top number is missing, a
// fraction may be meant for the whole right-hand side, so its value can't be taken for the top.
pub fn is_read_as_meant(attempt: Attempt) -> Bool {
  fraction.parse(attempt.typed) == attempt.given
    and not (attempt.problem is :missing_top(_, _) and attempt.typed.has('/'))
}

// The answer counts once, as it was marked, in the skill that she was on and in no other.
pub fn counts_once(was: Journey, now: Journey, is_right: Bool, pace: Pace) -> Bool {
  practiced = was.trail.last() else return false
  now.records.has(practiced)
    and was.records.all((id, _) => now.records.has(id))
    and now.records.all((id, record) => {
      if id == practiced {
        return gains_answer(record_of(was, id), record, is_right, pace)
      }

      is_new_detour = now.trail.size > was.trail.size and now.trail.last() == id
      gains_nothing(record_of(was, id), record, is_new_detour)
    })
}

// An answer adds one to her run of its kind, and ends her run of the other. A full run of misses
// starts again.
fn gains_answer(was: Record, now: Record, is_right: Bool, pace: Pace) -> Bool {
  if not is_next(was.answered, now.answered) { return false }
  if is_right {
    return is_next(was.right, now.right)
      and is_next(was.successes, now.successes)
      and now.misses == 0
  }

  now.right == was.right
    and now.successes == 0
    and if completes_run(was.misses, pace.misses_to_detour) {
      now.misses == 0
    } else {
      is_next(was.misses, now.misses)
    }
}

// Only what she does after a detour begins counts toward ending it, or toward another.
fn gains_nothing(was: Record, now: Record, is_new_detour: Bool) -> Bool {
  if not is_new_detour { return now == was }
  now.answered == was.answered and now.right == was.right and now.successes == 0 and now.misses == 0
}

// The answer counts once toward an unfinished assignment, and finishes it if it reaches the target.
pub fn counts_toward(was: Tally, now: Tally, attempt: Attempt, target: Target) -> Bool {
  reaches_target = attempt.is_right and now.right >= target
  was.finished_at is none
    and is_next(was.answered, now.answered)
    and (if attempt.is_right { is_next(was.right, now.right) } else { now.right == was.right })
    and now.finished_at == if reaches_target { some(attempt.at) } else { none }
}

// A full run of successes takes her back exactly one step. A full run of misses takes her one step
// down, to a prerequisite, if there is one. Any other answer leaves her where she is.
pub fn is_fair_move(
  was: Journey,
  now: [SkillId],
  is_right: Bool,
  curriculum: Curriculum,
  pace: Pace,
) -> Bool {
  practiced = was.trail.last() else return false
  (record, depth) = (record_of(was, practiced), was.trail.size)
  if is_right and depth > 1 and completes_run(record.successes, pace.successes_to_return) {
    return now == was.trail[..depth - 1]
  }

  if not is_right
      and completes_run(record.misses, pace.misses_to_detour)
      and curriculum.skills.any(earlier => rests_on(practiced, earlier.id, curriculum)) {
    return now.size == depth + 1
      and now[..depth] == was.trail
      and rests_on(practiced, now[depth], curriculum)
  }

  now == was.trail
}

fn rests_on(later: SkillId, earlier: SkillId, curriculum: Curriculum) -> Bool {
  curriculum.skills.any(skill => skill.id == later and skill.prerequisites.has(earlier))
}

fn record_of(journey: Journey, id: SkillId) -> Record { journey.records.get(id) else Record {} }

fn is_next(was: Int, now: Int) -> Bool { was.checked_add(1) == now }

fn completes_run(so_far: Int, needed: RunLength) -> Bool { so_far >= needed - 1 }

// ## When she doesn't

// No record changes, and one is only lost with its skill.
pub fn keeps_records(was: Journey, now: Journey, curriculum: Curriculum) -> Bool {
  now.records.all((id, record) => was.records.get(id) == record)
    and was.records.all((id, _) => now.records.has(id) or not curriculum.has(id))
}

// Off a detour, she may change skills. On one, only her teacher may move her, and only back.
pub fn keeps_trail(was: [SkillId], now: [SkillId], is_by_teacher: Bool) -> Bool {
  if was.size <= 1 { return now.size <= 1 }
  if is_by_teacher { now.size <= was.size and now == was[..now.size] } else { now == was }
}

// ## Either way

// Once she needs help in a skill, that ends just when a right answer there completes a run that
// mends or masters it. The rules above say when a record may be lost.
pub fn keeps_need_for_help(was: Journey, now: Journey, pace: Pace) -> Bool {
  now.records.all((id, record) => {
    earlier = record_of(was, id)
    has_recovered = record.right > earlier.right
      and record.successes >= min(pace.successes_to_return, pace.successes_to_master)
    earlier.standing is not :stuck or (record.standing is :stuck) != has_recovered
  })
}

// A problem stays until she answers it, its skill is deleted, or it's out of range when she comes
// back. One that she has answered isn't left behind, to be met again.
pub fn keeps_problems(
  was: Progress,
  now: Progress,
  curriculum: Curriculum,
  is_answered: Bool,
) -> Bool {
  (was_on, now_on) = (was.journey.trail.last(), now.journey.trail.last())
  was.waiting.all((id, problem) => {
    if is_answered and was_on == id { return now_on == id or not now.waiting.has(id) }
    if now.waiting.get(id) == problem or not curriculum.has(id) { return true }
    has_come_back = now_on == id and now.journey.trail != was.journey.trail
    has_come_back and is_out_of_range(problem, id, curriculum)
  })
}

pub fn is_out_of_range(problem: Problem, id: SkillId, curriculum: Curriculum) -> Bool {
  curriculum.skills.any(skill => skill.id == id and not generator.is_from(problem, skill.recipe))
}

// A number stands for one problem in one skill, so a change of either gets a new one.
pub fn has_fitting_problem(was: Progress, now: Progress, curriculum: Curriculum) -> Bool {
  if now.number != was.number { return is_asked_from_her_skill(now, curriculum) }
  now.problem() == was.problem() and now.journey.trail.last() == was.journey.trail.last()
}

// She has a problem just when she's on a skill, and it's of that skill's kind and range.
pub fn is_asked_from_her_skill(work: Progress, curriculum: Curriculum) -> Bool {
  current = work.journey.trail.last()
  problem = work.problem() else return curriculum.skills.all(skill => current != skill.id)
  curriculum.skills.any(skill => current == skill.id and generator.is_from(problem, skill.recipe))
}

// Each skill on her trail exists, and is a prerequisite of the one before it.
pub fn follows_skills(trail: [SkillId], curriculum: Curriculum) -> Bool {
  for depth, id in trail {
    if not curriculum.has(id) or (depth > 0 and not rests_on(trail[depth - 1], id, curriculum)) {
      return false
    }
  }

  true
}
