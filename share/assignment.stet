// What a teacher asks some pupils to do, and how far one of them has got.
import json { Json }
import ./curriculum { SkillId }

pub type Target = Int where 1 <= it <= 50, "Choose a target from 1 to 50."

// `target` is how many right answers it takes. While it's put away its pupils aren't shown it, but
// their answers still count toward it.
pub data Assignment { skill: SkillId, target: Target, due: Moment, is_away: Bool = false }

// Each of its pupils may see all of it, so it mustn't say anything about the others.
pub Assignment is Json

// One pupil's counts. They're kept apart from her answers, since the older of those are dropped.
pub data Tally {
  answered: Int = 0,
  right: Int = 0,
  last_number: Int? = none,  // of the latest problem that counted
  finished_at: Moment? = none,
}

pub Tally is Json

pub table Status | label: Str    | is_finished: Bool {
  not_started    | "Not started" | false
  started        | "Started"     | false
  overdue        | "Overdue"     | false
  done           | "Done"        | true
  done_late      | "Done late"   | true
}

pub fn Tally.count(edit self, number: Int, is_right: Bool, target: Target, at: Moment) {
  require @finished_at is none

  @answered += 1
  @last_number = number
  if not is_right { return }
  @right += 1
  if @right >= target { @finished_at = at }
}

// This isn't saved, since it changes with the clock and with the due time.
pub fn Tally.status(self, due: Moment, now: Moment) -> Status {
  claim (result is :done) == (@finished_at is some(at) and at <= due)
  claim (result is :done_late) == (@finished_at is some(at) and at > due)
  claim (result is :overdue) == (@finished_at is none and now > due)
  claim (result is :not_started) == (@finished_at is none and now <= due and @answered == 0)

  // Nobody is chased for work that she has finished, or let off work that she hasn't.
  claim result.is_finished == (@finished_at is not none)

  if @finished_at is some(at) {
    return if at <= due { :done } else { :done_late }
  }

  if now > due { return :overdue }
  if @answered == 0 { :not_started } else { :started }
}
