// A pupil's practice: choosing a skill, and answering its problems one at a time.
import calls
import server/backend { Now, User }
import server/private_rows { Private }
import ../share/curriculum { SkillId }
import ../share/fraction { Fraction, whole }
import ../share/problem { Problem }
import ../share/record { Pace, Record }
import ./access
import ./homework { Credit, Homework }
import ./progress { Attempt, Progress, kept_attempts }
import ./state { Class, State }

pub type TypedAnswer = Text where it.size <= 40, "That's too long to be the answer."

pub data Question { number: Int, problem: Problem }

// `trail` has the names of the skills from the one that she chose to the one that she's practicing.
// `homework` is her first unfinished assignment in that one.
pub data Desk {
  trail: List<Text>,
  record: Record,
  pace: Pace,
  question: Question,
  homework: Homework?,
}

// `is_repeat` says that the problem had been answered already, and `attempt` is that first answer.
pub data Marked { attempt: Attempt, is_repeat: Bool, credit: Credit }

// Returns none if she has no skill chosen.
export query desk(user: User, now: Now, db: State, class_id: Text) -> Desk? {
  claim if succeeds and result?.homework is some(shown) { not shown.assignment.is_away }

  (class, work) = access.own_work(db, user, class_id)
  skill = try work.journey.current()
  Desk {
    trail: class.curriculum.names_of(work.journey.trail),
    record: work.journey.record(skill),
    pace: class.pace,
    question: Question { number: work.number, problem: try work.problem() },
    homework: homework.list(db, user, class_id, now).first_where(it => it.is_open_in(skill)),
  }
}

export mutation choose(user: User, edit db: State, class_id: Text, skill_id: SkillId) {
  var (class, work) = access.own_work(db, user, class_id)
  _ = class.skill(skill_id)
  if work.journey.trail.has(skill_id) { return }
  if work.journey.is_on_detour() {
    fail calls.invalid("Finish your detour first. Then you can choose any skill.")
  }

  work.journey.trail = [skill_id]
  work.ask_next(class.curriculum)
  db.progress.put((class_id, user.id), Private(user.id, work))
}

// `shown` is the question on her screen, so that an answer is never marked against another.
export mutation answer(
  user: User,
  now: Now,
  edit db: State,
  class_id: Text,
  shown: Question,
  typed: TypedAnswer,
) -> Marked {
  claim if succeeds and result.credit.first is some(told) { not told.assignment.is_away }

  (class, work) = access.own_work(db, user, class_id)
  first = first_answer(db, user, class_id, shown)
  attempt = first else {
    check_is_being_asked(db, class_id, user.id, work, shown)
    mark_and_save(edit db, user, class_id, class, work, typed.trim(), now)
  }

  credit = homework.credit_for(db, user, class_id, shown.number, now)
  Marked { attempt, is_repeat: first is not none, credit }
}

// Her answer to this question, if she has given one and it's still kept.
fn first_answer(db: State, user: User, class_id: Str, shown: Question) -> Attempt? {
  attempt = try access.own_attempt(db, user, class_id, shown.number)
  if attempt.problem == shown.problem { attempt } else { none }
}

fn check_is_being_asked(db: State, class_id: Str, pupil_id: Str, work: Progress, shown: Question) {
  if shown.number == work.number and work.problem() == shown.problem { return }

  // She may have answered one from before those that are kept, so she can't be told that it hasn't
  // been counted.
  is_too_old = oldest_kept(db, class_id, pupil_id) is some(oldest) and shown.number < oldest
  fail calls.invalid(if is_too_old { too_old } else { swapped })
}

const too_old =
  "That problem is too old to answer. If you answered it before, that answer still counts."

const swapped = "That problem was swapped for a new one, so it hasn't been counted."

// Marks her answer to the problem that she's being asked, and counts it toward her assignments.
fn mark_and_save(
  edit db: State,
  user: User,
  class_id: Str,
  class: Class,
  take work: Progress,
  typed: Str,
  now: Moment,
) -> Attempt {
  (some(practiced), some(asked)) =
    (work.journey.current(), work.problem()) else panic("she's being asked a problem")
  number = work.number
  attempt = work.mark(typed, read_answer(asked, typed), class.curriculum, class.pace, now)
  save_progress(edit db, class_id, user.id, work)
  save_attempt(edit db, class_id, user.id, number, attempt)
  homework.count(edit db, user, class_id, practiced, number, attempt)
  attempt
}

// Gives the number that she typed. If a mark for it would say nothing about her arithmetic, this
// hands it back, and she can try again with nothing counted.
fn read_answer(asked: Problem, typed: Str) -> Fraction {
  // A slip of the finger isn't a miss.
  given = fraction.parse(typed)
    else fail calls.invalid("Write a number, such as 12, 3/4 or 1 1/2.", field: "typed")

  // She has written the whole right-hand side. Read as a top number, 3/4 or 0.75 would be a miss
  // for 6/8 = ?/4, and 2/2 a success for 2/4 = ?/2.
  if asked is :missing_top(start, _) and (typed.has('/') or given.has_value_of(start)) {
    fail calls.invalid("Write just the missing top number.", field: "typed")
  }

  // 56/8 is exactly 56 ÷ 8, so copying the question would always be a success.
  if typed.has('/') and asked == :calculate(whole(given.top), :divided_by, whole(given.bottom)) {
    fail calls.invalid("That's the question again. Work out what it comes to.", field: "typed")
  }

  given
}

// ## Saving

// The proof steps here and below show that the store's rules read back just what was saved.
fn save_progress(edit db: State, class_id: Str, pupil_id: Str, take work: Progress) {
  spec saved = work
  db.progress.put((class_id, pupil_id), Private(pupil_id, work))
  prove identical(saved, state.contents(db.progress.row((class_id, pupil_id))))
}

fn save_attempt(edit db: State, class_id: Str, pupil_id: Str, number: Int, attempt: Attempt) {
  make_room_for_attempt(edit db, class_id, pupil_id, number)
  row = Private(pupil_id, attempt)
  prove identical(state.answer_in(row), attempt)
  db.attempts.insert((class_id, pupil_id, number), row)
}

// Drops her oldest answer if no more can be kept. `number` is that of the one to be saved.
fn make_room_for_attempt(edit db: State, class_id: Str, pupil_id: Str, number: Int) {
  if db.attempts.count_under((class_id, pupil_id)) < kept_attempts { return }
  oldest = oldest_kept(db, class_id, pupil_id) else panic("she has answers")

  // Her numbers only go up, so this never happens. But a proof starts from any rows at all, and if
  // the answer that's dropped had this number, saving the new one would change its mark.
  if oldest >= number { panic("her answers are to earlier problems") }
  db.attempts.remove((class_id, pupil_id, oldest))
}

// The number of the problem that her oldest kept answer was to.
fn oldest_kept(db: State, class_id: Str, pupil_id: Str) -> Int? {
  (_, _, number) = try db.attempts.all().under((class_id, pupil_id)).limit(1).keys().first()
  number
}
