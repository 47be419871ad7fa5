// A pupil's practice: choosing a skill, and answering its problems one at a time.
import calls
import server/backend { Now, User }
import server/private_rows { Private }
import ../share/curriculum { SkillId }
import ../share/fraction { Fraction, whole }
import ../share/problem { Problem }
import ../share/record { Pace, Record }
import ./access
import ./homework { Credit, Homework }
import ./progress { Attempt, kept_attempts }
import ./state { State }

pub type TypedAnswer = Text where it.size <= 40, "That's too long to be the answer."

pub data Question { number: Int, problem: Problem }

// `trail` has the names of the skills from the one that she chose to the one that she's practicing.
// `homework` is her first unfinished assignment in that one.
pub data Desk {
  trail: List<Text>,
  record: Record,
  pace: Pace,
  question: Question,
  homework: Homework?,
}

// `is_repeat` says that the problem had been answered already, and `attempt` is that first answer.
pub data Marked { attempt: Attempt, is_repeat: Bool, credit: Credit }

// Returns none if she has no skill chosen.
export query desk(user: User, now: Now, db: State, class_id: Text) -> Desk? {
  claim if succeeds and result?.homework is some(shown) { not shown.assignment.is_away }

  (class, work) = access.own_work(db, user, class_id)
  skill = try work.journey.current()
  Desk {
    trail: class.curriculum.names_of(work.journey.trail),
    record: work.journey.record(skill),
    pace: class.pace,
    question: Question { number: work.number, problem: try work.problem() },
    homework: homework.list(db, user, class_id, now).first_where(it => it.is_open_in(skill)),
  }
}

export mutation choose(user: User, edit db: State, class_id: Text, skill_id: SkillId) {
  var (class, work) = access.own_work(db, user, class_id)
  _ = class.skill(skill_id)
  if work.journey.trail.has(skill_id) { return }
  if work.journey.is_on_detour() {
    fail calls.invalid("Finish your detour first. Then you can choose any skill.")
  }

  work.journey.trail = [skill_id]
  work.ask_next(class.curriculum)
  db.progress.put((class_id, user.id), Private(user.id, work))
}

// `shown` is the question on her screen, so that an answer is never marked against another.
export mutation answer(
  user: User,
  now: Now,
  edit db: State,
  class_id: Text,
  shown: Question,
  typed: TypedAnswer,
) -> Marked {
  claim if succeeds and result.credit.first is some(told) { not told.assignment.is_away }

  var (class, work) = access.own_work(db, user, class_id)
  if access.own_attempt(db, user, class_id, shown.number) is some(first)
      and first.problem == shown.problem {
    credit = homework.credit_for(db, user, class_id, shown.number, now)
    return Marked { attempt: first, is_repeat: true, credit }
  }

  if shown.number != work.number or work.problem() != shown.problem {
    // Her answer to one from before those that are kept may have been dropped, and still count.
    if oldest_kept(db, class_id, user.id) is some(oldest) and shown.number < oldest {
      fail calls.invalid(
        "That problem is too old to answer. If you answered it before, that answer still counts."
      )
    }

    fail calls.invalid("That problem was swapped for a new one, so it hasn't been counted.")
  }

  // The proof steps show that the store's rules read just the values that are used here.
  prove identical(work, state.contents(db.progress.row((class_id, user.id))))
  written = typed.trim()
  given = read_answer(shown.problem, written)
  practiced = work.journey.current() else panic("a problem always has a skill")
  attempt = work.mark(written, given, class.curriculum, class.pace, now)
  spec moved_on = work
  db.progress.put((class_id, user.id), Private(user.id, work))
  prove identical(moved_on, state.contents(db.progress.row((class_id, user.id))))
  make_room_for_attempt(edit db, class_id, user.id, shown.number)
  row = Private(user.id, attempt)
  prove identical(state.answer_in(row), attempt)
  db.attempts.insert((class_id, user.id, shown.number), row)
  homework.count(edit db, user, class_id, practiced, shown.number, attempt)
  credit = homework.credit_for(db, user, class_id, shown.number, now)
  Marked { attempt, is_repeat: false, credit }
}

// Hands back an answer that can't fairly be marked.
fn read_answer(asked: Problem, typed: Str) -> Fraction {
  given = fraction.parse(typed)
    else fail calls.invalid("Write a number, such as 12, 3/4 or 1 1/2.", field: "typed")
  if asked is :missing_top(start, _) and (typed.has('/') or given.has_value_of(start)) {
    fail calls.invalid("Write just the missing top number.", field: "typed")
  }

  if typed.has('/') and asked == :calculate(whole(given.top), :divided_by, whole(given.bottom)) {
    fail calls.invalid("That's the question again. Work out what it comes to.", field: "typed")
  }

  given
}

// The number of the problem that her oldest kept answer was to.
fn oldest_kept(db: State, class_id: Str, pupil_id: Str) -> Int? {
  (_, _, number) = try db.attempts.all().under((class_id, pupil_id)).limit(1).keys().first()
  number
}

fn make_room_for_attempt(edit db: State, class_id: Str, pupil_id: Str, number: Int) {
  if db.attempts.count_under((class_id, pupil_id)) < kept_attempts { return }
  oldest = oldest_kept(db, class_id, pupil_id) else panic("she has answers")
  if oldest >= number { panic("her answers are to earlier problems") }
  db.attempts.remove((class_id, pupil_id, oldest))
}
