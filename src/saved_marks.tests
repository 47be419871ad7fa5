// No mutation can save a wrong mark, but an upgrade of the data could. So these tests make the rows
// by hand, and call the exports on them.
import calls { CallError }
import server/backend { fake_user }
import server/private_rows { Private }
import ../share/fraction
import ../share/fraction { Fraction }
import ../share/problem { Problem, calculation }
import ./practice { Question }
import ./progress { Attempt, Progress }
import ./reports
import ./state { Class, State }

fn saved(problem: Problem, typed: Str, is_right: Bool) -> State {
  given = fraction.parse(typed) else panic("that isn't a number")
  attempt = Attempt {
    skill: "Sums",
    problem,
    typed,
    given,
    is_right,
    slip: none,
    turn: :carry_on,
    next_skill: "Sums",
    at: Moment.epoch(),
  }

  var db = State {}
  db.classes.insert("room-5", Class { teacher_id: "tess", name: "Room 5", code: "code" })
  db.progress.insert(("room-5", "ann"), Private("ann", Progress { number: 2 }))
  db.attempts.insert(("room-5", "ann", 1), Private("ann", attempt))
  db
}

fn mark_in_report(db: State) -> Bool {
  reports.work(fake_user("ann"), db, "room-5", none).attempts[0].is_right
}

fn mark_for_repeat(take db: State, problem: Problem) -> Bool {
  shown = Question { number: 1, problem }
  practice.answer(fake_user("ann"), Moment.epoch(), edit db, "room-5", shown, "4").attempt.is_right
}

test "a saved mark that disagrees with its number is an error" {
  (typed, is_right) = each(("5", true), ("4", false))
  sum = calculation("2", :plus, "2")
  expect mark_in_report(saved(sum, typed, is_right)) fails CallError(e) and e.kind is :failed
  expect mark_for_repeat(saved(sum, typed, is_right), sum) fails CallError(e) and e.kind is :failed
}

test "a saved mark that agrees is shown, even if its answer would be handed back today" {
  (sum, halves) =
    (calculation("2", :plus, "2"), Problem.missing_top(Fraction { top: 2, bottom: 4 }, 2))
  (problem, typed, is_right) = each((sum, "5", false), (sum, "4", true), (halves, "2/2", true))
  expect mark_in_report(saved(problem, typed, is_right)) == is_right
  expect mark_for_repeat(saved(problem, typed, is_right), problem) == is_right
}
