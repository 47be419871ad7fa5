// Only a pupil's latest 200 answers are kept. These test what becomes of the older ones, and what
// she's told when an old screen sends an answer.
import server/scenarios
import ../share/problem { by_hand }
import ./main { play }
import ./practice { Question }
import ./reports
import ./school { Pupil, fractions_room, multiples, multiplying, wrong_answer }

pub const too_old =
  "That problem is too old to answer. If you answered it before, that answer still counts."

const swapped = "That problem was swapped for a new one, so it hasn't been counted."

test "her oldest answers are dropped, but stay counted and can't count again" with scenarios {
  set_time_limit(2m)
  play(() => {
    ann = fractions_room().new_pupil("Ann")
    ann.practice(multiplying, "")
    first = ann.desk().question
    ann.answer("x" + "v".repeat(200))
    expect ann.submit(first, by_hand(first.problem)) fails _
    report = ann.client.send(Server.reports.work(ann.class_id, none))
    expect report.attempts.size == 200 and report.attempts.all(attempt => attempt.is_right)
    expect report.journey.record(multiplying).answered == 201
  })
}

test "she isn't told that an answer wasn't counted once it's no longer kept" with scenarios {
  set_time_limit(2m)
  play(() => {
    room = fractions_room()
    ann = room.new_pupil("Ann")
    ann.practice(multiplying, "")
    first = ann.desk().question
    ann.answer("v")
    second = ann.desk().question
    ann.answer("v".repeat(200))
    desk = ann.desk()

    expect ann.submit(first, by_hand(first.problem)) fails e and e.message == too_old
    again = ann.submit(second, by_hand(second.problem))
    expect again.is_repeat and again.attempt.is_right
    expect ann.desk() == desk and desk.record.right == 201 and desk.record.answered == 201

    bo = room.new_pupil("Bo")
    bo.practice(multiplying, "")
    left = bo.desk().question
    bo.practice(multiples, "")
    expect bo.submit(left, by_hand(left.problem)) fails e and e.message == swapped
  })
}

type Count = Int where 0 <= it <= 220

// She gives `total` answers, and leaves a problem for another skill after each number of them
// that's in `leaves`. Then every screen that she has had sends an answer.
fn resend_everything(total: Count, leaves: [Count]) {
  play(() => {
    ann = fractions_room().new_pupil("Ann")
    ann.practice(multiplying, "")
    var screens = List<(Question, Bool)>()
    for so_far in 0..=total {
      if leaves.has(so_far) {
        screens.push((ann.desk().question, false))
        for skill in [multiples, multiplying] { ann.practice(skill, "") }
      }

      if so_far == total { break }
      screens.push((ann.desk().question, true))
      ann.answer("v")
    }

    desk = ann.desk()
    var answers_so_far = 0
    for (question, was_answered) in screens {
      if was_answered { answers_so_far += 1 }
      told = what_she_is_told(ann, question)
      if was_answered { expect not told.contains("hasn't been counted") }
      is_before_kept = total > 0 and answers_so_far <= max(0, total - 200)
      expect told
        == if is_before_kept { too_old } else if was_answered { "repeat" } else { swapped }
    }

    expect ann.desk() == desk and desk.record.answered == total
  })
}

fn what_she_is_told(pupil: Pupil, question: Question) -> Text {
  marked = pupil.submit(question, wrong_answer) catch e { return e.message }
  if marked.is_repeat and marked.attempt.is_right { "repeat" } else { "a new mark" }
}

test "what an old screen is told is true, and nothing changes" (total: Count, leaves: List<Count>)
    with scenarios {
  set_time_limit(5m)
  resend_everything(total, leaves)
}

test "an old screen is told the truth on both sides of her oldest kept answer" with scenarios {
  set_time_limit(2m)
  resend_everything(each(0, 1, 200, 202), [0, 1, 2, 3, 200])
}
