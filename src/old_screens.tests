// What a pupil is told when an old screen sends an answer.
import server/scenarios
import ../share/problem { by_hand }
import ./main { play }
import ./school { fractions_room, multiples, multiplying }

const too_old =
  "That problem is too old to answer. If you answered it before, that answer still counts."

const swapped = "That problem was swapped for a new one, so it hasn't been counted."

test "she isn't told that an answer wasn't counted once it's no longer kept" with scenarios {
  set_time_limit(2m)
  play(() => {
    room = fractions_room()
    ann = room.new_pupil("Ann")
    ann.practice(multiplying, "")
    first = ann.desk().question
    ann.answer("v")
    second = ann.desk().question
    ann.answer("v".repeat(200))
    desk = ann.desk()

    expect ann.submit(first, by_hand(first.problem)) fails e and e.message == too_old
    again = ann.submit(second, by_hand(second.problem))
    expect again.is_repeat and again.attempt.is_right
    expect ann.desk() == desk and desk.record.right == 201 and desk.record.answered == 201

    bo = room.new_pupil("Bo")
    bo.practice(multiplying, "")
    left = bo.desk().question
    bo.practice(multiples, "")
    expect bo.submit(left, by_hand(left.problem)) fails e and e.message == swapped
  })
}
