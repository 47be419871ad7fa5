// Putting an assignment away, and bringing it back.
import tasks
import server/scenarios { TestClient }
import ../share/problem { by_hand }
import ./account { signed_in }
import ./assignments
import ./main { play }
import ./school { Room, skill_a, two_skill_room }

fn is_away(room: Room, id: Str) -> Bool { room.report(id).heading.assignment.is_away }

test "only its teacher or an admin can put one away or bring it back" with scenarios {
  play(() => {
    (room, other) = (two_skill_room(), two_skill_room("tom"))
    ann = room.new_pupil("Ann")
    _ = ann.also_in(other)
    id = room.assign(skill_a, 1, ["Ann"])
    allowed: TestClient = each(room.teacher, signed_in("admin"))
    for wanted in [true, false] {
      before = room.report(id)
      for outsider in [ann.client, other.teacher] {
        for class_id in [room.id, other.id] {
          expect outsider.post_call(Server.assignments.set_away(class_id, id, wanted)).status()
            == 404
        }
      }

      expect room.report(id) == before
      allowed.send(Server.assignments.set_away(room.id, id, wanted))
      expect is_away(room, id) == wanted and ann.homework().is_empty() == wanted
    }
  })
}

test "one that has been deleted can't be put away or brought back" with scenarios {
  play(() => {
    room = two_skill_room()
    ann = room.new_pupil("Ann")
    id = room.assign(skill_a, 1, ["Ann"])
    if each(false, true) { room.put_away(id) }
    room.teacher.send(Server.assignments.delete(room.id, room.terms(id)))
    expect room.put_away(id) fails e and e.message == "That assignment has been deleted."
    expect room.bring_back(id) fails e and e.message == "That assignment has been deleted."
    expect room.teacher.send(Server.assignments.list(room.id)).is_empty()
    expect ann.homework().is_empty()
  })
}

test "putting it away twice, or bringing it back twice, is the same as once" with scenarios {
  play(() => {
    room = two_skill_room()
    ann = room.new_pupil("Ann")
    id = room.assign(skill_a, 2, ["Ann"])
    ann.practice(skill_a, "xv")
    before = room.report(id)
    for _ in 0..2 {
      room.put_away(id)
      expect is_away(room, id)
    }

    for _ in 0..2 {
      room.bring_back(id)
      expect room.report(id) == before
    }
  })
}

test "her answers still count while it's away, and she's told nothing of it" with scenarios {
  play(() => {
    room = two_skill_room()
    ann = room.new_pupil("Ann")
    id = room.assign(skill_a, 2, ["Ann"])
    ann.practice(skill_a, "")
    first = ann.desk().question
    expect ann.submit(first, by_hand(first.problem)).credit.first is not none
    room.put_away(id)
    expect ann.desk().homework is none

    // The first is a repeat, and the second finishes the assignment.
    for question in [first, ann.desk().question] {
      credit = ann.submit(question, by_hand(question.problem)).credit
      expect credit.first is none and credit.finished_count == 0
    }

    expect ann.homework().is_empty() and room.counts(id) == ["Ann: Done, 2 right of 2"]
    room.bring_back(id)
    expect ann.homework() == ["A: Done, 2 of 2"]
  })
}

test "her answer counts once when it races two calls that put it away" with scenarios {
  set_time_limit(2m)
  play(() => {
    room = two_skill_room()
    ann = room.new_pupil("Ann")
    id = room.assign(skill_a, 2, ["Ann"])
    ann.practice(skill_a, "")
    question = ann.desk().question
    simulate(only: [], () => {
      _ = tasks.map_index(3, i => {
        if i == 0 { _ = ann.submit(question, by_hand(question.problem)) } else { room.put_away(id) }
      })
    })

    expect ann.homework().is_empty() and room.counts(id) == ["Ann: Started, 1 right of 1"]
  })
}
