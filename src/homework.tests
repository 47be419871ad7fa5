import tasks
import server/scenarios { kill, start }
import ../share/problem { by_hand }
import ./assignments
import ./main { play }
import ./practice
import ./school { skill_a, skill_b, two_skill_room }

test "an answer counts toward each of her unfinished assignments in that skill, and no other"
    with scenarios {
  play(() => {
    (room, other) = (two_skill_room(), two_skill_room("tom"))
    (ann, _) = (room.new_pupil("Ann"), room.new_pupil("Bo"))
    _ = ann.also_in(other)
    ann.practice(skill_a, "vv")
    (short, long) = (room.assign(skill_a, 1, ["Ann", "Bo"]), room.assign(skill_a, 3, ["Ann"]))
    (in_b, elsewhere) = (room.assign(skill_b, 1, ["Ann"]), other.assign(skill_a, 1, ["Ann"]))
    ann.answer("xvxv")
    kill()
    start([])
    expect room.counts(short) == ["Bo: Not started, 0 right of 0", "Ann: Done, 1 right of 2"]
    expect room.counts(long) == ["Ann: Started, 2 right of 4"]
    expect room.counts(in_b) + other.counts(elsewhere)
      == List.filled(2, "Ann: Not started, 0 right of 0")
  })
}

test "an answer that moves her counts in the skill that it was given in" with scenarios {
  play(() => {
    room = two_skill_room()
    bo = room.new_pupil("Bo")
    (in_a, in_b) = (room.assign(skill_a, 9, ["Bo"]), room.assign(skill_b, 9, ["Bo"]))
    bo.practice(skill_b, "xxx vvv")
    expect room.counts(in_a) == ["Bo: Started, 3 right of 3"]
    expect room.counts(in_b) == ["Bo: Started, 0 right of 3"]
  })
}

test "an answer counts once toward an assignment, even if the server crashes" with scenarios {
  set_time_limit(2m)
  play(() => {
    room = two_skill_room()
    ann = room.new_pupil("Ann")
    id = room.assign(skill_a, 2, ["Ann"])
    ann.practice(skill_a, "")
    question = ann.desk().question
    answering = Server.practice.answer(room.id, question, by_hand(question.problem))
    _ = simulate(() => ann.client.post_call(answering))
    _ = ann.client.send(answering)
    expect room.counts(id) == ["Ann: Started, 1 right of 1"]
  })
}

test "two pupils each send an answer twice at once, and each counts once" with scenarios {
  set_time_limit(2m)
  play(() => {
    room = two_skill_room()
    both = ["Ann", "Bo"].map(name => room.new_pupil(name))
    id = room.assign(skill_a, 2, ["Ann", "Bo"])
    for pupil in both { pupil.practice(skill_a, "") }
    asked = both.map(pupil => pupil.desk().question)
    simulate(only: [], () => {
      _ = tasks.map_index(4, i => both[i % 2].submit(asked[i % 2], by_hand(asked[i % 2].problem)))
    })

    expect room.counts(id) == ["Ann: Started, 1 right of 1", "Bo: Started, 1 right of 1"]
  })
}

test "her answer races her being added, and she's told just what counted" with scenarios {
  set_time_limit(2m)
  play(() => {
    room = two_skill_room()
    (ann, _) = (room.new_pupil("Ann"), room.new_pupil("Bo"))
    id = room.assign(skill_a, 2, ["Bo"])
    ann.practice(skill_a, "")
    question = ann.desk().question
    adding = Server.assignments.add_pupils(room.id, id, [room.id_of("Ann")])
    simulate(only: [], () => {
      told = tasks.map_index(2, i => {
        if i == 0 {
          return ann.submit(question, by_hand(question.problem)).credit.first is not none
        }

        room.teacher.send(adding)
        false
      })

      expect ann.homework()
        == [if told[0] { "A: Started, 1 of 2" } else { "A: Not started, 0 of 2" }]
    })
  })
}
