// How a pupil's answers count toward her assignments.
import tasks
import test_tabs { css }
import server/scenarios { becomes_true, kill, start }
import ../share/problem { by_hand }
import ./assignments
import ./main { play }
import ./practice
import ./reports
import ./school { skill_a, skill_b, two_skill_room }
import ./screens { check, offered_to, open_assignment, open_class, open_practice, rows }

test "an answer counts toward each of her unfinished assignments in that skill, and no other"
    with scenarios {
  play(() => {
    (room, other) = (two_skill_room(), two_skill_room("tom"))
    (ann, _) = (room.new_pupil("Ann"), room.new_pupil("Bo"))
    _ = ann.also_in(other)
    ann.practice(skill_a, "vv")
    (short, long) = (room.assign(skill_a, 1, ["Ann", "Bo"]), room.assign(skill_a, 3, ["Ann"]))
    (in_b, elsewhere) = (room.assign(skill_b, 1, ["Ann"]), other.assign(skill_a, 1, ["Ann"]))
    ann.answer("xvxv")
    kill()
    start([])
    expect room.counts(short) == ["Bo: Not started, 0 right of 0", "Ann: Done, 1 right of 2"]
    expect room.counts(long) == ["Ann: Started, 2 right of 4"]
    expect room.counts(in_b) + other.counts(elsewhere)
      == List.filled(2, "Ann: Not started, 0 right of 0")
  })
}

test "an assignment counts only her answers from being given it until she finishes"
    with scenarios, test_tabs {
  set_time_limit(2m)
  play(() => {
    room = two_skill_room()
    (ann, _) = (room.new_pupil("Ann"), room.new_pupil("Bo"))
    ann.practice(skill_a, "vvvv")
    id = room.assign(skill_a, 3, ["Ann", "Bo"])
    tab = open_class(room, "assignments")
    expect room.counts(id) == ["Ann: Not started, 0 right of 0", "Bo: Not started, 0 right of 0"]

    ann.answer("vx")
    question = ann.desk().question
    for _ in 0..2 { _ = ann.submit(question, by_hand(question.problem)) }
    expect ann.submit(ann.desk().question, "x") fails e and e.message.starts_with("Write a number")
    expect ann.homework() == ["A: Started, 2 of 3"]
    expect room.counts(id)[0] == "Ann: Started, 2 right of 3"

    hers = open_practice(ann)
    check(hers, by_hand(ann.desk().question.problem))
    expect hers.is_visible("You've finished an assignment!")
    expect becomes_true(3s, () => tab.is_visible("1 of 2 done"))
    expect room.counts(id) == ["Bo: Not started, 0 right of 0", "Ann: Done, 3 right of 4"]

    finished = room.report(id).entries[1].tally
    ann.answer("xv")
    kill()
    start([])
    expect room.report(id).entries[1].tally == finished
    expect room.counts(id) == ["Bo: Not started, 0 right of 0", "Ann: Done, 3 right of 4"]
  })
}

test "an answer that moves her counts in the skill that it was given in" with scenarios {
  play(() => {
    room = two_skill_room()
    bo = room.new_pupil("Bo")
    (in_a, in_b) = (room.assign(skill_a, 9, ["Bo"]), room.assign(skill_b, 9, ["Bo"]))
    bo.practice(skill_b, "xxx vvv")
    expect room.counts(in_a) == ["Bo: Started, 3 right of 3"]
    expect room.counts(in_b) == ["Bo: Started, 0 right of 3"]
  })
}

test "answers on a detour count in their own skill, and finishing doesn't end it"
    with scenarios, test_tabs {
  set_time_limit(2m)
  play(() => {
    room = two_skill_room()
    bo = room.new_pupil("Bo")
    (in_b, in_a) = (room.assign(skill_b, 2, ["Bo"]), room.assign(skill_a, 2, ["Bo"]))
    bo.practice(skill_b, "v xxx")
    expect offered_to(bo) == ["On your way back to B", "A"]
    expect rows(open_assignment(room, in_b)) == ["Bo | Started | 1 | 4 |  | B On a detour | "]
    bo.answer("vv")
    expect room.counts(in_a) == ["Bo: Done, 2 right of 2"] and bo.desk().trail == ["B", "A"]
    bo.answer("v")
    expect room.counts(in_b) == ["Bo: Started, 1 right of 4"] and bo.desk().trail == ["B"]
    bo.answer("v")
    expect room.counts(in_b) == ["Bo: Done, 2 right of 5"]
  })
}

test "counts outlast her older answers, and her practice outlasts an assignment"
    with scenarios, test_tabs {
  set_time_limit(3m)
  play(() => {
    room = two_skill_room()
    ann = room.new_pupil("Ann")
    (_, in_b) = (room.assign(skill_a, 50, ["Ann"]), room.assign(skill_b, 1, ["Ann"]))
    ann.practice(skill_a, "v".repeat(10))
    ann.practice(skill_b, "v".repeat(200))
    expect ann.homework() == ["A: Started, 10 of 50", "B: Done, 1 of 1"]
    expect room.counts(in_b) == ["Ann: Done, 1 right of 1"]

    tab = open_class(room, "skills")
    tab.click("Delete A")
    expect tab.has_text(css("dialog"), "Its 1 assignment will be deleted too.")
    tab.click("Delete")
    expect ann.homework() == ["B: Done, 1 of 1"]

    (desk, work) = (ann.desk(), ann.client.send(Server.reports.work(room.id, none)))
    expect work.attempts.count(it => it.skill == "B") == 200 and desk.record.standing is :mastered
    room.teacher.send(Server.assignments.delete(room.id, room.terms(in_b)))
    expect ann.homework().is_empty()
    expect ann.desk() == desk and ann.client.send(Server.reports.work(room.id, none)) == work
  })
}

test "an answer counts once toward an assignment, even if the server crashes" with scenarios {
  set_time_limit(2m)
  play(() => {
    room = two_skill_room()
    ann = room.new_pupil("Ann")
    id = room.assign(skill_a, 2, ["Ann"])
    ann.practice(skill_a, "")
    question = ann.desk().question
    answering = Server.practice.answer(room.id, question, by_hand(question.problem))
    _ = simulate(() => ann.client.post_call(answering))
    _ = ann.client.send(answering)
    expect room.counts(id) == ["Ann: Started, 1 right of 1"]
  })
}

test "two pupils each send an answer twice at once, and each counts once" with scenarios {
  set_time_limit(2m)
  play(() => {
    room = two_skill_room()
    both = ["Ann", "Bo"].map(name => room.new_pupil(name))
    id = room.assign(skill_a, 2, ["Ann", "Bo"])
    for pupil in both { pupil.practice(skill_a, "") }
    asked = both.map(pupil => pupil.desk().question)
    simulate(only: [], () => {
      _ = tasks.map_index(4, i => both[i % 2].submit(asked[i % 2], by_hand(asked[i % 2].problem)))
    })

    expect room.counts(id) == ["Ann: Started, 1 right of 1", "Bo: Started, 1 right of 1"]
  })
}

test "her answer races her being added, and she's told just what counted" with scenarios {
  set_time_limit(2m)
  play(() => {
    room = two_skill_room()
    (ann, _) = (room.new_pupil("Ann"), room.new_pupil("Bo"))
    id = room.assign(skill_a, 2, ["Bo"])
    ann.practice(skill_a, "")
    question = ann.desk().question
    adding = Server.assignments.add_pupils(room.id, id, [room.id_of("Ann")])
    simulate(only: [], () => {
      told = tasks.map_index(2, i => {
        if i == 0 {
          return ann.submit(question, by_hand(question.problem)).credit.first is not none
        }

        room.teacher.send(adding)
        false
      })

      expect ann.homework()
        == [if told[0] { "A: Started, 1 of 2" } else { "A: Not started, 0 of 2" }]
    })
  })
}
