import calls { Seen }
import random
import tasks
import server/scenarios { anonymous, kill, start }
import ../share/curriculum { Details }
import ../share/generator
import ../share/kind { Kind, Recipe }
import ../share/problem { by_hand, calculation }
import ./main { play }
import ./school {
  adding_fractions, empty_room, equivalents, fractions_room, multiples, multiplying, skill_a,
  skill_b, two_skill_room, usual, wrong_answer,
}
import ./pupils
import ./reports

test "misses take her down two skills, and successes bring her back, across a restart"
    with scenarios {
  play(() => {
    ann = fractions_room().new_pupil("ann")
    ann.practice(adding_fractions, "xxx")
    expect ann.desk().question.problem is :least_common_multiple(_, _)
    ann.answer("xxx v")
    kill()
    start([])
    expect ann.desk().trail == ["Adding fractions", "Common multiples", "Multiplying"]
    ann.answer("vv")
    expect ann.desk().trail == ["Adding fractions", "Common multiples"]
    ann.answer("vvv")
    expect ann.desk().trail == ["Adding fractions"]
    expect ann.desk().question.problem is :calculate(left, :plus, _) and left.bottom > 1
  })
}

test "mastering a skill doesn't end a detour that takes more successes" with scenarios {
  play(() => {
    room = two_skill_room()
    room.set_pace(Pace { successes_to_master: 2, successes_to_return: 4 })
    ann = room.new_pupil("Ann")
    ann.practice(skill_b, "xxx vv")
    expect ann.desk().trail == ["B", "A"] and ann.desk().record.standing is :mastered
    ann.answer("vv")
    expect ann.desk().trail == ["B"]
    ann.answer("vv")
    her = room.teacher.send(Server.reports.overview(room.id)).pupils[0]
    expect her.mastered.sorted() == [skill_a, skill_b]
      and her.roots.is_empty()
      and not her.needs_help
  })
}

test "her mistakes decide which prerequisite she's sent to" with scenarios {
  play(() => {
    room = empty_room()
    (adding, factors) = (room.add(usual(:addition, [])), room.add(usual(:common_factors, [])))
    chosen = room.add(usual(:common_multiples, [adding, factors]))

    // 2520 is a common multiple of any two numbers up to 10, but never the least.
    (typed, expected) = each(("2520", "Common factors"), (wrong_answer, "Adding"))
    ann = room.new_pupil("ann")
    ann.practice(chosen, "")
    for _ in 0..3 { _ = ann.submit(ann.desk().question, typed) }
    expect ann.desk().trail[1] == expected
  })
}

test "the first answer stands, even if the right one is sent afterward" with scenarios {
  play(() => {
    ann = fractions_room().new_pupil("ann")
    ann.practice(multiplying, "")
    question = ann.desk().question
    expect not ann.submit(question, wrong_answer).is_repeat
    again = ann.submit(question, by_hand(question.problem))
    expect again.is_repeat and not again.attempt.is_right
    expect ann.desk().record == Record { standing: :practicing, answered: 1, misses: 1 }
  })
}

test "five answers to one problem race, and it counts once" with scenarios {
  set_time_limit(2m)
  play(() => {
    ann = fractions_room().new_pupil("ann")
    ann.practice(adding_fractions, "")
    question = ann.desk().question
    simulate(only: [], () => {
      results = tasks.map_index(5, i => ann.submit(question, "{1000 + i}"))
      expect results.count(marked => not marked.is_repeat) == 1
      expect results.all(marked => marked.attempt == results[0].attempt)
    })

    expect ann.desk().record.answered == 1
  })
}

test "her answer races her teacher's ending the detour, and counts only if it's first"
    with scenarios {
  set_time_limit(2m)
  play(() => {
    room = fractions_room()
    ann = room.new_pupil("ann")
    ann.practice(multiples, "xxx")
    answering = Server.practice.answer(room.id, ann.desk().question, wrong_answer)
    ending =
      Server.pupils.end_detours(room.id, room.id_of("ann"), Seen.of([multiples, multiplying]))
    simulate(only: [], () => {
      statuses = tasks.map_index(2, i => if i == 0 {
        ann.client.post_call(answering).status()
      } else {
        room.teacher.post_call(ending).status()
      })

      expect statuses[0] is 200 | 400 and statuses[1] == 200
      journey = ann.client.send(Server.reports.work(room.id, none)).journey
      expect journey.trail == [multiples] and journey.record(multiples).answered == 3
      expect journey.record(multiplying).answered == if statuses[0] == 200 { 1 } else { 0 }
    })
  })
}

test "an answer counts once, even if the server crashes or its disk fails" with scenarios {
  set_time_limit(2m)
  play(() => {
    ann = fractions_room().new_pupil("ann")
    ann.practice(adding_fractions, "")
    answering = Server.practice.answer(ann.class_id, ann.desk().question, wrong_answer)
    _ = simulate(() => ann.client.post_call(answering))
    _ = ann.client.send(answering)
    expect ann.desk().record.answered == 1
  })
}

test "nothing counts for what isn't a number, or for a problem that she isn't being asked"
    with scenarios {
  play(() => {
    ann = fractions_room().new_pupil("ann")
    ann.practice(multiples, "")
    put_aside = ann.desk().question
    ann.practice(multiplying, "")
    question = ann.desk().question
    expect ann.submit(question, "1/0") fails e and e.message.starts_with("Write a number")
    others = [
      put_aside,
      Question { ..question, problem: put_aside.problem },
      Question { ..question, number: 9 },
    ]
    for other in others {
      expect ann.submit(other, "12") fails e and e.message.contains("hasn't been counted")
    }

    expect ann.desk().question == question and ann.desk().record.answered == 0
  })
}

test "writing the whole fraction for a missing top number isn't a miss" with scenarios {
  play(() => {
    ann = fractions_room().new_pupil("ann")
    ann.practice(equivalents, "")
    question = ann.desk().question
    :missing_top(_, bottom) = question.problem else panic("that's another kind of problem")
    expect ann.submit(question, "{by_hand(question.problem)}/{bottom}") fails e
      and e.message == "Write just the missing top number."
  })
}

test "a wrong whole fraction isn't taken for the missing top number" with scenarios {
  play(() => {
    room = empty_room()
    skill = room.add(Details { ..usual(:simplifying_fractions, []), high: 3 })
    ann = room.new_pupil("ann")
    ann.practice(skill, "")
    while ann.desk().question.problem.written() != "2/4 = ?/2" { ann.answer("v") }

    // She has forgotten to divide the top. As a number 2/2 is 1, and so is the missing top.
    desk = ann.desk()
    expect ann.submit(desk.question, "2/2") fails e
      and e.message == "Write just the missing top number."
    expect ann.desk() == desk
  })
}

test "a division that's copied out with a slash is handed back" with scenarios {
  play(() => {
    room = empty_room()
    skill = room.add(usual(:division, []))
    ann = room.new_pupil("ann")
    ann.practice(skill, "")
    desk = ann.desk()
    expect ann.submit(desk.question, desk.question.problem.written().replace(" ÷ ", "/")) fails e
      and e.message == "That's the question again. Work out what it comes to."
    expect ann.desk() == desk
  })
}

fn earns_a_success(asked: Problem, typed: Str) -> Bool {
  asked.is_solved_by(read_answer(asked, typed) catch _ { return false })
}

test "a quotient is right in any form but the question's own" {
  expect earns_a_success(calculation("50", :divided_by, "10"), each("5", "5.0", "5/1", "10/2"))
  expect earns_a_success(calculation("7", :divided_by, "1"), "7")
  expect not earns_a_success(calculation("50", :divided_by, "10"), each("50/10", "050 / 10"))
}

// What she can type with no arithmetic: one of the problem's numbers, or one over another.
fn copies_from(asked: Problem) -> List<Text> {
  written = asked.written().replace("/", " ")
  numbers = written.split(' ').list().filter_map(word => word.to_int())
  numbers.map(number => "{number}")
    + numbers.flat_map(top => numbers.map(bottom => "{top}/{bottom}"))
}

test "working a problem out always succeeds, and no way of copying from it does" (
  kind: Kind,
  seed: u32,
) {
  var rng = random.new(seed), problems = List<Problem>()
  recipe = Recipe { kind, low: kind.least, high: kind.usual_high }
  for _ in 0..60 {
    problems.push(generator.fresh_problem(recipe, problems.last(), edit rng))
  }

  expect problems.all(asked => earns_a_success(asked, asked.answer().written()))
  for way in 0..copies_from(problems[0]).size {
    expect not problems.all(asked => earns_a_success(asked, copies_from(asked)[way]))
  }
}

test "she can't dodge a detour by changing skills" with scenarios {
  play(() => {
    ann = fractions_room().new_pupil("ann")
    ann.practice(adding_fractions, "xx")
    ann.practice(multiplying, "v")
    ann.practice(adding_fractions, "x")
    expect ann.practice(equivalents, "") fails e and e.message.starts_with("Finish your detour")
    ann.practice(adding_fractions, "")
    expect ann.desk().trail == ["Adding fractions", "Common multiples"]
  })
}

test "a detour ends if the teacher unlinks its skill, and practice if hers is deleted"
    with scenarios {
  play(() => {
    room = fractions_room()
    (ann, bo) = (room.new_pupil("ann"), room.new_pupil("bo"))
    ann.practice(adding_fractions, "xxx")
    bo.practice(multiples, "")
    untouched = bo.desk().question
    room.set_prerequisites(adding_fractions, [equivalents])
    expect ann.desk().trail == ["Adding fractions"]
    expect ann.desk().question.problem is :calculate(_, :plus, _)
    expect bo.desk().question == untouched

    room.delete_skill(multiples)
    expect bo.client.send(Server.practice.desk(room.id)) is none
    expect bo.submit(untouched, "12") fails e and e.message.contains("hasn't been counted")
  })
}

test "only a pupil of the class can practice in it" with scenarios {
  play(() => {
    (room, outsider) = (fractions_room(), fractions_room("tom").new_pupil("mal"))
    choosing = Server.practice.choose(room.id, multiplying)
    expect outsider.client.send(choosing) fails e and e.message == "You aren't in that class."
    expect room.teacher.send(choosing) fails e and e.kind is :not_found
    expect anonymous().send(choosing) fails e and e.kind is :signed_out
  })
}
