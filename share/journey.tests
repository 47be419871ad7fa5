import ./curriculum { diamond, linked, skill_of }

// Plays answers on the diamond of skills. In `marks`, "x" is a miss and "v" is a success.
fn after(marks: Str, start: SkillId = 4, slip: Slip? = none, pace: Pace = Pace {}) -> Journey {
  var journey = Journey { trail: [start] }
  for mark in marks.chars {
    if mark == 'v' { _ = journey.succeed(pace) }
    if mark == 'x' { _ = journey.miss(slip, diamond(), pace) }
  }

  journey
}

test "three misses in a row go down, and three successes in a row come back" {
  expect after(each("xx", "xxvxx")).trail == [4]
  expect after(each("xxx", "xxx vv", "xxx vvxvv")).trail == [4, 2]
  expect after("xxx xxx").trail == [4, 2, 1]
  expect after("xxx xxx vvv").trail == [4, 2]
  expect after(each("xxx xxx vvv vvv", "xxx vvv xx")).trail == [4]
}

test "a class's pace sets each of the three lengths" {
  pace = Pace { misses_to_detour: 2, successes_to_return: 4, successes_to_master: 6 }
  expect after(each("xx", "xx vvv"), pace: pace).trail == [4, 2]
  expect after("xx vvvv", pace: pace).trail == [4]
  expect after("vvvvv", pace: pace).record(4).standing is :practicing
  expect after("vvvvvv", pace: pace).record(4).standing is :mastered
}

test "a detour follows her slips, and otherwise goes to her weakest skill" {
  expect after("xxx", slip: :unscaled_tops).trail == [4, 3]
  var journey = Journey { ..after("vvvvv", start: 2), trail: [4] }
  for _ in 0..3 { _ = journey.miss(none, diamond(), Pace {}) }
  expect journey.trail == [4, 3]
}

test "the prerequisites take turns, and she's stuck once none explains her trouble" {
  expect after("xxx vvv xxx", slip: :unscaled_tops).trail == [4, 2]
  expect after("xxx vvv xxx").record(4).standing is :struggling
  expect after("xxx vvv xxx vvv xxx").record(4).standing is :stuck
  expect after("xxx vvv xxx vvv xxx vv").trail == [4, 2]
  expect after("xxx vvv xxx vvv xxx vvv xxx").trail == [4, 3]
}

test "a skill that she's stuck in is her weakest, except while a new prerequisite is being tried" {
  (misses, expected) = each((0, 3), (3, 2), (6, 3))
  var journey = Journey { trail: [3] }
  journey.records[2] = Record { standing: :struggling }
  journey.records[3] = Record { standing: :stuck }
  for _ in 0..misses {
    _ = journey.miss(none, diamond(), Pace {})
    journey.trail = [3]
  }

  journey.trail = [4]
  for _ in 0..3 { _ = journey.miss(none, diamond(), Pace {}) }
  expect journey.trail == [4, expected]
}

test "trouble that comes back after it was mended is looked into afresh" {
  journey = after("xxx vvv vvv xxx", start: 2)
  expect journey.trail == [2, 1] and journey.record(2).standing is :struggling
}

test "with no earlier skill she stays where she is" {
  journey = after("xxx", start: 1)
  expect journey.trail == [1] and journey.record(1).standing is :stuck
}

test "trouble begins at the deepest skill that she has failed and not mended" {
  expect after("xx").roots_of_trouble(diamond()).is_empty()
  expect after("xxx").roots_of_trouble(diamond()) == [4]
  expect after("xxx xxx").roots_of_trouble(diamond()) == [2]
  expect after("xxx xxx xxx").roots_of_trouble(diamond()) == [1]
  expect after("xxx xxx xxx vvv").roots_of_trouble(diamond()) == [2]
  expect after("xxx vvv vv").roots_of_trouble(diamond()) == [4]
  expect after("xxx vvv vvv").roots_of_trouble(diamond()).is_empty()
  expect after("vvvvv xxx").roots_of_trouble(diamond()) == [4]
}

test "trouble can begin in two places, or beneath a skill that's fine" {
  (troubled, roots) = each(([2, 3, 4][..], [2, 3][..]), ([1, 4][..], [1][..]))
  journey = Journey { records: Map.of(troubled, id => (id, Record { standing: :struggling })) }
  expect journey.roots_of_trouble(diamond()) == roots
}

test "a trail is cut where the teacher has unlinked or deleted a skill" {
  var journey = after("xxx xxx")
  journey.fit_to(diamond())
  expect journey.trail == [4, 2, 1]
  journey.fit_to(diamond().with_skill(skill_of(4, [3])) else panic("that isn't a circle"))
  expect journey.trail == [4]
  journey.fit_to(diamond().without(diamond().skills[3]))
  expect journey.trail.is_empty() and not journey.records.has(4)
}

test "whatever has happened, right answers bring her home" (
  links: List<(u8, u8)>,
  marks: List<u8>,
  pace: Pace,
) {
  skills = linked(links)
  var journey = Journey { trail: [7] }
  for mark in marks {
    _ = if mark % 4 == 3 { journey.succeed(pace) } else { journey.miss(none, skills, pace) }
  }

  expect journey.records.values().sum(record => record.answered) == marks.size
  expect Set.of(journey.trail).size == journey.trail.size
  for _ in 0..(journey.trail.size - 1) * pace.successes_to_return { _ = journey.succeed(pace) }
  expect journey.trail == [7]
}
