test "a problem that an earlier version saved waits in the skill that she was on" {
  (journey, asked) = (Journey { trail: [4, 2] }, Problem.least_common_multiple(4, 6))
  work = Progress.upgrade(ProgressV1 { journey, number: 7, problem: asked })
  expect work.journey == journey and work.number == 7
  expect work.problem() == asked and work.waiting.keys() == [2]
  expect Progress.upgrade(ProgressV1 {}) == Progress {}
}
