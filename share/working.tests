import random
import ./generator { some_recipe }
import ./kind { Kind }
import ./problem { calculation, number }

test "the steps are the ones that were worked out by hand" {
  expect steps(calculation("5/6", :minus, "3/10")) == [
    "The pieces have to be the same size. 6 and 10 both go into 30.",
    "5/6 is the same as 25/30.",
    "3/10 is the same as 9/30.",
    "Subtract only the tops: 25/30 − 9/30 = 16/30.",
    "That can also be written as 8/15.",
  ]
  expect steps(calculation("7", :times, "13"))[1] == "7 × 10 = 70, and 7 × 3 = 21."
  expect steps(calculation("42", :minus, "17"))[1] == "42 − 10 = 32."
  expect steps(calculation("3/4", :part_of, "20"))[0] == "Find one part: 20 ÷ 4 = 5."
  expect steps(:least_common_multiple(4, 6))[0] == "Count by 4s: 4, 8, 12."
  expect steps(:greatest_common_factor(12, 18))[1] == "The factors of 18 are 1, 2, 3, 6, 9, 18."
  expect steps(:missing_top(number("6/8"), 4))[1] == "Do the same to the top: 6 ÷ 2 = 3."
}

test "the last step ends with a right answer" (kind: Kind, start: u16, width: u16, seed: u32) {
  var rng = random.new(seed)
  drawn = generator.fresh_problem(some_recipe(kind, start, width), none, edit rng)
  last_step = steps(drawn).last() else panic("there are no steps")
  expect last_step.ends_with(" {drawn.answer().written()}.")
}
