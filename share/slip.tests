import random
import ./generator { some_recipe }
import ./problem { calculation, number }

test "each common mistake is recognized" {
  sum = calculation("1/4", :plus, "5/6")
  expect recognize(sum, number(each("6/10", "3/5"))) == :combined_bottoms
  expect recognize(sum, number(each("6/12", "6/24"))) == :unscaled_tops
  expect recognize(calculation("3/4", :minus, "1/7"), number("2/3")) == :combined_bottoms
  expect recognize(calculation("7", :times, "8"), number("15")) == :wrong_operation
  expect recognize(calculation("3/4", :part_of, "20"), number("5")) == :only_one_part
  expect recognize(:missing_top(number("2/3"), 12), number("11")) == :added_to_scale
  expect recognize(:least_common_multiple(4, 6), number("24")) == :not_least
  expect recognize(:greatest_common_factor(12, 18), number("3")) == :not_greatest
}

test "a right answer or a wild one isn't given a slip" {
  expect recognize(calculation("2", :times, "2"), number("4")) is none
  expect recognize(:least_common_multiple(4, 6), number(each("12", "0", "8", "-24", "49/2")))
    is none
  expect recognize(:greatest_common_factor(12, 18), number(each("6", "0", "4"))) is none
}

test "no answer makes it panic" (kind: Kind, width: u16, seed: u32, given: Fraction) {
  var rng = random.new(seed)
  _ = recognize(generator.fresh_problem(some_recipe(kind, 0, width), none, edit rng), given)
}
