pub fn number(text: Str) -> Fraction { fraction.parse(text) else panic("not a number") }

pub fn calculation(left: Str, operation: Operation, right: Str) -> Problem {
  :calculate(number(left), operation, number(right))
}

// What a pupil would type, having read the problem. This uses none of the app's arithmetic, and
// doesn't reduce a fraction.
pub fn by_hand(problem: Problem) -> Text {
  written = problem.written()
  match written.split(' ').list() {
    ["Least", "common", "multiple", "of", first, "and", second] => {
      var count = 1
      while count % digits(first) != 0 or count % digits(second) != 0 { count += 1 }
      "{count}"
    }
    ["Greatest", "common", "factor", "of", first, "and", second] => {
      var count = digits(first)
      while digits(first) % count != 0 or digits(second) % count != 0 { count -= 1 }
      "{count}"
    }
    [start, "=", wanted] => {
      (top, bottom) = top_and_bottom(start)
      "{top * digits(wanted.replace("?/", "")) / bottom}"
    }
    [left, sign, right] => {
      ((a, b), (c, d)) = (top_and_bottom(left), top_and_bottom(right))
      match sign {
        "+" => "{a * d + c * b}/{b * d}"
        "−" => "{a * d - c * b}/{b * d}"
        "×" | "of" => "{a * c}/{b * d}"
        "÷" if b == 1 and d == 1 => "{a / c}"
        "÷" => "{a * d}/{b * c}"
        else => panic("she doesn't know that sign")
      }
    }
    else => panic("she can't read that problem")
  }
}

fn digits(text: Str) -> Int { text.to_int() else panic("not a whole number") }

fn top_and_bottom(text: Str) -> (Int, Int) {
  (top, bottom) = text.cut('/')
  (digits(top), digits(bottom else "1"))
}

fn solved(problem: Problem) -> Text { "{problem.written()}: {problem.answer().written()}" }

test "each kind of problem has the answer that was worked out by hand" {
  expect solved(calculation("17", :plus, "8")) == "17 + 8: 25"
  expect solved(calculation("9", :minus, "9")) == "9 − 9: 0"
  expect solved(calculation("7", :times, "8")) == "7 × 8: 56"
  expect solved(calculation("56", :divided_by, "8")) == "56 ÷ 8: 7"
  expect solved(calculation("3/4", :plus, "5/6")) == "3/4 + 5/6: 19/12"
  expect solved(calculation("5/6", :minus, "1/3")) == "5/6 − 1/3: 1/2"
  expect solved(calculation("2/3", :times, "3/8")) == "2/3 × 3/8: 1/4"
  expect solved(calculation("2/3", :divided_by, "4/5")) == "2/3 ÷ 4/5: 5/6"
  expect solved(calculation("3/4", :part_of, "20")) == "3/4 of 20: 15"
  expect solved(:missing_top(number("2/3"), 12)) == "2/3 = ?/12: 8"
  expect solved(:missing_top(number("6/8"), 4)) == "6/8 = ?/4: 3"
  expect solved(:least_common_multiple(4, 6)) == "Least common multiple of 4 and 6: 12"
  expect solved(:greatest_common_factor(12, 18)) == "Greatest common factor of 12 and 18: 6"
}

test "an answer is right in any form, and wrong however close it is" {
  sum = calculation("1/6", :plus, "1/6")
  expect sum.is_solved_by(number(each("1/3", "2/6", "12/36")))
  expect not sum.is_solved_by(number(each("0.3333333333333333", "-1/3", "3", "0")))
}

test "the least common multiple is the first that counting finds" {
  for first in 1..=30 {
    for second in 1..=30 {
      var count = 1
      while count % first != 0 or count % second != 0 { count += 1 }
      expect least_common_multiple(first, second) == count
    }
  }
}
