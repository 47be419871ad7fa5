// A problem, and its exact answer.
part proofs/problem

import ./fraction { Fraction, Positive, whole }

pub table Operation | sign: Str {
  plus              | "+"
  minus             | "−"
  times             | "×"
  divided_by        | "÷"
  part_of           | "of"
}

pub data Problem =
  | calculate(left: Fraction, operation: Operation, right: Fraction)
  | least_common_multiple(first: Positive, second: Positive)
  | greatest_common_factor(first: Positive, second: Positive)
  // Such as 6/8 = ?/4. Simplifying is asked this way too, since 6/8 is exactly 3/4, and copying out
  // the question mustn't be a right answer. The code calls its fraction `start`, since `given` is
  // the number that she gave, but the label here is part of the saved type.
  | missing_top(given: Fraction, bottom: Positive)

// What it means to be a problem's answer. This doesn't work one out, so it shares no arithmetic
// with the code: a difference is what adds back up, and a quotient is what multiplies back up.
pub spec fn Problem.has_answer(self, value: Fraction) -> Bool {
  (is_whole, number) = (value.top % value.bottom == 0, value.top / value.bottom)
  match self {
    :calculate(left, :plus, right) => is_sum(left, right, value)
    :calculate(left, :minus, right) => is_sum(value, right, left)
    :calculate(left, :times | :part_of, right) => is_product(left, right, value)
    :calculate(left, :divided_by, right) => right.top != 0 and is_product(value, right, left)
    :least_common_multiple(a, b) => is_whole and is_least_multiple(number, a, b)
    :greatest_common_factor(a, b) => is_whole and is_greatest_factor(number, a, b)
    :missing_top(start, bottom) => value.top * start.bottom == start.top * bottom * value.bottom
  }
}

spec fn is_sum(a: Fraction, b: Fraction, sum: Fraction) -> Bool {
  (a.top * b.bottom + b.top * a.bottom) * sum.bottom == sum.top * a.bottom * b.bottom
}

spec fn is_product(a: Fraction, b: Fraction, product: Fraction) -> Bool {
  a.top * b.top * product.bottom == product.top * a.bottom * b.bottom
}

spec fn is_least_multiple(number: Int, a: Positive, b: Positive) -> Bool {
  number > 0
    and number % a == 0
    and number % b == 0
    and every smaller in 1..number { smaller % a != 0 or smaller % b != 0 }
}

spec fn is_greatest_factor(number: Int, a: Positive, b: Positive) -> Bool {
  number > 0
    and a % number == 0
    and b % number == 0
    and every larger in number + 1..=a { a % larger != 0 or b % larger != 0 }
}

pub fn Problem.answer(self) -> Fraction {
  claim @has_answer(result)

  match self {
    :calculate(left, operation, right) => operation.apply(left, right).in_lowest_terms()
    :least_common_multiple(first, second) => whole(least_common_multiple(first, second))
    :greatest_common_factor(first, second) => whole(first.gcd(second))
    :missing_top(start, bottom) => Operation.times.apply(start, whole(bottom)).in_lowest_terms()
  }
}

pub fn Problem.is_solved_by(self, given: Fraction) -> Bool {
  // A number is marked right just when it's the true answer, in whatever form.
  claim result == @has_answer(given) by { answers_agree(self, given, @answer()) }

  given.has_value_of(@answer())
}

pub fn Problem.written(self) -> Text {
  match self {
    :calculate(left, operation, right) => "{left.written()} {operation.sign} {right.written()}"
    :least_common_multiple(first, second) => "Least common multiple of {first} and {second}"
    :greatest_common_factor(first, second) => "Greatest common factor of {first} and {second}"
    :missing_top(start, bottom) => "{start.written()} = ?/{bottom}"
  }
}

pub fn Operation.apply(self, left: Fraction, right: Fraction) -> Fraction {
  (left_parts, right_parts) = (left.top * right.bottom, right.top * left.bottom)
  bottom = left.bottom * right.bottom
  match self {
    :plus => Fraction { top: left_parts + right_parts, bottom }
    :minus => Fraction { top: left_parts - right_parts, bottom }
    :times | :part_of => Fraction { top: left.top * right.top, bottom }
    :divided_by => Fraction { top: left_parts, bottom: right_parts }
  }
}

pub fn least_common_multiple(first: Positive, second: Positive) -> Positive {
  claim is_least_multiple(result, first, second) by {
    is_least(result, first, second, first.gcd(second))
  }

  first / first.gcd(second) * second
}
