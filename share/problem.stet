// A problem, and its exact answer.
import ./fraction { Fraction, Positive, whole }

pub table Operation | sign: Str {
  plus              | "+"
  minus             | "−"
  times             | "×"
  divided_by        | "÷"
  part_of           | "of"
}

pub data Problem =
  | calculate(left: Fraction, operation: Operation, right: Fraction)
  | least_common_multiple(first: Positive, second: Positive)
  | greatest_common_factor(first: Positive, second: Positive)
  // Such as 6/8 = ?/4. Simplifying is asked this way too, since 6/8 is exactly 3/4, and copying out
  // the question mustn't be a right answer.
  | missing_top(given: Fraction, bottom: Positive)

pub fn Problem.answer(self) -> Fraction {
  match self {
    :calculate(left, operation, right) => operation.apply(left, right).in_lowest_terms()
    :least_common_multiple(first, second) => whole(least_common_multiple(first, second))
    :greatest_common_factor(first, second) => whole(first.gcd(second))
    :missing_top(given, bottom) => Operation.times.apply(given, whole(bottom)).in_lowest_terms()
  }
}

pub fn Problem.is_solved_by(self, given: Fraction) -> Bool { given.has_value_of(@answer()) }

pub fn Problem.written(self) -> Text {
  match self {
    :calculate(left, operation, right) => "{left.written()} {operation.sign} {right.written()}"
    :least_common_multiple(first, second) => "Least common multiple of {first} and {second}"
    :greatest_common_factor(first, second) => "Greatest common factor of {first} and {second}"
    :missing_top(given, bottom) => "{given.written()} = ?/{bottom}"
  }
}

pub fn Operation.apply(self, left: Fraction, right: Fraction) -> Fraction {
  (left_parts, right_parts) = (left.top * right.bottom, right.top * left.bottom)
  bottom = left.bottom * right.bottom
  match self {
    :plus => Fraction { top: left_parts + right_parts, bottom }
    :minus => Fraction { top: left_parts - right_parts, bottom }
    :times | :part_of => Fraction { top: left.top * right.top, bottom }
    :divided_by => Fraction { top: left_parts, bottom: right_parts }
  }
}

pub fn least_common_multiple(first: Positive, second: Positive) -> Positive {
  first / first.gcd(second) * second
}
