// Common mistakes, which can be recognized from a wrong answer. They're only guesses, so they steer
// a detour and never decide a mark.
import ./fraction { Fraction, Positive, whole }
import ./kind { Kind }
import ./problem { Operation, Problem, least_common_multiple }

pub type Slip =
  | combined_bottoms
  | unscaled_tops
  | wrong_operation
  | only_one_part
  | added_to_scale
  | not_least
  | not_greatest

// What a teacher is told.
pub table Slip.label(self) -> Str {
  :combined_bottoms => "Combined the denominators"
  :unscaled_tops    => "Didn't scale the numerators"
  :wrong_operation  => "Used another operation"
  :only_one_part    => "Found only one part"
  :added_to_scale   => "Added or subtracted to scale"
  :not_least        => "Not the least multiple"
  :not_greatest     => "Not the greatest factor"
}

// What the pupil is told.
pub table Slip.advice(self) -> Str {
  :combined_bottoms => "The bottom numbers tell you the size of the pieces, so don't add or subtract them."
  :unscaled_tops    => "When you change a bottom number, change the top number to match."
  :wrong_operation  => "Look at the sign again. You may have answered a different question."
  :only_one_part    => "That's one part. The top number tells you how many parts you need."
  :added_to_scale   => "To keep a fraction the same, multiply or divide. Adding or subtracting changes it."
  :not_least        => "That is a multiple of both numbers, but there's a smaller one."
  :not_greatest     => "That is a factor of both numbers, but there's a bigger one."
}

// Whether practice at this kind of problem is likely to cure the slip.
pub table Slip.points_to(self, kind: Kind) -> Bool {
  :combined_bottoms | :adding_like_fractions or :common_multiples => true
  :unscaled_tops    | :equivalent_fractions              => true
  :only_one_part    | :multiplication                    => true
  :added_to_scale   | :multiplication or :division       => true
  :not_least        | :multiplication or :common_factors => true
  :not_greatest     | :division                          => true
  _                 | _                                  => false
}

pub fn recognize(problem: Problem, given: Fraction) -> Slip? {
  if problem.is_solved_by(given) { return none }
  match problem {
    :calculate(left, operation, right) => in_calculation(left, operation, right, given)
    :missing_top(start, bottom) if given.has_value_of(whole(start.top + bottom - start.bottom)) =>
      :added_to_scale
    :least_common_multiple(a, b)
      if counting_number(given) is some(n) and n % a == 0 and n % b == 0 => :not_least
    :greatest_common_factor(a, b)
      if counting_number(given) is some(n) and a % n == 0 and b % n == 0 => :not_greatest
    else => none
  }
}

fn counting_number(value: Fraction) -> Positive? {
  if value.top % value.bottom == 0 { Positive.of(value.top / value.bottom) } else { none }
}

fn in_calculation(left: Fraction, operation: Operation, right: Fraction, given: Fraction) -> Slip? {
  if operation is :part_of {
    one_part = Fraction { top: right.top, bottom: left.bottom }
    return if given.has_value_of(one_part) { :only_one_part } else { none }
  }

  if operation is :plus | :minus and left.bottom > 1 {
    sign = if operation is :plus { 1 } else { -1 }
    top = left.top + sign * right.top
    if is_over(given, top, left.bottom + sign * right.bottom) { return :combined_bottoms }
    common = [least_common_multiple(left.bottom, right.bottom), left.bottom * right.bottom]
    if left.bottom != right.bottom and common.any(bottom => is_over(given, top, bottom)) {
      return :unscaled_tops
    }
  }

  others = [Operation.plus, Operation.minus, Operation.times]
  if others.any(other => given.has_value_of(other.apply(left, right))) {
    :wrong_operation
  } else {
    none
  }
}

// Signs are ignored, since a pupil takes the smaller number from the larger.
fn is_over(given: Fraction, top: Int, bottom: Int) -> Bool {
  bottom != 0 and given.has_value_of(Fraction { top: top.abs(), bottom: bottom.abs() })
}
