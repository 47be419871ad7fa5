// Makes fresh problems. The page uses it too, to show a teacher what a range will give.
import random { Rng }
import ./fraction { Fraction, Positive, whole }
import ./kind { Kind, Recipe }
import ./problem { Operation, Problem }

// A narrow range may not have the problem that we'd like, so drawing again has a limit.
const max_draws = 30

// What a teacher is promised: the problem is of the skill's kind, and keeps to its range.
pub fn is_from(problem: Problem, recipe: Recipe) -> Bool {
  kind_and_numbers(problem) is some((kind, a, b))
    and kind == recipe.kind
    and recipe.low <= a <= recipe.high
    and recipe.low <= b <= recipe.high
}

// What a teacher would call this problem, and the numbers in it that a range is for.
fn kind_and_numbers(problem: Problem) -> (Kind, Int, Int)? {
  match problem {
    :least_common_multiple(a, b) => (:common_multiples, a, b)
    :greatest_common_factor(a, b) => (:common_factors, a, b)
    :missing_top(start, bottom) if start.bottom < bottom =>
      (:equivalent_fractions, start.bottom, start.bottom)
    :missing_top(start, bottom) if start.bottom > bottom => (:simplifying_fractions, bottom, bottom)
    :missing_top(_, _) => none
    :calculate(left, operation, right)
      if left.bottom == 1 and right.bottom == 1 => match operation {
        :plus => (:addition, left.top, right.top)
        :minus => (:subtraction, left.top, right.top)
        :times => (:multiplication, left.top, right.top)
        :divided_by if right.top > 0 and left.top % right.top == 0 =>
          (:division, right.top, left.top / right.top)
        else => none
      }
    :calculate(left, operation, right) => match operation {
      :plus if left.bottom == right.bottom => (:adding_like_fractions, left.bottom, right.bottom)
      :plus => (:adding_fractions, left.bottom, right.bottom)
      :minus => (:subtracting_fractions, left.bottom, right.bottom)
      :times => (:multiplying_fractions, left.bottom, right.bottom)
      :divided_by => (:dividing_fractions, left.bottom, right.bottom)
      :part_of => (:fraction_of_amount, left.bottom, left.bottom)
    }
  }
}

// Avoids `previous`, whose answer the pupil may just have been shown.
pub fn fresh_problem(recipe: Recipe, previous: Problem?, edit rng: Rng) -> Problem {
  claim is_from(result, recipe)

  for _ in 1..max_draws {
    drawn = draw(recipe, edit rng)
    if previous != drawn { return drawn }
  }

  draw(recipe, edit rng)
}

fn draw(recipe: Recipe, edit rng: Rng) -> Problem {
  claim is_from(result, recipe)

  (a, b) = (rng.between(recipe.low, recipe.high), rng.between(recipe.low, recipe.high))
  other = number_other_than(a, recipe, edit rng)
  match recipe.kind {
    :addition => :calculate(whole(a), :plus, whole(b))
    :subtraction => difference(whole(a), whole(b))
    :multiplication => :calculate(whole(a), :times, whole(b))
    :division => :calculate(whole(a * b), :divided_by, whole(b))
    :common_multiples => :least_common_multiple(a, other)
    :common_factors => pair_with_factor(recipe, edit rng)
    :equivalent_fractions => :missing_top(proper(a, edit rng), a * rng.between(2, 6))
    :simplifying_fractions => :missing_top(scaled(proper(a, edit rng), rng.between(2, 6)), a)
    :fraction_of_amount => :calculate(proper(a, edit rng), :part_of, whole(a * rng.between(2, 10)))
    :adding_like_fractions => two_fractions(a, :plus, a, edit rng)
    :adding_fractions => two_fractions(a, :plus, other, edit rng)
    :subtracting_fractions => difference(proper(a, edit rng), proper(other, edit rng))
    :multiplying_fractions => two_fractions(a, :times, b, edit rng)
    :dividing_fractions => two_fractions(a, :divided_by, other, edit rng)
  }
}

fn number_other_than(taken: Int, recipe: Recipe, edit rng: Rng) -> Int {
  number = rng.between(recipe.low, recipe.high - 1)
  if number < taken { number } else { number + 1 }
}

// Most pairs of numbers share no factor, and a pupil would soon learn to answer 1.
fn pair_with_factor(recipe: Recipe, edit rng: Rng) -> Problem {
  var draws = 1
  loop {
    first = rng.between(recipe.low, recipe.high)
    second = number_other_than(first, recipe, edit rng)
    if first.gcd(second) > 1 or draws == max_draws { return :greatest_common_factor(first, second) }
    draws += 1
  }
}

// A fraction between 0 and 1, in lowest terms.
fn proper(bottom: Positive, edit rng: Rng) -> Fraction {
  loop {
    top = rng.between(1, bottom - 1)
    if top.gcd(bottom) == 1 { return Fraction { top, bottom } }
  }
}

fn scaled(value: Fraction, factor: Int) -> Fraction {
  Fraction { top: value.top * factor, bottom: value.bottom * factor }
}

fn two_fractions(
  left_bottom: Int,
  operation: Operation,
  right_bottom: Int,
  edit rng: Rng,
) -> Problem {
  :calculate(proper(left_bottom, edit rng), operation, proper(right_bottom, edit rng))
}

// The larger goes first, so that the answer is never negative.
fn difference(a: Fraction, b: Fraction) -> Problem {
  if a.top * b.bottom >= b.top * a.bottom {
    :calculate(a, :minus, b)
  } else {
    :calculate(b, :minus, a)
  }
}
