// How to solve a problem, a step at a time. A pupil is shown this after a miss.
import ./fraction { Fraction }
import ./problem { Operation, Problem, least_common_multiple }

pub fn steps(problem: Problem) -> List<Text> {
  answer = problem.answer().top
  match problem {
    :calculate(left, operation, right) if left.bottom == 1 =>
      whole_steps(left.top, operation, right.top, answer)
    :calculate(left, operation, right) => fraction_steps(left, operation, right)
    :least_common_multiple(first, second) => [
      "Count by {first}s: {count_by(first, answer)}.",
      "Count by {second}s: {count_by(second, answer)}.",
      "The first number in both lists is {answer}.",
    ]
    :greatest_common_factor(first, second) => [
      "The factors of {first} are {factors(first)}.",
      "The factors of {second} are {factors(second)}.",
      "The biggest number in both lists is {answer}.",
    ]
    :missing_top(start, bottom) => {
      scaling: Text = if bottom > start.bottom {
        "× {bottom / start.bottom}"
      } else {
        "÷ {start.bottom / bottom}"
      }

      [
        "Look at the bottom numbers: {start.bottom} {scaling} = {bottom}.",
        "Do the same to the top: {start.top} {scaling} = {answer}.",
      ]
    }
  }
}

fn whole_steps(left: Int, operation: Operation, right: Int, answer: Int) -> List<Text> {
  (ones, sign) = (right % 10, operation.sign)
  tens = right - ones
  can_split = tens > 0 and ones > 0
  match operation {
    :plus | :minus if can_split => {
      partway = if operation is :plus { left + tens } else { left - tens }
      [
        "Split {right} into {tens} and {ones}.",
        "{left} {sign} {tens} = {partway}.",
        "{partway} {sign} {ones} = {answer}.",
      ]
    }
    :plus => ["Start at {left} and count on {right} to reach {answer}."]
    :minus => ["Start at {left} and count back {right} to reach {answer}."]
    :divided_by => [
      "Ask how many {right}s make {left}.",
      "{answer} × {right} = {left}, so it's {answer}.",
    ]
    :times | :part_of if can_split => [
      "Split {right} into {tens} and {ones}.",
      "{left} × {tens} = {left * tens}, and {left} × {ones} = {left * ones}.",
      "{left * tens} + {left * ones} = {answer}.",
    ]
    :times | :part_of => [
      "Count by {left}s, {right.with_noun("time", "times")}: {count_by(left, answer)}.",
    ]
  }
}

fn fraction_steps(left: Fraction, operation: Operation, right: Fraction) -> List<Text> {
  match operation {
    :plus | :minus => sum_steps(left, operation, right)
    :times => product_steps(left, right)
    :divided_by => {
      flipped = Fraction { top: right.bottom, bottom: right.top }
      flip: Text =
        "Dividing by {right.written()} is the same as multiplying by {flipped.written()}."
      [flip] + product_steps(left, flipped)
    }
    :part_of => {
      part = right.top / left.bottom
      [
        "Find one part: {right.top} ÷ {left.bottom} = {part}.",
        "You need {left.top} of those: {left.top} × {part} = {left.top * part}.",
      ]
    }
  }
}

fn sum_steps(left: Fraction, operation: Operation, right: Fraction) -> List<Text> {
  bottom = least_common_multiple(left.bottom, right.bottom)
  (left_top, right_top) = (left.top * bottom / left.bottom, right.top * bottom / right.bottom)
  var lines = List<Text>()
  if left.bottom != right.bottom {
    lines.push(
      "The pieces have to be the same size. {left.bottom} and {right.bottom} both go into {bottom}."
    )
  }

  if left.bottom != bottom {
    lines.push("{left.written()} is the same as {left_top}/{bottom}.")
  }

  if right.bottom != bottom {
    lines.push("{right.written()} is the same as {right_top}/{bottom}.")
  }

  (verb, top) = if operation is :plus {
    ("Add", left_top + right_top)
  } else {
    ("Subtract", left_top - right_top)
  }

  lines.push(
    "{verb} only the tops: {left_top}/{bottom} {operation.sign} {right_top}/{bottom} = {top}/{bottom}."
  )
  lines + simplifying(Fraction { top, bottom })
}

fn product_steps(left: Fraction, right: Fraction) -> List<Text> {
  product = Operation.times.apply(left, right)
  lines: List<Text> = [
    "Multiply the tops: {left.top} × {right.top} = {product.top}.",
    "Multiply the bottoms: {left.bottom} × {right.bottom} = {product.bottom}. That makes {product.written()}.",
  ]
  lines + simplifying(product)
}

fn simplifying(value: Fraction) -> List<Text> {
  lowest = value.in_lowest_terms()
  if lowest == value { [] } else { ["That can also be written as {lowest.written()}."] }
}

fn count_by(step: Int, last: Int) -> Text {
  List.filled_by(last / step, i => "{(i + 1) * step}").join(", ")
}

fn factors(number: Int) -> Text {
  List.filled_by(number, i => i + 1).filter(n => number % n == 0).map(n => "{n}").join(", ")
}
