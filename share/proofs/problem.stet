// The number theory behind problem.stet's claims.
part of problem

// A problem has just one answer, however that's written.
proof fn answers_agree(problem: Problem, one: Fraction, other: Fraction) {
  require problem.has_answer(other)
  claim if problem.has_answer(one) { one.top * other.bottom == other.top * one.bottom }

  if not problem.has_answer(one) { return }
  match problem {
    :calculate(left, :plus, right) => same_ratio(
      one,
      other,
      left.top * right.bottom + right.top * left.bottom,
      left.bottom * right.bottom,
    )
    :calculate(left, :minus, right) => same_ratio(
      one,
      other,
      left.top * right.bottom - right.top * left.bottom,
      left.bottom * right.bottom,
    )
    :calculate(left, :times | :part_of, right) =>
      same_ratio(one, other, left.top * right.top, left.bottom * right.bottom)
    :calculate(left, :divided_by, right) =>
      same_ratio(one, other, left.top * right.bottom, left.bottom * right.top)
    :missing_top(start, bottom) => same_ratio(one, other, start.top * bottom, start.bottom)
    :least_common_multiple(a, b) => {
      one_is_least(one.top / one.bottom, other.top / other.bottom, a, b)
    }
    :greatest_common_factor(_, _) => {}
  }
}

proof fn same_ratio(one: Fraction, other: Fraction, top: Int, bottom: Int) {
  require bottom != 0,
    one.top * bottom == top * one.bottom,
    other.top * bottom == top * other.bottom
  claim one.top * other.bottom == other.top * one.bottom
}

proof fn one_is_least(one: Int, other: Int, a: Positive, b: Positive) {
  require is_least_multiple(one, a, b), is_least_multiple(other, a, b)
  claim one == other
}

spec fn euclid(a: Int, b: Int) -> Int {
  require a > 0, b > 0
  claim result > 0 and a % result == 0 and b % result == 0
  decreases a + b

  if a == b { a } else if a > b { euclid(a - b, b) } else { euclid(a, b - a) }
}

// If `unit` goes into both `a * scale` and `b * scale`, it goes into each step of Euclid's too.
proof fn euclid_keeps_unit(a: Int, b: Int, scale: Int, unit: Int, a_units: Int, b_units: Int) {
  require a > 0, b > 0, scale > 0, unit > 0
  require a * scale == a_units * unit, b * scale == b_units * unit
  claim unit <= euclid(a, b) * scale
  decreases a + b

  if a > b {
    euclid_keeps_unit(a - b, b, scale, unit, a_units - b_units, b_units)
  }

  if a < b {
    euclid_keeps_unit(a, b - a, scale, unit, a_units, b_units - a_units)
  }
}

proof fn common_multiple_is_large(a: Int, b: Int, multiple: Int) {
  require a > 0, b > 0, multiple > 0, multiple % a == 0, multiple % b == 0
  claim a * b <= euclid(a, b) * multiple

  euclid_keeps_unit(a, b, multiple, a * b, multiple / b, multiple / a)
}

proof fn is_least(number: Int, a: Positive, b: Positive, factor: Int) {
  require is_greatest_factor(factor, a, b), number == a / factor * b
  claim is_least_multiple(number, a, b)

  // A smaller common multiple would make `a * b` less than itself.
  prove number * factor == a * b
  prove euclid(a, b) <= factor
  prove every smaller in 1..number { smaller % a != 0 or smaller % b != 0 } by {
    if smaller % a == 0 and smaller % b == 0 { common_multiple_is_large(a, b, smaller) }
  }
}
