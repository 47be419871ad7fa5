import ./kind { Kind }
import ./problem { by_hand, calculation }

// Turns any two numbers into a range that the kind allows.
pub fn some_recipe(kind: Kind, start: u16, width: u16) -> Recipe {
  low = kind.least + start % (kind.most - kind.least)
  Recipe { kind, low, high: low + 1 + width % (kind.most - low) }
}

// The numbers that a teacher is told the range is for.
fn ranged_numbers(kind: Kind, drawn: Problem) -> List<Int> {
  match drawn {
    :least_common_multiple(first, second) | :greatest_common_factor(first, second) => [
      first,
      second,
    ]
    :missing_top(start, bottom) => [min(start.bottom, bottom)]
    :calculate(left, _, right) => match kind {
      :addition | :subtraction | :multiplication => [left.top, right.top]
      :division => [right.top, drawn.answer().top]
      :fraction_of_amount => [left.bottom]
      else => [left.bottom, right.bottom]
    }
  }
}

test "a problem keeps to its range, and its answer can be typed" (
  kind: Kind,
  start: u16,
  width: u16,
  seed: u32,
) {
  recipe = some_recipe(kind, start, width)
  var rng = random.new(seed)
  drawn = fresh_problem(recipe, none, edit rng)
  answer = drawn.answer()
  expect ranged_numbers(kind, drawn).all(number => recipe.low <= number <= recipe.high)
  expect answer.top >= 0
  expect fraction.parse(answer.written()) is some(typed) and drawn.is_solved_by(typed)
  expect fraction.parse(by_hand(drawn)) is some(hers) and drawn.is_solved_by(hers)
  if kind is :division | :fraction_of_amount | :equivalent_fractions | :simplifying_fractions {
    expect answer.bottom == 1
  }
}

// Says what a teacher would call this problem.
fn kind_of(drawn: Problem) -> Kind {
  match drawn {
    :least_common_multiple(_, _) => :common_multiples
    :greatest_common_factor(_, _) => :common_factors
    :missing_top(start, bottom) if start.bottom < bottom => :equivalent_fractions
    :missing_top(_, _) => :simplifying_fractions
    :calculate(left, operation, right) =>
      kind_of_calculation(operation, left.bottom == 1, left.bottom == right.bottom)
  }
}

table kind_of_calculation(operation: Operation, is_whole: Bool, is_alike: Bool) -> Kind {
  :plus       | true  | _     => :addition
  :minus      | true  | _     => :subtraction
  :times      | true  | _     => :multiplication
  :divided_by | true  | _     => :division
  :plus       | false | true  => :adding_like_fractions
  :plus       | false | false => :adding_fractions
  :minus      | false | _     => :subtracting_fractions
  :times      | false | _     => :multiplying_fractions
  :divided_by | false | _     => :dividing_fractions
  :part_of    | _     | _     => :fraction_of_amount
}

test "a problem is of the kind that was asked for" (kind: Kind, width: u16, seed: u32) {
  var rng = random.new(seed)
  expect kind_of(fresh_problem(some_recipe(kind, 0, width), none, edit rng)) == kind
}

test "a problem isn't from a skill of another kind, or with another range" {
  product = calculation("3", :times, "7")
  expect is_from(product, Recipe { kind: :multiplication, low: 3, high: 7 })
  expect not is_from(product, Recipe { kind: :multiplication, low: 4, high: 7 })
  expect not is_from(product, Recipe { kind: :multiplication, low: 3, high: 6 })
  expect not is_from(product, Recipe {
    kind: each(:addition, :multiplying_fractions),
    low: 3,
    high: 7,
  })
}

test "a problem isn't asked twice in a row, even in the narrowest range" {
  var rng = random.new(1)
  for kind in Kind.all {
    var previous: Problem? = none
    for _ in 0..50 {
      next = fresh_problem(some_recipe(kind, 0, 0), previous, edit rng)
      expect previous != next
      previous = next
    }
  }
}
