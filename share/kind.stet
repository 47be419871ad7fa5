// The built-in kinds of problem, and the ranges that a teacher may choose for each.

// `range_of` says which of a problem's numbers the range is for.
pub table Kind          | label: Str              | range_of: Str           | least: Int | most: Int | usual_high: Int {
  addition              | "Adding"                | "Numbers"               | 1          | 10_000    | 20
  subtraction           | "Subtracting"           | "Numbers"               | 1          | 10_000    | 20
  multiplication        | "Multiplying"           | "Factors"               | 1          | 100       | 10
  division              | "Dividing"              | "Divisors and answers"  | 1          | 100       | 10
  common_multiples      | "Common multiples"      | "Numbers"               | 2          | 30        | 10
  common_factors        | "Common factors"        | "Numbers"               | 2          | 200       | 36
  equivalent_fractions  | "Equivalent fractions"  | "Starting denominators" | 2          | 30        | 8
  simplifying_fractions | "Simplifying fractions" | "Final denominators"    | 2          | 30        | 8
  fraction_of_amount    | "Fractions of amounts"  | "Denominators"          | 2          | 30        | 8
  adding_like_fractions | "Adding like fractions" | "Denominators"          | 2          | 30        | 12
  adding_fractions      | "Adding fractions"      | "Denominators"          | 2          | 30        | 8
  subtracting_fractions | "Subtracting fractions" | "Denominators"          | 2          | 30        | 8
  multiplying_fractions | "Multiplying fractions" | "Denominators"          | 2          | 30        | 8
  dividing_fractions    | "Dividing fractions"    | "Denominators"          | 2          | 30        | 8
}

// A range has at least two numbers, since some problems need two that differ.
pub fn Kind.allows(self, low: Int, high: Int) -> Bool { @least <= low < high <= @most }

// All that it takes to make a skill's problems.
pub data Recipe { kind: Kind, low: Int, high: Int } where kind.allows(low, high)

pub fn Recipe.range_text(self) -> Text { "{@kind.range_of} from {@low} to {@high}" }
