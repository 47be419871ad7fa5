// Exact fractions, and reading one from what a pupil has typed. Nothing here rounds.
part proofs/fraction

pub type Positive = Int where it >= 1

// A fraction stays as it was written, since 6/8 and 3/4 make different problems. So compare values
// with `has_value_of`, and not with `==`.
pub data Fraction { top: Int, bottom: Positive }

pub fn whole(number: Int) -> Fraction { Fraction { top: number, bottom: 1 } }

pub fn Fraction.has_value_of(self, other: Fraction) -> Bool {
  claim result == (@top * other.bottom == other.top * @bottom)
  claim never panics

  i128(@top) * i128(other.bottom) == i128(other.top) * i128(@bottom)
}

pub fn Fraction.in_lowest_terms(self) -> Fraction {
  claim result.has_value_of(self)

  factor = @top.gcd(@bottom)
  Fraction { top: @top / factor, bottom: @bottom / factor }
}

pub fn Fraction.written(self) -> Text {
  if @bottom == 1 { "{@top}" } else { "{@top}/{@bottom}" }
}

// Reads a number such as "7", "3/4", "1 1/2" or "0.25", which may have a minus sign. Returns none
// for anything else, and for a number that's too long to hold exactly.
pub fn parse(typed: Str) -> Fraction? {
  text = typed.trim()
  unsigned = text.strip_prefix("-") else return parse_unsigned(text)
  size = try parse_unsigned(unsigned)
  Fraction { ..size, top: try Int(0).checked_sub(size.top) }
}

fn parse_unsigned(text: Str) -> Fraction? {
  if text.cut('/') is (above, some(below)) { return parse_with_bar(above.trim(), below.trim()) }
  if text.cut('.') is (units, some(decimals)) { return parse_decimal(units, decimals) }
  whole(try parse_digits(text))
}

fn parse_with_bar(above: Str, below: Str) -> Fraction? {
  bottom = try Positive.of(try parse_digits(below))
  (units, some(top)) = above.cut(' ') else return Fraction { top: try parse_digits(above), bottom }
  mixed(try parse_digits(units), try parse_digits(top.trim()), bottom)
}

fn parse_decimal(units: Str, decimals: Str) -> Fraction? {
  if decimals.size > 18 { return none }
  wholes = if units.is_empty() { 0 } else { try parse_digits(units) }
  mixed(wholes, try parse_digits(decimals), try Positive.of(Int(10).pow(decimals.size)))
}

fn mixed(wholes: Int, top: Int, bottom: Positive) -> Fraction? {
  parts = try wholes.checked_mul(bottom)
  Fraction { top: try parts.checked_add(top), bottom }
}

fn parse_digits(text: Str) -> Int? { Int.of(try text.parse_digits(10)) }
