// Each way of writing a number is read as just that number. These leave out a minus sign, spare
// spaces, and a run of more than nine digits.
part of fraction

spec fn is_digits(text: Str) -> Bool {
  1 <= text.size <= 9 and every digit in text.bytes { '0' <= digit <= '9' }
}

spec fn value(digits: Str) -> Int { value_of_digits(digits, 10) }

spec fn is_read_as(typed: Str, top: Int, bottom: Int) -> Bool {
  parse(typed) is some(number) and number.top == top and number.bottom == bottom
}

pub proof fn reads_a_whole_number(typed: Str) {
  require is_digits(typed)
  claim is_read_as(typed, value(typed), 1)

  reads_digits(typed)
}

pub proof fn reads_a_fraction(typed: Str, top: Str, bottom: Str) {
  require is_digits(top), is_digits(bottom), typed == "{top}/{bottom}", value(bottom) > 0
  claim is_read_as(typed, value(top), value(bottom))

  reads_digits(top)
  reads_digits(bottom)
  prove typed.trim() == typed
}

pub proof fn reads_a_mixed_number(typed: Str, wholes: Str, top: Str, bottom: Str) {
  require is_digits(wholes), is_digits(top), is_digits(bottom), value(bottom) > 0
  require typed == "{wholes} {top}/{bottom}"
  claim is_read_as(typed, value(wholes) * value(bottom) + value(top), value(bottom))

  reads_digits(wholes)
  reads_digits(top)
  reads_digits(bottom)
  prove typed.trim() == typed
  above = wholes.bytes + [' '] + top.bytes
  cuts_between(typed, above, '/', bottom)
  cuts_between(above, wholes, ' ', top)
}

pub proof fn reads_a_decimal(typed: Str, wholes: Str, decimals: Str) {
  require is_digits(wholes), is_digits(decimals), typed == "{wholes}.{decimals}"

  spec scale = Int(10).power(decimals.size)
  claim is_read_as(typed, value(wholes) * scale + value(decimals), scale)

  reads_digits(wholes)
  reads_digits(decimals)
  prove typed.cut('/').1 is none
  cuts_between(typed, wholes, '.', decimals)
  prove 1 <= scale <= 1_000_000_000
}

proof fn reads_digits(digits: Str) {
  require is_digits(digits)
  claim 0 <= value(digits) < 1_000_000_000
  claim digits.bytes.parse_digits(10) is some(number) and number == value(digits)
  claim digits.trim() == digits
}

proof fn cuts_between(text: [u8], before: [u8], sign: u8, after: [u8]) {
  require text == before + [sign] + after, not before.has(sign)
  claim text.find(sign) == before.size
  claim text.cut(sign).0 == before and text.cut(sign).1 == after
}
