fn reads_as(typed: Str, top: Int, bottom: Positive) -> Bool {
  parse(typed) is some(value) and value.has_value_of(Fraction { top, bottom })
}

test "every way of writing a number gives the same value" {
  expect reads_as(each("3/2", "6/4", " 3 / 2 ", "1 1/2", "1  2/4", "1.5", "01.500"), 3, 2)
  expect reads_as(each("4", "8/2", "4.0", "3 1/1"), 4, 1)
  expect reads_as(each(".25", "0.25"), 1, 4)
  expect reads_as("1.05", 21, 20)
  expect reads_as(each("-3/2", "-1 1/2", "-1.5"), -3, 2)
}

test "a number that's only close is a different number" {
  expect not reads_as(
    each("0.33", "0.333333333333333333", "333333333333333333/1000000000000000000"),
    1,
    3,
  )
  expect not reads_as("11/2", 3, 2)
}

test "what isn't a number isn't read" {
  expect parse(each("", " ", "-", ".", "/", "1/", "/2", "1/0", "1/2/3", "1 2", "1,5", "1.2.3"))
    is none
  expect parse(each("1/-2", "1 -1/2", "--1", "1+1", "1e3", "half", "1.5/2", "1 2 3/4")) is none
}

test "a number that's too long is refused, and not wrapped or rounded" {
  expect parse(each("9223372036854775808", "9223372036854775807 1/2", "0.3333333333333333333"))
    is none
}

test "a fraction reads back as it was written" (top: i32, bottom: Positive) {
  value = Fraction { top, bottom }
  expect parse(value.written()) == value
  expect value.in_lowest_terms().has_value_of(value)
}

test "a mixed number is its wholes and its parts" (wholes: u16, top: u16, parts: u16) {
  bottom = Int(parts) + 1
  expect reads_as("{wholes} {top}/{bottom}", wholes * bottom + top, bottom)
}

test "no text makes reading panic" (typed: Text) { _ = parse(typed) }
