// Reads a number that's written out in a test.
pub fn n(text: Str) -> Number { parse(text) else panic("not a number: {text}") }

test "a number reads back as it was written" (number: Number) { expect parse("{number}") == number }

test "a number has one spelling" {
  text = each("4", "4.2", "4.2a", "4.0a.10", "4.2_a", "4.2a__zb", "0", "9223372036854775807")
  expect "{n(text)}" == text
}

test "anything else isn't a number" {
  text = each("", ".", "4.", ".4", "4..2", "04", "4.02", "a", "4.a", "4.2A", "4.2a1", "4.2_", "+4")
  expect parse(text) is none
  expect parse("9223372036854775808") is none
}

test "numbers are in reading order" {
  numbers = ["4", "4.0a", "4.2", "4.2.1", "4.2_a", "4.2a", "4.2a.1", "4.2aa", "4.2b", "4.10", "4a"]
  at = each(1..numbers.size)
  expect n(numbers[at - 1]) < n(numbers[at])
}
