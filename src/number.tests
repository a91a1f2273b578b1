// Reads a number that's written out in a test.
pub fn n(text: Str) -> Number {
  (parse(text) else parse_lettered(text)) else panic("not a number: {text}")
}

// Any part may be drawn as a letter, but a written number has one only in its first.
pub fn writable(drawn: Number, may_be_lettered: Bool) -> Number {
  var parts = drawn.parts.map(part => Part { ..part, is_letter: false })
  if may_be_lettered { parts[0] = drawn.parts[0] }
  Number { parts }
}

test "a number reads back as it was written" (drawn: Number) {
  number = writable(drawn, each(false, true))
  readings = [parse("{number}"), parse_lettered("{number}")]
  expect readings[if number.is_lettered() { 1 } else { 0 }] == number and readings.has(none)
}

test "an appendix has one capital, and only at the start of its number" {
  expect parse_lettered(each("", "a", "AA", "A1", "A.", "A.B", "4.A", "A_", "A.01", "É")) is none
}

test "a number has one spelling in small letters" {
  text = each("4", "4.2", "4.2a", "4.0a.10", "4.2_a", "4.2a__zb", "0", "9223372036854775807")
  expect "{n(text)}" == text
}

test "capitals after a part's digits make the same number" {
  expect n(each("4.2A_B.1C", "4.2a_B.1c")) == n("4.2a_b.1c")
  expect n("Aa.1A") == n("Aa.1a")
}

test "anything else isn't a number" {
  text = each("", ".", "4.", ".4", "4..2", "04", "4.02", "a", "4.a", "4.A", "4.2a1", "4.2_", "+4")
  expect parse(text) is none
  expect parse("9223372036854775808") is none
}

test "numbers are in reading order" {
  numbers = ["4", "4.0a", "4.2", "4.2.1", "4.2_a", "4.2a", "4.2a.1", "4.2aa", "4.2b", "4.10", "4a"]
  at = each(1..numbers.size)
  expect n(numbers[at - 1]) < n(numbers[at])
}

test "appendices come after every section" {
  expect n("99.1") < n("A") < n("A.1") < n("A_a") < n("Aa") < n("Aa.1") < n("B") < n("Z")
}
