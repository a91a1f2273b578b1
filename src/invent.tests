import ./number { n }

// An empty text stands for none.
fn between(low: Str, high: Str) -> Text {
  found = part_between(number.parse(low)?.last(), number.parse(high)?.last()) else return ""
  "{found}"
}

test "an insertion gets a letter" {
  expect between("2", "3") == "2a"
  expect between("2a", "3") == "2b"
  expect between("2z", "3") == "2za"
  expect between("2", "5") == "2a"
  expect between("", "1") == "0a"
}

test "the end of a list gets a whole number" {
  expect between("", "") == "1"
  expect between("9b", "") == "10"
  expect between("9223372036854775807", "") == "9223372036854775807a"
}

test "there's room between earlier insertions" {
  expect between("2a", "2b") == "2aa"
  expect between("2", "2a") == "2_a"
  expect between("2_a", "2a") == "2_b"
  expect between("2", "2_a") == "2__a"
  expect between("2a", "2aa") == "2a_a"
  expect between("", "0a") == "0_a"
}

test "nothing sorts before 0" { expect between("", "0") == "" }

test "a gap can be split again and again" (goes_left: List<Bool>) {
  var low = n("2").last(), high = n("3").last()
  for is_left in goes_left {
    middle = part_between(low, high) else panic("no room")
    expect low < middle < high
    if is_left { high = middle } else { low = middle }
  }
}
