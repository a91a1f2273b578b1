import ./number { n }

// An empty text stands for none.
fn part(text: Str) -> Part? {
  if text == "" { none } else { n(text).last() }
}

fn between(low: Str, high: Str, is_letter: Bool = false) -> Text {
  found = part_between(part(low), part(high), is_letter) else return ""
  "{found}"
}

test "an insertion gets a letter" {
  expect between("2", "3") == "2a"
  expect between("2a", "3") == "2b"
  expect between("2z", "3") == "2za"
  expect between("2", "5") == "2a"
  expect between("", "1") == "0a"
}

test "the end of a list gets a whole number" {
  expect between("", "") == "1"
  expect between("9b", "") == "10"
  expect between("9223372036854775807", "") == "9223372036854775807a"
}

test "there's room between earlier insertions" {
  expect between("2a", "2b") == "2aa"
  expect between("2", "2a") == "2_a"
  expect between("2_a", "2a") == "2_b"
  expect between("2", "2_a") == "2__a"
  expect between("2a", "2aa") == "2a_a"
  expect between("", "0a") == "0_a"
}

test "nothing sorts before 0" { expect between("", "0") == "" }

test "a last appendix gets the next letter, and any other a suffix" {
  expect between("", "", is_letter: true) == "A"
  expect between("Ba", "", is_letter: true) == "C"
  expect between("Y", "", is_letter: true) == "Z"
  expect between("A", "C", is_letter: true) == "Aa"
}

test "there's no letter before A or after Z" {
  (low, high) = each(("", "A"), ("Z", ""), ("Za", ""))
  expect between(low, high, is_letter: true) == ""
}

test "a gap can be split again and again" (goes_left: List<Bool>) {
  (first, last) = each(("2", "3"), ("A", "B"))
  var low = n(first).last(), high = n(last).last()
  for is_left in goes_left {
    middle = part_between(low, high, low.is_letter) else panic("no room")
    expect low < middle < high
    if is_left { high = middle } else { low = middle }
  }
}
