// These tests call the real C code.
import ./number { Part, n }
import ./spelling { Spellings }

fn expect_same_order(left: Number, right: Number) {
  order = Glibc.strverscmp("{left}", "{right}")
  expect (order < 0) == (left < right)
  expect (order == 0) == (left == right)
}

test "glibc orders any two numbers as we do" (stem: List<Part>, left: Number, right: Number) {
  expect_same_order(Number { parts: stem + left.parts }, Number { parts: stem + right.parts })
}

test "glibc orders close neighbors as we do" {
  var numbers = List<Number>()
  wholes = [0, 1, 2, 9, 10, 19, 20, 100, 101].map(whole => "4.{whole}")
  for whole in wholes + ["0", "9", "100", "A", "B", "Z"] {
    for rest in ["", ".0a", ".1", ".10", "_a", "a", "a.1", "a_a", "aa", "z"] {
      numbers.push(n("{whole}{rest}"))
    }
  }

  for left in numbers {
    for right in numbers { expect_same_order(left, right) }
  }
}

test "only a rising list is confirmed" {
  small = Spellings()
  confirm_order([], small)
  confirm_order([n("4.2"), n("4.2a"), n("4.10")], small)
  expect confirm_order([n("4"), n("4.10"), n("4.9")], small) fails Disagreement { .. }
  expect confirm_order([n("4.2"), n("4.2")], small) fails Disagreement { .. }
}
