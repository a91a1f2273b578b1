// Asks glibc for the order of paragraph numbers. strverscmp.c answers the port.
import ./number { Number }

pub port Glibc {
  // The result is negative if `left` sorts first, zero if they're equal, and otherwise positive.
  strverscmp(left: Str, right: Str) readonly -> Int
    require not left.has(0), not right.has(0)
}

// `at` is the later number's index.
pub data Disagreement { at: Size, earlier: Number, later: Number }

spec fn was_confirmed(earlier: Number, later: Number) -> Bool {
  any Glibc.strverscmp(left, right) returned order {
    left == "{earlier}" and right == "{later}" and order < 0
  }
}

// Fails unless glibc sorts each number after the one before it.
pub fn confirm_order(numbers: [Number]) {
  claim if succeeds {
    every at in 1..numbers.size { was_confirmed(numbers[at - 1], numbers[at]) }
  }

  for at in 1..numbers.size {
    if Glibc.strverscmp("{numbers[at - 1]}", "{numbers[at]}") >= 0 {
      fail Disagreement { at, earlier: numbers[at - 1], later: numbers[at] }
    }
  }
}
