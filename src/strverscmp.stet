// Asks glibc for the order of paragraph numbers. strverscmp.c answers the port.
import ./number { Number }
import ./spelling { Spellings }

pub port Glibc {
  // The result is negative if `left` sorts first, zero if they're equal, and otherwise positive.
  strverscmp(left: Str, right: Str) readonly -> Int
    require not left.has(0), not right.has(0)
}

// `at` is the later number's index.
pub data Disagreement { at: Size, earlier: Text, later: Text }

spec fn was_confirmed(earlier: Number, later: Number, spellings: Spellings) -> Bool {
  any Glibc.strverscmp(left, right) returned order {
    left == spellings.spell(earlier) and right == spellings.spell(later) and order < 0
  }
}

// Fails unless glibc sorts each number after the one before it, as they're spelled.
pub fn confirm_order(numbers: [Number], spellings: Spellings) {
  claim if succeeds {
    every at in 1..numbers.size { was_confirmed(numbers[at - 1], numbers[at], spellings) }
  }

  var earlier = spellings.spell(numbers.first() else return)
  for at in 1..numbers.size {
    invariant earlier == spellings.spell(numbers[at - 1])

    later = spellings.spell(numbers[at])
    if Glibc.strverscmp(earlier, later) >= 0 { fail Disagreement { at, earlier, later } }
    earlier = later
  }
}
