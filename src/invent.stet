// Invents the last part of a new paragraph's number.
import ./number { Part, Suffix }

// Counts a, b, …, z, za, zb, and so on.
fn next_suffix(suffix: Suffix) -> Suffix {
  claim suffix < result

  if suffix.last() is some(letter) and letter < 'z' {
    return suffix[..suffix.size - 1] + [letter + 1]
  }

  suffix + ['a']
}

// Lengthens `low` just enough to stay below `high`: aa is below b, and a_a is below aa.
fn longer_suffix(low: Suffix, high: Suffix) -> Suffix {
  proved require low < high
  claim low < result < high

  padded = if high.starts_with(low) { high[..high.skip(low.size, "_")] } else { low[..] }
  if padded + ['a'] < high { padded + ['a'] } else { padded + ['_', 'a'] }
}

// Returns a part that sorts after `low` and before `high`, where none stands for no limit. Only
// the end of a list gets a whole number. A whole number that's missing from the middle of one may
// have been retired before anyone kept a record.
pub fn part_between(low: Part?, high: Part?, is_letter: Bool) -> Part? {
  require if low is some(a) and high is some(b) { a < b }
  require low?.is_letter != (not is_letter), high?.is_letter != (not is_letter)
  claim if result is some(part) { part.is_letter == is_letter }
  claim if result is some(part) and low is some(a) { a < part }
  claim if result is some(part) and high is some(b) { part < b }

  // There's always room, except before 0 or A, and for a last appendix after Z.
  claim (result is none)
    == if high is some(b) {
      b.whole == 0 and b.suffix.is_empty()
    } else {
      is_letter and low?.whole == 25
    }

  if is_letter and high is none {
    whole = (low?.whole else -1) + 1
    return if whole < number.letter_count { Part { is_letter, whole } } else { none }
  }

  start = low else Part { is_letter, whole: 0 }
  if high is none and start.whole < Int.max_value() { return Part { whole: start.whole + 1 } }

  next = Part { ..start, suffix: next_suffix(start.suffix) }
  limit = high else return next
  if next < limit { return next }
  if start == limit { return none }
  Part { ..start, suffix: longer_suffix(start.suffix, limit.suffix) }
}
