// How numbers are spelled. 4.2A and 4.2a are the same Number, so their case is kept apart from it.
import ./chars { suffix_bytes }
import ./number { Number, Part }

// The case of the letters that are invented.
pub type Case = small | capitals

fn Case.apply(self, letter: u8) -> u8 {
  match self {
    :small => letter.lower_ascii()
    :capitals => letter.upper_ascii()
  }
}

// Any number that isn't listed has small letters.
pub type Spellings { pub readonly with_capitals: Map<Number, Text> }

pub fn Spellings.new() -> Spellings { Spellings { with_capitals: Map() } }

// An appendix's own letter, which comes first, doesn't count.
fn has_capitals(written: Str) -> Bool {
  written.bytes.find_last_where(c => c is 'A'..='Z') is some(at) and at > 0
}

pub fn Spellings.add(edit self, number: Number, written: Str) {
  if has_capitals(written) { @with_capitals[number] = written }
}

pub fn Spellings.spell(self, number: Number) -> Text {
  if @with_capitals.is_empty() { return number.text() }  // This is only for speed.
  if @with_capitals.get(number) is some(written) { written } else { number.text() }
}

// The spellings around a new number. strverscmp sorts capitals before `_`, and `_` before small
// letters, so a number that's between its neighbors may not be once it's spelled.
pub data Gap {
  stem: Text,    // its parent's number and a dot, or nothing at the top level
  above: Text,   // the number of the paragraph just above it, at any level
  below: Text?,  // its next unmoved sibling's, if that has capitals. Any other is always higher.
}

pub data Proposal { written: Text, is_too_low: Bool = false, is_too_high: Bool = false }

// 4.2aB.1 has aB after 4.2, and has nothing after 4.3.
fn letters_after(start: Str, written: Str) -> List<u8> {
  rest = written.bytes.strip_prefix(start) else return []
  rest[..rest.skip(0, suffix_bytes)]
}

// Spells the number that ends in this part. Its last letter is in the given case, and so is any
// other unless that would put it out of order, as the first a of 4.2aa would before 4.2B.
pub fn Gap.spell(self, part: Part, case: Case) -> Proposal {
  start = "{@stem}{Part { ..part, suffix: [] }}"
  (lowest, highest) = (letters_after(start, @above), letters_after(start, @below else ""))

  // What's left of each neighbor's letters, for as long as the new ones match them.
  var low = lowest[..], high = highest[..]
  var letters = List<u8>(), is_too_low = false, is_too_high = false
  for at, small in part.suffix {
    var letter = case.apply(small)
    if at < part.suffix.size - 1 {
      if sorts_before(letter, low) { letter = small }
      if sorts_after(letter, high) { letter = small.upper_ascii() }
    }

    if sorts_before(letter, low) { is_too_low = true }
    if sorts_after(letter, high) { is_too_high = true }
    low = if low.first() == letter { low[1..] } else { [] }
    high = if high.first() == letter { high[1..] } else { [] }
    letters.push(letter)
  }

  Proposal { written: start + letters.utf8_lossy(), is_too_low, is_too_high }
}

fn sorts_before(letter: u8, others: [u8]) -> Bool {
  others.first() is some(other) and letter < other
}

fn sorts_after(letter: u8, others: [u8]) -> Bool {
  others.first() is some(other) and letter > other
}
