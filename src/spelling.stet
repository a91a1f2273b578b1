// How numbers are spelled. 4.2A and 4.2a are the same Number, so their case is kept apart from it.
import ./number { Number }

// The case of the letters that are invented.
pub type Case = small | capitals

pub fn Case.apply(self, letter: u8) -> u8 {
  match self {
    :small => letter.lower_ascii()
    :capitals => letter.upper_ascii()
  }
}

// Any number that isn't listed has small letters.
pub type Spellings { pub readonly with_capitals: Map<Number, Text> }

pub fn Spellings.new() -> Spellings { Spellings { with_capitals: Map() } }

// An appendix's own letter, which comes first, doesn't count.
fn has_capitals(written: Str) -> Bool {
  written.bytes.find_last_where(c => c is 'A'..='Z') is some(at) and at > 0
}

pub fn Spellings.add(edit self, number: Number, written: Str) {
  if has_capitals(written) { @with_capitals[number] = written }
}

pub fn Spellings.spell(self, number: Number) -> Text {
  if @with_capitals.get(number) is some(written) { written } else { "{number}" }
}
