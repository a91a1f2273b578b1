// Finds the references in a text, such as "4.2" and "sections 4 through 6". Where a number could be
// a reference or something else, it's taken as one, since a missed reference costs more.
//
// The parts decide these things, in this order:
// - mentions: where the numbers are, and what their cues and units say. appendices adds those that
//   start with a letter, and capitalized decides which capitals belong to a number.
// - links: which words join two numbers.
// - additions: how far a range runs past titles, labels and marks. asides takes it past
//   parentheses.
// - ranges: whether the plain reading or the one with additions wins.
part additions, appendices, asides, capitalized, links, marks, mentions, ranges

import scan
import unicode
import ./chars { digits, is_alphanumeric, suffix_bytes }
import ./form { Form }
import ./lines
import ./number { Number, Part }
import ./spelling { Spellings }

// A reference to one paragraph has it as both its first and its last.
pub data Reference { first: Number, last: Number } where first <= last

fn Reference.single(cited: Number) -> Reference { Reference { first: cited, last: cited } }

pub fn Reference.spelled(self, spellings: Spellings) -> Text {
  first = spellings.spell(@first)
  if @first == @last { first } else { "{first} through {spellings.spell(@last)}" }
}

Reference is Shown {
  fn text(self) -> Text { @spelled(Spellings()) }
}

pub data Found { line: Int, reference: Reference }

// What references point into. `used` has every number that one of its paragraphs has or once had.
pub data Target { form: Form, used: Set<Number> }

const part_bytes = ascii_set_where(c => c is '0'..='9' | 'a'..='z' | '_')
const letters = ascii_set_where(c => c is 'a'..='z' | 'A'..='Z')

// Returns what's before the first of the words that the text ends with.
fn strip_last_word(text: Str, words: [Text]) -> Str? {
  from text

  last = try text.bytes.last()
  for word in words {
    if word.bytes.last() != last { continue }  // This is only for speed.
    rest = text.strip_suffix(word) else continue
    if letters.has(word[0]) and rest.bytes.last() is some(c) and letters.has(c) { continue }
    return unicode.split_suffix_where(rest, c => c.is_space()).0
  }

  none
}

// Returns the paragraph that a number stands for, if that has another. If there was never a 4.2b,
// that's item b of 4.2. In a whole document, 3.0 is section 3, and so 3.0b may be an item of 3.
fn Target.paragraph_of(self, cited: Number) -> Number? {
  section = @section_of(cited)
  item = section else cited
  shorter = item.without_last_letter() else return section
  paragraph = @section_of(shorter) else shorter
  if @used.has(paragraph) and not @used.has(item) { paragraph } else { section }
}

fn Target.section_of(self, cited: Number) -> Number? {
  if @form == :document { cited.without_section_zero() } else { none }
}

// In "4.2a through 4.2d", 4.2d stays even if it's an item, since 4.2 comes before 4.2a.
fn Reference.without_items(self, target: Target) -> Reference {
  first = target.paragraph_of(@first) else @first
  last = target.paragraph_of(@last) else @last
  Reference { first, last: if last < first { target.section_of(@last) else @last } else { last } }
}

pub fn find(written: Str, target: Target) -> List<Found> {
  text = lines.split(written).join("\n")
  mentions = find_mentions(text, target)
  var reader = Reader(text, mentions, target), found = List<Found>()
  for at, mention in mentions {
    for reference in reader.visit(at, mention) {
      found.push(Found { line: mention.line, reference: reference.without_items(target) })
    }
  }

  found
}
