// Finds the references in a text, such as "4.2" and "sections 4 through 6". Where a number could be
// a reference or something else, it's taken as one, since a missed reference costs more.
part additions, appendices, capitalized, links, marks, mentions

import scan
import unicode
import ./draft { Form }
import ./lines
import ./number { Number, Part }
import ./spelling { Spellings }

// A reference to one paragraph has it as both its first and its last.
pub data Reference { first: Number, last: Number } where first <= last

pub fn Reference.spelled(self, spellings: Spellings) -> Text {
  first = spellings.spell(@first)
  if @first == @last { first } else { "{first} through {spellings.spell(@last)}" }
}

Reference is Shown {
  fn text(self) -> Text { @spelled(Spellings()) }
}

pub data Found { line: Int, reference: Reference }

// What references point into. `used` has every number that one of its paragraphs has or once had.
pub data Target { form: Form, used: Set<Number> }

const digits = ascii_set_where(c => c is '0'..='9')
const part_bytes = ascii_set_where(c => c is '0'..='9' | 'a'..='z' | '_')
const letters = ascii_set_where(c => c is 'a'..='z' | 'A'..='Z')

// Returns what's before the first of the words that the text ends with.
fn strip_last_word(text: Str, words: [Text]) -> Str? {
  from text

  for word in words {
    if word.bytes.last() != text.bytes.last() { continue }  // This is only for speed.
    rest = text.strip_suffix(word) else continue
    if letters.has(word[0]) and rest.bytes.last() is some(c) and letters.has(c) { continue }
    return unicode.split_suffix_where(rest, c => c.is_space()).0
  }

  none
}

// Returns the paragraph that a number stands for, if that has another. If there was never a 4.2b,
// that's item b of 4.2. In a whole document, 3.0 is section 3, and so 3.0b may be an item of 3.
fn Target.paragraph_of(self, cited: Number) -> Number? {
  section = @section_of(cited)
  item = section else cited
  shorter = item.without_last_letter() else return section
  paragraph = @section_of(shorter) else shorter
  if @used.has(paragraph) and not @used.has(item) { paragraph } else { section }
}

fn Target.section_of(self, cited: Number) -> Number? {
  if @form == :document { cited.without_section_zero() } else { none }
}

fn Target.range_between(self, left: Mention, right: Mention, link: Link) -> Reference? {
  if left.is_something_else or right.is_something_else { return none }

  // An item that's written first means its paragraph, before the ends are put in order.
  first = left.stands_for else left.number
  if right.is_dotted() and (left.is_reference() or link == :through) {
    if right.number < first { return Reference { first: right.number, last: first } }
    return Reference { first, last: right.number }
  }

  // 4.2-7 is short for 4.2 through 4.7, but §4.2-§7 isn't.
  is_short =
    link == :dash and left.is_dotted() and right.cue != :own and not right.number.is_lettered()
  last = if is_short { @spell_out(left.number, right) } else { right.number }
  is_range =
    is_short or left.is_cued() or right.is_cued() or (link == :through and left.is_dotted())
  if is_range and first <= last { Reference { first, last } } else { none }
}

// For each mention, the range that it starts in plain wording, which ends at the next mention.
fn find_plain_ranges(mentions: [Mention], target: Target) -> List<Reference?> {
  List.filled_by(mentions.size, at => {
    right = try mentions.get(at + 1)
    target.range_between(mentions[at], right, try plain_link(mentions[at], right))
  })
}

// In "4.2a through 4.2d", 4.2d stays even if it's an item, since 4.2 comes before 4.2a.
fn Reference.without_items(self, target: Target) -> Reference {
  first = target.paragraph_of(@first) else @first
  last = target.paragraph_of(@last) else @last
  Reference { first, last: if last < first { target.section_of(@last) else @last } else { last } }
}

// Plain ranges are found first, so that a looser reading can't take a number from one. In
// "Apply 4.1 to 4.2 through 4.4", 4.2 ends one range and still starts another.
pub fn find(written: Str, target: Target) -> List<Found> {
  text = lines.split(written).join("\n")
  mentions = find_mentions(text, target)
  plain_ranges = find_plain_ranges(mentions, target)
  var reader = Reader(text, mentions, target), found = List<Found>()
  for at, left in mentions {
    unmarked = reader.as_first(at)
    if (unmarked else left).is_cued() { reader.notes[at].passes_on_cue = true }

    // In "4.2 (see 4.1) through 4.4", 4.1 starts no range, since 4.4 already ends one.
    var is_plain = plain_ranges[at] is not none and not reader.has_ended_range(at + 1)
    is_settled = is_plain and not mentions[at + 1].lead.has('(')
    count_before = found.size
    if not is_settled
        and reader.read_range(at, unmarked else left) is some(span)
        and (not is_plain or span.last > at + 1) {
      found.push(Found { line: left.line, reference: span.reference })

      // Nor does 9 end one in "4.2 (Flow through 9 valves) through 4.4", where it's in a title.
      inner = mentions[at + 1]
      if not inner.is_reference() and unicode.trim(inner.lead).words().count() > 1 {
        is_plain = false
      }
    }

    if is_plain and plain_ranges[at] is some(reference) {
      found.push(Found { line: left.line, reference })
    }

    ends_range = reader.has_ended_range(at) or (at > 0 and plain_ranges[at - 1] is not none)
    is_reference = (left.is_reference() or reader.notes[at].has_cited_items)
      and (not left.number.is_lettered() or target.has_appendix_of(left.number))
    if found.size == count_before and is_reference and not ends_range {
      found.push(Found {
        line: left.line,
        reference: Reference { first: left.number, last: left.number },
      })
    }
  }

  found.map(each => Found { ..each, reference: each.reference.without_items(target) })
}
