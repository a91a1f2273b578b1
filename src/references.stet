// Finds the references in a text, such as "4.2" and "sections 4 through 6". Where a number could be
// a reference or something else, it's taken as one, since a missed reference costs more.
part additions, appendices, capitalized, links

import scan
import unicode
import ./draft { Form }
import ./lines
import ./number { Number, Part }
import ./spelling { Spellings }

// A reference to one paragraph has it as both its first and its last.
pub data Reference { first: Number, last: Number } where first <= last

pub fn Reference.spelled(self, spellings: Spellings) -> Text {
  first = spellings.spell(@first)
  if @first == @last { first } else { "{first} through {spellings.spell(@last)}" }
}

Reference is Shown {
  fn text(self) -> Text { @spelled(Spellings()) }
}

pub data Found { line: Int, reference: Reference }

// What references point into. `used` has every number that one of its paragraphs has or once had.
pub data Target { form: Form, used: Set<Number> }

const digits = ascii_set_where(c => c is '0'..='9')
const part_bytes = ascii_set_where(c => c is '0'..='9' | 'a'..='z' | '_')
const letters = ascii_set_where(c => c is 'a'..='z' | 'A'..='Z')

// After one of these, even a number with no dot is a reference.
const cues: List<Text> = [
  "§", "¶", "see", "section", "sections", "sec.", "secs.", "paragraph", "paragraphs", "para",
  "para.", "paras", "paras.", "subsection", "subsections", "subparagraph", "subparagraphs",
  "clause", "clauses", "chapter", "chapters",
]

const other_series: List<Text> = ["figure", "fig.", "table", "equation", "eq.", "version"]

const units: List<Text> = [
  "%", "°", "mm", "cm", "km", "inch", "inches", "ft", "kg", "lb", "lbf", "kN", "kPa", "MPa", "psi",
  "ksi", "Hz", "kHz", "MHz", "ms", "seconds", "volts", "VDC", "VAC",
]

// Something that's spelled like a paragraph number.
data Spelling { number: Number, start: Size, end: Size }

// A spelling, and what the words around it say.
data Mention {
  number: Number,
  stands_for: Number?,  // its paragraph, if that has another number
  short_end: ShortEnd?,
  line: Int,
  start: Size,
  end: Size,
  lead: Text,  // the text since the last mention, in lower case, without any cue at its end
  has_own_cue: Bool,
  is_cued: Bool,            // by its own cue, or by that of a list that it's in
  has_joined_unit: Bool,    // what looks like its suffix is a unit, as in 2.5mm
  is_something_else: Bool,  // a measurement, or the number of a figure or a table
}

// Returns what's before the first of the words that the text ends with.
fn strip_last_word(text: Str, words: [Text]) -> Str? {
  from text

  for word in words {
    if word.bytes.last() != text.bytes.last() { continue }  // This is only for speed.
    rest = text.strip_suffix(word) else continue
    if letters.has(word[0]) and rest.bytes.last() is some(c) and letters.has(c) { continue }
    return unicode.split_suffix_where(rest, c => c.is_space()).0
  }

  none
}

fn starts_with_unit(text: Str) -> Bool {
  (_, rest) = unicode.split_prefix_where(text, c => c is ' ' | '\u{a0}' | '\u{202f}')
  units.any(unit => rest.strip_prefix(unit) is some(after) and after.skip(0, letters) == 0)
}

// `lead` is what's left of the gap before a number. A word on an earlier line may only end a
// heading, such as "Load table".
fn names_something_else(gap: Str, lead: Str, after: Str) -> Bool {
  starts_line = gap[strip_opening_marks(gap).size..].has('\n')
  (not starts_line and strip_last_word(lead, other_series) is not none) or starts_with_unit(after)
}

// Returns where the number that starts here ends. A full stop after it isn't part of it.
fn end_of_number(text: Str, start: Size) -> Size {
  var end = text.skip(start, part_bytes)
  while text.get(end) == '.' and text.get(end + 1) is some(c) and c.is_digit() {
    end = text.skip(end + 1, part_bytes)
  }

  while text[end - 1] == '_' { end -= 1 }
  end
}

// Returns the paragraph that a number stands for, if that has another. If there was never a 4.2b,
// that's item b of 4.2. In a whole document, 3.0 is section 3, and so 3.0b may be an item of 3.
fn Target.paragraph_of(self, cited: Number) -> Number? {
  section = @section_of(cited)
  item = section else cited
  shorter = item.without_last_letter() else return section
  paragraph = @section_of(shorter) else shorter
  if @used.has(paragraph) and not @used.has(item) { paragraph } else { section }
}

fn Target.section_of(self, cited: Number) -> Number? {
  if @form == :document { cited.without_section_zero() } else { none }
}

fn find_numerals(text: Str) -> List<Spelling> {
  var numerals = List<Spelling>(), end = 0
  while text[end..].find_in(digits) is some(offset) {
    start = end + offset
    end = end_of_number(text, start)
    found = number.parse(text[start..end]) else continue
    numerals.push(Spelling { number: found, start, end })
  }

  numerals
}

fn find_mentions(written: Str, target: Target) -> List<Mention> {
  text = lower_numbers(written, target)
  line_index = scan.LineIndex(text)

  // Whether 1a is used says nothing about the capitals of A.1AB.
  var spellings = find_numerals(text)
  if target.form == :document { spellings = with_lettered(spellings, written, target) }

  var mentions = List<Mention>(), gap_start = 0
  for spelling in take spellings {
    Spelling { number: found, start, end: number_end } = take spelling
    gap = unicode.lower(text[gap_start..start])
    short_end = if found.stem().is_empty() and mentions.last() is some(previous) {
      find_short_end(previous, gap, written[start..])
    } else {
      none
    }

    end = if short_end is some(short) { start + short.size } else { number_end }
    gap_start = end

    var lead = unicode.split_suffix_where(gap, c => c.is_space()).0, has_cue = false
    while strip_last_word(lead, cues_for(found)) is some(rest) {
      lead = rest
      has_cue = true
    }

    continues_list = mentions.last() is some(last)
      and last.is_cued
      and last.can_share_cue(found)
      and list_separators.has(unicode.trim(lead))
    is_cued = has_cue or continues_list
    suffix_start = number_end - found.last().suffix.size
    has_joined_unit = suffix_start < number_end
      and starts_with_unit(text[suffix_start..])
      and not is_cued
      and not target.used.has(found)
    mentions.push(Mention {
      stands_for: target.paragraph_of(found),
      number: found,
      short_end,
      line: line_index.line_at(start),
      start,
      end,
      lead,
      has_own_cue: has_cue,
      is_cued,
      has_joined_unit,
      is_something_else: has_joined_unit
        or (not has_cue and names_something_else(gap, lead, text[end..])),
    })
  }

  mentions
}

fn Mention.is_dotted(self) -> Bool { @number.parts.size > 1 }

// The 3 of "Appendix A, 3 times" is no appendix.
fn Mention.can_share_cue(self, next: Number) -> Bool {
  not @number.last().is_letter or next.is_lettered()
}

fn Mention.is_reference(self) -> Bool { not @is_something_else and (@is_cued or @is_dotted()) }

fn Target.range_between(self, left: Mention, right: Mention, link: Link) -> Reference? {
  if left.is_something_else or right.is_something_else { return none }

  // An item that's written first means its paragraph, before the ends are put in order.
  first = left.stands_for else left.number
  if right.is_dotted() and (left.is_reference() or link == :through) {
    if right.number < first { return Reference { first: right.number, last: first } }
    return Reference { first, last: right.number }
  }

  // 4.2-7 is short for 4.2 through 4.7, but §4.2-§7 isn't.
  is_short =
    link == :dash and left.is_dotted() and not right.has_own_cue and not right.number.is_lettered()
  last = if is_short { @spell_out(left.number, right) } else { right.number }
  is_range = is_short or left.is_cued or right.is_cued or (link == :through and left.is_dotted())
  if is_range and first <= last { Reference { first, last } } else { none }
}

// For each mention, the range that it starts in plain wording, which ends at the next mention.
fn find_plain_ranges(mentions: [Mention], target: Target) -> List<Reference?> {
  List.filled_by(mentions.size, at => {
    right = try mentions.get(at + 1)
    target.range_between(mentions[at], right, try plain_link(mentions[at], right))
  })
}

// In "4.2a through 4.2d", 4.2d stays even if it's an item, since 4.2 comes before 4.2a.
fn Reference.without_items(self, target: Target) -> Reference {
  first = target.paragraph_of(@first) else @first
  last = target.paragraph_of(@last) else @last
  Reference { first, last: if last < first { target.section_of(@last) else @last } else { last } }
}

// Plain ranges are found first, so that a looser reading can't take a number from one. In
// "Apply 4.1 to 4.2 through 4.4", 4.2 ends one range and still starts another.
pub fn find(written: Str, target: Target) -> List<Found> {
  text = lines.split(written).join("\n")
  mentions = find_mentions(text, target)
  plain_ranges = find_plain_ranges(mentions, target)
  var reader = Reader(text, mentions, target), found = List<Found>()
  for at, left in mentions {
    unmarked = reader.visit(at)

    // In "4.2 (see 4.1) through 4.4", 4.1 starts no range, since 4.4 already ends one.
    var is_plain = plain_ranges[at] is not none and not reader.has_ended_range(at + 1)
    is_settled = is_plain and not mentions[at + 1].lead.has('(')
    count_before = found.size
    if not is_settled
        and reader.read_range(at, unmarked else left) is some(span)
        and (not is_plain or span.last > at + 1) {
      found.push(Found { line: left.line, reference: span.reference })

      // Nor does 9 end one in "4.2 (Flow through 9 valves) through 4.4", where it's in a title.
      inner = mentions[at + 1]
      if not inner.is_reference() and unicode.trim(inner.lead).words().count() > 1 {
        is_plain = false
      }
    }

    if is_plain and plain_ranges[at] is some(reference) {
      found.push(Found { line: left.line, reference })
    }

    ends_range = reader.has_ended_range(at) or (at > 0 and plain_ranges[at - 1] is not none)
    is_reference = (left.is_reference() or reader.notes[at].has_cited_items)
      and (not left.number.is_lettered() or target.has_appendix_of(left.number))
    if found.size == count_before and is_reference and not ends_range {
      found.push(Found {
        line: left.line,
        reference: Reference { first: left.number, last: left.number },
      })
    }
  }

  found.map(each => Found { ..each, reference: each.reference.without_items(target) })
}
