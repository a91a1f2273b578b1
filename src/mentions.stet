// Finds each number in a text, and decides what the words around it say: whether a cue such as
// "section" makes it a reference, and whether a unit or a word such as "table" rules that out.
part of references

// After one of these, even a number with no dot is a reference.
const cues: List<Text> = [
  "§", "¶", "see", "section", "sections", "sec.", "secs.", "paragraph", "paragraphs", "para",
  "para.", "paras", "paras.", "subsection", "subsections", "subparagraph", "subparagraphs",
  "clause", "clauses", "chapter", "chapters",
]

const other_series: List<Text> = ["figure", "fig.", "table", "equation", "eq.", "version"]

const units: List<Text> = [
  "%", "°", "mm", "cm", "km", "inch", "inches", "ft", "kg", "lb", "lbf", "kN", "kPa", "MPa", "psi",
  "ksi", "Hz", "kHz", "MHz", "ms", "seconds", "volts", "VDC", "VAC",
]

// A place in a text that looks like a paragraph number.
data Occurrence { number: Number, start: Size, end: Size }

// A cue is shared along a list, as 5 shares that of "sections 3 and 5".
type Cue = absent | shared | own

// An occurrence, and what the words around it say.
data Mention {
  number: Number,
  stands_for: Number?,  // its paragraph, if that has another number
  short_end: ShortEnd?,
  line: Int,
  start: Size,
  end: Size,
  lead: Text,  // the text since the last mention, in lower case, without any cue at its end
  cue: Cue,
  has_joined_unit: Bool,    // what looks like its suffix is a unit, as in 2.5mm
  is_something_else: Bool,  // a measurement, or the number of a figure or a table
}

fn Mention.is_cued(self) -> Bool { @cue != :absent }

fn Mention.is_dotted(self) -> Bool { @number.parts.size > 1 }

// The 3 of "Appendix A, 3 times" is no appendix.
fn Mention.can_share_cue(self, next: Number) -> Bool {
  not @number.last().is_letter or next.is_lettered()
}

fn Mention.is_reference(self) -> Bool { not @is_something_else and (@is_cued() or @is_dotted()) }

// Marks are only seen through in a range, so "see **4**" is no reference.
type MarkRule = kept | ignored

fn MarkRule.trim_end(self, text: Str) -> Str {
  from text

  match self {
    :kept => unicode.split_suffix_where(text, c => c.is_space()).0
    :ignored => strip_opening_marks(text)
  }
}

// Returns what's before the cues that the text ends with, and whether there were any.
fn strip_cues(text: Str, known_cues: [Text], marks: MarkRule) -> (Str, Bool) {
  from text

  var lead = marks.trim_end(text), has_cue = false
  while strip_last_word(lead, known_cues) is some(rest) {
    lead = marks.trim_end(rest)
    has_cue = true
  }

  (lead, has_cue)
}

// What the gap before a number says. `words` is the gap without any cue at its end.
data Lead { gap: Str, words: Str, cue: Cue }

// `follows_cue` says whether the number before this one has a cue to share.
fn Lead.new(gap: Str, cited: Number, follows_cue: Bool, marks: MarkRule) -> Lead {
  (words, has_cue) = strip_cues(gap, cues_for(cited), marks)
  if has_cue { return Lead { gap, words, cue: :own } }
  is_listed = follows_cue and list_separators.has(unicode.trim(words))
  Lead { gap, words, cue: if is_listed { :shared } else { :absent } }
}

fn starts_with_unit(text: Str) -> Bool {
  (_, rest) = unicode.split_prefix_where(text, c => c is ' ' | '\u{a0}' | '\u{202f}')
  units.any(unit => rest.strip_prefix(unit) is some(after) and after.skip(0, letters) == 0)
}

// Whether the number is a measurement, or that of a figure or a table. A word on an earlier line
// may only end a heading, such as "Load table".
fn Lead.names_something_else(self, has_joined_unit: Bool, after: Str) -> Bool {
  if @cue == :own { return false }
  if has_joined_unit or starts_with_unit(after) { return true }
  starts_line = @gap[strip_opening_marks(@gap).size..].has('\n')
  not starts_line and strip_last_word(@words, other_series) is not none
}

// Whether the number's letters spell a unit, and no paragraph ever had them.
fn Target.ends_in_unit(self, text: Str, found: Number, end: Size) -> Bool {
  suffix = found.last().suffix
  not suffix.is_empty() and starts_with_unit(text[end - suffix.size..]) and not @used.has(found)
}

// Returns where the number that starts here ends. A full stop after it isn't part of it.
fn end_of_number(text: Str, start: Size) -> Size {
  var end = text.skip(start, part_bytes)
  while text.get(end) == '.' and text.get(end + 1) is some(c) and c.is_digit() {
    end = text.skip(end + 1, part_bytes)
  }

  while text[end - 1] == '_' { end -= 1 }
  end
}

fn find_numerals(text: Str) -> List<Occurrence> {
  var numerals = List<Occurrence>(), end = 0
  while text[end..].find_in(digits) is some(offset) {
    start = end + offset
    end = end_of_number(text, start)
    found = number.parse(text[start..end]) else continue
    numerals.push(Occurrence { number: found, start, end })
  }

  numerals
}

fn find_mentions(written: Str, target: Target) -> List<Mention> {
  text = lower_numbers(written, target)
  line_index = scan.LineIndex(text)

  // Whether 1a is used says nothing about the capitals of A.1AB.
  var occurrences = find_numerals(text)
  if target.form == :document { occurrences = with_lettered(occurrences, written, target) }

  var mentions = List<Mention>(), gap_start = 0
  for occurrence in take occurrences {
    Occurrence { number: found, start, end: number_end } = take occurrence
    gap = unicode.lower(text[gap_start..start])
    short_end = if found.stem().is_empty() and mentions.last() is some(previous) {
      find_short_end(previous, gap, written[start..])
    } else {
      none
    }

    end = if short_end is some(short) { start + short.size } else { number_end }
    gap_start = end

    follows_cue = mentions.last() is some(last) and last.is_cued() and last.can_share_cue(found)
    lead = Lead(gap, found, follows_cue, :kept)
    has_joined_unit = lead.cue == :absent and target.ends_in_unit(text, found, number_end)
    mentions.push(Mention {
      stands_for: target.paragraph_of(found),
      number: found,
      short_end,
      line: line_index.line_at(start),
      start,
      end,
      lead: lead.words,
      cue: lead.cue,
      has_joined_unit,
      is_something_else: lead.names_something_else(has_joined_unit, text[end..]),
    })
  }

  mentions
}

// Returns the mention as it would be read with no marks around it. It keeps any cue that it had.
fn Mention.unmarked(self, text: Str, gap: Str, follows_cue: Bool) -> Mention {
  lead = Lead(gap, @number, follows_cue, :ignored)
  after = text[skip_own_marks(text, gap, @end)..]
  Mention {
    ..self,
    lead: lead.words,
    cue: if @cue == :own or lead.cue == :absent { @cue } else { lead.cue },
    is_something_else: lead.names_something_else(@has_joined_unit, after),
  }
}
