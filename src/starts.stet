// Decides what a line of a whole document is, by how it starts. lookalikes has the refusals.
part lookalikes

import unicode
import ./chars { is_alphanumeric }
import ./lines { Line }
import ./mistake { Mistake, hidden_line }
import ./number { Number, Part }

// What starts a paragraph, such as 3.4, ++, +++3.4 or the A of "Appendix A", and where in its line
// that is. A full stop after it isn't part of it.
pub data Marker { start: Size, end: Size, depth: Size, label: Number?, is_appendix: Bool = false }

pub type Start = paragraph(Marker) | retirement(Number, spelling: Text) | text

// A page break or a byte order mark.
fn has_no_width(c: Char) -> Bool { c is '\u{c}' | '\u{feff}' }

fn is_margin(c: Char) -> Bool {
  has_no_width(c) or (c.is_space() and not lines.is_soft_break(c))
}

fn is_indent(margin: Str) -> Bool { not margin.chars.all(has_no_width) }

// Returns the first word without any full stop, and the words after it.
fn split_word(text: Str) -> (Str, Str) {
  (word, rest) = unicode.split_prefix_where(text, c => not c.is_space())
  (word.trim_suffix("."), unicode.trim(rest))
}

// A whole document also has appendices, and its 3.0 is section 3.
fn parse_document_number(word: Str) -> Number? {
  written = number.parse(word) else return number.parse_lettered(word)
  written.without_section_zero() else written
}

// The spelling of a number that `parse_document_number` read from this word, so that 3A.0 gives 3A.
pub fn spelling_in(word: Str, parsed: Number) -> Text {
  if parsed.stem().is_empty() { word.trim_suffix(".0") } else { word }
}

fn parse_marker(word: Str, start: Size) -> Marker? {
  (pluses, end) = (word.skip(0, "+"), start + word.size)
  if 0 < pluses == word.size { return Marker { start, end, depth: pluses - 1, label: none } }

  label = try parse_document_number(word[pluses..])
  Marker { start, end, depth: if pluses > 0 { pluses - 1 } else { label.stem().size }, label }
}

fn is_marker_char(c: Char) -> Bool { is_alphanumeric(c) or c is '+' | '_' }

// Reads what follows "Appendix". Any punctuation may end it, as in "Appendix A: Loads".
fn parse_heading(content: Str, at: Size) -> Marker? {
  start = at + unicode.split_prefix_where(content[at..], c => c.is_space()).0.size
  var end = start
  loop {
    end += unicode.split_prefix_where(content[end..], is_marker_char).0.size
    if not (content.get(end) == '.' and content.get(end + 1) is some('0'..='9')) { break }
    end += 1
  }

  marker = try parse_marker(content[start..end], start)
  if content[start] == '+' or marker.is_letter() {
    Marker { ..marker, is_appendix: true }
  } else {
    none
  }
}

fn Marker.is_letter(self) -> Bool { @label is some(label) and label.last().is_letter }

// What the line would be if it started at `at`.
fn read_at(content: Str, at: Size) -> Start {
  (word, rest) = split_word(content[at..])
  if word == "retired" and parse_document_number(split_word(rest).0) is some(retired) {
    return :retirement(retired, spelling_in(split_word(rest).0, retired))
  }

  if word is "Appendix" | "APPENDIX" and parse_heading(content, at + word.size) is some(heading) {
    return :paragraph(heading)
  }

  // A letter by itself is only a word, as in "A bolt".
  marker = parse_marker(word, at) else return :text
  if marker.is_letter() and not word.starts_with("+") { :text } else { :paragraph(marker) }
}

// The appendix that the line's number is in.
fn Start.appendix(self) -> Part? {
  written = match self {
    :paragraph(marker) => try marker.label
    :retirement(retired, _) => retired
    :text => return none
  }

  if written.is_lettered() { written.parts[0] } else { none }
}

// A word such as Overview is spelled like an inserted appendix. But a long name is only invented by
// adding to a shorter one that was used, as Aab adds to Aa.
fn is_name(word: Part, names: Set<Part>) -> Bool {
  if word.suffix.is_empty() { return true }
  shorter = word.suffix[..word.suffix.size - 1].trim_end_chars("_")
  shorter.is_empty() or names.has(Part { ..word, suffix: shorter })
}

// Returns the names of the appendices that a document has, or lists as retired.
pub fn find_names(all_lines: [Line]) -> Set<Part> {
  words = all_lines.filter_map(line => {
    margin = unicode.split_prefix_where(line.content, is_margin).0
    start = read_at(line.content, margin.size)
    if start is :paragraph(_) and is_indent(margin) { none } else { start.appendix() }
  })

  var names = Set<Part>()
  for word in words.sorted() {
    if is_name(word, names) { names.add(word) }
  }

  names
}

fn Start.is_text(self, names: Set<Part>) -> Bool {
  self is :text or (@appendix() is some(word) and not is_name(word, names))
}

// Returns the first word of an indented line, if that's a number.
pub fn indented_number(content: Str) -> (Str, Number)? {
  (margin, words) = unicode.split_prefix_where(content, is_margin)
  if not is_indent(margin) { return none }
  word = split_word(words).0
  (word, try parse_document_number(word))
}

// A line's words after its margin, and what they start if indentation is ignored.
data Opening { words: Str, is_indented: Bool, start: Start }

fn Opening.new(content: Str, names: Set<Part>) -> Opening {
  from content

  (margin, words) = unicode.split_prefix_where(content, is_margin)
  start = read_at(content, margin.size)
  Opening {
    words,
    is_indented: is_indent(margin),
    start: if start.is_text(names) { :text } else { start },
  }
}

// `names` are those of the approved document's appendices.
pub fn read(content: Str, line: Int, names: Set<Part>) -> Start {
  opening = Opening(content, names)
  opening.check(line, names)
  if opening.is_indented and opening.start is :paragraph(_) { :text } else { take opening.start }
}
