// Decides what a line of a whole document is, by how it starts.
import unicode
import ./draft { Mistake }
import ./lines
import ./number { Number }

// What starts a paragraph, such as 3.4, ++ or +++3.4, and where in its line that is. A full stop
// after it isn't part of it.
pub data Marker { start: Size, end: Size, depth: Size, label: Number? }

pub type Start = paragraph(Marker) | retirement(Number) | text

// A page break or a byte order mark.
fn has_no_width(c: Char) -> Bool { c is '\u{c}' | '\u{feff}' }

fn is_margin(c: Char) -> Bool {
  has_no_width(c) or (c.is_space() and not lines.is_soft_break(c))
}

// Returns the first word without any full stop, and the words after it.
fn split_word(text: Str) -> (Str, Str) {
  (word, rest) = unicode.split_prefix_where(text, c => not c.is_space())
  (word.trim_suffix("."), unicode.trim(rest))
}

fn parse_number(word: Str) -> Number? {
  written = try number.parse(word)
  written.without_section_zero() else written
}

fn parse_marker(word: Str, start: Size) -> Marker? {
  (pluses, end) = (word.skip(0, "+"), start + word.size)
  if 0 < pluses == word.size { return Marker { start, end, depth: pluses - 1, label: none } }

  label = try parse_number(word[pluses..])
  Marker { start, end, depth: if pluses > 0 { pluses - 1 } else { label.stem().size }, label }
}

// What the line would be if it started at `at`.
fn read_at(content: Str, at: Size) -> Start {
  (word, rest) = split_word(content[at..])
  if word == "retired" and parse_number(split_word(rest).0) is some(retired) {
    return :retirement(retired)
  }

  if parse_marker(word, at) is some(marker) { :paragraph(marker) } else { :text }
}

pub fn read(content: Str, line: Int) -> Start {
  (margin, words) = unicode.split_prefix_where(content, is_margin)
  for piece in unicode.split_where(words, lines.is_soft_break)[1..] {
    hidden = unicode.trim(piece)
    if read_at(hidden, 0) is not :text { fail draft.hidden_line(split_word(hidden).0, line) }
  }

  start = read_at(content, margin.size)
  if start is :retirement(_) and unicode.words(words).size > 2 {
    fail Mistake {
      line,
      message: "a retired line ends at its number; wrap the line elsewhere if it's text",
      is_about_paragraph: false,
    }
  }

  :paragraph(marker) = start else return start
  if margin.chars.all(has_no_width) { return start }
  if marker.label is not none { return :text }
  fail Mistake {
    line,
    message: "a new paragraph can't be indented; wrap the line elsewhere if it's text",
    is_about_paragraph: false,
  }
}
