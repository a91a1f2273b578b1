// Refuses the lines of a whole document that look like a heading or a `retired` line, but wouldn't
// be read as one.
part of starts

fn Opening.check(self, line: Int, names: Set<Part>) {
  check_nothing_is_hidden(@words, line, names)
  if @is_miswritten_retirement(names) {
    fail Mistake {
      line,
      message: "a retired line is only the word retired and a number; write one number on each line, or wrap the line elsewhere if it's text",
      advises_indenting: false,
    }
  }

  match @start {
    :text => if not @is_indented { check_is_no_heading(@words, line, names) }
    :paragraph(marker) => check_plus_signs(marker, @is_indented, line)
    :retirement(_, _) => {}
  }
}

// What follows a soft break looks like a line of its own, but would only be more of this one.
fn check_nothing_is_hidden(words: Str, line: Int, names: Set<Part>) {
  for piece in unicode.split_where(words, lines.is_soft_break)[1..] {
    hidden = unicode.trim(piece)
    if not read_at(hidden, 0).is_text(names) or looks_retired(hidden, names) {
      fail hidden_line(split_word(hidden).0, line)
    }
  }
}

// Whether the words start as "Retired: 3.2-3.4" does. Any punctuation may end the number, so only
// its first part matters.
fn looks_retired(words: Str, names: Set<Part>) -> Bool {
  (word, after) = unicode.split_prefix_where(words, is_alphanumeric)
  if not word.equals_no_case_ascii("retired") { return false }

  listed = unicode.trim(unicode.trim(after).trim_prefix(":"))
  first =
    parse_document_number(unicode.split_prefix_where(listed, is_alphanumeric).0) else return false
  not first.is_lettered() or is_name(first.last(), names)
}

fn Opening.is_miswritten_retirement(self, names: Set<Part>) -> Bool {
  match @start {
    :text => looks_retired(@words, names)
    :paragraph(_) => false
    :retirement(_, _) => unicode.words(@words).size > 2
  }
}

// Refuses an unindented line of text that was probably meant as a heading.
fn check_is_no_heading(words: Str, line: Int, names: Set<Part>) {
  word = unicode.split_prefix_where(words, c => not c.is_space()).0
  if word.strip_suffix(":") is some(marker) and not read_at(marker, 0).is_text(names) {
    fail Mistake { line, message: "{marker} can't have a colon after it" }
  }

  title = word.trim_start_chars("+")
  if title != word and not unicode.split_prefix_where(title, unicode.is_letter).0.is_empty() {
    fail Mistake { line, message: "{word} needs a space after its plus signs" }
  }
}

fn check_plus_signs(marker: Marker, is_indented: Bool, line: Int) {
  if is_indented and marker.label is none and not marker.is_appendix {
    fail Mistake {
      line,
      message: "a new paragraph can't be indented; wrap the line elsewhere if it's text",
      advises_indenting: false,
    }
  }

  if not is_indented and marker.is_appendix and marker.depth > 0 {
    fail Mistake { line, message: "an appendix is at level one, so it takes one plus sign" }
  }
}
