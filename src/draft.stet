// Reads the lines of an outline, approved or revised. Indentation gives the nesting.
import unicode
import ./lines
import ./number { Number }

const blanks = ascii_set(" \t")

// Text that's exported from a paged document has a form feed before each page's first line.
const page_break = "\u{c}"

// What the approved and revised files hold, and what a subparagraph is said to be there.
pub table Form | nested: Str {
  outline      | "indented"
  document     | "nested"
}

// One paragraph, as it's written.
pub data Entry {
  line: Int,
  parent: Size?,        // the index of the entry that it's indented under
  label: Number?,       // none for a new paragraph, which is written with +
  spelling: Text = "",  // the label, with its letters as they're written
  words: Text,
  is_appendix: Bool = false,  // it's an appendix's heading
}

pub data Retirement { line: Int, number: Number, spelling: Text }

// Each entry comes after its parent, with only that parent's descendants in between.
pub spec fn is_nested(entries: [Entry]) -> Bool {
  every at, entry in entries {
    if entry.parent is some(parent) {
      parent < at and every between in parent + 1..at {
        entries[between].parent is some(above) and above >= parent
      }
    }
  }
}

// No section comes after an appendix.
pub spec fn has_appendices_last(entries: [Entry]) -> Bool {
  every j, later in entries {
    every i in 0..j {
      if entries[i].is_appendix and entries[i].parent == later.parent { later.is_appendix }
    }
  }
}

pub type Draft { pub readonly entries: List<Entry>, pub readonly retirements: List<Retirement> }
  claim is_nested(@entries)
  claim has_appendices_last(@entries)

pub data Mistake {
  line: Int,
  message: Text,
  is_about_paragraph: Bool = true,  // about its number or its level
  other_line: Int? = none,          // an earlier paragraph, which may be the one that's at fault
}

// In a whole document, what looks like a paragraph may only be a wrapped line.
pub fn Mistake.explain(self, form: Form) -> Text {
  if form == :outline or not @is_about_paragraph { return @message }
  other = @other_line else return "{@message}; indent the line if it's text"
  "{@message}; indent line {other} or line {@line} if it's text"
}

// A paragraph whose parent is still to be found. A section's depth is 0.
pub data Row {
  line: Int,
  depth: Size,
  label: Number?,
  spelling: Text,
  words: Text,
  is_appendix: Bool = false,
} where depth == 0 or not is_appendix

pub fn Draft.new(take rows: List<Row>, take retirements: List<Retirement>) -> Draft {
  // `open` has the entries that the next row may be under.
  var entries = List<Entry>(), open = List<Size>()
  for row in take rows {
    invariant every j in 0..open.size {
      every i in 0..j { open[i] < open[j] }
    }

    // All that follows an open entry is under it.
    invariant every each in open {
      each < entries.size and every later in each + 1..entries.size {
        entries[later].parent is some(above) and above >= each
      }
    }

    Row { line, depth, label, spelling, words, is_appendix } = take row
    if depth > open.size {
      fail Mistake {
        line,
        message: "this paragraph skips a level",
        other_line: entries.last()?.line,
      }
    }

    if depth == 0 and not is_appendix and open.first() is some(top) and entries[top].is_appendix {
      fail Mistake {
        line,
        message: "a section can't follow an appendix",
        other_line: entries[top].line,
      }
    }

    open.truncate(depth)
    parent = open.last()
    open.push(entries.size)
    entries.push(Entry { line, parent, label, spelling, words, is_appendix })
  }

  Draft { entries, retirements }
}

// A number may be written with a full stop, as in "4. Structure".
fn parse_number(word: Str) -> Number? { number.parse(word.trim_suffix(".")) }

fn read_number(word: Str, line: Int) -> Number {
  parse_number(word) else fail Mistake {
    line,
    message: "expected a number such as 4.2 or 4.2a, or + for a new paragraph",
  }
}

pub fn hidden_line(word: Str, line: Int) -> Mistake {
  Mistake {
    line,
    message: "{word} follows a soft line break or a page break; use a line end or a space",
    is_about_paragraph: false,
  }
}

// What follows a soft break looks like a line of its own, but would only be more of these words.
fn check_no_line_is_hidden(paragraph: Str, line: Int) {
  for piece in unicode.split_where(unicode.trim(paragraph), lines.is_soft_break)[1..] {
    word = unicode.split_prefix_where(unicode.trim(piece), c => not c.is_space()).0
    if word is "+" | "retired" or parse_number(word) is not none { fail hidden_line(word, line) }
  }
}

// `open` has the indents of the last paragraph and those that it's under, and then of this one.
fn find_depth(edit open: List<Text>, indent: Str, line: Int) -> Size {
  is_deeper = open.last() is some(above) and indent.starts_with(above) and indent != above
  if not is_deeper and not (open.is_empty() and indent.is_empty()) {
    sibling = open.find_where(each => each == indent)
      else fail Mistake { line, message: "the indentation matches no paragraph above this one" }

    open.truncate(sibling)
  }

  open.push(indent)
  open.size - 1
}

pub fn parse(text: Str) -> Draft {
  var rows = List<Row>(), retirements = List<Retirement>()
  var open = List<Text>(), labels = Set<Number>()
  for index, whole_line in lines.split(text) {
    line = index + 1
    if whole_line.is_blank() { continue }

    content = whole_line.trim()
    first_word = content[..content.find_in(blanks) else content.size]
    words = content[first_word.size..].trim_start()
    if first_word == "retired" {
      retired = read_number(words, line)
      retirements.push(Retirement { line, number: retired, spelling: words.trim_suffix(".") })
      continue
    }

    check_no_line_is_hidden(content, line)
    label = if first_word == "+" { none } else { read_number(first_word, line) }
    spelling = if label is none { "" } else { first_word.trim_suffix(".") }
    if label is some(written) and not labels.add(written) {
      fail Mistake { line, message: "{spelling} is on two paragraphs" }
    }

    margin = whole_line[..whole_line.size - whole_line.trim_start().size]
    indent = margin.replace(page_break, "")
    rows.push(Row { line, depth: find_depth(edit open, indent, line), label, spelling, words })
  }

  Draft(rows, retirements)
}
