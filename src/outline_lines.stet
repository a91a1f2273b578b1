// Reads the lines of an outline, approved or revised. Indentation gives the nesting.
import unicode
import ./draft { Draft, Retirement, Row }
import ./lines
import ./mistake { Mistake, hidden_line }
import ./number { Number }

const blanks = ascii_set(" \t")

// Text that's exported from a paged document has a form feed before each page's first line.
const page_break = "\u{c}"

// A number may be written with a full stop, as in "4. Structure".
fn parse_outline_number(word: Str) -> Number? { number.parse(word.trim_suffix(".")) }

fn read_number(word: Str, line: Int) -> Number {
  parse_outline_number(word) else fail Mistake {
    line,
    message: "expected a number such as 4.2 or 4.2a, or + for a new paragraph",
  }
}

// What follows a soft break looks like a line of its own, but would only be more of these words.
fn check_no_line_is_hidden(paragraph: Str, line: Int) {
  for piece in unicode.split_where(unicode.trim(paragraph), lines.is_soft_break)[1..] {
    word = unicode.split_prefix_where(unicode.trim(piece), c => not c.is_space()).0
    if word is "+" | "retired" or parse_outline_number(word) is not none {
      fail hidden_line(word, line)
    }
  }
}

// `open` has the indents of the last paragraph and those that it's under, and then of this one.
fn find_depth(edit open: List<Text>, indent: Str, line: Int) -> Size {
  is_deeper = open.last() is some(above) and indent.starts_with(above) and indent != above
  if not is_deeper and not (open.is_empty() and indent.is_empty()) {
    sibling = open.find_where(each => each == indent)
      else fail Mistake { line, message: "the indentation matches no paragraph above this one" }

    open.truncate(sibling)
  }

  open.push(indent)
  open.size - 1
}

pub fn parse(text: Str) -> Draft {
  var rows = List<Row>(), retirements = List<Retirement>()
  var open = List<Text>(), labels = Set<Number>()
  for index, whole_line in lines.split(text) {
    line = index + 1
    if whole_line.is_blank() { continue }

    content = whole_line.trim()
    first_word = content[..content.find_in(blanks) else content.size]
    words = content[first_word.size..].trim_start()
    if first_word == "retired" {
      retired = read_number(words, line)
      retirements.push(Retirement { line, number: retired, spelling: words.trim_suffix(".") })
      continue
    }

    check_no_line_is_hidden(content, line)
    label = if first_word == "+" { none } else { read_number(first_word, line) }
    spelling = if label is none { "" } else { first_word.trim_suffix(".") }
    if label is some(written) and not labels.add(written) {
      fail Mistake { line, message: "{spelling} is on two paragraphs" }
    }

    margin = whole_line[..whole_line.size - whole_line.trim_start().size]
    indent = margin.replace(page_break, "")
    rows.push(Row { line, depth: find_depth(edit open, indent, line), label, spelling, words })
  }

  Draft(rows, retirements)
}
