// Reads the lines of an outline, approved or revised. Indentation gives the nesting.
import unicode
import ./lines
import ./number { Number }

const blanks = ascii_set(" \t")

// Text that's exported from a paged document has a form feed before each page's first line.
const page_break = "\u{c}"

// One paragraph, as it's written.
pub data Entry {
  line: Int,
  parent: Size?,   // the index of the entry that it's indented under
  label: Number?,  // none for a new paragraph, which is written with +
  words: Text,
}

pub data Retirement { line: Int, number: Number }

// Each entry comes after its parent, with only that parent's descendants in between.
pub spec fn is_nested(entries: [Entry]) -> Bool {
  every at, entry in entries {
    if entry.parent is some(parent) {
      parent < at and every between in parent + 1..at {
        entries[between].parent is some(above) and above >= parent
      }
    }
  }
}

pub type Draft { pub readonly entries: List<Entry>, pub readonly retirements: List<Retirement> }
  claim is_nested(@entries)

pub data Mistake { line: Int, message: Text }

// An entry that the next line may be indented under.
data Open { indent: Text, entry: Size }

// A number may be written with a full stop, as in "4. Structure".
fn parse_number(word: Str) -> Number? { number.parse(word.trim_suffix(".")) }

fn read_number(word: Str, line: Int) -> Number {
  parse_number(word) else fail Mistake {
    line,
    message: "expected a number such as 4.2 or 4.2a, or + for a new paragraph",
  }
}

// What follows a soft break looks like a line of its own, but would only be more of these words.
fn check_no_line_is_hidden(paragraph: Str, line: Int) {
  for piece in unicode.split_where(unicode.trim(paragraph), lines.is_soft_break)[1..] {
    word = unicode.split_prefix_where(unicode.trim(piece), c => not c.is_space()).0
    if word is "+" | "retired" or parse_number(word) is not none {
      fail Mistake {
        line,
        message: "{word} follows a soft line break or a page break; use a line end or a space",
      }
    }
  }
}

// Closes the entries that a line with this indent isn't under, and returns its parent.
fn find_parent(edit open: List<Open>, indent: Str, line: Int) -> Size? {
  claim open.is_prefix_of(old open)
  claim if succeeds { result == open.last()?.entry }

  is_deeper =
    open.last() is some(above) and indent.starts_with(above.indent) and indent != above.indent
  if not is_deeper and not (open.is_empty() and indent.is_empty()) {
    sibling = open.find_where(each => each.indent == indent)
      else fail Mistake { line, message: "the indentation matches no paragraph above this one" }

    open.truncate(sibling)
  }

  open.last()?.entry
}

pub fn parse(text: Str) -> Draft {
  var entries = List<Entry>(), retirements = List<Retirement>()
  var open = List<Open>(), labels = Set<Number>()
  for index, whole_line in lines.split(text) {
    invariant every j in 0..open.size {
      every i in 0..j { open[i].entry < open[j].entry }
    }

    invariant every each in open {
      each.entry < entries.size and every later in each.entry + 1..entries.size {
        entries[later].parent is some(above) and above >= each.entry
      }
    }

    line = index + 1
    if whole_line.is_blank() { continue }

    content = whole_line.trim()
    first_word = content[..content.find_in(blanks) else content.size]
    words = content[first_word.size..].trim_start()
    if first_word == "retired" {
      retirements.push(Retirement { line, number: read_number(words, line) })
      continue
    }

    check_no_line_is_hidden(content, line)
    label = if first_word == "+" { none } else { read_number(first_word, line) }
    if label is some(written) and not labels.add(written) {
      fail Mistake { line, message: "{written} is on two paragraphs" }
    }

    margin = whole_line[..whole_line.size - whole_line.trim_start().size]
    indent = margin.replace(page_break, "")
    parent = find_parent(edit open, indent, line)
    open.push(Open { indent, entry: entries.size })
    entries.push(Entry { line, parent, label, words })
  }

  Draft { entries, retirements }
}
