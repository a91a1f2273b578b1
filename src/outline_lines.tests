import ./draft { Entry }
import ./number { n }

fn parents(text: Str) -> List<Int> { parse(text).entries.map(entry => entry.parent else -1) }

test "a line has a number or a plus, and then its words" {
  draft = parse("\u{feff}4. Structure\r\n\r\n  +\tLoads,  in kN \r\n  4.2\r\nretired 4.1\r\n")
  expect draft.entries == [
    Entry { line: 1, parent: none, label: n("4"), spelling: "4", words: "Structure" },
    Entry { line: 3, parent: 0, label: none, words: "Loads,  in kN" },
    Entry { line: 4, parent: 0, label: n("4.2"), spelling: "4.2", words: "" },
  ]
  expect draft.retirements == [Retirement { line: 5, number: n("4.1"), spelling: "4.1" }]
}

test "any deeper indentation is one level down" {
  expect parents("") == []
  expect parents("+\n +\n      +\n      +\n +\n+\n\t+\n\t\t+\n+") == [-1, 0, 1, 1, 0, -1, 5, 6, -1]
}

test "a page break or a stray carriage return doesn't hide a line's indentation" {
  mark = each("\u{c}", "\r", "\r\u{c}\u{c}")
  expect parents("4\n  4.1\n{mark}  4.2\n  4.3\n{mark}5") == [-1, 0, 0, 0, -1]
}

test "a page break in the middle of the indentation hides none of it" {
  expect parents("4\n  4.2\n  \u{c}  4.2.1") == [-1, 0, 1]
}

test "indentation that could mean two things is refused" {
  expect parse("  + a") fails Mistake { line: 1, .. }
  expect parse("+ a\n    + b\n  + c") fails Mistake { line: 3, .. }
  expect parse("+ a\n  + b\n\t+ c") fails Mistake { line: 3, .. }
}

test "a line that isn't a paragraph is refused, and not dropped" {
  line = each("and so on", "+new", "4.02 Loads", "# 4.2", "retired", "retired 4.1 4.2", "é 4")
  expect parse("1 Scope\n{line}") fails Mistake { line: 2, .. }
}

test "a number can't be on two paragraphs" {
  expect parse("1 a\n2 b\n1 c") fails Mistake { line: 3, message: "1 is on two paragraphs", .. }
}

test "any text is read or refused" (lines: List<Text>) {
  _ = parse(lines.join("\n")) catch _ {}
}

pub table LineEnd | written: Str {
  lf              | "\n"
  cr_lf           | "\r\n"
  cr              | "\r"
  doubled         | "\r\r\n"
  backward        | "\n\r"
  next_line       | "\u{85}"
  paragraph       | "\u{2029}"
}

data Layout { outdent: u8, page_break_at: u8?, end: LineEnd }

test "line ends and page breaks change no paragraph's line, parent or words" (layouts: [Layout]) {
  var text = "", expected = List<Entry>(), path = List<Size>()
  for at, layout in layouts {
    path.truncate(max(path.size - layout.outdent % 3, 0))
    var indent = "  ".repeat(path.size)
    if layout.page_break_at is some(column) { indent.insert(column % (indent.size + 1), "\u{c}") }
    text.add("{indent}+ p{at}{layout.end.written}")
    expected.push(Entry { line: at + 1, parent: path.last(), label: none, words: "p{at}" })
    path.push(at)
  }

  expect parse(text).entries == expected
}

table Gap      | written: Str     | has_break: Bool {
  space        | " "              | false
  no_break     | "\u{a0}"         | false
  vertical_tab | "\u{b}"          | true
  separator    | "\u{2028}"       | true
  page_break   | "\u{c}"          | true
  indented     | " \u{b} \t"      | true
  wide_indent  | "\u{2028}\u{a0}" | true
  doubled      | "\u{c}\u{b}"     | true
}

table Word   | written: Str | starts_line: Bool {
  plus       | "+"          | true
  number     | "4.2a"       | true
  inserted   | "4.2A"       | true
  section    | "5."         | true
  whole      | "5"          | true
  retired    | "retired"    | true
  plain      | "loads"      | false
  capital    | "Retired"    | false
  signed     | "+5"         | false
  with_comma | "4.2,"       | false
  decimal    | "0.05"       | false
}

test "no paragraph is hidden after a soft break, and any other stays in the words" (
  title: [(Gap, Word)],
  size: u8,
) {
  // A long title would almost always hide a paragraph.
  pieces = title.first_items(size % 5)
  label = each("+", "4.1")
  rest = pieces.map(((gap, word)) => "{gap.written}{word.written}").join("")
  if pieces.any(((gap, word)) => gap.has_break and word.starts_line) {
    _ = parse("4 Structure\n  {label}{each(" Limit", " ", "")}{rest}\n5") catch mistake {
      expect mistake.line == 2 and mistake.message.ends_with("use a line end or a space")
      return
    }

    panic("a paragraph was hidden")
  }

  expect parse("4 Structure\n\u{c}  {label} Limit{rest}\n5").entries[1].words == "Limit{rest}"
}
