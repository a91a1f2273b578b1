import ./draft { LineEnd }
import ./numbering

fn saved(approved_text: Str, revised_text: Str) -> Text {
  (earlier, approved) = parse(approved_text, none)
  (later, revised) = parse(revised_text, approved)
  revised.text(numbering.revise(outline.as_approved(earlier, :document), later))
}

test "a paragraph has the words of all its lines, however they're spaced" {
  text = "Title\n3.0. Limit\u{a0} loads\r\n\r\n  of 1.5\nretired 4\nretired aircraft\n++.\n"
  expect parse(text, none).0.entries.map(entry => "{entry.line}: {entry.words}")
    == ["2: Limit loads of 1.5 retired aircraft", "7: "]
}

test "a skipped level is refused" {
  expect parse(
    each("Title\n3.1 a", "3 a\n3.1.1 b", "3.0 a\n3.0.1 b", "+ a\n+++3.4 b"),
    none,
  ) fails Mistake { line: 2, .. }
}

test "a section's new number is written as the first approved one is, and an old one stays" {
  expect saved("1.0 a\n2 b\n2.1 c", "1 a\n+. d\n++ e\n+2 b\n+2.1 c")
    == "1 a\n1a.0. d\n1a.1 e\n2 b\n3.0 c\n\nretired 2.1\n"
  expect saved("1 a\n2.0 b", "2.0 b\n+ c") == "2.0 b\n3 c\n\nretired 1\n"
  expect saved("1.0 a\n2.0 b", "2.0 b\n++1.0 a") == "2.0 b\n2.1 a\n\nretired 1\n"
  expect saved("Title", "+ a") == "1 a\n"
}

test "retired lines move to the end, and final blank lines are dropped" {
  text = "\u{feff}retired 3.0\n\n1 a \n retired 2\nb\t\n \n\u{c}\nretired 2\n\n"
  expect saved(text, text) == "\u{feff}\n1 a \nb\t\n\nretired 2\nretired 3\n"
  expect saved("retired 2", "\u{feff}\r\n") == "\u{feff}retired 2\r\n"
  expect saved("", "\n") == ""
}

test "added line ends match the first" {
  end = each(LineEnd.all).written
  expect saved("1\n2\n3", "1 a{end}b\nc") == "1 a{end}b\nc{end}{end}retired 2{end}retired 3{end}"
}

test "the blank line before the retired numbers doesn't merge with the line above" {
  expect saved("1\n2", "1 a\r\nb\n") == "1 a\r\nb\n\r\nretired 2\r\n"
  expect saved("1\n2", "1 a\nb\r") == "1 a\nb\r\rretired 2\n"
  expect saved("1\n2", "1 a\rb\n") == "1 a\rb\n\nretired 2\r"
}

// Lines that could be mistaken for each other, or for no line at all.
const odd_lines: List<Text> = [
  "+",
  "+. a",
  "\u{c}++ b ",
  "",
  " ",
  "\u{c}",
  "\u{b}",
  "\u{feff}",
  "\u{feff}+ c",
  "retired 2",
  " retired 2.0.",
  "retired",
  " 1.1",
  "\u{a0}",
  "d\u{2028}e",
]

test "a saved document, given as both versions, comes back unchanged" (picks: [(u8, LineEnd)]) {
  body = picks.map(((pick, end)) => "{odd_lines[pick % odd_lines.size]}{end.written}").join("")
  revised = "{each("", "1.0 a\n")}{body}{each("", "z")}"
  first = saved("1.0 a\nretired 2", revised) catch mistake {
    expect mistake.message.contains("skips a level")
    return
  }

  expect saved(first, first) == first
}
