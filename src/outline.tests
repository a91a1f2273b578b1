import unicode
import ./lines { is_soft_break, split }
import ./number { Part, writable }
import ./outline_lines
import ./spelling { Spellings }

pub fn parse(text: Str) -> Outline { as_approved(outline_lines.parse(text), :outline) }

fn refusal(text: Str) -> Text {
  _ = parse(text) catch mistake { return "{mistake.line}: {mistake.message}" }
  "accepted"
}

test "an outline is written as it's read" {
  text = each(
    "",
    "1\n",
    "4 Structure\n  4.2 Loads\n    4.2.1 Gusts\n  4.2a Fatigue\n  4.10 Tests\n\nretired 4.3\n",
  )
  expect parse(text).text() == text
}

test "indentation and retired numbers are tidied" {
  expect parse("retired 1.10\n1. a\nretired 1.9\n\t1.1\tb\nretired 1.9").text()
    == "1 a\n  1.1 b\n\nretired 1.9\nretired 1.10\n"
}

test "an outline has no appendices, and no 4.0 that heads 4.1" {
  expect refusal(each("A Loads", "APPENDIX A", "A.1 Gust", "retired A", "4.0 a\n  4.1 b"))
    .starts_with("1: ")
}

test "an approved outline has to be numbered soundly" {
  expect refusal("1 a\n+ b") == "2: an approved paragraph needs a number"
  expect refusal("1 a\n1.1 b") == "2: 1.1 should be indented under 1"
  expect refusal("1 a\n  2.1 b") == "2: 2.1 should be indented under 2"
  expect refusal("1 a\n  1.1.1 b") == "2: 1.1.1 should be indented under 1.1"
  expect refusal("1 a\n  2 b") == "2: 2 shouldn't be indented"
  expect refusal("10 a\n9 b") == "2: 9 should come before 10"
  expect refusal("1 a\n2 b\nretired 2") == "2: 2 is also listed as retired"
}

// Words that could be mistaken for the rest of the format.
const scraps: List<Text> = ["+", "+ ", "retired ", "4.2 ", ".", "  ", "\t", "\u{c}", "\u{a0}", "é"]

data Line { outdent: u8, part: Part, picks: List<u8>, more_words: Text }

// Words that a file could hold: they have no line end, no space around them, and no soft break that
// hides a paragraph.
fn as_one_line(text: Str) -> Text {
  words = split(text).join(" ")
  _ = outline_lines.parse("+ {words}") catch _ {
    return unicode.split_where(words, is_soft_break).join(" ").trim()
  }

  words.trim()
}

fn outline_of(lines: [Line], retired: [Number]) -> Outline {
  var paragraphs = List<Paragraph>(), path = List<Part>(), used = Set<Number>()
  for line in lines {
    path.truncate(max(path.size - line.outdent % 3, 0))
    path.push(Part { ..line.part, is_letter: false })
    words = line.picks.map(pick => scraps[pick % scraps.size]).join("") + line.more_words
    if used.add(Number { parts: path }) {
      paragraphs.push(Paragraph { number: Number { parts: path }, words: as_one_line(words) })
    }
  }

  Outline(
    paragraphs.sorted_by(each => copy each.number),
    Set.of(retired).difference(used),
    Spellings(),
  )
}

fn expect_to_read_back(outline: Outline) {
  read_back = parse(outline.text())
  expect read_back.paragraphs == outline.paragraphs
  expect read_back.retired == outline.retired
}

test "any outline reads back with its words and its retired numbers" (
  lines: [Line],
  retired: [Number],
) {
  expect_to_read_back(outline_of(lines, retired.map(drawn => writable(drawn, false))))
}

test "an outline reads back when it's deep, with long paragraphs and many retired numbers" {
  line = Line { outdent: 0, part: Part { whole: 1 }, picks: [], more_words: "shall ".repeat(2000) }
  retired =
    List.filled_by(2000, at => Number { parts: List.filled(1 + at % 12, Part { whole: 2 + at }) })
  expect_to_read_back(outline_of(List.filled(40, line), retired))
}
