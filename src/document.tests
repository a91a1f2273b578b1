import ./numbering
import ./outline_lines { LineEnd }

fn saved(approved_text: Str, revised_text: Str) -> Text {
  (earlier, approved) = parse_approved(approved_text)
  (later, revised) = approved.parse_revision(revised_text)
  revised.text(numbering.revise(outline.as_approved(earlier, :document), later))
}

fn as_revision(text: Str) -> Draft { parse_approved("").1.parse_revision(text).0 }

test "a paragraph has the words of all its lines, however they're spaced" {
  text = "Title\n3.0. Limit\u{a0} loads\r\n\r\n  of 1.5\nretired 4\nretired aircraft\n++.\n"
  expect as_revision(text).entries.map(entry => "{entry.line}: {entry.words}")
    == ["2: Limit loads of 1.5 retired aircraft", "7: "]
}

test "a skipped level is refused" {
  text = each("Title\n3.1 a", "3 a\n3.1.1 b", "3.0 a\n3.0.1 b")
  expect parse_approved(text) fails Mistake { line: 2, .. }
  expect as_revision(each(text, "+ a\n+++3.4 b")) fails Mistake { line: 2, .. }
}

test "a section's new number is written as the first approved one is, and an old one stays" {
  expect saved("1.0 a\n2 b\n2.1 c", "1 a\n+. d\n++ e\n+2 b\n+2.1 c")
    == "1 a\n1a.0. d\n1a.1 e\n2 b\n3.0 c\n\nretired 2.1\n"
  expect saved("1 a\n2.0 b", "2.0 b\n+ c") == "2.0 b\n3 c\n\nretired 1\n"
  expect saved("1.0 a\n2.0 b", "2.0 b\n++1.0 a") == "2.0 b\n2.1 a\n\nretired 1\n"
  expect saved("Title", "+ a") == "1 a\n"
}

test "retired lines move to the end, and final blank lines are dropped" {
  text = "\u{feff}retired 3.0\n\n1 a \n retired 2\nb\t\n \n\u{c}\nretired 2\n\n"
  expect saved(text, text) == "\u{feff}\n1 a \nb\t\n\nretired 2\nretired 3\n"
  expect saved("retired 2", "\u{feff}\r\n") == "\u{feff}retired 2\r\n"
  expect saved("", "\n") == ""
}

test "added line ends match the first" {
  end = each(LineEnd.all).written
  expect saved("1\n2\n3", "1 a{end}b\nc") == "1 a{end}b\nc{end}{end}retired 2{end}retired 3{end}"
}

test "the blank line before the retired numbers doesn't merge with the line above" {
  expect saved("1\n2", "1 a\r\nb\n") == "1 a\r\nb\n\r\nretired 2\r\n"
  expect saved("1\n2", "1 a\nb\r") == "1 a\nb\r\rretired 2\n"
  expect saved("1\n2", "1 a\rb\n") == "1 a\rb\n\nretired 2\r"
}

// Lines that could be mistaken for each other, or for no line at all.
const odd_lines: List<Text> = [
  "+",
  "+. a",
  "\u{c}++ b ",
  "",
  " ",
  "\u{c}",
  "\u{b}",
  "\u{feff}",
  "\u{feff}+ c",
  "retired 2",
  " retired 2.0.",
  "retired",
  " 1.1",
  "\u{a0}",
  "d\u{2028}e",
]

test "a saved document, given as both versions, comes back unchanged" (picks: [(u8, LineEnd)]) {
  body = picks.map(((pick, end)) => "{odd_lines[pick % odd_lines.size]}{end.written}").join("")
  revised = "{each("", "1.0 a\n")}{body}{each("", "z")}"
  first = saved("1.0 a\nretired 2", revised) catch mistake {
    expect mistake.message.contains("skips a level")
    return
  }

  expect saved(first, first) == first
}

// These documents have commas between their lines, and # for "Appendix ".
fn lettered(approved: Str, revised: Str) -> Text {
  texts = [approved, revised].map(text => text.replace(",", "\n").replace("#", "Appendix "))
  text = saved(texts[0], texts[1]) catch mistake { return "{mistake.line}: {mistake.message}" }
  text.replace("\n\n", "\n").trim_end().replace("\n", ",").replace("Appendix ", "#")
}

test "sections and appendices are separate lists" {
  expect lettered("1.0,#A,#B", "1.0,+,#A,++,#+,++,#B,#+") == "1.0,2.0,#A,A.1,#Aa,Aa.1,#B,#C"
  expect lettered("1", "1,#+,#+") == "1,#A,#B"
  expect lettered("#A,A.0", "+,#A,A.0") == "1,#A,A.0"
  expect lettered("1,retired C.1", "1,+,#+") == "1,2,#D,retired C.1"
  expect lettered("#A,#B", "#+,#B") == "#Aa,#B,retired A"
}

test "paragraphs move into and out of appendices" {
  expect lettered("1,1.1,#A,A.1", "1,A.1,#A,1.1") == "1,1.2,#A,A.2,retired 1.1,retired A.1"
  expect lettered("#A,#B", "#B,#A") == "#B,#C,retired A"
  expect lettered("1.0,#A,A.1", "1.0,+A,A.1") == "1.0,2.0,2.1,retired A,retired A.1"
  expect lettered("1,#A", "1,++A") == "1,1.1,retired A"
  expect lettered("1.0,2.0,2.1", "1.0,#+2.0,2.1") == "1.0,#A,A.1,retired 2,retired 2.1"
}

test "an appendix needs a letter, and no section follows it" {
  expect lettered("1,#A", "1,#+,#A") == "2: no appendix can come before A"
  expect lettered("#Y", "#Y,#+,#+") == "3: there's no letter after Z for this appendix"
  expect lettered("1,retired Z", "1,#+") == "2: there's no letter after Z for this appendix"
  expect lettered("1,#A,A.1", "#A,A.1,{each("1", "+")}") == "3: a section can't follow an appendix"
  expect lettered("#A,1", "1") == "2: a section can't follow an appendix"
  expect lettered(each("+A", "#+1"), "+") == "1: an approved paragraph can't have plus signs"
}

test "last appendices are refused only once the letters run out" (used: u8, added: u8) {
  (used_count, added_count) = (Int(used) % 27, Int(added) % 28)
  retired = if used_count == 0 { "" } else { ",retired {Char('A' + u8(used_count - 1))}" }
  outcome = lettered("1{retired}", "1{",#+".repeat(added_count)}")
  if used_count + added_count > 26 {
    expect outcome == "{28 - used_count}: there's no letter after Z for this appendix"
  } else {
    headings = List.filled_by(added_count, at => ",#{Char('A' + u8(used_count + at))}")
    expect outcome == "1{headings.join("")}{retired}"
  }
}

test "a word that starts with a capital is no appendix" {
  text = "#A,#Applicability,#Form,#Forms,Fig.3 shows,Para.1.2,retired Boeing"
  expect lettered(text, text) == text
  expect lettered(text, "{text},#+") == "{text},#B"
}

test "any name that's invented reads back, even once its neighbors are gone" (steps: [(u8, u8?)]) {
  var text = "#A,#B"
  for (gap, deleted) in steps {
    var headings = text.split(',').filter(line => line.starts_with("#"))
    headings.insert(1 + gap % (headings.size - 1), "#+")
    if deleted is some(at) { _ = headings.remove(at % (headings.size - 1)) }
    next = lettered(text, headings.join(","))
    expect next.count("#") == headings.size
    expect parse_approved(next.replace(",", "\n").replace("#", "Appendix ")).0.entries.size
      == headings.size
    expect lettered(next, next) == next
    text = next
  }
}

test "an indented line makes no word a name" {
  text = "#A, #Ba, Ba.1,#Bay,#B"
  expect lettered(text, text) == text
}
