import ./outline_lines
import ./strverscmp

// These outlines have commas between their lines, and no words.
fn revised(approved: Str, lines: Str) -> Text {
  before = outline.parse(approved.replace(",", "\n"))
  after = revise(before, outline_lines.parse(lines.replace(",", "\n"))) catch mistake {
    return "{mistake.line}: {mistake.message}"
  }

  after.text().replace("\n\n", "\n").trim_end().replace("\n", ",").replace("  ", " ")
}

test "insertions leave the old numbers alone" {
  expect revised("4, 4.1, 4.2, 4.3", "4, +, 4.1, 4.2,  +, +,  +, +, 4.3, +,+")
    == "4, 4.0a, 4.1, 4.2,  4.2.1, 4.2a,  4.2a.1, 4.2b, 4.3, 4.4,5"
}

test "an empty outline is numbered from 1" {
  expect revised("", "+, +, +,+") == "1, 1.1, 1.2,2"
  expect revised("", "") == ""
}

test "a deleted paragraph's number is retired, and its replacement gets another" {
  expect revised("1,2, 2.1,3", "1,+, +,3") == "1,2a, 2a.1,3,retired 2,retired 2.1"
  expect revised("1,2", "1,+") == "1,3,retired 2"
  expect revised("1", "") == "retired 1"
}

test "numbers that were retired earlier are passed over, even if the revision drops their lines" {
  expect revised("1,2,retired 1a,retired 3", "1,+,2,+") == "1,1b,2,4,retired 1a,retired 3"
  expect revised("1,retired 2.1", "1,+, +,retired 2.1") == "1,3, 3.1,retired 2.1"
}

test "a moved paragraph is numbered as an insertion" {
  expect revised("1, 1.1,  1.1.1,2, 2.1, 2.2", "1,2, 2.1, 1.1,  1.1.1, 2.2")
    == "1,2, 2.1, 2.1a,  2.1a.1, 2.2,retired 1.1,retired 1.1.1"
}

test "a revision can only use the approved numbers" {
  expect revised("1", "1,2") == "2: 2 isn't in the approved outline; write + for a new paragraph"
  expect revised("1,retired 2", "1,2") == "2: 2 is retired; write + for a new paragraph"
  expect revised("1", "retired 1")
    == "1: 1 isn't retired in the approved outline; to retire a number, delete its paragraph"
}

test "nothing can go before a paragraph that's numbered 0" {
  expect revised("0,1", "0,+,1") == "0,0a,1"
  expect revised("0,1", "+,0,1") == "1: no number sorts before one that ends in 0"
}

test "insertions between any two short spellings sort by glibc, or are refused before a capital" {
  lasts: List<Text> = ["a", "b", "z", "A", "B", "Z"]
  starts: List<Text> = ["2", "2_", "2a", "2b", "2A", "2B"]
  var labels = starts.flat_map(start => lasts.map(last => "{start}{last}"))
  labels.push("2")
  case = each(Case.all)
  for low in labels {
    for high in labels {
      if low >= high or low.lower_ascii() >= high.lower_ascii() { continue }
      approved = outline.parse("{low}\n{high}")
      numbered = revise(approved, outline_lines.parse("{low}\n+\n+\n{high}"), case) catch mistake {
        expect high != high.lower_ascii()
        expect mistake.message.starts_with("there's no room before {high},")
        continue
      }

      strverscmp.confirm_order(numbered.numbers(), numbered.spellings)
    }
  }
}
