import ./numbering
import ./outline_lines

// The outlines have commas between their lines. A gain is shown as +, a loss as -, and a retired
// number as !.
fn impact(approved_lines: Str, revised_lines: Str, cited: Str) -> Text {
  approved = outline.parse(approved_lines.replace(",", "\n"))
  revised = outline_lines.parse(revised_lines.replace(",", "\n"))
  origins = revised.entries.map(entry => entry.label)
  changes = Changes(approved, numbering.revise(approved, revised), origins)
  found = changes.impact_on(references.find("see {cited}", references.empty_outline)[0].reference)
    else return "same"
  marks = found.gained.map(place => "+{place.number}")
    + found.lost.map(place => "-{place.number}")
    + found.outlived.map(end => "!{end}")
  marks.join(" ")
}

test "a range gains what's inserted inside it, and not what's beside it" {
  expect impact("1,2,3,4", "1,+,2,+,3,+,4", "2 through 3") == "+2a"
  expect impact("1,2,3,4", "1,+,2,+,3,+,4", "2") == "same"
}

test "a reference covers its last paragraph's subparagraphs" {
  expect impact("1,2, 2.1,20", "1,2, 2.1,  +, +,20, +", "1 through 2") == "+2.1.1 +2.2"
  expect impact("1,2, 2.1", "1,2", "2") == "-2.1"
}

test "a replacement is a gain and a loss" {
  expect impact("1,2,3", "1,+,3", "1 through 3") == "+2a -2"
}

test "a paragraph that moves is followed" {
  expect impact("1,2,3,4,5", "1,3,4,2,5", "1 through 3") == "-2"
  expect impact("1,2,3,4,5", "1,3,4,2,5", "4 through 5") == "+4a"
  expect impact("1,2,3,4,5", "1,3,4,2,5", "1 through 5") == "same"
}

test "a reference outlives a number that it spells out" {
  expect impact("1,2,3", "1,3", "2") == "-2 !2"
  expect impact("1,2,3", "2", "1 through 3") == "-1 -3 !1 !3"
  expect impact("1,2,3,4,5", "1,3,4,2,5", "2 through 5") == "!2"
  expect impact("1,3,retired 2", "1,3", "2") == "!2"
  expect impact("1,3,retired 2", "1,3", "1 through 3") == "same"
}

test "a number that was never used means nothing in either version" {
  expect impact("1,2", "1,+,2", "7.5") == "same"
}
