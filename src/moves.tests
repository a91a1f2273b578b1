import ./draft

// The numbers that are kept, of an outline whose lines are separated by commas.
fn kept(lines: Str) -> Text {
  entries = draft.parse(lines.replace(",", "\n")).entries
  var labels = List<Text>()
  for at, is_unmoved in find_unmoved(entries) {
    if is_unmoved {
      labels.push("{entries[at].label else panic("a new paragraph was kept")}")
    }
  }

  labels.join(" ")
}

test "insertions and deletions move nothing" {
  expect kept("") == ""
  expect kept("+,1, +, 1.2, +,  +, 1.10,3,+") == "1 1.2 1.10 3"
}

test "only the paragraph that jumped has moved" {
  expect kept("4,1,2,3") == "1 2 3"
  expect kept("2,3,4,1") == "2 3 4"
}

test "when two trade places, the one with more subparagraphs stays, or else the first" {
  expect kept("2,3,1, 1.1, 1.2") == "1 1.1 1.2"
  expect kept("2,1") == "2"
}

test "a paragraph with another parent has moved, and so have its subparagraphs" {
  expect kept("1,2, 1.1,  1.1.1, 2.1") == "1 2 2.1"
  expect kept("1,1.1, 1.1.1") == "1"
  expect kept("1, 2") == "1"
  expect kept("+, 1.1") == ""
}
