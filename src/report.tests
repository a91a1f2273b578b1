import ./numbering
import ./outline_lines

fn report_on(approved_text: Str, revised_text: Str, citing: Str) -> Text {
  approved = outline.parse(approved_text)
  revised = outline_lines.parse(revised_text)
  numbered = numbering.revise(approved, revised)
  changes = Changes(approved, numbered, revised.entries.map(entry => entry.label))
  var report = Report(changes, numbered.spellings, :outline)
  report.check_outline(numbered)
  report.check_citing("plan", citing)
  report.text()
}

test "an unchanged outline has nothing to review" {
  text = "1 See 2.\n2 See sections 1 through 2."
  expect report_on(text, text, "§1")
    == "Paragraphs: no number changed\n\nReferences: 3 checked, 0 to review\n"
}

test "each finding says where the reference is, and what became of each paragraph" {
  approved = "1\n 1.1\n 1.2\n 1.3\n2\n 2.1\n 2.2\nretired 3"
  revised = "1\n 1.2 Per 1.1 through 1.3\n +\n2\n 2.1\n 1.1 Per 2.1 to 2.2\n 2.2"
  expect report_on(approved, revised, "See 2.1.\nSee 3.") == """
    Paragraphs:
      moved 1.1 to 2.1a
      deleted 1.3
      added 1.4

    References: 4 checked, 3 to review
      paragraph 1.2: 1.1 through 1.3
        lost 1.1 (moved to 2.1a)
        lost 1.3 (deleted)
        outlived 1.1 (moved to 2.1a)
        outlived 1.3 (deleted)
      paragraph 2.1a: 2.1 through 2.2
        gained 2.1a (moved from 1.1)
      plan:2: 3
        outlived 3 (retired in an earlier revision)

    """
}

// Many of these are read one way if the document has used the number, and another if it hasn't.
const scraps: List<Text> = [
  "4.2", "4.2a", "4.2A", "4.2b", "4.2AB", "4.2ab", "4.2lb", "4.3A", "4.3lb", "4.4", "(1)", "(3)",
  " ", ", ", "-", " THROUGH ", "PARA ",
]

test "a paragraph's words get the findings that a citing file with them does" (picks: [u8]) {
  words = picks.map(pick => scraps[pick % scraps.size]).join("")
  approved = "4\n 4.2\n 4.2a\n 4.2lb\n 4.3\n 4.4\n5"
  revised = "4\n 4.2\n 4.3\n +\n 4.4\n5"
  in_outline = report_on(approved, "{revised} {words}", "")
  expect in_outline.replace("paragraph 5:", "plan:1:") == report_on(approved, revised, words)
}
