import ./draft
import ./numbering

fn report_on(approved_text: Str, revised_text: Str, citing: Str) -> Text {
  approved = outline.parse(approved_text)
  revised = draft.parse(revised_text)
  numbered = numbering.revise(approved, revised)
  var report = Report(Changes(approved, numbered, revised.entries.map(entry => entry.label)))
  report.check_outline(numbered)
  report.check_document("plan", citing)
  report.text()
}

test "an unchanged outline has nothing to review" {
  text = "1 See 2.\n2 See sections 1 through 2."
  expect report_on(text, text, "§1")
    == "Paragraphs: no number changed\n\nReferences: 3 checked, 0 to review\n"
}

test "each finding says where the reference is, and what became of each paragraph" {
  approved = "1\n 1.1\n 1.2\n 1.3\n2\n 2.1\n 2.2\nretired 3"
  revised = "1\n 1.2 Per 1.1 through 1.3\n +\n2\n 2.1\n 1.1 Per 2.1 to 2.2\n 2.2"
  expect report_on(approved, revised, "See 2.1.\nSee 3.") == """
    Paragraphs:
      moved 1.1 to 2.1a
      deleted 1.3
      added 1.4

    References: 4 checked, 3 to review
      paragraph 1.2: 1.1 through 1.3
        lost 1.1 (moved to 2.1a)
        lost 1.3 (deleted)
        outlived 1.1 (moved to 2.1a)
        outlived 1.3 (deleted)
      paragraph 2.1a: 2.1 through 2.2
        gained 2.1a (moved from 1.1)
      plan:2: 3
        outlived 3 (retired in an earlier revision)

    """
}
