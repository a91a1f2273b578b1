// These tests run the real main on whole documents.
import server/scenarios { CommandResult, read_file, run_command, write_file }
import ./command { no_paragraphs, refused, revise, save }
import ./main { with_tool }

const flap = """
  Flap Actuator Requirements
     Suppliers should start at 3.4.

  3.0 REQUIREMENTS
  3.1 Materials
  Parts shall not be taken from
  retired aircraft.

  3.2  Limit loads
  The actuator shall withstand:
    a. Gust.
    b. Landing.

  3.3 Ultimate loads
  3.4 Finish
  Anodize all faces.

  4.0 VERIFICATION
  4.1 Static test
  Verify the loads of 3.2 through
   3.3 by test.

  """

test "a whole document is revised, saved and revised again" with scenarios {
  with_tool(() => {
    second = flap
      .replace("3.3 Ultimate", "++ Fatigue loads\nUse the gust case of 3.2(a).\n\n3.3 Ultimate")
      .replace("3.4 Finish\nAnodize all faces.\n", "")
    write_file("order.txt", "Meet section 3.0.\nTest per 4.0.\n")
    expect revise(flap, second, "order.txt --out next.txt --document") == CommandResult {
      exit_code: 1,
      stdout: """
        Paragraphs:
          deleted 3.4
          added 3.2a

        References: 5 checked, 3 to review
          revised.txt:2: 3.4
            lost 3.4 (deleted)
            outlived 3.4 (deleted)
          revised.txt:21: 3.2 through 3.3
            gained 3.2a (added)
          order.txt:1: 3
            gained 3.2a (added)
            lost 3.4 (deleted)

        """,
    }

    expect read_file("next.txt") == "{second.replace("++", "3.2a")}\nretired 3.4\n"

    third = second
      .replace("++", "3.2a")
      .replace("at 3.4", "at 3.1")
      .replace("3.1 Materials", "++ General\n3.1 Materials")
      .replace("\n4.0", "++ Marking\n\n+ SAFETY\n++ Jamming\nNo single fault shall jam it.\n\n4.0")
    write_file("revised.txt", "{third}\n\n")
    expect run_command("next.txt revised.txt --document") == CommandResult {
      stdout: """
        Flap Actuator Requirements
           Suppliers should start at 3.1.

        3.0 REQUIREMENTS
        3.0a General
        3.1 Materials
        Parts shall not be taken from
        retired aircraft.

        3.2  Limit loads
        The actuator shall withstand:
          a. Gust.
          b. Landing.

        3.2a Fatigue loads
        Use the gust case of 3.2(a).

        3.3 Ultimate loads
        3.5 Marking

        3a.0 SAFETY
        3a.1 Jamming
        No single fault shall jam it.

        4.0 VERIFICATION
        4.1 Static test
        Verify the loads of 3.2 through
         3.3 by test.

        retired 3.4

        Paragraphs:
          added 3.0a
          added 3.5
          added 3a
          added 3a.1

        References: 3 checked, 0 to review

        """,
    }
  })
}

test "plus signs move a paragraph to their level, and the rest of its line stays" with scenarios {
  with_tool(() => {
    approved = """
      3. REQUIREMENTS
      3.1. Materials
      3.2.\tLoads
      3.2.1. Gust
      3.2.2. Landing
      Use the sink rate \u{20}
          of the airframe.
      \u{c}3.3. Finish
      4. VERIFICATION
      4.1. Test per 3.2 with fluid flowing through
      4.2. Inspect per 3.1.
      """
    moved = approved
      .replace("\u{c}3.3. Finish\n", "")
      .replace("Materials\n", "Materials\n\u{c}+++3.3. Finish\n")
      .replace("3.2.2", "++3.2.2")
    expect revise(approved, "{moved}\n+. NOTES", "--document") == CommandResult {
      exit_code: 1,
      stdout: """
        3. REQUIREMENTS
        3.1. Materials
        \u{c}3.1.1. Finish
        3.2.\tLoads
        3.2.1. Gust
        3.4. Landing
        Use the sink rate \u{20}
            of the airframe.
        4. VERIFICATION
        4.1. Test per 3.2 with fluid flowing through
        4.2. Inspect per 3.1.
        5. NOTES

        retired 3.2.2
        retired 3.3

        Paragraphs:
          moved 3.2.2 to 3.4
          moved 3.3 to 3.1.1
          added 5

        References: 2 checked, 2 to review
          revised.txt:10: 3.2
            lost 3.2.2 (moved to 3.4)
          revised.txt:11: 3.1
            gained 3.1.1 (moved from 3.3)

        """,
    }
  })
}

test "a document that looks renumbered needs review, however it's wrapped" with scenarios {
  with_tool(() => {
    top = "3.0 REQUIREMENTS\n3.1 Parts shall be made\nof steel.\n"
    revised = "{top}3.2 Parts shall be marked.\n++ Parts shall be\n   painted white.\n"
    expect revise("{top}3.2 Parts shall be painted\nwhite.\n", revised, "--document")
      == CommandResult {
        exit_code: 1,
        stdout: """
          {revised.replace("++", "3.3")}
          Paragraphs:
            added 3.3

          Was the revision renumbered by mistake?
            3.3 has the words of the approved 3.2

          References: 0 checked, 0 to review

          """,
      }
  })
}

test "a reference has its own line of the revised file, and a range may wrap" with scenarios {
  with_tool(() => {
    revised = "retired 2\rSee\r\n1 Per 1.1 to\u{85}retired 2\n 1.2, and\n\n§2\n1.1\n++\n1.2 to 1.1"
    expect revise("1\n1.1\n1.2\nretired 2", revised, "--out next.txt --document") == CommandResult {
      exit_code: 1,
      stdout: """
        Paragraphs:
          added 1.1a

        References: 3 checked, 2 to review
          revised.txt:3: 1.1 through 1.2
            gained 1.1a (added)
          revised.txt:7: 2
            outlived 2 (retired in an earlier revision)

        """,
    }
  })
}

test "a retired line moves to the end, and its number is passed over" with scenarios {
  with_tool(() => {
    earlier = "PUMP\r\n3.0 POWER\r\nretired 3.2.\r\n3.1 Bus\r\n"
    later = "PUMP\r\n3.0 POWER\r\nretired 3.2.\r\n3.1 Bus\r\n++ Fuse\r\nIt replaces 3.2."
    saved = "PUMP\r\n3.0 POWER\r\n3.1 Bus\r\n3.3 Fuse\r\nIt replaces 3.2.\r\n\r\nretired 3.2\r\n"
    expect revise(earlier, later, "--document") == CommandResult {
      exit_code: 1,
      stdout: """
        {saved}
        Paragraphs:
          added 3.3

        References: 1 checked, 1 to review
          revised.txt:6: 3.2
            outlived 3.2 (retired in an earlier revision)

        """,
    }
  })
}

const loads = "3.0 REQUIREMENTS\n3.1 Limit loads\n3.2 Ultimate loads\n"

fn expect_refusal(approved: Str, revised: Str, message: Str) {
  with_tool(() => {
    expect revise(approved, revised, "--document") == refused(message)
    expect save(approved, revised, "--document") == :refused(message)
  })
}

const indent_it = "indent the line if it's text"

test "a revised line that's refused as a paragraph may be text to indent" with scenarios {
  (wrapped, message) = each(
    (
      "Multiply the limit loads by\n1.5 unless otherwise specified.\n",
      "5: 1.5 isn't in the approved outline; write + for a new paragraph; {indent_it}",
    ),
    ("2 times", "4: 2 is retired; write + for a new paragraph; {indent_it}"),
    ("3 times", "4: 3 is on two paragraphs; indent line 1 or line 4 if it's text"),
    ("5 V\n+++ a", "5: this paragraph skips a level; indent line 4 or line 5 if it's text"),
  )
  expect_refusal("{loads}retired 2", "{loads}{wrapped}", "revised.txt:{message}")
}

test "an approved line that's refused as a paragraph may be text to indent" with scenarios {
  (wrapped, message) = each(
    ("+ or -", "4: an approved paragraph can't have plus signs; {indent_it}"),
    ("++5", "4: an approved paragraph can't have plus signs; {indent_it}"),
    ("5 V\nretired 5", "4: 5 is also listed as retired; {indent_it}"),
    ("2 V", "4: 2 should come before 3.2; indent line 3 or line 4 if it's text"),
    ("5 V\n3.3 a", "5: 3.3 should be nested under 3; indent line 4 or line 5 if it's text"),
  )
  expect_refusal("{loads}{wrapped}", loads, "approved.txt:{message}")
}

test "no refusal says to indent a line if that wouldn't help" with scenarios {
  (line, message) = each(
    (
      "  ++ Fatigue loads",
      "a new paragraph can't be indented; wrap the line elsewhere if it's text",
    ),
    ("retired 5 jets", one_number),
    ("a\u{b}++ b", "++ follows a soft line break or a page break; use a line end or a space"),
    (
      "retired 5",
      "5 isn't retired in the approved outline; to retire a number, delete its paragraph",
    ),
  )
  expect_refusal(loads, loads.replace("3.2", "{line}\n3.2"), "revised.txt:3: {message}")
}

test "a revision that's only a title page is refused" with scenarios {
  expect_refusal(loads, "Flap Actuator\n 3.0 REQUIREMENTS\n", "revised.txt: {no_paragraphs}")
}

test "appendices are numbered and cited, in the document and in a citing file" with scenarios {
  with_tool(() => {
    approved = """
      1.0 SCOPE
      1.1 Use the cases of A.1 through A.2.
      1.2 Rig drawings

      APPENDIX A
      LOAD CASES
      A.1 Gust
      A.2 Landing

      Appendix B Rigs
      B.1 Static rig

      APPENDIX C Forms
      C.1 Test log

      """
    revised = approved
      .replace("1.2 Rig drawings", "+ NOTES")
      .replace("A.2 Landing", "++ Taxi\nA.2 Landing")
      .replace("Appendix B", "APPENDIX + Spectra\n++ Flight spectrum\n\nAppendix B")
      .replace("\nAPPENDIX C Forms\nC.1 Test log", "1.2 Rig drawings\n\nAppendix + Terms")
    order = """
      Log it per Appendix C.
      Meet appendices A through B.
      Build per B.1 and Table C.1.
      Draw per Para.1.2.

      """
    write_file("order.txt", order)
    expect revise(approved, revised, "order.txt --document") == CommandResult {
      exit_code: 1,
      stdout: """
        1.0 SCOPE
        1.1 Use the cases of A.1 through A.2.
        2.0 NOTES

        APPENDIX A
        LOAD CASES
        A.1 Gust
        A.1a Taxi
        A.2 Landing

        APPENDIX Aa Spectra
        Aa.1 Flight spectrum

        Appendix B Rigs
        B.1 Static rig
        B.2 Rig drawings

        Appendix D Terms

        retired 1.2
        retired C
        retired C.1

        Paragraphs:
          moved 1.2 to B.2
          deleted C
          deleted C.1
          added 2
          added A.1a
          added Aa
          added Aa.1
          added D

        References: 5 checked, 4 to review
          revised.txt:2: A.1 through A.2
            gained A.1a (added)
          order.txt:1: C
            lost C (deleted)
            lost C.1 (deleted)
            outlived C (deleted)
          order.txt:2: A through B
            gained A.1a (added)
            gained Aa (added)
            gained Aa.1 (added)
            gained B.2 (moved from 1.2)
          order.txt:4: 1.2
            lost 1.2 (moved to B.2)
            outlived 1.2 (moved to B.2)

        """,
    }
  })
}

test "an approved line can't start a paragraph with plus signs" with scenarios {
  line = each("+28 VDC and -28 VDC.", "++3.2 Loads", "Appendix +A", "\u{c}+4.0. Tests")
  text = "3.0 POWER\n3.1 The bus shall supply\n{line}\n"
  expect_refusal(
    text,
    text,
    "approved.txt:3: an approved paragraph can't have plus signs; {indent_it}",
  )
}

const unindent_it = "unindent the line if it's a heading, or wrap it elsewhere"

test "an indented outline is no whole document" with scenarios {
  revised = "4 Structure\n  4.1 Materials\n"
  expect_refusal(
    "{revised}  4.2 Limit loads\n",
    revised,
    "approved.txt:2: 4.1 is indented; {unindent_it}",
  )
}

test "an indented line is checked against the number that its paragraph would get" with scenarios {
  approved = "3.0 REQUIREMENTS\n3.1 Flow\n3.2 Noise\n"
  expect_refusal(
    approved,
    approved.replace("3.2", "++ Shock\n 3.1a.1 Drop\n3.2"),
    "revised.txt:4: 3.1a.1 is indented; {unindent_it}",
  )
}

test "plus signs need a space before a title" with scenarios {
  approved = "3.0 REQUIREMENTS\n3.1 Flow\n"
  expect_refusal(
    approved,
    "{approved}++Shock\n",
    "revised.txt:3: ++Shock needs a space after its plus signs; {indent_it}",
  )
}

test "a heading's number can't end with a colon" with scenarios {
  revised = "3.0 REQUIREMENTS\n3.1 Flow\n"
  expect_refusal(
    "{revised}3.2: Vibration\n",
    revised,
    "approved.txt:3: 3.2 can't have a colon after it; {indent_it}",
  )
}

test "a document needs a paragraph, even if the approved one has none" with scenarios {
  expect_refusal(
    each("", "## 4.1\n## 4.2\n"),
    each("", "## 4.1\n"),
    "revised.txt: it has no paragraphs",
  )
}

test "a mistake in the approved document is named before any in the revision" with scenarios {
  revised = each("", "4\n++Shock", "4\n  ++ Shock", "5", "4\u{0}")
  expect_refusal("4\n\n  4.1", revised, "approved.txt:3: 4.1 is indented; {unindent_it}")
}

const one_number = "a retired line is only the word retired and a number; write one number on each line, or wrap the line elsewhere if it's text"

test "a list of retired numbers is refused" with scenarios {
  kept = "3.0 REQUIREMENTS\n3.1 Flow\n"
  expect_refusal("{kept}\nretired 3.2, 3.3\n", "{kept}++ Noise\n", "approved.txt:4: {one_number}")
}

test "a new appendix can't turn a line of text into a heading" with scenarios {
  approved = each(
    "3.0 R\nAppendix A\nAppendix B\nAppendix Bay drawings are attached.\nAppendix C\n",
    "3.0 REQUIREMENTS\nAppendix A Cases\nAppendix B Rigs\nAppendix Bay drawings are attached.\nAppendix C Forms\n",
  )
  expect_refusal(
    approved,
    approved.replace("Appendix C", "Appendix +{each("", " Spares")}\nAppendix C"),
    "revised.txt:4: with the new appendices, a word here would be an appendix's name; wrap the line elsewhere",
  )
}
