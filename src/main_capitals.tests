// These tests run the real main on numbers that have capitals.
import server/scenarios { CommandResult, run_command, write_file }
import ./command { refused, revise, save }
import ./main { with_tool }

// These files have commas between their lines. Returns what's saved, or else why it's refused.
fn in_brief(approved: Str, revised: Str, options: Str = "") -> Text {
  match save(approved.replace(",", "\n"), revised.replace(",", "\n"), options) {
    :saved(text) => text.replace("\n\n", "\n").trim_end().replace("\n", ",").replace("  ", " ")
    :refused(message) => message
  }
}

test "a kept or retired number is spelled as it was approved" with scenarios {
  with_tool(() => {
    write_file(
      "approved.txt",
      """
        4 Structure
          4.1 Materials
          4.2 Limit loads
          4.2A Fatigue loads
          4.3 Ultimate loads
          4.4 Margins

        retired 4.3A

        """,
    )
    write_file(
      "revised.txt",
      """
        4 Structure
          4.1 Materials
          + Finishes
          4.2 Limit loads
          4.2a Fatigue loads
          4.3 Ultimate loads
          4.4 Margins

        retired 4.3a

        """,
    )
    write_file("order.txt", "Inspect per 4.3a.\n")
    expect run_command("approved.txt revised.txt order.txt") == CommandResult {
      exit_code: 1,
      stdout: """
        4 Structure
          4.1 Materials
          4.1a Finishes
          4.2 Limit loads
          4.2A Fatigue loads
          4.3 Ultimate loads
          4.4 Margins

        retired 4.3A

        Paragraphs:
          added 4.1a

        References: 1 checked, 1 to review
          order.txt:1: 4.3A
            outlived 4.3A (retired in an earlier revision)

        """,
    }
  })
}

test "a document's heading may have a capital" with scenarios {
  with_tool(() => {
    write_file(
      "approved.txt",
      """
        3.0 REQUIREMENTS
        3.1 Flow
        3.1A Shock
        The pump shall survive a drop.
        3.2 Noise

        """,
    )
    write_file("revised.txt", "3.0 REQUIREMENTS\n3.1 Flow\n3.2 Noise\n")
    write_file("order.txt", "Drop it per 3.1A.\n")
    expect run_command("approved.txt revised.txt order.txt --document") == CommandResult {
      exit_code: 1,
      stdout: """
        3.0 REQUIREMENTS
        3.1 Flow
        3.2 Noise

        retired 3.1A

        Paragraphs:
          deleted 3.1A

        References: 1 checked, 1 to review
          order.txt:1: 3.1A
            lost 3.1A (deleted)
            outlived 3.1A (deleted)

        """,
    }
  })
}

test "a wrapped line that starts 28V needs indenting" with scenarios {
  with_tool(() => {
    write_file("approved.txt", "3.0 REQUIREMENTS\n3.1 Power\n")
    write_file(
      "revised.txt",
      """
        3.0 REQUIREMENTS
        3.1 Power
        The pump shall run from the
        28V bus.

        """,
    )
    expect run_command("approved.txt revised.txt --document") == refused(
      "revised.txt:4: 28V isn't in the approved outline; write + for a new paragraph; indent the line if it's text"
    )
  })
}

test "a kept section has the approved letters, and the revision's zero" with scenarios {
  with_tool(() => {
    expect in_brief("3A,3b.0,3b.1A.,retired 2A.0.", "3a.0,+3B,3B.1a.", "--document")
      == "3A.0,3b,3b.1A.,retired 2A"
  })
}

test "a new number starts with its parent's, spelled the same way" with scenarios {
  with_tool(() => {
    expect in_brief("4A, 4A.1,5, 5.1B", "4a, +,  +, 4a.1, 5.1b,5")
      == "4A, 4A.0a,  4A.0a.1, 4A.1, 4A.2,5,retired 5.1B"
    expect in_brief("4A, 4a.1", "4a, +, 4A.1,  +") == "4A, 4A.0a, 4a.1,  4a.1.1"
  })
}

test "a number is the same in either case" with scenarios {
  with_tool(() => {
    expect in_brief("4A,retired 4a", "4A") == "approved.txt:1: 4A is also listed as retired"
    expect in_brief("4B,4a", "4a") == "approved.txt:2: 4a should come before 4B"
    expect in_brief("4,retired 4a", "4A")
      == "revised.txt:1: 4A is retired; write + for a new paragraph"
    expect in_brief("retired 4a,retired 4A,retired 4B.,retired 4b", "") == "retired 4a,retired 4B"
  })
}

test "kept numbers have to sort as they're spelled" with scenarios {
  with_tool(() => {
    expect in_brief("4a,4B", "4a,4b") == "revised.txt:2: strverscmp doesn't sort 4a before 4B"
    expect in_brief("4A, 4a.1", "4A, 4a.1, +")
      == "revised.txt:3: strverscmp doesn't sort 4a.1 before 4A.2"
    expect in_brief("4a,4B", "4b") == "4B,retired 4a"
  })
}

test "every line of the report spells a used number as the saved file does" with scenarios {
  with_tool(() => {
    write_file("a", "1A\n 1A.1B\n2C\n3D Loads\n4E\n")
    write_file("b", "1a\n2c\n 1a.1b\n4e Loads\n + Per 1a.1b\n")
    write_file("plan", "see 2c through 2f\n")
    expect run_command("a b plan --out c").stdout == """
      Paragraphs:
        moved 1A.1B to 2C.1
        deleted 3D
        added 4E.1

      Was the revision renumbered by mistake?
        4E has the words of the approved 3D

      References: 2 checked, 2 to review
        paragraph 4E.1: 1A.1B
          lost 1A.1B (moved to 2C.1)
          outlived 1A.1B (moved to 2C.1)
        plan:1: 2C through 2f
          gained 2C.1 (moved from 1A.1B)

      """
  })
}

test "insertions get capitals, which the next revision reads" with scenarios {
  with_tool(() => {
    write_file(
      "approved.txt",
      """
        4 Structure
          4.1 Materials
          4.2 Limit loads
          4.3 Ultimate loads

        """,
    )
    write_file(
      "revised.txt",
      """
        4 Structure
          + General
          4.1 Materials
          4.2 Limit loads
          + Fatigue loads
          + Gust loads
            + Vertical gusts
          4.3 Ultimate loads
          + Margins

        """,
    )
    write_file("order.txt", "Test per 4.2 through 4.3.\n")
    expect run_command("approved.txt revised.txt order.txt --capitals --out rev-b.txt")
      == CommandResult {
        exit_code: 1,
        stdout: """
          Paragraphs:
            added 4.0A
            added 4.2A
            added 4.2B
            added 4.2B.1
            added 4.4

          References: 1 checked, 1 to review
            order.txt:1: 4.2 through 4.3
              gained 4.2A (added)
              gained 4.2B (added)
              gained 4.2B.1 (added)

          """,
      }

    write_file(
      "draft-c.txt",
      """
        4 Structure
          4.1 Materials
          4.2 Limit loads
          4.2A Fatigue loads
          + Sonic loads
          4.2B Gust loads
            4.2B.1 Vertical gusts
          4.3 Ultimate loads
          4.4 Margins for 4.2a through 4.2b

        """,
    )
    write_file("plan.txt", "Read 4.0a first.\nThen meet 4.2B.1.\n")
    expect run_command("rev-b.txt draft-c.txt plan.txt --capitals") == CommandResult {
      exit_code: 1,
      stdout: """
        4 Structure
          4.1 Materials
          4.2 Limit loads
          4.2A Fatigue loads
          4.2AA Sonic loads
          4.2B Gust loads
            4.2B.1 Vertical gusts
          4.3 Ultimate loads
          4.4 Margins for 4.2a through 4.2b

        retired 4.0A

        Paragraphs:
          deleted 4.0A
          added 4.2AA

        References: 3 checked, 2 to review
          paragraph 4.4: 4.2A through 4.2B
            gained 4.2AA (added)
          plan.txt:1: 4.0A
            lost 4.0A (deleted)
            outlived 4.0A (deleted)

        """,
    }
  })
}

test "a document may have both styles" with scenarios {
  with_tool(() => {
    write_file(
      "approved.txt",
      """
        4 Structure
          4.1 Materials
          4.1a Finishes
            4.1a.1 Primer
            4.1a.2 Topcoat
          4.2 Limit loads
          4.3 Ultimate loads
        5 Verification
          5.1 Gust loads

        retired 4.1b

        """,
    )
    write_file(
      "revised.txt",
      """
        4 Structure
          4.1 Materials
          4.1A Finishes
            4.1a.1 Primer
            + Sealant
            4.1A.2 Topcoat
          4.2 Limit loads
          5.1 Gust loads
          4.3 Ultimate loads
        5 Verification

        """,
    )
    expect run_command("approved.txt revised.txt --capitals") == CommandResult {
      stdout: """
        4 Structure
          4.1 Materials
          4.1a Finishes
            4.1a.1 Primer
            4.1a.1A Sealant
            4.1a.2 Topcoat
          4.2 Limit loads
          4.2A Gust loads
          4.3 Ultimate loads
        5 Verification

        retired 4.1b
        retired 5.1

        Paragraphs:
          moved 5.1 to 4.2A
          added 4.1a.1A

        References: 0 checked, 0 to review

        """,
    }
  })
}

test "a whole document gets capitals, but not in an appendix's name" with scenarios {
  with_tool(() => {
    write_file(
      "approved.txt",
      """
        PUMP SPECIFICATION

        3.0 REQUIREMENTS
        3.1 Flow
        4.0 VERIFICATION
        Run the cases of A.1 through A.2.
        APPENDIX A Cases
        A.1 Cold
        A.2 Hot
        APPENDIX B Forms

        """,
    )
    write_file(
      "revised.txt",
      """
        PUMP SPECIFICATION

        3.0 REQUIREMENTS
        3.1 Flow
        + SAFETY
        ++ Guards
        4.0 VERIFICATION
        Run the cases of A.1 through A.2.
        APPENDIX A Cases
        A.1 Cold
        ++ Ambient
        A.2 Hot
        APPENDIX + Fixtures
        APPENDIX B Forms

        """,
    )
    expect run_command("approved.txt revised.txt --document --capitals") == CommandResult {
      exit_code: 1,
      stdout: """
        PUMP SPECIFICATION

        3.0 REQUIREMENTS
        3.1 Flow
        3A.0 SAFETY
        3A.1 Guards
        4.0 VERIFICATION
        Run the cases of A.1 through A.2.
        APPENDIX A Cases
        A.1 Cold
        A.1A Ambient
        A.2 Hot
        APPENDIX Aa Fixtures
        APPENDIX B Forms

        Paragraphs:
          added 3A
          added 3A.1
          added A.1A
          added Aa

        References: 1 checked, 1 to review
          revised.txt:8: A.1 through A.2
            gained A.1A (added)

        """,
    }
  })
}

test "4.2A and 4.2a can't be on two paragraphs" with scenarios {
  with_tool(() => {
    write_file("approved.txt", "4 Structure\n  4.2 Limit loads\n  4.2A Fatigue loads\n")
    write_file(
      "revised.txt",
      """
        4 Structure
          4.2 Limit loads
          4.2A Fatigue loads
          4.2a Gust loads

        """,
    )
    expect run_command("approved.txt revised.txt --capitals")
      == refused("revised.txt:4: 4.2a is on two paragraphs")
  })
}

test "a number that a whole document repeats is refused in small letters" with scenarios {
  with_tool(() => {
    expect in_brief("3,3.1A", "3,3.1A,3.1A", "--document")
      == "revised.txt:3: 3.1a is on two paragraphs; indent line 2 or line 3 if it's text"
  })
}

test "capitals go on past Z" with scenarios {
  with_tool(() => {
    expect in_brief("2Y,3", "2Y,+,+,+,3", "--capitals") == "2Y,2Z,2ZA,2ZB,3"
  })
}

test "a capital after a small letter is added to it, so that it sorts after it" with scenarios {
  with_tool(() => {
    expect in_brief("2a, 2a.1,3", "2a, 2a.1,+, +,+,3", "--capitals") == "2a, 2a.1,2aA, 2aA.1,2aB,3"
    expect in_brief("2a,2b", "2a,+,2b", "--capitals") == "2a,2aA,2b"
    expect in_brief("2,2a", "2,+,+,2a", "--capitals") == "2,2_A,2_B,2a"
    expect in_brief("2a,3,retired 2b", "2a,+,3", "--capitals") == "2a,2bA,3,retired 2b"
    expect in_brief("2A, 2a.1,3", "2A, 2a.1,+,3", "--capitals") == "2A, 2a.1,2aA,3"
  })
}

test "a small letter is added to a capital only to sort before another" with scenarios {
  with_tool(() => {
    expect in_brief("2A,20A", "2A,+,20A") == "2A,2b,20A"
    expect in_brief("2A,2B", "2A,+,+,2B") == "2A,2Aa,2Ab,2B"
    expect in_brief("2A,2C", "2A,+,2C") == "2A,2Aa,2C"
    expect in_brief("2,2B,retired 2a", "2,+,2B") == "2,2Aa,2B,retired 2a"
  })
}

test "a retired number is passed over, whatever its case" with scenarios {
  with_tool(() => {
    expect in_brief("2,2a,3", "2,+,3", "--capitals") == "2,2B,3,retired 2a"
    expect in_brief("2,2A,3", "2,+,3") == "2,2b,3,retired 2A"
  })
}

test "an insertion is refused where strverscmp leaves no room" with scenarios {
  with_tool(() => {
    (option, a) = each(("", "a"), ("--capitals", "A"))
    (approved, revised, line, start) = each(
      ("2,2A", "2,+,+,2a", 2, "2"),
      ("2A,2AA", "2A, +,+, +,2AA", 3, "2A"),
      ("4, 4.0A", "4, +, 4.0A", 2, "4.0"),
      ("1,2,2A", "1,+,2A", 2, "2"),
      ("1, 1.1,2,2A", "1,2,1.1,2A", 3, "2"),
    )
    expect in_brief(approved, revised, option)
      == "revised.txt:{line}: there's no room before {start}A, since strverscmp sorts {start}_{a} after it"
  })
}

test "nothing can be inserted between 4.2 and 4.2A" with scenarios {
  with_tool(() => {
    approved = "4 Structure\n  4.2 Limit loads\n  4.2A Fatigue\n"
    expect revise(approved, approved.replace("  4.2A", "  + Taxi\n  4.2A"), "--capitals")
      == refused(
        "revised.txt:3: there's no room before 4.2A, since strverscmp sorts 4.2_A after it"
      )
  })
}

test "only a capital can go before a B whose A was never used" with scenarios {
  with_tool(() => {
    expect in_brief("2,2B", "2,+,2B", "--capitals") == "2,2A,2B"
    expect in_brief("2,2B", "2,+,2B")
      == "revised.txt:2: there's no room before 2B, since strverscmp sorts 2a after it"
  })
}
