// Runs the real main on a simulated machine, for the files that it reads and writes, its refusals
// of outlines, and its exit codes. The main_*.tests files each run it for one other subject.
import server/scenarios {
  CommandResult, check_all_or_nothing, read_file, run_command, start_command, write_file,
}
import ./command { no_paragraphs, refused, revise, structure }
import ./strverscmp { Glibc }

const approved = """
  4 Structure
    4.1 Materials
    4.2 Loads
    4.3 Finish

  """

const revised = """
  4 Structure
    4.2 Limit loads
    + Fatigue
    4.3 Finish

  """

const numbered = """
  4 Structure
    4.2 Limit loads
    4.2a Fatigue
    4.3 Finish

  retired 4.1

  """

const changes = """
  Paragraphs:
    deleted 4.1
    added 4.2a

  """

pub fn with_tool(scene: fn()) {
  scenarios.run(main, autostart: false, files: [("a", approved), ("b", revised)], scene)
}

test "the numbered outline is printed" with scenarios {
  with_tool(() => {
    expect run_command("a b")
      == CommandResult { stdout: "{numbered}\n{changes}\nReferences: 0 checked, 0 to review\n" }
  })
}

test "each gap gets a number that sorts there and was never used" with scenarios {
  with_tool(() => {
    earlier = """
      4 Structure
        4.2 Limit loads
        4.2a Fatigue
        4.2b Gusts
        4.4 Finish

      retired 4.3
      retired 4.5

      """
    later = """
      4 Structure
        4.2 Limit loads
        + Taxi
        4.2a Fatigue
        + Sonic
        4.2b Gusts
        + Crash
        4.4 Finish
        + Marking

      """
    expect revise(earlier, later) == CommandResult {
      stdout: """
        4 Structure
          4.2 Limit loads
          4.2_a Taxi
          4.2a Fatigue
          4.2aa Sonic
          4.2b Gusts
          4.3a Crash
          4.4 Finish
          4.6 Marking

        retired 4.3
        retired 4.5

        Paragraphs:
          added 4.2_a
          added 4.2aa
          added 4.3a
          added 4.6

        References: 0 checked, 0 to review

        """,
    }
  })
}

test "of two siblings that trade places, the one with more subparagraphs stays, or else the first"
    with scenarios {
  with_tool(() => {
    earlier = """
      4 Structure
        4.1 Loads
          4.1.1 Gust
        4.2 Finish
      5 Verification
        5.1 Test
        5.2 Analysis

      """
    later = """
      4 Structure
        4.2 Finish
        4.1 Loads
          4.1.1 Gust
      5 Verification
        5.2 Analysis
        5.1 Test

      """
    order: List<Text> = ["Meet sections 4 through 5.", "Paint per 4.2."]
    expect revise(earlier, later, order: order) == CommandResult {
      exit_code: 1,
      stdout: """
        4 Structure
          4.0a Finish
          4.1 Loads
            4.1.1 Gust
        5 Verification
          5.2 Analysis
          5.3 Test

        retired 4.2
        retired 5.1

        Paragraphs:
          moved 4.2 to 4.0a
          moved 5.1 to 5.3

        References: 2 checked, 1 to review
          order.txt:2: 4.2
            lost 4.2 (moved to 4.0a)
            outlived 4.2 (moved to 4.0a)

        """,
    }
  })
}

test "a reference that needs review is reported, and the exit code is 1" with scenarios {
  with_tool(() => {
    write_file("plan", "Test per 4.2.\n")
    write_file("spec", "Meet\n4.2 through 4.3.\n")
    findings =
      "References: 2 checked, 1 to review\n  spec:2: 4.2 through 4.3\n    gained 4.2a (added)\n"
    expect run_command("a b plan spec")
      == CommandResult { exit_code: 1, stdout: "{numbered}\n{changes}\n{findings}" }
    expect run_command("a b plan missing") == refused("missing: no such file or folder")
  })
}

test "every citing file is checked, in the order given" with scenarios {
  with_tool(() => {
    names = List.filled_by(12, at => "plan{12 - at}")
    for name in names { write_file(name, "Meet 4.2 through 4.3.\n") }
    findings = names.map(name => "  {name}:1: 4.2 through 4.3\n    gained 4.2a (added)\n").join("")
    expect run_command("a b {names.join(" ")} --out c") == CommandResult {
      exit_code: 1,
      stdout: "{changes}\nReferences: 12 checked, 12 to review\n{findings}",
    }
  })
}

test "a mistake is reported with its file and line" with scenarios {
  with_tool(() => {
    write_file("typo", "4 Structure\n  4.22 Loads\n")
    write_file("latin1", [0x31, 0x20, 0xe9])
    expect run_command("b a") == refused("b:3: an approved paragraph needs a number")
    expect run_command("a typo")
      == refused("typo:2: 4.22 isn't in the approved outline; write + for a new paragraph")
    write_file("twice", "4 Structure\n4 Loads\n")
    expect run_command("a twice") == refused("twice:2: 4 is on two paragraphs")
    expect run_command("a missing") == refused("missing: no such file or folder")
    expect run_command("a latin1") == refused("latin1: it isn't UTF-8 text")
    expect run_command("a").exit_code == 2
  })
}

test "nothing is printed if glibc disagrees with the order" with scenarios {
  Glibc.strverscmp.answer_next(1)
  with_tool(() => {
    expect run_command("a b") == refused("b:2: strverscmp doesn't sort 4 before 4.2")
  })
}

test "output that's lost is a failure" with scenarios {
  with_tool(() => {
    process = start_command("a b")
    process.close_output()
    expect process.wait_for_exit(1m) == 2
  })
}

test "the saved outline can be the next revision's approved one" with scenarios {
  with_tool(() => {
    expect run_command("a b --out c")
      == CommandResult { stdout: "{changes}\nReferences: 0 checked, 0 to review\n" }
    expect read_file("c") == numbered

    write_file("d", numbered.replace("  4.2 ", "  + Alloys\n  4.2 "))
    expect run_command("c d --out e").exit_code == 0
    expect read_file("e") == numbered.replace("  4.2 ", "  4.1a Alloys\n  4.2 ")
  })
}

test "an input is never overwritten" with scenarios {
  with_tool(() => {
    write_file("plan", "4.2")
    input = each("a", "b", "plan")
    before = read_file(input)
    expect run_command("a b plan --out ./{input}") == refused("--out would overwrite {input}")
    expect read_file(input) == before
  })
}

test "--out can't replace the approved outline with its next version" with scenarios {
  with_tool(() => {
    expect revise("4 Structure\n", "4 Structure\n  + Loads\n", "--out approved.txt")
      == refused("--out would overwrite approved.txt")
    expect read_file("approved.txt") == "4 Structure\n"
  })
}

test "a run that's refused saves nothing" with scenarios {
  with_tool(() => {
    expect run_command("a b missing --out c").exit_code == 2
    expect read_file("c") is none
  })
}

test "whatever fails, the saved outline is the old one or the new one" with scenarios {
  with_tool(() => {
    write_file("c", "an earlier attempt")
    check_all_or_nothing("a b --out c")
  })
}

test "a revision that looks renumbered needs review" with scenarios {
  with_tool(() => {
    write_file("shifted", "4 Structure\n  4.1 Materials\n  4.2 Finish\n")
    expect run_command("a shifted --out c") == CommandResult {
      exit_code: 1,
      stdout: """
        Paragraphs:
          deleted 4.3

        Was the revision renumbered by mistake?
          4.2 has the words of the approved 4.3

        References: 0 checked, 0 to review

        """,
    }
  })
}

test "files whose lines end with a carriage return alone are read by their lines" with scenarios {
  with_tool(() => {
    write_file("a", approved.replace("\n", "\r"))
    write_file("b", revised.replace("\n", "\r"))
    write_file("spec", "Meet\r4.2 through 4.3.\r")
    findings =
      "References: 1 checked, 1 to review\n  spec:2: 4.2 through 4.3\n    gained 4.2a (added)\n"
    expect run_command("a b spec")
      == CommandResult { exit_code: 1, stdout: "{numbered}\n{changes}\n{findings}" }
  })
}

test "a citing file in UTF-16 is refused, and not passed as having no references" with scenarios {
  with_tool(() => {
    write_file("plan", "4\u{0}.\u{0}1\u{0}")
    expect run_command("a b plan") == refused("plan: it isn't UTF-8 text")
  })
}

test "any input in a wider encoding is refused as that" with scenarios {
  with_tool(() => {
    write_file("plan", "See 4.1.")
    input = each("a", "b", "plan")
    (zeros_before, zeros_after) = each((0, 1), (1, 0), (0, 3), (3, 0))
    text = read_file(input) else panic("every input was written")
    wide = text.bytes.flat_map(
      byte => List.filled(zeros_before, u8(0)) + [byte] + List.filled(zeros_after, u8(0))
    )
    write_file(input, wide)
    expect run_command("a b plan") == refused("{input}: it isn't UTF-8 text")
  })
}

test "a paragraph after a soft line break is refused, in either outline" with scenarios {
  with_tool(() => {
    write_file("a", structure)
    write_file("b", structure)
    write_file("c", "an earlier attempt")
    input = each("b", "a")
    write_file(input, structure.replace("Limit loads", "Limit loads\u{b}  + Fatigue loads"))
    expect run_command("a b --out c") == refused(
      "{input}:3: + follows a soft line break or a page break; use a line end or a space"
    )
    expect read_file("c") == "an earlier attempt"
  })
}

test "a revision with no paragraphs is refused" with scenarios {
  with_tool(() => {
    write_file("a", "{structure}retired 6\n")
    write_file("b", each("\n", "", "\u{feff} \r\n\u{c}", "retired 6\n", "retired 4\n"))
    write_file("c", "an earlier attempt")
    expect run_command("a b --out c") == refused("b: {no_paragraphs}")
    expect read_file("c") == "an earlier attempt"
  })
}

test "a revision may have no paragraphs if the approved outline has none" with scenarios {
  with_tool(() => {
    write_file("a", each("", "retired 6\n"))
    write_file("b", "")
    expect run_command("a b --out c").exit_code == 0
    expect read_file("c") == read_file("a")
  })
}
