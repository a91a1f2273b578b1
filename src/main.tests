// These tests run the real main on a simulated machine.
import server/scenarios {
  CommandResult, check_all_or_nothing, read_file, run_command, start_command, write_file,
}
import ./strverscmp { Glibc }

const approved = """
  4 Structure
    4.1 Materials
    4.2 Loads
    4.3 Finish

  """

const revised = """
  4 Structure
    4.2 Limit loads
    + Fatigue
    4.3 Finish

  """

const numbered = """
  4 Structure
    4.2 Limit loads
    4.2a Fatigue
    4.3 Finish

  retired 4.1

  """

const changes = """
  Paragraphs:
    deleted 4.1
    added 4.2a

  """

fn with_tool(scene: fn()) {
  scenarios.run(main, autostart: false, files: [("a", approved), ("b", revised)], scene)
}

fn refused(message: Str) -> CommandResult {
  CommandResult { exit_code: 2, stderr: "freeze: {message}\n" }
}

test "the numbered outline is printed" with scenarios {
  with_tool(() => {
    expect run_command("a b")
      == CommandResult { stdout: "{numbered}\n{changes}\nReferences: 0 checked, 0 to review\n" }
  })
}

test "a reference that needs review is reported, and the exit code is 1" with scenarios {
  with_tool(() => {
    write_file("plan", "Test per 4.2.\n")
    write_file("spec", "Meet\n4.2 through 4.3.\n")
    findings =
      "References: 2 checked, 1 to review\n  spec:2: 4.2 through 4.3\n    gained 4.2a (added)\n"
    expect run_command("a b plan spec")
      == CommandResult { exit_code: 1, stdout: "{numbered}\n{changes}\n{findings}" }
    expect run_command("a b plan missing") == refused("missing: no such file or folder")
  })
}

test "a mistake is reported with its file and line" with scenarios {
  with_tool(() => {
    write_file("typo", "4 Structure\n  4.22 Loads\n")
    write_file("latin1", [0x31, 0x20, 0xe9])
    expect run_command("b a") == refused("b:3: an approved paragraph needs a number")
    expect run_command("a typo")
      == refused("typo:2: 4.22 isn't in the approved outline; write + for a new paragraph")
    expect run_command("a missing") == refused("missing: no such file or folder")
    expect run_command("a latin1") == refused("latin1: it isn't UTF-8 text")
    expect run_command("a").exit_code == 2
  })
}

test "nothing is printed if glibc disagrees with the order" with scenarios {
  Glibc.strverscmp.answer_next(1)
  with_tool(() => {
    expect run_command("a b") == refused("strverscmp doesn't sort 4 before 4.2")
  })
}

test "output that's lost is a failure" with scenarios {
  with_tool(() => {
    process = start_command("a b")
    process.close_output()
    expect process.wait_for_exit(1m) == 2
  })
}

test "the saved outline can be the next revision's approved one" with scenarios {
  with_tool(() => {
    expect run_command("a b --out c")
      == CommandResult { stdout: "{changes}\nReferences: 0 checked, 0 to review\n" }
    expect read_file("c") == numbered

    write_file("d", numbered.replace("  4.2 ", "  + Alloys\n  4.2 "))
    expect run_command("c d --out e").exit_code == 0
    expect read_file("e") == numbered.replace("  4.2 ", "  4.1a Alloys\n  4.2 ")
  })
}

test "an input is never overwritten" with scenarios {
  with_tool(() => {
    write_file("plan", "4.2")
    input = each("a", "b", "plan")
    before = read_file(input)
    expect run_command("a b plan --out ./{input}") == refused("--out would overwrite {input}")
    expect read_file(input) == before
  })
}

test "a run that's refused saves nothing" with scenarios {
  with_tool(() => {
    expect run_command("a b missing --out c").exit_code == 2
    expect read_file("c") is none
  })
}

test "whatever fails, the saved outline is the old one or the new one" with scenarios {
  with_tool(() => {
    write_file("c", "an earlier attempt")
    check_all_or_nothing("a b --out c")
  })
}

test "a revision that looks renumbered needs review" with scenarios {
  with_tool(() => {
    write_file("shifted", "4 Structure\n  4.1 Materials\n  4.2 Finish\n")
    expect run_command("a shifted --out c") == CommandResult {
      exit_code: 1,
      stdout: """
        Paragraphs:
          deleted 4.3

        Was the revision renumbered by mistake?
          4.2 has the words of the approved 4.3

        References: 0 checked, 0 to review

        """,
    }
  })
}
