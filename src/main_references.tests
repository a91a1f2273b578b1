// Runs the real main on the ways that a reference may be worded: ranges, items and capitals.
import server/scenarios { CommandResult, run_command, write_file }
import ./command { revise, structure }
import ./main { with_tool }

// Checks the lines of a work order against a revision that adds 4.2a.
fn expect_review(order: [Text], exit_code: u8, references: Str) {
  with_tool(() => {
    later = structure.replace("  4.3", "  + Fatigue loads\n  4.3")
    saved = later.replace("+", "4.2a")
    expect revise(structure, later, order: order) == CommandResult {
      exit_code,
      stdout: "{saved}\nParagraphs:\n  added 4.2a\n\nReferences: {references}",
    }
  })
}

// The findings for a work order whose first lines each mean 4.2 through 4.4.
fn gains(count: Size) -> Text {
  List
    .filled_by(count, at => "  order.txt:{at + 1}: 4.2 through 4.4\n    gained 4.2a (added)\n")
    .join("")
}

test "a range is reviewed with something in parentheses after its first number" with scenarios {
  with_tool(() => {
    without_materials = structure.replace("  4.1 Materials\n", "")
    later = without_materials.replace("  4.3", "  + Fatigue loads\n  4.3")
    order: List<Text> = [
      "Test per 4.2 (Type 1 loads) through 4.4 (Finish).",
      "Test per 4.2 (Max. loads) through 4.4.",
      "Test per 4.2(1) to 4.4(3).",
      "Test per 4.2 (with the alloys of 4.1) through 4.4.",
    ]
    saved = without_materials.replace("  4.3", "  4.2a Fatigue loads\n  4.3")
    inside = "  order.txt:4: 4.1\n    lost 4.1 (deleted)\n    outlived 4.1 (deleted)\n"
    changes = "Paragraphs:\n  deleted 4.1\n  added 4.2a\n"
    findings = "References: 5 checked, 5 to review\n{gains(4)}{inside}"
    expect revise(structure, later, order: order)
      == CommandResult { exit_code: 1, stdout: "{saved}\nretired 4.1\n\n{changes}\n{findings}" }
  })
}

test "a range is reviewed with a full stop after its first number" with scenarios {
  order: List<Text> = [
    "Test per paragraphs 4.2. through 4.4.",
    "Test per 4.2. to 4.4.",
    "Test per 4.2.-4.4.",
    "Test per sections 4. through 5.",
  ]
  sections = "  order.txt:4: 4 through 5\n    gained 4.2a (added)\n"
  expect_review(order, 1, "4 checked, 4 to review\n{gains(3)}{sections}")
}

test "a range is reviewed with marks around its numbers" with scenarios {
  order: List<Text> = [
    "Test per **4.2** through **4.4**.",
    "Test per \"4.2\" to \"4.4\".",
    "Test per “4.2” thru “4.4”.",
    "Test per [4.2]–[4.4].",
    "Test per (4.2) through (4.4).",
    "Test between `4.2` and `4.4`.",
  ]
  expect_review(order, 1, "6 checked, 6 to review\n{gains(6)}")
}

test "a range is reviewed with \"up to\" or \"and including\"" with scenarios {
  order: List<Text> = [
    "Test per 4.2 through and including 4.4.",
    "Test per 4.2 up to and including 4.4.",
    "Test per 4.2 to and including paragraph 4.4.",
    "Test per 4.3 up to 4.4.",
  ]
  expect_review(order, 1, "4 checked, 3 to review\n{gains(3)}")
}

test "a range is reviewed with a label on its last number" with scenarios {
  order: List<Text> = [
    "Test per requirement 4.2 through requirement 4.4.",
    "Test per SRD-4.2 through SRD-4.4.",
    "Test per Req. 4.2 thru Req. 4.4.",
    "Test per item 4.2 to item 4.4.",
  ]
  expect_review(order, 1, "4 checked, 4 to review\n{gains(4)}")
}

test "a range in parentheses is reviewed when its marks take in a word" with scenarios {
  with_tool(() => {
    later = "4 Structure\n  4.1 Materials\n  4.2 Limit loads\n  4.4 Tests\n"
    order: List<Text> = [
      "Meet the loads (**Section 4.2** to **Section 4.4**).",
      `Run the tests ("Req. 4.2" to "Req. 4.4").`,
    ]
    expect revise(later.replace("  4.4", "  4.3 Gusts\n  4.4"), later, order: order)
      == CommandResult {
        exit_code: 1,
        stdout: """
          {later}
          retired 4.3

          Paragraphs:
            deleted 4.3

          References: 2 checked, 2 to review
            order.txt:1: 4.2 through 4.4
              lost 4.3 (deleted)
            order.txt:2: 4.2 through 4.4
              lost 4.3 (deleted)

          """,
      }
  })
}

test "a range in the outline is reviewed with several additions at once" with scenarios {
  with_tool(() => {
    verify =
      "  5.1 Verify requirements **4.2.** through and including requirement **4.4.** by test.\n"
    shortened = structure.replace("  4.3 Ultimate loads\n  4.4 Finish\n", "") + verify
    write_file("a", "{structure}{verify}")
    write_file("b", shortened)
    expect run_command("a b") == CommandResult {
      exit_code: 1,
      stdout: """
        {shortened}
        retired 4.3
        retired 4.4

        Paragraphs:
          deleted 4.3
          deleted 4.4

        References: 1 checked, 1 to review
          paragraph 5.1: 4.2 through 4.4
            lost 4.3 (deleted)
            lost 4.4 (deleted)
            outlived 4.4 (deleted)

        """,
    }
  })
}

test "numbers that only stand near a range's word aren't reviewed as one" with scenarios {
  order: List<Text> = [
    "See 4.2. Go through 4.4 again.",
    "Note that 4.2 applies to 4.4.",
    "Per 4.2, route the wires through the grommets of 4.4.",
    "Add 4.2 to Table 4.4.",
    "Meet **4.2** and **4.4**.",
    "Hold 4.2 through all 6 cycles.",
  ]
  expect_review(order, 0, "10 checked, 0 to review\n")
}

test "a range is reviewed when its first number could also end one" with scenarios {
  order: List<Text> = [
    "Apply 4.1 to 4.2 through 4.4.",
    "Step 4.1 - 4.2 through 4.4 apply.",
    "Per 4.1, work through 4.2-4.4.",
    "Apply 4.1 to 4.2 (Type 1) through 4.4.",
  ]
  expect_review(order, 1, "8 checked, 4 to review\n{gains(4)}")
}

test "a range is reviewed beside other numbers and marks, unless it runs between equations"
    with scenarios {
  with_tool(() => {
    earlier = """
      4 Structure
        4.1 Materials
        4.2 Limit loads
        4.2A Fatigue
        4.3 Gusts
        4.4 Tests

      """
    later = """
      4 Structure
        4.1 Materials
        4.2 Limit loads
        4.3 Gusts
        4.4 Tests

      """
    order: List<Text> = [
      "Use the shaker table (4.2 up to 4.4).",
      "Meet [Section 4.2](#loads) to [Section 4.4](#tests).",
      "Inspect per 4.1-2A.",
      "Apply 4.1 to 4.2 through 4.4.",
      "Meet 4.1 and (4.2) through 4.4.",
      "Solve equation (4.2) to (4.4).",
    ]
    expect revise(earlier, later, order: order) == CommandResult {
      exit_code: 1,
      stdout: """
        4 Structure
          4.1 Materials
          4.2 Limit loads
          4.3 Gusts
          4.4 Tests

        retired 4.2A

        Paragraphs:
          deleted 4.2A

        References: 9 checked, 5 to review
          order.txt:1: 4.2 through 4.4
            lost 4.2A (deleted)
          order.txt:2: 4.2 through 4.4
            lost 4.2A (deleted)
          order.txt:3: 4.1 through 4.2A
            lost 4.2A (deleted)
            outlived 4.2A (deleted)
          order.txt:4: 4.2 through 4.4
            lost 4.2A (deleted)
          order.txt:5: 4.2 through 4.4
            lost 4.2A (deleted)

        """,
    }
  })
}

test "a lettered item is reviewed when its paragraph is deleted" with scenarios {
  with_tool(() => {
    earlier = "{structure}  5.1 Test the gust case of 4.2b.\n"
    later = earlier.replace("  4.2 Limit loads\n", "")
    order: List<Text> = [
      "Inspect per paragraph 4.2b.",
      "Inspect per 4.2b through 4.2c.",
      "Inspect per 4.3b.",
      "Drill to 4.2mm.",
    ]
    expect revise(earlier, later, order: order) == CommandResult {
      exit_code: 1,
      stdout: """
        {later}
        retired 4.2

        Paragraphs:
          deleted 4.2

        References: 4 checked, 3 to review
          paragraph 5.1: 4.2
            lost 4.2 (deleted)
            outlived 4.2 (deleted)
          order.txt:1: 4.2
            lost 4.2 (deleted)
            outlived 4.2 (deleted)
          order.txt:2: 4.2
            lost 4.2 (deleted)
            outlived 4.2 (deleted)

        """,
    }
  })
}

test "a range that starts at a lettered item starts at its paragraph" with scenarios {
  with_tool(() => {
    later = "4 Structure\n  4.2 Loads\n    4.2.2 Landing\n    4.2.3 Taxi\n"
    earlier = later.replace("Loads\n", "Loads\n    4.2.1 Gust\n") + "    4.2.4 Towing\n"
    order: List<Text> = ["Test per 4.2b through 4.2.3.", "Meet 4.0 and Appendix A."]
    expect revise(earlier, later, order: order) == CommandResult {
      exit_code: 1,
      stdout: """
        {later}
        retired 4.2.1
        retired 4.2.4

        Paragraphs:
          deleted 4.2.1
          deleted 4.2.4

        References: 2 checked, 1 to review
          order.txt:1: 4.2 through 4.2.3
            lost 4.2.1 (deleted)

        """,
    }
  })
}

test "a range that ends at a lettered item ends at its paragraph" with scenarios {
  order: List<Text> = ["Test per 4.2b through 4.4.", "Test per 4.1 through 4.2c.", "Test per 4.2a."]
  single = "  order.txt:3: 4.2a\n    gained 4.2a (added)\n"
  expect_review(order, 1, "3 checked, 2 to review\n{gains(1)}{single}")
}

test "an inserted paragraph has lettered items too" with scenarios {
  with_tool(() => {
    earlier = """
      4 Structure
        4.2 Limit loads
        4.2a Fatigue loads
        4.2b Crash loads
        4.3 Ultimate loads
      5 Verification

      """
    later = earlier.replace("  4.2b Crash loads\n", "")
    order: List<Text> = [
      "Test per 4.2bc.",
      "Test per 4.2a through 4.2d.",
      "Test per 4.2b.",
      "Test per 4.2d.",
    ]
    expect revise(earlier, later, order: order) == CommandResult {
      exit_code: 1,
      stdout: """
        {later}
        retired 4.2b

        Paragraphs:
          deleted 4.2b

        References: 4 checked, 3 to review
          order.txt:1: 4.2b
            lost 4.2b (deleted)
            outlived 4.2b (deleted)
          order.txt:2: 4.2a through 4.2d
            lost 4.2b (deleted)
          order.txt:3: 4.2b
            lost 4.2b (deleted)
            outlived 4.2b (deleted)

        """,
    }
  })
}

// Checks the lines of a work order against a revision that adds 4.2a and moves 4.2.2 under 4.3.
fn expect_review_of_move(order: [Text], references: Str) {
  earlier = """
    4 Structure
      4.2 Limit loads
        4.2.1 Gust
        4.2.2 Landing
      4.3 Ultimate loads
      4.4 Finish
    5 Verification

    """
  later = """
    4 Structure
      4.2 Limit loads
        4.2.1 Gust
      + Fatigue loads
      4.3 Ultimate loads
        4.2.2 Landing
      4.4 Finish
    5 Verification

    """
  saved = later.replace("+", "4.2a").replace("4.2.2", "4.3.1")
  paragraphs = "Paragraphs:\n  moved 4.2.2 to 4.3.1\n  added 4.2a\n"
  with_tool(() => {
    expect revise(earlier, later, order: order) == CommandResult {
      exit_code: 1,
      stdout: "{saved}\nretired 4.2.2\n\n{paragraphs}\nReferences: {references}",
    }
  })
}

test "each entry of a bulleted list is reviewed by itself" with scenarios {
  order: List<Text> = [
    "These apply:",
    "- 4.2 (Loads)",
    "- 4.4 (Finish)",
    "And for spares:",
    "  - 4.2 (Loads)",
    "  - 4.3 (Ultimate)",
    "Test per 4.2 (Loads) -",
    "4.4 (Finish).",
  ]
  references = """
    5 checked, 4 to review
      order.txt:2: 4.2
        lost 4.2.2 (moved to 4.3.1)
      order.txt:5: 4.2
        lost 4.2.2 (moved to 4.3.1)
      order.txt:6: 4.3
        gained 4.3.1 (moved from 4.2.2)
      order.txt:7: 4.2 through 4.4
        gained 4.2a (added)

    """
  expect_review_of_move(order, references)
}

test "a run of numbered items is reviewed as their paragraph" with scenarios {
  order: List<Text> = [
    "Test per 4.2(1)-(3).",
    "Test per paragraphs 4.2(1) through (7).",
    "Test per 4.2(1) to 4.4(3).",
  ]
  references = """
    3 checked, 3 to review
      order.txt:1: 4.2
        lost 4.2.2 (moved to 4.3.1)
      order.txt:2: 4.2
        lost 4.2.2 (moved to 4.3.1)
      order.txt:3: 4.2 through 4.4
        gained 4.2a (added)

    """
  expect_review_of_move(order, references)
}

test "a drawing note in capitals is reviewed when its paragraph is deleted" with scenarios {
  with_tool(() => {
    earlier = "4 Structure\n  4.2 Limit loads\n  4.2a Fatigue\n  4.3 Finish\n\nretired 4.1\n"
    write_file("a", earlier)
    write_file("b", earlier.replace("  4.2a Fatigue\n", ""))
    write_file("notes", "TEST PER PARA 4.2A.\nFINISH PER PARA 4.3B.\n")
    expect run_command("a b notes --out c") == CommandResult {
      exit_code: 1,
      stdout: """
        Paragraphs:
          deleted 4.2a

        References: 2 checked, 1 to review
          notes:1: 4.2a
            lost 4.2a (deleted)
            outlived 4.2a (deleted)

        """,
    }
  })
}

test "a paragraph in capitals is reviewed when the one that it cites is deleted" with scenarios {
  with_tool(() => {
    later = "4 Structure\n  4.2 Limit loads\n5 Verification\n  5.1 TEST PER PARA 4.2A.\n"
    write_file("a", later.replace("5 V", "  4.2a Fatigue loads\n5 V"))
    write_file("b", later)
    expect run_command("a b") == CommandResult {
      exit_code: 1,
      stdout: """
        {later}
        retired 4.2a

        Paragraphs:
          deleted 4.2a

        References: 1 checked, 1 to review
          paragraph 5.1: 4.2a
            lost 4.2a (deleted)
            outlived 4.2a (deleted)

        """,
    }
  })
}

test "an item that's written with a capital is reviewed, alone or in a range" with scenarios {
  with_tool(() => {
    approved = """
      4 Structure
        4.1 Materials
        4.2 Limit loads
        4.2A Fatigue
        4.2B Gusts
        4.2C Taxi
        4.3 Ultimate loads

      """
    revised = approved.replace("  4.2A Fatigue\n", "").replace("  4.2C Taxi\n", "")
    order = """
      Inspect per 4.2Ab.
      Test 4.1B to 4.3.
      Meet 4.2B through 4.2E.
      Log it per 4.2Bc.
      Sweep at 4.3MHz.

      """
    write_file("approved.txt", approved)
    write_file("revised.txt", revised)
    write_file("order.txt", order)
    expect run_command("approved.txt revised.txt order.txt") == CommandResult {
      exit_code: 1,
      stdout: """
        {revised}
        retired 4.2A
        retired 4.2C

        Paragraphs:
          deleted 4.2A
          deleted 4.2C

        References: 4 checked, 3 to review
          order.txt:1: 4.2A
            lost 4.2A (deleted)
            outlived 4.2A (deleted)
          order.txt:2: 4.1 through 4.3
            lost 4.2A (deleted)
            lost 4.2C (deleted)
          order.txt:3: 4.2B through 4.2e
            lost 4.2C (deleted)

        """,
    }
  })
}

test "an item in an inserted section or an appendix is reviewed when its paragraph is deleted"
    with scenarios {
  with_tool(() => {
    approved = """
      PUMP SPECIFICATION
        3.1 Power

      3.0 REQUIREMENTS
      Start with
       3.1 and go on.
      3.1 Power
      The bus shall supply
       +28 VDC, with no parts from
      retired aircraft.
      3A.0 SAFETY
      3A.1 Guards
      3A.2 Labels
      APPENDIX A Cases
      A.1 Cold
      A.1A Ambient
      A.2 Hot

      """
    revised = approved.replace("3A.1 Guards\n", "").replace("A.1A Ambient\n", "")
    order = """
      Inspect per 3A.1b.
      Soak per A.1Ab.

      """
    write_file("approved.txt", approved)
    write_file("revised.txt", revised)
    write_file("order.txt", order)
    expect run_command("approved.txt revised.txt order.txt --document") == CommandResult {
      exit_code: 1,
      stdout: """
        {revised}
        retired 3A.1
        retired A.1A

        Paragraphs:
          deleted 3A.1
          deleted A.1A

        References: 4 checked, 2 to review
          order.txt:1: 3A.1
            lost 3A.1 (deleted)
            outlived 3A.1 (deleted)
          order.txt:2: A.1A
            lost A.1A (deleted)
            outlived A.1A (deleted)

        """,
    }
  })
}
