fn found(text: Str) -> Text { find(text).map(each => "{each.reference}").join(", ") }

test "a number with a dot is a reference wherever it stands" {
  expect found("") == ""
  expect found("4.2") == "4.2"
  expect found("Per 4.2a, (4.10.1), _4.3_ and 4.2_a. Then 5.1.b or 5.2(c).")
    == "4.2a, 4.10.1, 4.3, 4.2_a, 5.1, 5.2"
}

test "a number with no dot needs a word before it" {
  expect found("Take 4 samples, 1 through 3, and oversee 2 of them") == ""
  expect found("See 4, Section\u{a0}5a, para. 6 and §7") == "4, 5a, 6, 7"
  expect found("sections 3, 4, and 5 need 6 samples") == "3, 4, 5"
}

test "a range can be written in many ways" {
  text = each(
    "4.2 through 4.7",
    "4.2 THRU 4.7.",
    "from 4.2 to 4.7",
    "4.2-4.7",
    "§§ 4.2 – 4.7",
    "4.2--4.7",
    "4.2-7",
    "between paragraphs 4.2 and 4.7",
    "paragraph 4.2 through paragraph 4.7",
    "4.2 (Loads) to 4.7 (Tests)",
    "4.2, \"Loads,\" through 4.7, \"Tests\"",
    "4.2\r\n  through\r\n  4.7",
    "4.7 through 4.2",
  )
  expect found(text) == "4.2 through 4.7"
}

test "a range can end at a section" {
  expect found("sections 4 to 6") == "4 through 6"
  expect found("sections 4 through 4") == "4"
  expect found("4.2 through 6 and 1 through 2.1") == "4.2 through 6, 1 through 2.1"
  expect found("sections 1-2, 4 and 6-7") == "1 through 2, 4, 6 through 7"
}

test "neighbors aren't always a range" {
  expect found("4.2 and 4.7") == "4.2, 4.7"
  expect found("4.2 applies to 4.7") == "4.2, 4.7"
  expect found("See 4.2. Go through 4.7") == "4.2, 4.7"
  expect found("- 4.2\n- 4.7") == "4.2, 4.7"
  expect found("4.5 - 3 samples") == "4.5"
}

test "measurements, figures and tables aren't references" {
  expect found("2.5 mm, 3.5 kN, 0.05, 9.5% and Table 4.2-1 or Fig. 4.3") == ""
  expect found("4.2 msg, suitable 4.3, 4.4 in full, see 4.5 mm sizes") == "4.2, 4.3, 4.4, 4.5"
  expect found("load per 1.5 to 3.5 kN") == "1.5"
  expect found("wires of 4.2 through 2.5 mm holes") == "4.2"
}

test "a reference has the line that it starts on" {
  expect find("4.1\n\né 4.2 through\n4.3 and 4.4").map(each => each.line) == [1, 3, 4]
}

test "any reference is found among any words" (reference: Reference, before: Text, after: Text) {
  expect find("{before}. See {reference}; and {after}").any(each => each.reference == reference)
}
