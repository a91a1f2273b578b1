fn refusal(text: Str) -> Text {
  _ = parse(text) catch mistake { return "{mistake.line}: {mistake.message}" }
  "accepted"
}

test "an outline is written as it's read" {
  text = each(
    "",
    "1\n",
    "4 Structure\n  4.2 Loads\n    4.2.1 Gusts\n  4.2a Fatigue\n  4.10 Tests\n\nretired 4.3\n",
  )
  expect parse(text).text() == text
}

test "indentation and retired numbers are tidied" {
  expect parse("retired 1.10\n1. a\nretired 1.9\n\t1.1\tb\nretired 1.9").text()
    == "1 a\n  1.1 b\n\nretired 1.9\nretired 1.10\n"
}

test "an approved outline has to be numbered soundly" {
  expect refusal("1 a\n+ b") == "2: an approved paragraph needs a number"
  expect refusal("1 a\n1.1 b") == "2: 1.1 should be indented under 1"
  expect refusal("1 a\n  2.1 b") == "2: 2.1 should be indented under 2"
  expect refusal("1 a\n  1.1.1 b") == "2: 1.1.1 should be indented under 1.1"
  expect refusal("1 a\n  2 b") == "2: 2 shouldn't be indented"
  expect refusal("10 a\n9 b") == "2: 9 should come before 10"
  expect refusal("1 a\n2 b\nretired 2") == "2: 2 is also listed as retired"
}
