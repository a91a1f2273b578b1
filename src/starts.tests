// A paragraph is shown as its marker, its level and its label.
fn reading(content: Str) -> Text {
  start = read(content, 1, Set()) catch _ { return "refused" }
  match start {
    :paragraph(marker) => {
      label = if marker.label is some(approved) { "{approved}" } else { "new" }
      level = if marker.is_appendix { "appendix" } else { "{marker.depth + 1}" }
      "{content[marker.start..marker.end]} {level} {label}"
    }
    :retirement(retired, _) => "retired {retired}"
    :text => "text"
  }
}

test "the count of plus signs, or else of parts, gives the level" {
  expect reading("3.2a.1 Gust") == "3.2a.1 3 3.2a.1"
  expect reading("++ Fatigue") == "++ 2 new"
  expect reading("+++3.4 Finish") == "+++3.4 3 3.4"
  expect reading("+") == "+ 1 new"
}

test "a page break is no indentation, and a full stop or any space ends a marker" {
  (before, after) = (each("", "\u{c}", "\u{feff}\u{c}"), each("", ".", ".\tLoads", "\u{a0}Loads"))
  expect reading("{before}3.2{after}") == "3.2 2 3.2"
  expect reading("{before}++{after}") == "++ 2 new"
}

test "3.0 is section 3, but no other number loses its zero" {
  expect reading("3a.0 SAFETY") == "3a.0 1 3a"
  expect reading("++3.0 SAFETY") == "++3.0 2 3"
  expect reading("3.0a General") == "3.0a 2 3.0a"
  expect reading("3.1.0 General") == "3.1.0 3 3.1.0"
  expect reading("retired 3.0") == "retired 3"
}

test "capitals after a part's digits are read as small letters" {
  expect reading("28V bus") == "28V 1 28v"
  expect reading("++3A.0 SAFETY") == "++3A.0 2 3a"
  expect reading("Aa.1B Gust") == "Aa.1B 2 Aa.1b"
  expect reading("retired 3.1A") == "retired 3.1a"
  expect reading(each(" 28V bus", "AA.1 Gust", "APPENDIX AA", "retired AA")) == "text"
  expect reading("Title\u{b}3.1A Gust") == "refused"
}

test "any other line is text" {
  expect reading(each("", ".", "3.2, and", "3.2..", "0.05 mm", "+/- 5", " ++Fatigue")) == "text"
  expect reading("{each(" ", "\t", "\u{a0}", "\u{c} ", " \u{c}")}{each("3.3", "+28")} V") == "text"
}

test "a heading with a colon, or with no space after its plus signs, is refused" {
  expect reading(each("++Fatigue", "3.2: Fatigue", "++: Fatigue")) == "refused"
}

test "indented plus signs are refused" {
  expect reading(each("  ++ Fatigue", "\t+", "\u{c} +. NOTES")) == "refused"
}

test "a retired line has one number, and is text if it has none" {
  expect reading(each("retired 3.4", "  retired\t3.4. ")) == "retired 3.4"
  expect reading(each("retired", "retired aircraft.", "retired A320s")) == "text"
  expect reading(each("retired 3.4 3.5", "retired 5 aircraft", "Retired 3.4", "retired 3.04"))
    == "refused"
}

test "no paragraph or retired line hides after a soft break" {
  before = each("3.1 Loads\u{b}", "Title\u{c}", "  text\u{2028}  ", "\u{b}")
  expect reading(
    "{before}{each("3.2 Gust", "++", "+++3.4", "Appendix B", "retired 3.4", "Retired 3,4")}"
  ) == "refused"
  expect reading("{before}{each("loads", "retired aircraft")}") == reading(before)
}

test "an appendix's heading may go on with any punctuation" {
  before = each("Appendix ", "APPENDIX ", "\u{c}APPENDIX\t\u{a0}")
  after = each("", ".", " Loads", ": Loads", "—Loads", ". 1")
  expect reading("{before}A{after}") == "A appendix A"
  expect reading("{before}A_a{after}") == "A_a appendix A_a"
  expect reading("{before}+{after}") == "+ appendix new"
  expect reading("{before}+3.4{after}") == "+3.4 appendix 3.4"
  expect reading("{before}++{after}") == "refused"
}

test "a letter starts a paragraph only with a dot, plus signs or the word Appendix" {
  expect reading("A.1.1. Gust") == "A.1.1 3 A.1.1"
  expect reading("A.0 General") == "A.0 2 A.0"
  expect reading("++A Loads") == "++A 2 A"
  expect reading("retired A") == "retired A"
  expect reading(each("A bolt", "A. Gust", " A.1", " Appendix A", " Appendix +", "appendix A"))
    == "text"
  expect reading("Appendix{each("", " 3", " A.1 lists", " A1", " AND", " Aé", ". A")}") == "text"
}
