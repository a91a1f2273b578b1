// A paragraph is shown as its marker, its level and its label.
fn reading(content: Str) -> Text {
  start = read(content, 1) catch _ { return "refused" }
  match start {
    :paragraph(marker) => {
      label = if marker.label is some(approved) { "{approved}" } else { "new" }
      "{content[marker.start..marker.end]} {marker.depth + 1} {label}"
    }
    :retirement(retired) => "retired {retired}"
    :text => "text"
  }
}

test "the count of plus signs, or else of parts, gives the level" {
  expect reading("3.2a.1 Gust") == "3.2a.1 3 3.2a.1"
  expect reading("++ Fatigue") == "++ 2 new"
  expect reading("+++3.4 Finish") == "+++3.4 3 3.4"
  expect reading("+") == "+ 1 new"
}

test "a page break is no indentation, and a full stop or any space ends a marker" {
  (before, after) = (each("", "\u{c}", "\u{feff}\u{c}"), each("", ".", ".\tLoads", "\u{a0}Loads"))
  expect reading("{before}3.2{after}") == "3.2 2 3.2"
  expect reading("{before}++{after}") == "++ 2 new"
}

test "3.0 is section 3, but no other number loses its zero" {
  expect reading("3a.0 SAFETY") == "3a.0 1 3a"
  expect reading("++3.0 SAFETY") == "++3.0 2 3"
  expect reading("3.0a General") == "3.0a 2 3.0a"
  expect reading("3.1.0 General") == "3.1.0 3 3.1.0"
  expect reading("retired 3.0") == "retired 3"
}

test "any other line is text" {
  expect reading(each("", ".", "3.2, and", "3.2..", "0.05 mm", "+/- 5", "++Fatigue")) == "text"
  expect reading("{each(" ", "\t", "\u{a0}", "\u{c} ", " \u{c}")}{each("3.3", "+28")} V") == "text"
}

test "indented plus signs are refused" {
  expect reading(each("  ++ Fatigue", "\t+", "\u{c} +. NOTES")) == "refused"
}

test "a retired line has one number, and is text if it has none" {
  expect reading(each("retired 3.4", "  retired\t3.4. ")) == "retired 3.4"
  expect reading(each("retired", "retired aircraft.", "retired A320s", "Retired 3.4")) == "text"
  expect reading(each("retired 3.4 3.5", "retired 5 aircraft")) == "refused"
}

test "no paragraph or retired line hides after a soft break" {
  before = each("3.1 Loads\u{b}", "Title\u{c}", "  text\u{2028}  ", "\u{b}")
  expect reading("{before}{each("3.2 Gust", "++", "+++3.4", "retired 3.4")}") == "refused"
  expect reading("{before}{each("loads", "retired aircraft")}") == reading(before)
}
