import ./outline_lines { LineEnd }

fn ends(text: Str) -> List<Str> { split_exactly(text).map(line => line.end) }

test "each line has its own end, even if it's blank" {
  end = each(LineEnd.all).written
  expect ends("{end}a{end}{end}{end}b") == [end, end, end, end, ""]
  expect ends("a\n\r\n\r\nb\r\n\n") == ["\n", "\r\n", "\r\n", "\r\n", "\n"]
  expect ends("").is_empty()
}

const scraps: List<Text> = ["\n", "\r", "\r\n", "\u{85}", "\u{2029}", "\u{2028}", "\u{c}", "é"]

test "the exact lines are those that `split` finds, and add up to the text" (picks: [u8]) {
  text = "a{picks.map(pick => scraps[pick % scraps.size]).join("")}z"
  found = split_exactly(text)
  expect found.map(line => line.content) == split(text)
  expect found.map(line => "{line.content}{line.end}").join("") == text
}
