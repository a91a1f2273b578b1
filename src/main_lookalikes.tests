// Draws whole documents whose lines look like headings or `retired` lines, and runs the real main.
import unicode
import server/scenarios
import ./command { Outcome, save }
import ./main { with_tool }
import ./outline_lines { LineEnd }

table Margin | written: Str    | is_indent: Bool {
  flush      | ""              | false
  next_page  | "\u{c}"         | false
  joined     | "\u{feff}"      | false
  spaces     | "  "            | true
  wide       | "\u{c}\u{a0}\t" | true
}

test "a document that's given as both versions is refused, or comes back byte for byte" (
  margin: Margin,
  end: LineEnd,
) with scenarios {
  with_tool(() => {
    for lead in ["", "+", "++", "+++", "Appendix ", "APPENDIX\t+"] {
      for label in ["", "28", "4B.0.", "3.2", "3.1.0", "A", "Aa:"] {
        text = "3.0 Power{end.written}3.1 Bus\n{margin.written}{lead}{label}  VDC {end.written}"
        if save(text, text, "--document") is :saved(again) { expect again == text }
      }
    }
  })
}

// `place` is a file and a line, such as approved.txt:3.
fn Outcome.is_refusal(self, place: Str, advice: Str) -> Bool {
  self is :refused(message) and message.starts_with("{place}: ") and message.ends_with(advice)
}

// Puts a line on the title page or in a paragraph, in either version. It has to be refused with
// this advice, or else be saved as it is.
fn expect_line(line: Str, at: u8, advice: Str?) {
  var lines: List<Text> = ["3.0 Power\n", "3.1 Bus\n", "Appendix A\n"]
  plain = lines.join("")
  lines.insert(at % 4, "{line}\n")
  text = lines.join("")
  for (file, approved) in [("approved.txt", text), ("revised.txt", plain)] {
    outcome = save(approved, text, "--document")
    if advice is some(words) {
      expect (line, outcome.is_refusal("{file}:{at % 4 + 1}", words)) == (line, true)
    } else {
      expect outcome == :saved(text)
    }
  }
}

test "a heading with a colon, or with no space, is text only if it's indented" (
  margin: Margin,
  at: u8,
) with scenarios {
  with_tool(() => {
    advice: Str? = if margin.is_indent { none } else { "; indent the line if it's text" }
    for word in "3: 4.0: 3.2: 3.1A.1.: A.1: +: +++3.1: ++A: +x ++Shock +++Été ++A320 +LOADS.".words() {
      expect_line("{margin.written}{word} loads", at, advice)
    }

    for word in "A: Note: Fig.3: Appendix: 10:30 3.2:: 0.05: : +/- +5% C++x".words() {
      expect_line("{margin.written}{word} A load", at, none)
    }
  })
}

// The headings of one revision, and how they're saved.
table Heading | written: Str | saved: Str    | number: Str {
  title_page  | "Title"      | "Title"       | ""
  section     | "3.0"        | "3.0"         | "3"
  kept        | "3.1a"       | "3.1A"        | "3.1a"
  added       | "++"         | "3.4"         | "3.4"
  promoted    | "+3.2"       | "4.0"         | "4"
  appendix    | "Appendix A" | "Appendix A"  | "A"
  inserted    | "Appendix +" | "Appendix Aa" | "Aa"
  last        | "Appendix B" | "Appendix B"  | "B"
}

fn Heading.followed_by(self, line: Str, spell: fn(Heading) -> Str) -> Text {
  var lines = Heading.all.map(heading => "{spell(heading)}\n")
  lines.insert(Int(self) + 1, "{line}\n")
  "{lines.join("")}\nretired 3.3\nretired A.1a\n"
}

test "an indented line can't start with an unapproved number that's straight under its paragraph"
    with scenarios {
  approved = "3.0\n3.1A\n3.2\nAppendix A\nAppendix B\nretired 3.3\nretired A.1a\n"
  advice = "; unindent the line if it's a heading, or wrap it elsewhere"
  (heading, template) = (each(Heading.all), each(" # loads", "\u{c}\u{a0}#."))
  with_tool(() => {
    for parent in ["3", "3.1a", "3.2", "3.4", "4", "A", "Aa"] {
      for part in ["0", "1A", "2", "3", "4", "9.1"] {
        word = "{parent}.{part}"
        line = template.replace("#", word)
        is_child = parent == heading.number and not part.has('.') and word is not "3.0" | "4.0"
        is_refused = is_child and word is not "3.1A" | "3.2" | "3.3" | "A.1A"
        next = heading.followed_by(line, each => each.saved).replace("\n\n", "\n\nretired 3.2\n")
        first = save(approved, heading.followed_by(line, each => each.written), "--document")
        expect if is_refused {
          first.is_refusal("revised.txt:{Int(heading) + 2}", advice)
        } else {
          first == :saved(next)
        }

        // Now 3.4 is approved too.
        second = save(next, next, "--document")
        expect if is_refused and word != "3.4" {
          second.is_refusal("approved.txt:{Int(heading) + 2}", advice)
        } else {
          second == :saved(next)
        }
      }
    }
  })
}

test "a line that says that a number is retired is never taken for text" (
  margin: Margin,
  at: u8,
  picks: (u8, u8),
  mark: Char,
) with scenarios {
  lead =
    margin.written + ["retired ", "retired: ", "Retired\t", "RETIRED:", "retired : "][picks.0 % 5]
  label = ["3.2", "4.0", "3.1A", "A.1", "B", "A_a"][picks.1 % 6]
  advice = "; write one number on each line, or wrap the line elsewhere if it's text"
  var endings: List<Text> = ["", ".", ", 3.3", "-3.4", "..3.4", ";", " 3.3", "–C"]
  if unicode.is_punctuation_or_symbol(mark) { endings.push("{mark}") }
  with_tool(() => {
    for ending in endings {
      line = "{lead}{label}{ending}"
      if lead.ends_with("retired ") and ending is "" | "." {
        expect save("3\n{line}", "3", "--document")
          == :saved("3\n\nretired {label.trim_suffix(".0")}\n")
      } else {
        expect_line(line, at, advice)
      }
    }

    for words in ["", "aircraft, 3.2", "Boeing,", "A320s", "AIRCRAFT", "a.1", "Fig.3"] {
      expect_line("{lead}{words}", at, none)
    }
  })
}

const line_forms: List<Text> = [
  "Appendix +",
  "Appendix #",
  " Appendix #",
  "#.1 shows",
  " #.1",
  "#.1:",
  "retired #",
  "Retired #,",
  "++ a\u{b}#.1",
]

test "whatever is saved can be the next APPROVED, even if its words look like names" (
  picks: [(u8, u8); 3],
) with scenarios {
  names = ["Aa", "Aab", "Abe", "Abet"]
  added =
    picks.map(((form, name)) => line_forms[form % line_forms.size].replace("#", names[name % 4]))
  with_tool(() => {
    for count in 0..=2 {
      revised = "Appendix A\n{"Appendix +\n".repeat(count)}{added.join("\n")}\nAppendix B\n"
      match save("Appendix A\nAppendix B\n", revised, "--document") {
        :saved(text) => expect save(text, text, "--document") == :saved(text)
        :refused(message) => expect message.starts_with("revised.txt:")
      }
    }
  })
}
