// Draws whole documents whose lines look like headings or `retired` lines, and runs the real main.
import server/scenarios { read_file, run_command, write_file }
import ./draft { LineEnd }
import ./main { with_tool }

type Outcome = saved(Text) | refused(Text)

fn revise(approved: Str, revised: Str) -> Outcome {
  write_file("a", approved)
  write_file("b", revised)
  write_file("c", "untouched")
  outcome = run_command("a b --document --out c")
  text = read_file("c") else panic("it was removed")
  if outcome.exit_code is 0 | 1 { return :saved(text) }

  expect outcome.exit_code == 2 and outcome.stdout == "" and text == "untouched"
  :refused(outcome.stderr.trim_prefix("freeze: ").trim())
}

table Margin | written: Str    | is_indent: Bool {
  flush      | ""              | false
  next_page  | "\u{c}"         | false
  joined     | "\u{feff}"      | false
  spaces     | "  "            | true
  wide       | "\u{c}\u{a0}\t" | true
}

test "a document that's given as both versions is refused, or comes back byte for byte" (
  margin: Margin,
  end: LineEnd,
) with scenarios {
  with_tool(() => {
    for lead in ["", "+", "++", "+++", "Appendix ", "APPENDIX\t+"] {
      for label in ["", "28", "4B.0.", "3.2", "3.1.0", "A", "Aa:"] {
        text = "3.0 Power{end.written}3.1 Bus\n{margin.written}{lead}{label}  VDC {end.written}"
        if revise(text, text) is :saved(again) { expect again == text }
      }
    }
  })
}
