// A numbered outline: what the command is given as approved, and what it writes.
import ./draft { Draft, Entry }
import ./form { Form }
import ./mistake { Mistake }
import ./number { Number }
import ./spelling { Spellings }

pub data Paragraph { number: Number, words: Text }

pub type Outline {
  pub readonly paragraphs: List<Paragraph>,
  pub readonly retired: Set<Number>,
  pub readonly spellings: Spellings,
}
  // The numbers sort in reading order, and so no two paragraphs share one.
  claim every j, later in @paragraphs {
    every i in 0..j { @paragraphs[i].number < later.number }
  }
  // No paragraph has a retired number.
  claim every paragraph in @paragraphs { not @retired.has(paragraph.number) }

// Why the paragraph at this index can't be in an outline.
pub type Flaw = out_of_order(Size) | retired(Size)

pub fn Outline.new(
  take paragraphs: List<Paragraph>,
  take retired: Set<Number>,
  take spellings: Spellings,
) -> Outline {
  claim succeeds
    == ((every at in 1..(old paragraphs).size {
      (old paragraphs)[at - 1].number < (old paragraphs)[at].number
    }) and every paragraph in old paragraphs { not (old retired).has(paragraph.number) })

  claim if succeeds {
    result.paragraphs == old paragraphs
      and identical(result.retired, old retired)
      and identical(result.spellings, old spellings)
  }

  for at, paragraph in paragraphs {
    if at > 0 and paragraph.number <= paragraphs[at - 1].number { fail Flaw.out_of_order(at) }
    if retired.has(paragraph.number) { fail Flaw.retired(at) }
  }

  Outline { paragraphs, retired, spellings }
}

fn approved_number(entry: Entry, entries: [Entry], earlier: [Paragraph], form: Form) -> Number {
  line = entry.line
  label = entry.label else fail Mistake { line, message: "an approved paragraph needs a number" }
  stem = if entry.parent is some(parent) { earlier[parent].number.parts[..] } else { [] }
  if label.stem() == stem { return label }

  if label.stem().is_empty() {
    fail Mistake { line, message: "{entry.spelling} shouldn't be {form.nested}" }
  }

  heading = entry.spelling.cut_last('.').0
  other_line = entry.parent.map(parent => entries[parent].line)
  fail Mistake {
    line,
    message: "{entry.spelling} should be {form.nested} under {heading}",
    other_line,
  }
}

pub fn as_approved(written: Draft, form: Form) -> Outline {
  // No number that the file lists is forgotten, whether it's a paragraph's or retired.
  claim if succeeds { result.paragraphs.size == written.entries.size }
  claim if succeeds {
    every at, entry in written.entries { entry.label == result.paragraphs[at].number }
  }

  claim if succeeds {
    every each in written.retirements { result.retired.has(each.number) }
  }

  entries = written.entries
  var paragraphs = List<Paragraph>(), retired = Set<Number>(), spellings = Spellings()
  for entry in entries {
    label = approved_number(entry, entries, paragraphs, form)
    spellings.add(label, entry.spelling)
    paragraphs.push(Paragraph { number: label, words: entry.words })
  }

  for each in written.retirements {
    if retired.add(each.number) { spellings.add(each.number, each.spelling) }
  }

  Outline(paragraphs, retired, spellings) catch flaw {
    fail match flaw {
      :out_of_order(at) => Mistake {
        line: entries[at].line,
        message: "{entries[at].spelling} should come before {entries[at - 1].spelling}",
        other_line: entries[at - 1].line,
      }
      :retired(at) => Mistake {
        line: entries[at].line,
        message: "{entries[at].spelling} is also listed as retired",
      }
    }
  }
}

pub fn Outline.numbers(self) -> List<Number> { @paragraphs.map(paragraph => paragraph.number) }

// Whether a paragraph has the number, or it's retired.
pub fn Outline.has_used(self, sought: Number) -> Bool {
  claim result == (@retired.has(sought) or @paragraphs.any(paragraph => paragraph.number == sought))

  at = @paragraphs.partition_point(paragraph => paragraph.number < sought)
  @retired.has(sought) or @paragraphs.get(at)?.number == sought
}

// Writes what `parse` reads, so that this revision's output can be the next one's input.
pub fn Outline.text(self) -> Text {
  var text = ""
  for paragraph in @paragraphs {
    text.add("  ".repeat(paragraph.number.stem().size))
    text.add("{@spellings.spell(paragraph.number)} {paragraph.words}".trim_end())
    text.add("\n")
  }

  if not @paragraphs.is_empty() and not @retired.is_empty() { text.add("\n") }
  text + @retired_lines("\n")
}

pub fn Outline.retired_lines(self, line_end: Str) -> Text {
  @retired.keys().sorted().map(each => "retired {@spellings.spell(each)}{line_end}").join("")
}
