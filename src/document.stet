// Reads a whole document, and writes it back with its new numbers.
import unicode
import ./draft { Draft, Retirement, Row }
import ./lines { Line }
import ./mistake { Mistake }
import ./number { Number, Part }
import ./outline { Outline }
import ./starts { Marker }

const byte_order_mark = "\u{feff}"

// The title page, or all of a paragraph that follows its number.
pub data Passage {
  line: Int,
  written: Text = "",  // byte for byte, without the `retired` lines
  plain: Text = "",    // with LF after each line, and a blank line for each `retired` one
}

fn Passage.add(edit self, content: Str, end: Str) {
  @written.add("{content}{end}")
  @plain.add("{content}\n")
}

data Paragraph {
  lead: Text,  // what's before its marker, on the same line
  marker: Marker,
  spelling: Text,  // its label's, as in a Row, so 3A.0 has 3A
  has_zero: Bool,  // it's a section's label that's written as 3.0
  passage: Passage,
}

pub type Document {
  title_page: Passage,
  paragraphs: List<Paragraph>,
  line_end: Text,          // its first
  has_section_zero: Bool,  // the first approved section is written as 3.0
  names: Set<Part>,        // those of the approved appendices, and of retired ones
}

fn split_mark(text: Str) -> (Str, Str) {
  rest = text.trim_prefix(byte_order_mark)
  (text[..text.size - rest.size], rest)
}

fn first_end(all_lines: [Line]) -> Text? {
  end = (try all_lines.first()).end
  if end.is_empty() { none } else { end }
}

fn Paragraph.new(first: Line, line: Int, marker: Marker) -> Paragraph {
  var passage = Passage { line }
  passage.add(first.content[marker.end..], first.end)
  written = first.content[marker.start..marker.end].trim_start_chars("+")
  spelling = if marker.label is some(label) { starts.spelling_in(written, label) } else { "" }
  Paragraph {
    lead: first.content[..marker.start],
    marker,
    spelling,
    has_zero: spelling != written,
    passage,
  }
}

// The words are the same however the paragraph is spaced or wrapped.
fn Paragraph.row(self) -> Row {
  words = unicode.words(@passage.plain.trim_prefix(".")).join(" ")
  Row {
    line: @passage.line,
    depth: @marker.depth,
    label: @marker.label,
    spelling: @spelling,
    words,
    is_appendix: @marker.is_appendix,
  }
}

// Only a revision may have plus signs.
type Role = approved | revised

// `names` are those of the approved document's appendices.
fn parse(mark: Str, all_lines: [Line], take names: Set<Part>, role: Role) -> (Draft, Document) {
  var title_page = Passage { line: 1, written: mark }, paragraphs = List<Paragraph>()
  var retirements = List<Retirement>(), line_of = Map<Number, Int>()
  for index, each in all_lines {
    line = index + 1
    edit above = if paragraphs.is_empty() {
      title_page
    } else {
      paragraphs[paragraphs.size - 1].passage
    }

    match starts.read(each.content, line, names) {
      :text => above.add(each.content, each.end)
      :retirement(retired, spelling) => {
        retirements.push(Retirement { line, number: retired, spelling })
        above.plain.add("\n")
      }
      :paragraph(marker) => {
        if role == :approved and each.content[marker.start] == '+' {
          fail Mistake { line, message: "an approved paragraph can't have plus signs" }
        }

        if marker.label is some(label) and line_of.get_or_insert(label, line) != line {
          fail Mistake { line, message: "{label} is on two paragraphs", other_line: line_of[label] }
        }

        paragraphs.push(Paragraph(each, line, marker))
      }
    }
  }

  written = Draft(paragraphs.map(paragraph => paragraph.row()), retirements)
  line_end = first_end(all_lines) else "\n"
  has_section_zero = paragraphs.first() is some(first) and first.has_zero
  (written, Document { title_page, paragraphs, line_end, has_section_zero, names })
}

pub fn parse_approved(text: Str) -> (Draft, Document) {
  (mark, rest) = split_mark(text)
  all_lines = lines.split_exactly(rest)
  parse(mark, all_lines, starts.find_names(all_lines), :approved)
}

// Reads a revision of this approved document, whose appendices and style of sections it goes by.
pub fn Document.parse_revision(self, text: Str) -> (Draft, Document) {
  (mark, rest) = split_mark(text)
  var parsed = parse(mark, lines.split_exactly(rest), @names, :revised)
  parsed.1.has_section_zero = @has_section_zero
  parsed
}

// Refuses an indented 4.2 in paragraph 4, unless the approved outline has a 4.2 for it to cite.
// `numbered` has a number for each of this document's paragraphs.
pub fn Document.check_indented_lines(self, numbered: Outline, approved: Outline) {
  for at, paragraph in @paragraphs {
    for offset, content in paragraph.passage.plain.lines() {
      if offset == 0 { continue }  // That's the rest of the heading.
      (word, written) = starts.indented_number(content) else continue
      if written.stem() == numbered.paragraphs[at].number.parts and not approved.has_used(written) {
        fail Mistake {
          line: paragraph.passage.line + offset,
          message: "{word} is indented; unindent the line if it's a heading, or wrap it elsewhere",
          advises_indenting: false,
        }
      }
    }
  }
}

// Refuses a line that the next run would read differently, as it would "Appendix Bay drawings" once
// there's an appendix Ba. `text` is what this document was read from.
pub fn Document.check_new_names(self, text: Str, numbered: Outline) {
  var names = copy @names
  for paragraph in numbered.paragraphs {
    if paragraph.number.last().is_letter { names.add(paragraph.number.last()) }
  }

  if names.size == @names.size { return }
  for index, each in lines.split_exactly(split_mark(text).1) {
    line = index + 1
    now = starts.read(each.content, line, @names)
    is_same = (starts.read(each.content, line, names) == now) catch _ { false }
    if not is_same {
      fail Mistake {
        line,
        message: "with the new appendices, a word here would be an appendix's name; wrap the line elsewhere",
        advises_indenting: false,
      }
    }
  }
}

pub fn Document.each_passage(self, visit: fn(Passage)) {
  visit(@title_page)
  for paragraph in @paragraphs { visit(paragraph.passage) }
}

// Whether ".0" follows the paragraph's number. One that's kept has it if the revision does.
fn Document.needs_zero(self, paragraph: Paragraph, now: Number) -> Bool {
  if not now.stem().is_empty() or now.is_lettered() { return false }
  if paragraph.marker.label == now { paragraph.has_zero } else { @has_section_zero }
}

// CR and then LF would be read as one line end, and a saved document would gain a line.
fn blank_line_after(last_end: Str, end: Str) -> Text {
  if lines.split_exactly("{last_end}{end}")[0].end == last_end { end } else { last_end }
}

// Drops the body's final blank lines, ends its last line, and lists the retired numbers. Its lines
// are found again, as the next run will find them now that the `retired` lines are gone.
fn Document.finish(self, body: Str, numbered: Outline) -> Text {
  (mark, rest) = split_mark(body)
  var kept = lines.split_exactly(rest), text: Text = mark
  while kept.last() is some(line) and line.content.is_blank() { _ = kept.pop() }
  for line in kept { text.add("{line.content}{line.end}") }

  end = first_end(kept) else @line_end
  if kept.last() is some(last) {
    if last.end.is_empty() { text.add(end) }
    if not numbered.retired.is_empty() {
      text.add(if last.end.is_empty() { end } else { blank_line_after(last.end, end) })
    }
  }

  text + numbered.retired_lines(end)
}

// `numbered` has a number for each of this document's paragraphs.
pub fn Document.text(self, numbered: Outline) -> Text {
  var body = copy @title_page.written
  for at, paragraph in @paragraphs {
    now = numbered.paragraphs[at].number
    body.add(paragraph.lead)
    body.add(numbered.spellings.spell(now))
    if @needs_zero(paragraph, now) { body.add(".0") }
    body.add(paragraph.passage.written)
  }

  @finish(body, numbered)
}
