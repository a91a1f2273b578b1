// Takes a document through generated revisions, and checks all that the command saves and prints
// against a slow model. The model knows paragraphs by their names and numbers as text in small
// letters, and asks glibc for every order.
import unicode
import server/scenarios { CommandResult, read_file, run_command, write_file }
import ./command { no_paragraphs, refused }
import ./main { with_tool }
import ./outline_lines { LineEnd }
import ./strverscmp { Glibc }

type Depth = Int where 0 <= it <= 3

type Edit =
  | insert(at: u8, depth: Depth)
  | delete(at: u8)
  | move(source: u8, target: u8, count: Depth)
  | indent(at: u8, depth: Depth)
  | letter(at: u8)
  | cite(at: u8, first: u8, last: u8)
  | toggle_capitals
  | approve(first_cited: u8, last_cited: u8)

data Citation { first: Text, last: Text }

fn Citation.written(self) -> Text {
  if @first == @last { @first } else { "{@first} through {@last}" }
}

fn is_lettered(number: Str) -> Bool { number[0].is_letter() }

// Gives the letters after each part's digits one case.
fn in_case(number: Str, is_capital: Bool) -> Text {
  number.split('.')
    .map(part => {
      if is_lettered(part) {
        "{part}"
      } else if is_capital {
        part.upper_ascii()
      } else {
        part.lower_ascii()
      }
    })
    .join(".")
}

// How a whole document is written.
data Style { line_end: LineEnd, has_zeros: Bool, has_stops: Bool, has_page_breaks: Bool }

fn spelled(number: Str, style: Style?) -> Text {
  if number.has('.') { return number }
  if is_lettered(number) { return "Appendix {number}" }
  if style?.has_zeros == true { "{number}.0" } else { number }
}

fn Citation.spelled(self, style: Style?) -> Text {
  Citation { first: spelled(@first, style), last: spelled(@last, style) }.written()
}

fn citing_text(citations: [Citation], style: Style?) -> Text {
  citations.map(citation => "See {citation.spelled(style)}.\n").join("")
}

// A paragraph keeps its citations as they were written, through all later revisions.
data Row {
  name: Text,
  depth: Int,
  number: Text,
  citations: List<Citation> = [],
  is_appendix: Bool = false,
}

fn Row.line(self, indent: Str) -> Text {
  cited = @citations.map(citation => "; see {citation.written()}").join("")
  "{indent.repeat(@depth)}{@number} {@name}{cited}\n"
}

// The number has plus signs if it's new, or doesn't give the level.
fn Row.marker(self, style: Style) -> Text {
  label = if @number == "+" { "" } else { spelled(@number, style) }
  is_at_level = @number.count(".") == @depth and label.starts_with("Appendix") == @is_appendix
  pluses = if label != "" and is_at_level { "" } else { "+".repeat(@depth + 1) }
  "{if @is_appendix { "APPENDIX " } else { "" }}{pluses}{label.trim_prefix("Appendix ")}"
}

// Each citation has a line of its own. The last word mustn't lead to the next paragraph's number.
fn Row.lines(self, style: Style) -> List<Text> {
  page_break = if style.has_page_breaks { "\u{c}" } else { "" }
  heading = "{page_break}{@marker(style)}{if style.has_stops { "." } else { "" }}\t{@name} "
  cited = @citations.map(citation => "  (a) see {citation.spelled(style)},")
  [heading] + cited + ["", "retired aircraft may go through"]
}

const title_page: List<Text> = ["\u{feff}A specification ", " 5 January", ""]

fn Style.text(self, rows: [Row], footer: [Text]) -> Text {
  lines = title_page + rows.flat_map(row => row.lines(self)) + footer
  lines.map(line => "{line}{@line_end.written}").join("")
}

data History {
  approved: List<Row> = [],
  rows: List<Row> = [],
  owners: Map<Text, Text> = Map(),     // who had each number that was ever given out
  ranks: Map<Text, Int> = Map(),       // where glibc sorts each number that can be cited
  spellings: Map<Text, Text> = Map(),  // how each number was first saved
  has_option: Bool = false,            // the command is given --capitals
  has_both_styles: Bool = false,       // that has changed since a letter was invented
  inserted: Int = 0,
  max_ends: Int,
  style: Style?,  // none for an outline
}

fn History.apply(edit self, step: Edit) {
  size = @rows.size
  match step {
    :insert(at, depth) => {
      @inserted += 1
      @rows.insert(at % (size + 1), Row { name: "p{@inserted}", depth, number: "+" })
    }
    :delete(at) => if size > 0 { _ = @rows.remove(at % size) }
    :move(source, target, count) => if size > 0 {
      start = source % size
      block = copy @rows[start..].first_items(count + 1)
      @rows.remove_range(start, start + block.size)
      at = target % (@rows.size + 1)
      @rows = @rows[..at] + block + @rows[at..]
    }
    :indent(at, depth) => if size > 0 { @rows[at % size].depth = depth }
    :letter(at) => if size > 0 and @style is not none {
      @rows[at % size].is_appendix = not @rows[at % size].is_appendix
      @rows[at % size].depth = 0
    }
    :cite(at, first, last) => if size > 0 {
      @rows[at % size].citations.push(@citation(first, last))
    }
    :toggle_capitals => {
      @has_option = not @has_option
      @has_both_styles = @owners.any((number, _) => in_case(number, true) != number)
    }
    :approve(first_cited, last_cited) => {
      @approve([@citation(first_cited, last_cited)] + @all_citations(first_cited))
    }
  }

  @settle()
}

fn History.settle(edit self) {
  var deepest = 0
  for edit row in @rows {
    row.depth = min(row.depth, deepest)
    deepest = row.depth + 1
  }

  @settle_appendices()
}

// Keeps the revision one that has to be accepted: no section follows an appendix, none comes before
// A, and the letters can't run out.
fn History.settle_appendices(edit self) {
  for edit row in @rows { row.is_appendix = row.is_appendix and row.depth == 0 }
  first = @rows.find_where(row => row.is_appendix) else @rows.size
  start = first + (@rows[first..].find_where(row => row.depth == 0 and row.number == "A") else 0)
  letters_used = @owners.count((number, _) => number.size == 1 and is_lettered(number))
  has_room = letters_used + @rows[start..].count(row => row.depth == 0) <= 26
  for at, edit row in @rows {
    row.is_appendix = has_room and at >= start and row.depth == 0
  }
}

fn is_before(left: Str, right: Str) -> Bool { Glibc.strverscmp(left, right) < 0 }

const guessed: List<Text> = ["1.1a", "1.1ab", "1.2b", "1.2c", "1.2.9", "2b", "9"]

// The numbers that can be cited: all that were ever given out, and a few that may not have been.
fn History.citable(self) -> List<Text> { Set.of(@owners.keys() + guessed).keys() }

// A call of glibc is slow, so each number is given its place once, by a binary search.
fn History.rank_numbers(edit self) {
  var ranked = @in_order(@ranks.keys())
  for number in @citable() {
    if @ranks.has(number) { continue }
    ranked.insert(ranked.partition_point(other => is_before(other, number)), number)
  }

  for rank, number in ranked { @ranks[number] = rank }
}

fn History.in_order(self, numbers: [Text]) -> List<Text> {
  numbers.sorted_by(number => @ranks[number])
}

fn History.citation(self, one_end: u8, other_end: u8) -> Citation {
  numbers = @citable()
  ends = @in_order([numbers[one_end % numbers.size], numbers[other_end % numbers.size]])
  Citation { first: ends[0], last: ends[1] }
}

// Every range and every single reference. Once there are too many numbers for that, it takes
// those that follow `start` in the order that they were given out.
fn History.all_citations(self, start: u8) -> List<Citation> {
  numbers = @citable()
  ends =
    @in_order((numbers[start % numbers.size..] + numbers).first_items(min(numbers.size, @max_ends)))
  var citations = List<Citation>()
  for at, first in ends {
    for last in ends[at..] {
      citations.push(Citation { first, last })

      // What may be an item is also written first.
      if first.has('.') and last.has('.') and guessed.has(last) {
        citations.push(Citation { first: last, last: first })
      }
    }
  }

  citations
}

fn position(rows: [Row], name: Str) -> Int? { rows.find_where(row => row.name == name) }

fn parent(rows: [Row], at: Int) -> Int? {
  rows[..at].find_last_where(row => row.depth < rows[at].depth)
}

fn parent_name(rows: [Row], at: Int) -> Text {
  if parent(rows, at) is some(above) { rows[above].name } else { "" }
}

// Nobody could say that this paragraph moved: it has the same parent, which hasn't moved, and it
// hasn't crossed any sibling.
fn is_undisturbed(before: [Row], after: [Row], at: Int) -> Bool {
  was_at = position(before, after[at].name) else return false
  above = parent_name(after, at)
  if parent_name(before, was_at) != above { return false }
  if before[was_at].is_appendix != after[at].is_appendix { return false }
  for other_at, other in after {
    other_was_at = position(before, other.name) else continue
    is_sibling =
      parent_name(after, other_at) == above and parent_name(before, other_was_at) == above
    if is_sibling and (other_at < at) != (other_was_at < was_at) { return false }
  }

  parent_at = parent(after, at) else return true
  is_undisturbed(before, after, parent_at)
}

fn number_in(rows: [Row], name: Str) -> Text? { rows.first_where(row => row.name == name)?.number }

// Every paragraph has lettered items, except where such a number was given to another paragraph.
fn History.paragraph_of(self, cited: Str) -> Text {
  if @owners.has(cited) { return cited }
  for paragraph, _ in @owners {
    if cited.strip_prefix(paragraph) is some(item) and item.size == 1 and item[0].is_letter() {
      return paragraph
    }
  }

  cited
}

fn History.meaning(self, citation: Citation) -> Citation {
  (first, last) = (@paragraph_of(citation.first), @paragraph_of(citation.last))
  if @ranks[citation.last] < @ranks[first] { return Citation { first: last, last: first } }
  Citation { first, last: if @ranks[last] < @ranks[first] { citation.last } else { last } }
}

fn History.expand(self, rows: [Row], citation: Citation) -> List<Row> {
  (first, last) = (@ranks[citation.first], @ranks[citation.last])
  rows.filter(row => {
    rank = @ranks[row.number]
    first <= rank and (rank <= last or row.number.starts_with("{citation.last}."))
  })
}

// A number that was never used has no spelling of its own.
fn History.as_saved(self, number: Str) -> Text { @spellings.get(number) else number }

fn History.fate(self, name: Str) -> Text {
  if number_in(@rows, name) is some(now) { "moved to {@as_saved(now)}" } else { "deleted" }
}

// What the report should have under a citation.
fn History.expected_findings(self, citation: Citation) -> Text {
  before = @expand(@approved, citation)
  after = @expand(@rows, citation)
  var lines = ""
  for row in after {
    if position(before, row.name) is not none { continue }
    how = if number_in(@approved, row.name) is some(was) {
      "moved from {@as_saved(was)}"
    } else {
      "added"
    }

    lines.add("    gained {@as_saved(row.number)} ({how})\n")
  }

  for row in before {
    if position(after, row.name) is none {
      lines.add("    lost {@as_saved(row.number)} ({@fate(row.name)})\n")
    }
  }

  for end in Set.of([citation.first, citation.last]) {
    owner = @owners.get(end) else continue
    if number_in(@rows, owner) == end { continue }
    how = if number_in(@approved, owner) == end {
      @fate(owner)
    } else {
      "retired in an earlier revision"
    }

    lines.add("    outlived {@as_saved(end)} ({how})\n")
  }

  lines
}

fn History.expected_paragraphs(self) -> Text {
  var lines = ""
  for row in @approved {
    match number_in(@rows, row.name) {
      some(now) => if now != row.number {
        lines.add("  moved {@as_saved(row.number)} to {@as_saved(now)}\n")
      }
      none => lines.add("  deleted {@as_saved(row.number)}\n")
    }
  }

  for row in @rows {
    if position(@approved, row.name) is none { lines.add("  added {@as_saved(row.number)}\n") }
  }

  if lines == "" { "Paragraphs: no number changed\n" } else { "Paragraphs:\n{lines}" }
}

// The plan is a citing file with one citation on each line, and the drawing is another.
fn History.expected_result(self, plan: [Citation], drawing: [Citation]) -> CommandResult {
  var cited = List<(Text, Citation)>(), findings = List<Text>()
  var line = title_page.size + 1
  for row in @rows {
    if @style is some(style) {
      for at, citation in row.citations { cited.push(("revised:{line + at + 1}", citation)) }
      line += row.lines(style).size
    } else {
      for citation in row.citations { cited.push(("paragraph {@as_saved(row.number)}", citation)) }
    }
  }

  for at, citation in plan { cited.push(("plan:{at + 1}", citation)) }
  for at, citation in drawing { cited.push(("drawing:{at + 1}", citation)) }
  for (source, written) in cited {
    citation = @meaning(written)
    lines = @expected_findings(citation)
    shown = Citation { first: @as_saved(citation.first), last: @as_saved(citation.last) }
    if lines != "" { findings.push("  {source}: {shown.written()}\n{lines}") }
  }

  references = "References: {cited.size} checked, {findings.size} to review\n{findings.join("")}"
  CommandResult {
    exit_code: if findings.is_empty() { 0 } else { 1 },
    stdout: "{@expected_paragraphs()}\n{references}",
  }
}

fn History.expected_outline(self) -> Text {
  gone = @in_order(@owners.keys().filter(used => not @rows.any(row => row.number == used)))
    .map(used => @as_saved(used))
  rows = @rows.map(row => Row { ..row, number: @as_saved(row.number) })
  if @style is some(style) {
    return style.text(
      rows,
      if gone.is_empty() { [] } else { [""] + gone.map(used => "retired {used}") },
    )
  }

  paragraphs = rows.map(row => row.line("  ")).join("")
  gap = if @rows.is_empty() or gone.is_empty() { "" } else { "\n" }
  "{paragraphs}{gap}{gone.map(used => "retired {used}\n").join("")}"
}

fn History.expect_sound_numbers(edit self) {
  for at, row in @rows {
    if at > 0 { expect is_before(@rows[at - 1].number, row.number) }
    expect @owners.get_or_insert(row.number, row.name) == row.name
    expect row.number.count(".") == row.depth
    if row.depth == 0 { expect is_lettered(row.number) == row.is_appendix }
    if parent(@rows, at) is some(above) { expect row.number.starts_with("{@rows[above].number}.") }

    old_row = @approved.first_where(each => each.name == row.name)
    if is_undisturbed(@approved, @rows, at) { expect old_row?.number == row.number }
  }
}

// Only a document with both styles can need letters of the other case in a new number's last part.
fn History.expect_asked_case(self, invented: Str) {
  part = invented.split('.').last() else panic("a number has a part")
  asked = in_case(part, @has_option)
  expect part.last_bytes(1) == asked.last_bytes(1)
  if not @has_both_styles { expect part == asked }
  if is_lettered(part) { expect part[1..] == part[1..].lower_ascii() }
}

fn History.expect_sound_spellings(self) {
  written = @rows.map(row => @as_saved(row.number))
  for at, number in written {
    if at > 0 { expect is_before(written[at - 1], number) }
    if parent(@rows, at) is some(above) { expect number.starts_with("{written[above]}.") }
  }
}

// Every other number is in capitals, however it was approved.
fn History.revised_text(self) -> Text {
  var rows = copy @rows
  for at, edit row in rows { row.number = in_case(row.number, at % 2 == 0) }
  style = @style else return rows.map(row => row.line("\t")).join("")
  style.text(rows, ["", " "])
}

fn History.line_of(self, at: Int) -> Int {
  style = @style else return at + 1
  title_page.size + 1 + @rows[..at].sum(row => row.lines(style).size)
}

// Nothing sorts between 4.2 and 4.2A or 4.2_A, or before 4.0A.
fn History.has_no_room_before(self, number: Str) -> Bool {
  shorter = number[..number.size - 1].trim_end_chars("_")
  @as_saved(number).ends_with("A") and (@owners.has(shorter) or ".{shorter}".ends_with(".0"))
}

// Returns the row that was refused for lack of room, if it may need a number where there's none.
fn History.crowded_row(self, outcome: CommandResult) -> Int? {
  (place, some(reason)) = outcome.stderr.cut_text(": there's no room before ") else return none
  next = try @rows.find_where(row => reason.starts_with("{@as_saved(row.number)},"))
  if not @has_no_room_before(@rows[next].number) { return none }
  for at in 0..next {
    if place == "freeze: revised:{@line_of(at)}"
        and parent(@rows, at) == parent(@rows, next)
        and not is_undisturbed(@approved, @rows, at) {
      return at
    }
  }

  none
}

// The model takes the numbers from the saved outline, and predicts everything else.
fn History.approve(edit self, plan: [Citation]) {
  // The drawing is in capitals, and cites only numbers that have been given out, and their items.
  drawing = plan.filter(citation => {
    @owners.has(@paragraph_of(citation.first)) and @owners.has(@paragraph_of(citation.last))
  })

  write_file("plan", citing_text(plan, @style))
  write_file("drawing", citing_text(drawing, @style).upper_ascii())
  write_file("revised", @revised_text())
  option = if @style is none { "" } else { " --document" }
  capitals = if @has_option { " --capitals" } else { "" }
  outcome = run_command("approved revised plan drawing --out numbered{option}{capitals}")
  if @rows.is_empty() and not @approved.is_empty() {
    expect outcome == refused("revised: {no_paragraphs}")
    expect read_file("numbered") == read_file("approved")
    return
  }

  // The writer gives up on that paragraph, and tries again.
  if @crowded_row(outcome) is some(at) {
    expect outcome.exit_code == 2 and outcome.stdout == ""
    expect read_file("numbered") == read_file("approved")
    _ = @rows.remove(at)
    @settle()
    @approve(plan)
    return
  }

  expect outcome.stderr == ""

  numbered = read_file("numbered") else panic("nothing was saved")
  words = unicode.words(numbered)
  for at in 0..@rows.size {
    name_at =
      words.find_where(word => word.trim_suffix(";") == @rows[at].name) else panic("it was lost")
    word = words[name_at - 1]
    written = if @style is none { word } else { word.trim_suffix(".").trim_suffix(".0") }
    number = in_case(written, false)
    @rows[at].number = number
    if not @spellings.has(number) {
      @expect_asked_case(written)
      @spellings[number] = written
    }
  }

  @expect_sound_numbers()
  @expect_sound_spellings()
  @rank_numbers()
  expect numbered == @expected_outline()
  expect outcome == @expected_result(plan, drawing)

  write_file("approved", numbered)
  @approved = @rows

  // With no approved section left, nothing says that a new one ends in ".0".
  if @rows.first()?.is_appendix == true and edit @style is some(style) { style.has_zeros = false }
}

fn run_history(steps: [Edit], max_ends: Int, style: Style? = none) {
  with_tool(() => {
    write_file("approved", "")
    var history = History { max_ends, style }
    history.apply(:insert(0, 0))

    // Only an approved section can show that the document's sections end in ".0".
    if style is some(written) {
      history.rows[0].number = "1"
      history.owners["1"] = history.rows[0].name
      history.approved = history.rows
      write_file("approved", written.text(history.rows, []))
    }

    history.rank_numbers()
    for at, depth in [1, 1, 2, 2, 1, 0, 1, 1, 0] { history.apply(:insert(u8(at + 1), depth)) }

    // In a whole document, 2 and 3 are appendices A and B.
    history.apply(:letter(6))
    history.approve([])

    // 1.2.1 cites 1.1 through 1.3, 2.2 cites 1.2, 3 cites 1.2.2 through 2.1, and 2.1 cites 1.2b.
    for step in [Edit.cite(3, 1, 5), :cite(8, 2, 2), :cite(9, 4, 7), :cite(7, 12, 12)] {
      history.apply(step)
    }

    for step in steps { history.apply(step) }
    history.apply(:approve(1, 7))

    // With nothing in the plan, the exit code depends on the outline's own references alone.
    history.apply(:delete(2))
    history.approve([])
  })
}

test "the rules hold through any revisions" (steps: List<Edit>) with scenarios {
  run_history(steps, max_ends: 20)
}

test "the rules hold through many revisions of one spot" with scenarios {
  var steps = List<Edit>()
  for round in 0..60 {
    steps.extend([:insert(2, 1), :insert(u8(2 + round % 3), 1), :approve(1, u8(round))])
    steps.extend([:delete(3), :move(u8(round), 2, 0), :approve(u8(round), 2)])
  }

  run_history(steps, max_ends: 4)
}

test "the rules hold after a revision that deletes everything" with scenarios {
  run_history(List.filled(10, Edit.delete(0)) + [:approve(0, 0), :insert(0, 0)], max_ends: 4)
}

test "the rules hold through any revisions of a whole document" (steps: List<Edit>, style: Style)
    with scenarios {
  run_history(steps, max_ends: 20, style: style)
}

test "the rules hold through many insertions between two appendices" with scenarios {
  var steps = List<Edit>()
  for round in 0..30 {
    steps.extend([
      :insert(9, 0),
      :insert(u8(9 + round % 3), 0),
      :approve(1, u8(round)),
      :delete(10),
    ])
  }

  style = Style { line_end: :cr_lf, has_zeros: true, has_stops: false, has_page_breaks: false }
  run_history(steps, max_ends: 4, style: style)
}

// Edits that are drawn from the whole outline seldom meet in one gap.
type NearbyEdit = insert(Depth) | delete(Depth) | approve | approve_and_toggle

test "the rules hold through revisions of one spot in either case" (
  nearby: [NearbyEdit],
  style: Style?,
) with scenarios {
  var steps = List<Edit>()
  for step in nearby {
    match step {
      :insert(offset) => steps.push(:insert(u8(2 + offset), 1))
      :delete(offset) => steps.push(:delete(u8(2 + offset)))
      :approve => steps.push(:approve(1, 7))
      :approve_and_toggle => steps.extend([:approve(1, 7), :toggle_capitals])
    }
  }

  run_history(steps, max_ends: 4, style: style)
}
