// Takes a document through generated revisions, and checks the rules against a slow model. The
// model knows paragraphs by their words and numbers as text, and asks glibc for every order.
import ./draft
import ./impact { Changes }
import ./numbering
import ./outline
import ./report { Report }
import ./strverscmp { Glibc }

type Depth = Int where 0 <= it <= 3

type Edit =
  | insert(at: u8, depth: Depth)
  | delete(at: u8)
  | move(source: u8, target: u8, count: Depth)
  | indent(at: u8, depth: Depth)
  | approve(first_cited: u8, last_cited: u8)

data Row { name: Text, depth: Int, number: Text }

data History {
  approved_text: Text = "",
  approved: List<Row> = [],
  rows: List<Row> = [],
  owners: Map<Text, Text> = Map(),  // who had each number that was ever given out
  inserted: Int = 0,
}

fn History.apply(edit self, step: Edit) {
  size = @rows.size
  match step {
    :insert(at, depth) => {
      @inserted += 1
      @rows.insert(at % (size + 1), Row { name: "p{@inserted}", depth, number: "+" })
    }
    :delete(at) => if size > 0 { _ = @rows.remove(at % size) }
    :move(source, target, count) => if size > 0 {
      start = source % size
      block = copy @rows[start..].first_items(count + 1)
      @rows.remove_range(start, start + block.size)
      at = target % (@rows.size + 1)
      @rows = @rows[..at] + block + @rows[at..]
    }
    :indent(at, depth) => if size > 0 { @rows[at % size].depth = depth }
    :approve(first_cited, last_cited) => @approve(first_cited, last_cited)
  }

  var deepest = 0
  for edit row in @rows {
    row.depth = min(row.depth, deepest)
    deepest = row.depth + 1
  }
}

fn is_before(left: Str, right: Str) -> Bool { Glibc.strverscmp(left, right) < 0 }

fn position(rows: [Row], name: Str) -> Int? { rows.find_where(row => row.name == name) }

fn parent(rows: [Row], at: Int) -> Int? {
  rows[..at].find_last_where(row => row.depth < rows[at].depth)
}

fn parent_name(rows: [Row], at: Int) -> Text {
  if parent(rows, at) is some(above) { rows[above].name } else { "" }
}

// Nobody could say that this paragraph moved: it has the same parent, which hasn't moved, and it
// hasn't crossed any sibling.
fn is_undisturbed(before: [Row], after: [Row], at: Int) -> Bool {
  was_at = position(before, after[at].name) else return false
  above = parent_name(after, at)
  if parent_name(before, was_at) != above { return false }
  for other_at, other in after {
    other_was_at = position(before, other.name) else continue
    is_sibling =
      parent_name(after, other_at) == above and parent_name(before, other_was_at) == above
    if is_sibling and (other_at < at) != (other_was_at < was_at) { return false }
  }

  parent_at = parent(after, at) else return true
  is_undisturbed(before, after, parent_at)
}

fn expand(rows: [Row], first: Str, last: Str) -> List<Row> {
  rows.filter(row => {
    not is_before(row.number, first)
      and (not is_before(last, row.number) or row.number.starts_with("{last}."))
  })
}

// The first two words of each line that the report should have under this range.
fn History.expected_findings(self, first: Str, last: Str) -> List<Text> {
  before = expand(@approved, first, last)
  after = expand(@rows, first, last)
  var lines = List<Text>()
  for row in after {
    if position(before, row.name) is none { lines.push("gained {row.number}") }
  }

  for row in before {
    if position(after, row.name) is none { lines.push("lost {row.number}") }
  }

  for end in Set.of([first, last]) {
    if not @rows.any(row => row.number == end) { lines.push("outlived {end}") }
  }

  lines
}

fn History.expect_sound_numbers(edit self) {
  for at, row in @rows {
    if at > 0 { expect is_before(@rows[at - 1].number, row.number) }
    expect @owners.get_or_insert(row.number, row.name) == row.name
    expect row.number.count(".") == row.depth
    if parent(@rows, at) is some(above) { expect row.number.starts_with("{@rows[above].number}.") }

    old_row = @approved.first_where(each => each.name == row.name)
    if is_undisturbed(@approved, @rows, at) { expect old_row?.number == row.number }
  }
}

fn History.approve(edit self, first_cited: u8, last_cited: u8) {
  approved = outline.parse(@approved_text)
  revised =
    draft.parse(@rows.map(row => "{"\t".repeat(row.depth)}{row.number} {row.name}").join("\n"))
  numbered = numbering.revise(approved, revised)
  numbered_text = numbered.text()
  @approved_text = numbered_text

  lines = numbered_text.lines().filter(line => line != "")
  for at, edit row in @rows {
    row.number = lines[at].trim().cut(' ').0
    expect lines[at] == "{"  ".repeat(row.depth)}{row.number} {row.name}"
  }

  @expect_sound_numbers()
  gone = @owners.keys().filter(used => not @rows.any(row => row.number == used))
  expect lines[@rows.size..].sorted().join(",")
    == gone.map(used => "retired {used}").sorted().join(",")

  if not @owners.is_empty() {
    used = @owners.keys()
    var first = copy used[first_cited % used.size], last = copy used[last_cited % used.size]
    if is_before(last, first) { swap(edit first, edit last) }
    var report = Report(Changes(approved, numbered, revised.entries.map(entry => entry.label)))
    report.check_document("plan", "See {first} through {last}.")
    text = report.text()
    findings = text.lines().filter(line => line.starts_with("    "))
    expected = @expected_findings(first, last)
    expect findings.map(line => "{line.cut('(').0.trim()}") == expected
    expect report.needs_review() == (expected.size > 0)
  }

  @approved = @rows
}

fn run_history(steps: [Edit]) {
  var history = History {}
  for at, depth in [0, 1, 1, 2, 2, 1, 0, 1, 1, 0] { history.apply(:insert(u8(at), depth)) }
  history.approve(0, 0)
  for step in steps { history.apply(step) }
  history.approve(1, 7)
}

test "the rules hold through any revisions" (steps: List<Edit>) { run_history(steps) }

test "the rules hold through many revisions of one spot" {
  var steps = List<Edit>()
  for round in 0..60 {
    steps.extend([:insert(2, 1), :insert(u8(2 + round % 3), 1), :approve(1, u8(round))])
    steps.extend([:delete(3), :move(u8(round), 2, 0), :approve(u8(round), 2)])
  }

  run_history(steps)
}
