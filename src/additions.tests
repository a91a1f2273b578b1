// Writes documents whose ranges have any mix of the allowed additions, and expects each range to
// be read as its plain wording is.
import ./number { n }
import ./references { empty_outline, found }

// The ways to write a range with nothing added. `cue` stands before the last number.
table Plain | intro: Str | first: Str | title: Str | link: Str | cue: Str | last: Str
    | reading: Str {
  through  | ""           | "4.2" | ""         | " through " | ""         | "4.4" | "4.2 through 4.4"
  thru     | "§"          | "4.2" | ""         | " THRU "    | "§"        | "4.4" | "4.2 through 4.4"
  wrapped  | ""           | "4.2" | ""         | "\r\n to\n" | ""         | "4.4" | "4.2 through 4.4"
  to       | "SRD-"       | "4.2" | ""         | " to "      | ""         | "4.4" | "4.2 through 4.4"
  hyphen   | ""           | "4.2" | ""         | "-"         | ""         | "4.4" | "4.2 through 4.4"
  dash     | "para. "     | "4.2" | ""         | " – "       | "para. "   | "4.4" | "4.2 through 4.4"
  short    | ""           | "4.2" | ""         | "-"         | ""         | "4"   | "4.2 through 4.4"
  between  | "between "   | "4.2" | ""         | " and "     | ""         | "4.4" | "4.2 through 4.4"
  titled   | ""           | "4.2" | ", Loads," | " through " | ""         | "4.4" | "4.2 through 4.4"
  backward | ""           | "4.4" | ""         | " through " | ""         | "4.2" | "4.2 through 4.4"
  sections | "sections "  | "4"   | ""         | " to "      | ""         | "6"   | "4 through 6"
  listed   | "see 1, "    | "4"   | ""         | " through " | ""         | "6"   | "1, 4 through 6"
  cued     | ""           | "4"   | ""         | " to "      | "section " | "6"   | "4 through 6"
  to_whole | ""           | "4a"  | ""         | " through " | ""         | "4.2" | "4.2 through 4a"
  to_end   | ""           | "4.2" | ""         | " through " | ""         | "6"   | "4.2 through 6"
  after    | "1.1, then " | "4.2" | ""         | " through " | ""         | "4.4" | "1.1, 4.2 through 4.4"
}

table Marks  | open: Str | close: Str {
  bare       | ""        | ""
  double     | "\""      | "\""
  single     | "'"       | "'"
  curly      | "“"       | "”"
  curly_one  | "‘"       | "’"
  bold       | "**"      | "**"
  code       | "`"       | "`"
  square     | "["       | "]"
  round      | "("       | ")"
  everything | "(*“"     | "”*)"
}

// What's in parentheses after the first number, and the references in it.
table Aside  | written: Str                       | reading: Str {
  absent     | ""                                 | ""
  item       | "(1)"                              | ""
  items      | " (a)(2)"                          | ""
  digits     | " (Type 1 loads)"                  | ""
  stops      | " (Max. loads; 2.5 kN.)"           | ""
  nested     | " (Loads (Type 1), Table 4.3)"     | ""
  link_words | " (Flow through 9 valves up to 3)" | ""
  reference  | " (with the alloys of 4.1)"        | ", 4.1"
  references | " (see 3, 4.1)"                    | ", 3, 4.1"
  range      | " (but **3.1** (Type 2) to 3.3)"   | ", 3.1 through 3.3"
}

table Label  | written: Str {
  absent     | ""
  word       | "requirement "
  short      | "Req. "
  joined     | "SRD-"
  hyphenated | "sub-item "
  with_digit | "L2-"
  initial    | "R-"
  accented   | "Précis "
}

type Stop = absent | inside_marks | outside_marks

data Wording {
  plain: Plain,
  first_marks: Marks,
  stop: Stop,
  aside: Aside,
  follows_title: Bool,  // the parentheses come after the title, and not before it
  says_up: Bool,
  says_including: Bool,
  label: Label,
  last_marks: Marks,
}

fn Plain.has_word(self) -> Bool { @link.trim().lower_ascii() is "through" | "thru" | "to" }

// The range up to the end of its word or dash. An addition is left out where it isn't allowed.
fn Wording.lead_up(self, first: Str? = none) -> Text {
  plain = @plain
  var text = "{plain.intro}{@first_marks.open}{first else plain.first}"
  if @stop == :inside_marks and plain.title == "" { text.add(".") }
  text.add(@first_marks.close)
  if @stop == :outside_marks and plain.title == "" { text.add(".") }
  text.add(if @follows_title { plain.title + @aside.written } else { @aside.written + plain.title })
  if @says_up and plain.link.trim() == "to" { text.add(" up") }
  text.add(plain.link)
  if @says_including and plain.has_word() { text.add("and including ") }
  text
}

fn Wording.with_ends(self, first: Str, last: Str) -> Text {
  var text = @lead_up(first) + @plain.cue
  if @plain.has_word() and last.has('.') { text.add(@label.written) }
  "{text}{@last_marks.open}{last}{@last_marks.close}"
}

fn Wording.written(self) -> Text { @with_ends(@plain.first, @plain.last) }

fn Wording.has_joined_aside(self) -> Bool {
  @aside.written.starts_with("(") and (@plain.title == "" or not @follows_title)
}

// As in 4.2(1)-(3), where the last number is an item of the first.
fn Wording.is_run_of_items(self) -> Bool {
  @has_joined_aside() and @last_marks.open.has('(') and not @plain.last.has('.')
}

// What's found, apart from any references in the parentheses.
fn Wording.reading(self) -> Text {
  if @is_run_of_items() { @plain.reading.cut_text(" through ").0 } else { @plain.reading }
}

test "each plain wording is read as its row says" {
  plain = each(Plain.all)
  text = "{plain.intro}{plain.first}{plain.title}{plain.link}{plain.cue}{plain.last}"
  expect found(text) == plain.reading
}

test "no addition changes how a range is read" (wordings: List<Wording>) {
  var document = "", readings = List<Text>()
  for wording in wordings {
    sentence = "Test per {wording.written()}.\n"
    reading = wording.reading() + wording.aside.reading
    expect (sentence, found(sentence)) == (sentence, reading)
    document.add(sentence)
    readings.push(reading)
  }

  expect found(document) == readings.join(", ")
}

test "a number with a cue of its own is read as it's written, unless it's an item" (
  wording: Wording,
) {
  cue = each("§", "Section ", "para. ")
  last = each("1", "7", "7.1")

  // Marks count only in a range, and none runs backward to 1.
  marks = if last == "1" { Marks.bare } else { wording.last_marks }
  text = "Per {wording.lead_up()}{cue}{marks.open}{last}{marks.close}."
  ends = references.find(text, empty_outline)
    .flat_map(each => ["{each.reference.first}", "{each.reference.last}"])
  is_item = wording.has_joined_aside() and marks.open.has('(') and last == "7"
  expect (text, ends.has(last)) == (text, not is_item)
}

test "a range is still found when a neighbor is linked to either end" (wording: Wording) {
  if wording.is_run_of_items() { return }  // That's no range, and has its own test.
  before = each("", "3.1 to ", "3.1 - ", "3.1, go through ", "2.1 (Type 1) through 3.1 to ")
  after = each("", " to 7.1", " - 7.1 through 7.3")
  text = "Per {before}{wording.written()}{after}."

  // In "3.1 to (4a) through 4.2", 4a is no reference, so it's an aside, as in "3.1 Loads (4a)".
  is_aside = before.ends_with(" to ")
    and wording.plain == :to_whole
    and wording.first_marks.open.has('(')
    and wording.stop != :outside_marks
  reading = if is_aside { "3.1 through 4.2" } else { wording.plain.reading }
  range = reading.split_text(", ").last() else panic("a reading is never empty")
  expect (text, references.find(text, empty_outline).any(each => "{each.reference}" == range))
    == (text, true)
}

const label_pieces: List<Text> = ["A", "b", "é", "0", "6", "737", "-"]

test "any word of letters, digits and hyphens is a label" (wording: Wording, picks: [u8]) {
  plain = wording.plain
  if not plain.has_word() or not plain.last.has('.') { return }
  label = "D" + picks.map(pick => label_pieces[pick % label_pieces.size]).join("")
  text = "Per {wording.lead_up()}{label}{each("-", " ", ". ")}{plain.last}."
  expect (text, found(text)) == (text, plain.reading + wording.aside.reading)
}

test "a range is read the same under any heading" (wording: Wording) {
  heading = each("Load table", "Noise figure", "VERSION", "Governing equation", "As in the fig.")
  line_end = each("\n", " \r\n\r\n  ", "\n* ")
  text = "{heading}{line_end}{wording.written()}"
  expect (text, found(text)) == (text, wording.reading() + wording.aside.reading)
}

// What may stand between one line's last word and the next line's first.
table LineStart | written: Str {
  plain         | "\n"
  indented      | " \r\n\r\n \t"
  wide_spaces   | "\u{a0}\n\u{a0}\u{2003}"
  next_page     | "\n\u{c}  "
  page_break    | "\u{c}"
  vertical_tab  | "\u{b}"
  separator     | "\u{2028}  "
}

table Bullet | written: Str {
  hyphen     | "- "
  joined     | "-"
  doubled    | "-- "
  en_dash    | "–\t"
}

// One line of a bulleted list.
data Listed {
  start: LineStart,
  bullet: Bullet,
  has_cue: Bool,
  marks: Marks,
  number: u8,
  has_stop: Bool,
  aside: Aside,
}

fn Listed.written(self) -> Text {
  cue = if @has_cue { "Section " } else { "" }
  stop = if @has_stop { "." } else { "" }
  "{cue}{@marks.open}4.{@number}{stop}{@marks.close}{@aside.written}"
}

test "a bulleted list has just the references that its lines have" (list: List<Listed>) {
  text = list.map(line => "{line.start.written}{line.bullet.written}{line.written()}").join("")
  readings = list.map(line => found(line.written()))
  expect (text, found(text)) == (text, readings.join(", "))
}

test "a range may wrap anywhere but before its dash" {
  (start, aside, marks) = (each(LineStart.all).written, each(Aside.all), each(Marks.bare, :bold))
  first = "{marks.open}4.2{marks.close}"
  expect found("{first}{aside.written} -{start}4.4") == "4.2 through 4.4{aside.reading}"
  expect found("{first}{start}(Loads){aside.written} - 4.4") == "4.2 through 4.4{aside.reading}"
  expect found("{first}{aside.written}{start}- 4.4") == "{found(first + aside.written)}, 4.4"
}

table ItemLink | written: Str {
  hyphen       | "-"
  dash         | " – "
  to           | " to "
  through      | " through "
  wrapped      | "\nTHRU\n"
  including    | " up to and including "
  cued         | " through paragraph "
}

// Items of the number before them, as in 4.2(1)-(3).
data Items { first: u8, is_nested: Bool, link: ItemLink, last: u8 }

fn Items.written(self) -> Text {
  "{if @is_nested { "(a)" } else { "" }}({@first}){@link.written}({@last})"
}

test "items are read as their paragraph is, whatever is around them" (items: Items) {
  before = each("Per ", "3.1 to ", "3.1 - ", "3.1 (Type 1) through ", "sections 1, ", "Table ")
  paragraph = each("4.2", "§4", "4.2a.1")
  after = each(".", " through 7.1", " to 7.1", "-7.1(2)", " (see 4.1) thru 8", " and 7.1")
  text = "{before}{paragraph}{items.written()}{after}"
  expect (text, found(text)) == (text, found("{before}{paragraph}{after}"))
}

// Rewrites a text so that sections 1, 4 and 6 are appendices A, B and C.
fn in_letters(text: Str) -> Text {
  if text.strip_prefix("1,") is some(rest) { return "A,{in_letters(rest)}" }
  text
    .replace("see 1,", "see appendices A,")
    .replace("sections", "appendices")
    .replace("4.4", "B.#")
    .replace("4", "B")
    .replace("#", "4")
    .replace("6", "C")
}

test "a range in the appendices is read as one in the sections is" (wordings: List<Wording>) {
  used = Set.of([n("A"), n("B"), n("C")])
  for wording in wordings {
    // These have a first number with no dot or cue, or a last one that's no section.
    if wording.plain is :cued | :to_whole | :short { continue }

    sentence = in_letters("Test per {wording.written()}.")
    reading = found(sentence, used, :document)
    expect (sentence, reading) == (sentence, in_letters(wording.reading() + wording.aside.reading))
  }
}

// Each bit says whether the next small letter stays small.
fn in_mixed_case(cited: Str, bits: u8) -> Text {
  var text = "", rest = bits
  for byte in cited.bytes {
    text.push_char(Char(if rest % 2 == 1 { byte } else { byte.upper_ascii() }))
    if byte is 'a'..='z' { rest /= 2 }
  }

  text
}

test "a used number, or an item of one, is read the same in any case" (
  drawn: Wording,
  bits: (u8, u8),
) {
  // After a dash, 3b and 3ab are short ends, so each stem has a 3 and a 3a.
  used = "3a.1 4.1 4.2 4.2a 4.2a.1 A A.1 A.1a A.9".words().map(text => n(text))
    + ["", "3a.", "4.", "4.2a.", "A."].flat_map(stem => [n("{stem}3"), n("{stem}3a")])
  target = references.Target { form: :document, used: Set.of(used) }
  ends = "3b 3ab 3a.0b 3a.1b 4.1b 4.2a 4.2ab 4.2a.1c 4.2d A.1ab".words().list()
  var ranges = ends.flat_map(first => ends.map(last => (drawn, first, last)))
  for (first, last) in [("4.1b", "2a"), ("4.1", "2ab"), ("4.2a", "2d"), ("A.1ab", "9b")] {
    ranges.push((Wording { ..drawn, plain: :short }, first, last))
  }

  for (wording, first, last) in ranges {
    small = wording.with_ends(first, last)
    mixed = wording.with_ends(in_mixed_case(first, bits.0), in_mixed_case(last, bits.1))
    expect (mixed, references.find("See {mixed} and 7.", target))
      == (mixed, references.find("See {small} and 7.", target))
  }
}

// What's around a whole range, and the references that come before it.
table Enclosure | open: Str            | close: Str        | reading: Str {
  absent        | ""                   | "."               | ""
  round         | "the loads ("        | ")."              | ""
  joined        | "loads("             | ")"               | ""
  doubled       | "(("                 | "))"              | ""
  square        | "["                  | "]"               | ""
  worded        | "(as in "            | ", if any)"       | ""
  cited         | "3.1 ("              | ")"               | "3.1, "
  counted       | "Type 1 ("           | ")"               | ""
  after_table   | "the shaker table (" | ")"               | ""
  after_version | "this version ["     | "]"               | ""
  before_unit   | "("                  | ") seconds later" | ""
}

test "a range is read the same in parentheses, and when its marks take in a word" (drawn: Wording) {
  enclosure = each(Enclosure.all)
  name = each("", "Section ", "Req. ")
  var wording = copy drawn
  plain = wording.plain
  if name == "Req. " {
    if not plain.has_word() or not plain.first.has('.') or not plain.last.has('.') { return }
    wording.label = :absent
  }

  if name != "" {
    // A short end or an item has no name, and brackets that hold one count only at both ends.
    if plain == :short or wording.is_run_of_items() { return }
    if wording.first_marks is :square | :round | :everything {
      wording.last_marks = wording.first_marks
    }
  }

  text = enclosure.open + wording.with_ends(name + plain.first, name + plain.last) + enclosure.close

  // As in "3.1, then (4) (Flow through 9 valves) to §6", an earlier number has its own range here.
  var reading = drawn.reading()
  is_skipped = name != "" and wording.first_marks.open.has('(') and wording.stop != :outside_marks
  if is_skipped and wording.aside == :link_words { reading = reading.replace(", ", " through 9, ") }

  expect "{text}: {found(text)}" == "{text}: {enclosure.reading}{reading}{drawn.aside.reading}"
}
