import ./number { n, writable }
import ./outline_lines { LineEnd }

pub const empty_outline = Target { form: :outline, used: Set() }

// The references in a text, with commas between them.
pub fn found(text: Str, used: Set<Number> = Set(), form: Form = :outline) -> Text {
  find(text, Target { form, used }).map(each => "{each.reference}").join(", ")
}

test "a number with a dot is a reference wherever it stands" {
  expect found("") == ""
  expect found("4.2") == "4.2"
  expect found("Per 4.2a, (4.10.1), _4.3_ and 4.2_a. Then 5.1.b or 5.2(c).")
    == "4.2a, 4.10.1, 4.3, 4.2_a, 5.1, 5.2"
}

test "a number with no dot needs a word before it" {
  expect found("Take 4 samples, 1 through 3, and oversee 2 of them") == ""
  expect found("See 4, Section\u{a0}5a, para. 6 and §7") == "4, 5a, 6, 7"
  expect found("sections 3, 4, and 5 need 6 samples") == "3, 4, 5"
}

test "a range can be written in many ways" {
  text = each(
    "4.2 through 4.7",
    "4.2 THRU 4.7.",
    "from 4.2 to 4.7",
    "4.2-4.7",
    "§§ 4.2 – 4.7",
    "4.2--4.7",
    "4.2-7",
    "between paragraphs 4.2 and 4.7",
    "paragraph 4.2 through paragraph 4.7",
    "4.2 (Loads) to 4.7 (Tests)",
    "4.2, \"Loads,\" through 4.7, \"Tests\"",
    "4.2\r\n  through\r\n  4.7",
    "4.7 through 4.2",
  )
  expect found(text) == "4.2 through 4.7"
}

test "a range can end at a section" {
  expect found("sections 4 to 6") == "4 through 6"
  expect found("sections 4 through 4") == "4"
  expect found("4.2 through 6 and 1 through 2.1") == "4.2 through 6, 1 through 2.1"
  expect found("sections 1-2, 4 and 6-7") == "1 through 2, 4, 6 through 7"
}

test "neighbors aren't always a range" {
  expect found("4.2 and 4.7") == "4.2, 4.7"
  expect found("4.2 applies to 4.7") == "4.2, 4.7"
  expect found("See 4.2. Go through 4.7") == "4.2, 4.7"
  expect found("- 4.2\n- 4.7") == "4.2, 4.7"
  expect found("4.5 - 3 samples") == "4.5"
}

test "measurements, figures and tables aren't references" {
  expect found("2.5 mm, 3.5 kN, 0.05, 9.5% and Table 4.2-1 or Fig. 4.3") == ""
  expect found("4.2 msg, suitable 4.3, 4.4 in full, see 4.5 mm sizes") == "4.2, 4.3, 4.4, 4.5"
  expect found("load per 1.5 to 3.5 kN") == "1.5"
  expect found("wires of 4.2 through 2.5 mm holes") == "4.2"
}

test "a reference has the line that it starts on" {
  expect find("4.1\n\né 4.2 through\n4.3 and 4.4", empty_outline).map(each => each.line)
    == [1, 3, 4]
}

test "any reference is found among any words" (drawn: Reference, before: Text, after: Text) {
  ends = [writable(drawn.first, false), writable(drawn.last, false)].sorted()
  reference = Reference { first: ends[0], last: ends[1] }
  expect find("{before}. See {reference}; and {after}", empty_outline)
    .any(each => each.reference == reference)
}

test "an addition can't make a range of numbers that aren't one" {
  expect found("4.2 (Type 1) and 4.4, 4.2 (Type 1) applies up to 4.4") == "4.2, 4.4, 4.2, 4.4"
  expect found("See 4.2 (Loads). Through 4.4") == "4.2, 4.4"
  expect found("See **4.2.** Go through **4.4**") == "4.2, 4.4"
  expect found("4.2 (Type 1); through item 4.4") == "4.2, 4.4"
  expect found("- **4.2.**\n- **4.3** (Type 1)\n- **4.4**") == "4.2, 4.3, 4.4"
  expect found("Apply the loads (see 4.2) to 4.4") == "4.2, 4.4"
  expect found("4.2\" to 4.4\"") == "4.2, 4.4"
  expect found("take **1** through **3**, and see **4**") == ""
  expect found("see **4.2**, 3 to 5 times") == "4.2"
  expect found("**1.5** to **3.5** kN") == "1.5, 3.5"
  expect found("Table 4.2(1) through 4.4") == "4.4"
}

test "a label is one word, after a range's word, on a number with a dot" {
  expect found("4.2 through to 4.4") == "4.2 through 4.4"
  expect found("4.2 through the item 4.4") == "4.2, 4.4"
  expect found("4.2 through item 6") == "4.2"
  expect found("4.2 through A4.4") == "4.2, 4.4"
  expect found("4.2 - item 4.4") == "4.2, 4.4"
  expect found("between item 4.2 and item 4.4") == "4.2, 4.4"
}

test "a table or a figure never ends a range" {
  last = each("Table 4.4", "Fig. 4.4", "Fig 4.4", "Tables 4.4", "Figure-4.4", "Table **4.4**")
  expect find("4.2 up to {last}", empty_outline)
    .all(each => each.reference.first == each.reference.last)
}

test "marks may take in a label, a cue or a title" {
  text = each(
    "**SRD-4.2** to **SRD-4.4**",
    "**Section 4.2** to Section 4.4",
    "(item 4.2) to (item 4.4)",
    "**4.2 (Type 1)** - **4.4 (Finish)**",
    "\"4.2 Loads\" through \"4.4 Finish\"",
    "4.2 (Type 1) through (paragraph 4.4)",
    "(4.2 (Type 1)) to (4.4(3))",
  )
  expect found(text) == "4.2 through 4.4"
}

test "a cue carries on through a list of ranges with additions" {
  expect found("sections **1**-**2**, **4**-**5**") == "1 through 2, 4 through 5"
  expect found("sections 1(a) up to 2 and 4 to 5") == "1 through 2, 4 through 5"
}

test "a looser reading takes no number from a plain range" {
  expect found("Apply 4.1 to items 4.2 through 4.4") == "4.1 through 4.2, 4.2 through 4.4"
  expect found("Apply 4.1 to items **4.2** to **4.4**") == "4.1 through 4.2, 4.2 through 4.4"
  expect found("Apply 4.2 (through 4.4) to 3.1") == "3.1 through 4.2, 4.2 through 4.4"
  expect found("Apply 4.2 (through 6) to 5.1") == "4.2 through 5.1, 4.2 through 6"
  expect found("Per 5.1, test the loads (see 4.2) through 4.4") == "5.1, 4.2 through 4.4"
  expect found("4.2 (see 4.1) through 4.4 to 5.1 through 5.3")
    == "4.2 through 4.4, 4.1, 4.4 through 5.1, 5.1 through 5.3"
}

test "an earlier number's search doesn't keep the next one from skipping its parentheses" {
  expect found("3.1, then (4) (Type 1) to §6") == "3.1, 4 through 6"
  expect found("3.1, then (4) (Flow through 9 valves) to §6") == "3.1 through 9, 4 through 6"
}

test "parentheses after a number may be an aside, or the marks of the next one" {
  expect found("4.2 (4.1) through 4.4") == "4.2 through 4.4, 4.1"
  expect found("4.2 Loads (see 4.1) through (4.4)") == "4.2 through 4.4, 4.1"
  expect found("4.2 (through and including 4.4)") == "4.2 through 4.4"
  expect found("4.1 and (4.2) through 4.4") == "4.1, 4.2 through 4.4"
  expect found("4.1 and (4.2(1)) through (4.4(3))") == "4.1, 4.2 through 4.4"
  expect found("4.1 (4.2) through (4.4)") == "4.1, 4.2 through 4.4"
  expect found("4.1, then (item 4.2) through (item 4.4)") == "4.1, 4.2 through 4.4"
  expect found("4.1 (or else 4.2 to item 4.4") == "4.1, 4.2 through 4.4"
}

test "a reference in parentheses has its own line" {
  expect find("4.2 (see\n4.1)\nthrough 4.4", empty_outline).map(each => each.line) == [1, 2]
}

// Odd phrases, made of all that a range can be made of.
const scraps: List<Text> = [
  "4.1", "4.2", "4.4", "6", " ", "\n", " through ", " to ", " up", " and ", "including ", "-", ".",
  "see ", "between ", "item ", "Table ", "**", "”", "(", ")",
]

// The range that two neighbors make in plain wording. This is a second reading of the words that
// `scraps` can put between them, so it mustn't share the program's.
fn plain_range(left: Mention, right: Mention) -> Reference? {
  if left.is_something_else or right.is_something_else { return none }
  lead = right.lead.trim()
  is_dotted = left.number.parts.size > 1
  is_reference = is_dotted or left.is_cued()
  is_through =
    ends_with_word(lead, "through") and (lead == "through" or (is_reference and not lead.has('.')))
  is_between = lead == "and" and ends_with_word(left.lead, "between")
  is_dash = lead is "-" | "--" | "---" and not right.lead.cut('-').0.has('\n')
  if not (is_through or is_between or is_dash or lead == "to") { return none }

  first = left.number
  if right.number.parts.size > 1 and (is_reference or is_through) {
    return Reference { first: min(first, right.number), last: max(first, right.number) }
  }

  is_short = is_dash and is_dotted and right.cue != :own
  last = if is_short { Number { parts: first.stem() + right.number.parts } } else { right.number }
  is_range = is_short or left.is_cued() or right.is_cued() or (is_through and is_dotted)
  if is_range and first <= last { Reference { first, last } } else { none }
}

fn ends_with_word(text: Str, word: Str) -> Bool {
  text.strip_suffix(word) is some(before) and not (before.bytes.last() is some(c) and c.is_letter())
}

test "a plain range is found among any additions, unless it's half in parentheses" (picks: [u8]) {
  text = picks.map(pick => scraps[pick % scraps.size]).join("")
  mentions = find_mentions(text, empty_outline)
  all_found = find(text, empty_outline)
  for at in 1..mentions.size {
    (left, right) = (mentions[at - 1], mentions[at])
    if right.lead.has('(') or right.lead.has(')') { continue }
    reference = plain_range(left, right) else continue
    expect all_found.has(Found { line: left.line, reference })
  }
}

test "a section that's named as one isn't the short end of a range" {
  expect found("§4.2–§6") == "4.2 through 6"
  expect found("4.2 - see section 3") == "4.2, 3"
  expect found("§4.2–6") == "4.2 through 4.6"
}

test "each bullet has its own line, however the lines end" (ends: [LineEnd]) {
  text = ends.map(end => "- 4.2{end.written}").join("")
  expect find(text, empty_outline).map(each => each.line) == List.filled_by(ends.size, at => at + 1)
}

test "a range can be written with a figure dash, or with TeX's em dash" {
  expect found("4.2‒4.4, 5.1---5.3") == "4.2 through 4.4, 5.1 through 5.3"
}

test "whatever Unicode calls a dash is read as a hyphen is" {
  text = each("4.2-4.4", "4.2 - 7", "**4.2** (Type 1) - **4.4**", "sections 1-2, 4")
  bounds = unicode.property_ranges("Dash") else panic("Unicode has this property")
  for run in bounds.chunks(2) {
    for code in run[0]..=run[1] {
      expect found(text.replace("-", "{Char(code)}")) == found(text)
    }
  }
}

test "a label may hold several runs of digits" {
  expect found("D6-1234-4.2 through D6-1234-4.4") == "4.2 through 4.4"
  expect found("4.2 through rev2 1234-4.4") == "4.2, 4.4"
}

test "a line that ends in a word such as table hides no reference on the next" {
  expect found("4.1 Load table\n4.2 through 4.4 Not applicable") == "4.1, 4.2 through 4.4"
}

test "capitals are part of a number only if it's used, or is an item" {
  used = Set.of([n("4.2a"), n("4.2a.1"), n("4.3")])
  expect found("4.2A.1 TO 4.3B, 4.2A, 4.2Approval", used) == "4.2a.1 through 4.3, 4.2a, 4.2"
  expect found("4.3AB, 4.9B to 5.1, 4.1 to 4.9B", used) == "4.3, 4.9, 5.1, 4.1 through 4.9"
}

test "the capitals of a short end or in an appendix don't depend on any section's" {
  used = Set.of(["2", "2a", "4.3a", "A", "A.2"].map(text => n(text)))
  expect found("4.1-2AB, 4.1-2B, A.2AB, 4.1-3A", used, :document)
    == "4.1 through 4.2, 4.1 through 4.2, A.2, 4.1 through 4.3a"
  expect found("Per 4.1, test to MIL-STD-810G through 4.4", used) == "4.1, 4.4"
}

test "a measurement is no reference when its unit is joined to it" {
  expect found("Drill 2.5mm to 6.5mm, and load to 4.1-4.5kN") == "4.1"
}

test "a space before a unit makes no difference" {
  unit = each(units)
  text = each("2.5#", "2.5# to 6.5#", "2.5-6.5#", "**2.5#** up to **6.5#**", "4.2 through 6#")
  expect found(text.replace("#", unit)) == found(text.replace("#", " {unit}"))
}

test "a paragraph whose letters spell a unit can still be cited" {
  expect found("4.2lb and 4.3lb", Set.of([n("4.2lb")])) == "4.2lb"
}

test "only a number's last letter can be an item, and only of a paragraph that was used" {
  used = Set.of([n("4"), n("4.2"), n("4.2a"), n("4.2.1"), n("4.4")])
  expect found("4.2b, 4.2ab, 4.2a, section 4c, 4.2-4d", used)
    == "4.2, 4.2a, 4.2a, 4, 4.2 through 4.4"
  expect found("4.2bc, 4.2_a, 4.2b.1, 4.3b", used) == "4.2bc, 4.2_a, 4.2b.1, 4.3b"
  expect found("4.4c through 4.2b; 4.2c through 4.2b", used) == "4.2 through 4.4, 4.2"
  expect found("4.2.1 through 4.2b; 4.2ab to 4.2c", used) == "4.2.1 through 4.2b, 4.2a through 4.2c"
}

test "an item that's written first in a range is read as its paragraph is" {
  used = Set.of(["4", "4a", "4.2", "4.2a", "4.2.1", "4.4"].map(text => n(text)))
  (item, paragraph) = each(("4.2c", "4.2"), ("4.2ab", "4.2a"), ("§4c", "§4"))
  link = each(" through ", "-", " (Type 1) up to ")
  last = each("4.1", "4.2", "4.2.1", "4.2a", "4.2a.1", "4.2b", "4.2d", "4.4", "2a", "4a", "5")
  expect found("{item}{link}{last}", used) == found("{paragraph}{link}{last}", used)
}

test "a capital may be a lettered item, but a unit never is" {
  used = Set.of(["4.2", "4.2a", "4.2h", "4.2m", "4.2mh", "A", "A.1h"].map(text => n(text)))
  expect found("4.2AB, 4.2kN, 4.2mm, 4.2Hz, 4.2MHz, A.1Hz, 4.1-2Hz", used, each(Form.all))
    == "4.2a, 4.1"
}

test "a run of items needs parentheses on the first number, and a dotless number alone in its own" {
  expect found("4.2(a)-(3), 4.2(1)-( 3 ), **4.2**(1) to **(7)**") == "4.2, 4.2, 4.2"
  expect found("between paragraphs 4.2(1) and (7)") == "4.2"
  expect found("4.2 (1)-(3); 4.2(1)-3") == "4.2 through 4.3, 4.2 through 4.3"
  expect found("4.2(1)-(4.4)") == "4.2 through 4.4"
  expect found("4.2(1) through (7 Tests)") == "4.2 through 7"
  expect found("4.2(1) through (section 7)") == "4.2 through 7"
}

test "a cue carries on past a run of items, but not to more items" {
  expect found("paragraphs 4.2(1)-(3) and 5 to 6") == "4.2, 5 through 6"
  expect found("paragraphs 4.2(1)-(3) and (5)-(7)") == "4.2"
  expect found("paragraphs 4.2(1)-(3), (5) through (7)") == "4.2"
  expect found("step 4(1) through (7)") == ""
}

test "in a whole document, 3.0 is section 3" {
  used = Set.of([n("3"), n("3.0a"), n("3.2")])
  expect found("3.0, 9.0, 3.0a, 3.1.0, 3.0 mm, Table 3.0", used, :document) == "3, 9, 3.0a, 3.1.0"
  expect found("3.0b, 3.0B, 3.0(1)-(3), 3.0b to 3.0c", used, :document) == "3, 3, 3, 3"
  expect found("3.0 to 4.0; 4.0-3.0", used, :document) == "3 through 4, 3 through 4"
  expect found(each("3.0 thru 3.2", "3.2 to 3.0", "3.0-2"), used, :document) == "3 through 3.2"
  expect found("3.0, 3.0b", used, :outline) == "3.0, 3.0b"
}

test "in a whole document, a section's letters are read the same with .0 after them" {
  used = Set.of([n("3"), n("3a")])
  text = "SEE 3A# THRU 4#; see 3b#; see 3a# to 3d#".replace("#", each("", ".0"))
  expect found(text, used, :document) == "3a through 4, 3, 3a through 3d"
}

test "marks that close before the range's word don't enclose the range" {
  text = each(
    "(**see 4.2**) to 4.4",
    "(see 4.2 (Type 1)) to 4.4",
    "(see 4.2) to (item 4.4)",
    `(pipe 4.2" to 4.4")`,
    "equation (4.2) to (4.4)",
    "equation (4.2(1)) to (4.4)",
    "(Table **4.2** up to **4.4**)",
    `Table "4.2 Loads" through "4.4 Finish"`,
    "(**4.2** to **4.4** mm)",
  )
  expect found(text) == "4.2, 4.4"
}

test "a range may run between Markdown links" {
  expect found("[Section 4.2](#42-loads) to [Section 4.4](#tests)") == "4.2 through 4.4"
  expect found("[Section 4.2] (4.1) to [Section 4.4]") == "4.2 through 4.4, 4.1"
}
