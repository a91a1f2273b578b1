// Paragraph numbers such as 4.2a.1, and their order.
import ./chars { digits }

// The letters of an inserted paragraph. A suffix never ends with `_`, which sorts before `a`, and
// so there's room for another between any two.
pub type Suffix = List<u8> where it.all(c => c is 'a'..='z' | '_') and it.last() != '_'

pub const letter_count = 26

// What stands between two dots, such as the 2a of 4.2a.1. An appendix has a capital letter for its
// whole, where A is 0, and sorts after every section.
pub data Part { is_letter: Bool = false, whole: Int, suffix: Suffix = [] }
  where whole >= 0 and (not is_letter or whole < letter_count)

Part is Ordered

// The order of the parts is the reading order: 4.2, 4.2.1, 4.2a, 4.10.
pub data Number { parts: List<Part> } where parts.size > 0

Number is Ordered

Part is Shown {
  fn text(self) -> Text {
    suffix = @suffix.utf8_lossy()
    if @is_letter { "{Char('A' + u8(@whole))}{suffix}" } else { "{@whole}{suffix}" }
  }
}

Number is Shown {
  fn text(self) -> Text { @parts.map(part => "{part}").join(".") }
}

// Leading zeros are refused, since strverscmp reads them as a fraction. 2A is read as 2a.
fn parse_part(text: [u8]) -> Part? {
  letters_at = text.skip(0, digits)
  if letters_at > 1 and text[0] == '0' { return none }
  whole = try text[..letters_at].parse_digits(10)
  Part { whole: try Int.of(whole), suffix: try Suffix.of(text[letters_at..].lower_ascii()) }
}

pub fn parse(text: Str) -> Number? {
  var parts = List<Part>()
  for piece in text.bytes.split('.') { parts.push(try parse_part(piece)) }
  if parts.is_empty() { none } else { Number { parts } }
}

// Reads the number of an appendix or of a paragraph in one, such as Aa or A.1.
pub fn parse_lettered(text: Str) -> Number? {
  (name, rest) = text.cut('.')
  capital = try name.get(0)
  if capital is not 'A'..='Z' { return none }

  suffix = try Suffix.of(copy name.bytes[1..])
  var parts: List<Part> = [Part { is_letter: true, whole: capital - 'A', suffix }]
  if rest is some(below) { parts.extend((try parse(below)).parts) }
  Number { parts }
}

pub fn Number.is_lettered(self) -> Bool { @parts[0].is_letter }

// The section or appendix that this paragraph is, or is in.
pub fn Number.top(self) -> Number { Number { parts: [@parts[0]] } }

// The parts that this number shares with its parent and its siblings.
pub fn Number.stem(self) -> [Part] { @parts[..@parts.size - 1] }

pub fn Number.last(self) -> Part { @parts[@parts.size - 1] }

// 4.2ab becomes 4.2a. Returns none for 4.2, and for 4.2_a, which would leave no number.
pub fn Number.without_last_letter(self) -> Number? {
  Part { is_letter, whole, suffix } = @last()
  if suffix.is_empty() { return none }
  shorter = Part { is_letter, whole, suffix: try Suffix.of(copy suffix[..suffix.size - 1]) }
  Number { parts: @stem() + [shorter] }
}

// 3.0 becomes 3, which is what it means in a whole document. Returns none for 3.1.0 and A.0.
pub fn Number.without_section_zero(self) -> Number? {
  is_section = @parts.size == 2 and @last() == Part { whole: 0 } and not @is_lettered()
  if is_section { @top() } else { none }
}

pub spec fn are_sorted(parts: [Part]) -> Bool {
  every j, later in parts {
    every i in 0..j { parts[i] <= later }
  }
}

pub fn count_below(parts: [Part], limit: Part) -> Size {
  proved require are_sorted(parts)
  claim result <= parts.size
  claim every at, part in parts { (at < result) == (part < limit) }

  parts.partition_point(part => part < limit)
}
