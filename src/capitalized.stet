// Decides whether the capitals after a number's digits are part of it. 4.2Ab is read as 4.2ab if
// that's a used number, or an item of one. Otherwise the number ends before its first capital.
part of references

// Whether the number is used, or is an item of one that is.
fn Target.has_paragraph_for(self, cited: Number) -> Bool {
  @used.has(@paragraph_of(cited) else cited)
}

// `cited` is what the text spells up to `end`, in small letters. The Hz of 4.2Hz is a unit even if
// there's a 4.2h.
fn Target.takes_capitals(self, cited: Number, text: Str, end: Size) -> Bool {
  if @used.has(@section_of(cited) else cited) { return true }
  @has_paragraph_for(cited) and not starts_with_unit(text[end - cited.last().suffix.size..])
}

fn lower_numbers(text: Str, target: Target) -> Text {
  lowered = text.lower_ascii()
  var respelled = "", end = 0
  while text[end..].find_in(digits) is some(offset) {
    start = end + offset
    respelled.add(text[end..start])
    end = end_of_number(lowered, start)
    is_lowered = lowered[start..end] != text[start..end]
      and number.parse(lowered[start..end]) is some(cited)
      and target.takes_capitals(cited, text, end)
    respelled.add(if is_lowered { lowered[start..end] } else { text[start..end] })
  }

  respelled + text[end..]
}

// The 2A of "4.1-2A", read with its capitals and without them. Only the range can say which is
// meant, since that depends on whether 4.2a is used, and not on 2a.
data ShortEnd { with_capitals: Part, without: Part, size: Size }

// Returns none unless the number that `rest` starts with has capitals, and may be a short end.
fn find_short_end(previous: Mention, gap: Str, rest: Str) -> ShortEnd? {
  suffix_start = rest.skip(0, digits)
  written = rest[..rest.skip(suffix_start, suffix_bytes)].trim_end_chars("_")
  capital = try written.find_in(capitals)
  before = try strip_last_word(strip_opening_marks(gap), dashes)
  follows_first = (previous.is_dotted() or before.has(')')) and not ends_in_word(before)
  if not follows_first or starts_with_unit(rest[suffix_start..]) { return none }

  ShortEnd {
    with_capitals: (try number.parse(written)).last(),
    without: (try number.parse(written[..capital].trim_end_chars("_"))).last(),
    size: written.size,
  }
}

// Returns the number that a range's last is short for.
fn Target.spell_out(self, first: Number, last: Mention) -> Number {
  short = last.short_end else return Number { parts: first.stem() + last.number.parts }
  cited = Number { parts: first.stem() + [short.with_capitals] }
  if @has_paragraph_for(cited) { cited } else { Number { parts: first.stem() + [short.without] } }
}
