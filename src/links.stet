// Decides which words link two numbers: in a plain range, in one with additions, and in a list of
// appendices. All three get their words from `split_link`, and ask `Link.is_bullet` about a dash.
part of references

// "up", "and including" and a label are only added to some links.
table Link | takes_additions: Bool {
  through  | true
  to       | true
  between  | false
  dash     | false
}

const through_words: List<Text> = ["through", "thru"]

const dashes: List<Text> = list_dashes()

// The longest come first, so that each is stripped whole.
fn list_dashes() -> List<Text> {
  var listed: List<Text> = ["---", "--"]
  bounds = unicode.property_ranges("Dash") else panic("Unicode has this property")
  for run in bounds.chunks(2) {
    for code in run[0]..=run[1] { listed.push("{Char(code)}") }
  }

  listed
}

// A cue carries on past these, as in "sections 1 to 3, 5 and 7".
const list_separators: List<Text> =
  dashes + [",", "and", "or", ", and", ", or", "and/or", "&", "to"] + through_words

// Returns what's before the link that the text ends with, and that link.
fn split_link(lead: Str) -> (Str, Link)? {
  if strip_last_word(lead, through_words) is some(before) { return (before, :through) }
  if strip_last_word(lead, ["to"]) is some(before) { return (before, :to) }
  if strip_last_word(lead, ["and"]) is some(before) { return (before, :between) }

  // This is only for speed, since there are many dashes, and all but the hyphen are outside ASCII.
  if lead.bytes.last() is not some('-' | 128..=255) { return none }
  (try strip_last_word(lead, dashes), :dash)
}

// As `split_link`, but the link may be as long as "up to and including".
fn split_long_link(lead: Str) -> (Str, Link)? {
  including = strip_last_word(lead, ["including"])
  rest = if including is some(words) { try strip_last_word(words, ["and"]) } else { lead }
  (before, link) = try split_link(rest)
  if including is not none and not link.takes_additions { return none }
  (if link == :to { strip_last_word(before, ["up"]) else before } else { before }, link)
}

// A dash that starts a line is a bullet, and links nothing. `lead` runs up to the dash, or past it.
fn Link.is_bullet(self, lead: Str) -> Bool {
  if self != :dash { return false }
  spaces = unicode.split_prefix_where(lead, c => c.is_space()).0
  spaces.chars.any(c => c == '\n' or lines.is_soft_break(c))
}

fn Mention.can_have_title(self, title: Str) -> Bool {
  @is_reference() and not title.has('.') and not title.has(';')
}

// Only "through" may follow the first paragraph's title, as in "4.2 Loads through 4.7 Tests".
fn Link.can_follow(self, first: Mention, title: Str?) -> Bool {
  if title is some(words) { return self == :through and first.can_have_title(words) }
  self != :between or strip_last_word(first.lead, ["between"]) is not none
}

// Returns the link between two neighbors in plain wording. Parentheses may come before any link, as
// in "4.2 (Loads) to 4.7", though before "through" they count as a title.
fn plain_link(left: Mention, right: Mention) -> Link? {
  (before, link) = try split_link(right.lead)
  if link.is_bullet(right.lead) or link.is_bullet(right.lead[before.size..]) { return none }
  title = unicode.trim(before)
  is_aside = link != :through and title.starts_with("(") and title.ends_with(")")
  if link.can_follow(left, if title.is_empty() or is_aside { none } else { title }) {
    link
  } else {
    none
  }
}

fn is_hyphen(c: Char) -> Bool { c is '-' | '‐' | '‑' }

fn is_label_char(c: Char) -> Bool { is_alphanumeric(c) or is_hyphen(c) }

fn is_other_series(word: Str) -> Bool {
  name = word[..word.skip(0, letters)].trim_suffix("s")
  other_series.any(series => series.trim_suffix(".") == name)
}

// Returns what's before a label such as "item", "req." or "srd-".
fn strip_label(lead: Str) -> Str? {
  (before, label) = unicode.split_suffix_where(lead.trim_suffix("."), is_label_char)
  is_word = not unicode.split_prefix_where(label, unicode.is_letter).0.is_empty()
  if is_word and not is_other_series(label) { strip_cues(before, cues, :ignored).0 } else { none }
}

// Returns the title and the link that lead to `last`, past its marks, its cue and any label.
fn split_link_with_additions(gap: Str, last: Mention) -> (Str, Link)? {
  lead = strip_cues(gap, cues_for(last.number), :ignored).0
  direct = split_long_link(lead)

  // Only "through" can follow a title, so the "to" of "through to" is a label.
  if direct is some((_, :through) | ("", :to)) { return direct }

  is_apart = not (gap.bytes.last() is some(c) and letters.has(c))
  if last.is_dotted()
      and is_apart
      and strip_label(lead) is some(unlabeled)
      and split_long_link(unlabeled) is some((title, link))
      and link.takes_additions {
    return (title, link)
  }

  (_, link) = try direct
  if link == :to or link.is_bullet(gap) { none } else { direct }
}

// Returns what's before the link or the separator that carries a list on past this text, and
// whether that may end in a title.
fn split_list_link(lead: Str) -> (Str, Bool)? {
  if split_long_link(lead) is some((before, link)) {
    if link.takes_additions { return (before, link == :through) }
    if link.is_bullet(lead[before.size..]) { return none }
  }

  before = try strip_last_word(lead, list_separators)
  (before.trim_suffix("and/").trim_suffix(","), false)
}
