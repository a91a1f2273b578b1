// Finds the numbers that start with an appendix's letter. A letter by itself is usually a word, so
// it counts only after "Appendix", or where it goes on with a list or a range of such numbers.
part of references

const capitals = ascii_set_where(c => c is 'A'..='Z')

const appendix_cues: List<Text> = ["appendix", "appendices", "appendixes"]
const lettered_cues: List<Text> = cues + appendix_cues

fn cues_for(cited: Number) -> [Text] {
  if cited.is_lettered() { lettered_cues } else { cues }
}

fn Target.has_appendix_of(self, cited: Number) -> Bool {
  @used.has(cited.top()) or @used.has(cited) or @paragraph_of(cited) is not none
}

// Whether the text's last word would run on into what follows it, as "DAT" does into "A.1".
fn ends_in_word(text: Str) -> Bool {
  (_, word) = unicode.split_suffix_where(text.trim_end_chars("_").last_bytes(4), is_alphanumeric)
  not word.is_empty()
}

// A number, and the index of the first one in its list or range.
data Candidate { occurrence: Occurrence, list: Size, is_used: Bool }

// Visits each of a text's capitals in order.
type Letters {
  original: Str,
  text: Text,  // in lower case
  target: read Target,
  opened_at: Map<Size, Size>,  // for each closing parenthesis
  found: List<Candidate> = [],

  // Where the last title that led back to no number ends. Reading it again for each "through X"
  // would take quadratic time.
  dead_end: Size = 0,
}

// As with 4.2A, the later capitals of AA.1 or A.1Ab are small letters only if that's a used number
// or an item of one. But AS is a word, and not an item of A.
fn Letters.occurrence_at(self, start: Size) -> Occurrence? {
  capital = @original[start..start + 1]
  longest = end_of_number(@text, start)
  if number.parse_lettered(capital + @text[start + 1..longest]) is some(cited)
      and @target.takes_capitals(cited, @original, longest)
      and (cited.parts.size > 1 or @target.used.has(cited)) {
    return Occurrence { number: cited, start, end: longest }
  }

  name_end = min(@text.skip(start, part_bytes), longest)
  end = end_of_number(@original, name_end)
  cited = try number.parse_lettered(capital + @text[start + 1..name_end] + @original[name_end..end])
  is_item =
    end == name_end and not capitals.has(@original[end - 1]) and @target.has_appendix_of(cited)
  is_name = name_end == start + 1 or is_item or @target.used.has(cited.top())
  if is_name { Occurrence { number: cited, start, end } } else { none }
}

// Goes back from `link_at` past marks, asides and any title, and returns the list of the number
// that it reaches.
fn Letters.list_before(self, link_at: Size, may_have_title: Bool) -> Size? {
  var end = link_at
  loop {
    leader = try @found.get(@found.partition_point(each => each.occurrence.start < end) - 1)
    gap_start = min(skip_closing(@text, leader.occurrence.end).0, end)
    start = if gap_start < @dead_end <= end { @dead_end } else { gap_start }
    (unread, _) = unicode.split_suffix_where(@text[start..end], c => {
      c is not ')' | '.' | ';' | '0'..='9' and (may_have_title or c.is_space() or is_mark(c))
    })

    if unread.is_empty() {
      return if start == gap_start { leader.list } else { none }
    }

    end = try @opened_at.get(start + unread.size - 1)
  }
}

// Returns the list that a range's word, a dash or a separator carries on to `start`.
fn Letters.list_at(edit self, start: Size) -> Size? {
  lead = strip_cues(@text[..start], lettered_cues, :ignored).0
  (before, may_have_title) = try split_list_link(lead)
  list = @list_before(before.size, may_have_title)
  if list is none and may_have_title { @dead_end = before.size }
  list
}

// In "A.1 through R-A.3", R is a label unless it's an appendix.
fn Letters.drop_label(edit self, start: Size) {
  last = @found.last() else return
  gap = strip_opening_marks(@text[last.occurrence.end..start])
  if not last.is_used and gap.trim_suffix(".").chars.all(is_label_char) { _ = @found.pop() }
}

fn Letters.visit(edit self, start: Size) {
  if ends_in_word(@text[..start]) { return }
  occurrence = @occurrence_at(start) else return
  is_dotted = occurrence.number.parts.size > 1
  (rest_of_word, _) = unicode.split_prefix_where(@text[occurrence.end..], unicode.is_letter)
  if not is_dotted and not rest_of_word.is_empty() { return }

  is_used = @target.has_appendix_of(occurrence.number)
  if is_dotted and is_used { @drop_label(start) }
  has_cue = strip_last_word(strip_opening_marks(@text[..start]), appendix_cues) is not none
  list = @list_at(start)
  if list is not none or has_cue or (is_dotted and is_used) {
    @found.push(Candidate { occurrence, list: list else @found.size, is_used })
  }
}

// An appendix that was never used counts only beside one that was, as in "appendices A through F".
fn find_lettered(text: Str, target: Target) -> List<Occurrence> {
  opened_at = Map.of_pairs(match_parentheses(text).map((open, close) => (close, open)))
  var search = Letters { original: text, text: text.lower_ascii(), target, opened_at }
  for at, byte in text.bytes {
    if capitals.has(byte) { search.visit(at) }
  }

  used_lists = Set.of(search.found.filter_map(each => if each.is_used { each.list } else { none }))
  search.found.filter_map(each => if used_lists.has(each.list) { each.occurrence } else { none })
}

// The 1.2 of A.1.2 is no number of its own.
fn with_lettered(take numerals: List<Occurrence>, text: Str, target: Target) -> List<Occurrence> {
  numerals.append(find_lettered(text, target))
  numerals.sort_by_int(each => each.start)
  var kept = List<Occurrence>()
  for each in take numerals {
    if each.start >= (kept.last()?.end else 0) { kept.push(each) }
  }

  kept
}
