// Reads a range past what writers add to its plain wording, as in
// "**4.2.** (Type 1 loads) up to and including item **4.4**".
part of references

// A range, and the index of the mention that ends it.
data Span { reference: Reference, last: Int }

// A range that's been read from its first number as far as `at`.
data Unfinished {
  first: read Mention,
  at: Size,
  has_stop: Bool,
  has_title: Bool = false,
  bracket: Text?,      // the "(see" of "(see 4.2"
  series_depth: Int?,  // how many marks part the first number from a word such as "table"
  closed: Int = 0,     // how many marks have been closed
  has_left_bracket: Bool = false,
}

// In "(**item 4.2** to **item 4.4**)", the asterisks close but the bracket stays open.
fn Unfinished.close(edit self, marks: Str) {
  @closed += count_closing_marks(marks)
  bracket = @bracket else return
  has_inner_marks = bracket[1..].chars.any(is_opening_mark)
  if marks.chars.any(c => c is ')' | ']' or not has_inner_marks) { @has_left_bracket = true }
}

// Where a pair of parentheses opens and closes.
data Pair { open: Size, close: Size }

// Several numbers may skip the same parentheses, as 3.1 and 4 do in "3.1, then (4) (Type 1) to §6".
// With no limit, "(1) (2) (3)…" would take quadratic time.
const max_skips_to = 8

// The next number opens in the same way, as in "(item 4.2) to (item 4.4)".
fn Reader.has_twin(self, at: Int, opening: Str) -> Bool {
  next = @mentions.get(at + 1) else return false
  gap = @gap_before(at + 1)
  gap.ends_with(opening)
    and split_link_with_additions(gap[skip_closing(gap, 0).0..], next) is not none
}

// Whether the closing marks after a number may be its own.
fn Reader.is_in_marks(self, at: Int, mention: Mention) -> Bool {
  gap = @gap_before(at)
  if not has_opening_mark(gap) {
    return mention.is_reference() and has_opening_mark(last_word(gap))
  }

  if mention.is_reference() { return true }

  // The 1 of "Table 4.2(1)" belongs to the number before it, but not that of "4.2 (*1* to §3)".
  opening = gap[skip_closing(gap, 0).0..].trim_start_chars(" ")
  if at == 0 or not opening.starts_with("(") { return true }
  closed = count_closing_marks(@text[mention.end..skip_closing(@text, mention.end).0])
  0 < closed < count_opening_marks(opening)
}

// Returns the innermost bracket that opens before a separate word, with that word. Marks that
// follow a number's full stop are always skipped.
fn Reader.bracket_before(self, at: Int) -> Text? {
  gap = @gap_before(at)
  if has_opening_mark(gap) or @text.get(@mentions[at].end) == '.' { return none }
  word = last_word(gap)
  word[(try word.bytes.find_last_where(c => c is '(' | '['))..]
}

// The closing bracket of "(see 4.2)" counts as a title, unless the last number opens in the same
// way, as in "(item 4.2) to (item 4.4)".
fn Reader.is_titled(self, range: Unfinished, last: Int) -> Bool {
  if range.has_title or not range.has_left_bracket { return range.has_title }
  has_twin = last < @mentions.size
    and range.bracket is some(bracket)
    and last_word(@gap_before(last)).ends_with(bracket)
  not has_twin
}

// In "Table (4.2) to (4.4)" the word names the first number, but in "table (4.2 up to 4.4)" it's
// outside the range. Marks may close after a title, unless they opened in it.
fn Unfinished.is_of_other_series(self, title: Str) -> Bool {
  depth = @series_depth else return false
  (words, marks) = unicode.split_suffix_where(title, is_closing_mark)
  @closed + (if words.chars.any(is_opening_mark) { 0 } else { marks.char_count() }) >= depth
}

fn Reader.first_pair(self, start: Size, end: Size) -> Pair? {
  for open in start..end {
    if @text[open] == '(' and @parentheses.get(open) is some(close) { return Pair { open, close } }
  }

  none
}

// Returns what's before a reference in its parentheses, if nothing but its own aside is after it.
fn Reader.opening_of(self, range: Unfinished, aside: Pair, at: Int) -> Text? {
  inner = @unmarked(at, @text[range.at..@mentions[at].start], range.first.is_cued())
  text = @text[..aside.close + 1]
  var end = skip_closing(text, inner.end).0
  if end < aside.close and @first_pair(end, end + 2) is some(own_aside) {
    end = skip_closing_marks(text, own_aside.close)
  }

  if inner.is_reference() and end == text.size { @text[aside.open..inner.start] } else { none }
}

// Whether parentheses are only the marks of the reference in them, which may then start a range
// of its own, as in "4.1 and (4.2) through 4.4". In "4.2 (4.1) through 4.4" they're an aside.
fn Reader.only_marks(self, range: Unfinished, opening: Str, at: Int) -> Bool {
  is_straight_after =
    range.first.is_reference() and not range.has_stop and not @is_titled(range, at + 1)
  @has_twin(at, opening) or (not is_straight_after and not opening.chars.any(c => c.is_space()))
}

fn Reader.gap_to(self, range: Unfinished, last: Int) -> Str {
  @text[range.at..@mentions[last].start]
}

// Returns the word or dash that leads from the range to this mention, and the title before it.
fn Reader.link_to(self, range: Unfinished, last: Int) -> (Str, Link)? {
  if @has_ended_range(last) { return none }
  (title, link) = try split_link_with_additions(@gap_to(range, last), @mentions[last])
  if range.is_of_other_series(title) { return none }
  is_titled = @is_titled(range, last) or not title.is_empty()
  if is_titled and range.has_stop { return none }
  if link.can_follow(range.first, if is_titled { title } else { none }) {
    (title, link)
  } else {
    none
  }
}

// Returns the range if it ends at this mention, and the title that comes before its word.
fn Reader.end_at(self, range: Unfinished, last: Int) -> (Span, Str)? {
  (title, link) = try @link_to(range, last)
  reference = try @target.range_between(range.first, @unmarked(last, @gap_to(range, last)), link)
  (Span { reference, last }, title)
}

// Whether the mention has no dot, and is alone in parentheses but for any marks.
fn Reader.looks_like_item(self, at: Int) -> Bool {
  mention = @mentions.get(at) else return false
  if mention.is_dotted() { return false }
  gap = @gap_before(at)
  closing =
    unicode.split_prefix_where(@text[mention.end..], c => is_closing_mark(c) or c.is_space()).0
  gap[strip_opening_marks(gap).size..].has('(') and closing.has(')')
}

// Notes that the mention at `last` ends a run of items of the range's first number, which is at
// `at`.
fn Reader.note_items(edit self, at: Int, range: Unfinished, last: Int) {
  item = @unmarked(last, @gap_to(range, last))
  @notes[at].has_cited_items =
    not range.first.is_something_else and (range.first.is_reference() or item.is_cued())
  @notes[last].ends_range = true
  @notes[last].is_last_item = true
  @notes[last].passes_on_cue = @notes[at].passes_on_cue
}

fn Unfinished.allows_title(self, title: Str) -> Bool {
  not @has_stop and @first.can_have_title(title)
}

fn Reader.continues_word(self, at: Int) -> Bool { @gap_before(at).chars.all(is_word_char) }

// As `end_at`, except that this mention may be part of a later one's label, as in "D6-12-4.4".
fn Reader.end_near(self, range: Unfinished, at: Int) -> (Span, Str)? {
  if @end_at(range, at) is some(ending) { return ending }

  // An appendix's letter is no part of a label, or of a title.
  if @mentions[at].number.is_lettered() { return none }

  // Only a word's first digits look for its end, or a long word would take quadratic time.
  if @mentions[at].is_dotted() or @continues_word(at) { return none }
  var last = at + 1
  while not (try @mentions.get(last)).is_dotted() {
    if not @continues_word(last) { return none }
    last += 1
  }

  (span, title) = try @end_at(range, last)
  if title.find_in(digits) is none { (span, title) } else { none }
}

// Skips each aside in turn, until the text that's left leads to a last number or can't. The "-(3)"
// of "4.2(1)-(3)" is skipped as one.
fn Reader.find_end(edit self, at: Int, first: Mention, series_depth: Int?) -> Span? {
  is_in_marks = @is_in_marks(at, first)
  is_closed = skip_closing_marks(@text, first.end) > first.end
  (end, has_stop) = if is_closed and not is_in_marks {
    (first.end, false)
  } else {
    skip_closing(@text, first.end)
  }

  bracket = if is_in_marks { @bracket_before(at) } else { none }
  var range = Unfinished { first, at: end, has_stop, bracket, series_depth }, next = at + 1
  range.close(@text[first.end..end])
  may_have_items = @text.get(end) == '('

  // A range that ends inside the parentheses, as in "4.2 (through 4.4)", is the second choice.
  var inside: Span? = none

  // How the skipped references opened. "4.1 or (item 4.2) (Type 1) thru (item 4.4)" runs from 4.2.
  var rivals = List<Text>()
  while @mentions.get(next) is some(right) {
    aside = @first_pair(range.at, right.start)
    holds_right = aside is some(pair) and pair.close > right.start
    is_last_item = may_have_items
      and holds_right
      and @looks_like_item(next)
      and @link_to(range, next) is not none
    if is_last_item {
      @note_items(at, range, next)
    } else if (aside is none or holds_right) and @end_near(range, next) is some((span, title)) {
      // "Per 5.1, test the loads (see 4.2) through 4.4" runs from 4.2, and not back from 5.1.
      is_backward = span.reference.first < first.number
      if is_backward
          and @is_titled(range, span.last)
          and next > at + 1
          and @mentions[next - 1].is_reference() {
        break
      }

      if not title.has('(') {
        if rivals.any(opening => @gap_before(span.last).ends_with(opening)) { break }
        return span
      }

      inside = inside else span
    }

    pair = aside else break
    title = unicode.trim(@text[range.at..pair.open])
    if not title.is_empty() and not is_last_item {
      if not range.allows_title(title) { break }
      range.has_title = true
    }

    if holds_right {
      if not is_last_item and @opening_of(range, pair, next) is some(opening) {
        if @only_marks(range, opening, next) { break }
        if opening.chars.any(c => c.is_space()) { rivals.push(opening) }
      }

      next = @mentions.partition_point(mention => mention.start < pair.close)
      if next == @notes.size or @notes[next].skips_to == max_skips_to { break }
      @notes[next].skips_to += 1
    }

    range.at = if is_in_marks { skip_closing_marks(@text, pair.close) } else { pair.close + 1 }
    range.close(@text[pair.close + 1..range.at])
  }

  inside
}

// Returns the range with any additions that starts at this mention, and notes where it ends.
fn Reader.find_span(edit self, at: Int, first: Mention) -> Span? {
  if @notes[at].is_last_item { return none }
  span = if first.is_something_else and not @mentions[at].is_something_else {
    // Marks part it from a word such as "table". The search finds out whether they're its own.
    gap = @gap_before(at)
    marks = gap[strip_opening_marks(gap).size..]
    try @find_end(at, @unmarked(at, marks), count_opening_marks(marks))
  } else {
    try @find_end(at, first, none)
  }

  @notes[span.last].ends_range = true
  @notes[span.last].passes_on_cue = @notes[at].passes_on_cue
  span
}
