// Takes a range past the parentheses after its first number. They may hold an aside, end a run of
// items, or only be the marks of another reference.
part of references

// Parentheses after a range's first number: where they open and close, and whether the next mention
// is in them.
data Parentheses { open: Size, close: Size, holds_next: Bool }

// Returns where the first pair of parentheses that opens between these places opens and closes.
fn Reader.first_pair(self, start: Size, end: Size) -> (Size, Size)? {
  for open in start..end {
    if @text[open] == '(' and @parentheses.get(open) is some(close) { return (open, close) }
  }

  none
}

fn Reader.aside_ahead(self, range: Unfinished) -> Parentheses? {
  next_start = @mentions[range.next].start
  (open, close) = try @first_pair(range.at, next_start)
  Parentheses { open, close, holds_next: close > next_start }
}

// The next number opens in the same way, as in "(item 4.2) to (item 4.4)".
fn Reader.has_twin(self, at: Int, opening: Str) -> Bool {
  next = @mentions.get(at + 1) else return false
  gap = @gap_before(at + 1)
  gap.ends_with(opening)
    and split_link_with_additions(gap[skip_closing(gap, 0).0..], next) is not none
}

// Returns what's before a reference in its parentheses, if nothing but its own aside is after it.
fn Reader.opening_of(self, range: Unfinished, aside: Parentheses) -> Text? {
  inner = @unmarked(range.next, @gap_to(range, range.next), range.first.is_cued())
  text = @text[..aside.close + 1]
  var end = skip_closing(text, inner.end).0
  if end < aside.close and @first_pair(end, end + 2) is some((_, own_close)) {
    end = skip_closing_marks(text, own_close)
  }

  if inner.is_reference() and end == text.size { @text[aside.open..inner.start] } else { none }
}

// Whether parentheses are only the marks of the reference in them, which may then start a range
// of its own, as in "4.1 and (4.2) through 4.4". In "4.2 (4.1) through 4.4" they're an aside.
fn Reader.only_marks(self, range: Unfinished, opening: Str) -> Bool {
  is_straight_after =
    range.first.is_reference() and not range.has_stop and not @is_titled(range, range.next + 1)
  @has_twin(range.next, opening)
    or (not is_straight_after and not opening.chars.any(c => c.is_space()))
}

// Several numbers may skip the same parentheses, as 3.1 and 4 do in "3.1, then (4) (Type 1) to §6".
// With no limit, "(1) (2) (3)…" would take quadratic time.
const max_skips_to = 8

// Moves the range past the parentheses and the mentions in them. Returns false if it can't go on.
fn Reader.skip_past(edit self, edit range: Unfinished, aside: Parentheses) -> Bool {
  from constants

  if aside.holds_next {
    range.next = @mentions.partition_point(mention => mention.start < aside.close)
    if range.next == @notes.size or @notes[range.next].skips_to == max_skips_to { return false }
    @notes[range.next].skips_to += 1
  }

  range.at = if range.is_in_marks {
    skip_closing_marks(@text, aside.close)
  } else {
    aside.close + 1
  }

  range.close(@text[aside.close + 1..range.at])
  true
}

// As `skip_past`, unless the words before the parentheses can't be a title, or they hold no aside.
fn Reader.skip_aside(edit self, edit range: Unfinished, aside: Parentheses) -> Bool {
  from constants

  title = unicode.trim(@text[range.at..aside.open])
  if not title.is_empty() {
    if not range.allows_title(title) { return false }
    range.has_title = true
  }

  if aside.holds_next and @opening_of(range, aside) is some(opening) {
    if @only_marks(range, opening) { return false }
    if opening.chars.any(c => c.is_space()) { range.rivals.push(opening) }
  }

  @skip_past(edit range, aside)
}

// Whether the mention has no dot, and is alone in parentheses but for any marks.
fn Reader.looks_like_item(self, at: Int) -> Bool {
  mention = @mentions.get(at) else return false
  if mention.is_dotted() { return false }
  gap = @gap_before(at)
  closing =
    unicode.split_prefix_where(@text[mention.end..], c => is_closing_mark(c) or c.is_space()).0
  gap[strip_opening_marks(gap).size..].has('(') and closing.has(')')
}

// Whether the parentheses end a run of the first number's items, as "(3)" does in "4.2(1)-(3)".
fn Reader.ends_items(self, range: Unfinished, aside: Parentheses) -> Bool {
  range.may_have_items
    and aside.holds_next
    and @looks_like_item(range.next)
    and @link_to(range, range.next) is not none
}

// Notes that the next mention ends a run of items of the range's first number.
fn Reader.note_items(edit self, range: Unfinished) {
  (at, last) = (range.first_index, range.next)
  item = @unmarked(last, @gap_to(range, last))
  @notes[at].has_cited_items =
    not range.first.is_something_else and (range.first.is_reference() or item.is_cued())
  @notes[last].ends_range = true
  @notes[last].is_last_item = true
  @notes[last].passes_on_cue = @notes[at].passes_on_cue
}
