// Reads a range past what writers add to its plain wording, as in
// "**4.2.** (Type 1 loads) up to and including item **4.4**".
part of references

// A range, and the index of the mention that ends it.
data Span { reference: Reference, last: Int }

// A range that's been read from its first number as far as `at`.
data Unfinished {
  first: read Mention,
  first_index: Int,
  at: Size,
  next: Int,  // the index of the first mention after `at`
  is_in_marks: Bool,
  has_stop: Bool,
  may_have_items: Bool,  // parentheses are joined to the first number
  has_title: Bool = false,
  bracket: Text?,      // the "(see" of "(see 4.2"
  series_depth: Int?,  // how many marks part the first number from a word such as "table"
  closed: Int = 0,     // how many marks have been closed
  has_left_bracket: Bool = false,
  rivals: List<Text> = [],  // how the skipped references opened, if with a word, as "(item " does
}

// In "(**item 4.2** to **item 4.4**)", the asterisks close but the bracket stays open.
fn Unfinished.close(edit self, marks: Str) {
  @closed += count_closing_marks(marks)
  bracket = @bracket else return
  has_inner_marks = bracket[1..].chars.any(is_opening_mark)
  if marks.chars.any(c => c is ')' | ']' or not has_inner_marks) { @has_left_bracket = true }
}

// Whether the closing marks after a number may be its own.
fn Reader.is_in_marks(self, at: Int, mention: Mention) -> Bool {
  gap = @gap_before(at)
  if not has_opening_mark(gap) {
    return mention.is_reference() and has_opening_mark(last_word(gap))
  }

  if mention.is_reference() { return true }

  // The 1 of "Table 4.2(1)" belongs to the number before it, but not that of "4.2 (*1* to §3)".
  opening = gap[skip_closing(gap, 0).0..].trim_start_chars(" ")
  if at == 0 or not opening.starts_with("(") { return true }
  closed = count_closing_marks(@text[mention.end..skip_closing(@text, mention.end).0])
  0 < closed < count_opening_marks(opening)
}

// Returns the innermost bracket that opens before a separate word, with that word. Marks that
// follow a number's full stop are always skipped.
fn Reader.bracket_before(self, at: Int) -> Text? {
  gap = @gap_before(at)
  if has_opening_mark(gap) or @text.get(@mentions[at].end) == '.' { return none }
  word = last_word(gap)
  word[(try word.bytes.find_last_where(c => c is '(' | '['))..]
}

// Reads the first number's own closing marks, and any full stop.
fn Reader.start_range(self, at: Int, first: Mention, series_depth: Int?) -> Unfinished {
  from first

  is_in_marks = @is_in_marks(at, first)
  is_closed = skip_closing_marks(@text, first.end) > first.end
  (end, has_stop) = if is_closed and not is_in_marks {
    (first.end, false)
  } else {
    skip_closing(@text, first.end)
  }

  var range = Unfinished {
    first,
    first_index: at,
    at: end,
    next: at + 1,
    is_in_marks,
    has_stop,
    may_have_items: @text.get(end) == '(',
    bracket: if is_in_marks { @bracket_before(at) } else { none },
    series_depth,
  }

  range.close(@text[first.end..end])
  range
}

// The closing bracket of "(see 4.2)" counts as a title, unless the last number opens in the same
// way, as in "(item 4.2) to (item 4.4)".
fn Reader.is_titled(self, range: Unfinished, last: Int) -> Bool {
  if range.has_title or not range.has_left_bracket { return range.has_title }
  has_twin = last < @mentions.size
    and range.bracket is some(bracket)
    and last_word(@gap_before(last)).ends_with(bracket)
  not has_twin
}

fn Unfinished.allows_title(self, title: Str) -> Bool {
  not @has_stop and @first.can_have_title(title)
}

// In "Table (4.2) to (4.4)" the word names the first number, but in "table (4.2 up to 4.4)" it's
// outside the range. Marks may close after a title, unless they opened in it.
fn Unfinished.is_of_other_series(self, title: Str) -> Bool {
  depth = @series_depth else return false
  (words, marks) = unicode.split_suffix_where(title, is_closing_mark)
  @closed + (if words.chars.any(is_opening_mark) { 0 } else { marks.char_count() }) >= depth
}

fn Reader.gap_to(self, range: Unfinished, last: Int) -> Str {
  @text[range.at..@mentions[last].start]
}

// Returns the word or dash that leads from the range to this mention, and the title before it.
fn Reader.link_to(self, range: Unfinished, last: Int) -> (Str, Link)? {
  if @has_ended_range(last) { return none }
  (title, link) = try split_link_with_additions(@gap_to(range, last), @mentions[last])
  if range.is_of_other_series(title) { return none }
  is_titled = @is_titled(range, last) or not title.is_empty()
  if is_titled and range.has_stop { return none }
  if link.can_follow(range.first, if is_titled { title } else { none }) {
    (title, link)
  } else {
    none
  }
}

// Returns the range if it ends at this mention, and the title that comes before its word.
fn Reader.end_at(self, range: Unfinished, last: Int) -> (Span, Str)? {
  (title, link) = try @link_to(range, last)
  reference = try @target.range_between(range.first, @unmarked(last, @gap_to(range, last)), link)
  (Span { reference, last }, title)
}

fn Reader.continues_word(self, at: Int) -> Bool { @gap_before(at).chars.all(is_label_char) }

// As `end_at`, except that this mention may be part of a later one's label, as in "D6-12-4.4".
fn Reader.end_near(self, range: Unfinished, at: Int) -> (Span, Str)? {
  if @end_at(range, at) is some(ending) { return ending }

  // An appendix's letter is no part of a label, or of a title.
  if @mentions[at].number.is_lettered() { return none }

  // Only a word's first digits look for its end, or a long word would take quadratic time.
  if @mentions[at].is_dotted() or @continues_word(at) { return none }
  var last = at + 1
  while not (try @mentions.get(last)).is_dotted() {
    if not @continues_word(last) { return none }
    last += 1
  }

  (span, title) = try @end_at(range, last)
  if title.find_in(digits) is none { (span, title) } else { none }
}

// What becomes of a last number that the range could end at.
type Verdict = taken | second_choice | left_to_another

fn Reader.judge_end(self, range: Unfinished, span: Span, title: Str) -> Verdict {
  // "Per 5.1, test the loads (see 4.2) through 4.4" runs from 4.2, and not back from 5.1.
  is_backward = span.reference.first < range.first.number
  has_skipped_reference =
    range.next > range.first_index + 1 and @mentions[range.next - 1].is_reference()
  if is_backward and has_skipped_reference and @is_titled(range, span.last) {
    return :left_to_another
  }

  // The range may yet run past the parentheses that it ends in, as "4.2 (through 4.4) to 5.1" does.
  if title.has('(') { return :second_choice }

  // "4.1 or (item 4.2) (Type 1) thru (item 4.4)" runs from 4.2.
  has_rival = range.rivals.any(opening => @gap_before(span.last).ends_with(opening))
  if has_rival { :left_to_another } else { :taken }
}

// Skips each aside in turn, until the text that's left leads to a last number or can't.
fn Reader.find_end(edit self, at: Int, first: Mention, series_depth: Int?) -> Span? {
  var range = @start_range(at, first, series_depth), second_choice: Span? = none
  while range.next < @mentions.size {
    aside = @aside_ahead(range)
    if aside is some(items) and @ends_items(range, items) {
      @note_items(range)
      if @skip_past(edit range, items) { continue }
      break
    }

    if aside?.holds_next != false and @end_near(range, range.next) is some((span, title)) {
      match @judge_end(range, span, title) {
        :taken => return span
        :second_choice => second_choice = second_choice else span
        :left_to_another => break
      }
    }

    if not @skip_aside(edit range, aside else break) { break }
  }

  second_choice
}

// Returns the range with any additions that starts at this mention, and notes where it ends.
fn Reader.find_span(edit self, at: Int, first: Mention) -> Span? {
  if @notes[at].is_last_item { return none }
  span = if first.is_something_else and not @mentions[at].is_something_else {
    // Marks part it from a word such as "table". The search finds out whether they're its own.
    gap = @gap_before(at)
    marks = gap[strip_opening_marks(gap).size..]
    try @find_end(at, @unmarked(at, marks), count_opening_marks(marks))
  } else {
    try @find_end(at, first, none)
  }

  @notes[span.last].ends_range = true
  @notes[span.last].passes_on_cue = @notes[at].passes_on_cue
  span
}
