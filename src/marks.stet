// The marks that may stand around a number: quotation marks, asterisks, backticks and brackets.
part of references

fn is_opening_mark(c: Char) -> Bool { c is '"' | '\'' | '“' | '‘' | '*' | '`' | '[' | '(' }

fn is_closing_mark(c: Char) -> Bool { c is '"' | '\'' | '”' | '’' | '*' | '`' | ']' | ')' }

fn is_mark(c: Char) -> Bool { is_opening_mark(c) or is_closing_mark(c) }

fn skip_closing_marks(text: Str, at: Size) -> Size {
  at + unicode.split_prefix_where(text[at..], is_closing_mark).0.size
}

fn count_marks(text: Str, is_counted: fn(Char) -> Bool) -> Int {
  var count = 0
  for c in text.chars {
    if is_counted(c) { count += 1 }
  }

  count
}

fn count_closing_marks(text: Str) -> Int { count_marks(text, is_closing_mark) }

// Returns where a number's closing marks end, and whether there's a full stop among them.
fn skip_closing(text: Str, number_end: Size) -> (Size, Bool) {
  at = skip_closing_marks(text, number_end)
  if text.get(at) == '.' { (skip_closing_marks(text, at + 1), true) } else { (at, false) }
}

// Whether there's an opening mark since the text's last space, as before the number of "[SRD-4.2]".
fn has_opening_mark(text: Str) -> Bool {
  unicode.split_suffix_where(text, c => not c.is_space()).1.chars.any(is_opening_mark)
}

fn count_opening_marks(text: Str) -> Int { count_marks(text, is_opening_mark) }

fn strip_opening_marks(text: Str) -> Str {
  unicode.split_suffix_where(text, c => is_opening_mark(c) or c.is_space()).0
}

// Returns where the closing marks after a number end, if they're its own. The parentheses of
// "(4.2 up to 4.4) seconds later" aren't, since none opens in the gap before 4.4.
fn skip_own_marks(text: Str, gap: Str, number_end: Size) -> Size {
  end = skip_closing_marks(text, number_end)
  are_own =
    end == number_end or count_closing_marks(text[number_end..end]) <= count_opening_marks(gap)
  if are_own { end } else { number_end }
}

// The word before a number, with any marks that are joined to its start.
fn last_word(gap: Str) -> Str {
  unicode.split_suffix_where(strip_opening_marks(gap), c => not c.is_space()).1
}

// Maps where each pair of parentheses opens to where it closes.
fn match_parentheses(text: Str) -> Map<Size, Size> {
  var pairs = Map<Size, Size>(), unclosed = List<Size>()
  for at, byte in text.bytes {
    if byte == '(' { unclosed.push(at) }
    if byte == ')' and unclosed.pop() is some(open) { pairs[open] = at }
  }

  pairs
}
