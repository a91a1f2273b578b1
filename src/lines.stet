// Splits a text into lines, whichever system or word processor wrote it.
import unicode

fn is_line_end(c: Char) -> Bool { c is '\r' | '\u{85}' | '\u{2029}' }

// A word processor's soft line break or page break, which starts a line on the page but ends no
// paragraph.
pub fn is_soft_break(c: Char) -> Bool { c is '\u{b}' | '\u{c}' | '\u{2028}' }

// A carriage return that's beside a line feed ends no line of its own.
pub fn split(text: Str) -> List<Str> {
  text.lines().flat_map(line => unicode.split_where(line.trim_chars("\r"), is_line_end))
}
