// Splits a text into lines, whichever system or word processor wrote it.
import unicode

fn is_line_end(c: Char) -> Bool { c is '\r' | '\u{85}' | '\u{2029}' }

// A word processor's soft line break or page break, which starts a line on the page but ends no
// paragraph.
pub fn is_soft_break(c: Char) -> Bool { c is '\u{b}' | '\u{c}' | '\u{2028}' }

// A carriage return that's beside a line feed ends no line of its own.
pub fn split(text: Str) -> List<Str> {
  text.lines().flat_map(line => unicode.split_where(line.trim_chars("\r"), is_line_end))
}

// Only a text's last line can have an empty end.
pub data Line { content: Str, end: Str }

// Parts a run of CRs and LFs into line ends. Of the CRs after it, each LF takes as many as the last
// one does, so that CR LF and LF CR both stay whole when they're repeated.
fn split_ends(run: Str) -> List<Str> {
  last_feed = run.find_last('\n') else return List.filled(run.size, run[..1])
  trailing = run.size - last_feed - 1
  var ends = List<Str>(), rest = run
  while rest.find('\n') is some(feed) {
    size = min(rest.skip(feed + 1, "\r"), feed + 1 + trailing)
    ends.push(rest[..size])
    rest = rest[size..]
  }

  ends
}

// As `split`, except that every byte of the text is in one of the lines.
pub fn split_exactly(text: Str) -> List<Line> {
  var found = List<Line>(), rest = text
  while not rest.is_empty() {
    (content, after) = unicode.split_prefix_where(rest, c => c != '\n' and not is_line_end(c))
    run = after[..after.skip(0, ascii_set("\r\n"))]
    if run.is_empty() {
      end = after[..after.bytes.decode_char(0)?.1 else 0]
      found.push(Line { content, end })
      rest = after[end.size..]
    } else {
      for at, end in split_ends(run) {
        found.push(Line { content: if at == 0 { content } else { "" }, end })
      }

      rest = after[run.size..]
    }
  }

  found
}
