// Why a line of the approved or the revised file is refused.
import ./form { Form }

pub data Mistake {
  line: Int,
  message: Text,
  advises_indenting: Bool = true,  // in a whole document, indenting would make the line text
  other_line: Int? = none,         // an earlier paragraph, which may be the one that's at fault
}

// In a whole document, what looks like a paragraph may only be a wrapped line.
pub fn Mistake.explain(self, form: Form) -> Text {
  if form == :outline or not @advises_indenting { return @message }
  other = @other_line else return "{@message}; indent the line if it's text"
  "{@message}; indent line {other} or line {@line} if it's text"
}

// Both forms refuse a line that hides another, which starts with this word.
pub fn hidden_line(word: Str, line: Int) -> Mistake {
  Mistake {
    line,
    message: "{word} follows a soft line break or a page break; use a line end or a space",
    advises_indenting: false,
  }
}
