// Does each job that differs between an outline and a whole document, so that main needn't ask
// which it has.
import ./document { Document }
import ./draft { Draft }
import ./form { Form }
import ./outline { Outline }
import ./outline_lines

// How a file sets out its paragraphs. A whole document keeps all of its text, to be written back.
pub type Layout = outline | document(Document)

fn in_document(take parsed: (Draft, Document)) -> (Draft, Layout) {
  (written, whole) = take parsed
  (written, :document(whole))
}

pub fn parse_approved(text: Str, form: Form) -> (Draft, Layout) {
  match form {
    :outline => (outline_lines.parse(text), :outline)
    :document => in_document(document.parse_approved(text))
  }
}

// Reads a revision of the approved file that has this layout.
pub fn Layout.parse_revision(self, text: Str) -> (Draft, Layout) {
  match self {
    :outline => (outline_lines.parse(text), :outline)
    :document(approved) => in_document(approved.parse_revision(text))
  }
}

// Refuses the approved file's lines that can only be judged by its numbers.
pub fn Layout.check_approved(self, approved: Outline) {
  if self is :document(whole) { whole.check_indented_lines(approved, approved) }
}

// Refuses a revision's lines that can only be judged by its new numbers. `text` is the revision.
pub fn Layout.check_revision(self, text: Str, numbered: Outline, approved: Outline) {
  if self is :document(whole) {
    whole.check_indented_lines(numbered, approved)
    whole.check_new_names(text, numbered)
  }
}

// Writes the revision with its new numbers.
pub fn Layout.text(self, numbered: Outline) -> Text {
  match self {
    :outline => numbered.text()
    :document(whole) => whole.text(numbered)
  }
}
