// freeze APPROVED REVISED [CITING...] [--document] [--capitals] [--out FILE]
//
// Numbers a revised outline or document without disturbing the approved numbers, and reports the
// references whose meaning has changed. As diff does, it exits with 1 if anything needs review, and
// with 2 if it couldn't do its job.
import cli
import io
import system
import ./document { Document }
import ./draft { Draft, Form }
import ./impact { Changes }
import ./mixups
import ./numbering
import ./outline { Outline }
import ./report { Report }
import ./spelling { Case }
import ./strverscmp

// The outline that's printed or saved is the one that `revise` returned.
claim before write_results(_, written, _, _) {
  last numbering.revise returned numbered and identical(numbered, written)
}

// No outline is printed or saved until glibc has confirmed the order of all its numbers, as
// they're spelled.
claim before write_results(_, written, _, _) {
  last strverscmp.confirm_order(numbers, spellings) returned _
    and identical(spellings, written.spellings)
    and numbers == written.paragraphs.map(paragraph => paragraph.number)
}

// References are expanded in the outline that `revise` was given and the one that it returned, and
// each paragraph is traced by the number that the revision left on it.
claim before Changes.new(earlier, later, origins) {
  last numbering.revise(approved, revised, _) returned numbered
    and identical(earlier, approved)
    and identical(later, numbered)
    and origins == revised.entries.map(entry => entry.label)
}

// A document that had paragraphs is never printed or saved with none.
claim before write_results(_, written, _, _) {
  last outline.as_approved returned approved
    and (approved.paragraphs.is_empty() or not written.paragraphs.is_empty())
}

// Nor is a whole document, in which every heading may have been taken for text.
claim before write_results(_, written, whole, _) {
  whole is none or not written.paragraphs.is_empty()
}

// There's no other way to save or print one. cli prints only its own messages, such as the help.
claim never uses files except [files.read, write_results]
claim never uses Stdout except [write_results, cli.read, cli.report]

// Numbers the new paragraphs of an approved document, and reports the references that changed.
data Options {
  approved: cli.File,      // the numbered outline that other documents cite
  revised: cli.File,       // an edited copy of it, with + before each new paragraph
  citing: List<cli.File>,  // text files that cite the document, whose references are checked too
  document: Bool,          // APPROVED and REVISED are whole documents, and not outlines
  capitals: Bool,          // letter insertions as 4.2A, and not as 4.2a
  out: cli.File?,          // save the numbered outline here, and print only the report
}

Options is cli.Cli {
  approved as "APPROVED", revised as "REVISED", citing as "CITING", out as "--out FILE"
}

type Failure { message: Text }

fn failure_in(file: cli.File, mistake: draft.Mistake, form: Form) -> Failure {
  Failure { message: "{file}:{mistake.line}: {mistake.explain(form)}" }
}

fn read(file: cli.File) -> Text {
  text = io.read_text(file.path()) catch e { fail Failure { message: "{e.unquoted()}" } }

  // UTF-16 can pass for UTF-8, but its zero bytes would hide every reference.
  if text.has(0) { fail Failure { message: "{file}: it isn't UTF-8 text" } }
  text
}

// The approved outline is the only record of the old numbers, and a second run needs the revised
// one as it was.
fn check_inputs_are_safe(options: Options) {
  out = options.out else return
  for input in [options.approved, options.revised] + options.citing {
    is_same = io.is_same_file(input.path(), out.path()) catch e {
      fail Failure { message: "{e.unquoted()}" }
    }

    if is_same { fail Failure { message: "--out would overwrite {input}" } }
  }
}

// Returns the paragraphs, and for a whole document, how it's written.
fn parse(text: Str, form: Form, approved: Document?) -> (Draft, Document?) {
  match form {
    :outline => (draft.parse(text), none)
    :document => document.parse(text, approved)
  }
}

fn write_results(out: Path?, numbered: Outline, whole: Document?, findings: Report) {
  text = if whole is some(revised) { revised.text(numbered) } else { numbered.text() }
  if out is not none {
    io.save_or_print(out, add => add(text))
    io.write_stdout(findings.text())
  } else {
    io.write_stdout("{text}\n{findings.text()}")
  }
}

// Returns true if anything in the report needs review.
fn run(options: Options) -> Bool {
  check_inputs_are_safe(options)
  form: Form = if options.document { :document } else { :outline }
  approved_text = read(options.approved)
  (approved_draft, approved_document) = parse(approved_text, form, none) catch e {
    fail failure_in(options.approved, e, form)
  }

  approved = outline.as_approved(approved_draft, form) catch e {
    fail failure_in(options.approved, e, form)
  }

  if approved_document is some(whole) {
    whole.check_indented_lines(approved, approved) catch e {
      fail failure_in(options.approved, e, form)
    }
  }

  revised_text = read(options.revised)
  (revised, revised_document) = parse(revised_text, form, approved_document) catch e {
    fail failure_in(options.revised, e, form)
  }

  if revised.entries.is_empty() and not approved.paragraphs.is_empty() {
    fail Failure {
      message: "{options.revised}: it has no paragraphs, which would retire every approved number",
    }
  }

  if revised.entries.is_empty() and form == :document {
    fail Failure { message: "{options.revised}: it has no paragraphs" }
  }

  case: Case = if options.capitals { :capitals } else { :small }
  numbered = numbering.revise(approved, revised, case) catch e {
    fail failure_in(options.revised, e, form)
  }

  strverscmp.confirm_order(numbered.numbers(), numbered.spellings) catch e {
    mistake = draft.Mistake {
      line: revised.entries[e.at].line,
      message: "strverscmp doesn't sort {e.earlier} before {e.later}",
      other_line: revised.entries[e.at - 1].line,
    }

    fail failure_in(options.revised, mistake, form)
  }

  if revised_document is some(whole) {
    whole.check_indented_lines(numbered, approved) catch e {
      fail failure_in(options.revised, e, form)
    }

    whole.check_new_names(revised_text, numbered) catch e {
      fail failure_in(options.revised, e, form)
    }
  }

  changes = Changes(approved, numbered, revised.entries.map(entry => entry.label))
  var findings = Report(changes, numbered.spellings, form)
  for mixup in mixups.find(approved, revised.entries) { findings.warn_of(mixup, numbered) }
  if revised_document is some(whole) {
    findings.check_revised("{options.revised}", whole)
  } else {
    findings.check_outline(numbered)
  }

  for file in options.citing { findings.check_citing("{file}", read(file)) }

  write_results(options.out?.path(), numbered, revised_document, findings) catch e {
    fail Failure { message: "the output is incomplete: {e.unquoted()}" }
  }

  findings.needs_review()
}

fn main() -> u8 {
  options = cli.read<Options>("freeze") catch e { return cli.report(e) }
  needs_review = run(options) catch failure {
    return io.report(2, "freeze: {system.unquoted_line(failure.message)}")
  }

  if needs_review { 1 } else { 0 }
}
