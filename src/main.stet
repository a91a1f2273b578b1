// freeze APPROVED REVISED [CITING...] [--document] [--capitals] [--out FILE]
//
// Numbers a revised outline or document without disturbing the approved numbers, and reports the
// references whose meaning has changed. As diff does, it exits with 1 if anything needs review, and
// with 2 if it couldn't do its job.
import cli
import io
import system
import ./draft { Draft }
import ./form { Form }
import ./impact { Changes }
import ./layout { Layout }
import ./mistake { Mistake }
import ./mixups
import ./numbering
import ./outline { Outline }
import ./report { Report }
import ./spelling { Case }
import ./strverscmp

// The outline that's printed or saved is the one that `revise` returned.
claim before write_results(_, written, _, _) {
  last numbering.revise returned numbered and identical(numbered, written)
}

// No outline is printed or saved until glibc has confirmed the order of all its numbers, as
// they're spelled.
claim before write_results(_, written, _, _) {
  last strverscmp.confirm_order(numbers, spellings) returned _
    and identical(spellings, written.spellings)
    and numbers == written.paragraphs.map(paragraph => paragraph.number)
}

// References are expanded in the outline that `revise` was given and the one that it returned, and
// each paragraph is traced by the number that the revision left on it.
claim before Changes.new(earlier, later, origins) {
  last numbering.revise(approved, revised, _) returned numbered
    and identical(earlier, approved)
    and identical(later, numbered)
    and origins == revised.entries.map(entry => entry.label)
}

// A document that had paragraphs is never printed or saved with none.
claim before write_results(_, written, _, _) {
  last outline.as_approved returned approved
    and (approved.paragraphs.is_empty() or not written.paragraphs.is_empty())
}

// Nor is a whole document, in which every heading may have been taken for text.
claim before write_results(_, written, written_as, _) {
  written_as is :outline or not written.paragraphs.is_empty()
}

// There's no other way to save or print one. cli prints only its own messages, such as the help.
claim never uses files except [files.read, write_results]
claim never uses Stdout except [write_results, cli.read, cli.report]

// Numbers the new paragraphs of an approved document, and reports the references that changed.
data Options {
  approved: cli.File,      // the numbered outline that other documents cite
  revised: cli.File,       // an edited copy of it, with + before each new paragraph
  citing: List<cli.File>,  // text files that cite the document, whose references are checked too
  document: Bool,          // APPROVED and REVISED are whole documents, and not outlines
  capitals: Bool,          // letter insertions as 4.2A, and not as 4.2a
  out: cli.File?,          // save the numbered outline here, and print only the report
}

Options is cli.Cli {
  approved as "APPROVED", revised as "REVISED", citing as "CITING", out as "--out FILE"
}

type Failure { message: Text }

fn failure_in(file: cli.File, mistake: Mistake, form: Form) -> Failure {
  Failure { message: "{file}:{mistake.line}: {mistake.explain(form)}" }
}

fn read(file: cli.File) -> Text {
  text = io.read_text(file.path()) catch e { fail Failure { message: "{e.unquoted()}" } }

  // UTF-16 can pass for UTF-8, but its zero bytes would hide every reference.
  if text.has(0) { fail Failure { message: "{file}: it isn't UTF-8 text" } }
  text
}

// The approved outline is the only record of the old numbers, and a second run needs the revised
// one as it was.
fn check_inputs_are_safe(options: Options) {
  out = options.out else return
  for input in [options.approved, options.revised] + options.citing {
    is_same = io.is_same_file(input.path(), out.path()) catch e {
      fail Failure { message: "{e.unquoted()}" }
    }

    if is_same { fail Failure { message: "--out would overwrite {input}" } }
  }
}

fn read_approved(file: cli.File, form: Form) -> (Outline, Layout) {
  (written, written_as) = layout.parse_approved(read(file), form)
  approved = outline.as_approved(written, form)
  written_as.check_approved(approved)
  (approved, written_as)
}

// Only an outline may be empty, and only if the approved one is.
fn check_has_paragraphs(file: cli.File, revised: Draft, written_as: Layout, approved: Outline) {
  retires_all = not approved.paragraphs.is_empty()
  if revised.entries.is_empty() and (retires_all or written_as is :document(_)) {
    harm = if retires_all { ", which would retire every approved number" } else { "" }
    fail Failure { message: "{file}: it has no paragraphs{harm}" }
  }
}

fn check_order(revised: Draft, numbered: Outline) {
  strverscmp.confirm_order(numbered.numbers(), numbered.spellings) catch e {
    fail Mistake {
      line: revised.entries[e.at].line,
      message: "strverscmp doesn't sort {e.earlier} before {e.later}",
      other_line: revised.entries[e.at - 1].line,
    }
  }
}

// Returns the revision as it's written, its numbered outline, and its layout.
fn read_revision(
  file: cli.File,
  approved: Outline,
  take approved_as: Layout,
  case: Case,
) -> (Draft, Outline, Layout) {
  text = read(file)
  (revised, written_as) = approved_as.parse_revision(text)
  check_has_paragraphs(file, revised, written_as, approved)
  numbered = numbering.revise(approved, revised, case)
  check_order(revised, numbered)
  written_as.check_revision(text, numbered, approved)
  (revised, numbered, written_as)
}

// Starts the report, with what became of the paragraphs.
fn compare(approved: Outline, revised: Draft, numbered: Outline, form: Form) -> Report {
  changes = Changes(approved, numbered, revised.entries.map(entry => entry.label))
  var findings = Report(changes, numbered.spellings, form)
  for mixup in mixups.find(approved, revised.entries) { findings.warn_of(mixup, numbered) }
  findings
}

fn write_results(out: Path?, numbered: Outline, written_as: Layout, findings: Report) {
  text = written_as.text(numbered)
  if out is not none {
    io.save_or_print(out, add => add(text))
    io.write_stdout(findings.text())
  } else {
    io.write_stdout("{text}\n{findings.text()}")
  }
}

// Returns true if anything in the report needs review.
fn run(options: Options) -> Bool {
  check_inputs_are_safe(options)
  form: Form = if options.document { :document } else { :outline }
  case: Case = if options.capitals { :capitals } else { :small }
  (approved, approved_as) = read_approved(options.approved, form) catch Mistake(mistake) {
    fail failure_in(options.approved, mistake, form)
  }

  (revised, numbered, written_as) = read_revision(
    options.revised, approved, approved_as, case,
  ) catch Mistake(mistake) {
    fail failure_in(options.revised, mistake, form)
  }

  var findings = compare(approved, revised, numbered, form)
  findings.check_revised("{options.revised}", written_as, numbered)
  for file in options.citing { findings.check_citing("{file}", read(file)) }

  write_results(options.out?.path(), numbered, written_as, findings) catch e {
    fail Failure { message: "the output is incomplete: {e.unquoted()}" }
  }

  findings.needs_review()
}

fn main() -> u8 {
  options = cli.read<Options>("freeze") catch e { return cli.report(e) }
  needs_review = run(options) catch failure {
    return io.report(2, "freeze: {system.unquoted_line(failure.message)}")
  }

  if needs_review { 1 } else { 0 }
}
