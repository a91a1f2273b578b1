// freeze APPROVED REVISED [CITING...]
//
// Numbers a revised outline without disturbing the approved numbers, and reports the references
// whose meaning has changed. As diff does, it exits with 1 if it has any to report, and with 2 if
// it couldn't do its job.
import cli
import io
import system
import ./draft
import ./impact { Changes }
import ./numbering
import ./outline
import ./report { Report }
import ./strverscmp

// Nothing is printed until glibc has confirmed the order.
claim before io.write_stdout(_) { strverscmp.confirm_order returned _ }

// Numbers the new paragraphs of an approved document, and reports the references that changed.
data Options {
  approved: cli.File,      // the numbered outline that other documents cite
  revised: cli.File,       // an edited copy of it, with + before each new paragraph
  citing: List<cli.File>,  // text files that cite the document, whose references are checked too
}

Options is cli.Cli {
  approved as "APPROVED", revised as "REVISED", citing as "CITING"
}

type Failure { message: Text }

fn failure_in(file: cli.File, mistake: draft.Mistake) -> Failure {
  Failure { message: "{file}:{mistake.line}: {mistake.message}" }
}

fn read(file: cli.File) -> Text {
  io.read_text(file.path()) catch e { fail Failure { message: "{e.unquoted()}" } }
}

// Returns true if any reference needs review.
fn run(options: Options) -> Bool {
  approved_text = read(options.approved)
  revised_text = read(options.revised)
  approved = outline.parse(approved_text) catch e { fail failure_in(options.approved, e) }
  revised = draft.parse(revised_text) catch e { fail failure_in(options.revised, e) }
  numbered = numbering.revise(approved, revised) catch e { fail failure_in(options.revised, e) }

  strverscmp.confirm_order(numbered.numbers()) catch e {
    fail Failure { message: "strverscmp doesn't sort {e.earlier} before {e.later}" }
  }

  var findings = Report(Changes(approved, numbered, revised.entries.map(entry => entry.label)))
  findings.check_outline(numbered)
  for file in options.citing { findings.check_document("{file}", read(file)) }

  io.write_stdout("{numbered.text()}\n{findings.text()}") catch e {
    fail Failure { message: "the output is incomplete: {e.unquoted()}" }
  }

  findings.needs_review()
}

fn main() -> u8 {
  options = cli.read<Options>("freeze") catch e { return cli.report(e) }
  needs_review = run(options) catch failure {
    return io.report(2, "freeze: {system.unquoted_line(failure.message)}")
  }

  if needs_review { 1 } else { 0 }
}
