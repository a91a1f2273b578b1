// freeze APPROVED REVISED
//
// Numbers a revised outline without disturbing the approved numbers.
import cli
import io
import system
import ./draft
import ./numbering
import ./outline
import ./strverscmp

// Nothing is printed until glibc has confirmed the order.
claim before io.write_stdout(_) { strverscmp.confirm_order returned _ }

// Numbers the new paragraphs of an approved document.
data Options {
  approved: cli.File,  // the numbered outline that other documents cite
  revised: cli.File,   // an edited copy of it, with + before each new paragraph
}

Options is cli.Cli { approved as "APPROVED", revised as "REVISED" }

type Failure { message: Text }

fn failure_in(file: cli.File, mistake: draft.Mistake) -> Failure {
  Failure { message: "{file}:{mistake.line}: {mistake.message}" }
}

fn read(file: cli.File) -> Text {
  io.read_text(file.path()) catch e { fail Failure { message: "{e.unquoted()}" } }
}

fn run(options: Options) {
  approved_text = read(options.approved)
  revised_text = read(options.revised)
  approved = outline.parse(approved_text) catch e { fail failure_in(options.approved, e) }
  numbered = numbering.revise(approved, draft.parse(revised_text)) catch e {
    fail failure_in(options.revised, e)
  }

  strverscmp.confirm_order(numbered.numbers()) catch e {
    fail Failure { message: "strverscmp doesn't sort {e.earlier} before {e.later}" }
  }

  io.write_stdout(numbered.text()) catch e {
    fail Failure { message: "the output is incomplete: {e.unquoted()}" }
  }
}

fn main() -> u8 {
  options = cli.read<Options>("freeze") catch e { return cli.report(e) }
  run(options) catch failure {
    return io.report(2, "freeze: {system.unquoted_line(failure.message)}")
  }

  0
}
