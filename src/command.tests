// Helpers for the main_*.tests files, which run the real main on a simulated machine.
import server/scenarios { CommandResult, read_file, run_command, write_file }

pub const structure = """
  4 Structure
    4.1 Materials
    4.2 Limit loads
    4.3 Ultimate loads
    4.4 Finish
  5 Verification

  """

pub fn refused(message: Str) -> CommandResult {
  CommandResult { exit_code: 2, stderr: "freeze: {message}\n" }
}

pub const no_paragraphs = "it has no paragraphs, which would retire every approved number"

// Runs the command on approved.txt and revised.txt. If there's a work order, its lines are checked
// as order.txt.
pub fn revise(approved: Str, revised: Str, options: Str = "", order: [Text] = []) -> CommandResult {
  write_file("approved.txt", approved)
  write_file("revised.txt", revised)
  if not order.is_empty() { write_file("order.txt", "{order.join("\n")}\n") }
  citing = if order.is_empty() { "" } else { " order.txt" }
  run_command("approved.txt revised.txt{citing} {options}".trim())
}

pub type Outcome = saved(Text) | refused(Text)

// Revises with --out. A refusal has to print nothing else, and leave the file as it was.
pub fn save(approved: Str, revised: Str, options: Str = "") -> Outcome {
  write_file("next.txt", "an earlier attempt")
  ended = revise(approved, revised, "--out next.txt {options}")
  text = read_file("next.txt") else panic("it was removed")
  if ended.exit_code is 0 | 1 { return :saved(text) }

  message = ended.stderr.trim_prefix("freeze: ").trim_suffix("\n")
  expect ended == refused(message)
  expect text == "an earlier attempt"
  :refused(message)
}
