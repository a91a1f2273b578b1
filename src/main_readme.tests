// Runs the real main on the examples in README.md, and expects it to show their inputs and output.
import server/scenarios { run_command, write_file }
import ./main { with_tool }

const readme: [u8] = embed "../README.md"
const examples = embed "../example/"

fn is_shown(text: Str) -> Bool {
  block = text.lines().map(line => if line.is_empty() { "" } else { "    {line}" }).join("\n")
  readme.contains("\n\n{block}\n\n")
}

test "README.md's examples run as they're shown" with scenarios {
  args = each(
    "example/approved.txt example/revised.txt example/work-order.txt",
    "example/document/approved.txt example/document/revised.txt --document",
  )
  with_tool(() => {
    for (name, bytes) in examples {
      expect is_shown(bytes.utf8_lossy())
      write_file("example/{name}", bytes)
    }

    outcome = run_command(args)
    expect outcome.exit_code == 1
    expect is_shown("$ out/freeze {args}\n{outcome.stdout}")
  })
}
