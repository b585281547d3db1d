// The README's examples run as they're shown.
import server/scenarios { run_command }
import ../main { with_tool }

const readme: [u8] = embed "../../README.md"
const first_example: [u8] = embed "../../examples/freelancer.txt"
const staged_example: [u8] = embed "../../examples/release.txt"

// Whether the README has this text as an indented block.
fn shows(text: Str) -> Bool {
  lines = text.trim_end().lines().map(line => if line.is_empty() { "\n" } else { "    {line}\n" })
  readme.contains("\n\n{lines.join("")}\n")
}

test "the README shows the first example, its command and its report" with scenarios {
  expect shows(first_example.utf8_lossy())
  expect readme.contains("\n    tmp/lottery examples/freelancer.txt --for 10m\n")
  with_tool(() => {
    report = run_command("- --for 10m", input: first_example.utf8_lossy()).stdout
    expect report.starts_with("Simulated ") and shows(report)
  })
}

test "the README shows the staged example's own table" with scenarios {
  (_comment, some(workload)) = staged_example.utf8_lossy().cut('\n') else panic("it has one line")
  expect shows(workload)
  with_tool(() => {
    report = run_command("- --jobs", input: staged_example.utf8_lossy()).stdout
    (_, some(rows)) = report.cut_text("\n\njob ") else panic("there's no table of jobs")
    expect shows("job {rows}")
  })
}
