// These tests run the real main on a simulated machine.
import server/scenarios { CommandResult, run_command, start_command }

const pair = """
  service cache
  client acme 300
    task build rounds 1: run 1.5s
  client birch 100
    task lint copies 2 start 2s rounds 1: run 200ms, call cache 50ms
  """

const endless = "client a 1\ntask t: run 1h\nclient b 1\ntask t: run 1h"

fn with_tool(scene: fn()) {
  scenarios.run(main, autostart: false, files: [("pair", pair), ("endless", endless)], scene)
}

fn refused(exit_code: u8, message: Str) -> CommandResult {
  CommandResult { exit_code, stderr: "lottery: {message}\n" }
}

test "the report sets actual time beside expected time" with scenarios {
  report = """
    Simulated 2.500s in 200 turns, and was idle for 0.500s.

    client  backing  tasks  turns  expected  actual  off by  share  on loan  for others
    acme        300      1    150    1.500s  1.500s    0.0%  75.0%   0.000s      0.000s
    birch       100      2     50    0.500s  0.500s    0.0%  25.0%   0.100s      0.000s

    service  calls    time  share
    cache        2  0.100s   5.0%

    """

  with_tool(() => {
    expect run_command("pair") == CommandResult { stdout: report }
    expect run_command("-", input: pair) == CommandResult { stdout: report }
  })
}

test "the options choose the length and the draws" with scenarios {
  with_tool(() => {
    expect run_command("endless").stdout.starts_with("Simulated 60.000s in 6,000 turns")
    expect run_command("endless --for 15ms").stdout.starts_with("Simulated 0.015s in 2 turns")
    expect run_command("endless --seed 7") == run_command("endless --seed 7")
    expect run_command("endless --seed 7") != run_command("endless --seed 8")
  })
}

test "each kind of mistake has its exit code" with scenarios {
  with_tool(() => {
    expect run_command("x") == refused(2, "\"x\": no such file or folder")
    expect run_command("-", input: "\nclient a")
      == refused(1, "line 2: expected client NAME BASE_TICKETS")
    expect run_command("pair --for {each("0s", "1500us", "soon")}").exit_code == 2
  })
}

test "a reader that goes away ends the tool with 141" with scenarios {
  with_tool(() => {
    process = start_command("pair")
    process.close_output()
    expect process.wait_for_exit(1m) == 141
  })
}
