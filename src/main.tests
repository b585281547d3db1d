// These tests run the real main on a simulated machine, and try its options and exit codes. Those
// in cases/ use the same helpers, and have a file for each subject.
import server/scenarios { CommandResult, run_command, start_command }

const pair = """
  service cache
  client acme 300
    task build rounds 1: run 1.5s
  client birch 100
    task lint copies 2 start 2s rounds 1: run 200ms, call cache 50ms
  """

const endless = "client a 1\ntask t: run 1h\nclient b 1\ntask t: run 1h"

pub fn with_tool(scene: fn()) {
  scenarios.run(main, autostart: false, files: [("pair", pair), ("endless", endless)], scene)
}

pub fn expect_report(options: Str, workload: Str, report: Str) {
  with_tool(() => {
    expect run_command("- {options}", input: workload) == CommandResult { stdout: report }
  })
}

pub fn refused(exit_code: u8, message: Str) -> CommandResult {
  CommandResult { exit_code, stderr: "lottery: {message}\n" }
}

test "the report sets actual time beside expected time" with scenarios {
  report = """
    Simulated 2.500s in 200 turns, and was idle for 0.500s.

    client  backing  tasks  turns  expected  actual  off by  share  on loan    owed
    acme        300      1    150    1.500s  1.500s    0.0%  75.0%   0.000s  0.000s
    birch       100      2     50    0.500s  0.500s    0.0%  25.0%   0.100s  0.000s

    service  calls    time  share
    cache        2  0.100s   5.0%

    """

  expect_report("", pair, report)
  with_tool(() => {
    expect run_command("pair") == CommandResult { stdout: report }
  })
}

test "the options choose the length and the draws" with scenarios {
  with_tool(() => {
    expect run_command("endless").stdout.starts_with("Simulated 60.000s in 6,000 turns")
    expect run_command("endless --for 15ms").stdout.starts_with("Simulated 0.015s in 2 turns")
    expect run_command("endless --seed 7") == run_command("endless --seed 7")
    expect run_command("endless --seed 7") != run_command("endless --seed 8")
  })
}

test "--trace prints every turn, and --tasks every task" with scenarios {
  workload = "service s serial\nclient a 100\ntask t copies 3: call s 25ms, sleep 1s"
  report = """
    0.000s ticket 52.043661993885 wins 10ms for a/t#2, lent to s
    0.010s ticket 39.132860204190 wins 10ms for a/t#2, lent to s
    0.020s ticket 14.357203674443 wins 5ms for a/t#1, lent to s, which is busy with a/t#2
    0.025s ticket 38.118444669061 wins 10ms for a/t#1, lent to s
    0.035s ticket 55.170986341058 wins 5ms for a/t#3, lent to s, which is busy with a/t#1

    Simulated 0.040s in 5 turns, and was idle for 0.000s.

    client  backing  tasks  turns  expected  actual  off by   share  on loan    owed
    a           100      3      5    0.040s  0.040s    0.0%  100.0%   0.040s  0.000s

    service  calls    time   share
    s            1  0.040s  100.0%

    task   state      tickets            worth  turns  expected  actual   off by
    a/t#1  lent to s      100  33.333333333333      2    0.016s  0.015s    -6.3%
    a/t#2  asleep         100   0.000000000000      3    0.008s  0.025s  +212.5%
    a/t#3  lent to s      100  66.666666666667      0    0.016s  0.000s  -100.0%

    """

  expect_report("--trace --tasks --for 40ms", workload, report)
}

test "--jobs adds its table, and changes nothing else" with scenarios {
  workload = "{pair}\ntask ship copies 3 rounds 1 after lint due 1s: run 25ms"
  with_tool(() => {
    plain = run_command("- --trace --tasks", input: workload).stdout
    parts =
      run_command("- --trace --tasks --jobs", input: workload).stdout.split_text("\n\n").list()
    [trace_lines, summary, clients, services, jobs, tasks] = parts else panic("a part is missing")
    expect jobs.starts_with("job ")
    expect [trace_lines, summary, clients, services, tasks].join("\n\n") == plain
  })
}

// acme expects the first turn, and a quarter of the 15 ms in which birch's loan finishes its call.
test "every name and number is its own client's or service's" with scenarios {
  workload = """
    service cache
    service signer serial
    client acme 100
      task release rounds 1: call signer 25ms
    client birch 300
      task lint start 10ms: tickets 40, call signer 5ms, call cache 3ms
    """

  report = """
    0.000s ticket 52.043661993885 wins 10ms for acme/release, lent to signer
    0.010s ticket 117.398580612571 wins 10ms for birch/lint, lent to signer, which is busy with acme/release
    0.020s ticket 43.071611023330 wins 5ms for birch/lint, lent to signer, which is busy with acme/release
    0.025s ticket 114.355334007185 wins 5ms for birch/lint, lent to signer
    0.030s ticket 165.512959023175 wins 3ms for birch/lint, lent to cache
    0.033s ticket 287.165450065324 wins 2ms for birch/lint, lent to signer

    Simulated 0.035s in 6 turns, and was idle for 0.000s.

    client  backing  tasks  turns  expected  actual  off by  share  on loan     owed
    acme        100      1      3    0.014s  0.025s  +78.6%  71.4%   0.025s  -0.015s
    birch       300      1      3    0.021s  0.010s  -52.4%  28.6%   0.010s   0.015s

    service  calls    time  share
    cache        1  0.003s   8.6%
    signer       2  0.032s  91.4%

    task          state           tickets             worth  turns  expected  actual  off by
    acme/release  finished            100    0.000000000000      3    0.014s  0.025s  +78.6%
    birch/lint    lent to signer       40  300.000000000000      3    0.021s  0.010s  -52.4%

    """

  expect_report("--trace --tasks --for 35ms", workload, report)
}

test "each kind of mistake has its exit code" with scenarios {
  with_tool(() => {
    missing = each("x", "missing.txt")
    expect run_command(missing) == refused(2, "\"{missing}\": no such file or folder")
    expect run_command("-", input: "\nclient a")
      == refused(1, "line 2: expected client NAME BASE_TICKETS")
    expect run_command("-", input: "client a 100\n  task t: run 1.0005ms\n") == refused(
      1,
      "line 2: expected a positive time in whole milliseconds, such as 5ms or 1.5s, "
        + "but found '1.0005ms'",
    )
    expect run_command("pair --for {each("0s", "1500us", "1.0005ms", "soon")}").exit_code == 2
  })
}

test "a reader that goes away ends the tool with 141" with scenarios {
  with_tool(() => {
    process = start_command("pair")
    process.close_output()
    expect process.wait_for_exit(1m) == 141
  })
}
