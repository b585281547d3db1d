// These tests run the real main on a simulated machine.
import server/scenarios { CommandResult, run_command, start_command }

const pair = """
  service cache
  client acme 300
    task build rounds 1: run 1.5s
  client birch 100
    task lint copies 2 start 2s rounds 1: run 200ms, call cache 50ms
  """

const endless = "client a 1\ntask t: run 1h\nclient b 1\ntask t: run 1h"

fn with_tool(scene: fn()) {
  scenarios.run(main, autostart: false, files: [("pair", pair), ("endless", endless)], scene)
}

fn refused(exit_code: u8, message: Str) -> CommandResult {
  CommandResult { exit_code, stderr: "lottery: {message}\n" }
}

test "the report sets actual time beside expected time" with scenarios {
  report = """
    Simulated 2.500s in 200 turns, and was idle for 0.500s.

    client  backing  tasks  turns  expected  actual  off by  share  on loan    owed
    acme        300      1    150    1.500s  1.500s    0.0%  75.0%   0.000s  0.000s
    birch       100      2     50    0.500s  0.500s    0.0%  25.0%   0.100s  0.000s

    service  calls    time  share
    cache        2  0.100s   5.0%

    """

  with_tool(() => {
    expect run_command("pair") == CommandResult { stdout: report }
    expect run_command("-", input: pair) == CommandResult { stdout: report }
  })
}

test "the options choose the length and the draws" with scenarios {
  with_tool(() => {
    expect run_command("endless").stdout.starts_with("Simulated 60.000s in 6,000 turns")
    expect run_command("endless --for 15ms").stdout.starts_with("Simulated 0.015s in 2 turns")
    expect run_command("endless --seed 7") == run_command("endless --seed 7")
    expect run_command("endless --seed 7") != run_command("endless --seed 8")
  })
}

test "each kind of mistake has its exit code" with scenarios {
  with_tool(() => {
    expect run_command("x") == refused(2, "\"x\": no such file or folder")
    expect run_command("-", input: "\nclient a")
      == refused(1, "line 2: expected client NAME BASE_TICKETS")
    expect run_command("-", input: "client a 100\n  task t: run 1.0005ms\n") == refused(
      1,
      "line 2: expected a positive time in whole milliseconds, such as 5ms or 1.5s, "
        + "but found '1.0005ms'",
    )
    expect run_command("pair --for {each("0s", "1500us", "1.0005ms", "soon")}").exit_code == 2
  })
}

test "a reader that goes away ends the tool with 141" with scenarios {
  with_tool(() => {
    process = start_command("pair")
    process.close_output()
    expect process.wait_for_exit(1m) == 141
  })
}

test "--trace prints every turn, and --tasks every task" with scenarios {
  workload = "service s serial\nclient a 100\ntask t copies 3: call s 25ms, sleep 1s"
  report = """
    0.000s ticket 52.043661993885 wins 10ms for a/t#2, lent to s
    0.010s ticket 39.132860204190 wins 10ms for a/t#2, lent to s
    0.020s ticket 14.357203674443 wins 5ms for a/t#1, lent to s, which is busy with a/t#2
    0.025s ticket 38.118444669061 wins 10ms for a/t#1, lent to s
    0.035s ticket 55.170986341058 wins 5ms for a/t#3, lent to s, which is busy with a/t#1

    Simulated 0.040s in 5 turns, and was idle for 0.000s.

    client  backing  tasks  turns  expected  actual  off by   share  on loan    owed
    a           100      3      5    0.040s  0.040s    0.0%  100.0%   0.040s  0.000s

    service  calls    time   share
    s            1  0.040s  100.0%

    task   state      tickets            worth  turns  expected  actual   off by
    a/t#1  lent to s      100  33.333333333333      2    0.016s  0.015s    -6.3%
    a/t#2  asleep         100   0.000000000000      3    0.008s  0.025s  +212.5%
    a/t#3  lent to s      100  66.666666666667      0    0.016s  0.000s  -100.0%

    """

  with_tool(() => {
    expect run_command("- --trace --tasks --for 40ms", input: workload)
      == CommandResult { stdout: report }
  })
}

// acme expects the first turn, and a quarter of the 15 ms in which birch's loan finishes its call.
test "every name and number is its own client's or service's" with scenarios {
  workload = """
    service cache
    service signer serial
    client acme 100
      task release rounds 1: call signer 25ms
    client birch 300
      task lint start 10ms: tickets 40, call signer 5ms, call cache 3ms
    """

  report = """
    0.000s ticket 52.043661993885 wins 10ms for acme/release, lent to signer
    0.010s ticket 117.398580612571 wins 10ms for birch/lint, lent to signer, which is busy with acme/release
    0.020s ticket 43.071611023330 wins 5ms for birch/lint, lent to signer, which is busy with acme/release
    0.025s ticket 114.355334007185 wins 5ms for birch/lint, lent to signer
    0.030s ticket 165.512959023175 wins 3ms for birch/lint, lent to cache
    0.033s ticket 287.165450065324 wins 2ms for birch/lint, lent to signer

    Simulated 0.035s in 6 turns, and was idle for 0.000s.

    client  backing  tasks  turns  expected  actual  off by  share  on loan     owed
    acme        100      1      3    0.014s  0.025s  +78.6%  71.4%   0.025s  -0.015s
    birch       300      1      3    0.021s  0.010s  -52.4%  28.6%   0.010s   0.015s

    service  calls    time  share
    cache        1  0.003s   8.6%
    signer       2  0.032s  91.4%

    task          state           tickets             worth  turns  expected  actual  off by
    acme/release  finished            100    0.000000000000      3    0.014s  0.025s  +78.6%
    birch/lint    lent to signer       40  300.000000000000      3    0.021s  0.010s  -52.4%

    """

  with_tool(() => {
    expect run_command("- --trace --tasks --for 35ms", input: workload)
      == CommandResult { stdout: report }
  })
}

fn expect_report(options: Str, workload: Str, report: Str) {
  with_tool(() => {
    expect run_command("- {options}", input: workload) == CommandResult { stdout: report }
  })
}

test "a swarm's calls to a serial service are paid back" with scenarios {
  workload = """
    service s serial
    client calm 100
      task t: run 50ms, call s 5ms
    client swarm 100
      task t copies 500: call s 500ms
    """

  report = """
    Simulated 600.000s in 62,989 turns, and was idle for 0.000s.

    client  backing  tasks   turns  expected    actual  off by  share   on loan     owed
    calm        100      1  32,989  300.000s  300.000s    0.0%  50.0%   27.270s   0.130s
    swarm       100    500  30,000  300.000s  300.000s    0.0%  50.0%  300.000s  -0.130s

    service  calls      time  share
    s        6,054  327.270s  54.5%

    """

  expect_report("--for 10m", workload, report)
}

test "a handed turn is limited by the debt, even if it works on the giver's call" with scenarios {
  workload = """
    service s serial
    client calm 100
      task t rounds 1: call s 4ms, run 60ms
    client hog 100
      task t rounds 1: call s 34ms, run 40ms
    """

  report = """
    0.000s ticket 41.232101057911 wins 10ms for hog/t, lent to s
    0.010s ticket 6.821689098976 wins 10ms for calm/t, lent to s, which is busy with hog/t
    0.020s ticket 24.829139470035 wins 10ms for calm/t, lent to s, which is busy with hog/t
    0.030s ticket 16.491244654531 wins 4ms for calm/t, lent to s, which is busy with hog/t, repaid by hog
    0.034s ticket 66.181149117342 wins 4ms for calm/t, lent to s, repaid by hog
    0.038s ticket 13.273357975019 wins 10ms for calm/t, repaid by hog
    0.048s ticket 55.167294780371 wins 10ms for calm/t
    0.058s ticket 51.340955877185 wins 6ms for calm/t, repaid by hog
    0.064s ticket 94.344580837315 wins 10ms for hog/t
    0.074s ticket 35.397185654588 wins 10ms for hog/t
    0.084s ticket 86.059897612700 wins 10ms for hog/t
    0.094s ticket 64.118529903199 wins 10ms for calm/t
    0.104s ticket 37.900653374383 wins 10ms for hog/t
    0.114s ticket 26.357700653909 wins 10ms for calm/t
    0.124s ticket 26.170730711668 wins 10ms for calm/t
    0.134s ticket 61.173040108985 wins 4ms for calm/t

    Simulated 0.138s in 16 turns, and was idle for 0.000s.

    client  backing  tasks  turns  expected  actual  off by  share  on loan    owed
    calm        100      1      8    0.081s  0.064s  -21.0%  46.4%   0.004s  0.000s
    hog         100      1      8    0.057s  0.074s  +29.8%  53.6%   0.034s  0.000s

    service  calls    time  share
    s            2  0.038s  27.5%

    """

  expect_report("--seed 10 --trace", workload, report)
}

test "the client with the most credit is repaid first, and the first in the file on a tie"
    with scenarios {
  workload = """
    service s serial
    client a 100
      task t start 10ms rounds 1: call s 2ms, run 40ms
    client b 100
      task t start 10ms rounds 1: call s 2ms, run 40ms
    client hog 200
      task t rounds 1: call s 50ms, run 30ms
    """

  report = """
    0.000s ticket 23.285328802514 wins 10ms for hog/t, lent to s
    0.010s ticket 76.835227020648 wins 10ms for a/t, lent to s, which is busy with hog/t
    0.020s ticket 3.426226856337 wins 10ms for b/t, lent to s, which is busy with hog/t
    0.030s ticket 64.425956199122 wins 10ms for b/t, lent to s, which is busy with hog/t
    0.040s ticket 63.176935203548 wins 10ms for a/t, lent to s, which is busy with hog/t
    0.050s ticket 70.697372122626 wins 2ms for a/t, lent to s, repaid by hog
    0.052s ticket 73.692568669532 wins 2ms for b/t, lent to s, repaid by hog
    0.054s ticket 10.059467179093 wins 10ms for a/t, repaid by hog
    0.064s ticket 66.900493122830 wins 10ms for b/t, repaid by hog
    0.074s ticket 64.251215300130 wins 8ms for a/t, repaid by hog
    0.082s ticket 34.826906853365 wins 10ms for a/t
    0.092s ticket 26.852543719550 wins 8ms for b/t, repaid by hog
    0.100s ticket 98.119698638320 wins 10ms for hog/t
    0.110s ticket 71.898852940428 wins 10ms for b/t
    0.120s ticket 63.590135163444 wins 10ms for b/t
    0.130s ticket 120.908072827508 wins 10ms for hog/t
    0.140s ticket 117.757590764266 wins 10ms for hog/t
    0.150s ticket 94.074478142233 wins 2ms for b/t
    0.152s ticket 73.365746915605 wins 10ms for a/t
    0.162s ticket 6.446302294139 wins 2ms for a/t

    Simulated 0.164s in 20 turns, and was idle for 0.000s.

    client  backing  tasks  turns  expected  actual  off by  share  on loan    owed
    a           100      1      6    0.048s  0.042s  -12.5%  25.6%   0.002s  0.000s
    b           100      1      6    0.036s  0.042s  +16.7%  25.6%   0.002s  0.000s
    hog         200      1      8    0.080s  0.080s    0.0%  48.8%   0.050s  0.000s

    service  calls    time  share
    s            3  0.054s  32.9%

    """

  expect_report("--seed 38 --trace", workload, report)
}

test "a client that isn't awake to use its credit stays owed" with scenarios {
  workload = """
    service s serial
    client nap 100
      task t start 10ms rounds 1: call s 4ms, sleep 20ms, run 6ms
    client hog 100
      task t rounds 1: call s 30ms, run 50ms
    """

  report = """
    0.000s ticket 93.984557519750 wins 10ms for hog/t, lent to s
    0.010s ticket 14.162017891109 wins 10ms for hog/t, lent to s
    0.020s ticket 4.540882421517 wins 10ms for nap/t, lent to s, which is busy with hog/t
    0.030s ticket 81.031954526810 wins 4ms for nap/t, lent to s
    0.034s ticket 94.191772229417 wins 10ms for hog/t
    0.044s ticket 27.372593913048 wins 10ms for hog/t
    0.054s ticket 70.636796236616 wins 6ms for nap/t, repaid by hog
    0.060s ticket 18.063810214111 wins 10ms for hog/t
    0.070s ticket 10.789256684431 wins 10ms for hog/t
    0.080s ticket 12.580785220915 wins 10ms for hog/t

    Simulated 0.090s in 10 turns, and was idle for 0.000s.

    client  backing  tasks  turns  expected  actual  off by  share  on loan     owed
    nap         100      1      2    0.015s  0.010s  -33.3%  11.1%   0.004s   0.004s
    hog         100      1      8    0.075s  0.080s   +6.7%  88.9%   0.030s  -0.004s

    service  calls    time  share
    s            2  0.034s  37.8%

    """

  expect_report("--seed 6 --trace", workload, report)
}

test "a turn counts for the task whose work it did, even within one client" with scenarios {
  workload = """
    service s serial
    client solo 100
      task long rounds 1: call s 30ms
      task short start 10ms rounds 1: call s 5ms
    """

  report = """
    0.000s ticket 91.153034564263 wins 10ms for solo/long, lent to s
    0.010s ticket 97.755356277447 wins 10ms for solo/short, lent to s, which is busy with solo/long
    0.020s ticket 61.187499021560 wins 10ms for solo/short, lent to s, which is busy with solo/long
    0.030s ticket 72.411692321444 wins 5ms for solo/short, lent to s

    Simulated 0.035s in 4 turns, and was idle for 0.000s.

    client  backing  tasks  turns  expected  actual  off by   share  on loan    owed
    solo        100      2      4    0.035s  0.035s    0.0%  100.0%   0.035s  0.000s

    service  calls    time   share
    s            2  0.035s  100.0%

    task        state     tickets           worth  turns  expected  actual  off by
    solo/long   finished      100  0.000000000000      3    0.020s  0.030s  +50.0%
    solo/short  finished      100  0.000000000000      1    0.015s  0.005s  -66.7%

    """

  expect_report("--seed 4 --tasks --trace", workload, report)
}

test "debts among several clients and services add up to zero" with scenarios {
  workload = """
    service s serial
    service u serial
    client calm 100
      task t: run 50ms, call s 5ms
    client idle 200
      task t: sleep 100ms, run 20ms, call u 5ms
    client swarm 100
      task t copies 20: call s 500ms, call u 73ms
    client quick 300
      task t copies 2: run 7ms, call s 3ms
    client aside 100
      task t: run 1s
    """

  report = """
    Simulated 30.000s in 4,433 turns, and was idle for 0.000s.

    client  backing  tasks  turns  expected   actual  off by  share  on loan     owed
    calm        100      1    481    4.388s   4.355s   -0.8%  14.5%   0.395s   0.105s
    idle        200      1    451    3.672s   3.750s   +2.1%  12.5%   0.750s   0.056s
    swarm       100     20    476    4.388s   4.719s   +7.5%  15.7%   4.719s  -0.274s
    quick       300      2  2,610   13.164s  13.026s   -1.0%  43.4%   3.905s   0.113s
    aside       100      1    415    4.388s   4.150s   -5.4%  13.8%   0.000s   0.000s

    service  calls    time  share
    s        1,389  8.800s  29.3%
    u          153  0.969s   3.2%

    """

  expect_report("--for 30s", workload, report)
}

test "a task with start 0s runs at once" with scenarios {
  workload = """
    client a 100
      task t start 0s rounds 1: run 15ms
    """

  report = """
    0.000s ticket 52.043661993885 wins 10ms for a/t
    0.010s ticket 39.132860204190 wins 5ms for a/t

    Simulated 0.015s in 2 turns, and was idle for 0.000s.

    client  backing  tasks  turns  expected  actual  off by   share  on loan    owed
    a           100      1      2    0.015s  0.015s    0.0%  100.0%   0.000s  0.000s

    """

  expect_report("--trace", workload, report)
}
