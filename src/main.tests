// These tests run the real main on a simulated machine.
import server/scenarios { CommandResult, run_command, start_command }

const pair = """
  service cache
  client acme 300
    task build rounds 1: run 1.5s
  client birch 100
    task lint copies 2 start 2s rounds 1: run 200ms, call cache 50ms
  """

const endless = "client a 1\ntask t: run 1h\nclient b 1\ntask t: run 1h"

fn with_tool(scene: fn()) {
  scenarios.run(main, autostart: false, files: [("pair", pair), ("endless", endless)], scene)
}

fn refused(exit_code: u8, message: Str) -> CommandResult {
  CommandResult { exit_code, stderr: "lottery: {message}\n" }
}

test "the report sets actual time beside expected time" with scenarios {
  report = """
    Simulated 2.500s in 200 turns, and was idle for 0.500s.

    client  backing  tasks  turns  expected  actual  off by  share  on loan    owed
    acme        300      1    150    1.500s  1.500s    0.0%  75.0%   0.000s  0.000s
    birch       100      2     50    0.500s  0.500s    0.0%  25.0%   0.100s  0.000s

    service  calls    time  share
    cache        2  0.100s   5.0%

    """

  with_tool(() => {
    expect run_command("pair") == CommandResult { stdout: report }
    expect run_command("-", input: pair) == CommandResult { stdout: report }
  })
}

test "the options choose the length and the draws" with scenarios {
  with_tool(() => {
    expect run_command("endless").stdout.starts_with("Simulated 60.000s in 6,000 turns")
    expect run_command("endless --for 15ms").stdout.starts_with("Simulated 0.015s in 2 turns")
    expect run_command("endless --seed 7") == run_command("endless --seed 7")
    expect run_command("endless --seed 7") != run_command("endless --seed 8")
  })
}

test "each kind of mistake has its exit code" with scenarios {
  with_tool(() => {
    expect run_command("x") == refused(2, "\"x\": no such file or folder")
    expect run_command("-", input: "\nclient a")
      == refused(1, "line 2: expected client NAME BASE_TICKETS")
    expect run_command("-", input: "client a 100\n  task t: run 1.0005ms\n") == refused(
      1,
      "line 2: expected a positive time in whole milliseconds, such as 5ms or 1.5s, "
        + "but found '1.0005ms'",
    )
    expect run_command("pair --for {each("0s", "1500us", "1.0005ms", "soon")}").exit_code == 2
  })
}

test "a reader that goes away ends the tool with 141" with scenarios {
  with_tool(() => {
    process = start_command("pair")
    process.close_output()
    expect process.wait_for_exit(1m) == 141
  })
}

test "--trace prints every turn, and --tasks every task" with scenarios {
  workload = "service s serial\nclient a 100\ntask t copies 3: call s 25ms, sleep 1s"
  report = """
    0.000s ticket 52.043661993885 wins 10ms for a/t#2, lent to s
    0.010s ticket 39.132860204190 wins 10ms for a/t#2, lent to s
    0.020s ticket 14.357203674443 wins 5ms for a/t#1, lent to s, which is busy with a/t#2
    0.025s ticket 38.118444669061 wins 10ms for a/t#1, lent to s
    0.035s ticket 55.170986341058 wins 5ms for a/t#3, lent to s, which is busy with a/t#1

    Simulated 0.040s in 5 turns, and was idle for 0.000s.

    client  backing  tasks  turns  expected  actual  off by   share  on loan    owed
    a           100      3      5    0.040s  0.040s    0.0%  100.0%   0.040s  0.000s

    service  calls    time   share
    s            1  0.040s  100.0%

    task   state      tickets            worth  turns  expected  actual   off by
    a/t#1  lent to s      100  33.333333333333      2    0.016s  0.015s    -6.3%
    a/t#2  asleep         100   0.000000000000      3    0.008s  0.025s  +212.5%
    a/t#3  lent to s      100  66.666666666667      0    0.016s  0.000s  -100.0%

    """

  with_tool(() => {
    expect run_command("- --trace --tasks --for 40ms", input: workload)
      == CommandResult { stdout: report }
  })
}

// acme expects the first turn, and a quarter of the 15 ms in which birch's loan finishes its call.
test "every name and number is its own client's or service's" with scenarios {
  workload = """
    service cache
    service signer serial
    client acme 100
      task release rounds 1: call signer 25ms
    client birch 300
      task lint start 10ms: tickets 40, call signer 5ms, call cache 3ms
    """

  report = """
    0.000s ticket 52.043661993885 wins 10ms for acme/release, lent to signer
    0.010s ticket 117.398580612571 wins 10ms for birch/lint, lent to signer, which is busy with acme/release
    0.020s ticket 43.071611023330 wins 5ms for birch/lint, lent to signer, which is busy with acme/release
    0.025s ticket 114.355334007185 wins 5ms for birch/lint, lent to signer
    0.030s ticket 165.512959023175 wins 3ms for birch/lint, lent to cache
    0.033s ticket 287.165450065324 wins 2ms for birch/lint, lent to signer

    Simulated 0.035s in 6 turns, and was idle for 0.000s.

    client  backing  tasks  turns  expected  actual  off by  share  on loan     owed
    acme        100      1      3    0.014s  0.025s  +78.6%  71.4%   0.025s  -0.015s
    birch       300      1      3    0.021s  0.010s  -52.4%  28.6%   0.010s   0.015s

    service  calls    time  share
    cache        1  0.003s   8.6%
    signer       2  0.032s  91.4%

    task          state           tickets             worth  turns  expected  actual  off by
    acme/release  finished            100    0.000000000000      3    0.014s  0.025s  +78.6%
    birch/lint    lent to signer       40  300.000000000000      3    0.021s  0.010s  -52.4%

    """

  with_tool(() => {
    expect run_command("- --trace --tasks --for 35ms", input: workload)
      == CommandResult { stdout: report }
  })
}

fn expect_report(options: Str, workload: Str, report: Str) {
  with_tool(() => {
    expect run_command("- {options}", input: workload) == CommandResult { stdout: report }
  })
}

test "a swarm's calls to a serial service are paid back" with scenarios {
  workload = """
    service s serial
    client calm 100
      task t: run 50ms, call s 5ms
    client swarm 100
      task t copies 500: call s 500ms
    """

  report = """
    Simulated 600.000s in 62,989 turns, and was idle for 0.000s.

    client  backing  tasks   turns  expected    actual  off by  share   on loan     owed
    calm        100      1  32,989  300.000s  300.000s    0.0%  50.0%   27.270s   0.130s
    swarm       100    500  30,000  300.000s  300.000s    0.0%  50.0%  300.000s  -0.130s

    service  calls      time  share
    s        6,054  327.270s  54.5%

    """

  expect_report("--for 10m", workload, report)
}

test "a handed turn is limited by the debt, even if it works on the giver's call" with scenarios {
  workload = """
    service s serial
    client calm 100
      task t rounds 1: call s 4ms, run 60ms
    client hog 100
      task t rounds 1: call s 34ms, run 40ms
    """

  report = """
    0.000s ticket 41.232101057911 wins 10ms for hog/t, lent to s
    0.010s ticket 6.821689098976 wins 10ms for calm/t, lent to s, which is busy with hog/t
    0.020s ticket 24.829139470035 wins 10ms for calm/t, lent to s, which is busy with hog/t
    0.030s ticket 16.491244654531 wins 4ms for calm/t, lent to s, which is busy with hog/t, repaid by hog
    0.034s ticket 66.181149117342 wins 4ms for calm/t, lent to s, repaid by hog
    0.038s ticket 13.273357975019 wins 10ms for calm/t, repaid by hog
    0.048s ticket 55.167294780371 wins 10ms for calm/t
    0.058s ticket 51.340955877185 wins 6ms for calm/t, repaid by hog
    0.064s ticket 94.344580837315 wins 10ms for hog/t
    0.074s ticket 35.397185654588 wins 10ms for hog/t
    0.084s ticket 86.059897612700 wins 10ms for hog/t
    0.094s ticket 64.118529903199 wins 10ms for calm/t
    0.104s ticket 37.900653374383 wins 10ms for hog/t
    0.114s ticket 26.357700653909 wins 10ms for calm/t
    0.124s ticket 26.170730711668 wins 10ms for calm/t
    0.134s ticket 61.173040108985 wins 4ms for calm/t

    Simulated 0.138s in 16 turns, and was idle for 0.000s.

    client  backing  tasks  turns  expected  actual  off by  share  on loan    owed
    calm        100      1      8    0.081s  0.064s  -21.0%  46.4%   0.004s  0.000s
    hog         100      1      8    0.057s  0.074s  +29.8%  53.6%   0.034s  0.000s

    service  calls    time  share
    s            2  0.038s  27.5%

    """

  expect_report("--seed 10 --trace", workload, report)
}

test "the client with the most credit is repaid first, and the first in the file on a tie"
    with scenarios {
  workload = """
    service s serial
    client a 100
      task t start 10ms rounds 1: call s 2ms, run 40ms
    client b 100
      task t start 10ms rounds 1: call s 2ms, run 40ms
    client hog 200
      task t rounds 1: call s 50ms, run 30ms
    """

  report = """
    0.000s ticket 23.285328802514 wins 10ms for hog/t, lent to s
    0.010s ticket 76.835227020648 wins 10ms for a/t, lent to s, which is busy with hog/t
    0.020s ticket 3.426226856337 wins 10ms for b/t, lent to s, which is busy with hog/t
    0.030s ticket 64.425956199122 wins 10ms for b/t, lent to s, which is busy with hog/t
    0.040s ticket 63.176935203548 wins 10ms for a/t, lent to s, which is busy with hog/t
    0.050s ticket 70.697372122626 wins 2ms for a/t, lent to s, repaid by hog
    0.052s ticket 73.692568669532 wins 2ms for b/t, lent to s, repaid by hog
    0.054s ticket 10.059467179093 wins 10ms for a/t, repaid by hog
    0.064s ticket 66.900493122830 wins 10ms for b/t, repaid by hog
    0.074s ticket 64.251215300130 wins 8ms for a/t, repaid by hog
    0.082s ticket 34.826906853365 wins 10ms for a/t
    0.092s ticket 26.852543719550 wins 8ms for b/t, repaid by hog
    0.100s ticket 98.119698638320 wins 10ms for hog/t
    0.110s ticket 71.898852940428 wins 10ms for b/t
    0.120s ticket 63.590135163444 wins 10ms for b/t
    0.130s ticket 120.908072827508 wins 10ms for hog/t
    0.140s ticket 117.757590764266 wins 10ms for hog/t
    0.150s ticket 94.074478142233 wins 2ms for b/t
    0.152s ticket 73.365746915605 wins 10ms for a/t
    0.162s ticket 6.446302294139 wins 2ms for a/t

    Simulated 0.164s in 20 turns, and was idle for 0.000s.

    client  backing  tasks  turns  expected  actual  off by  share  on loan    owed
    a           100      1      6    0.048s  0.042s  -12.5%  25.6%   0.002s  0.000s
    b           100      1      6    0.036s  0.042s  +16.7%  25.6%   0.002s  0.000s
    hog         200      1      8    0.080s  0.080s    0.0%  48.8%   0.050s  0.000s

    service  calls    time  share
    s            3  0.054s  32.9%

    """

  expect_report("--seed 38 --trace", workload, report)
}

test "a client that isn't awake to use its credit stays owed" with scenarios {
  workload = """
    service s serial
    client nap 100
      task t start 10ms rounds 1: call s 4ms, sleep 20ms, run 6ms
    client hog 100
      task t rounds 1: call s 30ms, run 50ms
    """

  report = """
    0.000s ticket 93.984557519750 wins 10ms for hog/t, lent to s
    0.010s ticket 14.162017891109 wins 10ms for hog/t, lent to s
    0.020s ticket 4.540882421517 wins 10ms for nap/t, lent to s, which is busy with hog/t
    0.030s ticket 81.031954526810 wins 4ms for nap/t, lent to s
    0.034s ticket 94.191772229417 wins 10ms for hog/t
    0.044s ticket 27.372593913048 wins 10ms for hog/t
    0.054s ticket 70.636796236616 wins 6ms for nap/t, repaid by hog
    0.060s ticket 18.063810214111 wins 10ms for hog/t
    0.070s ticket 10.789256684431 wins 10ms for hog/t
    0.080s ticket 12.580785220915 wins 10ms for hog/t

    Simulated 0.090s in 10 turns, and was idle for 0.000s.

    client  backing  tasks  turns  expected  actual  off by  share  on loan     owed
    nap         100      1      2    0.015s  0.010s  -33.3%  11.1%   0.004s   0.004s
    hog         100      1      8    0.075s  0.080s   +6.7%  88.9%   0.030s  -0.004s

    service  calls    time  share
    s            2  0.034s  37.8%

    """

  expect_report("--seed 6 --trace", workload, report)
}

test "a turn counts for the task whose work it did, even within one client" with scenarios {
  workload = """
    service s serial
    client solo 100
      task long rounds 1: call s 30ms
      task short start 10ms rounds 1: call s 5ms
    """

  report = """
    0.000s ticket 91.153034564263 wins 10ms for solo/long, lent to s
    0.010s ticket 97.755356277447 wins 10ms for solo/short, lent to s, which is busy with solo/long
    0.020s ticket 61.187499021560 wins 10ms for solo/short, lent to s, which is busy with solo/long
    0.030s ticket 72.411692321444 wins 5ms for solo/short, lent to s

    Simulated 0.035s in 4 turns, and was idle for 0.000s.

    client  backing  tasks  turns  expected  actual  off by   share  on loan    owed
    solo        100      2      4    0.035s  0.035s    0.0%  100.0%   0.035s  0.000s

    service  calls    time   share
    s            2  0.035s  100.0%

    task        state     tickets           worth  turns  expected  actual  off by
    solo/long   finished      100  0.000000000000      3    0.020s  0.030s  +50.0%
    solo/short  finished      100  0.000000000000      1    0.015s  0.005s  -66.7%

    """

  expect_report("--seed 4 --tasks --trace", workload, report)
}

test "debts among several clients and services add up to zero" with scenarios {
  workload = """
    service s serial
    service u serial
    client calm 100
      task t: run 50ms, call s 5ms
    client idle 200
      task t: sleep 100ms, run 20ms, call u 5ms
    client swarm 100
      task t copies 20: call s 500ms, call u 73ms
    client quick 300
      task t copies 2: run 7ms, call s 3ms
    client aside 100
      task t: run 1s
    """

  report = """
    Simulated 30.000s in 4,433 turns, and was idle for 0.000s.

    client  backing  tasks  turns  expected   actual  off by  share  on loan     owed
    calm        100      1    481    4.388s   4.355s   -0.8%  14.5%   0.395s   0.105s
    idle        200      1    451    3.672s   3.750s   +2.1%  12.5%   0.750s   0.056s
    swarm       100     20    476    4.388s   4.719s   +7.5%  15.7%   4.719s  -0.274s
    quick       300      2  2,610   13.164s  13.026s   -1.0%  43.4%   3.905s   0.113s
    aside       100      1    415    4.388s   4.150s   -5.4%  13.8%   0.000s   0.000s

    service  calls    time  share
    s        1,389  8.800s  29.3%
    u          153  0.969s   3.2%

    """

  expect_report("--for 30s", workload, report)
}

test "a task with start 0s runs at once" with scenarios {
  workload = """
    client a 100
      task t start 0s rounds 1: run 15ms
    """

  report = """
    0.000s ticket 52.043661993885 wins 10ms for a/t
    0.010s ticket 39.132860204190 wins 5ms for a/t

    Simulated 0.015s in 2 turns, and was idle for 0.000s.

    client  backing  tasks  turns  expected  actual  off by   share  on loan    owed
    a           100      1      2    0.015s  0.015s    0.0%  100.0%   0.000s  0.000s

    """

  expect_report("--trace", workload, report)
}

test "a build runs in stages, and a late job doesn't change the exit code" with scenarios {
  workload = """
    service signer serial
    client acme 300
      task compile copies 3 rounds 1: run 2s
      task assets rounds 1 after compile: sleep 5s, run 1s
      task test copies 2 rounds 2 after compile due 10s: run 1s
      task release rounds 1 after test after assets due 12s: run 500ms, call signer 1s
    """

  report = """
    Simulated 13.500s in 1,250 turns, and was idle for 1.000s.

    client  backing  tasks  turns  expected   actual  off by   share  on loan    owed
    acme        300      7  1,250   12.500s  12.500s    0.0%  100.0%   1.000s  0.000s

    service  calls    time  share
    signer       1  1.000s   8.0%

    job           copies  done    began  finished  actual  waited   slept      due    spare
    acme/compile       3     3   0.000s    6.000s  6.000s  0.000s  0.000s        -        -
    acme/assets        1     1   6.000s   12.000s  1.000s  0.000s  5.000s        -        -
    acme/test          2     2   6.000s   10.000s  4.000s  0.000s  0.000s  10.000s   0.000s
    acme/release       1     1  12.000s   13.500s  1.500s  0.000s  0.000s  12.000s  -1.500s

    """

  expect_report("--for 1h --jobs", workload, report)
}

test "a job can finish, and the next begin and wake, during another's turn" with scenarios {
  workload = """
    quantum 100ms
    client acme 100
      task fetch rounds 1: run 10ms, sleep 20ms
      task build rounds 1 after fetch due 1s: sleep 30ms, run 40ms
      task ship rounds 1 after build start 200ms: run 10ms
    client birch 100
      task long rounds 1 start 5ms: run 100ms
    """

  report = """
    0.000s ticket 52.043661993885 wins 10ms for acme/fetch
    0.010s ticket 39.132860204190 wins 100ms for birch/long
    0.110s ticket 14.357203674443 wins 40ms for acme/build
    0.200s ticket 38.118444669061 wins 10ms for acme/ship

    Simulated 0.210s in 4 turns, and was idle for 0.050s.

    client  backing  tasks  turns  expected  actual  off by  share  on loan    owed
    acme        100      3      3    0.060s  0.060s    0.0%  37.5%   0.000s  0.000s
    birch       100      1      1    0.100s  0.100s    0.0%  62.5%   0.000s  0.000s

    job         copies  done   began  finished  actual  waited   slept     due   spare
    acme/fetch       1     1  0.000s    0.030s  0.010s  0.000s  0.020s       -       -
    acme/build       1     1  0.030s    0.150s  0.040s  0.050s  0.030s  1.000s  0.850s
    acme/ship        1     1  0.200s    0.210s  0.010s  0.000s  0.000s       -       -
    birch/long       1     1  0.005s    0.110s  0.100s  0.005s  0.000s       -       -

    """

  expect_report("--for 1s --jobs --trace", workload, report)
}

test "a job sleeps only while every unfinished copy does" with scenarios {
  workload = """
    client acme 100
      task pack copies 2 rounds 1: run 10ms, sleep 4ms, run 6ms, sleep 3ms
      task post rounds 1 after pack: run 5ms
    """

  report = """
    0.000s ticket 52.043661993885 wins 10ms for acme/pack#2
    0.010s ticket 39.132860204190 wins 10ms for acme/pack#1
    0.020s ticket 14.357203674443 wins 6ms for acme/pack#2
    0.026s ticket 38.118444669061 wins 6ms for acme/pack#1
    0.035s ticket 55.170986341058 wins 5ms for acme/post

    Simulated 0.040s in 5 turns, and was idle for 0.003s.

    client  backing  tasks  turns  expected  actual  off by   share  on loan    owed
    acme        100      3      5    0.037s  0.037s    0.0%  100.0%   0.000s  0.000s

    job        copies  done   began  finished  actual  waited   slept  due  spare
    acme/pack       2     2  0.000s    0.035s  0.032s  0.000s  0.003s    -      -
    acme/post       1     1  0.035s    0.040s  0.005s  0.000s  0.000s    -      -

    """

  expect_report("--for 1s --jobs --trace", workload, report)
}

test "what happens exactly at the end of the run counts, and held tasks are shown as asleep"
    with scenarios {
  workload = """
    client acme 100
      task compile rounds 1 due 20ms: run 20ms
      task link copies 2 rounds 1 after compile due 35ms: run 10ms
      task release tickets 7 rounds 1 after link due 36ms: tickets 900, run 5ms
      task notes rounds 1 after compile start 35ms: run 5ms
      task watch after link: run 1ms, sleep 1s
    """

  report = """
    Simulated 0.035s in 4 turns, and was idle for 0.000s.

    client  backing  tasks  turns  expected  actual  off by   share  on loan    owed
    acme        100      6      4    0.035s  0.035s    0.0%  100.0%   0.000s  0.000s

    job           copies  done   began  finished  actual  waited   slept     due   spare
    acme/compile       1     1  0.000s    0.020s  0.020s  0.000s  0.000s  0.020s  0.000s
    acme/link          2     1  0.020s         -  0.015s  0.000s  0.000s  0.035s  missed
    acme/release       1     0       -         -  0.000s  0.000s  0.000s  0.036s       -
    acme/notes         1     0  0.035s         -  0.000s  0.000s  0.000s       -       -
    acme/watch         1     0       -         -  0.000s  0.000s  0.000s       -       -

    task          state     tickets            worth  turns  expected  actual   off by
    acme/compile  finished      100   0.000000000000      2    0.020s  0.020s     0.0%
    acme/link#1   finished      100   0.000000000000      1    0.005s  0.010s  +100.0%
    acme/link#2   ready         100  66.666666666666      1    0.010s  0.005s   -50.0%
    acme/release  asleep          7   0.000000000000      0    0.000s  0.000s        -
    acme/notes    ready         100  33.333333333334      0    0.000s  0.000s        -
    acme/watch    asleep        100   0.000000000000      0    0.000s  0.000s        -

    """

  expect_report("--for 35ms --jobs --tasks", workload, report)
}

test "paying for another job's call is waiting" with scenarios {
  workload = """
    service signer serial
    client acme 100
      task build rounds 1 start 1ms: run 5ms, call signer 5ms
      task ship rounds 1 after build due 60ms: run 30ms
    client birch 100
      task sign rounds 1: call signer 50ms
      task test rounds 1 after sign: run 20ms
    """

  report = """
    0.000s ticket 72.551728851515 wins 10ms for birch/sign, lent to signer
    0.010s ticket 74.785222947068 wins 5ms for acme/build
    0.015s ticket 23.598681176496 wins 10ms for birch/sign, lent to signer
    0.025s ticket 21.905245755132 wins 10ms for acme/build, lent to signer, which is busy with birch/sign
    0.035s ticket 74.911356340518 wins 10ms for acme/build, lent to signer, which is busy with birch/sign, repaid by birch
    0.045s ticket 35.545104396746 wins 10ms for acme/build, lent to signer, which is busy with birch/sign, repaid by birch
    0.055s ticket 96.075981764710 wins 5ms for acme/build, lent to signer, repaid by birch
    0.060s ticket 10.492930577575 wins 5ms for acme/ship, repaid by birch
    0.065s ticket 72.487817046008 wins 10ms for birch/test
    0.075s ticket 39.062501738860 wins 10ms for acme/ship
    0.085s ticket 48.748584966269 wins 10ms for acme/ship
    0.095s ticket 66.274193583139 wins 5ms for acme/ship
    0.100s ticket 53.470859804783 wins 10ms for birch/test

    Simulated 0.110s in 13 turns, and was idle for 0.000s.

    client  backing  tasks  turns  expected  actual  off by  share  on loan    owed
    acme        100      2      6    0.045s  0.040s  -11.1%  36.4%   0.005s  0.000s
    birch       100      2      7    0.065s  0.070s   +7.7%  63.6%   0.050s  0.000s

    service  calls    time  share
    signer       2  0.055s  50.0%

    job         copies  done   began  finished  actual  waited   slept     due    spare
    acme/build       1     1  0.001s    0.060s  0.010s  0.049s  0.000s       -        -
    acme/ship        1     1  0.060s    0.100s  0.030s  0.010s  0.000s  0.060s  -0.040s
    birch/sign       1     1  0.000s    0.055s  0.050s  0.005s  0.000s       -        -
    birch/test       1     1  0.055s    0.110s  0.020s  0.035s  0.000s       -        -

    """

  expect_report("--for 1s --jobs --trace --seed 2", workload, report)
}

test "a swarm in a later stage leaves another client's build its share" with scenarios {
  workload = """
    client calm 100
      task compile rounds 1: run 3s
      task test rounds 1 after compile due 13s: run 3s
    client swarm 100
      task build rounds 1: run 1s
      task fuzz copies 1200 tickets 1000 after build: run 20ms
    """

  report = """
    Simulated 15.000s in 1,500 turns, and was idle for 0.000s.

    client  backing  tasks  turns  expected  actual  off by  share  on loan    owed
    calm        100      2    600    5.885s  6.000s   +2.0%  40.0%   0.000s  0.000s
    swarm       100  1,201    900    9.115s  9.000s   -1.3%  60.0%   0.000s  0.000s

    job           copies  done   began  finished  actual  waited   slept      due   spare
    calm/compile       1     1  0.000s    5.610s  3.000s  2.610s  0.000s        -       -
    calm/test          1     1  5.610s   11.770s  3.000s  3.160s  0.000s  13.000s  1.230s
    swarm/build        1     1  0.000s    2.080s  1.000s  1.080s  0.000s        -       -
    swarm/fuzz     1,200     0  2.080s         -  8.000s  4.920s  0.000s        -       -

    """

  expect_report("--for 15s --jobs", workload, report)
}

test "a job can't be after one that never finishes, or after another client's" with scenarios {
  endless_job = """
    client acme 100
      task watch: run 1ms, sleep 1s
      task ship rounds 1 after watch: run 5ms
    """

  other_client = """
    client acme 100
      task lib rounds 1: run 5ms
    client birch 100
      task app rounds 1 after lib: run 5ms
    """

  with_tool(() => {
    expect run_command("- --jobs", input: endless_job)
      == refused(1, "line 3: 'watch' has no rounds, so it would never finish")
    expect run_command("- --jobs", input: other_client)
      == refused(1, "line 4: this client has no task named 'lib' above this line")
  })
}

test "--jobs adds its table, and changes nothing else" with scenarios {
  workload = "{pair}\ntask ship copies 3 rounds 1 after lint due 1s: run 25ms"
  with_tool(() => {
    plain = run_command("- --trace --tasks", input: workload).stdout
    parts =
      run_command("- --trace --tasks --jobs", input: workload).stdout.split_text("\n\n").list()
    [trace_lines, summary, clients, services, jobs, tasks] = parts else panic("a part is missing")
    expect jobs.starts_with("job ")
    expect [trace_lines, summary, clients, services, tasks].join("\n\n") == plain
  })
}

test "a soak test that halves its tickets gives way to fresh work" with scenarios {
  workload = """
    client acme 300
      task soak copies 4 rounds 5: run 10s, tickets 50%
      task lint start 2m rounds 1: run 5s
    """

  report = """
    Simulated 205.000s in 20,500 turns, and was idle for 0.000s.

    client  backing  tasks   turns  expected    actual  off by   share  on loan    owed
    acme        300      5  20,500  205.000s  205.000s    0.0%  100.0%   0.000s  0.000s

    job        copies  done     began  finished    actual  waited   slept  due  spare
    acme/soak       4     4    0.000s  205.000s  200.000s  5.000s  0.000s    -      -
    acme/lint       1     1  120.000s  127.740s    5.000s  2.740s  0.000s    -      -

    """

  expect_report("--for 10m --jobs", workload, report)
}

test "percentage steps carry into the next round, and mix with fixed ones" with scenarios {
  workload = """
    client acme 300
      task stepwise tickets 10 rounds 3: run 10ms, tickets 75%
      task mixed start 1s rounds 1: tickets 900, run 2ms, tickets 33%, run 2ms, tickets 100%, tickets 50%, run 2ms
      task fresh start 2s rounds 3: tickets 80, tickets 25%, run 10ms
    """

  report = """
    Simulated 2.030s in 9 turns, and was idle for 1.964s.

    client  backing  tasks  turns  expected  actual  off by   share  on loan    owed
    acme        300      3      9    0.066s  0.066s    0.0%  100.0%   0.000s  0.000s

    task           state     tickets           worth  turns  expected  actual  off by
    acme/stepwise  finished        3  0.000000000000      3    0.030s  0.030s    0.0%
    acme/mixed     finished      148  0.000000000000      3    0.006s  0.006s    0.0%
    acme/fresh     finished       20  0.000000000000      3    0.030s  0.030s    0.0%

    """

  expect_report("--for 5s --tasks", workload, report)
}

test "the draws, expected time and worth follow each copy's own percentage steps" with scenarios {
  workload = """
    client acme 300
      task fading copies 2 tickets 400: run 20ms, tickets 50%
      task steady: run 1h
    client birch 100
      task steady: run 1h
    """

  report = """
    0.000s ticket 192.174302020638 wins 10ms for acme/fading#2
    0.010s ticket 160.188487950136 wins 10ms for acme/fading#2
    0.020s ticket 119.852408688892 wins 10ms for acme/fading#1
    0.030s ticket 214.672402391653 wins 10ms for acme/fading#2
    0.040s ticket 19.510366208365 wins 10ms for birch/steady
    0.050s ticket 67.987621191001 wins 10ms for birch/steady
    0.060s ticket 226.352281004873 wins 10ms for acme/fading#2
    0.070s ticket 33.101957877398 wins 10ms for acme/fading#1
    0.080s ticket 34.519591129992 wins 10ms for acme/fading#1
    0.090s ticket 70.850682729612 wins 10ms for birch/steady
    0.100s ticket 153.400363096562 wins 10ms for acme/fading#2
    0.110s ticket 16.512198698030 wins 10ms for acme/fading#1

    Simulated 0.120s in 12 turns, and was idle for 0.000s.

    client  backing  tasks  turns  expected  actual  off by  share  on loan    owed
    acme        300      3      9    0.090s  0.090s    0.0%  75.0%   0.000s  0.000s
    birch       100      1      3    0.030s  0.030s    0.0%  25.0%   0.000s  0.000s

    task           state  tickets             worth  turns  expected  actual   off by
    acme/fading#1  ready      100  100.000000000000      4    0.048s  0.040s   -16.7%
    acme/fading#2  ready      100  100.000000000000      5    0.026s  0.050s   +92.3%
    acme/steady    ready      100  100.000000000000      0    0.016s  0.000s  -100.0%
    birch/steady   ready      100  100.000000000000      3    0.030s  0.030s     0.0%

    """

  expect_report("--for 120ms --tasks --trace --seed 3", workload, report)
}

test "a percentage step after a call lowers the next loan" with scenarios {
  workload = """
    service signer serial
    client acme 300
      task sign tickets 600 rounds 3: call signer 20ms, tickets 50%
    """

  report = """
    0.000s ticket 156.130985981657 wins 10ms for acme/sign, lent to signer
    0.010s ticket 117.398580612571 wins 10ms for acme/sign, lent to signer
    0.020s ticket 43.071611023330 wins 10ms for acme/sign, lent to signer
    0.030s ticket 114.355334007185 wins 10ms for acme/sign, lent to signer
    0.040s ticket 165.512959023175 wins 10ms for acme/sign, lent to signer

    Simulated 0.050s in 5 turns, and was idle for 0.000s.

    client  backing  tasks  turns  expected  actual  off by   share  on loan    owed
    acme        300      1      5    0.050s  0.050s    0.0%  100.0%   0.050s  0.000s

    service  calls    time   share
    signer       2  0.050s  100.0%

    task       state           tickets             worth  turns  expected  actual  off by
    acme/sign  lent to signer      150  300.000000000000      5    0.050s  0.050s    0.0%

    """

  expect_report("--for 50ms --tasks --trace", workload, report)
}

test "a percentage step waits for the sleep before it, and for its job to begin" with scenarios {
  workload = """
    client acme 300
      task early rounds 1: run 10ms, tickets 40%, sleep 1s
      task late rounds 1: run 10ms, sleep 1s, tickets 40%
      task held rounds 1 after late: tickets 40%, run 10ms
    """

  report = """
    Simulated 0.500s in 2 turns, and was idle for 0.480s.

    client  backing  tasks  turns  expected  actual  off by   share  on loan    owed
    acme        300      3      2    0.020s  0.020s    0.0%  100.0%   0.000s  0.000s

    task        state   tickets           worth  turns  expected  actual   off by
    acme/early  asleep       40  0.000000000000      1    0.015s  0.010s   -33.3%
    acme/late   asleep      100  0.000000000000      1    0.005s  0.010s  +100.0%
    acme/held   asleep      100  0.000000000000      0    0.000s  0.000s        -

    """

  expect_report("--for 500ms --tasks", workload, report)
}

test "a wrong percentage, or one before the colon, is reported with its line" with scenarios {
  too_large = """
    client acme 300
      task a rounds 2: run 1s, tickets 50%
      task b: run 1s, tickets 101%
    """

  fraction = """
    client acme 300
      task a: run 1s, tickets 1%, tickets 100
      task b: run 1s
      task c: run 1s, tickets 12.5%
    """

  option = """
    client acme 300
      task a rounds 1: tickets 50%, run 1s
      task b tickets 50%: run 1s
    """

  with_tool(() => {
    expect run_command("-", input: too_large)
      == refused(1, "line 3: expected a whole percentage from 1% to 100%, but found '101%'")
    expect run_command("-", input: fraction)
      == refused(1, "line 4: expected a whole percentage from 1% to 100%, but found '12.5%'")
    expect run_command("-", input: option)
      == refused(1, "line 3: expected a number from 1 to 1,000,000, but found '50%'")
  })
}

test "a latecomer doesn't pay a finished client's debt" with scenarios {
  workload = """
    service s serial
    service u serial
    client calm 100
      task t: run 50ms, call s 5ms
    client gone 1
      task t rounds 1: call s 50s
    client late 100
      task t start 1m: run 50ms, call u 5ms
    client hog 100
      task t copies 500 start 1m: call u 500ms
    """

  report = """
    Simulated 180.000s in 18,849 turns, and was idle for 0.000s.

    client  backing  tasks  turns  expected   actual    off by  share  on loan      owed
    calm        100      1  5,386   99.505s  49.370s    -50.4%  27.4%   4.485s   49.530s
    gone          1      1  5,000    0.499s  50.000s  +9920.0%  27.8%  50.000s  -49.530s
    late        100      1  4,363   39.998s  39.630s     -0.9%  22.0%   3.600s    0.300s
    hog         100    500  4,100   39.998s  41.000s     +2.5%  22.8%  41.000s   -0.300s

    service  calls     time  share
    s          898  54.485s  30.3%
    u          802  44.600s  24.8%

    """

  expect_report("--for 3m", workload, report)
}

test "a client whose credit was written off can be in debt while it's owed" with scenarios {
  workload = """
    service s serial
    client calm 100
      task t: call s 10ms
    client gone 1
      task t rounds 1: call s 40ms
    client late 100
      task t start 60ms: call s 30ms
    """

  report = """
    0.000s ticket 60.208233313201 wins 10ms for calm/t, lent to s
    0.010s ticket 82.155025770641 wins 10ms for calm/t, lent to s
    0.020s ticket 78.452395188688 wins 10ms for calm/t, lent to s
    0.030s ticket 80.866159507777 wins 10ms for calm/t, lent to s
    0.040s ticket 38.094299137732 wins 10ms for calm/t, lent to s
    0.050s ticket 0.250589526553 wins 10ms for gone/t, lent to s
    0.060s ticket 74.030371812675 wins 10ms for calm/t, lent to s, which is busy with gone/t
    0.070s ticket 87.185291455226 wins 10ms for late/t, lent to s, which is busy with gone/t
    0.080s ticket 82.451791528296 wins 10ms for late/t, lent to s, which is busy with gone/t
    0.090s ticket 71.997758723365 wins 10ms for calm/t, lent to s
    0.100s ticket 44.449482573279 wins 10ms for calm/t, lent to s
    0.110s ticket 89.356046172118 wins 10ms for calm/t, lent to s
    0.120s ticket 86.548279103441 wins 10ms for late/t, lent to s
    0.130s ticket 12.162799940566 wins 10ms for calm/t, lent to s, which is busy with late/t
    0.140s ticket 81.649987720757 wins 10ms for calm/t, lent to s, which is busy with late/t, repaid by late
    0.150s ticket 34.895350098309 wins 10ms for calm/t, lent to s, repaid by late
    0.160s ticket 38.965184997341 wins 10ms for late/t, lent to s

    Simulated 0.170s in 17 turns, and was idle for 0.000s.

    client  backing  tasks  turns  expected  actual    off by  share  on loan     owed
    calm        100      1      9    0.114s  0.090s    -21.1%  52.9%   0.090s   0.010s
    gone          1      1      4    0.001s  0.040s  +3900.0%  23.5%   0.040s  -0.030s
    late        100      1      4    0.055s  0.040s    -27.3%  23.5%   0.040s   0.020s

    service  calls    time   share
    s           11  0.170s  100.0%

    """

  expect_report("--for 170ms --seed 5 --trace", workload, report)
}

test "a write-off takes the most credit, whoever paid" with scenarios {
  workload = """
    service s serial
    client p 100
      task t: call s 10ms
    client q 100
      task t: call s 10ms
    client gone 20
      task t rounds 1: call s 30ms
    client hog 100
      task t: call s 60ms
    """

  report = """
    0.000s ticket 64.559903370608 wins 10ms for q/t, lent to s
    0.010s ticket 95.320677838993 wins 10ms for p/t, lent to s
    0.020s ticket 68.298455333469 wins 10ms for p/t, lent to s
    0.030s ticket 56.737009436947 wins 10ms for hog/t, lent to s
    0.040s ticket 39.712582580302 wins 10ms for p/t, lent to s, which is busy with hog/t
    0.050s ticket 69.764928724929 wins 10ms for p/t, lent to s, which is busy with hog/t
    0.060s ticket 90.660076686985 wins 10ms for q/t, lent to s, which is busy with hog/t
    0.070s ticket 53.638023577910 wins 10ms for p/t, lent to s, which is busy with hog/t, repaid by hog
    0.080s ticket 2.922978589363 wins 10ms for p/t, lent to s, which is busy with hog/t
    0.090s ticket 75.351976782694 wins 10ms for p/t, lent to s, repaid by hog
    0.100s ticket 50.114345612312 wins 10ms for p/t, lent to s
    0.110s ticket 27.016122979332 wins 10ms for p/t, lent to s, repaid by hog
    0.120s ticket 40.982253297807 wins 10ms for q/t, lent to s
    0.130s ticket 2.225584830025 wins 10ms for gone/t, lent to s
    0.140s ticket 23.555564262246 wins 10ms for q/t, lent to s, which is busy with gone/t
    0.150s ticket 88.649285583129 wins 10ms for q/t, lent to s, which is busy with gone/t, repaid by hog
    0.160s ticket 34.916035309886 wins 10ms for q/t, lent to s
    0.170s ticket 35.106608230366 wins 10ms for p/t, lent to s
    0.180s ticket 70.697788958741 wins 10ms for p/t, lent to s, repaid by hog
    0.190s ticket 75.451703356319 wins 10ms for q/t, lent to s
    0.200s ticket 82.835058386631 wins 10ms for hog/t, lent to s

    Simulated 0.210s in 21 turns, and was idle for 0.000s.

    client  backing  tasks  turns  expected  actual   off by  share  on loan     owed
    p           100      1      7    0.067s  0.070s    +4.5%  33.3%   0.070s   0.000s
    q           100      1      4    0.067s  0.040s   -40.3%  19.0%   0.040s   0.020s
    gone         20      1      3    0.010s  0.030s  +200.0%  14.3%   0.030s  -0.020s
    hog         100      1      7    0.067s  0.070s    +4.5%  33.3%   0.070s   0.000s

    service  calls    time   share
    s           13  0.210s  100.0%

    """

  expect_report("--for 210ms --seed 33 --trace", workload, report)
}

test "a debt is written off when the last sleep ends, even against a sleeper's credit"
    with scenarios {
  workload = """
    service s serial
    client calm 100
      task t: call s 10ms, sleep 60ms, run 1s
    client gone 10
      task t rounds 1: call s 40ms, sleep 35ms
    client late 100
      task t start 100ms: call s 10ms
    client hog 100
      task t start 100ms: call s 40ms
    """

  report = """
    0.000s ticket 4.123210105791 wins 10ms for gone/t, lent to s
    0.010s ticket 6.821689098976 wins 10ms for calm/t, lent to s, which is busy with gone/t
    0.020s ticket 24.829139470035 wins 10ms for calm/t, lent to s, which is busy with gone/t
    0.030s ticket 16.491244654531 wins 10ms for calm/t, lent to s, which is busy with gone/t
    0.040s ticket 66.181149117342 wins 10ms for calm/t, lent to s
    0.100s ticket 13.273357975019 wins 10ms for hog/t, lent to s
    0.110s ticket 55.167294780371 wins 10ms for calm/t
    0.120s ticket 51.340955877185 wins 10ms for hog/t, lent to s
    0.130s ticket 94.344580837315 wins 10ms for hog/t, lent to s
    0.140s ticket 35.397185654588 wins 10ms for hog/t, lent to s
    0.150s ticket 86.059897612700 wins 10ms for hog/t, lent to s
    0.160s ticket 64.118529903199 wins 10ms for calm/t
    0.170s ticket 37.900653374383 wins 10ms for late/t, lent to s, which is busy with hog/t
    0.180s ticket 26.357700653909 wins 10ms for late/t, lent to s, which is busy with hog/t, repaid by hog
    0.190s ticket 26.170730711668 wins 10ms for late/t, lent to s, which is busy with hog/t
    0.200s ticket 61.173040108985 wins 10ms for calm/t
    0.210s ticket 85.315960192077 wins 10ms for late/t, lent to s, repaid by hog

    Simulated 0.220s in 17 turns, and was idle for 0.050s.

    client  backing  tasks  turns  expected  actual   off by  share  on loan     owed
    calm        100      1      4    0.083s  0.040s   -51.8%  23.5%   0.010s   0.030s
    gone         10      1      4    0.004s  0.040s  +900.0%  23.5%   0.040s  -0.030s
    late        100      1      1    0.042s  0.010s   -76.2%   5.9%   0.010s   0.010s
    hog         100      1      8    0.042s  0.080s   +90.5%  47.1%   0.080s  -0.010s

    service  calls    time  share
    s            5  0.140s  82.4%

    """

  expect_report("--for 220ms --seed 10 --trace", workload, report)
}

test "a client with a job still to begin keeps its debt" with scenarios {
  workload = """
    service s serial
    client calm 100
      task t: call s 10ms
    client night 50
      task a rounds 1: call s 40ms
      task b rounds 1 start 100ms: run 20ms
    """

  report = """
    0.000s ticket 26.021830996942 wins 10ms for night/a, lent to s
    0.010s ticket 39.132860204190 wins 10ms for calm/t, lent to s, which is busy with night/a
    0.020s ticket 14.357203674443 wins 10ms for calm/t, lent to s, which is busy with night/a, repaid by night
    0.030s ticket 38.118444669061 wins 10ms for calm/t, lent to s, which is busy with night/a
    0.040s ticket 55.170986341058 wins 10ms for calm/t, lent to s
    0.050s ticket 95.721816688441 wins 10ms for calm/t, lent to s
    0.060s ticket 66.909678226945 wins 10ms for calm/t, lent to s
    0.070s ticket 89.054227504414 wins 10ms for calm/t, lent to s
    0.080s ticket 49.135993579438 wins 10ms for calm/t, lent to s
    0.090s ticket 6.377436450823 wins 10ms for calm/t, lent to s
    0.100s ticket 49.647377033764 wins 10ms for calm/t, lent to s
    0.110s ticket 34.976642162735 wins 10ms for calm/t, lent to s
    0.120s ticket 21.194068755357 wins 10ms for calm/t, lent to s
    0.130s ticket 85.443125906616 wins 10ms for calm/t, lent to s
    0.140s ticket 98.224580838715 wins 10ms for calm/t, lent to s, repaid by night
    0.150s ticket 88.124647217913 wins 10ms for calm/t, lent to s
    0.160s ticket 39.493502322205 wins 10ms for calm/t, lent to s
    0.170s ticket 23.582733412446 wins 10ms for calm/t, lent to s
    0.180s ticket 83.746661079318 wins 10ms for calm/t, lent to s
    0.190s ticket 46.913821811513 wins 10ms for calm/t, lent to s

    Simulated 0.200s in 20 turns, and was idle for 0.000s.

    client  backing  tasks  turns  expected  actual  off by  share  on loan     owed
    calm        100      1     16    0.153s  0.160s   +4.6%  80.0%   0.160s   0.010s
    night        50      2      4    0.047s  0.040s  -14.9%  20.0%   0.040s  -0.010s

    service  calls    time   share
    s           17  0.200s  100.0%

    """

  expect_report("--for 200ms --trace", workload, report)
}

test "a serial service overturns the tickets within a client, and --tasks shows it" with scenarios {
  workload = """
    service s serial
    client a 100
      task urgent tickets 900: run 50ms, call s 5ms
      task bg: call s 5s
    """

  report = """
    Simulated 600.000s in 60,106 turns, and was idle for 0.000s.

    client  backing  tasks   turns  expected    actual  off by   share   on loan    owed
    a           100      2  60,106  600.000s  600.000s    0.0%  100.0%  589.350s  0.000s

    service  calls      time  share
    s          329  589.350s  98.2%

    task      state      tickets            worth   turns  expected    actual   off by
    a/urgent  lent to s      900  90.000000000000   1,277  540.000s   11.710s   -97.8%
    a/bg      lent to s      100  10.000000000000  58,829   60.000s  588.290s  +880.5%

    """

  expect_report("--for 10m --tasks", workload, report)
}

test "the message for an unknown step lists the percentage step too" with scenarios {
  with_tool(() => {
    expect run_command("-", input: "client a 1\n  task t: run 1ms, halve\n") == refused(
      1,
      "line 2: expected run TIME, sleep TIME, call SERVICE TIME, tickets N or tickets N%, "
        + "but found 'halve'",
    )
  })
}

test "the message for a wrong start allows zero" with scenarios {
  with_tool(() => {
    expect run_command("-", input: "client a 1\n  task t start soon: run 1ms\n") == refused(
      1,
      "line 2: expected a time in whole milliseconds, such as 0s, 5ms or 1.5s, but found 'soon'",
    )
  })
}

const readme: [u8] = embed "../README.md"
const staged_example: [u8] = embed "../examples/release.txt"

test "the README shows the staged example's own table" with scenarios {
  with_tool(() => {
    report = run_command("- --jobs", input: staged_example.utf8_lossy()).stdout
    (_, some(rows)) = report.cut_text("\n\njob ") else panic("there's no table of jobs")
    expect readme.contains("\n    job {rows.trim_end().replace("\n", "\n    ")}\n\n")
  })
}
