// Steps that keep a percentage of a task's tickets.
import server/scenarios
import ../main { expect_report }

test "a soak test that halves its tickets gives way to fresh work" with scenarios {
  workload = """
    client acme 300
      task soak copies 4 rounds 5: run 10s, tickets 50%
      task lint start 2m rounds 1: run 5s
    """

  report = """
    Simulated 205.000s in 20,500 turns, and was idle for 0.000s.

    client  backing  tasks   turns  expected    actual  off by   share  on loan    owed
    acme        300      5  20,500  205.000s  205.000s    0.0%  100.0%   0.000s  0.000s

    job        copies  done     began  finished    actual  waited   slept  due  spare
    acme/soak       4     4    0.000s  205.000s  200.000s  5.000s  0.000s    -      -
    acme/lint       1     1  120.000s  127.740s    5.000s  2.740s  0.000s    -      -

    """

  expect_report("--for 10m --jobs", workload, report)
}

test "percentage steps carry into the next round, and mix with fixed ones" with scenarios {
  workload = """
    client acme 300
      task stepwise tickets 10 rounds 3: run 10ms, tickets 75%
      task mixed start 1s rounds 1: tickets 900, run 2ms, tickets 33%, run 2ms, tickets 100%, tickets 50%, run 2ms
      task fresh start 2s rounds 3: tickets 80, tickets 25%, run 10ms
    """

  report = """
    Simulated 2.030s in 9 turns, and was idle for 1.964s.

    client  backing  tasks  turns  expected  actual  off by   share  on loan    owed
    acme        300      3      9    0.066s  0.066s    0.0%  100.0%   0.000s  0.000s

    task           state     tickets           worth  turns  expected  actual  off by
    acme/stepwise  finished        3  0.000000000000      3    0.030s  0.030s    0.0%
    acme/mixed     finished      148  0.000000000000      3    0.006s  0.006s    0.0%
    acme/fresh     finished       20  0.000000000000      3    0.030s  0.030s    0.0%

    """

  expect_report("--for 5s --tasks", workload, report)
}

test "the draws, expected time and worth follow each copy's own percentage steps" with scenarios {
  workload = """
    client acme 300
      task fading copies 2 tickets 400: run 20ms, tickets 50%
      task steady: run 1h
    client birch 100
      task steady: run 1h
    """

  report = """
    0.000s ticket 192.174302020638 wins 10ms for acme/fading#2
    0.010s ticket 160.188487950136 wins 10ms for acme/fading#2
    0.020s ticket 119.852408688892 wins 10ms for acme/fading#1
    0.030s ticket 214.672402391653 wins 10ms for acme/fading#2
    0.040s ticket 19.510366208365 wins 10ms for birch/steady
    0.050s ticket 67.987621191001 wins 10ms for birch/steady
    0.060s ticket 226.352281004873 wins 10ms for acme/fading#2
    0.070s ticket 33.101957877398 wins 10ms for acme/fading#1
    0.080s ticket 34.519591129992 wins 10ms for acme/fading#1
    0.090s ticket 70.850682729612 wins 10ms for birch/steady
    0.100s ticket 153.400363096562 wins 10ms for acme/fading#2
    0.110s ticket 16.512198698030 wins 10ms for acme/fading#1

    Simulated 0.120s in 12 turns, and was idle for 0.000s.

    client  backing  tasks  turns  expected  actual  off by  share  on loan    owed
    acme        300      3      9    0.090s  0.090s    0.0%  75.0%   0.000s  0.000s
    birch       100      1      3    0.030s  0.030s    0.0%  25.0%   0.000s  0.000s

    task           state  tickets             worth  turns  expected  actual   off by
    acme/fading#1  ready      100  100.000000000000      4    0.048s  0.040s   -16.7%
    acme/fading#2  ready      100  100.000000000000      5    0.026s  0.050s   +92.3%
    acme/steady    ready      100  100.000000000000      0    0.016s  0.000s  -100.0%
    birch/steady   ready      100  100.000000000000      3    0.030s  0.030s     0.0%

    """

  expect_report("--for 120ms --tasks --trace --seed 3", workload, report)
}

test "a percentage step after a call lowers the next loan" with scenarios {
  workload = """
    service signer serial
    client acme 300
      task sign tickets 600 rounds 3: call signer 20ms, tickets 50%
    """

  report = """
    0.000s ticket 156.130985981657 wins 10ms for acme/sign, lent to signer
    0.010s ticket 117.398580612571 wins 10ms for acme/sign, lent to signer
    0.020s ticket 43.071611023330 wins 10ms for acme/sign, lent to signer
    0.030s ticket 114.355334007185 wins 10ms for acme/sign, lent to signer
    0.040s ticket 165.512959023175 wins 10ms for acme/sign, lent to signer

    Simulated 0.050s in 5 turns, and was idle for 0.000s.

    client  backing  tasks  turns  expected  actual  off by   share  on loan    owed
    acme        300      1      5    0.050s  0.050s    0.0%  100.0%   0.050s  0.000s

    service  calls    time   share
    signer       2  0.050s  100.0%

    task       state           tickets             worth  turns  expected  actual  off by
    acme/sign  lent to signer      150  300.000000000000      5    0.050s  0.050s    0.0%

    """

  expect_report("--for 50ms --tasks --trace", workload, report)
}

test "a percentage step waits for the sleep before it, and for its job to begin" with scenarios {
  workload = """
    client acme 300
      task early rounds 1: run 10ms, tickets 40%, sleep 1s
      task late rounds 1: run 10ms, sleep 1s, tickets 40%
      task held rounds 1 after late: tickets 40%, run 10ms
    """

  report = """
    Simulated 0.500s in 2 turns, and was idle for 0.480s.

    client  backing  tasks  turns  expected  actual  off by   share  on loan    owed
    acme        300      3      2    0.020s  0.020s    0.0%  100.0%   0.000s  0.000s

    task        state   tickets           worth  turns  expected  actual   off by
    acme/early  asleep       40  0.000000000000      1    0.015s  0.010s   -33.3%
    acme/late   asleep      100  0.000000000000      1    0.005s  0.010s  +100.0%
    acme/held   asleep      100  0.000000000000      0    0.000s  0.000s        -

    """

  expect_report("--for 500ms --tasks", workload, report)
}

test "a copy that's down to its last ticket finishes, and the next job begins" with scenarios {
  workload = """
    client acme 100
      task soak tickets 3 rounds 4: run 10ms, tickets 50%
      task ship rounds 1 after soak due 40ms: run 5ms
    """

  report = """
    Simulated 0.045s in 5 turns, and was idle for 0.000s.

    client  backing  tasks  turns  expected  actual  off by   share  on loan    owed
    acme        100      2      5    0.045s  0.045s    0.0%  100.0%   0.000s  0.000s

    job        copies  done   began  finished  actual  waited   slept     due    spare
    acme/soak       1     1  0.000s    0.040s  0.040s  0.000s  0.000s       -        -
    acme/ship       1     1  0.040s    0.045s  0.005s  0.000s  0.000s  0.040s  -0.005s

    task       state     tickets           worth  turns  expected  actual  off by
    acme/soak  finished        1  0.000000000000      4    0.040s  0.040s    0.0%
    acme/ship  finished      100  0.000000000000      1    0.005s  0.005s    0.0%

    """

  expect_report("--for 1s --jobs --tasks", workload, report)
}
