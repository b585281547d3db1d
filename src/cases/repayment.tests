// Who pays for a serial service's calls, and how that's paid back.
import server/scenarios
import ../main { expect_report }

test "a swarm's calls to a serial service are paid back" with scenarios {
  workload = """
    service s serial
    client calm 100
      task t: run 50ms, call s 5ms
    client swarm 100
      task t copies 500: call s 500ms
    """

  report = """
    Simulated 600.000s in 62,989 turns, and was idle for 0.000s.

    client  backing  tasks   turns  expected    actual  off by  share   on loan     owed
    calm        100      1  32,989  300.000s  300.000s    0.0%  50.0%   27.270s   0.130s
    swarm       100    500  30,000  300.000s  300.000s    0.0%  50.0%  300.000s  -0.130s

    service  calls      time  share
    s        6,054  327.270s  54.5%

    """

  expect_report("--for 10m", workload, report)
}

test "a handed turn is limited by the debt, even if it works on the giver's call" with scenarios {
  workload = """
    service s serial
    client calm 100
      task t rounds 1: call s 4ms, run 60ms
    client hog 100
      task t rounds 1: call s 34ms, run 40ms
    """

  report = """
    0.000s ticket 41.232101057911 wins 10ms for hog/t, lent to s
    0.010s ticket 6.821689098976 wins 10ms for calm/t, lent to s, which is busy with hog/t
    0.020s ticket 24.829139470035 wins 10ms for calm/t, lent to s, which is busy with hog/t
    0.030s ticket 16.491244654531 wins 4ms for calm/t, lent to s, which is busy with hog/t, repaid by hog
    0.034s ticket 66.181149117342 wins 4ms for calm/t, lent to s, repaid by hog
    0.038s ticket 13.273357975019 wins 10ms for calm/t, repaid by hog
    0.048s ticket 55.167294780371 wins 10ms for calm/t
    0.058s ticket 51.340955877185 wins 6ms for calm/t, repaid by hog
    0.064s ticket 94.344580837315 wins 10ms for hog/t
    0.074s ticket 35.397185654588 wins 10ms for hog/t
    0.084s ticket 86.059897612700 wins 10ms for hog/t
    0.094s ticket 64.118529903199 wins 10ms for calm/t
    0.104s ticket 37.900653374383 wins 10ms for hog/t
    0.114s ticket 26.357700653909 wins 10ms for calm/t
    0.124s ticket 26.170730711668 wins 10ms for calm/t
    0.134s ticket 61.173040108985 wins 4ms for calm/t

    Simulated 0.138s in 16 turns, and was idle for 0.000s.

    client  backing  tasks  turns  expected  actual  off by  share  on loan    owed
    calm        100      1      8    0.081s  0.064s  -21.0%  46.4%   0.004s  0.000s
    hog         100      1      8    0.057s  0.074s  +29.8%  53.6%   0.034s  0.000s

    service  calls    time  share
    s            2  0.038s  27.5%

    """

  expect_report("--seed 10 --trace", workload, report)
}

test "the client with the most credit is repaid first, and the first in the file on a tie"
    with scenarios {
  workload = """
    service s serial
    client a 100
      task t start 10ms rounds 1: call s 2ms, run 40ms
    client b 100
      task t start 10ms rounds 1: call s 2ms, run 40ms
    client hog 200
      task t rounds 1: call s 50ms, run 30ms
    """

  report = """
    0.000s ticket 23.285328802514 wins 10ms for hog/t, lent to s
    0.010s ticket 76.835227020648 wins 10ms for a/t, lent to s, which is busy with hog/t
    0.020s ticket 3.426226856337 wins 10ms for b/t, lent to s, which is busy with hog/t
    0.030s ticket 64.425956199122 wins 10ms for b/t, lent to s, which is busy with hog/t
    0.040s ticket 63.176935203548 wins 10ms for a/t, lent to s, which is busy with hog/t
    0.050s ticket 70.697372122626 wins 2ms for a/t, lent to s, repaid by hog
    0.052s ticket 73.692568669532 wins 2ms for b/t, lent to s, repaid by hog
    0.054s ticket 10.059467179093 wins 10ms for a/t, repaid by hog
    0.064s ticket 66.900493122830 wins 10ms for b/t, repaid by hog
    0.074s ticket 64.251215300130 wins 8ms for a/t, repaid by hog
    0.082s ticket 34.826906853365 wins 10ms for a/t
    0.092s ticket 26.852543719550 wins 8ms for b/t, repaid by hog
    0.100s ticket 98.119698638320 wins 10ms for hog/t
    0.110s ticket 71.898852940428 wins 10ms for b/t
    0.120s ticket 63.590135163444 wins 10ms for b/t
    0.130s ticket 120.908072827508 wins 10ms for hog/t
    0.140s ticket 117.757590764266 wins 10ms for hog/t
    0.150s ticket 94.074478142233 wins 2ms for b/t
    0.152s ticket 73.365746915605 wins 10ms for a/t
    0.162s ticket 6.446302294139 wins 2ms for a/t

    Simulated 0.164s in 20 turns, and was idle for 0.000s.

    client  backing  tasks  turns  expected  actual  off by  share  on loan    owed
    a           100      1      6    0.048s  0.042s  -12.5%  25.6%   0.002s  0.000s
    b           100      1      6    0.036s  0.042s  +16.7%  25.6%   0.002s  0.000s
    hog         200      1      8    0.080s  0.080s    0.0%  48.8%   0.050s  0.000s

    service  calls    time  share
    s            3  0.054s  32.9%

    """

  expect_report("--seed 38 --trace", workload, report)
}

test "a client that isn't awake to use its credit stays owed" with scenarios {
  workload = """
    service s serial
    client nap 100
      task t start 10ms rounds 1: call s 4ms, sleep 20ms, run 6ms
    client hog 100
      task t rounds 1: call s 30ms, run 50ms
    """

  report = """
    0.000s ticket 93.984557519750 wins 10ms for hog/t, lent to s
    0.010s ticket 14.162017891109 wins 10ms for hog/t, lent to s
    0.020s ticket 4.540882421517 wins 10ms for nap/t, lent to s, which is busy with hog/t
    0.030s ticket 81.031954526810 wins 4ms for nap/t, lent to s
    0.034s ticket 94.191772229417 wins 10ms for hog/t
    0.044s ticket 27.372593913048 wins 10ms for hog/t
    0.054s ticket 70.636796236616 wins 6ms for nap/t, repaid by hog
    0.060s ticket 18.063810214111 wins 10ms for hog/t
    0.070s ticket 10.789256684431 wins 10ms for hog/t
    0.080s ticket 12.580785220915 wins 10ms for hog/t

    Simulated 0.090s in 10 turns, and was idle for 0.000s.

    client  backing  tasks  turns  expected  actual  off by  share  on loan     owed
    nap         100      1      2    0.015s  0.010s  -33.3%  11.1%   0.004s   0.004s
    hog         100      1      8    0.075s  0.080s   +6.7%  88.9%   0.030s  -0.004s

    service  calls    time  share
    s            2  0.034s  37.8%

    """

  expect_report("--seed 6 --trace", workload, report)
}

test "debts among several clients and services add up to zero" with scenarios {
  workload = """
    service s serial
    service u serial
    client calm 100
      task t: run 50ms, call s 5ms
    client idle 200
      task t: sleep 100ms, run 20ms, call u 5ms
    client swarm 100
      task t copies 20: call s 500ms, call u 73ms
    client quick 300
      task t copies 2: run 7ms, call s 3ms
    client aside 100
      task t: run 1s
    """

  report = """
    Simulated 30.000s in 4,433 turns, and was idle for 0.000s.

    client  backing  tasks  turns  expected   actual  off by  share  on loan     owed
    calm        100      1    481    4.388s   4.355s   -0.8%  14.5%   0.395s   0.105s
    idle        200      1    451    3.672s   3.750s   +2.1%  12.5%   0.750s   0.056s
    swarm       100     20    476    4.388s   4.719s   +7.5%  15.7%   4.719s  -0.274s
    quick       300      2  2,610   13.164s  13.026s   -1.0%  43.4%   3.905s   0.113s
    aside       100      1    415    4.388s   4.150s   -5.4%  13.8%   0.000s   0.000s

    service  calls    time  share
    s        1,389  8.800s  29.3%
    u          153  0.969s   3.2%

    """

  expect_report("--for 30s", workload, report)
}

test "a turn counts for the task whose work it did, even within one client" with scenarios {
  workload = """
    service s serial
    client solo 100
      task long rounds 1: call s 30ms
      task short start 10ms rounds 1: call s 5ms
    """

  report = """
    0.000s ticket 91.153034564263 wins 10ms for solo/long, lent to s
    0.010s ticket 97.755356277447 wins 10ms for solo/short, lent to s, which is busy with solo/long
    0.020s ticket 61.187499021560 wins 10ms for solo/short, lent to s, which is busy with solo/long
    0.030s ticket 72.411692321444 wins 5ms for solo/short, lent to s

    Simulated 0.035s in 4 turns, and was idle for 0.000s.

    client  backing  tasks  turns  expected  actual  off by   share  on loan    owed
    solo        100      2      4    0.035s  0.035s    0.0%  100.0%   0.035s  0.000s

    service  calls    time   share
    s            2  0.035s  100.0%

    task        state     tickets           worth  turns  expected  actual  off by
    solo/long   finished      100  0.000000000000      3    0.020s  0.030s  +50.0%
    solo/short  finished      100  0.000000000000      1    0.015s  0.005s  -66.7%

    """

  expect_report("--seed 4 --tasks --trace", workload, report)
}

test "a serial service overturns the tickets within a client, and --tasks shows it" with scenarios {
  workload = """
    service s serial
    client a 100
      task urgent tickets 900: run 50ms, call s 5ms
      task bg: call s 5s
    """

  report = """
    Simulated 600.000s in 60,106 turns, and was idle for 0.000s.

    client  backing  tasks   turns  expected    actual  off by   share   on loan    owed
    a           100      2  60,106  600.000s  600.000s    0.0%  100.0%  589.350s  0.000s

    service  calls      time  share
    s          329  589.350s  98.2%

    task      state      tickets            worth   turns  expected    actual   off by
    a/urgent  lent to s      900  90.000000000000   1,277  540.000s   11.710s   -97.8%
    a/bg      lent to s      100  10.000000000000  58,829   60.000s  588.290s  +880.5%

    """

  expect_report("--for 10m --tasks", workload, report)
}
