// Who wins each turn, and what loans and compensation do to that.
import server/scenarios
import ../main { expect_report }

test "a service that isn't serial works on the call whose loan won" with scenarios {
  workload = """
    service cache
    client acme 100
      task a rounds 1: call cache 30ms
    client birch 100
      task b rounds 1: call cache 20ms, run 10ms
    """

  report = """
    0.000s ticket 81.096126332953 wins 10ms for acme/a, lent to cache
    0.010s ticket 93.538770955743 wins 10ms for birch/b, lent to cache
    0.020s ticket 26.534847797682 wins 10ms for acme/a, lent to cache
    0.030s ticket 82.303123688053 wins 10ms for birch/b, lent to cache
    0.040s ticket 68.751487186519 wins 10ms for birch/b
    0.050s ticket 14.613643593163 wins 10ms for acme/a, lent to cache

    Simulated 0.060s in 6 turns, and was idle for 0.000s.

    client  backing  tasks  turns  expected  actual  off by  share  on loan    owed
    acme        100      1      3    0.035s  0.030s  -14.3%  50.0%   0.030s  0.000s
    birch       100      1      3    0.025s  0.030s  +20.0%  50.0%   0.020s  0.000s

    service  calls    time  share
    cache        2  0.050s  83.3%

    """

  expect_report("--for 1s --seed 12 --trace", workload, report)
}

test "a short turn's compensation lasts through a sleep, and counts in a task's worth"
    with scenarios {
  workload = """
    client acme 100
      task short: run 2ms, sleep 5ms
      task long copies 2: run 1h
    """

  report = """
    0.000s ticket 27.875122947378 wins 2ms for acme/short
    0.002s ticket 98.109772501493 wins 10ms for acme/long#2
    0.012s ticket 87.277393874513 wins 10ms for acme/long#2

    Simulated 0.022s in 3 turns, and was idle for 0.000s.

    client  backing  tasks  turns  expected  actual  off by   share  on loan    owed
    acme        100      3      3    0.022s  0.022s    0.0%  100.0%   0.000s  0.000s

    task         state  tickets            worth  turns  expected  actual   off by
    acme/short   ready      100  71.428571428571      1    0.004s  0.002s   -50.0%
    acme/long#1  ready      100  14.285714285714      0    0.009s  0.000s  -100.0%
    acme/long#2  ready      100  14.285714285715      2    0.009s  0.020s  +122.2%

    """

  expect_report("--for 22ms --seed 7 --trace --tasks", workload, report)
}

test "a task with start 0s runs at once" with scenarios {
  workload = """
    client a 100
      task t start 0s rounds 1: run 15ms
    """

  report = """
    0.000s ticket 52.043661993885 wins 10ms for a/t
    0.010s ticket 39.132860204190 wins 5ms for a/t

    Simulated 0.015s in 2 turns, and was idle for 0.000s.

    client  backing  tasks  turns  expected  actual  off by   share  on loan    owed
    a           100      1      2    0.015s  0.015s    0.0%  100.0%   0.000s  0.000s

    """

  expect_report("--trace", workload, report)
}
