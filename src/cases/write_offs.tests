// What becomes of a client's debt when it finishes.
import server/scenarios
import ../main { expect_report }

test "a latecomer doesn't pay a finished client's debt" with scenarios {
  workload = """
    service s serial
    service u serial
    client calm 100
      task t: run 50ms, call s 5ms
    client gone 1
      task t rounds 1: call s 50s
    client late 100
      task t start 1m: run 50ms, call u 5ms
    client hog 100
      task t copies 500 start 1m: call u 500ms
    """

  report = """
    Simulated 180.000s in 18,849 turns, and was idle for 0.000s.

    client  backing  tasks  turns  expected   actual    off by  share  on loan      owed
    calm        100      1  5,386   99.505s  49.370s    -50.4%  27.4%   4.485s   49.530s
    gone          1      1  5,000    0.499s  50.000s  +9920.0%  27.8%  50.000s  -49.530s
    late        100      1  4,363   39.998s  39.630s     -0.9%  22.0%   3.600s    0.300s
    hog         100    500  4,100   39.998s  41.000s     +2.5%  22.8%  41.000s   -0.300s

    service  calls     time  share
    s          898  54.485s  30.3%
    u          802  44.600s  24.8%

    """

  expect_report("--for 3m", workload, report)
}

test "a client whose credit was written off can be in debt while it's owed" with scenarios {
  workload = """
    service s serial
    client calm 100
      task t: call s 10ms
    client gone 1
      task t rounds 1: call s 40ms
    client late 100
      task t start 60ms: call s 30ms
    """

  report = """
    0.000s ticket 60.208233313201 wins 10ms for calm/t, lent to s
    0.010s ticket 82.155025770641 wins 10ms for calm/t, lent to s
    0.020s ticket 78.452395188688 wins 10ms for calm/t, lent to s
    0.030s ticket 80.866159507777 wins 10ms for calm/t, lent to s
    0.040s ticket 38.094299137732 wins 10ms for calm/t, lent to s
    0.050s ticket 0.250589526553 wins 10ms for gone/t, lent to s
    0.060s ticket 74.030371812675 wins 10ms for calm/t, lent to s, which is busy with gone/t
    0.070s ticket 87.185291455226 wins 10ms for late/t, lent to s, which is busy with gone/t
    0.080s ticket 82.451791528296 wins 10ms for late/t, lent to s, which is busy with gone/t
    0.090s ticket 71.997758723365 wins 10ms for calm/t, lent to s
    0.100s ticket 44.449482573279 wins 10ms for calm/t, lent to s
    0.110s ticket 89.356046172118 wins 10ms for calm/t, lent to s
    0.120s ticket 86.548279103441 wins 10ms for late/t, lent to s
    0.130s ticket 12.162799940566 wins 10ms for calm/t, lent to s, which is busy with late/t
    0.140s ticket 81.649987720757 wins 10ms for calm/t, lent to s, which is busy with late/t, repaid by late
    0.150s ticket 34.895350098309 wins 10ms for calm/t, lent to s, repaid by late
    0.160s ticket 38.965184997341 wins 10ms for late/t, lent to s

    Simulated 0.170s in 17 turns, and was idle for 0.000s.

    client  backing  tasks  turns  expected  actual    off by  share  on loan     owed
    calm        100      1      9    0.114s  0.090s    -21.1%  52.9%   0.090s   0.010s
    gone          1      1      4    0.001s  0.040s  +3900.0%  23.5%   0.040s  -0.030s
    late        100      1      4    0.055s  0.040s    -27.3%  23.5%   0.040s   0.020s

    service  calls    time   share
    s           11  0.170s  100.0%

    """

  expect_report("--for 170ms --seed 5 --trace", workload, report)
}

test "a write-off takes the most credit, whoever paid" with scenarios {
  workload = """
    service s serial
    client p 100
      task t: call s 10ms
    client q 100
      task t: call s 10ms
    client gone 20
      task t rounds 1: call s 30ms
    client hog 100
      task t: call s 60ms
    """

  report = """
    0.000s ticket 64.559903370608 wins 10ms for q/t, lent to s
    0.010s ticket 95.320677838993 wins 10ms for p/t, lent to s
    0.020s ticket 68.298455333469 wins 10ms for p/t, lent to s
    0.030s ticket 56.737009436947 wins 10ms for hog/t, lent to s
    0.040s ticket 39.712582580302 wins 10ms for p/t, lent to s, which is busy with hog/t
    0.050s ticket 69.764928724929 wins 10ms for p/t, lent to s, which is busy with hog/t
    0.060s ticket 90.660076686985 wins 10ms for q/t, lent to s, which is busy with hog/t
    0.070s ticket 53.638023577910 wins 10ms for p/t, lent to s, which is busy with hog/t, repaid by hog
    0.080s ticket 2.922978589363 wins 10ms for p/t, lent to s, which is busy with hog/t
    0.090s ticket 75.351976782694 wins 10ms for p/t, lent to s, repaid by hog
    0.100s ticket 50.114345612312 wins 10ms for p/t, lent to s
    0.110s ticket 27.016122979332 wins 10ms for p/t, lent to s, repaid by hog
    0.120s ticket 40.982253297807 wins 10ms for q/t, lent to s
    0.130s ticket 2.225584830025 wins 10ms for gone/t, lent to s
    0.140s ticket 23.555564262246 wins 10ms for q/t, lent to s, which is busy with gone/t
    0.150s ticket 88.649285583129 wins 10ms for q/t, lent to s, which is busy with gone/t, repaid by hog
    0.160s ticket 34.916035309886 wins 10ms for q/t, lent to s
    0.170s ticket 35.106608230366 wins 10ms for p/t, lent to s
    0.180s ticket 70.697788958741 wins 10ms for p/t, lent to s, repaid by hog
    0.190s ticket 75.451703356319 wins 10ms for q/t, lent to s
    0.200s ticket 82.835058386631 wins 10ms for hog/t, lent to s

    Simulated 0.210s in 21 turns, and was idle for 0.000s.

    client  backing  tasks  turns  expected  actual   off by  share  on loan     owed
    p           100      1      7    0.067s  0.070s    +4.5%  33.3%   0.070s   0.000s
    q           100      1      4    0.067s  0.040s   -40.3%  19.0%   0.040s   0.020s
    gone         20      1      3    0.010s  0.030s  +200.0%  14.3%   0.030s  -0.020s
    hog         100      1      7    0.067s  0.070s    +4.5%  33.3%   0.070s   0.000s

    service  calls    time   share
    s           13  0.210s  100.0%

    """

  expect_report("--for 210ms --seed 33 --trace", workload, report)
}

test "a debt is written off when the last sleep ends, even against a sleeper's credit"
    with scenarios {
  workload = """
    service s serial
    client calm 100
      task t: call s 10ms, sleep 60ms, run 1s
    client gone 10
      task t rounds 1: call s 40ms, sleep 35ms
    client late 100
      task t start 100ms: call s 10ms
    client hog 100
      task t start 100ms: call s 40ms
    """

  report = """
    0.000s ticket 4.123210105791 wins 10ms for gone/t, lent to s
    0.010s ticket 6.821689098976 wins 10ms for calm/t, lent to s, which is busy with gone/t
    0.020s ticket 24.829139470035 wins 10ms for calm/t, lent to s, which is busy with gone/t
    0.030s ticket 16.491244654531 wins 10ms for calm/t, lent to s, which is busy with gone/t
    0.040s ticket 66.181149117342 wins 10ms for calm/t, lent to s
    0.100s ticket 13.273357975019 wins 10ms for hog/t, lent to s
    0.110s ticket 55.167294780371 wins 10ms for calm/t
    0.120s ticket 51.340955877185 wins 10ms for hog/t, lent to s
    0.130s ticket 94.344580837315 wins 10ms for hog/t, lent to s
    0.140s ticket 35.397185654588 wins 10ms for hog/t, lent to s
    0.150s ticket 86.059897612700 wins 10ms for hog/t, lent to s
    0.160s ticket 64.118529903199 wins 10ms for calm/t
    0.170s ticket 37.900653374383 wins 10ms for late/t, lent to s, which is busy with hog/t
    0.180s ticket 26.357700653909 wins 10ms for late/t, lent to s, which is busy with hog/t, repaid by hog
    0.190s ticket 26.170730711668 wins 10ms for late/t, lent to s, which is busy with hog/t
    0.200s ticket 61.173040108985 wins 10ms for calm/t
    0.210s ticket 85.315960192077 wins 10ms for late/t, lent to s, repaid by hog

    Simulated 0.220s in 17 turns, and was idle for 0.050s.

    client  backing  tasks  turns  expected  actual   off by  share  on loan     owed
    calm        100      1      4    0.083s  0.040s   -51.8%  23.5%   0.010s   0.030s
    gone         10      1      4    0.004s  0.040s  +900.0%  23.5%   0.040s  -0.030s
    late        100      1      1    0.042s  0.010s   -76.2%   5.9%   0.010s   0.010s
    hog         100      1      8    0.042s  0.080s   +90.5%  47.1%   0.080s  -0.010s

    service  calls    time  share
    s            5  0.140s  82.4%

    """

  expect_report("--for 220ms --seed 10 --trace", workload, report)
}

test "a client with a job still to begin keeps its debt" with scenarios {
  workload = """
    service s serial
    client calm 100
      task t: call s 10ms
    client night 50
      task a rounds 1: call s 40ms
      task b rounds 1 start 100ms: run 20ms
    """

  report = """
    0.000s ticket 26.021830996942 wins 10ms for night/a, lent to s
    0.010s ticket 39.132860204190 wins 10ms for calm/t, lent to s, which is busy with night/a
    0.020s ticket 14.357203674443 wins 10ms for calm/t, lent to s, which is busy with night/a, repaid by night
    0.030s ticket 38.118444669061 wins 10ms for calm/t, lent to s, which is busy with night/a
    0.040s ticket 55.170986341058 wins 10ms for calm/t, lent to s
    0.050s ticket 95.721816688441 wins 10ms for calm/t, lent to s
    0.060s ticket 66.909678226945 wins 10ms for calm/t, lent to s
    0.070s ticket 89.054227504414 wins 10ms for calm/t, lent to s
    0.080s ticket 49.135993579438 wins 10ms for calm/t, lent to s
    0.090s ticket 6.377436450823 wins 10ms for calm/t, lent to s
    0.100s ticket 49.647377033764 wins 10ms for calm/t, lent to s
    0.110s ticket 34.976642162735 wins 10ms for calm/t, lent to s
    0.120s ticket 21.194068755357 wins 10ms for calm/t, lent to s
    0.130s ticket 85.443125906616 wins 10ms for calm/t, lent to s
    0.140s ticket 98.224580838715 wins 10ms for calm/t, lent to s, repaid by night
    0.150s ticket 88.124647217913 wins 10ms for calm/t, lent to s
    0.160s ticket 39.493502322205 wins 10ms for calm/t, lent to s
    0.170s ticket 23.582733412446 wins 10ms for calm/t, lent to s
    0.180s ticket 83.746661079318 wins 10ms for calm/t, lent to s
    0.190s ticket 46.913821811513 wins 10ms for calm/t, lent to s

    Simulated 0.200s in 20 turns, and was idle for 0.000s.

    client  backing  tasks  turns  expected  actual  off by  share  on loan     owed
    calm        100      1     16    0.153s  0.160s   +4.6%  80.0%   0.160s   0.010s
    night        50      2      4    0.047s  0.040s  -14.9%  20.0%   0.040s  -0.010s

    service  calls    time   share
    s           17  0.200s  100.0%

    """

  expect_report("--for 200ms --trace", workload, report)
}

// x and y finish at different times. Together their debts take all of r's credit, and 10 ms of p's.
test "debts that end in one idle stretch are written off together" with scenarios {
  workload = """
    service s serial
    client p 100
      task t start 10ms: call s 10ms, sleep 150ms, run 1s
    client q 100
      task t start 60ms: call s 10ms, sleep 110ms, run 1s
    client r 100
      task t start 100ms: call s 10ms, sleep 50ms, run 1s
    client x 1
      task t rounds 1: call s 40ms, sleep 120ms
    client y 1
      task t rounds 1 start 50ms: call s 30ms, sleep 90ms
    client z 100
      task t start 90ms: call s 50ms, sleep 60ms, run 1s
    """

  report = """
    0.000s ticket 0.796101004471 wins 10ms for x/t, lent to s
    0.010s ticket 87.866043706679 wins 10ms for p/t, lent to s, which is busy with x/t
    0.020s ticket 53.387972516418 wins 10ms for p/t, lent to s, which is busy with x/t
    0.030s ticket 6.047852175329 wins 10ms for p/t, lent to s, which is busy with x/t
    0.040s ticket 82.486725462775 wins 10ms for p/t, lent to s
    0.050s ticket 0.026102505858 wins 10ms for y/t, lent to s
    0.060s ticket 32.589111282869 wins 10ms for q/t, lent to s, which is busy with y/t
    0.070s ticket 77.147561619091 wins 10ms for q/t, lent to s, which is busy with y/t
    0.080s ticket 27.526978505879 wins 10ms for q/t, lent to s
    0.090s ticket 87.261321836072 wins 10ms for z/t, lent to s
    0.100s ticket 27.784849609868 wins 10ms for r/t, lent to s, which is busy with z/t
    0.110s ticket 95.147057870739 wins 10ms for r/t, lent to s, which is busy with z/t
    0.120s ticket 63.807789884647 wins 10ms for r/t, lent to s, which is busy with z/t
    0.130s ticket 21.315635696343 wins 10ms for r/t, lent to s, which is busy with z/t
    0.140s ticket 64.931030146459 wins 10ms for r/t, lent to s
    0.200s ticket 79.205470202152 wins 10ms for r/t
    0.210s ticket 28.120629706588 wins 10ms for r/t
    0.220s ticket 61.061827684163 wins 10ms for p/t, repaid by z
    0.230s ticket 52.340664571352 wins 10ms for q/t, repaid by z
    0.240s ticket 87.726263913048 wins 10ms for p/t, repaid by z
    0.250s ticket 84.726867138071 wins 10ms for q/t, repaid by z

    Simulated 0.260s in 21 turns, and was idle for 0.050s.

    client  backing  tasks  turns  expected  actual   off by  share  on loan     owed
    p           100      1      3    0.055s  0.030s   -45.5%  14.3%   0.010s   0.010s
    q           100      1      3    0.045s  0.030s   -33.3%  14.3%   0.010s   0.000s
    r           100      1      3    0.045s  0.030s   -33.3%  14.3%   0.010s   0.040s
    x             1      1      4    0.010s  0.040s  +300.0%  19.0%   0.040s  -0.030s
    y             1      1      3    0.010s  0.030s  +200.0%  14.3%   0.030s  -0.020s
    z           100      1      5    0.045s  0.050s   +11.1%  23.8%   0.050s   0.000s

    service  calls    time  share
    s            6  0.150s  71.4%

    """

  expect_report("--for 260ms --seed 185 --trace", workload, report)
}
