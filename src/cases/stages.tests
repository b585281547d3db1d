// Jobs that wait for others, and the table of jobs.
import server/scenarios
import ../main { expect_report }

const staged_example: [u8] = embed "../../examples/release.txt"

test "a build runs in stages, and a late job doesn't change the exit code" with scenarios {
  report = """
    Simulated 13.500s in 1,250 turns, and was idle for 1.000s.

    client  backing  tasks  turns  expected   actual  off by   share  on loan    owed
    acme        300      7  1,250   12.500s  12.500s    0.0%  100.0%   1.000s  0.000s

    service  calls    time  share
    signer       1  1.000s   8.0%

    job           copies  done    began  finished  actual  waited   slept      due    spare
    acme/compile       3     3   0.000s    6.000s  6.000s  0.000s  0.000s        -        -
    acme/assets        1     1   6.000s   12.000s  1.000s  0.000s  5.000s        -        -
    acme/test          2     2   6.000s   10.000s  4.000s  0.000s  0.000s  10.000s   0.000s
    acme/release       1     1  12.000s   13.500s  1.500s  0.000s  0.000s  12.000s  -1.500s

    """

  expect_report("--for 1h --jobs", staged_example.utf8_lossy(), report)
}

test "a job can finish, and the next begin and wake, during another's turn" with scenarios {
  workload = """
    quantum 100ms
    client acme 100
      task fetch rounds 1: run 10ms, sleep 20ms
      task build rounds 1 after fetch due 1s: sleep 30ms, run 40ms
      task ship rounds 1 after build start 200ms: run 10ms
    client birch 100
      task long rounds 1 start 5ms: run 100ms
    """

  report = """
    0.000s ticket 52.043661993885 wins 10ms for acme/fetch
    0.010s ticket 39.132860204190 wins 100ms for birch/long
    0.110s ticket 14.357203674443 wins 40ms for acme/build
    0.200s ticket 38.118444669061 wins 10ms for acme/ship

    Simulated 0.210s in 4 turns, and was idle for 0.050s.

    client  backing  tasks  turns  expected  actual  off by  share  on loan    owed
    acme        100      3      3    0.060s  0.060s    0.0%  37.5%   0.000s  0.000s
    birch       100      1      1    0.100s  0.100s    0.0%  62.5%   0.000s  0.000s

    job         copies  done   began  finished  actual  waited   slept     due   spare
    acme/fetch       1     1  0.000s    0.030s  0.010s  0.000s  0.020s       -       -
    acme/build       1     1  0.030s    0.150s  0.040s  0.050s  0.030s  1.000s  0.850s
    acme/ship        1     1  0.200s    0.210s  0.010s  0.000s  0.000s       -       -
    birch/long       1     1  0.005s    0.110s  0.100s  0.005s  0.000s       -       -

    """

  expect_report("--for 1s --jobs --trace", workload, report)
}

test "a job sleeps only while every unfinished copy does" with scenarios {
  workload = """
    client acme 100
      task pack copies 2 rounds 1: run 10ms, sleep 4ms, run 6ms, sleep 3ms
      task post rounds 1 after pack: run 5ms
    """

  report = """
    0.000s ticket 52.043661993885 wins 10ms for acme/pack#2
    0.010s ticket 39.132860204190 wins 10ms for acme/pack#1
    0.020s ticket 14.357203674443 wins 6ms for acme/pack#2
    0.026s ticket 38.118444669061 wins 6ms for acme/pack#1
    0.035s ticket 55.170986341058 wins 5ms for acme/post

    Simulated 0.040s in 5 turns, and was idle for 0.003s.

    client  backing  tasks  turns  expected  actual  off by   share  on loan    owed
    acme        100      3      5    0.037s  0.037s    0.0%  100.0%   0.000s  0.000s

    job        copies  done   began  finished  actual  waited   slept  due  spare
    acme/pack       2     2  0.000s    0.035s  0.032s  0.000s  0.003s    -      -
    acme/post       1     1  0.035s    0.040s  0.005s  0.000s  0.000s    -      -

    """

  expect_report("--for 1s --jobs --trace", workload, report)
}

test "what happens exactly at the end of the run counts, and pending tasks are shown as asleep"
    with scenarios {
  workload = """
    client acme 100
      task compile rounds 1 due 20ms: run 20ms
      task link copies 2 rounds 1 after compile due 35ms: run 10ms
      task release tickets 7 rounds 1 after link due 36ms: tickets 900, run 5ms
      task notes rounds 1 after compile start 35ms: run 5ms
      task watch after link: run 1ms, sleep 1s
    """

  report = """
    Simulated 0.035s in 4 turns, and was idle for 0.000s.

    client  backing  tasks  turns  expected  actual  off by   share  on loan    owed
    acme        100      6      4    0.035s  0.035s    0.0%  100.0%   0.000s  0.000s

    job           copies  done   began  finished  actual  waited   slept     due   spare
    acme/compile       1     1  0.000s    0.020s  0.020s  0.000s  0.000s  0.020s  0.000s
    acme/link          2     1  0.020s         -  0.015s  0.000s  0.000s  0.035s  missed
    acme/release       1     0       -         -  0.000s  0.000s  0.000s  0.036s       -
    acme/notes         1     0  0.035s         -  0.000s  0.000s  0.000s       -       -
    acme/watch         1     0       -         -  0.000s  0.000s  0.000s       -       -

    task          state     tickets            worth  turns  expected  actual   off by
    acme/compile  finished      100   0.000000000000      2    0.020s  0.020s     0.0%
    acme/link#1   finished      100   0.000000000000      1    0.005s  0.010s  +100.0%
    acme/link#2   ready         100  66.666666666666      1    0.010s  0.005s   -50.0%
    acme/release  asleep          7   0.000000000000      0    0.000s  0.000s        -
    acme/notes    ready         100  33.333333333334      0    0.000s  0.000s        -
    acme/watch    asleep        100   0.000000000000      0    0.000s  0.000s        -

    """

  expect_report("--for 35ms --jobs --tasks", workload, report)
}

test "paying for another job's call is waiting" with scenarios {
  workload = """
    service signer serial
    client acme 100
      task build rounds 1 start 1ms: run 5ms, call signer 5ms
      task ship rounds 1 after build due 60ms: run 30ms
    client birch 100
      task sign rounds 1: call signer 50ms
      task test rounds 1 after sign: run 20ms
    """

  report = """
    0.000s ticket 72.551728851515 wins 10ms for birch/sign, lent to signer
    0.010s ticket 74.785222947068 wins 5ms for acme/build
    0.015s ticket 23.598681176496 wins 10ms for birch/sign, lent to signer
    0.025s ticket 21.905245755132 wins 10ms for acme/build, lent to signer, which is busy with birch/sign
    0.035s ticket 74.911356340518 wins 10ms for acme/build, lent to signer, which is busy with birch/sign, repaid by birch
    0.045s ticket 35.545104396746 wins 10ms for acme/build, lent to signer, which is busy with birch/sign, repaid by birch
    0.055s ticket 96.075981764710 wins 5ms for acme/build, lent to signer, repaid by birch
    0.060s ticket 10.492930577575 wins 5ms for acme/ship, repaid by birch
    0.065s ticket 72.487817046008 wins 10ms for birch/test
    0.075s ticket 39.062501738860 wins 10ms for acme/ship
    0.085s ticket 48.748584966269 wins 10ms for acme/ship
    0.095s ticket 66.274193583139 wins 5ms for acme/ship
    0.100s ticket 53.470859804783 wins 10ms for birch/test

    Simulated 0.110s in 13 turns, and was idle for 0.000s.

    client  backing  tasks  turns  expected  actual  off by  share  on loan    owed
    acme        100      2      6    0.045s  0.040s  -11.1%  36.4%   0.005s  0.000s
    birch       100      2      7    0.065s  0.070s   +7.7%  63.6%   0.050s  0.000s

    service  calls    time  share
    signer       2  0.055s  50.0%

    job         copies  done   began  finished  actual  waited   slept     due    spare
    acme/build       1     1  0.001s    0.060s  0.010s  0.049s  0.000s       -        -
    acme/ship        1     1  0.060s    0.100s  0.030s  0.010s  0.000s  0.060s  -0.040s
    birch/sign       1     1  0.000s    0.055s  0.050s  0.005s  0.000s       -        -
    birch/test       1     1  0.055s    0.110s  0.020s  0.035s  0.000s       -        -

    """

  expect_report("--for 1s --jobs --trace --seed 2", workload, report)
}

test "a swarm in a later stage leaves another client's build its share" with scenarios {
  workload = """
    client calm 100
      task compile rounds 1: run 3s
      task test rounds 1 after compile due 13s: run 3s
    client swarm 100
      task build rounds 1: run 1s
      task fuzz copies 1200 tickets 1000 after build: run 20ms
    """

  report = """
    Simulated 15.000s in 1,500 turns, and was idle for 0.000s.

    client  backing  tasks  turns  expected  actual  off by  share  on loan    owed
    calm        100      2    600    5.885s  6.000s   +2.0%  40.0%   0.000s  0.000s
    swarm       100  1,201    900    9.115s  9.000s   -1.3%  60.0%   0.000s  0.000s

    job           copies  done   began  finished  actual  waited   slept      due   spare
    calm/compile       1     1  0.000s    5.610s  3.000s  2.610s  0.000s        -       -
    calm/test          1     1  5.610s   11.770s  3.000s  3.160s  0.000s  13.000s  1.230s
    swarm/build        1     1  0.000s    2.080s  1.000s  1.080s  0.000s        -       -
    swarm/fuzz     1,200     0  2.080s         -  8.000s  4.920s  0.000s        -       -

    """

  expect_report("--for 15s --jobs", workload, report)
}

test "a job misses a due time that's before its start, even in a file from Windows" with scenarios {
  workload = "\u{feff}# Nothing starts in time.\r\nservice cache\r\nclient empty 5\r\n"
    + "client acme 1000  # the only one with work\r\n"
    + "  task late start 1h rounds 1 due 1s: call cache 1ms\r\n"

  report = """
    Simulated 2.000s in 0 turns, and was idle for 2.000s.

    client  backing  tasks  turns  expected  actual  off by  share  on loan    owed
    empty         5      0      0    0.000s  0.000s       -      -   0.000s  0.000s
    acme      1,000      1      0    0.000s  0.000s       -      -   0.000s  0.000s

    service  calls    time  share
    cache        0  0.000s      -

    job        copies  done  began  finished  actual  waited   slept     due   spare
    acme/late       1     0      -         -  0.000s  0.000s  0.000s  1.000s  missed

    task       state   tickets           worth  turns  expected  actual  off by
    acme/late  asleep      100  0.000000000000      0    0.000s  0.000s       -

    """

  expect_report("--for 2s --jobs --tasks", workload, report)
}
