import ./helpers { SmallWorkload, after_run, run_to_end }
import ./model
import ./workload { Workload }

// Reads back the times, in milliseconds, that a line of the report shows.
fn times_in(line: Str) -> List<Int> {
  digits = line.replace(",", "").replace(".", "")
  digits.words().filter_map(word => (word.strip_suffix("s") else "").to_int())
}

// Returns one column of a table's times. The first is column 0, whatever comes before it.
fn times_in_column(text: Str, column: Int) -> List<Int> {
  text.lines()[1..].map(line => times_in(line)[column])
}

test "the printed times of a generated workload add up" (small: SmallWorkload, seed: u64) {
  var station = Workstation.new(small.workload(), 1500, seed), traced = 0
  while station.next_turn() is some(turn) {
    (before, some(after)) = trace_line(station, turn).cut_text(" wins ") else panic("no winner")
    expect times_in(before) == [turn.start]
    traced += after.cut_text("ms").0.to_int() else panic("no length")
  }

  [simulated, idle] = times_in(summary(station)) else panic("a summary has two times")
  expect simulated == station.now and traced + idle == simulated

  (by_client, by_task) = (clients(station), every_task(station))
  expect times_in_column(by_client, 1).sum() + idle == simulated
  expect times_in_column(by_task, 1).sum() + idle == simulated
  expect times_in_column(by_client, 2).sum() == times_in_column(services(station), 0).sum()
  expect times_in_column(by_client, 3).sum() == 0
  for (column, wanted) in [
    (0, List.filled_by(station.tasks.size, client => station.expected_by_client(client))),
    (1, station.tasks.map(tasks => tasks.sum(task => task.actual))),
    (2, station.tasks.map(tasks => tasks.sum(task => task.on_loan))),
    (3, List.filled_by(station.tasks.size, client => station.kernel.debts.owed(client))),
  ] {
    expect times_in_column(by_client, column) == wanted
  }

  // Each expected time is rounded by itself, so it can be off by half a millisecond.
  for text in [by_client, by_task] {
    expected = times_in_column(text, 0)
    expect 2 * (expected.sum() + idle - simulated).abs() <= expected.size
  }
}

type RunLength = Int where 1 <= it <= 1000

// The run may end in any stage, so it's tried at several lengths.
test "every job's times are the model's" (small: SmallWorkload, longest: RunLength, seed: u64) {
  for workload in [small.workload(), small.staged()] {
    for end in [longest, 1001 - longest, longest % 100 + 1] {
      expect_jobs_as_in_model(workload, end, seed)
    }
  }
}

fn expect_jobs_as_in_model(workload: Workload, end: RunLength, seed: u64) {
  plain = model.simulate_plainly(workload, end, seed)
  station = run_to_end(Workstation.new(workload, end, seed))
  for client, job_times in plain.job_times {
    usages = usage_by_job(station, client)
    expect usages.size == job_times.size
    for position, times in job_times {
      copies = plain.copies_of(client, position)
      finishes = copies.filter_map(task => task.finished)
      expect usages[position] == JobUsage {
        done: finishes.size,
        began: copies[0].began,
        finished: if finishes.size == copies.size { finishes.max() } else { none },
        actual: times.actual,
        waited: times.waited,
        slept: times.slept,
      }
    }
  }
}

// Each copy wakes 6 ms into the other's turn, which ends with that one falling asleep.
test "a job doesn't sleep while its copies take over from each other" {
  station = after_run("client a 1; task t copies 2 rounds 2: run 10ms, sleep 6ms", 100)
  expect usage_by_job(station, 0)
    == [JobUsage { done: 2, began: 0, finished: 46, actual: 40, waited: 0, slept: 6 }]
}

test "a job whose last sleep ends with the run has finished, and the next has begun" {
  workload = "client a 1; task t rounds 1: run 1ms, sleep 9ms; task u after t: run 1ms"
  expect usage_by_job(after_run(workload, 9), 0)
    == [JobUsage { began: 0, actual: 1, slept: 8 }, JobUsage {}]
  expect usage_by_job(after_run(workload, 10), 0)
    == [JobUsage { done: 1, began: 0, finished: 10, actual: 1, slept: 9 }, JobUsage { began: 10 }]
}

test "spare is what was left of the due time, and missed once an unfinished job reaches it" {
  expect [9, 10, 11].map(finish => spare(10, finish, 50)) == ["0.001s", "0.000s", "-0.001s"]
  expect [9, 10, 11].map(now => spare(10, none, now)) == ["-", "missed", "missed"]
  expect spare(none, 5, 50) == "-" and spare(none, none, 50) == "-"
}

test "the jobs' printed times add up" (small: SmallWorkload, end: RunLength, seed: u64) {
  station = run_to_end(Workstation.new(small.staged(), end, seed))
  var rows = jobs(station).lines()[1..].map(times_in).reversed()
  for client, wanted in times_in_column(clients(station), 1) {
    var total = 0
    for _ in station.workload.clients[client].jobs {
      // A dash isn't read as a time, so a row is shorter if its job hasn't finished or begun.
      row = rows.pop() else panic("a job has no row")
      span = match row {
        [began, finish, _, _, _] => finish - began
        [began, _, _, _] => station.now - began
        else => 0
      }

      lengths = row.last_items(3)
      expect lengths.sum() == span and lengths.all(length => length >= 0)
      total += lengths[0]
    }

    expect total == wanted
  }

  expect rows.is_empty()
}

test "a time reads back as the milliseconds that it was" (ms: Size) {
  expect times_in(seconds(ms)) == [ms] and times_in(seconds(-ms)) == [-ms]
}

test "each state has its word, and a task with one copy has no number" {
  station = after_run(
    "service s; client a 3; task done rounds 1: run 5ms; task late start 1h: run 1ms;"
      + "task busy start 10ms: run 1h; task caller tickets 200 start 10ms: call s 1h",
    10,
  )

  expect every_task(station) == """
    task      state      tickets           worth  turns  expected  actual  off by
    a/done    finished       100  0.000000000000      1    0.005s  0.005s    0.0%
    a/late    asleep         100  0.000000000000      0    0.000s  0.000s       -
    a/busy    ready          100  1.000000000000      0    0.000s  0.000s       -
    a/caller  lent to s      200  2.000000000000      0    0.000s  0.000s       -

    """
}

test "a client's expected time is its share of the turn, whoever won it" {
  station = after_run("client a 1; task t: run 1h; client b 4; task t: run 1h", 10)
  expect clients(station) == """
    client  backing  tasks  turns  expected  actual   off by   share  on loan    owed
    a             1      1      0    0.002s  0.000s  -100.0%    0.0%   0.000s  0.000s
    b             4      1      1    0.008s  0.010s   +25.0%  100.0%   0.000s  0.000s

    """
}

test "a run that was all idle has no shares" {
  station = after_run("client a 1; task t start 1h: run 1ms", 2000)
  expect summary(station) == "Simulated 2.000s in 0 turns, and was idle for 2.000s.\n"
  expect clients(station) == """
    client  backing  tasks  turns  expected  actual  off by  share  on loan    owed
    a             1      1      0    0.000s  0.000s       -      -   0.000s  0.000s

    """
}
