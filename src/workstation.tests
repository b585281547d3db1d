import ./helpers { SmallWorkload, actual_time, after_run, started }
import ./model
import ./parser

// Returns when each turn began and ended.
fn timeline(workload: Str, end: Span) -> List<(Int, Int)> {
  var station = started(workload, end), turns = List<(Int, Int)>()
  while station.next_turn() is some(turn) { turns.push((turn.start, turn.start + turn.length)) }
  turns
}

test "a turn ends with the quantum, the step or the simulation" {
  expect timeline("client a 1; task t: run 25ms", 38)
    == [(0, 10), (10, 20), (20, 25), (25, 35), (35, 38)]
}

test "the processor is idle while every task sleeps" {
  workload = "client a 1; task t start 7ms: run 3ms, sleep 20ms"
  expect timeline(workload, 40) == [(7, 10), (30, 33)]
  station = after_run(workload, 40)
  expect station.now == 40 and station.idle == 34
}

test "the simulation stops when the last task finishes" {
  station = after_run("client a 1; task t copies 3 rounds 2: run 15ms; client empty 5", 1000)
  expect station.now == 90 and station.idle == 0
  expect station.tasks[0].all(task => task.actual == 30 and task.turns == 4)
  expect after_run("", 1000).now == 0
}

test "a sleep is timed from the end of the one before, even if that was during a turn" {
  workload =
    "client a 1; task hog rounds 1: run 10ms; task t rounds 1: sleep 1ms, sleep 11ms, run 1ms"
  expect timeline(workload, 100) == [(0, 10), (12, 13)]
}

test "a job begins when the sleeps that end the one before are over, even during a turn" {
  workload = "client a 1; task first rounds 1: run 1ms, sleep 2ms, tickets 5, sleep 1ms;"
    + "task next rounds 1 after first: sleep 20ms, run 1ms; task hog start 1ms rounds 1: run 10ms"
  expect timeline(workload, 100) == [(0, 1), (1, 11), (24, 25)]
}

test "a job waits for every round of every copy, and for its start" {
  first = "client a 1; task first copies 2 rounds 2: run 3ms"
  expect timeline("{first}; task t rounds 1 after first start 5ms: run 1ms", 99).last() == (12, 13)
  expect timeline("{first}; task t rounds 1 after first start 50ms: run 1ms", 99).last() == (50, 51)
}

test "a job's last sleeps may add up to more than an Int holds" {
  first = "client a 1; task first rounds 1: run 1ms{", sleep 36000y".repeat(9000)}"
  station = after_run("{first}; task t after first: run 1ms", 1000)
  expect station.now == 1000 and station.idle == 999
}

test "a job can begin at the very end of the longest run" {
  end = (1 << 60) / 1000
  station = after_run(
    "client a 1; task first rounds 1: run 1ms, sleep {end - 1}ms; task t after first: run 1ms",
    end,
  )
  expect station.kernel.holder(TaskId { client: 0, slot: 1 }).standing == :ready
}

test "a pending task lends nothing, expects nothing and takes no step" {
  station = after_run(
    "service s; client a 1; task first rounds 1: run 1h; task t after first: tickets 7, call s 1ms",
    1000,
  )

  id = TaskId { client: 0, slot: 1 }
  expect station.kernel.holder(id) == Holder { tickets: 100, standing: :asleep, last_turn: 10 }
  expect station.expected_by_task(id) == 0 and station.servers[0].time == 0
}

test "a swarm leaves the other client its share" {
  station = after_run(
    "client calm 100; task t tickets 1: run 1h; client busy 100; task t copies 5000: run 1h",
    200_000,
  )

  expect (actual_time(station, 0) - 100_000).abs() < 3000
}

test "a client that comes late expects its share from then on" {
  station = after_run(
    "client a 100; task t: run 1h; client b 300; task t copies 3 start 6s: run 1h",
    10_000,
  )
  expect station.expected_by_client(0) == 7000 and station.expected_by_client(1) == 3000
  expect station.expected_by_task(TaskId { client: 1, slot: 2 }) == 1000
}

// Without compensation, turns of 2 ms would get a sixth of the time.
test "a client neither gains nor loses by short turns" {
  steps = each("run 2ms", "run 1ms, run 10ms", "run 13ms")
  station = after_run("client a 1; task t: run 1h; client b 1; task t: {steps}", 200_000)
  expect (actual_time(station, 1) - 100_000).abs() < 3000
}

// The margin is about four standard deviations.
test "clients that stay awake win and get their backing's share, whatever their tasks do" {
  tasks = each(
    "task t copies 300 tickets 1000000: run 1ms",
    "task t copies 3: call shared 1ms, run 19ms",
    "task t copies 50: call queue 3ms, tickets 1000000, call queue 25ms, tickets 1",
    "task t tickets 1: run 1h; task swarm copies 200 tickets 1000: run 1ms, sleep 7ms",
  )

  station = after_run(
    "quantum 20ms; service shared; service queue serial; client a 100; task t: run 1h;"
      + "client b 200; task t: run 7ms, call queue 22ms; client c 500; {tasks}",
    400_000,
  )

  for client, share in [50_000, 100_000, 250_000] {
    expect station.expected_by_client(client) == share
    expect (actual_time(station, client) + station.kernel.debts.owed(client) - share).abs() < 5000
    expect (actual_time(station, client) - share).abs() < 5000
  }
}

// Beside a sleeper, how much time these two get depends on how long their turns are. How they split
// it doesn't, and neither falls below its backing's share.
test "clients that stay awake keep their share and their proportion beside one that sleeps" {
  steps = each("run 1h", "run 1ms", "run 11ms")
  sleeper = each(
    "task t: run 10ms, sleep 1ms",
    "task t: run 1ms, run 10ms, sleep 5ms",
    "task t copies 20: run 1ms, sleep 50ms",
  )

  station = after_run(
    "client a 100; task t: run 1h; client b 200; task t: {steps}; client c 700; {sleeper}",
    400_000,
  )

  (a, b) = (actual_time(station, 0), actual_time(station, 1))
  expect a >= 40_000 and b >= 80_000
  expect (a - (a + b) / 3).abs() < 3000
}

test "a task's short turns cost neither its neighbor nor its client" {
  station = after_run(
    "client a 1; task t: run 1h; client b 1; task long: run 1h; task short: run 2ms",
    200_000,
  )
  expect (actual_time(station, 0) - 100_000).abs() < 3000
  expect station.tasks[1].all(task => (task.actual - 50_000).abs() < 3000)
}

test "a task that sleeps after each short turn gets the time that it expects" {
  station =
    after_run("client a 1; task t: run 1h; client b 1; task t: run 2ms, sleep 20ms", 600_000)
  expect (actual_time(station, 1) - station.expected_by_client(1)).abs() < 2000
}

test "a shorter quantum keeps a swarm's long turns from a client that sleeps often" {
  pair = "client nap 100; task t: run 1ms, sleep 1ms; client busy 100; task t: run 1ms"
  swarmed = "{pair}; task swarm copies 500: run 1h"
  for (workload, share) in [(pair, 33_333), (swarmed, 8333), ("quantum 1ms; {swarmed}", 33_333)] {
    expect (actual_time(after_run(workload, 100_000), 0) - share).abs() < 600
  }
}

test "a service runs on its caller's tickets until the call ends" {
  var station = started("service s; client a 1; task t tickets 70: call s 15ms, run 5ms", 100)
  caller = TaskId { client: 0, slot: 0 }
  expect station.next_turn()?.service == 0 and station.kernel.holder(caller).standing == :lent(0)
  expect station.next_turn()?.service == 0 and station.kernel.holder(caller).standing == :ready
  expect station.kernel.holder(caller).tickets == 70
  expect station.next_turn() is some(turn) and turn.service is none
  expect station.servers == [Server { calls_done: 1, time: 15 }]
}

test "a swarm of calls leaves the other client its share of a service" {
  station = after_run(
    "service s; client calm 1; task t: call s 25ms; client busy 1; task t copies 500: call s 25ms",
    200_000,
  )

  expect (station.tasks[0][0].on_loan - 100_000).abs() < 3000
  expect station.servers[0].time == 200_000
}

// On its own ticket, the poor client's call would take some 1,000 seconds.
test "a rich client that waits for a serial service hurries the call in its way" {
  station = after_run(
    "service s serial; client poor 1; task t rounds 1: call s 1s;"
      + "client rich 1000; task t start 10ms rounds 1: call s 50ms;"
      + "client hog 1000; task t start 10ms: run 1h",
    3000,
  )

  expect station.servers[0].calls_done == 2 and station.servers[0].time == 1050
  expect actual_time(station, 0) == 1000 and actual_time(station, 1) == 50
  expect station.kernel.debts.owed(1) > 950
  expect station.kernel.debts.owed(0) == -station.kernel.debts.owed(1)
}

test "a swarm of long calls to a serial service leaves the other client half for its own work" {
  station = after_run(
    "service s serial; client calm 100; task t: run 50ms, call s 5ms;"
      + "client swarm 100; task t copies 500: call s 500ms",
    600_000,
  )

  expect (actual_time(station, 0) - 300_000).abs() < 5000
}

// A serial service has to finish a call that it has begun, so a client can get ahead by one call to
// each. There are two of those here, and no call is longer than 25 ms.
test "no client lives off others that stay awake" (small: SmallWorkload, seed: u64) {
  var workload = small.workload()
  for edit client in workload.clients {
    client.jobs.push(Job { name: "awake", tickets: 1, steps: [:run(7)] })
  }

  var station = Workstation.new(workload, 3000, seed)
  while station.next_turn() is not none {
    expect station.kernel.debts.accounts.all(account => account.owed >= -50)
  }
}

// x and y finish at different times, while all the others sleep. If their debts were written off
// one at a time, r would keep 100 ms, and p only 100.
test "the debts of clients that finish while the processor is idle are added up" {
  station = after_run(
    "service s serial; service u serial;"
      + "client p 1000000; task t start 10ms: call s 10ms, sleep 2s;"
      + "client q 1000000; task t start 610ms: call u 10ms, sleep 2s;"
      + "client x 1; task t rounds 1: call s 310ms, sleep 1.2s;"
      + "client y 1; task t rounds 1 start 600ms: call u 210ms, sleep 1s;"
      + "client r 1000000; task t start 910ms: call u 10ms, sleep 2s;"
      + "client z 1; task t start 900ms: call u 410ms, sleep 1h",
    3000,
  )

  expect station.kernel.debts.accounts.map(account => account.owed)
    == [300, 200, -300, -200, 400, -400]
  expect station.kernel.debts.accounts.map(account => account.balance) == [200, 200, 0, 0, 0, -400]
}

type LongCall = Int where 500 <= it <= 2000

// A client that makes one long call to a serial service, and may sleep before it finishes.
data Leaver { call: LongCall, sleep: LongCall? }

// The latecomers stay awake, so they're only ever owed for the calls of the four clients that are
// left, each of which can get ahead by 25 ms at each of two serial services.
test "no latecomer pays for clients that have finished" (
  leavers: [Leaver; 2],
  small: SmallWorkload,
  seed: u64,
) {
  var workload = small.workload()
  for edit client in workload.clients {
    client.jobs.push(Job { name: "awake", tickets: 1, steps: [:run(7), :call(2, 25)] })
    for edit job in client.jobs { job.start = 10_000 }
  }

  // With these backings, the leavers finish in time, and calm pays for much of their calls.
  calm = Job { name: "t", steps: [:call(1, 5)] }
  workload.clients.push(Client { name: "calm", backing: 2, jobs: [calm] })
  for leaver in leavers {
    var job = Job { name: "t", rounds: 1, steps: [:call(1, leaver.call)] }
    if leaver.sleep is some(length) { job.steps.push(:sleep(length)) }
    workload.clients.push(Client { name: "gone", backing: 1, jobs: [job] })
  }

  var station = Workstation.new(workload, 13_000, seed)
  while station.next_turn() is not none {
    for client in 0..3 { expect station.kernel.debts.owed(client) <= 200 }
  }
}

// The sleeper needs 1 ms a second, so it can't use what it spends on the swarm's calls.
test "a sleeper stays owed, and the others still win time in proportion to their backing" {
  station = after_run(
    "service s serial; client a 100; task t: run 1h; client swarm 200; task t copies 50: call s 503ms;"
      + "client nap 700; task t: call s 1ms, sleep 1s",
    400_000,
  )

  debts = station.kernel.debts
  (a, swarm) = (actual_time(station, 0) + debts.owed(0), actual_time(station, 1) + debts.owed(1))
  expect a >= 40_000 and swarm >= 80_000
  expect (a - (a + swarm) / 3).abs() < 3000
  expect debts.owed(0) == 0 and debts.owed(2) > 10_000
}

test "tasks that a serial service sets against each other get their shares as clients" {
  station = after_run(
    "service s serial; client urgent 90; task t: run 50ms, call s 5ms; client bg 10; task t: call s 5s",
    600_000,
  )

  expect (actual_time(station, 0), actual_time(station, 1)) == (540_000, 60_000)
}

test "a serial service keeps a job that has stepped down from giving way" {
  (service, finish) = each(("service s", 127_650), ("service s serial", 335_000))
  station = after_run(
    "{service}; client a 100; task soak copies 4: call s 10s, tickets 50%;"
      + "task lint start 2m rounds 50: run 95ms, call s 5ms",
    600_000,
  )

  expect station.pipelines[0].finish(1) == finish
}

test "a swarm can't build a queue in front of a serial service" {
  station = after_run(
    "service s serial; client busy 1; task t copies 500: call s 10ms;"
      + "client calm 1; task t start 50ms rounds 1: call s 10ms",
    200,
  )

  expect station.kernel.holder(TaskId { client: 1, slot: 0 }).standing == :finished
}

test "a task that issues itself tickets only takes time from its own client" {
  others = "client a 1; task t: run 1h; client b 1; task modest: run 1h;"
  plain = after_run("{others} task greedy: run 1s, run 1h", 100_000)
  inflated = after_run("{others} task greedy: run 1s, tickets 1000000, run 1h", 100_000)
  expect actual_time(inflated, 0) == actual_time(plain, 0)
  expect inflated.tasks[1][0].actual < 1500 and plain.tasks[1][0].actual > 20_000
  expect inflated.expected_by_task(TaskId { client: 1, slot: 0 }) < 1500
}

// Returns the tickets that the first task holds after each turn.
fn holdings(workload: Str, end: Span) -> List<Int> {
  var station = started(workload, end), held = List<Int>()
  while station.next_turn() is not none {
    held.push(station.kernel.holder(TaskId { client: 0, slot: 0 }).tickets)
  }

  held
}

// Turns of 1 ms earn ten times the tickets in compensation.
test "each percentage step rounds down by itself, and leaves out compensation" {
  work = each("run 10ms", "run 1ms", "call s 1ms")
  task = "service s; client a 1; task t tickets 10"
  expect holdings("{task} rounds 3: {work}, tickets 75%", 99) == [7, 5, 3]
  expect holdings("{task} rounds 1: {work}, tickets 75%, tickets 75%, tickets 75%", 99) == [3]
}

test "a percentage step never takes a copy's last ticket" {
  expect holdings("client a 1; task t tickets 5: run 1ms, tickets 50%", 4) == [2, 1, 1, 1]
  expect holdings("client a 1; task t tickets 1000000: run 1ms, tickets 1%", 4)
    == [10_000, 100, 1, 1]
}

test "copies that have stepped all the way down still finish, and release the next stage" {
  station = after_run(
    "client a 1; task soak copies 3 rounds 20: tickets 1%, run 10ms; task hog tickets 3: run 1h;"
      + "task ship rounds 1 after soak: run 5ms",
    10_000,
  )

  expect station.tasks[0].map(task => task.actual) == [200, 200, 200, 9395, 5]
}

test "a job's finish counts the sleeps on both sides of a percentage step" {
  workload = "client a 1; task first rounds 1: run 1ms, sleep 2ms, tickets 50%, sleep 4ms;"
    + "task next rounds 1 after first: run 1ms"
  expect timeline(workload, 100) == [(0, 1), (7, 8)]
}

// Runs a workload here and in the model, and compares every turn and every total.
fn expect_same_as_model(workload: Workload, end: Span, seed: u64) {
  plain = model.simulate_plainly(workload, end, seed)
  var station = Workstation.new(workload, end, seed), ids = List<TaskId>()
  for client, tasks in station.tasks {
    ids.append(List.filled_by(tasks.size, slot => TaskId { client, slot }))
  }

  for wanted in plain.turns {
    turn = station.next_turn() else panic("the simulation ended early")
    expect (turn.start, turn.length, turn.service) == (wanted.start, wanted.length, wanted.service)
    expect turn.winner == ids[wanted.winner] and turn.worked_for == ids[wanted.worked_for]
    is_handed = wanted.picked != turn.winner.client
    expect turn.ticket.repayment?.giver == if is_handed { wanted.picked } else { none }
  }

  expect station.next_turn() is none and station.now == plain.now
  expect station.idle + plain.tasks.sum(task => task.actual) == station.now
  for at, id in ids {
    task = station.tasks[id.client][id.slot]
    wanted = plain.tasks[at]
    expect (task.turns, task.actual, task.on_loan) == (wanted.turns, wanted.actual, wanted.on_loan)
    expect station.kernel.holder(id).tickets == wanted.tickets
    expect station.kernel.worth(id) == plain.worths(id.client)[at]
    expect rounds_to(wanted.expected, station.expected_by_task(id))
  }

  for client in 0..workload.clients.size {
    var expected = 0.0
    for task in plain.tasks {
      if task.client == client { expected += task.expected }
    }

    expect rounds_to(expected, station.expected_by_client(client))
    expect station.kernel.debts.owed(client) == plain.owed(client)
    expect station.kernel.debts.balance(client) == plain.balance(client)
  }
}

fn rounds_to(exact: F64, ms: Int) -> Bool { (exact - F64(ms)).abs() < 0.500001 }

test "every turn of a generated workload is the model's" (small: SmallWorkload, seed: u64) {
  expect_same_as_model(small.workload(), 400, seed)
}

test "every turn of a generated build in stages is the model's" (small: SmallWorkload, seed: u64) {
  expect_same_as_model(small.staged(), 1000, seed)
}

test "due times change no turn" (small: SmallWorkload, dues: [u8; 4], seed: u64) {
  var workload = small.staged()
  for edit client in workload.clients {
    for position, edit job in client.jobs { job.due = Int(dues[position % 4]) + 1 }
  }

  var plain = Workstation.new(small.staged(), 1000, seed)
  var dated = Workstation.new(workload, 1000, seed)
  while plain.next_turn() is some(turn) { expect dated.next_turn() == turn }
  expect dated.next_turn() is none and dated.now == plain.now
}

const example: [u8] = embed "../examples/freelancer.txt"

test "every turn of the example, with a smaller and earlier swarm, is the model's" {
  text = example.utf8_lossy().replace("copies 2000", "copies 80").replace("start 1m", "start 9s")
  expect_same_as_model(parser.parse(text), 30_000, 1)
}

test "one ticket keeps a part while the others grow to the currency's limit" {
  var station = started(
    "quantum 1s; client a 1; task small tickets 1: run 1h;"
      + "task large copies 999 tickets 1: tickets 1000000, run 1ms;"
      + "task rest tickets 1: tickets 999999, run 1ms",
    5000,
  )

  while station.next_turn() is not none {
    expect station.kernel.worth(TaskId { client: 0, slot: 0 }) >= 1
  }

  expect station.kernel.currencies[0].holders.sum(holder => holder.tickets) == 1_000_000_000
}
