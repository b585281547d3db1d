// A slow, plain simulator, written from the rules. It has no tree, heap or ledger, and works out
// every weight again for each turn. It shares only the random numbers with the real one.
import random
import ./workload { Job, Step, Workload }

pub data Task {
  client: Int,
  job: Job,
  position: Int,  // of its job, among its client's
  tickets: Int,
  last_turn: Int,
  steps_begun: Int = 0,
  wakes_at: Int? = none,
  work_left: Int = 0,
  calling: Int? = none,
  has_service: Bool = false,  // whether its service has begun the call
  began: Int? = none,
  finished: Int? = none,
  turns: Int = 0,
  actual: Int = 0,
  on_loan: Int = 0,
  expected: F64 = 0.0,
}

// The winner, and the task whose work was done, are positions in the model's list. `picked` is the
// client of the first pick.
pub data Turn { start: Int, length: Int, picked: Int, winner: Int, service: Int?, worked_for: Int }

// Where a job's milliseconds went, counted one by one.
pub data JobTimes { actual: Int = 0, waited: Int = 0, slept: Int = 0 }

pub data Model {
  workload: Workload,
  tasks: List<Task>,
  client_last_turns: List<Int>,
  won: List<Int>,                   // by each client's base tickets
  written_off: List<Int>,           // credit above zero, and debt below
  job_times: List<List<JobTimes>>,  // by client, and then by position
  turns: List<Turn> = [],
  now: Int = 0,
}

pub fn simulate_plainly(workload: Workload, end: Int, seed: u64) -> Model {
  quantum = workload.quantum
  var tasks = List<Task>(), rng = random.new(seed)
  for client, each_client in workload.clients {
    for position, job in each_client.jobs {
      task = Task { client, job, position, tickets: job.tickets, last_turn: quantum }
      tasks.grow_by(job.copies, task)
    }
  }

  var model = Model {
    workload,
    tasks,
    client_last_turns: List.filled(workload.clients.size, quantum),
    won: List.filled(workload.clients.size, 0),
    written_off: List.filled(workload.clients.size, 0),
    job_times: workload.clients.map(client => client.jobs.map(_ => JobTimes {})),
  }

  loop {
    model.wake()
    if model.now == end or model.tasks.all(task => task.finished is not none) { return model }
    if model.tasks.any(task => task.is_awake()) {
      model.write_off()
      (picked, winner) = model.draw(edit rng)
      model.run_turn(picked, winner, end)
    } else {
      model.tick(none)
    }
  }
}

fn Task.is_awake(self) -> Bool {
  @began is not none and @wakes_at is none and @finished is none
}

pub fn Model.copies_of(self, client: Int, position: Int) -> List<Task> {
  @tasks.filter(task => task.client == client and task.position == position)
}

// Lets a millisecond pass, in which the processor does this task's work or is idle.
fn Model.tick(edit self, worked_for: Int?) {
  for client, edit jobs in @job_times {
    for position, edit times in jobs {
      var is_under_way = false, is_awake = false, is_running = false
      for at, task in @tasks {
        if task.client != client or task.position != position { continue }
        if task.began is not none and task.finished is none { is_under_way = true }
        if task.is_awake() { is_awake = true }
        if worked_for == at { is_running = true }
      }

      if is_running { times.actual += 1 }
      if is_awake and worked_for is not none and not is_running { times.waited += 1 }
      if is_under_way and not is_awake { times.slept += 1 }
    }
  }

  @now += 1
}

// Ends the sleeps that are over, and then begins every task that has nothing left to wait for.
fn Model.wake(edit self) {
  for edit task in @tasks {
    if task.wakes_at == @now { task.advance(@now) }
  }

  for at in 0..@tasks.size {
    if @tasks[at].began is none and @may_begin(@tasks[at]) {
      @tasks[at].began = @now
      @tasks[at].advance(@now)
    }
  }
}

fn Model.may_begin(self, task: Task) -> Bool {
  @now >= (task.job.start else 0) and @tasks.all(other => {
    other.finished is not none
      or other.client != task.client
      or not task.job.after.has(other.position)
  })
}

fn Task.advance(edit self, time: Int) {
  @wakes_at = none
  @calling = none
  @has_service = false
  while @work_left == 0 and @wakes_at is none {
    if @job.rounds is some(rounds) and @steps_begun == rounds * @job.steps.size {
      @finished = time
      return
    }

    step: Step = @job.steps[@steps_begun % @job.steps.size]
    @steps_begun += 1
    match step {
      :run(work) => @work_left = work
      :call(service, work) => {
        @work_left = work
        @calling = service
      }
      :sleep(length) => @wakes_at = time + length
      :hold(tickets) => @tickets = tickets
      :keep(percent) => {
        destroyed = (@tickets * (100 - percent)).ceil_div(100)
        @tickets -= min(destroyed, @tickets - 1)  // The last ticket stays.
      }
    }
  }
}

fn Model.compensated(self, tickets: Int, last_turn: Int) -> Int {
  tickets * 1_000_000 * @workload.quantum / last_turn
}

fn Model.active_backings(self) -> List<Int> {
  List.filled_by(@workload.clients.size, client => {
    if @tasks.any(task => task.client == client and task.is_awake()) {
      @workload.clients[client].backing
    } else {
      0
    }
  })
}

// Returns every task's part of this client's backing. Each passes its remainder on to the next.
pub fn Model.worths(self, client: Int) -> List<Int> {
  weights = @tasks.map(task => {
    if task.client == client and task.is_awake() {
      @compensated(task.tickets, task.last_turn)
    } else {
      0
    }
  })

  total = weights.sum()
  if total == 0 { return weights }
  var worths = List<Int>(), carried: i128 = 0
  for weight in weights {
    due = i128(@workload.clients[client].backing) * 1_000_000_000_000 * weight + carried
    worths.push(Int(due / total))
    carried = due % total
  }

  worths
}

pub fn Model.owed(self, client: Int) -> Int {
  @won[client] - @tasks.sum(task => if task.client == client { task.actual } else { 0 })
}

// Credit is above zero, and debt below.
pub fn Model.balance(self, client: Int) -> Int { @owed(client) - @written_off[client] }

fn Model.write_off(edit self) {
  var debts = 0
  for client in 0..@won.size {
    has_finished = @tasks.all(task => task.client != client or task.finished is not none)
    if has_finished and @balance(client) < 0 {
      debts -= @balance(client)
      @written_off[client] = @owed(client)
    }
  }

  if debts == 0 { return }
  for client in List.filled_by(@won.size, at => at).sorted_by(at => (-@balance(at), at)) {
    canceled = min(debts, max(@balance(client), 0))
    @written_off[client] += canceled
    debts -= canceled
  }
}

fn pick(weights: [Int], edit rng: random.Rng) -> Int {
  var number = rng.below(weights.sum()), at = 0
  while number >= weights[at] {
    number -= weights[at]
    at += 1
  }

  at
}

// Returns the client of the first pick, and the task of the second.
fn Model.draw(self, edit rng: random.Rng) -> (Int, Int) {
  var weights = List<Int>()
  for client, backing in @active_backings() {
    weights.push(@compensated(backing, @client_last_turns[client]))
  }

  picked = pick(weights, edit rng)
  var client = picked, most_credit = 0
  if @balance(picked) < 0 {
    for task in @tasks {
      if task.is_awake() and @balance(task.client) > most_credit {
        (client, most_credit) = (task.client, @balance(task.client))
      }
    }
  }

  (picked, pick(@worths(client), edit rng))
}

fn Model.run_turn(edit self, picked: Int, winner: Int, end: Int) {
  service = @tasks[winner].calling
  var worked_for = winner
  if service is some(called) and @workload.services[called].is_serial {
    worked_for = @tasks.find_where(task => task.calling == service and task.has_service) else winner
    @tasks[worked_for].has_service = true
  }

  var length = min(min(@workload.quantum, @tasks[worked_for].work_left), end - @now)
  receiver = @tasks[winner].client
  if receiver != picked {
    length = min(length, min(-@balance(picked), @balance(receiver)))
  }

  @turns.push(Turn { start: @now, length, picked, winner, service, worked_for })
  @share_out(length)
  for _ in 0..length {
    @tick(worked_for)
    @wake()
  }

  @won[picked] += length
  @client_last_turns[picked] = length
  @tasks[winner].last_turn = length
  edit served = @tasks[worked_for]
  served.turns += 1
  served.actual += length
  if service is not none { served.on_loan += length }
  served.work_left -= length
  if served.work_left == 0 { served.advance(@now) }
}

fn Model.share_out(edit self, length: Int) {
  backings = @active_backings()
  var active_tickets = List.filled(backings.size, 0)
  for task in @tasks {
    if task.is_awake() { active_tickets[task.client] += task.tickets }
  }

  for edit task in @tasks {
    if not task.is_awake() { continue }
    client_time = F64(length) * F64(backings[task.client]) / F64(backings.sum())
    task.expected += client_time * F64(task.tickets) / F64(active_tickets[task.client])
  }
}
