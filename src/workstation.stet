// The simulated workstation: one processor and a clock. It takes each task through its steps, and
// asks the kernel who gets every turn.
import random
import ./alarms { Alarms }
import ./currency { Holder, Standing }
import ./fair_share { FairShare }
import ./kernel { Funding, Kernel, TaskId, Ticket }
import ./workload { Client, Job, Span, Step, Workload, job_positions }

pub data Task {
  job: Int,     // This is a position among its client's jobs.
  number: Int,  // This tells a job's copies apart, and starts at 1.
  next_step: Int = 0,
  rounds_done: Int = 0,
  work_left: Int = 0,  // in the current step
  turns: Int = 0,
  actual: Int = 0,      // the time that its tickets have won
  on_loan: Int = 0,     // the part of that in which a service ran
  for_others: Int = 0,  // the part of that in which it worked for another client
}

// What a service has done so far. Only a serial one is ever `busy_with` a caller.
pub data Server { calls_done: Int = 0, time: Int = 0, busy_with: TaskId? = none }

// If the winner's tickets were on loan, `service` is the one that ran.
pub data Turn {
  start: Int,
  length: Int,
  ticket: Ticket,
  winner: TaskId,
  service: Int?,
  worked_for: TaskId,
}

pub type Workstation {
  pub readonly workload: Workload,
  pub readonly kernel: Kernel,
  pub readonly tasks: List<List<Task>>,  // by client, and then by slot
  pub readonly servers: List<Server>,
  pub readonly now: Int = 0,
  pub readonly idle: Int = 0,
  end: Span,
  fair_share: FairShare,
  alarms: Alarms,
  rng: random.Rng,
}
  claim @workload.is_valid() and @kernel.base.quantum == @workload.quantum
  claim @tasks.size == @workload.clients.size == @kernel.currencies.size
  claim @servers.size == @workload.services.size

  // Every client has the tasks and the backing that the workload gives it, for the whole run.
  claim every index, client in @workload.clients {
    @kernel.base.holders[index].tickets == client.backing
      and @kernel.currencies[index].quantum == @workload.quantum
      and @kernel.currencies[index].holders.size == @tasks[index].size
      and are_tasks_of(client, @tasks[index])
  }

  // No task ever holds more tickets than the parser counted for it.
  claim every id: TaskId {
    if @kernel.has(id) {
      @kernel.currencies[id.client].holders[id.slot].tickets
        <= @workload.clients[id.client].jobs[@tasks[id.client][id.slot].job].most_held()
    }
  }

  // Every millisecond was idle, or is charged to one task. The services ran on loans alone.
  claim 0 <= @idle <= @now <= @end
  claim @now == @idle + @tasks.sum(tasks => tasks.sum(task => task.actual))
  claim @servers.sum(server => server.time) == @tasks.sum(tasks => tasks.sum(task => task.on_loan))
  claim every tasks in @tasks {
    every task in tasks { 0 <= task.for_others <= task.on_loan <= task.actual }
  }

  // No turn goes on past the end of its step.
  claim every tasks in @tasks {
    every task in tasks { task.work_left >= 0 }
  }

  // Only a sleeping task has an alarm.
  claim every id: TaskId {
    if @alarms.time_of(id) is not none {
      @kernel.has(id) and @kernel.currencies[id.client].holders[id.slot].standing is :asleep
    }
  }

  // A serial service is only ever busy with a task whose tickets it has.
  claim every service, server in @servers {
    if server.busy_with is some(id) {
      @kernel.has(id) and @kernel.currencies[id.client].holders[id.slot].standing == :lent(service)
    }
  }

spec fn Workstation.is_calling(self, id: TaskId, service: Int) -> Bool {
  @kernel.has(id) and @kernel.currencies[id.client].holders[id.slot].standing == :lent(service)
}

// Whether the task has no sleep or call in progress.
spec fn Workstation.is_free(self, id: TaskId) -> Bool {
  @kernel.has(id)
    and @alarms.time_of(id) is none
    and @kernel.currencies[id.client].holders[id.slot].standing is not :lent(_)
}

// Whether nothing has changed for any task but this one, and no time has passed.
spec fn Workstation.has_others_as_in(self, before: Workstation, id: TaskId) -> Bool {
  identical(@workload, before.workload)
    and identical(@servers, before.servers)
    and (@now, @idle, @end) == (before.now, before.idle, before.end)
    and every other: TaskId {
      @kernel.has(other) == before.kernel.has(other)
        and if @kernel.has(other) and other != id {
          @tasks[other.client][other.slot] == before.tasks[other.client][other.slot]
            and @kernel.currencies[other.client].holders[other.slot]
              == before.kernel.currencies[other.client].holders[other.slot]
            and @alarms.time_of(other) == before.alarms.time_of(other)
        }
    }
}

spec fn are_tasks_of(client: Client, tasks: [Task]) -> Bool {
  tasks.size == job_positions(client.jobs).size and every slot, task in tasks {
    task.job == job_positions(client.jobs)[slot] and 0 <= task.job < client.jobs.size
  }
}

pub fn Workstation.new(take workload: Workload, end: Span, seed: u64) -> Workstation {
  proved require workload.is_valid()

  tasks = workload.clients.map(tasks_of)
  funding = List.filled_by(tasks.size, at => funding_of(workload.clients[at], tasks[at]))
  servers = List.filled(workload.services.size, Server {})
  var station = Workstation {
    workload,
    kernel: Kernel.new(funding, workload.quantum),
    tasks,
    servers,
    end,
    fair_share: FairShare.new(funding),
    alarms: Alarms.new(),
    rng: random.new(seed),
  }

  for client in 0..station.tasks.size {
    invariant every id: TaskId {
      if station.kernel.has(id) and id.client >= client { station.is_free(id) }
    }

    for slot in 0..station.tasks[client].size {
      invariant every id: TaskId {
        if station.kernel.has(id)
            and (id.client > client or id.client == client and id.slot >= slot) {
          station.is_free(id)
        }
      }

      station.launch(TaskId { client, slot })
    }
  }

  station
}

fn tasks_of(client: Client) -> List<Task> {
  claim are_tasks_of(client, result)
  claim every task in result { task == Task { job: task.job, number: task.number } }

  var tasks = List<Task>()
  for index, job in client.jobs {
    invariant tasks.map(task => task.job) == job_positions(client.jobs[..index])

    tasks.append(List.filled_by(job.copies, at => Task { job: index, number: at + 1 }))
  }

  tasks
}

fn funding_of(client: Client, tasks: [Task]) -> Funding {
  Funding { backing: client.backing, holdings: tasks.map(task => client.jobs[task.job].tickets) }
}

pub fn Workstation.job(self, id: TaskId) -> read Job {
  @workload.clients[id.client].jobs[@tasks[id.client][id.slot].job]
}

pub fn Workstation.busy(self) -> Int { @now - @idle }

pub fn Workstation.expected_by_client(self, client: Int) -> Int {
  @fair_share.of_client(client, @busy())
}

pub fn Workstation.expected_by_task(self, id: TaskId) -> Int { @fair_share.of_task(id, @busy()) }

// Runs one turn. Returns none if the time is up, or every task has finished.
pub fn Workstation.next_turn(edit self) -> Turn? {
  loop {
    @wake_sleepers()
    if @now >= @end { return none }
    if @kernel.draw(edit @rng) is some(ticket) { return @run_turn(ticket) }
    until = min((try @alarms.first()).time, @end)
    @idle += until - @now
    @now = until
  }
}

fn Workstation.run_turn(edit self, ticket: Ticket) -> Turn {
  winner = @kernel.holder_of(ticket)
  service: Int? = match @kernel.holder(winner).standing {
    :ready => none
    :lent(borrower) => borrower
    :asleep | :finished => panic("only active tickets win")
  }

  worked_for = if service is some(called) { @choose_call(called, winner) } else { winner }
  edit task = @tasks[worked_for.client][worked_for.slot]
  length = min(min(@workload.quantum, task.work_left), @end - @now)
  task.work_left -= length
  is_step_done = task.work_left == 0
  turn = Turn { start: @now, length, ticket, winner, service, worked_for }
  @charge(turn)
  if is_step_done {
    if service is some(called) { @end_call(worked_for, called) }
    @begin_next_step(worked_for, @now)
  }

  turn
}

// Returns the caller that a service works for in a turn that this lender's tickets have won. A
// serial service that's free takes the lender's call, so its callers go in by lottery, and a swarm
// can't build a queue in front of anyone.
fn Workstation.choose_call(edit self, service: Int, lender: TaskId) -> TaskId {
  proved require @is_calling(lender, service)
  claim @is_calling(result, service)

  if not @workload.services[service].is_serial { return lender }
  caller = @servers[service].busy_with else lender
  @servers[service].busy_with = caller
  caller
}

fn Workstation.charge(edit self, turn: Turn) {
  proved require 0 <= turn.length <= @end - @now
  proved require turn.service is not none or turn.worked_for == turn.winner

  @now += turn.length
  @kernel.record_turn(turn.winner, turn.length)
  edit task = @tasks[turn.winner.client][turn.winner.slot]
  task.turns += 1
  task.actual += turn.length
  if turn.worked_for.client != turn.winner.client { task.for_others += turn.length }
  if turn.service is some(service) {
    task.on_loan += turn.length
    @servers[service].time += turn.length
  }
}

fn Workstation.end_call(edit self, caller: TaskId, service: Int) {
  proved require @is_calling(caller, service)
  claim @is_free(caller)

  @kernel.repay(caller)
  @servers[service].calls_done += 1
  @servers[service].busy_with = none
}

fn Workstation.launch(edit self, id: TaskId) {
  proved require @is_free(id)
  claim @has_others_as_in(old self, id)

  if @job(id).start is some(start) { @sleep_until(id, start) } else { @begin_next_step(id, 0) }
}

// The last step ended at `time`, which is before now if it was a sleep that ended during a turn.
fn Workstation.begin_next_step(edit self, id: TaskId, time: Int) {
  proved require @is_free(id)
  claim @has_others_as_in(old self, id)

  while @take_step(id) is some(step) {
    match step {
      :run(work) => return @begin_work(id, work)
      :call(service, work) => {
        @begin_work(id, work)
        return @kernel.lend(id, service)
      }
      :sleep(length) => return @sleep_until(id, time + length)
      // This takes no time. The step that follows it brings the fair share up to date.
      :hold(tickets) => @kernel.set_tickets(id, tickets)
    }
  }

  @set_standing(id, :finished)
}

// Returns none after the task's last round.
fn Workstation.take_step(edit self, id: TaskId) -> Step? {
  claim if result is some(:hold(tickets)) { tickets <= @job(id).most_held() }

  edit task = @tasks[id.client][id.slot]
  job = @workload.clients[id.client].jobs[task.job]
  if task.next_step == job.steps.size {
    task.next_step = 0
    task.rounds_done += 1
    if task.rounds_done == job.rounds { return none }
  }

  task.next_step += 1
  job.steps[task.next_step - 1]
}

fn Workstation.begin_work(edit self, id: TaskId, work: Span) {
  proved require @is_free(id)
  claim @has_others_as_in(old self, id)

  @tasks[id.client][id.slot].work_left = work
  @set_standing(id, :ready)
}

fn Workstation.set_standing(edit self, id: TaskId, standing: Standing) {
  proved require @is_free(id)
  claim @has_others_as_in(old self, id)

  @kernel.set_standing(id, standing)
  holder = @kernel.holder(id)
  @fair_share.set_active_tickets(id, if holder.is_active() { holder.tickets } else { 0 }, @busy())
}

fn Workstation.sleep_until(edit self, id: TaskId, time: Int) {
  proved require @is_free(id)
  claim @has_others_as_in(old self, id)

  @set_standing(id, :asleep)
  @alarms.set(id, time)
}

fn Workstation.wake_sleepers(edit self) {
  claim every id: TaskId {
    if @alarms.time_of(id) is some(time) { time > @now }
  }

  while @alarms.take_due(@now) is some(alarm) { @begin_next_step(alarm.task, alarm.time) }
}

// At any point in a run, a task that's awake holds at least one part of its client's backing, and
// its client holds some of the base currency's weight.
pub proof fn awake_task_has_a_chance(station: Workstation, id: TaskId) {
  require station.kernel.has(id), station.kernel.holder(id).is_active()
  claim station.kernel.has_a_chance(id)

  client = station.workload.clients[id.client]
  holders = station.kernel.currencies[id.client].holders
  prove are_tasks_of(client, station.tasks[id.client])
  prove every slot, holder in holders {
    holder.tickets <= client.jobs[job_positions(client.jobs)[slot]].most_held()
  } by {
    prove station.kernel.holder(TaskId { client: id.client, slot }) == holder
    prove station.kernel.has(TaskId { client: id.client, slot })
    prove station.tasks[id.client][slot].job == job_positions(client.jobs)[slot]
    prove holder.tickets <= client.jobs[station.tasks[id.client][slot].job].most_held()
  }

  holdings_are_bounded(client.jobs, client.jobs.size, holders)
  kernel.active_task_has_a_chance(station.kernel, id)
}

proof fn holdings_are_bounded(jobs: [Job], count: Int, holders: [Holder]) {
  require 0 <= count <= jobs.size, holders.size == job_positions(jobs[..count]).size
  require every slot, holder in holders {
    holder.tickets <= jobs[job_positions(jobs[..count])[slot]].most_held()
  }

  claim holders.sum(holder => holder.tickets)
    <= jobs[..count].sum(job => job.copies * job.most_held())

  if count > 0 {
    first = holders.size - jobs[count - 1].copies
    holdings_are_bounded(jobs, count - 1, holders[..first])
    prove every holder in holders[first..] { holder.tickets <= jobs[count - 1].most_held() }
    prove holders[first..].sum(holder => holder.tickets)
      <= jobs[count - 1].copies * jobs[count - 1].most_held()
  }
}
