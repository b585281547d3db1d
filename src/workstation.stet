// The simulated workstation: one processor and a clock. It takes each task through its steps, and
// asks the kernel who gets every turn.
import random
import ./alarms { Alarms }
import ./awake_time { AwakeTime }
import ./currency { Holder, Standing }
import ./debts { Debts, owed_for }
import ./fair_share { FairShare }
import ./kernel { Funding, Kernel, TaskId, Ticket }
import ./pipeline { Pipeline }
import ./schedule { Stage, begun_stage, first_stage, held_stage, next_stage, stepped_down }
import ./workload { Client, Job, Percent, Span, Step, Workload, job_positions, tickets_kept }

part proofs/workstation, proofs/stages

pub data Task {
  job: Int,     // This is a position among its client's jobs.
  number: Int,  // This tells a job's copies apart, and starts at 1.
  next_step: Int = 0,
  rounds_done: Int = 0,
  work_left: Int = 0,  // in the current step
  // This is when its sleep ends if it's asleep, and otherwise when its last step ended.
  since: ProofOnly<Int> = proof_only(0),
  turns: Int = 0,
  actual: Int = 0,   // the time spent on its work, whoever's tickets won it
  on_loan: Int = 0,  // the part of that in which a service ran
}

// What a service has done so far. Only a serial one is ever `busy_with` a caller.
pub data Server { calls_done: Int = 0, time: Int = 0, busy_with: TaskId? = none }

// If the winner's tickets were on loan, `service` is the one that ran.
pub data Turn {
  start: Int,
  length: Int,
  ticket: Ticket,
  winner: TaskId,
  service: Int?,
  worked_for: TaskId,
}

pub type Workstation {
  pub readonly workload: Workload,
  pub readonly kernel: Kernel,
  pub readonly tasks: List<List<Task>>,    // by client, and then by slot
  pub readonly pipelines: List<Pipeline>,  // by client
  pub readonly servers: List<Server>,
  pub readonly now: Int = 0,
  pub readonly idle: Int = 0,
  // This is the time that each client's base tickets have won.
  pub readonly won: ProofOnly<List<Int>>,
  end: Span,
  fair_share: FairShare,
  awake_time: AwakeTime,
  alarms: Alarms,
  rng: random.Rng,
}
  claim @workload.is_valid() and @kernel.base.quantum == @workload.quantum
  claim @tasks.size == @workload.clients.size == @kernel.currencies.size
  claim @servers.size == @workload.services.size
  claim @pipelines.size == @workload.clients.size
    and every index, client in @workload.clients { identical(@pipelines[index].jobs, client.jobs) }

  // Every client has the tasks and the backing that the workload gives it, for the whole run.
  claim every index, client in @workload.clients {
    @kernel.base.holders[index].tickets == client.backing
      and @kernel.currencies[index].quantum == @workload.quantum
      and @kernel.currencies[index].holders.size == @tasks[index].size
      and are_tasks_of(client, @tasks[index])
  }

  // No task ever holds more tickets than the parser counted for it.
  claim every id: TaskId {
    if @kernel.has(id) {
      @kernel.currencies[id.client].holders[id.slot].tickets
        <= @workload.clients[id.client].jobs[@tasks[id.client][id.slot].job].most_held()
    }
  }

  // Without a percentage step, a task only ever holds a number of tickets that its job names, so no
  // loan can have cost it any. With or without one, `next_turn` says just how many its stage has.
  claim every id: TaskId {
    if @kernel.has(id) {
      job = @workload.clients[id.client].jobs[@tasks[id.client][id.slot].job]
      tickets = @kernel.currencies[id.client].holders[id.slot].tickets
      tickets == job.tickets
        or job.steps.has(:hold(tickets))
        or any step in job.steps { step is :keep(_) }
    }
  }

  // Every millisecond was idle, or is charged to one task. The services ran on loans alone.
  claim 0 <= @idle <= @now <= @end
  claim @now == @idle + @tasks.sum(tasks => tasks.sum(task => task.actual))
  claim @servers.sum(server => server.time) == @tasks.sum(tasks => tasks.sum(task => task.on_loan))
  claim every tasks in @tasks {
    every task in tasks { 0 <= task.on_loan <= task.actual }
  }

  // All the time that a client has won was spent on its own tasks' work, or is still owed to it.
  claim @won.size == @tasks.size and every time in @won { 0 <= time <= @now }
  claim every client, tasks in @tasks {
    tasks.sum(task => task.actual) + @kernel.debts.owed(client) == @won[client]
  }

  // No turn goes on past the end of its step, and no task past the end of its steps.
  claim every index, client in @workload.clients {
    every task in @tasks[index] {
      task.work_left >= 0 and 0 <= task.next_step <= client.jobs[task.job].steps.size
    }
  }

  // Only a sleeping task has an alarm.
  claim every id: TaskId {
    if @alarms.time_of(id) is not none {
      @kernel.has(id) and @kernel.currencies[id.client].holders[id.slot].standing is :asleep
    }
  }

  // Only a serial service is ever busy, and only with a task whose tickets it has.
  claim every service, server in @servers {
    if server.busy_with is some(id) {
      service < @workload.services.size
        and @workload.services[service].is_serial
        and @kernel.has(id)
        and @kernel.currencies[id.client].holders[id.slot].standing == :lent(service)
    }
  }

spec fn Workstation.task(self, id: TaskId) -> Task { @tasks[id.client][id.slot] }

spec fn Workstation.holder(self, id: TaskId) -> Holder {
  @kernel.currencies[id.client].holders[id.slot]
}

spec fn Workstation.job_of(self, id: TaskId) -> Job {
  @workload.clients[id.client].jobs[@task(id).job]
}

// The work that a task is doing, or that it will do when its sleeps are over. Waking the task
// doesn't change this. One that's asleep with no alarm is held.
pub spec fn Workstation.stage(self, id: TaskId) -> Stage {
  task = @task(id)
  Holder { tickets, standing, .. } = @holder(id)
  if standing is :asleep {
    if @alarms.time_of(id) is not none { return @stage_after(id, task.since) }
    return Stage {
      time: 0,
      rounds_done: task.rounds_done,
      next_step: task.next_step,
      tickets,
      standing,
    }
  }

  Stage {
    time: task.since,
    rounds_done: task.rounds_done,
    next_step: task.next_step,
    tickets,
    standing,
    work_left: if standing is :finished { 0 } else { task.work_left },
  }
}

// What a task's stage will be, if its current step ends at this time.
spec fn Workstation.stage_after(self, id: TaskId, time: Int) -> Stage {
  next_stage(@job_of(id), time, @task(id).rounds_done, @task(id).next_step, @holder(id).tickets)
}

// Whether every task is held, in the middle of a step or finished. That's so between turns, but not
// while a turn or an alarm is moving one on.
pub spec fn Workstation.is_settled(self) -> Bool {
  every id: TaskId {
    if @kernel.has(id) { @has_settled(id) }
  }
}

spec fn Workstation.has_settled(self, id: TaskId) -> Bool {
  task = @task(id)
  match @holder(id).standing {
    :ready | :lent(_) => task.since <= @now and task.work_left > 0 and @is_at_work(id)
    :asleep => (@alarms.time_of(id) else task.since) == task.since
    :finished => task.since <= @now
  }
}

// Whether the last step that the task took is one that uses the processor.
spec fn Workstation.is_at_work(self, id: TaskId) -> Bool {
  @task(id).next_step >= 1 and @job_of(id).steps[@task(id).next_step - 1].is_work()
}

// Whether the pipelines know of just the finishes that the tasks' stages have, and just the tasks
// of the jobs that they hold are held. `jobs_begin_in_order` says what follows from that.
pub spec fn Workstation.is_in_order(self) -> Bool {
  opaque
  every id: TaskId {
    if @kernel.has(id) { @keeps_order(id, @stage(id)) }
  }
}

spec fn Workstation.keeps_order(self, id: TaskId, stage: Stage) -> Bool {
  pipeline = @pipelines[id.client]
  job = @task(id).job
  pipeline.copy_finish(job, id.slot) == stage.finish()
    and if pipeline.is_held(job) {
      stage == held_stage(@job_of(id))
    } else {
      not stage.is_held() and stage.time >= pipeline.begin_of(job)
    }
}

spec fn Workstation.begin_of(self, id: TaskId) -> Int {
  @pipelines[id.client].begin_of(@task(id).job)
}

// Whether the other task is a copy of a job that this one's is after.
spec fn Workstation.is_after(self, id: TaskId, other: TaskId) -> Bool {
  @kernel.has(other) and other.client == id.client and @job_of(id).after.has(@task(other).job)
}

// Whether the task is at the same stage as before, or was held and will now take its first step
// when its job begins.
spec fn Workstation.is_same_or_released(self, before: Workstation, id: TaskId) -> Bool {
  @stage(id) == before.stage(id)
    or (before.stage(id).is_held()
      and @begin_of(id) >= @now
      and @stage(id) == begun_stage(@job_of(id), @begin_of(id)))
}

// The work that's been done for a task, and the length of the turn that it's being compensated for.
spec data TaskTally { turns: Int, actual: Int, on_loan: Int, last_turn: Int }

spec fn Workstation.task_tally(self, id: TaskId) -> TaskTally {
  Task { turns, actual, on_loan, .. } = @task(id)
  TaskTally { turns, actual, on_loan, last_turn: @holder(id).last_turn }
}

// A turn counts for the task whose work it did, and compensates the one whose ticket won it.
spec fn TaskTally.after(self, turn: Turn, id: TaskId) -> TaskTally {
  time = if id == turn.worked_for { turn.length } else { 0 }
  TaskTally {
    turns: @turns + Int(id == turn.worked_for),
    actual: @actual + time,
    on_loan: @on_loan + if turn.service is none { 0 } else { time },
    last_turn: if id == turn.winner { turn.length } else { @last_turn },
  }
}

// What a client has won and is owed, and the length of the turn that it's being compensated for.
spec data ClientTally { won: Int, owed: Int, last_turn: Int }

spec fn Workstation.client_tally(self, client: Int) -> ClientTally {
  ClientTally {
    won: @won[client],
    owed: @kernel.debts.owed(client),
    last_turn: @kernel.base.holders[client].last_turn,
  }
}

spec fn ClientTally.after(self, turn: Turn, client: Int) -> ClientTally {
  picked = turn.ticket.first_pick()
  ClientTally {
    won: @won + if client == picked { turn.length } else { 0 },
    owed: @owed + owed_for(client, picked, turn.worked_for.client, turn.length),
    last_turn: if client == picked { turn.length } else { @last_turn },
  }
}

// Whether this turn has been counted and compensated for, and nothing else has. With no turn,
// nothing has.
spec fn Workstation.has_counted(self, before: Workstation, turn: Turn?) -> Bool {
  @tasks.size == before.tasks.size
    and (every client in 0..@tasks.size {
      tally = before.client_tally(client)
      @client_tally(client) == if turn is some(ran) { tally.after(ran, client) } else { tally }
    })
    and every id: TaskId {
      @kernel.has(id) == before.kernel.has(id)
        and if @kernel.has(id) {
          tally = before.task_tally(id)
          @task_tally(id) == if turn is some(ran) { tally.after(ran, id) } else { tally }
        }
    }
}

// The same, and nothing has been written off.
spec fn Workstation.has_charged(self, before: Workstation, turn: Turn?) -> Bool {
  @has_counted(before, turn) and @kernel.debts.has_write_offs_of(before.kernel.debts)
}

// Whether the service that ran in this turn, if one did, worked on the right call and counted it.
spec fn Workstation.has_served(self, before: Workstation, turn: Turn, ends_step: Bool) -> Bool {
  service = turn.service else return @servers == before.servers and turn.worked_for == turn.winner
  if not 0 <= service < before.servers.size { return false }
  is_serial = before.workload.services[service].is_serial
  turn.worked_for
      == (if is_serial { before.servers[service].busy_with else turn.winner } else { turn.winner })
    and @has_advanced(
      before,
      service,
      turn.length,
      Int(ends_step),
      if is_serial and not ends_step { turn.worked_for } else { none },
    )
}

// Whether one service has this much more time and this many more calls, and the rest are as before.
spec fn Workstation.has_advanced(
  self,
  before: Workstation,
  service: Int,
  time: Int,
  calls: Int,
  busy_with: TaskId?,
) -> Bool {
  0 <= service < @servers.size == before.servers.size
    and @servers[service].time == before.servers[service].time + time
    and @servers[service].calls_done == before.servers[service].calls_done + calls
    and @servers[service].busy_with == busy_with
    and every other, server in @servers { other == service or server == before.servers[other] }
}

// Whether this kernel has just the tickets, compensation and debts that a draw at this time should.
spec fn Workstation.is_entered_in(self, drawn_from: Kernel, time: Int) -> Bool {
  drawn_from.base.quantum == @workload.quantum
    and drawn_from.base.holders.size == @workload.clients.size
    and (every client, holder in drawn_from.base.holders {
      holder.tickets == @workload.clients[client].backing
        and holder.last_turn == @kernel.base.holders[client].last_turn
        and drawn_from.debts.owed(client) == @kernel.debts.owed(client)
        and drawn_from.currencies[client].quantum == @workload.quantum
    })
    and every id: TaskId {
      drawn_from.has(id) == @kernel.has(id)
        and if @kernel.has(id) {
          holder = drawn_from.currencies[id.client].holders[id.slot]
          holder.standing == @stage(id).standing_at(time)
            and holder.last_turn == @holder(id).last_turn
            and (holder.standing is :asleep or holder.tickets == @stage(id).tickets)
        }
    }
}

// Whether all of the client's tasks have finished by this time.
spec fn Workstation.has_finished(self, client: Int, time: Int) -> Bool {
  every id: TaskId {
    if @kernel.has(id) and id.client == client { @stage(id).standing_at(time) is :finished }
  }
}

// Whether the client is in debt, while one with credit has a task that's awake at this time.
spec fn Workstation.must_repay(self, debts: Debts, client: Int, time: Int) -> Bool {
  debts.balance(client) < 0 and any id: TaskId {
    @kernel.has(id) and @stage(id).is_awake_at(time) and debts.balance(id.client) > 0
  }
}

// Whether every task that's awake at this time has a chance in this kernel's draw, unless its
// client would hand the turn over.
spec fn Workstation.has_its_chances_in(self, drawn_from: Kernel, time: Int) -> Bool {
  drawn_from.debts.accounts.size == @tasks.size and every id: TaskId {
    if @kernel.has(id) and @stage(id).is_awake_at(time) {
      drawn_from.has(id)
        and (drawn_from.has_a_chance(id) or @must_repay(drawn_from.debts, id.client, time))
    }
  }
}

// Whether the client has credit, and no other that has a task awake at this time has more, or has
// as much and comes before it.
spec fn Workstation.is_repaid_first(self, debts: Debts, client: Int, time: Int) -> Bool {
  credit = debts.balance(client)
  credit > 0 and every id: TaskId {
    if @kernel.has(id) and @stage(id).is_awake_at(time) {
      other = debts.balance(id.client)
      other < credit or (other == credit and client <= id.client)
    }
  }
}

// The longest that this turn may be, however much work and time are left.
spec fn Workstation.longest(self, debts: Debts, turn: Turn) -> Int {
  repayment = turn.ticket.repayment else return @workload.quantum
  min(@workload.quantum, min(-debts.balance(repayment.giver), debts.balance(turn.winner.client)))
}

spec fn are_tasks_of(client: Client, tasks: [Task]) -> Bool {
  tasks.size == job_positions(client.jobs).size and every slot, task in tasks {
    task.job == job_positions(client.jobs)[slot] and 0 <= task.job < client.jobs.size
  }
}

pub fn Workstation.new(take workload: Workload, end: Span, seed: u64) -> Workstation {
  proved require workload.is_valid()
  claim identical(result.workload, workload) and (result.now, result.end) == (0, end)
  claim result.is_settled() and result.is_in_order()
  claim every holder in result.kernel.base.holders { holder.last_turn == workload.quantum }
  claim every time in result.won { time == 0 }
  claim every account in result.kernel.debts.accounts { account.balance == account.owed }
  claim every id: TaskId {
    if result.kernel.has(id) {
      result.stage(id) == first_stage(result.job_of(id))
        and result.holder(id).last_turn == workload.quantum
    }
  }

  tasks = workload.clients.map(tasks_of)
  funding = List.filled_by(tasks.size, at => funding_of(workload.clients[at], tasks[at]))
  pipelines = workload.clients.map(client => Pipeline.new(client.jobs))
  awake_time = AwakeTime.new(workload.clients)
  servers = List.filled(workload.services.size, Server {})
  var station = Workstation {
    workload,
    kernel: Kernel.new(funding, workload.quantum),
    tasks,
    pipelines,
    servers,
    won: proof_only(List.filled(funding.size, 0)),
    end,
    fair_share: FairShare.new(funding),
    awake_time,
    alarms: Alarms.new(),
    rng: random.new(seed),
  }

  for client in 0..station.tasks.size {
    invariant station.is_launched_up_to(client, 0)

    for slot in 0..station.tasks[client].size {
      invariant station.is_launched_up_to(client, slot)

      station.launch(TaskId { client, slot })
    }
  }

  proof first_stages_are_in_order(station)
  station
}

fn tasks_of(client: Client) -> List<Task> {
  claim are_tasks_of(client, result)
  claim every task in result { task == Task { job: task.job, number: task.number } }

  var tasks = List<Task>()
  for index, job in client.jobs {
    tasks.append(List.filled_by(job.copies, at => Task { job: index, number: at + 1 }))
  }

  tasks
}

fn funding_of(client: Client, tasks: [Task]) -> Funding {
  Funding { backing: client.backing, holdings: tasks.map(task => client.jobs[task.job].tickets) }
}

pub fn Workstation.job(self, id: TaskId) -> read Job {
  @workload.clients[id.client].jobs[@tasks[id.client][id.slot].job]
}

pub fn Workstation.busy(self) -> Int { @now - @idle }

pub fn Workstation.expected_by_client(self, client: Int) -> Int {
  @fair_share.of_client(client, @busy())
}

pub fn Workstation.expected_by_task(self, id: TaskId) -> Int { @fair_share.of_task(id, @busy()) }

// Returns how long the job has had at least one copy awake.
pub fn Workstation.time_awake(self, client: Int, job: Int) -> Int {
  @awake_time.of_job(client, job, @now)
}

// Runs one turn. Returns none if the time is up, or every task has finished. A turn takes about a
// tenth longer unless this and `run_turn` are inline.
pub inline fn Workstation.next_turn(edit self) -> Turn? {
  proved require @is_settled() and @is_in_order()
  claim @is_settled()
    and @is_in_order()
    and identical(@workload, old @workload)
    and @end == old @end

  // The winner's sleeps were over, and so were those of the task that was worked for. A service ran
  // just if the winner's step was a call of it, and then it worked on one of its own calls.
  claim if result is some(turn) {
    @kernel.has(turn.winner)
      and @kernel.has(turn.worked_for)
      and (old self).stage(turn.winner).can_run(turn.start, turn.service)
      and (old self).stage(turn.worked_for).can_run(turn.start, turn.service)
  }

  // No task wins, or has work done, before every copy of every job that it's after has finished.
  claim every other: TaskId {
    if result is some(turn)
        and ((old self).is_after(turn.winner, other)
          or (old self).is_after(turn.worked_for, other)) {
      (old self).stage(other).finish() is some(time) and time <= turn.start
    }
  } by {
    if result is some(turn) {
      jobs_begin_in_order(old self, turn.winner)
      jobs_begin_in_order(old self, turn.worked_for)
    }
  }

  // No task wins before the alarm that it had.
  claim if result is some(turn) and (old @alarms).time_of(turn.winner) is some(time) {
    time <= turn.start
  }

  // The turn did as much of that work as it could. If that was the last of it, the task's next
  // sleep or work is timed from the end of the turn. No other task moves on, but held ones may be
  // released.
  claim if result is some(turn) {
    stage = (old self).stage(turn.worked_for)
    last Kernel.draw(drawn_from, _) returned _
      and turn.length
        == min(min((old self).longest(drawn_from.debts, turn), stage.work_left), @end - turn.start)
      and @now == turn.start + turn.length
      and @stage(turn.worked_for) == stage.after_turn(@job_of(turn.worked_for), turn.length, @now)
  }

  claim every id: TaskId {
    if @kernel.has(id) and result?.worked_for != id { @is_same_or_released(old self, id) }
  }

  // Each task is asleep until its sleeps are over, and then lent for just as long as its call has
  // work left. One whose sleep ended during this turn wakes before the next.
  claim every id: TaskId {
    time = if result is some(turn) and turn.worked_for != id { turn.start } else { @now }
    if @kernel.has(id) { @holder(id).standing == @stage(id).standing_at(time) }
  }

  claim @has_counted(old self, result)

  // A client in debt keeps no turn while one with credit is awake, and any other keeps its turn.
  claim if result is some(turn) {
    picked = turn.ticket.first_pick()
    last Kernel.draw(drawn_from, _) returned _
      and 0 <= picked < @tasks.size
      and if turn.ticket.repayment is none {
        turn.winner.client == picked
          and not (old self).must_repay(drawn_from.debts, picked, turn.start)
      } else {
        drawn_from.debts.balance(picked) < 0
          and (old self).is_repaid_first(drawn_from.debts, turn.winner.client, turn.start)
      }
  }

  // At every draw, no finished client is in debt.
  claim if result is some(turn) {
    last Kernel.draw(drawn_from, _) returned _
      and every client, account in drawn_from.debts.accounts {
        if (old self).has_finished(client, turn.start) { account.balance >= 0 }
      }
  }

  // Just the finished clients' debts were written off before the draw, against the most credit, and
  // as much credit is left as debt. Nothing is written off at any other time.
  claim if result is some(turn) {
    last Kernel.draw(drawn_from, _) returned _
      and drawn_from.debts.is_written_off_from((old @kernel).debts)
      and drawn_from.debts.net_credit() == 0
      and @kernel.debts.has_write_offs_of(drawn_from.debts)
      and every client, account in drawn_from.debts.accounts {
        (account.presence is :finished) == (old self).has_finished(client, turn.start)
      }
  } else {
    @kernel.debts.has_write_offs_of((old @kernel).debts)
  }

  // Nobody repays more than their debt, and nobody falls into debt by being repaid.
  claim if result is some(turn) and turn.ticket.repayment is some(repayment) {
    @kernel.debts.balance(repayment.giver) <= 0 <= @kernel.debts.balance(turn.winner.client)
  }

  // A loan pays for the lender's own call, unless a serial service has another one to finish.
  claim if result is some(turn) {
    @has_served(old self, turn, turn.length == (old self).stage(turn.worked_for).work_left)
  } else {
    identical(@servers, old @servers)
  }

  // The turn goes to the first ticket that's drawn, and every task that was awake had a chance,
  // unless its client would have handed the turn over.
  claim before Kernel.draw(_, _) { not Kernel.draw returned some(_) }
  claim if result is some(turn) {
    last Kernel.draw(drawn_from, _) returned some(ticket)
      and turn.ticket == ticket
      and drawn_from.is_held_by(ticket, turn.winner)
  }

  claim if result is some(turn) {
    last Kernel.draw(drawn_from, _) returned _
      and (old self).has_its_chances_in(drawn_from, turn.start)
  }

  // That draw used every client's backing and every awake task's tickets, with the compensation
  // from their last turns, and what each client was owed.
  claim if result is some(turn) {
    last Kernel.draw(drawn_from, _) returned _ and (old self).is_entered_in(drawn_from, turn.start)
  }

  // The processor is only idle while no task is awake, and the run never ends early.
  claim @idle >= old @idle and @now - @idle == old @now - old @idle + (result?.length else 0)
  claim every id: TaskId {
    if @kernel.has(id) and @idle > old @idle {
      not (old self).stage(id).is_awake_at(old @now + @idle - old @idle - 1)
    }
  }

  claim if result is none and @now < @end {
    every id: TaskId {
      if @kernel.has(id) { @holder(id).standing is :finished }
    }
  }

  // Debts are only written off when there's a draw, so those of an idle stretch are added up.
  if not @wait_for_work() { return none }
  spec waited = self
  @write_off()
  proof write_off_follows_the_last_turn(self, waited, old self)
  proof draw_follows_the_stages(self, old self)
  @run_turn(@kernel.draw(edit @rng) else panic("a task is awake"))
}

// Idles until a task is awake. Returns false if the time is up first, or every task has finished.
inline fn Workstation.wait_for_work(edit self) -> Bool {
  proved require @is_settled() and @is_in_order()
  claim @is_settled() and @is_in_order() and @is_punctual() and @has_stages_of(old self)
  claim @has_charged(old self, none) and identical(@servers, old @servers)
  claim @now >= old @now and @idle == old @idle + @now - old @now
  claim every id: TaskId {
    if @kernel.has(id) and @now > old @now { not @stage(id).is_awake_at(@now - 1) }
  }

  claim if result { @now < @end and @kernel.base.has_active_holder() }
  claim if not result and @now < @end {
    every id: TaskId {
      if @kernel.has(id) { @holder(id).standing is :finished }
    }
  }

  loop {
    invariant @has_charged(old self, none)
    invariant every id: TaskId {
      if @kernel.has(id) and @now > old @now { not @stage(id).is_awake_at(@now - 1) }
    }

    @wake_sleepers()
    proof order_is_kept(old self, self)
    if @now >= @end { return false }
    if @kernel.base.is_active() { return true }
    prove every id: TaskId {
      if @kernel.has(id) and @is_spent() { not @stage(id).is_held() }
    } by {
      no_task_is_held_forever(self, id)
    }

    alarm = @alarms.first() else return false
    until = min(alarm.time, @end)
    @idle += until - @now
    @now = until
  }
}

inline fn Workstation.write_off(edit self) {
  proved require @is_settled() and @is_in_order() and @is_punctual()
  claim @is_settled() and @is_in_order() and @is_punctual() and @has_stages_of(old self)
  claim identical(self, Workstation { ..old self, kernel: @kernel })
    and @has_counted(old self, none)
  claim identical(@kernel.base, old @kernel.base)
  claim @kernel.debts.is_written_off_from((old @kernel).debts)

  @kernel.write_off()
}

inline fn Workstation.run_turn(edit self, ticket: Ticket) -> Turn {
  proved require @is_settled() and @now < @end and @kernel.is_handed_rightly(ticket)
  proved require @is_in_order()
  claim @is_settled() and @is_in_order() and identical(@workload, old @workload)
  claim (@now, @idle, @end) == (old @now + result.length, old @idle, old @end)
  claim @has_charged(old self, result)
  claim result.start == old @now and result.ticket == ticket
  claim (old @kernel).is_held_by(ticket, result.winner)
  claim every id: TaskId { @kernel.has(id) == (old @kernel).has(id) }
  claim @kernel.has(result.winner) and @kernel.has(result.worked_for)
  claim (old self).stage(result.winner).can_run(result.start, result.service)
  claim (old self).stage(result.worked_for).can_run(result.start, result.service)

  spec stage = (old self).stage(result.worked_for)
  claim @has_served(old self, result, result.length == stage.work_left)
  spec longest = (old self).longest((old @kernel).debts, result)
  claim result.length == min(min(longest, stage.work_left), @end - result.start)
  claim @stage(result.worked_for)
    == stage.after_turn(@job_of(result.worked_for), result.length, @now)
  claim @holder(result.worked_for).standing == @stage(result.worked_for).standing_at(@now)
  claim every id: TaskId {
    if @kernel.has(id) and id != result.worked_for {
      @is_same_or_released(old self, id) and @holder(id).standing == (old self).holder(id).standing
    }
  }

  winner = @kernel.holder_of(ticket)
  service: Int? = match @kernel.holder(winner).standing {
    :ready => none
    :lent(borrower) => borrower
    :asleep | :finished => panic("only active tickets win")
  }

  worked_for = if service is some(called) { @choose_call(called, winner) } else { winner }
  edit task = @tasks[worked_for.client][worked_for.slot]
  var length = min(min(@workload.quantum, task.work_left), @end - @now)
  if ticket.repayment is some(repayment) { length = min(length, repayment.limit) }
  task.work_left -= length
  is_step_done = task.work_left == 0
  turn = Turn { start: @now, length, ticket, winner, service, worked_for }
  @charge(turn)
  if is_step_done {
    if service is some(called) { @end_call(worked_for, called) }
    proof order_is_kept(old self, self)
    @end_work(worked_for)
  } else {
    proof order_is_kept(old self, self)
  }

  turn
}

// Returns the caller that a service works for in a turn that this lender's tickets have won. A
// serial service that's free takes the lender's call, so its callers go in by lottery, and a swarm
// can't build a queue in front of anyone.
fn Workstation.choose_call(edit self, service: Int, lender: TaskId) -> TaskId {
  proved require @is_calling(lender, service)
  claim @is_calling(result, service)
  claim identical(self, Workstation { ..old self, servers: @servers })
  claim 0 <= service < @servers.size
    and if @workload.services[service].is_serial {
      result == ((old @servers)[service].busy_with else lender)
        and @has_advanced(old self, service, 0, 0, result)
    } else {
      result == lender and @has_advanced(old self, service, 0, 0, none)
    }

  if not @workload.services[service].is_serial { return lender }
  caller = @servers[service].busy_with else lender
  @servers[service].busy_with = caller
  caller
}

fn Workstation.charge(edit self, turn: Turn) {
  proved require 0 <= turn.length <= @end - @now
  proved require turn.service is not none or turn.worked_for == turn.winner
  proved require @kernel.has(turn.winner) and @kernel.has(turn.worked_for)
  proved require 0 <= turn.ticket.first_pick() < @tasks.size
  claim @has_charged(old self, turn) and @has_progress_of(old self)
  claim (@now, @idle) == (old @now + turn.length, old @idle)
  claim if turn.service is some(service) {
    0 <= service < @servers.size
      and @has_advanced(old self, service, turn.length, 0, (old @servers)[service].busy_with)
  } else {
    identical(@servers, old @servers)
  }

  @now += turn.length
  picked = turn.ticket.first_pick()
  @kernel.record_turn(picked, turn.winner, turn.length)
  @kernel.record_use(picked, turn.worked_for.client, turn.length)
  @won = proof_only(@won.with_item_at(picked, @won[picked] + turn.length))
  edit task = @tasks[turn.worked_for.client][turn.worked_for.slot]
  task.turns += 1
  task.actual += turn.length
  if turn.service is some(service) {
    task.on_loan += turn.length
    @servers[service].time += turn.length
  }
}

fn Workstation.end_call(edit self, caller: TaskId, service: Int) {
  proved require @is_calling(caller, service)
  claim @is_free(caller) and @has_others_as_in(old self, caller)
  claim identical(@tasks, old @tasks) and @has_advanced(old self, service, 0, 1, none)
  claim @holder(caller) == Holder { ..(old self).holder(caller), standing: :ready }

  @kernel.repay(caller)
  @servers[service].calls_done += 1
  @servers[service].busy_with = none
}

fn Workstation.launch(edit self, id: TaskId) {
  proved require @is_new(id) and @now == 0
  claim @has_others_as_in(old self, id) and identical(@servers, old @servers)
  claim @has_settled(id) and @stage(id) == first_stage(@job_of(id))

  // It stays asleep, and has no alarm until it's released.
  if not @job(id).after.is_empty() { return }
  if @job(id).start is some(start) { @sleep_until(id, start) } else { @wake(id, 0) }
}

// Moves a task on from its start, or from a sleep that ended at this time.
fn Workstation.wake(edit self, id: TaskId, time: Int) {
  proved require @is_free(id) and time <= @now
  claim @has_others_as_in(old self, id) and identical(@servers, old @servers)
  claim @has_settled(id) and @stage(id) == (old self).stage_after(id, time)

  @begin_next_step(id, time)
  if @kernel.holder(id).is_active() {
    @awake_time.wake_copy(id.client, @tasks[id.client][id.slot].job, time)
  }
}

// Moves a task on from the work that has just ended. If that was its last, it may release some
// jobs.
fn Workstation.end_work(edit self, id: TaskId) {
  proved require @is_free(id) and @holder(id).standing is :ready and @task(id).since <= @now
  proved require @is_at_work(id)
  proved require @is_in_order() and every other: TaskId {
    if @kernel.has(other) and other != id { @has_settled(other) }
  }

  claim @is_settled() and @is_in_order() and @is_same_moment(old self)
  claim @stage(id) == (old self).stage_after(id, @now)
  claim @holder(id).standing == @stage(id).standing_at(@now)
  claim every other: TaskId {
    if @kernel.has(other) and other != id {
      @is_same_or_released(old self, other) and @holder(other) == (old self).holder(other)
    }
  }

  Task { job, rounds_done, next_step, .. } = @tasks[id.client][id.slot]
  @begin_next_step(id, @now)
  proof step_keeps_order(old self, self, id)
  if @kernel.holder(id).is_active() { return }
  @awake_time.stop_copy(id.client, job, @now)
  proof step_keeps_order(old self, self, id)
  ending = @pipelines[id.client].ending(job)
  if @job(id).finish_from(ending, rounds_done, next_step, @now) is some(time) {
    @record_finish(id, time)
  }
}

fn Workstation.record_finish(edit self, id: TaskId, time: Int) {
  proved require @is_settled() and @has_unrecorded_finish(id, time) and time >= @now
  claim @is_settled() and @is_in_order() and @is_same_moment(old self)
  claim every other: TaskId {
    if @kernel.has(other) {
      @is_same_or_released(old self, other) and @holder(other) == (old self).holder(other)
    }
  }

  job = @tasks[id.client][id.slot].job
  proof finish_can_be_recorded(self, id, time)
  released =
    @pipelines[id.client].finish_copy(@workload.clients[id.client].jobs, job, id.slot, time)
  for at, later in released {
    invariant @has_released(old self, id.client, released[..at])

    proof held_tasks_wait(old self, id, time, later)
    @release(id.client, later)
  }

  proof finish_restores_order(old self, self, id, time, released)
}

fn Workstation.release(edit self, client: Int, job: Int) {
  proved require @is_settled() and @has_held_job(client, job)
  claim @is_settled() and identical(@pipelines, old @pipelines)
  claim @has_released(old self, client, [job])

  begin = @pipelines[client].begin(@workload.clients[client].jobs, job)
    else panic("a job that's released isn't held")
  first = @pipelines[client].first_slot(job)
  end = first + @workload.clients[client].jobs[job].copies
  proof job_has_its_slots(self, client, job)
  for slot in first..end {
    invariant @is_settled() and identical(@pipelines, old @pipelines) and @has_holders_of(old self)
    invariant every id: TaskId {
      if @kernel.has(id) {
        @stage(id)
          == if id.client == client and first <= id.slot < slot {
            begun_stage(@job_of(id), begin)
          } else {
            (old self).stage(id)
          }
      }
    }

    @sleep_until(TaskId { client, slot }, begin)
  }
}

// The last step ended at `time`, which is before now if it was a sleep that ended during a turn.
fn Workstation.begin_next_step(edit self, id: TaskId, time: Int) {
  proved require @is_free(id) and time <= @now
  claim @has_others_as_in(old self, id) and identical(@servers, old @servers)
  claim @has_settled(id) and @stage(id) == (old self).stage_after(id, time)
  claim if @holder(id).standing is :asleep {
    @task(id).since > time
  } else {
    @task(id).since == time
  }

  @tasks[id.client][id.slot].since = proof_only(time)
  while @take_step(id) is some(step) {
    invariant @has_others_as_in(old self, id) and identical(@servers, old @servers)
    invariant @is_free(id) and @task(id).since == time
    invariant @stage_after(id, time) == (old self).stage_after(id, time)

    match step {
      :run(work) => return @begin_work(id, work)
      :call(service, work) => {
        @begin_work(id, work)
        return @kernel.lend(id, service)
      }
      :sleep(length) => return @sleep_until(id, time + length)
      // These take no time. The step that follows them brings the fair share up to date.
      :hold(tickets) => @kernel.set_tickets(id, tickets)
      :keep(percent) => @step_down(id, percent)
    }
  }

  @set_standing(id, :finished)
}

// Returns none after the task's last round.
fn Workstation.take_step(edit self, id: TaskId) -> Step? {
  proved require @kernel.has(id)
  claim @has_others_as_in(old self, id) and identical(@servers, old @servers)
  claim identical(@kernel, old @kernel) and identical(@alarms, old @alarms)
  claim @task(id).since == (old self).task(id).since
  claim if result is some(step) {
    @task(id).next_step >= 1 and step == @job_of(id).steps[@task(id).next_step - 1]
  }

  claim every time: Int {
    Task { rounds_done, next_step, .. } = @task(id)
    tickets = @holder(id).tickets
    if result is not none {
      (old self).stage_after(id, time)
        == next_stage(@job_of(id), time, rounds_done, next_step - 1, tickets)
    } else {
      (old self).stage_after(id, time) == Stage { time, rounds_done, next_step, tickets }
    }
  }

  edit task = @tasks[id.client][id.slot]
  job = @workload.clients[id.client].jobs[task.job]
  if task.next_step == job.steps.size {
    task.next_step = 0
    task.rounds_done += 1
    if task.rounds_done == job.rounds { return none }
  }

  task.next_step += 1
  job.steps[task.next_step - 1]
}

fn Workstation.step_down(edit self, id: TaskId, percent: Percent) {
  proved require @is_free(id) and @job_of(id).steps.has(:keep(percent))

  // It changes only this copy's tickets, and neither raises them nor takes the last.
  claim identical(self, Workstation { ..old self, kernel: @kernel })
  claim @has_others_as_in(old self, id) and identical(@kernel.base, old @kernel.base)
  claim 1 <= @holder(id).tickets <= (old self).holder(id).tickets

  spec was = (old self).holder(id)
  claim @holder(id) == Holder { ..was, tickets: stepped_down(was.tickets, percent) }

  @kernel.set_tickets(id, tickets_kept(@kernel.holder(id).tickets, percent))
}

fn Workstation.begin_work(edit self, id: TaskId, work: Span) {
  proved require @is_free(id)
  claim @has_others_as_in(old self, id) and identical(@servers, old @servers)
  claim @task(id) == Task { ..(old self).task(id), work_left: work }
  claim @holder(id) == Holder { ..(old self).holder(id), standing: :ready }

  @tasks[id.client][id.slot].work_left = work
  @set_standing(id, :ready)
}

fn Workstation.set_standing(edit self, id: TaskId, standing: Standing) {
  proved require @is_free(id)
  claim @has_others_as_in(old self, id) and identical(@servers, old @servers)
  claim identical(@tasks, old @tasks) and identical(@alarms, old @alarms)
  claim @holder(id) == Holder { ..(old self).holder(id), standing }

  @kernel.set_standing(id, standing)
  holder = @kernel.holder(id)
  @fair_share.set_active_tickets(id, if holder.is_active() { holder.tickets } else { 0 }, @busy())
}

fn Workstation.sleep_until(edit self, id: TaskId, time: Int) {
  proved require @is_free(id)
  claim @has_others_as_in(old self, id) and identical(@servers, old @servers)
  claim @task(id) == Task { ..(old self).task(id), since: proof_only(time) }
  claim @holder(id) == Holder { ..(old self).holder(id), standing: :asleep }
  claim @alarms.time_of(id) == time

  @set_standing(id, :asleep)
  @alarms.set(id, time)
  @tasks[id.client][id.slot].since = proof_only(time)
}

fn Workstation.wake_sleepers(edit self) {
  proved require @is_settled()
  claim @is_settled() and @is_punctual() and @has_stages_of(old self)
  claim @has_charged(old self, none)
  claim (@now, @idle) == (old @now, old @idle) and identical(@servers, old @servers)

  while @alarms.take_due(@now) is some(alarm) {
    invariant @is_settled() and @has_stages_of(old self) and @has_charged(old self, none)

    @wake(alarm.task, alarm.time)
  }
}

// At any point in a run, a task that's awake holds at least one part of its client's backing, and
// its client holds some of the base currency's weight. So only a debt can leave it no chance.
pub proof fn awake_task_has_a_chance(station: Workstation, id: TaskId) {
  require station.kernel.has(id), station.kernel.holder(id).is_active()
  claim station.kernel.has_a_chance(id) or station.kernel.debts.must_hand_over(id.client)

  client = station.workload.clients[id.client]
  holders = station.kernel.currencies[id.client].holders
  prove every slot, holder in holders {
    holder.tickets <= client.jobs[job_positions(client.jobs)[slot]].most_held()
  } by {
    prove station.kernel.has(TaskId { client: id.client, slot })
  }

  holdings_are_bounded(client.jobs, client.jobs.size, holders)
  kernel.active_task_has_a_chance(station.kernel, id)
}

// A task is held for just as long as any copy of a job that it's after has work to do, or sleeps
// that outlast any run. Then it begins at the latest of its start and all those copies' finishes,
// and no work of its own comes earlier.
pub proof fn jobs_begin_in_order(station: Workstation, id: TaskId) {
  require station.is_in_order(), station.kernel.has(id)

  spec begin = station.begin_of(id)
  spec start = station.job_of(id).start else 0
  claim if station.stage(id).is_held() {
    station.stage(id) == held_stage(station.job_of(id)) and any other: TaskId {
      station.is_after(id, other) and station.stage(other).finish() is none
    }
  } else {
    start <= begin <= station.stage(id).time
      and (every other: TaskId {
        if station.is_after(id, other) {
          station.stage(other).finish() is some(time) and time <= begin
        }
      })
      and (begin == start or any other: TaskId {
        station.is_after(id, other) and station.stage(other).finish() == begin
      })
  }

  spec own = station.pipelines[id.client]
  prove station.keeps_order(id, station.stage(id))
  prove every earlier in station.job_of(id).after {
    station.is_finish_of(id.client, earlier, own.job_finish(earlier))
  } by {
    job_finishes_with_its_tasks(station, id.client, earlier)
  }
}

// Whether this is the latest finish of the job's tasks, or none if any of them has none yet.
pub spec fn Workstation.is_finish_of(self, client: Int, job: Int, finish: Int?) -> Bool {
  (any id: TaskId {
    @is_copy_of(id, client, job) and @stage(id).finish() == finish
  })
    and every id: TaskId {
      if @is_copy_of(id, client, job) and finish is some(latest) {
        @stage(id).finish() is some(time) and time <= latest
      }
    }
}

spec fn Workstation.is_copy_of(self, id: TaskId, client: Int, job: Int) -> Bool {
  @kernel.has(id) and id.client == client and @task(id).job == job
}
