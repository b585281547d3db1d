// The simulated workstation: one processor and a clock. It takes each task through its steps, and
// asks the kernel who gets every turn.
//
// This file has its state, and the rules that the state always keeps. The rest is in workstation/,
// where three parts have the code:
// - start.stet sets up a run.
// - turn.stet runs one turn. Read it first.
// - steps.stet moves a task on to its next step, and begins the jobs that are after its own.
//
// The other four never run:
// - promises.stet has the terms and theorems that state README.md's promises.
// - terms.stet describes where the tasks stand at one moment.
// - changes.stet says what a method has left alone.
// - lemmas.stet only helps the prover.
import random
import ./alarms { Alarms }
import ./awake_time { AwakeTime }
import ./currency { Holder, Standing }
import ./debts { Debts, owed_for }
import ./fair_share { FairShare }
import ./kernel { Funding, Kernel, TaskId, Ticket }
import ./pipeline { Pipeline }
import ./schedule { Stage, begun_stage, first_stage, pending_stage, next_stage, stepped_down }
import ./workload { Client, Job, Percent, Span, Step, Workload, jobs_by_slot, tickets_kept }

part workstation/start, workstation/turn, workstation/steps
part workstation/promises, workstation/terms, workstation/changes, workstation/lemmas

pub data Task {
  job: Int,     // This is a position among its client's jobs.
  number: Int,  // This tells a job's copies apart, and starts at 1.
  next_step: Int = 0,
  rounds_done: Int = 0,
  work_left: Int = 0,  // in the current step
  // This is when its sleep ends if it's asleep, and otherwise when its last step ended.
  since: ProofOnly<Int> = proof_only(0),
  turns: Int = 0,
  actual: Int = 0,   // the time spent on its work, whoever's tickets won it
  on_loan: Int = 0,  // the part of that in which a service ran
}

// What a service has done so far. Only a serial one is ever `busy_with` a caller.
pub data Server { calls_done: Int = 0, time: Int = 0, busy_with: TaskId? = none }

// If the winner's tickets were on loan, `service` is the one that ran.
pub data Turn {
  start: Int,
  length: Int,
  ticket: Ticket,
  winner: TaskId,
  service: Int?,
  worked_for: TaskId,
}

pub type Workstation {
  pub readonly workload: Workload,
  pub readonly kernel: Kernel,
  pub readonly tasks: List<List<Task>>,    // by client, and then by slot
  pub readonly pipelines: List<Pipeline>,  // by client
  pub readonly servers: List<Server>,
  pub readonly now: Int = 0,
  pub readonly idle: Int = 0,
  // This is the time that each client's base tickets have won.
  pub readonly won: ProofOnly<List<Int>>,
  end: Span,
  fair_share: FairShare,
  awake_time: AwakeTime,
  alarms: Alarms,
  rng: random.Rng,
}
  claim @workload.is_valid() and @kernel.base.quantum == @workload.quantum
  claim @tasks.size == @workload.clients.size == @kernel.currencies.size
  claim @servers.size == @workload.services.size
  claim @pipelines.size == @workload.clients.size
    and every index, client in @workload.clients { identical(@pipelines[index].jobs, client.jobs) }

  // Every client has the tasks and the backing that the workload gives it, for the whole run.
  claim every index, client in @workload.clients {
    @kernel.base.holders[index].tickets == client.backing
      and @kernel.currencies[index].quantum == @workload.quantum
      and @kernel.currencies[index].holders.size == @tasks[index].size
      and are_tasks_of(client, @tasks[index])
  }

  // No task ever holds more tickets than the parser counted for it.
  claim every id: TaskId {
    if @kernel.has(id) {
      @kernel.currencies[id.client].holders[id.slot].tickets
        <= @workload.clients[id.client].jobs[@tasks[id.client][id.slot].job].most_held()
    }
  }

  // A task's tickets come from its own line, even while it sleeps.
  claim every id: TaskId {
    if @kernel.has(id) {
      job = @workload.clients[id.client].jobs[@tasks[id.client][id.slot].job]
      job.can_hold(@kernel.currencies[id.client].holders[id.slot].tickets)
    }
  }

  // Every millisecond was idle, or is charged to one task. The services ran on loans alone.
  claim 0 <= @idle <= @now <= @end
  claim @now == @idle + @tasks.sum(tasks => tasks.sum(task => task.actual))
  claim @servers.sum(server => server.time) == @tasks.sum(tasks => tasks.sum(task => task.on_loan))
  claim every tasks in @tasks {
    every task in tasks { 0 <= task.on_loan <= task.actual }
  }

  // All the time that a client has won was spent on its own tasks' work, or is still owed to it.
  claim @won.size == @tasks.size and every time in @won { 0 <= time <= @now }
  claim every client, tasks in @tasks {
    tasks.sum(task => task.actual) + @kernel.debts.owed(client) == @won[client]
  }

  // No turn goes on past the end of its step, and no task past the end of its steps.
  claim every index, client in @workload.clients {
    every task in @tasks[index] {
      task.work_left >= 0 and 0 <= task.next_step <= client.jobs[task.job].steps.size
    }
  }

  // Only a sleeping task has an alarm.
  claim every id: TaskId {
    if @alarms.time_of(id) is not none {
      @kernel.has(id) and @kernel.currencies[id.client].holders[id.slot].standing is :asleep
    }
  }

  // Only a serial service is ever busy, and only with a task whose tickets it has.
  claim every service, server in @servers {
    if server.busy_with is some(id) {
      service < @workload.services.size
        and @workload.services[service].is_serial
        and @kernel.has(id)
        and @kernel.currencies[id.client].holders[id.slot].standing == :lent(service)
    }
  }

pub fn Workstation.job(self, id: TaskId) -> read Job {
  @workload.clients[id.client].jobs[@tasks[id.client][id.slot].job]
}

pub fn Workstation.busy(self) -> Int { @now - @idle }

pub fn Workstation.expected_by_client(self, client: Int) -> Int {
  @fair_share.of_client(client, @busy())
}

pub fn Workstation.expected_by_task(self, id: TaskId) -> Int { @fair_share.of_task(id, @busy()) }

// Returns how long the job has had at least one copy awake.
pub fn Workstation.time_awake(self, client: Int, job: Int) -> Int {
  @awake_time.of_job(client, job, @now)
}
