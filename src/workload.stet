// What the simulated workstation is asked to do. Every time is a whole number of milliseconds.
import ./currency { Tickets, TurnLength, max_issued }
import ./schedule { next_stage, stepped_down, time_asleep }

pub const max_tasks = 1_000_000
pub const max_span = (1 << 60) / 1000  // This is the longest Duration, about 36,000 years.

pub type Span = Int where 1 <= it <= max_span
pub type Copies = Int where 1 <= it <= max_tasks
pub type Percent = Int where 1 <= it <= 100

pub type Step =
  | run(Span)
  | sleep(Span)
  | call(service: Int, work: Span)  // A service is named by its position in the workload's list.
  | hold(Tickets)                   // `tickets N`
  | keep(Percent)                   // `tickets N%`

// A serial service finishes one call before it begins another.
pub data Service { name: Text, is_serial: Bool = false }

// Some identical tasks. Each goes through the steps `rounds` times, or forever if that's none.
pub data Job {
  name: Text,
  copies: Copies = 1,
  tickets: Tickets = 100,
  start: Span? = none,
  rounds: Int? = none,
  after: List<Int> = [],  // These are positions among its client's jobs.
  due: Span? = none,      // Only the report reads this.
  steps: List<Step>,
}

pub data Client { name: Text, backing: Tickets, jobs: List<Job> = [] }

pub data Workload {
  quantum: TurnLength = 10,
  services: List<Service> = [],
  clients: List<Client> = [],
}

// What the parser promises, and the workstation relies on.
pub spec fn Workload.is_valid(self) -> Bool {
  every client in @clients {
    client.most_issued() <= max_issued
      and are_in_order(client.jobs)
      and every job in client.jobs { job.has_work() }
  }
}

// Whether each job is only after ones that are above it.
pub spec fn are_in_order(jobs: [Job]) -> Bool {
  every position, job in jobs {
    every earlier in job.after { 0 <= earlier < position }
  }
}

// The most tickets that there can ever be in the client's currency.
pub spec fn Client.most_issued(self) -> Int { @jobs.sum(job => job.copies * job.most_held()) }

// For each task of these jobs, in order, the position of its job.
pub spec fn jobs_by_slot(jobs: [Job]) -> [Int] {
  claim every position in result { 0 <= position < jobs.size }

  last = jobs.last() else return []
  jobs_by_slot(jobs[..jobs.size - 1]) + range_list(0, last.copies).map(_ => jobs.size - 1)
}

// The most tickets that one of the job's tasks can ever hold.
pub spec fn Job.most_held(self) -> Int { most_held_in(@steps, @tickets) }

spec fn most_held_in(steps: [Step], at_first: Int) -> Int {
  claim result >= at_first
  claim every step in steps {
    if step is :hold(tickets) { tickets <= result }
  }

  last = steps.last() else return at_first
  before = most_held_in(steps[..steps.size - 1], at_first)
  if last is :hold(tickets) { max(before, tickets) } else { before }
}

// Whether a task of the job starts with this many tickets, or one of its steps can leave it them.
pub spec fn Job.can_hold(self, tickets: Int) -> Bool {
  tickets == @tickets or any step in @steps {
    match step {
      :hold(held) => tickets == held
      :keep(percent) => tickets <= stepped_down(@most_held(), percent)
      :run(_) | :call(_, _) | :sleep(_) => false
    }
  }
}

pub spec fn Job.has_work(self) -> Bool {
  any step in @steps { step is :run(_) | :call(_, _) }
}

// Returns none unless the duration is a whole number of milliseconds, and at least one.
pub fn span_of(duration: Duration) -> Span? {
  if duration.micros() % 1000 == 0 { Span.of(duration.ms()) } else { none }
}

pub fn Step.is_work(self) -> Bool {
  match self {
    :run(_) | :call(_, _) => true
    :sleep(_) | :hold(_) | :keep(_) => false
  }
}

// Returns what a percentage step leaves of these tickets. It never takes the last one, since a task
// with none could never win another turn.
pub fn tickets_kept(held: Tickets, percent: Percent) -> Tickets {
  claim result == stepped_down(held, percent)
  claim 1 <= result <= held

  max(held * percent / 100, 1)
}

// The position of a job's last step that uses the processor, and the length of all the sleeps after
// it, which is none if they outlast the longest run.
pub data Ending { last_work: Int, sleep: Int? }

pub spec fn Job.ends_with(self, ending: Ending) -> Bool {
  0 <= ending.last_work < @steps.size
    and @steps[ending.last_work].is_work()
    and (every at in ending.last_work + 1..@steps.size { not @steps[at].is_work() })
    and if ending.sleep is some(sleep) {
      sleep == time_asleep(@steps[ending.last_work + 1..]) <= max_span
    } else {
      time_asleep(@steps[ending.last_work + 1..]) > max_span
    }
}

pub fn Job.ending(self) -> Ending {
  claim @ends_with(result)

  last_work = @steps.find_last_where(step => step.is_work()) else panic("every job has work")
  var total = 0
  for at in last_work + 1..@steps.size {
    if @steps[at] is :sleep(length) { total += length }
    if total > max_span { return Ending { last_work, sleep: none } }
  }

  Ending { last_work, sleep: total }
}

// Returns when a copy finishes, if the work of the step before `at` ends at `time`. Returns none if
// it has more work to do first, or if its sleeps outlast the longest run.
pub fn Job.finish_from(self, ending: Ending, rounds_done: Int, at: Int, time: Int) -> Int? {
  proved require @ends_with(ending) and 1 <= at <= @steps.size and @steps[at - 1].is_work()
  proved require 0 <= time <= max_span
  claim every tickets: Int {
    result == next_stage(self, time, rounds_done, at, tickets).finish()
  } by {
    if @rounds == rounds_done + 1 and at > ending.last_work {
      schedule.only_sleeps_are_left(self, time, rounds_done, at, tickets)
    } else {
      schedule.work_comes_first(self, time, rounds_done, at, tickets)
    }
  }

  if @rounds != rounds_done + 1 or at <= ending.last_work { return none }
  finish = time + try ending.sleep
  if finish <= max_span { finish } else { none }
}

// The most tickets that the job's tasks can hold at once.
pub fn Job.most_tickets(self) -> Int {
  claim result == @copies * @most_held()

  var most: Int = @tickets
  for step in @steps {
    if step is :hold(tickets) { most = max(most, tickets) }
  }

  @copies * most
}
