import ./currency { Tickets }
import ./parser
import ./workload { Client, Job, Percent, Service, Span, Step, Workload }
import ./workstation { Workstation }

// In these tests' workloads, a semicolon stands for a new line.
pub fn started(workload: Str, end: Span) -> Workstation {
  Workstation.new(parser.parse(workload.replace(";", "\n")), end, 1)
}

pub fn after_run(workload: Str, end: Span) -> Workstation { run_to_end(started(workload, end)) }

// Runs until the time is up, or every task has finished.
pub fn run_to_end(take station: Workstation) -> Workstation {
  while station.next_turn() is not none {}
  station
}

pub fn unknown_step_message(step: Str) -> Text {
  "expected run TIME, sleep TIME, call SERVICE TIME, tickets N or tickets N%, but found '{step}'"
}

pub fn actual_time(station: Workstation, client: Int) -> Int {
  station.tasks[client].sum(task => task.actual)
}

type Few = Int where 1 <= it <= 3
type Short = Int where 1 <= it <= 25
type SmallStep = run(Short) | sleep(Short) | call(Few, Short) | hold(Tickets) | keep(Percent)

data SmallJob {
  client: Few,
  copies: Few,
  tickets: Tickets,
  start: Short?,
  rounds: Few?,
  after: [Few?; 2],  // how far back to look, among its client's jobs that have rounds
  steps: [SmallStep; 3],
}

fn SmallJob.job(self, above: [Job]) -> Job {
  var steps = List<Step>()
  for step in @steps {
    steps.push(match step {
      :run(work) => :run(work)
      :sleep(length) => :sleep(length)
      :call(service, work) => :call(service - 1, work)
      :hold(tickets) => :hold(tickets)
      :keep(percent) => :keep(percent)
    })
  }

  if not steps.any(step => step.is_work()) { steps.push(:run(1)) }  // The parser insists on some.
  finite = List.filled_by(above.size, at => at).filter(at => above[at].rounds is not none)
  var after = List<Int>()
  for choice in @after {
    if choice is some(back) and finite.get(finite.size - back) is some(at) { after.push_unique(at) }
  }

  Job {
    name: "t",
    copies: @copies,
    tickets: @tickets,
    start: @start,
    rounds: @rounds,
    after,
    steps,
  }
}

// Three clients and three services, two of them serial, for a test to generate.
pub data SmallWorkload { quantum: Short, backings: [Tickets; 3], jobs: List<SmallJob> }

pub fn SmallWorkload.workload(self) -> Workload {
  services = [false, true, true].map(is_serial => Service { name: "s", is_serial })
  var clients = @backings.map(backing => Client { name: "c", backing })
  for job in @jobs {
    edit jobs = clients[job.client - 1].jobs
    jobs.push(job.job(jobs))
  }

  Workload { quantum: @quantum, services, clients }
}

// The same, but every job has rounds, so that most of the later stages are reached.
pub fn SmallWorkload.staged(self) -> Workload {
  SmallWorkload {
    ..self,
    jobs: @jobs.map(job => SmallJob { ..job, rounds: job.rounds else 1 }),
  }.workload()
}
