// Puts a simulation into words and tables.
import unicode
import ./currency { Standing }
import ./kernel { TaskId, parts_per_ticket }
import ./workstation { Turn, Workstation }

// The work that's been done for a client, and the time that it has won beyond that.
data Usage { turns: Int, actual: Int, on_loan: Int, owed: Int }

fn usage_by_client(station: Workstation) -> List<Usage> {
  claim result.size == station.workload.clients.size
  claim every index, usage in result {
    usage.actual == station.tasks[index].sum(task => task.actual)
      and 0 <= usage.on_loan <= usage.actual
      and usage.actual + usage.owed == station.won[index]
  }

  // The clients' rows account for all the time that wasn't idle, and for all the services' time.
  claim result.sum(usage => usage.actual) + station.idle == station.now
  claim result.sum(usage => usage.on_loan) == station.servers.sum(server => server.time)
  claim result.sum(usage => usage.owed) == 0

  List.filled_by(station.tasks.size, client => Usage {
    turns: station.tasks[client].sum(task => task.turns),
    actual: station.tasks[client].sum(task => task.actual),
    on_loan: station.tasks[client].sum(task => task.on_loan),
    owed: station.kernel.debts.owed(client),
  })
}

// How far a job has got, and where its time went. It has no time that the run hasn't reached.
data JobUsage {
  done: Int = 0,
  began: Int? = none,
  finished: Int? = none,
  actual: Int = 0,
  waited: Int = 0,
  slept: Int = 0,
}

fn usage_by_job(station: Workstation, client: Int) -> List<JobUsage> {
  proved require 0 <= client < station.tasks.size
  claim result.size == station.workload.clients[client].jobs.size

  // Each job has its own copies' work, and together they have all of the client's.
  claim every job, usage in result {
    usage.actual == station.tasks[client].sum(task => if task.job == job { task.actual } else { 0 })
  }

  claim result.sum(usage => usage.actual) == station.tasks[client].sum(task => task.actual)

  claim every usage in result {
    if usage.began is some(began) {
      usage.actual + usage.waited + usage.slept == (usage.finished else station.now) - began
    }
  }

  // These are the times that `jobs_begin_in_order` and `job_finishes_with_its_tasks` are about.
  spec pipeline = station.pipelines[client]
  claim every job, usage in result {
    begin = pipeline.begin_of(job)
    finish = pipeline.job_finish(job)
    usage.began
        == (if not pipeline.is_pending(job) and begin <= station.now { begin } else { none })
      and usage.finished == if finish is some(time) and time <= station.now { time } else { none }
  }

  own_jobs = station.workload.clients[client].jobs
  var usages = List.filled(own_jobs.size, JobUsage {})
  for slot, task in station.tasks[client] {
    edit usage = usages[task.job]
    usage.actual += task.actual
    if station.kernel.holder(TaskId { client, slot }).standing is :finished { usage.done += 1 }
  }

  for job, edit usage in usages {
    usage.began = reached(station.pipelines[client].begin(own_jobs, job), station.now)
    usage.finished = reached(station.pipelines[client].finish(job), station.now)
    began = usage.began else continue

    // The processor is never idle while a task is awake, so it did this job's work or another's.
    awake = station.time_awake(client, job)
    usage.waited = awake - usage.actual
    usage.slept = (usage.finished else station.now) - began - awake
  }

  usages
}

fn reached(time: Int?, now: Int) -> Int? {
  if time is some(at) and at <= now { at } else { none }
}

pub fn summary(station: Workstation) -> Text {
  turns = station.tasks.sum(tasks => tasks.sum(task => task.turns))
  "Simulated {seconds(station.now)} in {turns.with_noun("turn", "turns")}, "
    + "and was idle for {seconds(station.idle)}.\n"
}

pub fn clients(station: Workstation) -> Text {
  var rows: List<List<Text>> = [
    [
      "client", "backing", "tasks", "turns", "expected", "actual", "off by", "share", "on loan",
      "owed",
    ],
  ]
  for index, usage in usage_by_client(station) {
    client = station.workload.clients[index]
    expected = station.expected_by_client(index)
    rows.push([
      client.name,
      client.backing.with_commas(),
      station.tasks[index].size.with_commas(),
      usage.turns.with_commas(),
      seconds(expected),
      seconds(usage.actual),
      difference(usage.actual, expected),
      percent(usage.actual, station.busy()),
      seconds(usage.on_loan),
      seconds(usage.owed),
    ])
  }

  format_table(rows, 1)
}

pub fn services(station: Workstation) -> Text {
  var rows: List<List<Text>> = [["service", "calls", "time", "share"]]
  for index, server in station.servers {
    rows.push([
      station.workload.services[index].name,
      server.calls_done.with_commas(),
      seconds(server.time),
      percent(server.time, station.busy()),
    ])
  }

  format_table(rows, 1)
}

pub fn jobs(station: Workstation) -> Text {
  var rows: List<List<Text>> = [
    ["job", "copies", "done", "began", "finished", "actual", "waited", "slept", "due", "spare"],
  ]
  for index, client in station.workload.clients {
    for position, usage in usage_by_job(station, index) {
      job = client.jobs[position]
      rows.push([
        "{client.name}/{job.name}",
        job.copies.with_commas(),
        usage.done.with_commas(),
        seconds_or_dash(usage.began),
        seconds_or_dash(usage.finished),
        seconds(usage.actual),
        seconds(usage.waited),
        seconds(usage.slept),
        seconds_or_dash(job.due),
        spare(job.due, usage.finished, station.now),
      ])
    }
  }

  format_table(rows, 1)
}

fn spare(due: Int?, finished: Int?, now: Int) -> Text {
  deadline = due else return "-"
  if finished is some(time) {
    seconds(deadline - time)
  } else if now >= deadline {
    "missed"
  } else {
    "-"
  }
}

// The state, the tickets and their worth are as they were when the simulation ended.
pub fn every_task(station: Workstation) -> Text {
  var rows: List<List<Text>> = [
    ["task", "state", "tickets", "worth", "turns", "expected", "actual", "off by"],
  ]
  for client, tasks in station.tasks {
    for slot, task in tasks {
      id = TaskId { client, slot }
      holder = station.kernel.holder(id)
      expected = station.expected_by_task(id)
      rows.push([
        task_name(station, id),
        state(station, holder.standing),
        holder.tickets.with_commas(),
        base_tickets(station.kernel.worth(id)),
        task.turns.with_commas(),
        seconds(expected),
        seconds(task.actual),
        difference(task.actual, expected),
      ])
    }
  }

  format_table(rows, 2)
}

pub fn trace_line(station: Workstation, turn: Turn) -> Text {
  var line = "{seconds(turn.start)} ticket {base_tickets(turn.ticket.part)} "
    + "wins {turn.length}ms for {task_name(station, turn.winner)}"
  if turn.service is some(service) { line.add(", {state(station, :lent(service))}") }
  if turn.worked_for != turn.winner {
    line.add(", which is busy with {task_name(station, turn.worked_for)}")
  }

  if turn.ticket.repayment is some(repayment) {
    line.add(", repaid by {station.workload.clients[repayment.giver].name}")
  }

  line + "\n"
}

fn task_name(station: Workstation, id: TaskId) -> Text {
  job = station.job(id)
  name = "{station.workload.clients[id.client].name}/{job.name}"
  if job.copies == 1 { name } else { "{name}#{station.tasks[id.client][id.slot].number}" }
}

fn state(station: Workstation, standing: Standing) -> Text {
  match standing {
    :ready => "ready"
    :lent(service) => "lent to {station.workload.services[service].name}"
    :asleep => "asleep"
    :finished => "finished"
  }
}

// The first columns hold words, and the rest hold numbers.
fn format_table(rows: [List<Text>], word_columns: Int) -> Text {
  alignments =
    List.filled_by(rows[0].size, at => if at < word_columns { unicode.Align.left } else { :right })
  unicode.format_table(rows, alignments)
}

fn seconds(ms: Int) -> Text {
  sign = if ms < 0 { "-" } else { "" }
  "{sign}{(ms.abs() / 1000).with_commas()}.{(ms.abs() % 1000).zero_pad(3)}s"
}

expect [45, 0, -45, -1_234_567].map(seconds) == ["0.045s", "0.000s", "-0.045s", "-1,234.567s"]

fn seconds_or_dash(time: Int?) -> Text {
  if time is some(ms) { seconds(ms) } else { "-" }
}

// Every digit is shown, so that a client's tasks can be seen to add up to its backing.
fn base_tickets(parts: Int) -> Text {
  "{(parts / parts_per_ticket).with_commas()}.{(parts % parts_per_ticket).zero_pad(12)}"
}

fn percent(part: Int, whole: Int) -> Text {
  if whole == 0 { "-" } else { "{(100.0 * F64(part) / F64(whole)).to_fixed(1)}%" }
}

fn difference(actual: Int, expected: Int) -> Text {
  if expected == 0 { return "-" }
  sign = if actual > expected { "+" } else if actual < expected { "-" } else { "" }
  "{sign}{percent((actual - expected).abs(), expected)}"
}

expect difference(1025, 1000) == "+2.5%"
  and difference(0, 8) == "-100.0%"
  and difference(5, 0) == "-"
