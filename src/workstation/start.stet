// Sets up a run, with every task at its first stage.
part of workstation

pub fn Workstation.new(take workload: Workload, end: Span, seed: u64) -> Workstation {
  proved require workload.is_valid()
  claim identical(result.workload, workload) and (result.now, result.end) == (0, end)
  claim result.is_settled() and result.is_in_order()
  claim every holder in result.kernel.base.holders { holder.last_turn == workload.quantum }
  claim every time in result.won { time == 0 }
  claim every account in result.kernel.debts.accounts { account.balance == account.owed }
  claim every id: TaskId {
    if result.kernel.has(id) {
      result.stage(id) == first_stage(result.job_of(id))
        and result.holder(id).last_turn == workload.quantum
    }
  }

  tasks = workload.clients.map(tasks_of)
  funding = List.filled_by(tasks.size, at => funding_of(workload.clients[at], tasks[at]))
  pipelines = workload.clients.map(client => Pipeline.new(client.jobs))
  awake_time = AwakeTime.new(workload.clients)
  servers = List.filled(workload.services.size, Server {})
  var station = Workstation {
    workload,
    kernel: Kernel.new(funding, workload.quantum),
    tasks,
    pipelines,
    servers,
    won: proof_only(List.filled(funding.size, 0)),
    end,
    fair_share: FairShare.new(funding),
    awake_time,
    alarms: Alarms.new(),
    rng: random.new(seed),
  }

  for client in 0..station.tasks.size {
    invariant station.is_launched_up_to(client, 0)

    for slot in 0..station.tasks[client].size {
      invariant station.is_launched_up_to(client, slot)

      station.launch(TaskId { client, slot })
    }
  }

  proof first_stages_are_in_order(station)
  station
}

fn tasks_of(client: Client) -> List<Task> {
  claim are_tasks_of(client, result)
  claim every task in result { task == Task { job: task.job, number: task.number } }

  var tasks = List<Task>()
  for index, job in client.jobs {
    tasks.append(List.filled_by(job.copies, at => Task { job: index, number: at + 1 }))
  }

  tasks
}

fn funding_of(client: Client, tasks: [Task]) -> Funding {
  Funding { backing: client.backing, holdings: tasks.map(task => client.jobs[task.job].tickets) }
}

fn Workstation.launch(edit self, id: TaskId) {
  proved require @is_new(id) and @now == 0
  claim @changes_only(old self, [:task(id)])
  claim @has_settled(id) and @stage(id) == first_stage(@job_of(id))

  // It stays asleep, and has no alarm while its job is pending.
  if not @job(id).after.is_empty() { return }
  if @job(id).start is some(start) { @sleep_until(id, start) } else { @wake(id, 0) }
}
