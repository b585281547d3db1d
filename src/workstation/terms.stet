// The terms that describe where the tasks stand at one moment.
part of workstation

// One task

spec fn Workstation.task(self, id: TaskId) -> Task { @tasks[id.client][id.slot] }

spec fn Workstation.holder(self, id: TaskId) -> Holder {
  @kernel.currencies[id.client].holders[id.slot]
}

spec fn Workstation.job_of(self, id: TaskId) -> Job {
  @workload.clients[id.client].jobs[@task(id).job]
}

spec fn Workstation.begin_of(self, id: TaskId) -> Int {
  @pipelines[id.client].begin_of(@task(id).job)
}

spec fn Workstation.is_copy_of(self, id: TaskId, client: Int, job: Int) -> Bool {
  @kernel.has(id) and id.client == client and @task(id).job == job
}

// The work that a task is doing, or that it will do when its sleeps are over. Waking the task
// doesn't change this. One that's asleep with no alarm is pending.
pub spec fn Workstation.stage(self, id: TaskId) -> Stage {
  task = @task(id)
  Holder { tickets, standing, .. } = @holder(id)
  if standing is :asleep {
    if @alarms.time_of(id) is not none { return @stage_after(id, task.since) }
    return Stage {
      time: 0,
      rounds_done: task.rounds_done,
      next_step: task.next_step,
      tickets,
      standing,
    }
  }

  Stage {
    time: task.since,
    rounds_done: task.rounds_done,
    next_step: task.next_step,
    tickets,
    standing,
    work_left: if standing is :finished { 0 } else { task.work_left },
  }
}

// What a task's stage will be, if its current step ends at this time.
spec fn Workstation.stage_after(self, id: TaskId, time: Int) -> Stage {
  next_stage(@job_of(id), time, @task(id).rounds_done, @task(id).next_step, @holder(id).tickets)
}

spec fn Workstation.is_calling(self, id: TaskId, service: Int) -> Bool {
  @kernel.has(id) and @holder(id).standing == :lent(service)
}

// Whether the task has no sleep or call in progress.
spec fn Workstation.is_free(self, id: TaskId) -> Bool {
  @kernel.has(id) and @alarms.time_of(id) is none and @holder(id).standing is not :lent(_)
}

// Whether the last step that the task took is one that uses the processor.
spec fn Workstation.is_at_work(self, id: TaskId) -> Bool {
  @task(id).next_step >= 1 and @job_of(id).steps[@task(id).next_step - 1].is_work()
}

// Between turns

// Whether every task is pending, in the middle of a step or finished. That's so between turns, but
// not while a turn or an alarm is moving one on.
pub spec fn Workstation.is_settled(self) -> Bool {
  every id: TaskId {
    if @kernel.has(id) { @has_settled(id) }
  }
}

spec fn Workstation.has_settled(self, id: TaskId) -> Bool {
  task = @task(id)
  match @holder(id).standing {
    :ready | :lent(_) => task.since <= @now and task.work_left > 0 and @is_at_work(id)
    :asleep => (@alarms.time_of(id) else task.since) == task.since
    :finished => task.since <= @now
  }
}

// Whether no alarm is overdue.
spec fn Workstation.is_punctual(self) -> Bool {
  every id: TaskId {
    if @alarms.time_of(id) is some(time) { time > @now }
  }
}

// The order of the jobs

// Whether the pipelines know of just the finishes that the tasks' stages have, and just the tasks
// of their pending jobs are pending. `jobs_begin_in_order` says what follows from that.
pub spec fn Workstation.is_in_order(self) -> Bool {
  opaque
  every id: TaskId {
    if @kernel.has(id) { @keeps_order(id, @stage(id)) }
  }
}

spec fn Workstation.keeps_order(self, id: TaskId, stage: Stage) -> Bool {
  pipeline = @pipelines[id.client]
  job = @task(id).job
  pipeline.copy_finish(job, id.slot) == stage.finish()
    and if pipeline.is_pending(job) {
      stage == pending_stage(@job_of(id))
    } else {
      not stage.is_pending() and stage.time >= pipeline.begin_of(job)
    }
}

// Whether all would be in order, but that this task has just done its last work.
spec fn Workstation.has_unrecorded_finish(self, id: TaskId, time: Int) -> Bool {
  opaque
  @kernel.has(id) and @stage(id).finish() == time and every other: TaskId {
    if @kernel.has(other) {
      @keeps_order(
        other,
        if other == id { Stage { ..@stage(id), standing: :ready } } else { @stage(other) },
      )
    }
  }
}

spec fn Workstation.has_pending_job(self, client: Int, job: Int) -> Bool {
  0 <= client < @pipelines.size and 0 <= job < @pipelines[client].jobs.size and every id: TaskId {
    if @is_copy_of(id, client, job) { @stage(id) == pending_stage(@job_of(id)) }
  }
}

// Whether the tasks of these jobs are at their first stage, and no other task's has changed.
spec fn Workstation.has_begun_jobs(self, before: Workstation, client: Int, jobs: [Int]) -> Bool {
  @is_same_run(before) and every id: TaskId {
    if @kernel.has(id) {
      @stage(id)
        == if id.client == client and jobs.has(@task(id).job) {
          begun_stage(@job_of(id), @begin_of(id))
        } else {
          before.stage(id)
        }
    }
  }
}

// Whether every task has finished or is pending.
spec fn Workstation.is_spent(self) -> Bool {
  every id: TaskId {
    if @kernel.has(id) { @stage(id).is_pending() or @stage(id).finish() is not none }
  }
}

// The start of a run

spec fn are_tasks_of(client: Client, tasks: [Task]) -> Bool {
  tasks.size == jobs_by_slot(client.jobs).size and every slot, task in tasks {
    task.job == jobs_by_slot(client.jobs)[slot] and 0 <= task.job < client.jobs.size
  }
}

spec fn Workstation.is_launched_up_to(self, client: Int, slot: Int) -> Bool {
  @now == 0
    and (every pipeline in @pipelines { pipeline.is_new() })
    and (every time in @won { time == 0 })
    and (every account in @kernel.debts.accounts { account.balance == account.owed })
    and (every holder in @kernel.base.holders { holder.last_turn == @workload.quantum })
    and every id: TaskId {
      if @kernel.has(id) {
        @holder(id).last_turn == @workload.quantum
          and if id.client < client or (id.client == client and id.slot < slot) {
            @has_settled(id) and @stage(id) == first_stage(@job_of(id))
          } else {
            @is_new(id)
          }
      }
    }
}

spec fn Workstation.is_new(self, id: TaskId) -> Bool {
  @is_free(id)
    and @holder(id).standing is :asleep
    and (@task(id).rounds_done, @task(id).next_step) == (0, 0)
    and @holder(id).tickets == @job_of(id).tickets
}
