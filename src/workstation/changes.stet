// The terms that say what a method has left alone.
part of workstation

// The same, and nothing has been written off.
spec fn Workstation.has_charged(self, before: Workstation, turn: Turn?) -> Bool {
  @has_counted(before, turn) and @kernel.debts.has_write_offs_of(before.kernel.debts)
}

spec fn Workstation.has_stages_of(self, before: Workstation) -> Bool {
  identical(@workload, before.workload)
    and identical(@pipelines, before.pipelines)
    and @end == before.end
    and every id: TaskId {
      @kernel.has(id) == before.kernel.has(id)
        and if @kernel.has(id) {
          @stage(id) == before.stage(id) and @task(id).job == before.task(id).job
        }
    }
}

// Whether every task is just where it was in its steps.
spec fn Workstation.has_progress_of(self, before: Workstation) -> Bool {
  identical(@workload, before.workload)
    and identical(@alarms, before.alarms)
    and identical(@pipelines, before.pipelines)
    and @end == before.end
    and every id: TaskId {
      @kernel.has(id) == before.kernel.has(id)
        and if @kernel.has(id) {
          Task { job, next_step, rounds_done, work_left, since, .. } = before.task(id)
          @task(id) == Task { ..@task(id), job, next_step, rounds_done, work_left, since }
            and @holder(id).standing == before.holder(id).standing
            and @holder(id).tickets == before.holder(id).tickets
        }
    }
}

// Whether nothing has changed for any task but this one, no time has passed and none was charged.
spec fn Workstation.has_others_as_in(self, before: Workstation, id: TaskId) -> Bool {
  @kernel.has(id)
    and before.kernel.has(id)
    and identical(@workload, before.workload)
    and identical(@pipelines, before.pipelines)
    and @has_charged(before, none)
    and @task(id).job == before.task(id).job
    and (@now, @idle, @end) == (before.now, before.idle, before.end)
    and every other: TaskId {
      @kernel.has(other) == before.kernel.has(other)
        and if @kernel.has(other) and other != id {
          @task(other) == before.task(other)
            and @holder(other) == before.holder(other)
            and @alarms.time_of(other) == before.alarms.time_of(other)
        }
    }
}

// Whether no time has passed, none was charged and the services are as they were.
spec fn Workstation.is_same_moment(self, before: Workstation) -> Bool {
  @has_jobs_of(before)
    and identical(@servers, before.servers)
    and (@now, @idle, @end) == (before.now, before.idle, before.end)
    and @has_charged(before, none)
}

spec fn Workstation.has_jobs_of(self, before: Workstation) -> Bool {
  identical(@workload, before.workload) and every id: TaskId {
    @kernel.has(id) == before.kernel.has(id)
      and if @kernel.has(id) { @task(id).job == before.task(id).job }
  }
}

spec fn Workstation.has_holders_of(self, before: Workstation) -> Bool {
  @is_same_moment(before) and every id: TaskId {
    if @kernel.has(id) { @holder(id) == before.holder(id) }
  }
}

// Whether the tasks of these jobs have been released, and nothing else has happened to any task.
spec fn Workstation.has_released(self, before: Workstation, client: Int, jobs: [Int]) -> Bool {
  @has_holders_of(before) and every id: TaskId {
    if @kernel.has(id) {
      @stage(id)
        == if id.client == client and jobs.has(@task(id).job) {
          begun_stage(@job_of(id), @begin_of(id))
        } else {
          before.stage(id)
        }
    }
  }
}
