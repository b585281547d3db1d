// The one way in which a claim says that nothing else changed: `changes_only`, with a list of what
// may have.
part of workstation

spec type Change =
  | clock         // `now` and `idle`
  | tallies       // the work, wins, compensation and owed time that `has_counted` describes
  | write_offs    // how much of any client's credit or debt has been canceled
  | servers       // what any service has done, and whom it's busy with
  | pipelines     // the finishes that have been recorded
  | task(TaskId)  // one task's progress and its alarm
  | alarms        // when any task is to wake
  | waking        // any task's progress and its alarm, so long as its stage stays the same

spec fn Workstation.changes_only(self, before: Workstation, changes: [Change]) -> Bool {
  @is_same_run(before)
    and (changes.has(:clock) or (@now, @idle) == (before.now, before.idle))
    and (changes.has(:write_offs) or @kernel.debts.has_write_offs_of(before.kernel.debts))
    and (changes.has(:servers) or identical(@servers, before.servers))
    and (changes.has(:pipelines) or identical(@pipelines, before.pipelines))
    and (changes.has(:tallies)
      or every client in 0..@tasks.size { @client_tally(client) == before.client_tally(client) })
    and every id: TaskId {
      if @kernel.has(id) {
        (changes.has(:tallies) or @task_tally(id) == before.task_tally(id))
          and (changes.has(:task(id))
            or if changes.has(:waking) {
              @stage(id) == before.stage(id)
            } else {
              @progress(id) == before.progress(id)
                and (changes.has(:alarms) or @wake_time(id) == before.wake_time(id))
            })
      }
    }
}

// Whether these have the same workload, length and tasks, which nothing changes.
spec fn Workstation.is_same_run(self, before: Workstation) -> Bool {
  identical(@workload, before.workload)
    and @end == before.end
    and @tasks.size == before.tasks.size
    and every id: TaskId {
      @kernel.has(id) == before.kernel.has(id)
        and if @kernel.has(id) {
          @task(id).job == before.task(id).job and @task(id).number == before.task(id).number
        }
    }
}

// Where a task is in its steps, and what they've left it with.
spec data Progress {
  rounds_done: Int,
  next_step: Int,
  work_left: Int,
  tickets: Int,
  standing: Standing,
}

spec fn Workstation.progress(self, id: TaskId) -> Progress {
  Task { rounds_done, next_step, work_left, .. } = @task(id)
  Holder { tickets, standing, .. } = @holder(id)
  Progress { rounds_done, next_step, work_left, tickets, standing }
}

// A task's alarm, and when its last sleep or step ends.
spec fn Workstation.wake_time(self, id: TaskId) -> (Int?, Int) {
  (@alarms.time_of(id), @task(id).since)
}
