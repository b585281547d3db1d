// Moves a task on when its sleep or its work has ended, and begins the jobs that waited for it.
part of workstation

// Moves a task on from its start, or from a sleep that ended at this time.
fn Workstation.wake(edit self, id: TaskId, time: Int) {
  proved require @is_free(id) and time <= @now
  claim @changes_only(old self, [:task(id)])
  claim @has_settled(id) and @stage(id) == (old self).stage_after(id, time)

  @begin_next_step(id, time)
  if @kernel.holder(id).is_active() {
    @awake_time.wake_copy(id.client, @tasks[id.client][id.slot].job, time)
  }
}

// Moves a task on from the work that has just ended. If that was its last, it records the finish.
fn Workstation.end_work(edit self, id: TaskId) {
  proved require @is_free(id) and @holder(id).standing is :ready and @task(id).since <= @now
  proved require @is_at_work(id)
  proved require @is_in_order() and every other: TaskId {
    if @kernel.has(other) and other != id { @has_settled(other) }
  }

  claim @is_settled() and @is_in_order()
  claim @changes_only(old self, [:task(id), :pipelines, :alarms])
  claim @stage(id) == (old self).stage_after(id, @now)
  claim @holder(id).standing == @stage(id).standing_at(@now)
  claim every other: TaskId {
    if @kernel.has(other) and other != id { @is_same_or_begun(old self, other) }
  }

  Task { job, rounds_done, next_step, .. } = @tasks[id.client][id.slot]
  @begin_next_step(id, @now)
  is_awake = @kernel.holder(id).is_active()
  if not is_awake { @awake_time.stop_copy(id.client, job, @now) }
  proof step_keeps_order(old self, self, id)
  if is_awake { return }
  ending = @pipelines[id.client].ending(job)
  if @job(id).finish_from(ending, rounds_done, next_step, @now) is some(time) {
    @record_finish(id, time)
  }
}

// Tells the pipeline when a copy finishes, and begins the jobs that this releases.
fn Workstation.record_finish(edit self, id: TaskId, time: Int) {
  proved require @is_settled() and @has_unrecorded_finish(id, time) and time >= @now
  claim @is_settled() and @is_in_order() and @changes_only(old self, [:pipelines, :alarms])
  claim every other: TaskId {
    if @kernel.has(other) { @is_same_or_begun(old self, other) }
  }

  job = @tasks[id.client][id.slot].job
  proof finish_can_be_recorded(self, id, time)
  released =
    @pipelines[id.client].finish_copy(@workload.clients[id.client].jobs, job, id.slot, time)
  for at, later in released {
    invariant @changes_only(old self, [:pipelines, :alarms])
    invariant @has_begun_jobs(old self, id.client, released[..at])

    // It was pending, and no earlier pass has begun it.
    proof pending_tasks_wait(old self, id, time, later)
    prove not released[..at].has(later)
    @begin_job(id.client, later)
  }

  proof finish_restores_order(old self, self, id, time, released)
}

// Sets an alarm for each copy of a job that's no longer pending, for the time when it begins.
fn Workstation.begin_job(edit self, client: Int, job: Int) {
  proved require @is_settled() and @has_pending_job(client, job)
  claim @is_settled() and @changes_only(old self, [:alarms])
  claim @has_begun_jobs(old self, client, [job])

  begin = @pipelines[client].begin(@workload.clients[client].jobs, job)
    else panic("a job that's released isn't pending")
  first = @pipelines[client].first_slot(job)
  end = first + @workload.clients[client].jobs[job].copies
  proof job_has_its_slots(self, client, job)
  for slot in first..end {
    invariant @is_settled() and @changes_only(old self, [:alarms])
    invariant every id: TaskId {
      if @kernel.has(id) {
        @stage(id)
          == if id.client == client and first <= id.slot < slot {
            begun_stage(@job_of(id), begin)
          } else {
            (old self).stage(id)
          }
      }
    }

    @sleep_until(TaskId { client, slot }, begin)
  }
}

// The last step ended at `time`, which is before now if it was a sleep that ended during a turn.
fn Workstation.begin_next_step(edit self, id: TaskId, time: Int) {
  proved require @is_free(id) and time <= @now
  claim @changes_only(old self, [:task(id)])
  claim @has_settled(id) and @stage(id) == (old self).stage_after(id, time)
  claim if @holder(id).standing is :asleep {
    @task(id).since > time
  } else {
    @task(id).since == time
  }

  @tasks[id.client][id.slot].since = proof_only(time)
  while @take_step(id) is some(step) {
    invariant @changes_only(old self, [:task(id)])
    invariant @is_free(id) and @task(id).since == time
    invariant @stage_after(id, time) == (old self).stage_after(id, time)

    match step {
      :run(work) => return @begin_work(id, work)
      :call(service, work) => {
        @begin_work(id, work)
        return @kernel.lend(id, service)
      }
      :sleep(length) => return @sleep_until(id, time + length)
      // These take no time. The step that follows them brings the fair share up to date.
      :hold(tickets) => @kernel.set_tickets(id, tickets)
      :keep(percent) => @step_down(id, percent)
    }
  }

  @set_standing(id, :finished)
}

// Returns none after the task's last round.
fn Workstation.take_step(edit self, id: TaskId) -> Step? {
  proved require @kernel.has(id)
  claim @changes_only(old self, [:task(id)])
  claim identical(@kernel, old @kernel) and identical(@alarms, old @alarms)
  claim @task(id).since == (old self).task(id).since
  claim if result is some(step) {
    @task(id).next_step >= 1 and step == @job_of(id).steps[@task(id).next_step - 1]
  }

  claim every time: Int {
    Task { rounds_done, next_step, .. } = @task(id)
    tickets = @holder(id).tickets
    if result is not none {
      (old self).stage_after(id, time)
        == next_stage(@job_of(id), time, rounds_done, next_step - 1, tickets)
    } else {
      (old self).stage_after(id, time) == Stage { time, rounds_done, next_step, tickets }
    }
  }

  edit task = @tasks[id.client][id.slot]
  job = @workload.clients[id.client].jobs[task.job]
  if task.next_step == job.steps.size {
    task.next_step = 0
    task.rounds_done += 1
    if task.rounds_done == job.rounds { return none }
  }

  task.next_step += 1
  job.steps[task.next_step - 1]
}

fn Workstation.step_down(edit self, id: TaskId, percent: Percent) {
  proved require @is_free(id) and @job_of(id).steps.has(:keep(percent))

  // It changes only this copy's tickets, and neither raises them nor takes the last.
  claim identical(self, Workstation { ..old self, kernel: @kernel })
  claim @changes_only(old self, [:task(id)]) and identical(@kernel.base, old @kernel.base)
  claim 1 <= @holder(id).tickets <= (old self).holder(id).tickets

  spec was = (old self).holder(id)
  claim @holder(id) == Holder { ..was, tickets: stepped_down(was.tickets, percent) }

  @kernel.set_tickets(id, tickets_kept(@kernel.holder(id).tickets, percent))
}

fn Workstation.begin_work(edit self, id: TaskId, work: Span) {
  proved require @is_free(id)
  claim @changes_only(old self, [:task(id)])
  claim @task(id) == Task { ..(old self).task(id), work_left: work }
  claim @holder(id) == Holder { ..(old self).holder(id), standing: :ready }

  @tasks[id.client][id.slot].work_left = work
  @set_standing(id, :ready)
}

fn Workstation.set_standing(edit self, id: TaskId, standing: Standing) {
  proved require @is_free(id)
  claim @changes_only(old self, [:task(id)])
  claim identical(@tasks, old @tasks) and identical(@alarms, old @alarms)
  claim @holder(id) == Holder { ..(old self).holder(id), standing }

  @kernel.set_standing(id, standing)
  holder = @kernel.holder(id)
  @fair_share.set_active_tickets(id, if holder.is_active() { holder.tickets } else { 0 }, @busy())
}

fn Workstation.sleep_until(edit self, id: TaskId, time: Int) {
  proved require @is_free(id)
  claim @changes_only(old self, [:task(id)])
  claim @task(id) == Task { ..(old self).task(id), since: proof_only(time) }
  claim @holder(id) == Holder { ..(old self).holder(id), standing: :asleep }
  claim @alarms.time_of(id) == time

  @set_standing(id, :asleep)
  @alarms.set(id, time)
  @tasks[id.client][id.slot].since = proof_only(time)
}
