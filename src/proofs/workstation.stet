// The terms and lemmas that the workstation's helpers are proved with.
part of workstation

// Whether no alarm is overdue.
spec fn Workstation.is_punctual(self) -> Bool {
  every id: TaskId {
    if @alarms.time_of(id) is some(time) { time > @now }
  }
}

spec fn Workstation.has_stages_of(self, before: Workstation) -> Bool {
  identical(@workload, before.workload)
    and identical(@pipelines, before.pipelines)
    and @end == before.end
    and every id: TaskId {
      @kernel.has(id) == before.kernel.has(id)
        and if @kernel.has(id) {
          @stage(id) == before.stage(id) and @task(id).job == before.task(id).job
        }
    }
}

// Whether every task is just where it was in its steps.
spec fn Workstation.has_progress_of(self, before: Workstation) -> Bool {
  identical(@workload, before.workload)
    and identical(@alarms, before.alarms)
    and identical(@pipelines, before.pipelines)
    and @end == before.end
    and every id: TaskId {
      @kernel.has(id) == before.kernel.has(id)
        and if @kernel.has(id) {
          Task { job, next_step, rounds_done, work_left, since, .. } = before.task(id)
          @task(id) == Task { ..@task(id), job, next_step, rounds_done, work_left, since }
            and @holder(id).standing == before.holder(id).standing
            and @holder(id).tickets == before.holder(id).tickets
        }
    }
}

spec fn Workstation.is_calling(self, id: TaskId, service: Int) -> Bool {
  @kernel.has(id) and @holder(id).standing == :lent(service)
}

// Whether the task has no sleep or call in progress.
spec fn Workstation.is_free(self, id: TaskId) -> Bool {
  @kernel.has(id) and @alarms.time_of(id) is none and @holder(id).standing is not :lent(_)
}

// Whether nothing has changed for any task but this one, no time has passed and none was charged.
spec fn Workstation.has_others_as_in(self, before: Workstation, id: TaskId) -> Bool {
  @kernel.has(id)
    and before.kernel.has(id)
    and identical(@workload, before.workload)
    and identical(@pipelines, before.pipelines)
    and @has_charged(before, none)
    and @task(id).job == before.task(id).job
    and (@now, @idle, @end) == (before.now, before.idle, before.end)
    and every other: TaskId {
      @kernel.has(other) == before.kernel.has(other)
        and if @kernel.has(other) and other != id {
          @task(other) == before.task(other)
            and @holder(other) == before.holder(other)
            and @alarms.time_of(other) == before.alarms.time_of(other)
        }
    }
}

spec fn Workstation.is_launched_up_to(self, client: Int, slot: Int) -> Bool {
  @now == 0
    and (every pipeline in @pipelines { pipeline.is_new() })
    and (every time in @won { time == 0 })
    and (every account in @kernel.debts.accounts { account.balance == account.owed })
    and (every holder in @kernel.base.holders { holder.last_turn == @workload.quantum })
    and every id: TaskId {
      if @kernel.has(id) {
        @holder(id).last_turn == @workload.quantum
          and if id.client < client or (id.client == client and id.slot < slot) {
            @has_settled(id) and @stage(id) == first_stage(@job_of(id))
          } else {
            @is_new(id)
          }
      }
    }
}

spec fn Workstation.is_new(self, id: TaskId) -> Bool {
  @is_free(id)
    and @holder(id).standing is :asleep
    and (@task(id).rounds_done, @task(id).next_step) == (0, 0)
    and @holder(id).tickets == @job_of(id).tickets
}

// Waiting changes no balance, so a write-off starts from those that the last turn left.
proof fn write_off_follows_the_last_turn(
  station: Workstation,
  waited: Workstation,
  before: Workstation,
) {
  require waited.has_charged(before, none)
  require station.kernel.debts.is_written_off_from(waited.kernel.debts)
  claim station.kernel.debts.is_written_off_from(before.kernel.debts)

  prove every client, account in waited.kernel.debts.accounts {
    account.balance == before.kernel.debts.accounts[client].balance
  }
}

// Once the sleepers have woken, the kernel has just what the tasks' stages say that a draw should.
proof fn draw_follows_the_stages(station: Workstation, before: Workstation) {
  require station.is_settled(), station.is_punctual(), station.has_stages_of(before)
  require station.has_counted(before, none)

  spec debts = station.kernel.debts
  claim before.is_entered_in(station.kernel, station.now)
  claim before.has_its_chances_in(station.kernel, station.now)
  claim every client, account in debts.accounts {
    debts.must_hand_over(client) == before.must_repay(debts, client, station.now)
      and (account.presence is :finished) == before.has_finished(client, station.now)
      and if debts.is_first_in_line(client) { before.is_repaid_first(debts, client, station.now) }
  } by {
    debts_follow_the_stages(station, before, client)
  }

  prove every id: TaskId {
    if before.kernel.has(id) and before.stage(id).is_awake_at(station.now) {
      station.kernel.has_a_chance(id) or before.must_repay(debts, id.client, station.now)
    }
  } by {
    awake_task_has_a_chance(station, id)
    debts_follow_the_stages(station, before, id.client)
  }
}

// Once the sleepers have woken, the debts know just which clients have a task awake. So they choose
// whom to repay as the tasks' stages say.
proof fn debts_follow_the_stages(station: Workstation, before: Workstation, client: Int) {
  require station.is_settled(), station.is_punctual(), station.has_stages_of(before)
  require station.has_counted(before, none), 0 <= client < station.tasks.size

  spec debts = station.kernel.debts
  claim debts.must_hand_over(client) == before.must_repay(debts, client, station.now)
  claim if debts.is_first_in_line(client) { before.is_repaid_first(debts, client, station.now) }
  claim (debts.accounts[client].presence is :finished) == before.has_finished(client, station.now)

  prove every slot, holder in station.kernel.currencies[client].holders {
    id = TaskId { client, slot }
    before.kernel.has(id) and before.stage(id).standing_at(station.now) == holder.standing
  }

  prove every id: TaskId {
    if before.kernel.has(id) {
      before.stage(id).is_awake_at(station.now) == station.holder(id).is_active()
    }
  }

  prove every id: TaskId {
    if before.kernel.has(id) and before.stage(id).is_awake_at(station.now) {
      debts.accounts[id.client].presence is :awake
    }
  }

  if debts.accounts.find_where(account => account.presence is :awake and account.balance > 0)
      is some(creditor) {
    holders = station.kernel.currencies[creditor].holders
    if holders.find_where(holder => holder.is_active()) is some(slot) {
      id = TaskId { client: creditor, slot }
      prove before.kernel.has(id) and before.stage(id).is_awake_at(station.now)
    }
  }
}

proof fn holdings_are_bounded(jobs: [Job], count: Int, holders: [Holder]) {
  require 0 <= count <= jobs.size, holders.size == job_positions(jobs[..count]).size
  require every slot, holder in holders {
    holder.tickets <= jobs[job_positions(jobs[..count])[slot]].most_held()
  }

  claim holders.sum(holder => holder.tickets)
    <= jobs[..count].sum(job => job.copies * job.most_held())

  if count > 0 {
    first = holders.size - jobs[count - 1].copies
    holdings_are_bounded(jobs, count - 1, holders[..first])
    prove every holder in holders[first..] { holder.tickets <= jobs[count - 1].most_held() }
  }
}
