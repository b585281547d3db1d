// The lemmas that the other parts are proved with. None of them is a promise.
part of workstation

// The draw

// Waiting changes no balance, so a write-off starts from those that the last turn left.
proof fn write_off_follows_the_last_turn(
  station: Workstation,
  waited: Workstation,
  before: Workstation,
) {
  require waited.changes_only(before, [:clock, :waking])
  require station.kernel.debts.is_written_off_from(waited.kernel.debts)
  claim station.kernel.debts.is_written_off_from(before.kernel.debts)

  prove every client, account in waited.kernel.debts.accounts {
    account.balance == before.kernel.debts.accounts[client].balance
  }
}

// Once the sleepers have woken, the kernel has just what the tasks' stages say that a draw should.
proof fn draw_follows_the_stages(station: Workstation, before: Workstation) {
  require station.is_settled(), station.is_punctual()
  require station.changes_only(before, [:clock, :waking, :write_offs])

  spec debts = station.kernel.debts
  claim before.is_entered_in(station.kernel, station.now)
  claim before.has_its_chances_in(station.kernel, station.now)
  claim every client, account in debts.accounts {
    debts.must_hand_over(client) == before.must_repay(debts, client, station.now)
      and (account.presence is :finished) == before.has_finished(client, station.now)
      and if debts.is_first_in_line(client) { before.is_repaid_first(debts, client, station.now) }
  } by {
    debts_follow_the_stages(station, before, client)
  }

  prove every id: TaskId {
    if before.kernel.has(id) and before.stage(id).is_awake_at(station.now) {
      station.kernel.has_a_chance(id) or before.must_repay(debts, id.client, station.now)
    }
  } by {
    awake_task_has_a_chance(station, id)
    debts_follow_the_stages(station, before, id.client)
  }
}

// Once the sleepers have woken, the debts know just which clients have a task awake. So they choose
// whom to repay as the tasks' stages say.
proof fn debts_follow_the_stages(station: Workstation, before: Workstation, client: Int) {
  require station.is_settled(), station.is_punctual()
  require station.changes_only(before, [:clock, :waking, :write_offs]),
    0 <= client < station.tasks.size

  spec debts = station.kernel.debts
  claim debts.must_hand_over(client) == before.must_repay(debts, client, station.now)
  claim if debts.is_first_in_line(client) { before.is_repaid_first(debts, client, station.now) }
  claim (debts.accounts[client].presence is :finished) == before.has_finished(client, station.now)

  prove every slot, holder in station.kernel.currencies[client].holders {
    id = TaskId { client, slot }
    before.kernel.has(id) and before.stage(id).standing_at(station.now) == holder.standing
  }

  prove every id: TaskId {
    if before.kernel.has(id) {
      before.stage(id).is_awake_at(station.now) == station.holder(id).is_active()
    }
  }

  prove every id: TaskId {
    if before.kernel.has(id) and before.stage(id).is_awake_at(station.now) {
      debts.accounts[id.client].presence is :awake
    }
  }

  if debts.accounts.find_where(account => account.presence is :awake and account.balance > 0)
      is some(creditor) {
    holders = station.kernel.currencies[creditor].holders
    if holders.find_where(holder => holder.is_active()) is some(slot) {
      id = TaskId { client: creditor, slot }
      prove before.kernel.has(id) and before.stage(id).is_awake_at(station.now)
    }
  }
}

proof fn holdings_are_bounded(jobs: [Job], count: Int, holders: [Holder]) {
  require 0 <= count <= jobs.size, holders.size == jobs_by_slot(jobs[..count]).size
  require every slot, holder in holders {
    holder.tickets <= jobs[jobs_by_slot(jobs[..count])[slot]].most_held()
  }

  claim holders.sum(holder => holder.tickets)
    <= jobs[..count].sum(job => job.copies * job.most_held())

  if count > 0 {
    first = holders.size - jobs[count - 1].copies
    holdings_are_bounded(jobs, count - 1, holders[..first])
    prove every holder in holders[first..] { holder.tickets <= jobs[count - 1].most_held() }
  }
}

// The order of the jobs

proof fn first_stages_are_in_order(station: Workstation) {
  require every pipeline in station.pipelines { pipeline.is_new() }
  require every id: TaskId {
    if station.kernel.has(id) { station.stage(id) == first_stage(station.job_of(id)) }
  }

  claim station.is_in_order()

  prove every id: TaskId {
    if station.kernel.has(id) { station.keeps_order(id, station.stage(id)) }
  } by {
    job = station.job_of(id)
    schedule.task_begins_with_work(job, job.start else 0)
  }
}

// Work on a step, and the end of a call, change nothing that the order depends on.
proof fn order_is_kept(before: Workstation, station: Workstation) {
  require before.is_in_order(), station.is_same_run(before)
  require identical(station.pipelines, before.pipelines)
  require every id: TaskId {
    if station.kernel.has(id) {
      (was, stage) = (before.stage(id), station.stage(id))
      stage == was or (was.is_under_way() and stage.is_under_way() and stage.time >= was.time)
    }
  }

  claim station.is_in_order()

  prove every id: TaskId {
    if station.kernel.has(id) { station.keeps_order(id, station.stage(id)) }
  }
}

proof fn step_keeps_order(before: Workstation, station: Workstation, id: TaskId) {
  require before.is_in_order(), station.kernel.has(id), station.changes_only(before, [:task(id)])
  require before.stage(id).is_under_way(), not station.stage(id).is_pending()
  require station.stage(id).time >= before.stage(id).time
  claim if station.stage(id).finish() is some(time) {
    station.has_unrecorded_finish(id, time)
  } else {
    station.is_in_order()
  }

  prove before.keeps_order(id, before.stage(id))
  prove every other: TaskId {
    if station.kernel.has(other) and other != id {
      station.keeps_order(other, station.stage(other))
    }
  } by {
    prove station.stage(other) == before.stage(other)
  }
}

proof fn job_has_its_slots(station: Workstation, client: Int, job: Int) {
  require 0 <= client < station.pipelines.size, 0 <= job < station.pipelines[client].jobs.size
  claim every slot: Int {
    station.pipelines[client].has_copy(job, slot)
      == station.is_copy_of(TaskId { client, slot }, client, job)
  } by {
    pipeline.copies_have_their_slots(station.pipelines[client], job, slot)
  }
}

proof fn finish_can_be_recorded(station: Workstation, id: TaskId, time: Int) {
  require station.has_unrecorded_finish(id, time)
  claim station.kernel.has(id)
    and station.pipelines[id.client].has_copy(station.task(id).job, id.slot)
    and station.pipelines[id.client].copy_finish(station.task(id).job, id.slot) is none

  job_has_its_slots(station, id.client, station.task(id).job)
}

proof fn pending_tasks_wait(station: Workstation, id: TaskId, time: Int, job: Int) {
  require station.has_unrecorded_finish(id, time), station.kernel.has(id)
  require 0 <= job < station.pipelines[id.client].jobs.size,
    station.pipelines[id.client].is_pending(job)
  claim station.has_pending_job(id.client, job)
}

proof fn finish_restores_order(
  before: Workstation,
  station: Workstation,
  id: TaskId,
  time: Int,
  released: [Int],
) {
  require before.has_unrecorded_finish(id, time), before.kernel.has(id), time >= station.now
  require station.has_begun_jobs(before, id.client, released)
  require every client, own in station.pipelines {
    if client == id.client {
      own.has_recorded(before.pipelines[client], before.task(id).job, id.slot, time)
        and own.has_released(before.pipelines[client], released)
    } else {
      identical(own, before.pipelines[client])
    }
  }

  claim station.is_in_order()
  claim every other: TaskId {
    if station.kernel.has(other) { station.is_same_or_begun(before, other) }
  }

  finish_can_be_recorded(before, id, time)
  prove every other: TaskId {
    if station.kernel.has(other) {
      station.keeps_order(other, station.stage(other)) and station.is_same_or_begun(before, other)
    }
  } by {
    job = station.task(other).job
    prove before.keeps_order(
      other,
      if other == id {
        Stage { ..before.stage(id), standing: :ready }
      } else {
        before.stage(other)
      },
    )
    if other.client == id.client {
      (was, own) = (before.pipelines[id.client], station.pipelines[id.client])
      pipeline.begins_are_kept(was, own, before.task(id).job, id.slot, time, job)
      prove own.copy_finish(job, other.slot)
        == if other == id { time } else { was.copy_finish(job, other.slot) }
      prove released.has(job) == (was.is_pending(job) and not own.is_pending(job))
      schedule.task_begins_with_work(station.job_of(other), station.begin_of(other))
    }
  }
}

// A pending task waits for one that's above it in the file, so some task always has work to do.
proof fn no_task_is_pending_forever(station: Workstation, id: TaskId) {
  require station.is_in_order(), station.is_spent(), station.kernel.has(id)
  decreases station.task(id).job
  claim not station.stage(id).is_pending()

  jobs_begin_in_order(station, id)
  prove every other: TaskId {
    if station.is_after(id, other) { not station.stage(other).is_pending() }
  } by {
    no_task_is_pending_forever(station, other)
  }
}
