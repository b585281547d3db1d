// The terms and lemmas that tie the pipelines to the tasks' stages.
part of workstation

// Whether no time has passed, none was charged and the services are as they were.
spec fn Workstation.is_same_moment(self, before: Workstation) -> Bool {
  @has_jobs_of(before)
    and identical(@servers, before.servers)
    and (@now, @idle, @end) == (before.now, before.idle, before.end)
    and @has_charged(before, none)
}

spec fn Workstation.has_jobs_of(self, before: Workstation) -> Bool {
  identical(@workload, before.workload) and every id: TaskId {
    @kernel.has(id) == before.kernel.has(id)
      and if @kernel.has(id) { @task(id).job == before.task(id).job }
  }
}

spec fn Workstation.has_holders_of(self, before: Workstation) -> Bool {
  @is_same_moment(before) and every id: TaskId {
    if @kernel.has(id) { @holder(id) == before.holder(id) }
  }
}

// Whether the tasks of these jobs have been released, and nothing else has happened to any task.
spec fn Workstation.has_released(self, before: Workstation, client: Int, jobs: [Int]) -> Bool {
  @has_holders_of(before) and every id: TaskId {
    if @kernel.has(id) {
      @stage(id)
        == if id.client == client and jobs.has(@task(id).job) {
          begun_stage(@job_of(id), @begin_of(id))
        } else {
          before.stage(id)
        }
    }
  }
}

spec fn Workstation.has_held_job(self, client: Int, job: Int) -> Bool {
  0 <= client < @pipelines.size and 0 <= job < @pipelines[client].jobs.size and every id: TaskId {
    if @is_copy_of(id, client, job) { @stage(id) == held_stage(@job_of(id)) }
  }
}

// Whether all would be in order, but that this task has just done its last work.
spec fn Workstation.has_unrecorded_finish(self, id: TaskId, time: Int) -> Bool {
  opaque
  @kernel.has(id) and @stage(id).finish() == time and every other: TaskId {
    if @kernel.has(other) {
      @keeps_order(
        other,
        if other == id { Stage { ..@stage(id), standing: :ready } } else { @stage(other) },
      )
    }
  }
}

// Whether every task has finished or is held.
spec fn Workstation.is_spent(self) -> Bool {
  every id: TaskId {
    if @kernel.has(id) { @stage(id).is_held() or @stage(id).finish() is not none }
  }
}

proof fn first_stages_are_in_order(station: Workstation) {
  require every pipeline in station.pipelines { pipeline.is_new() }
  require every id: TaskId {
    if station.kernel.has(id) { station.stage(id) == first_stage(station.job_of(id)) }
  }

  claim station.is_in_order()

  prove every id: TaskId {
    if station.kernel.has(id) { station.keeps_order(id, station.stage(id)) }
  } by {
    job = station.job_of(id)
    schedule.task_begins_with_work(job, job.start else 0)
  }
}

// Work on a step, and the end of a call, change nothing that the order depends on.
proof fn order_is_kept(before: Workstation, station: Workstation) {
  require before.is_in_order(), station.has_jobs_of(before)
  require identical(station.pipelines, before.pipelines)
  require every id: TaskId {
    if station.kernel.has(id) {
      (was, stage) = (before.stage(id), station.stage(id))
      stage == was or (was.is_under_way() and stage.is_under_way() and stage.time >= was.time)
    }
  }

  claim station.is_in_order()

  prove every id: TaskId {
    if station.kernel.has(id) { station.keeps_order(id, station.stage(id)) }
  }
}

proof fn step_keeps_order(before: Workstation, station: Workstation, id: TaskId) {
  require before.is_in_order(), station.has_others_as_in(before, id)
  require before.stage(id).is_under_way(), not station.stage(id).is_held()
  require station.stage(id).time >= before.stage(id).time
  claim if station.stage(id).finish() is some(time) {
    station.has_unrecorded_finish(id, time)
  } else {
    station.is_in_order()
  }

  prove before.keeps_order(id, before.stage(id))
  prove every other: TaskId {
    if station.kernel.has(other) and other != id {
      station.keeps_order(other, station.stage(other))
    }
  } by {
    prove station.stage(other) == before.stage(other)
  }
}

proof fn job_has_its_slots(station: Workstation, client: Int, job: Int) {
  require 0 <= client < station.pipelines.size, 0 <= job < station.pipelines[client].jobs.size
  claim every slot: Int {
    station.pipelines[client].has_copy(job, slot)
      == station.is_copy_of(TaskId { client, slot }, client, job)
  } by {
    pipeline.copies_have_their_slots(station.pipelines[client], job, slot)
  }
}

proof fn finish_can_be_recorded(station: Workstation, id: TaskId, time: Int) {
  require station.has_unrecorded_finish(id, time)
  claim station.kernel.has(id)
    and station.pipelines[id.client].has_copy(station.task(id).job, id.slot)
    and station.pipelines[id.client].copy_finish(station.task(id).job, id.slot) is none

  job_has_its_slots(station, id.client, station.task(id).job)
}

proof fn held_tasks_wait(station: Workstation, id: TaskId, time: Int, job: Int) {
  require station.has_unrecorded_finish(id, time), station.kernel.has(id)
  require 0 <= job < station.pipelines[id.client].jobs.size,
    station.pipelines[id.client].is_held(job)
  claim station.has_held_job(id.client, job)
}

proof fn finish_restores_order(
  before: Workstation,
  station: Workstation,
  id: TaskId,
  time: Int,
  released: [Int],
) {
  require before.has_unrecorded_finish(id, time), before.kernel.has(id), time >= station.now
  require station.has_released(before, id.client, released)
  require every client, own in station.pipelines {
    if client == id.client {
      own.has_recorded(before.pipelines[client], before.task(id).job, id.slot, time)
        and own.has_released(before.pipelines[client], released)
    } else {
      identical(own, before.pipelines[client])
    }
  }

  claim station.is_in_order()
  claim every other: TaskId {
    if station.kernel.has(other) { station.is_same_or_released(before, other) }
  }

  finish_can_be_recorded(before, id, time)
  prove every other: TaskId {
    if station.kernel.has(other) {
      station.keeps_order(other, station.stage(other))
        and station.is_same_or_released(before, other)
    }
  } by {
    job = station.task(other).job
    prove before.keeps_order(
      other,
      if other == id {
        Stage { ..before.stage(id), standing: :ready }
      } else {
        before.stage(other)
      },
    )
    if other.client == id.client {
      (was, own) = (before.pipelines[id.client], station.pipelines[id.client])
      pipeline.begins_are_kept(was, own, before.task(id).job, id.slot, time, job)
      prove own.copy_finish(job, other.slot)
        == if other == id { time } else { was.copy_finish(job, other.slot) }
      prove released.has(job) == (was.is_held(job) and not own.is_held(job))
      schedule.task_begins_with_work(station.job_of(other), station.begin_of(other))
    }
  }
}

pub proof fn job_finishes_with_its_tasks(station: Workstation, client: Int, job: Int) {
  require station.is_in_order()
  require 0 <= client < station.pipelines.size, 0 <= job < station.pipelines[client].jobs.size
  claim station.is_finish_of(client, job, station.pipelines[client].job_finish(job))

  own = station.pipelines[client]
  job_has_its_slots(station, client, job)
  pipeline.job_finishes_with_its_last_copy(own, job)
  prove every slot: Int {
    id = TaskId { client, slot }
    if own.has_copy(job, slot) {
      station.is_copy_of(id, client, job)
        and station.stage(id).finish() == own.copy_finish(job, slot)
    }
  }
}

// A held task waits for one that's above it in the file, so some task always has work to do.
proof fn no_task_is_held_forever(station: Workstation, id: TaskId) {
  require station.is_in_order(), station.is_spent(), station.kernel.has(id)
  decreases station.task(id).job
  claim not station.stage(id).is_held()

  jobs_begin_in_order(station, id)
  prove every other: TaskId {
    if station.is_after(id, other) { not station.stage(other).is_held() }
  } by {
    no_task_is_held_forever(station, other)
  }
}
