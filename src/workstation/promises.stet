// The terms and theorems that state README.md's promises, under its headings. Most of the promises
// are claims on `next_turn`, in turn.stet.
part of workstation

// Shares

// The kernel that the turn's ticket was drawn from, which is this one after any idling, waking and
// write-off. `next_turn` claims that every turn has such a draw.
spec fn Workstation.at_draw(self) -> Kernel {
  if last Kernel.draw(drawn_from, _) returned _ { drawn_from } else { @kernel }
}

// Whether this kernel has just the tickets, compensation and debts that a draw at this time should.
spec fn Workstation.is_entered_in(self, drawn_from: Kernel, time: Int) -> Bool {
  drawn_from.base.quantum == @workload.quantum
    and drawn_from.base.holders.size == @workload.clients.size
    and (every client, holder in drawn_from.base.holders {
      holder.tickets == @workload.clients[client].backing
        and holder.last_turn == @kernel.base.holders[client].last_turn
        and drawn_from.debts.owed(client) == @kernel.debts.owed(client)
        and drawn_from.currencies[client].quantum == @workload.quantum
    })
    and every id: TaskId {
      drawn_from.has(id) == @kernel.has(id)
        and if @kernel.has(id) {
          holder = drawn_from.currencies[id.client].holders[id.slot]
          holder.standing == @stage(id).standing_at(time)
            and holder.last_turn == @holder(id).last_turn
            and (holder.standing is :asleep or holder.tickets == @stage(id).tickets)
        }
    }
}

// Whether every task that's awake at this time has a chance in this kernel's draw, unless its
// client would hand the turn over.
spec fn Workstation.has_its_chances_in(self, drawn_from: Kernel, time: Int) -> Bool {
  drawn_from.debts.accounts.size == @tasks.size and every id: TaskId {
    if @kernel.has(id) and @stage(id).is_awake_at(time) {
      drawn_from.has(id)
        and (drawn_from.has_a_chance(id) or @must_repay(drawn_from.debts, id.client, time))
    }
  }
}

// At any point in a run, a task that's awake holds at least one part of its client's backing, and
// its client holds some of the base currency's weight. So only a debt can leave it no chance.
pub proof fn awake_task_has_a_chance(station: Workstation, id: TaskId) {
  require station.kernel.has(id), station.kernel.holder(id).is_active()
  claim station.kernel.has_a_chance(id) or station.kernel.debts.must_hand_over(id.client)

  client = station.workload.clients[id.client]
  holders = station.kernel.currencies[id.client].holders
  prove every slot, holder in holders {
    holder.tickets <= client.jobs[jobs_by_slot(client.jobs)[slot]].most_held()
  } by {
    prove station.kernel.has(TaskId { client: id.client, slot })
  }

  holdings_are_bounded(client.jobs, client.jobs.size, holders)
  kernel.active_task_has_a_chance(station.kernel, id)
}

// Repayment

// Whether the client is in debt, while one with credit has a task that's awake at this time.
spec fn Workstation.must_repay(self, debts: Debts, client: Int, time: Int) -> Bool {
  debts.balance(client) < 0 and any id: TaskId {
    @kernel.has(id) and @stage(id).is_awake_at(time) and debts.balance(id.client) > 0
  }
}

// Whether the client has credit, and no other that has a task awake at this time has more, or has
// as much and comes before it.
spec fn Workstation.is_repaid_first(self, debts: Debts, client: Int, time: Int) -> Bool {
  credit = debts.balance(client)
  credit > 0 and every id: TaskId {
    if @kernel.has(id) and @stage(id).is_awake_at(time) {
      other = debts.balance(id.client)
      other < credit or (other == credit and client <= id.client)
    }
  }
}

// Write-offs

// Whether all of the client's tasks have finished by this time.
spec fn Workstation.has_finished(self, client: Int, time: Int) -> Bool {
  every id: TaskId {
    if @kernel.has(id) and id.client == client { @stage(id).standing_at(time) is :finished }
  }
}

// Sleeps, loans and turns

// The longest that this turn may be, however much work and time are left.
spec fn Workstation.longest(self, debts: Debts, turn: Turn) -> Int {
  repayment = turn.ticket.repayment else return @workload.quantum
  min(@workload.quantum, min(-debts.balance(repayment.giver), debts.balance(turn.winner.client)))
}

// Whether the service that ran in this turn, if one did, worked on the right call and counted it.
spec fn Workstation.has_served(self, before: Workstation, turn: Turn, ends_step: Bool) -> Bool {
  service = turn.service else return @servers == before.servers and turn.worked_for == turn.winner
  if not 0 <= service < before.servers.size { return false }
  is_serial = before.workload.services[service].is_serial
  turn.worked_for
      == (if is_serial { before.servers[service].busy_with else turn.winner } else { turn.winner })
    and @has_advanced(
      before,
      service,
      turn.length,
      Int(ends_step),
      if is_serial and not ends_step { turn.worked_for } else { none },
    )
}

// Whether one service has this much more time and this many more calls, and the rest are as before.
spec fn Workstation.has_advanced(
  self,
  before: Workstation,
  service: Int,
  time: Int,
  calls: Int,
  busy_with: TaskId?,
) -> Bool {
  0 <= service < @servers.size == before.servers.size
    and @servers[service].time == before.servers[service].time + time
    and @servers[service].calls_done == before.servers[service].calls_done + calls
    and @servers[service].busy_with == busy_with
    and every other, server in @servers { other == service or server == before.servers[other] }
}

// Stages

// A task is pending for just as long as any copy of a job that it's after has work to do, or sleeps
// that outlast any run. Then it begins at the latest of its start and all those copies' finishes,
// and no work of its own comes earlier.
pub proof fn jobs_begin_in_order(station: Workstation, id: TaskId) {
  require station.is_in_order(), station.kernel.has(id)

  spec begin = station.begin_of(id)
  spec start = station.job_of(id).start else 0
  claim if station.stage(id).is_pending() {
    station.stage(id) == pending_stage(station.job_of(id)) and any other: TaskId {
      station.is_after(id, other) and station.stage(other).finish() is none
    }
  } else {
    start <= begin <= station.stage(id).time
      and (every other: TaskId {
        if station.is_after(id, other) {
          station.stage(other).finish() is some(time) and time <= begin
        }
      })
      and (begin == start or any other: TaskId {
        station.is_after(id, other) and station.stage(other).finish() == begin
      })
  }

  spec own = station.pipelines[id.client]
  prove station.keeps_order(id, station.stage(id))
  prove every earlier in station.job_of(id).after {
    station.is_finish_of(id.client, earlier, own.job_finish(earlier))
  } by {
    job_finishes_with_its_tasks(station, id.client, earlier)
  }
}

pub proof fn job_finishes_with_its_tasks(station: Workstation, client: Int, job: Int) {
  require station.is_in_order()
  require 0 <= client < station.pipelines.size, 0 <= job < station.pipelines[client].jobs.size
  claim station.is_finish_of(client, job, station.pipelines[client].job_finish(job))

  own = station.pipelines[client]
  job_has_its_slots(station, client, job)
  pipeline.job_finishes_with_its_last_copy(own, job)
  prove every slot: Int {
    id = TaskId { client, slot }
    if own.has_copy(job, slot) {
      station.is_copy_of(id, client, job)
        and station.stage(id).finish() == own.copy_finish(job, slot)
    }
  }
}

// Whether this is the latest finish of the job's tasks, or none if any of them has none yet.
pub spec fn Workstation.is_finish_of(self, client: Int, job: Int, finish: Int?) -> Bool {
  (any id: TaskId {
    @is_copy_of(id, client, job) and @stage(id).finish() == finish
  })
    and every id: TaskId {
      if @is_copy_of(id, client, job) and finish is some(latest) {
        @stage(id).finish() is some(time) and time <= latest
      }
    }
}

// Whether the other task is a copy of a job that this one's is after.
spec fn Workstation.is_after(self, id: TaskId, other: TaskId) -> Bool {
  @kernel.has(other) and other.client == id.client and @job_of(id).after.has(@task(other).job)
}

// Whether the task is at the same stage as before, or was pending and will now take its first step
// when its job begins.
spec fn Workstation.is_same_or_begun(self, before: Workstation, id: TaskId) -> Bool {
  @stage(id) == before.stage(id)
    or (before.stage(id).is_pending()
      and @begin_of(id) >= @now
      and @stage(id) == begun_stage(@job_of(id), @begin_of(id)))
}

// The report

// Whether this turn has been counted and compensated for, and nothing else has.
spec fn Workstation.has_counted(self, before: Workstation, turn: Turn) -> Bool {
  @is_same_run(before)
    and (every client in 0..@tasks.size {
      @client_tally(client) == before.client_tally(client).after(turn, client)
    })
    and every id: TaskId {
      if @kernel.has(id) { @task_tally(id) == before.task_tally(id).after(turn, id) }
    }
}

// The work that's been done for a task, and the length of the turn that it's being compensated for.
spec data TaskTally { turns: Int, actual: Int, on_loan: Int, last_turn: Int }

spec fn Workstation.task_tally(self, id: TaskId) -> TaskTally {
  Task { turns, actual, on_loan, .. } = @task(id)
  TaskTally { turns, actual, on_loan, last_turn: @holder(id).last_turn }
}

// A turn counts for the task whose work it did, and compensates the one whose ticket won it.
spec fn TaskTally.after(self, turn: Turn, id: TaskId) -> TaskTally {
  time = if id == turn.worked_for { turn.length } else { 0 }
  TaskTally {
    turns: @turns + Int(id == turn.worked_for),
    actual: @actual + time,
    on_loan: @on_loan + if turn.service is none { 0 } else { time },
    last_turn: if id == turn.winner { turn.length } else { @last_turn },
  }
}

// What a client has won and is owed, and the length of the turn that it's being compensated for.
spec data ClientTally { won: Int, owed: Int, last_turn: Int }

spec fn Workstation.client_tally(self, client: Int) -> ClientTally {
  ClientTally {
    won: @won[client],
    owed: @kernel.debts.owed(client),
    last_turn: @kernel.base.holders[client].last_turn,
  }
}

spec fn ClientTally.after(self, turn: Turn, client: Int) -> ClientTally {
  picked = turn.ticket.first_pick()
  ClientTally {
    won: @won + if client == picked { turn.length } else { 0 },
    owed: @owed + owed_for(client, picked, turn.worked_for.client, turn.length),
    last_turn: if client == picked { turn.length } else { @last_turn },
  }
}
