// One turn, in the order that it happens: wait for a task to be awake, write off debts, draw a
// ticket, do the work and charge for it.
part of workstation

// Runs one turn. Returns none if the time is up, or every task has finished. A turn takes about a
// tenth longer unless this and `run_turn` are inline.
pub inline fn Workstation.next_turn(edit self) -> Turn? {
  proved require @is_settled() and @is_in_order()
  claim @is_settled() and @is_in_order() and @is_same_run(old self)
  claim if result is none { @changes_only(old self, [:clock, :waking]) }

  // The rest are README.md's promises, under its headings. Their terms are in promises.stet.
  spec was = old self

  // Shares
  // A turn has one draw, and goes to the holder of the ticket that's drawn.
  claim before Kernel.draw(_, _) { not Kernel.draw returned some(_) }
  claim if result is some(turn) {
    last Kernel.draw returned some(ticket)
      and turn.ticket == ticket
      and was.at_draw().is_held_by(ticket, turn.winner)
  }

  // That draw used every client's backing and every awake task's tickets, with the compensation
  // from their last turns, and what each client was owed.
  claim if result is some(turn) { was.is_entered_in(was.at_draw(), turn.start) }

  // Every task that was awake had a chance, unless its client would have handed the turn over.
  claim if result is some(turn) { was.has_its_chances_in(was.at_draw(), turn.start) }

  // Repayment
  // A client in debt keeps no turn while one with credit is awake, and any other keeps its turn.
  claim if result is some(turn) {
    (picked, debts) = (turn.ticket.first_pick(), was.at_draw().debts)
    0 <= picked < @tasks.size
      and if turn.ticket.repayment is none {
        turn.winner.client == picked and not was.must_repay(debts, picked, turn.start)
      } else {
        debts.balance(picked) < 0 and was.is_repaid_first(debts, turn.winner.client, turn.start)
      }
  }

  // Nobody repays more than their debt, and nobody falls into debt by being repaid.
  claim if result is some(turn) and turn.ticket.repayment is some(repayment) {
    @kernel.debts.balance(repayment.giver) <= 0 <= @kernel.debts.balance(turn.winner.client)
  }

  // Write-offs
  // At every draw, no finished client is in debt.
  claim if result is some(turn) {
    every client, account in was.at_draw().debts.accounts {
      if was.has_finished(client, turn.start) { account.balance >= 0 }
    }
  }

  // Just the finished clients' debts were written off before the draw, against the most credit, and
  // as much credit is left as debt. Nothing is written off at any other time.
  claim if result is some(turn) {
    debts = was.at_draw().debts
    debts.is_written_off_from(was.kernel.debts)
      and debts.sum_after_write_offs() == 0
      and @kernel.debts.has_write_offs_of(debts)
      and every client, account in debts.accounts {
        (account.presence is :finished) == was.has_finished(client, turn.start)
      }
  }

  // Sleeps, loans and turns
  // The winner's sleeps were over, and so were those of the task that was worked for. A service ran
  // just if the winner's step was a call of it, and then it worked on one of its own calls.
  claim if result is some(turn) {
    @kernel.has(turn.winner)
      and @kernel.has(turn.worked_for)
      and was.stage(turn.winner).can_run(turn.start, turn.service)
      and was.stage(turn.worked_for).can_run(turn.start, turn.service)
  }

  // No task wins before the alarm that it had.
  claim if result is some(turn) and was.alarms.time_of(turn.winner) is some(time) {
    time <= turn.start
  }

  // Each task is asleep until its sleeps are over, and then lent for just as long as its call has
  // work left. One whose sleep ended during this turn wakes before the next.
  claim every id: TaskId {
    time = if result is some(turn) and turn.worked_for != id { turn.start } else { @now }
    if @kernel.has(id) { @holder(id).standing == @stage(id).standing_at(time) }
  }

  // A loan pays for the lender's own call, unless a serial service has another one to finish.
  claim if result is some(turn) {
    @has_served(was, turn, turn.length == was.stage(turn.worked_for).work_left)
  }

  // The turn did as much work as it could. If that was the last of its step, the task's next sleep
  // or work is timed from the end of the turn, and only the steps in between change its tickets.
  claim if result is some(turn) {
    stage = was.stage(turn.worked_for)
    longest = was.longest(was.at_draw().debts, turn)
    turn.length == min(min(longest, stage.work_left), @end - turn.start)
      and @now == turn.start + turn.length
      and @stage(turn.worked_for) == stage.after_turn(@job_of(turn.worked_for), turn.length, @now)
  }

  // The processor is only idle while no task is awake, and the run never ends early.
  claim @idle >= was.idle and @now - @idle == was.now - was.idle + (result?.length else 0)
  claim every id: TaskId {
    if @kernel.has(id) and @idle > was.idle {
      not was.stage(id).is_awake_at(was.now + @idle - was.idle - 1)
    }
  }

  claim if result is none and @now < @end {
    every id: TaskId {
      if @kernel.has(id) { @holder(id).standing is :finished }
    }
  }

  // Stages
  // No task wins, or has work done, before every copy of every job that it's after has finished.
  claim every other: TaskId {
    if result is some(turn)
        and (was.is_after(turn.winner, other) or was.is_after(turn.worked_for, other)) {
      was.stage(other).finish() is some(time) and time <= turn.start
    }
  } by {
    if result is some(turn) {
      jobs_begin_in_order(was, turn.winner)
      jobs_begin_in_order(was, turn.worked_for)
    }
  }

  // Only the task that was worked for moves on, but pending ones may learn when they begin.
  claim every id: TaskId {
    if @kernel.has(id) and result?.worked_for != id { @is_same_or_begun(was, id) }
  }

  // The report
  // The turn counts for the task whose work it did, compensates its two picks, and is owed to the
  // client that won it. Nothing else is counted.
  claim if result is some(turn) { @has_counted(was, turn) }

  // Debts are only written off when there's a draw, so those of an idle stretch are added up.
  if not @wait_for_work() { return none }
  spec waited = self
  @write_off()
  proof write_off_follows_the_last_turn(self, waited, old self)
  proof draw_follows_the_stages(self, old self)
  @run_turn(@kernel.draw(edit @rng) else panic("a task is awake"))
}

// Idles until a task is awake. Returns false if the time is up first, or every task has finished.
inline fn Workstation.wait_for_work(edit self) -> Bool {
  proved require @is_settled() and @is_in_order()
  claim @is_settled() and @is_in_order() and @is_punctual()
  claim @changes_only(old self, [:clock, :waking])
  claim @now >= old @now and @idle == old @idle + @now - old @now
  claim every id: TaskId {
    if @kernel.has(id) and @now > old @now { not @stage(id).is_awake_at(@now - 1) }
  }

  claim if result { @now < @end and @kernel.base.has_active_holder() }
  claim if not result and @now < @end {
    every id: TaskId {
      if @kernel.has(id) { @holder(id).standing is :finished }
    }
  }

  loop {
    invariant @changes_only(old self, [:clock, :waking])
    invariant every id: TaskId {
      if @kernel.has(id) and @now > old @now { not @stage(id).is_awake_at(@now - 1) }
    }

    @wake_sleepers()
    proof order_is_kept(old self, self)
    if @now >= @end { return false }
    if @kernel.base.is_active() { return true }
    prove every id: TaskId {
      if @kernel.has(id) and @is_spent() { not @stage(id).is_pending() }
    } by {
      no_task_is_pending_forever(self, id)
    }

    alarm = @alarms.first() else return false
    until = min(alarm.time, @end)
    @idle += until - @now
    @now = until
  }
}

fn Workstation.wake_sleepers(edit self) {
  proved require @is_settled()
  claim @is_settled() and @is_punctual() and @changes_only(old self, [:waking])

  while @alarms.take_due(@now) is some(alarm) {
    invariant @is_settled() and @changes_only(old self, [:waking])

    @wake(alarm.task, alarm.time)
  }
}

inline fn Workstation.write_off(edit self) {
  proved require @is_settled() and @is_in_order() and @is_punctual()
  claim @is_settled() and @is_in_order() and @is_punctual()
  claim @changes_only(old self, [:write_offs])
  claim identical(self, Workstation { ..old self, kernel: @kernel })
  claim identical(@kernel.base, old @kernel.base)
  claim @kernel.debts.is_written_off_from((old @kernel).debts)

  @kernel.write_off()
}

// Does as much work as the ticket has won, and moves the task on if that ends its step.
inline fn Workstation.run_turn(edit self, ticket: Ticket) -> Turn {
  proved require @is_settled() and @now < @end and @kernel.is_handed_rightly(ticket)
  proved require @is_in_order()
  claim @is_settled() and @is_in_order() and @has_counted(old self, result)
  claim @changes_only(old self, [
    :clock,
    :tallies,
    :servers,
    :task(result.worked_for),
    :pipelines,
    :alarms,
  ])
  claim (@now, @idle) == (old @now + result.length, old @idle)
  claim result.start == old @now and result.ticket == ticket
  claim (old @kernel).is_held_by(ticket, result.winner)
  claim @kernel.has(result.winner) and @kernel.has(result.worked_for)
  claim (old self).stage(result.winner).can_run(result.start, result.service)
  claim (old self).stage(result.worked_for).can_run(result.start, result.service)

  spec stage = (old self).stage(result.worked_for)
  claim @has_served(old self, result, result.length == stage.work_left)
  spec longest = (old self).longest((old @kernel).debts, result)
  claim result.length == min(min(longest, stage.work_left), @end - result.start)
  claim @stage(result.worked_for)
    == stage.after_turn(@job_of(result.worked_for), result.length, @now)
  claim @holder(result.worked_for).standing == @stage(result.worked_for).standing_at(@now)
  claim every id: TaskId {
    if @kernel.has(id) and id != result.worked_for { @is_same_or_begun(old self, id) }
  }

  claim if ticket.repayment is some(repayment) {
    @kernel.debts.balance(repayment.giver) <= 0 <= @kernel.debts.balance(ticket.client)
  }

  winner = @kernel.holder_of(ticket)
  service: Int? = match @kernel.holder(winner).standing {
    :ready => none
    :lent(borrower) => borrower
    :asleep | :finished => panic("only active tickets win")
  }

  worked_for = if service is some(called) { @choose_call(called, winner) } else { winner }
  edit task = @tasks[worked_for.client][worked_for.slot]
  var length = min(min(@workload.quantum, task.work_left), @end - @now)
  if ticket.repayment is some(repayment) { length = min(length, repayment.limit) }
  task.work_left -= length
  is_step_done = task.work_left == 0
  turn = Turn { start: @now, length, ticket, winner, service, worked_for }
  @charge(turn)
  if is_step_done and service is some(called) { @end_call(worked_for, called) }
  proof order_is_kept(old self, self)
  if is_step_done { @end_work(worked_for) }
  turn
}

// Returns the caller that a service works for in a turn that this lender's tickets have won. A
// serial service that's free takes the lender's call, so its callers go in by lottery, and a swarm
// can't build a queue in front of anyone.
fn Workstation.choose_call(edit self, service: Int, lender: TaskId) -> TaskId {
  proved require @is_calling(lender, service)
  claim @is_calling(result, service)
  claim identical(self, Workstation { ..old self, servers: @servers })
  claim 0 <= service < @servers.size
    and if @workload.services[service].is_serial {
      result == ((old @servers)[service].busy_with else lender)
        and @has_advanced(old self, service, 0, 0, result)
    } else {
      result == lender and @has_advanced(old self, service, 0, 0, none)
    }

  if not @workload.services[service].is_serial { return lender }
  caller = @servers[service].busy_with else lender
  @servers[service].busy_with = caller
  caller
}

// Moves the clock on, and adds the turn to the compensation, the debts and the report's totals.
fn Workstation.charge(edit self, turn: Turn) {
  proved require 0 <= turn.length <= @end - @now
  proved require turn.service is not none or turn.worked_for == turn.winner
  proved require @kernel.has(turn.winner) and @kernel.has(turn.worked_for)
  proved require 0 <= turn.ticket.first_pick() < @tasks.size
  claim @changes_only(old self, [:clock, :tallies, :servers]) and identical(@alarms, old @alarms)
  claim @has_counted(old self, turn)
  claim (@now, @idle) == (old @now + turn.length, old @idle)
  claim if turn.service is some(service) {
    0 <= service < @servers.size
      and @has_advanced(old self, service, turn.length, 0, (old @servers)[service].busy_with)
  } else {
    identical(@servers, old @servers)
  }

  @now += turn.length
  picked = turn.ticket.first_pick()
  @kernel.compensate(picked, turn.winner, turn.length)
  @kernel.record_debt(picked, turn.worked_for.client, turn.length)
  @won = proof_only(@won.with_item_at(picked, @won[picked] + turn.length))
  edit task = @tasks[turn.worked_for.client][turn.worked_for.slot]
  task.turns += 1
  task.actual += turn.length
  if turn.service is some(service) {
    task.on_loan += turn.length
    @servers[service].time += turn.length
  }
}

fn Workstation.end_call(edit self, caller: TaskId, service: Int) {
  proved require @is_calling(caller, service)
  claim @is_free(caller) and @changes_only(old self, [:task(caller), :servers])
  claim identical(@tasks, old @tasks) and @has_advanced(old self, service, 0, 1, none)
  claim @holder(caller) == Holder { ..(old self).holder(caller), standing: :ready }

  @kernel.end_loan(caller)
  @servers[service].calls_done += 1
  @servers[service].busy_with = none
}
