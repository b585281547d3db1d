// What a workload asks of each task, as README.md describes it. Only claims use this, and it shares
// no code with the workstation that they compare it with.
import ./currency { Standing }
import ./workload { Job, Step, max_span }

// The step that a task is working on, or the next one that it will work on if it's asleep. With no
// work left, it stands for the task's end.
pub spec data Stage {
  time: Int,  // when the sleeps before it are over
  rounds_done: Int,
  next_step: Int,
  tickets: Int,
  standing: Standing = :finished,
  work_left: Int = 0,
}

pub spec fn Stage.standing_at(self, time: Int) -> Standing {
  if time < @time { :asleep } else { @standing }
}

// Whether the task has work that it could do at this time.
pub spec fn Stage.is_awake_at(self, time: Int) -> Bool { @time <= time and @work_left > 0 }

// Whether a turn that starts at this time can work on the stage, in this service or in none.
pub spec fn Stage.can_run(self, time: Int, service: Int?) -> Bool {
  @is_awake_at(time) and @standing == if service is some(called) { :lent(called) } else { :ready }
}

// Whether the task is waiting for other jobs, and can't yet tell when it will begin.
pub spec fn Stage.is_pending(self) -> Bool { @standing is :asleep }

pub spec fn Stage.is_under_way(self) -> Bool { @standing is :ready | :lent(_) }

// When the task finishes, if it has no work left to do and any run could last that long.
pub spec fn Stage.finish(self) -> Int? {
  if @standing is :finished and @time <= max_span { @time } else { none }
}

pub spec fn first_stage(job: Job) -> Stage {
  if job.after.size == 0 { begun_stage(job, job.start else 0) } else { pending_stage(job) }
}

// A task that's pending is asleep at every time, and hasn't taken any step.
pub spec fn pending_stage(job: Job) -> Stage {
  Stage { time: 0, rounds_done: 0, next_step: 0, tickets: job.tickets, standing: :asleep }
}

pub spec fn begun_stage(job: Job, begin: Int) -> Stage { next_stage(job, begin, 0, 0, job.tickets) }

// The stage after a turn of this length, which ended at `time`, has worked on this one.
pub spec fn Stage.after_turn(self, job: Job, length: Int, time: Int) -> Stage {
  if length < @work_left {
    Stage { ..self, work_left: @work_left - length }
  } else {
    next_stage(job, time, @rounds_done, @next_step, @tickets)
  }
}

// Goes through the steps from position `at`, as far as the next one that needs the processor.
pub spec fn next_stage(job: Job, time: Int, rounds_done: Int, at: Int, tickets: Int) -> Stage {
  decreases (if has_work_from(job.steps, at) { 0 } else { 1 }, max(job.steps.size - at, 0))
  claim result.time >= time and not result.is_pending()

  if not 0 <= at < job.steps.size {
    if job.rounds is some(rounds) and rounds_done + 1 == rounds or not has_work_from(job.steps, 0) {
      return Stage { time, rounds_done: rounds_done + 1, next_step: 0, tickets }
    }

    if at < 0 { return Stage { time, rounds_done, next_step: 0, tickets } }
    return next_stage(job, time, rounds_done + 1, 0, tickets)
  }

  here = Stage { time, rounds_done, next_step: at + 1, tickets }
  match job.steps[at] {
    :run(work) => Stage { ..here, standing: :ready, work_left: work }
    :call(service, work) => Stage { ..here, standing: :lent(service), work_left: work }
    :sleep(length) => next_stage(job, time + length, rounds_done, at + 1, tickets)
    :hold(held) => next_stage(job, time, rounds_done, at + 1, held)
    :keep(percent) => next_stage(job, time, rounds_done, at + 1, stepped_down(tickets, percent))
  }
}

// The percentage is rounded down to a whole ticket, unless that would leave none.
pub spec fn stepped_down(tickets: Int, percent: Int) -> Int {
  if tickets * percent < 100 { 1 } else { tickets * percent / 100 }
}

pub spec fn time_asleep(steps: [Step]) -> Int {
  steps.sum(step => if step is :sleep(length) { length } else { 0 })
}

spec fn has_work_from(steps: [Step], at: Int) -> Bool {
  any later in max(at, 0)..steps.size { steps[later] is :run(_) | :call(_, _) }
}

// A task's work never comes before the end of a sleep that's ahead of it in the round, or before
// its start.
pub proof fn no_sleep_is_skipped(
  job: Job,
  time: Int,
  rounds_done: Int,
  at: Int,
  tickets: Int,
  count: Int,
) {
  require 0 <= at, 0 <= count, at + count <= job.steps.size
  require every step in job.steps[at..at + count] { step is :sleep(_) | :hold(_) | :keep(_) }
  claim next_stage(job, time, rounds_done, at, tickets).time
    >= time + job.steps[at..at + count].sum(step => if step is :sleep(length) { length } else { 0 })
  claim if job.start is some(start) {
    first_stage(job).is_pending() or first_stage(job).time >= start
  }

  if count > 0 {
    match job.steps[at] {
      :sleep(length) =>
        no_sleep_is_skipped(job, time + length, rounds_done, at + 1, tickets, count - 1)
      :hold(held) => no_sleep_is_skipped(job, time, rounds_done, at + 1, held, count - 1)
      :keep(percent) => no_sleep_is_skipped(
        job,
        time,
        rounds_done,
        at + 1,
        stepped_down(tickets, percent),
        count - 1,
      )
      :run(_) | :call(_, _) => {}
    }
  }
}

// A task doesn't finish while it has work ahead of it, in this round or a later one.
pub proof fn work_comes_first(job: Job, time: Int, rounds_done: Int, at: Int, tickets: Int) {
  require 0 <= at, job.has_work()
  require has_work_from(job.steps, at)
    or not (job.rounds is some(rounds) and rounds == rounds_done + 1)
  decreases (if has_work_from(job.steps, at) { 0 } else { 1 }, max(job.steps.size - at, 0))
  claim next_stage(job, time, rounds_done, at, tickets).is_under_way()

  if at >= job.steps.size {
    work_comes_first(job, time, rounds_done + 1, 0, tickets)
  } else {
    match job.steps[at] {
      :sleep(length) => work_comes_first(job, time + length, rounds_done, at + 1, tickets)
      :hold(held) => work_comes_first(job, time, rounds_done, at + 1, held)
      :keep(percent) =>
        work_comes_first(job, time, rounds_done, at + 1, stepped_down(tickets, percent))
      :run(_) | :call(_, _) => {}
    }
  }
}

// With no work left in its last round, a task finishes when its sleeps are over.
pub proof fn only_sleeps_are_left(job: Job, time: Int, rounds_done: Int, at: Int, tickets: Int) {
  require 0 <= at <= job.steps.size, not has_work_from(job.steps, at)
  require job.rounds is some(rounds) and rounds == rounds_done + 1
  decreases job.steps.size - at

  spec stage = next_stage(job, time, rounds_done, at, tickets)
  claim stage.standing is :finished and stage.time == time + time_asleep(job.steps[at..])

  if at < job.steps.size {
    match job.steps[at] {
      :sleep(length) => only_sleeps_are_left(job, time + length, rounds_done, at + 1, tickets)
      :hold(held) => only_sleeps_are_left(job, time, rounds_done, at + 1, held)
      :keep(percent) =>
        only_sleeps_are_left(job, time, rounds_done, at + 1, stepped_down(tickets, percent))
      :run(_) | :call(_, _) => {}
    }
  }
}

// How many tickets a task holds changes neither what its next work is, nor when it gets to it.
pub proof fn tickets_change_no_timing(
  job: Job,
  time: Int,
  rounds_done: Int,
  at: Int,
  tickets: Int,
  other: Int,
) {
  require 0 <= at
  decreases (if has_work_from(job.steps, at) { 0 } else { 1 }, max(job.steps.size - at, 0))
  claim Stage { ..next_stage(job, time, rounds_done, at, tickets), tickets: 0 }
    == Stage { ..next_stage(job, time, rounds_done, at, other), tickets: 0 }

  if at >= job.steps.size {
    if has_work_from(job.steps, 0) {
      tickets_change_no_timing(job, time, rounds_done + 1, 0, tickets, other)
    }
  } else {
    match job.steps[at] {
      :sleep(length) =>
        tickets_change_no_timing(job, time + length, rounds_done, at + 1, tickets, other)
      :keep(percent) => tickets_change_no_timing(
        job,
        time,
        rounds_done,
        at + 1,
        stepped_down(tickets, percent),
        stepped_down(other, percent),
      )
      :run(_) | :call(_, _) | :hold(_) => {}
    }
  }
}

pub proof fn task_begins_with_work(job: Job, begin: Int) {
  require job.has_work()
  claim begun_stage(job, begin).is_under_way()

  work_comes_first(job, begin, 0, 0, job.tickets)
}
