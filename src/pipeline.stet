// The order of one client's jobs: which are still pending, and when the others begin and finish.
//
// A job is pending until the finish of every job that it's after is known. The last of those
// releases it, and it's then for the workstation to begin it.
//
// A copy's finish is known as soon as its last work is done, since only sleeps can follow that. So
// the times here may be still to come.
import ./workload { Copies, Ending, Job, are_in_order, jobs_by_slot }

// When one job's copies finish.
type Finishes {
  working: Int,     // the copies whose finish isn't known yet
  latest: Int = 0,  // of the other copies' finishes
  times: ProofOnly<List<Int?>>,
}
  claim @working == @times.count(time => time is none)
  claim every time in @times { (time else 0) <= @latest }
  claim @latest >= 0 and (@working == @times.size and @latest == 0 or @times.has(@latest))

fn Finishes.new(copies: Copies) -> Finishes {
  claim result.times.size == copies and every time in result.times { time is none }

  Finishes { working: copies, times: proof_only(range_list(0, copies).map(_ => none)) }
}

fn Finishes.record(edit self, at: Int, time: Int) {
  proved require 0 <= at < @times.size and @times[at] is none and time >= 0
  claim @times == (old @times).with_item_at(at, time)
  claim @working == old @working - 1 and @latest >= time

  @working -= 1
  @latest = max(@latest, time)
  @times = proof_only(@times.with_item_at(at, time))
}

data Progress {
  first_slot: Int,  // A job's copies have consecutive slots.
  ending: Ending,   // This is worked out once, since a job may have many copies and many steps.
  finishes: Finishes,
  cleared: Int = 0,           // how many of its `after`s, from the first, have a known finish
  followers: List<Int> = [],  // the jobs that are after this one
}

// In the methods, `jobs` is the list that it was made from, and `job` is a position in that.
pub type Pipeline { pub readonly jobs: ProofOnly<List<Job>>, progress: List<Progress> }
  claim @progress.size == @jobs.size and are_in_order(@jobs)
  claim every job, own in @progress {
    own.first_slot == jobs_by_slot(@jobs[..job]).size
      and @jobs[job].ends_with(own.ending)
      and own.finishes.times.size == @jobs[job].copies
      and 0 <= own.cleared <= @jobs[job].after.size
      and every at in 0..own.cleared { @job_finish(@jobs[job].after[at]) is not none }
  }

  claim are_linked(@progress, @jobs, @jobs.size, [])

// Whether each job's followers are just those of the first `count` jobs that are after it, and the
// next one too if it's in `partly`.
spec fn are_linked(progress: [Progress], jobs: [Job], count: Int, partly: [Int]) -> Bool {
  count <= jobs.size and every earlier, own in progress {
    every later: Int {
      own.followers.has(later)
        == if later == count {
          partly.has(earlier)
        } else {
          0 <= later < count and jobs[later].after.has(earlier)
        }
    }
  }
}

spec fn are_new(progress: [Progress], jobs: [Job]) -> Bool {
  progress.size <= jobs.size and every job, own in progress {
    own.first_slot == jobs_by_slot(jobs[..job]).size
      and jobs[job].ends_with(own.ending)
      and own.cleared == 0
      and own.finishes.working == own.finishes.times.size == jobs[job].copies
      and every time in own.finishes.times { time is none }
  }
}

pub spec fn Pipeline.has_copy(self, job: Int, slot: Int) -> Bool {
  0 <= job < @jobs.size and @first_slot(job) <= slot < @first_slot(job) + @jobs[job].copies
}

pub spec fn Pipeline.job_finish(self, job: Int) -> Int? {
  if not 0 <= job < @progress.size or @progress[job].finishes.working != 0 { return none }
  @progress[job].finishes.latest
}

// What was recorded for the copy in this slot.
pub spec fn Pipeline.copy_finish(self, job: Int, slot: Int) -> Int? {
  if @has_copy(job, slot) { @progress[job].finishes.times[slot - @first_slot(job)] } else { none }
}

pub spec fn Pipeline.is_pending(self, job: Int) -> Bool {
  any earlier in @jobs[job].after { @job_finish(earlier) is none }
}

// When the job begins, if it isn't pending.
pub spec fn Pipeline.begin_of(self, job: Int) -> Int {
  @latest_of(@jobs[job].after, @jobs[job].start else 0)
}

spec fn Pipeline.latest_of(self, after: [Int], start: Int) -> Int {
  claim result >= start and every earlier in after { (@job_finish(earlier) else start) <= result }
  claim result == start or any earlier in after { @job_finish(earlier) == result }

  last = after.last() else return start
  max(@latest_of(after[..after.size - 1], start), @job_finish(last) else start)
}

pub spec fn Pipeline.is_new(self) -> Bool {
  every job in 0..@jobs.size {
    @job_finish(job) is none and every slot: Int { @copy_finish(job, slot) is none }
  }
}

pub fn Pipeline.new(jobs: [Job]) -> Pipeline {
  proved require are_in_order(jobs)
  claim identical(result.jobs, jobs) and result.is_new()

  var progress = List<Progress>(), first_slot = 0
  progress.reserve(jobs.size)
  for index, job in jobs {
    invariant progress.size == index and are_new(progress, jobs)
    invariant first_slot == jobs_by_slot(jobs[..index]).size

    progress.push(Progress { first_slot, ending: job.ending(), finishes: Finishes.new(job.copies) })
    first_slot += job.copies
  }

  for index, job in jobs {
    invariant are_linked(progress, jobs, index, [])

    for at, earlier in job.after {
      invariant are_linked(progress, jobs, index, job.after[..at])

      progress[earlier].followers.push(index)
    }
  }

  Pipeline { jobs: proof_only(jobs), progress }
}

pub fn Pipeline.first_slot(self, job: Int) -> Int { @progress[job].first_slot }

pub fn Pipeline.ending(self, job: Int) -> Ending {
  claim 0 <= job < @jobs.size and @jobs[job].ends_with(result)

  @progress[job].ending
}

// Returns none until every copy's finish has been recorded.
pub fn Pipeline.finish(self, job: Int) -> Int? {
  claim result == @job_finish(job)

  finishes = @progress[job].finishes
  if finishes.working == 0 { finishes.latest } else { none }
}

// Returns none while the job is pending.
pub fn Pipeline.begin(self, jobs: [Job], job: Int) -> Int? {
  proved require identical(jobs, @jobs)
  claim result == if @is_pending(job) { none } else { @begin_of(job) }

  var latest: Int = jobs[job].start else 0
  for earlier in jobs[job].after { latest = max(latest, try @finish(earlier)) }

  latest
}

// Records when the copy in this slot finishes, and returns the jobs that this releases.
pub fn Pipeline.finish_copy(edit self, jobs: [Job], job: Int, slot: Int, time: Int) -> List<Int> {
  proved require identical(jobs, @jobs) and time >= 0
  proved require @has_copy(job, slot) and @copy_finish(job, slot) is none
  claim @has_recorded(old self, job, slot, time) and @has_released(old self, result)
  claim every at, later in result { not result[..at].has(later) }

  edit own = @progress[job]
  own.finishes.record(slot - own.first_slot, time)
  if own.finishes.working > 0 { return [] }

  var released = List<Int>()
  followers = copy own.followers
  spec recorded = self
  for at, follower in followers {
    invariant @has_finishes_of(recorded)
    invariant every later: Int {
      released.has(later) == (followers[..at].has(later) and not recorded.is_pending(later))
    }

    invariant every later in 0..jobs.size {
      if (old self).is_pending(later) {
        released.has(later) == (@progress[later].cleared == jobs[later].after.size)
      }
    }

    invariant every index, later in released { not released[..index].has(later) }

    if @check_off(jobs[follower].after, follower) { released.push(follower) }
  }

  released
}

// Whether this copy's finish has been recorded, and no other's has changed.
pub spec fn Pipeline.has_recorded(self, before: Pipeline, job: Int, slot: Int, time: Int) -> Bool {
  identical(@jobs, before.jobs) and before.has_copy(job, slot) and every other, own in @progress {
    times = before.progress[other].finishes.times
    own.first_slot == before.first_slot(other)
      and if other == job {
        own.finishes.times == times.with_item_at(slot - before.first_slot(job), time)
      } else {
        identical(own.finishes, before.progress[other].finishes)
      }
  }
}

// Whether these are just the jobs that were pending, and no longer are.
pub spec fn Pipeline.has_released(self, before: Pipeline, released: [Int]) -> Bool {
  every job: Int {
    released.has(job) == (0 <= job < @jobs.size and before.is_pending(job) and not @is_pending(job))
  }
}

spec fn Pipeline.has_finishes_of(self, before: Pipeline) -> Bool {
  identical(@jobs, before.jobs)
    and every job, own in @progress { identical(own.finishes, before.progress[job].finishes) }
}

// Checks off the `after`s whose finish is known, and returns true if that took the job's last one.
// It goes on from where the last call stopped, so a job that's after a million others doesn't look
// at all of them each time.
fn Pipeline.check_off(edit self, after: [Int], job: Int) -> Bool {
  proved require 0 <= job < @jobs.size and after == @jobs[job].after
  claim @has_finishes_of(old self)
  claim result == ((old @progress)[job].cleared < after.size and not (old self).is_pending(job))
  claim (@progress[job].cleared == after.size) == not (old self).is_pending(job)
  claim every other, own in @progress {
    other == job or own.cleared == (old @progress)[other].cleared
  }

  var cleared = @progress[job].cleared
  if cleared == after.size { return false }
  while cleared < after.size and @finish(after[cleared]) is not none { cleared += 1 }

  @progress[job].cleared = cleared
  cleared == after.size
}

// A job's finish is known once all its copies' are, and is the latest of them.
pub proof fn job_finishes_with_its_last_copy(pipeline: Pipeline, job: Int) {
  require 0 <= job < pipeline.jobs.size

  spec first = pipeline.first_slot(job)
  spec end = first + pipeline.jobs[job].copies
  claim if pipeline.job_finish(job) is some(time) {
    (every slot in first..end { pipeline.copy_finish(job, slot) is some(own) and own <= time })
      and any slot in first..end { pipeline.copy_finish(job, slot) == time }
  } else {
    any slot in first..end { pipeline.copy_finish(job, slot) is none }
  }
}

// Recording a finish keeps the begin of a job that wasn't pending, and a job that it releases
// begins no earlier than that finish.
pub proof fn begins_are_kept(
  before: Pipeline,
  now: Pipeline,
  job: Int,
  slot: Int,
  time: Int,
  later: Int,
) {
  require before.has_copy(job, slot), before.copy_finish(job, slot) is none
  require now.has_recorded(before, job, slot, time), 0 <= later < before.jobs.size
  claim if not before.is_pending(later) {
    not now.is_pending(later) and now.begin_of(later) == before.begin_of(later)
  }

  claim if before.is_pending(later) and not now.is_pending(later) { now.begin_of(later) >= time }
}

// A job's copies are in just the slots that the workload gives it.
pub proof fn copies_have_their_slots(pipeline: Pipeline, job: Int, slot: Int) {
  require 0 <= job < pipeline.jobs.size

  spec positions = jobs_by_slot(pipeline.jobs)
  claim pipeline.has_copy(job, slot) == (0 <= slot < positions.size and positions[slot] == job)

  slots_are_consecutive(pipeline.jobs, pipeline.jobs.size, job, slot)
}

proof fn slots_are_consecutive(jobs: [Job], count: Int, job: Int, slot: Int) {
  require 0 <= job < count <= jobs.size

  spec positions = jobs_by_slot(jobs[..count])
  spec first = jobs_by_slot(jobs[..job]).size
  claim (first <= slot < first + jobs[job].copies)
    == (0 <= slot < positions.size and positions[slot] == job)

  if job < count - 1 { slots_are_consecutive(jobs, count - 1, job, slot) }
}
