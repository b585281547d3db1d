// The order of one client's jobs: which are still held, and when the others begin and finish.
//
// A copy's finish is known as soon as its last work is done, since only sleeps can follow that. So
// the times here may be still to come.
import ./workload { Job }

data Progress {
  first_slot: Int,            // A job's copies have consecutive slots.
  working: Int,               // the copies that still have work to do
  latest_finish: Int = 0,     // of the other copies
  cleared: Int = 0,           // how many of its `after`s, from the first, have a known finish
  followers: List<Int> = [],  // the jobs that are after this one
}

// In the methods, `jobs` is the list that it was made from, and `job` is a position in that.
pub type Pipeline { progress: List<Progress> }

pub fn Pipeline.new(jobs: [Job]) -> Pipeline {
  var progress = List<Progress>(), first_slot = 0
  progress.reserve(jobs.size)
  for index, job in jobs {
    progress.push(Progress { first_slot, working: job.copies })
    first_slot += job.copies
    for earlier in job.after { progress[earlier].followers.push(index) }
  }

  Pipeline { progress }
}

pub fn Pipeline.first_slot(self, job: Int) -> Int { @progress[job].first_slot }

// Returns none while any of the job's copies has work to do.
pub fn Pipeline.finish(self, job: Int) -> Int? {
  if @progress[job].working == 0 { @progress[job].latest_finish } else { none }
}

// Returns none while the job is held.
pub fn Pipeline.begin(self, jobs: [Job], job: Int) -> Int? {
  var latest: Int = jobs[job].start else 0
  for earlier in jobs[job].after { latest = max(latest, try @finish(earlier)) }
  latest
}

// Records when one copy finishes, and returns the jobs that this releases.
pub fn Pipeline.finish_copy(edit self, jobs: [Job], job: Int, time: Int) -> List<Int> {
  edit own = @progress[job]
  own.working -= 1
  own.latest_finish = max(own.latest_finish, time)
  if own.working > 0 { return [] }

  var released = List<Int>()
  for follower in copy own.followers {
    if @release(jobs[follower].after, follower) { released.push(follower) }
  }

  released
}

// Returns true if the job was held, and no longer is. It goes on from where the last call stopped,
// so a job that's after a million others doesn't look at all of them each time.
fn Pipeline.release(edit self, after: [Int], job: Int) -> Bool {
  var cleared = @progress[job].cleared
  if cleared == after.size { return false }
  while cleared < after.size and @finish(after[cleared]) is not none { cleared += 1 }
  @progress[job].cleared = cleared
  cleared == after.size
}
