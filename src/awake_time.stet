// Works out how long each job has had at least one copy awake.
import ./workload { Client }

// `total` is up to date as of `since`.
data Stopwatch { awake: Int = 0, since: Int = 0, total: Int = 0 }

// The clients' stopwatches are laid end to end, and `firsts` has where each client's begin.
pub type AwakeTime { firsts: List<Int>, stopwatches: List<Stopwatch> }

pub fn AwakeTime.new(clients: [Client]) -> AwakeTime {
  var firsts = List<Int>(), count = 0
  for client in clients {
    firsts.push(count)
    count += client.jobs.size
  }

  AwakeTime { firsts, stopwatches: List.filled(count, Stopwatch {}) }
}

// A copy that woke during a turn is only recorded after it, in the order of waking. If another copy
// fell asleep at the end of that turn, the time up to then has already been counted.
pub fn AwakeTime.wake_copy(edit self, client: Int, job: Int, time: Int) {
  edit watch = @stopwatches[@firsts[client] + job]
  if watch.awake == 0 { watch.since = max(watch.since, time) }
  watch.awake += 1
}

// Records that a copy has fallen asleep, or finished.
pub fn AwakeTime.stop_copy(edit self, client: Int, job: Int, now: Int) {
  edit watch = @stopwatches[@firsts[client] + job]
  watch = Stopwatch { awake: watch.awake - 1, since: now, total: watch.total_at(now) }
}

pub fn AwakeTime.of_job(self, client: Int, job: Int, now: Int) -> Int {
  @stopwatches[@firsts[client] + job].total_at(now)
}

fn Stopwatch.total_at(self, now: Int) -> Int {
  if @awake > 0 { @total + now - @since } else { @total }
}
