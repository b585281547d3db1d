// When each sleeping task is to wake.
import ./kernel { TaskId }

pub data Alarm { time: Int, task: TaskId }

pub type Alarms {
  heap: Heap<Alarm> = Heap(),
  times: ProofOnly<SpecMap<TaskId, Int>> = proof_only(SpecMap()),
}
  claim is_heap(@heap.items(), rings_first)
  claim every alarm: Alarm {
    @heap.items().count_of(alarm) == if @times.get(alarm.task) == alarm.time { 1 } else { 0 }
  }

pub spec fn Alarms.time_of(self, task: TaskId) -> Int? { @times.get(task) }

pub fn Alarms.new() -> Alarms {
  claim every task: TaskId { result.time_of(task) is none }

  Alarms {}
}

// Returns the alarm that rings first.
pub fn Alarms.first(self) -> Alarm? {
  claim if result is some(first) { @time_of(first.task) == first.time }
  claim every task: TaskId {
    if @time_of(task) is some(time) { result is some(first) and first.time <= time }
  }

  // Every task's alarm is in the heap, and none there comes before the root.
  proof heap_root_is_minimum(@heap.items(), rings_first)
  prove every task: TaskId {
    if @time_of(task) is some(time) { @heap.items().count_of(Alarm { time, task }) == 1 }
  }

  try @heap.peek()
}

pub fn Alarms.set(edit self, task: TaskId, time: Int) {
  proved require @time_of(task) is none
  claim every other: TaskId {
    @time_of(other) == if other == task { time } else { (old self).time_of(other) }
  }

  @heap.push(Alarm { time, task }, rings_first)
  @times = proof_only(@times.with_entry(task, time))
}

// Removes and returns an alarm that has rung by now, if there is one.
pub fn Alarms.take_due(edit self, now: Int) -> Alarm? {
  claim if result is some(due) { due.time <= now and (old self).time_of(due.task) == due.time }
  claim every task: TaskId {
    @time_of(task) == if result?.task == task { none } else { (old self).time_of(task) }
  }

  claim every task: TaskId {
    if result is none and @time_of(task) is some(time) { time > now }
  }

  first = try @first()
  if first.time > now { return none }
  @heap.pop(rings_first)
  @times = proof_only(@times.without(first.task))
  first
}

fn rings_first(a: Alarm, b: Alarm) -> Bool { a.time < b.time }
