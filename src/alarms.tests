test "each alarm rings once, when it's due, and the earliest first" (times: List<u8>, now: u8) {
  var alarms = Alarms.new(), rung = List<Alarm>()
  for slot, time in times { alarms.set(TaskId { client: 0, slot }, time) }
  while alarms.take_due(now) is some(alarm) { rung.push(alarm) }

  expect rung.map(alarm => alarm.time)
    == times.filter(time => time <= now).sorted().map(t => Int(t))
  expect rung.all(alarm => times[alarm.task.slot] == alarm.time)
  expect Set.of(rung.map(alarm => alarm.task)).size == rung.size
  expect alarms.first()?.time == times.filter(time => time > now).min().map(time => Int(time))
}
