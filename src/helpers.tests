import ./parser
import ./workload { Span }
import ./workstation { Workstation }

// In these tests' workloads, a semicolon stands for a new line.
pub fn started(workload: Str, end: Span) -> Workstation {
  Workstation.new(parser.parse(workload.replace(";", "\n")), end, 1)
}

pub fn finished(workload: Str, end: Span) -> Workstation {
  var station = started(workload, end)
  while station.next_turn() is not none {}
  station
}

pub fn actual_time(station: Workstation, client: Int) -> Int {
  station.tasks[client].sum(task => task.actual)
}
