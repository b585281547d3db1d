// Puts a simulation into words and tables.
import unicode
import ./workstation { Workstation }

pub fn summary(station: Workstation) -> Text {
  turns = station.tasks.sum(tasks => tasks.sum(task => task.turns))
  "Simulated {seconds(station.now)} in {turns.with_noun("turn", "turns")}, "
    + "and was idle for {seconds(station.idle)}.\n"
}

pub fn clients(station: Workstation) -> Text {
  var rows: List<List<Text>> = [
    [
      "client", "backing", "tasks", "turns", "expected", "actual", "off by", "share", "on loan",
      "for others",
    ],
  ]
  for index, client in station.workload.clients {
    tasks = station.tasks[index]
    actual = tasks.sum(task => task.actual)
    expected = station.expected_by_client(index)
    rows.push([
      client.name,
      client.backing.with_commas(),
      tasks.size.with_commas(),
      tasks.sum(task => task.turns).with_commas(),
      seconds(expected),
      seconds(actual),
      difference(actual, expected),
      percent(actual, station.busy()),
      seconds(tasks.sum(task => task.on_loan)),
      seconds(tasks.sum(task => task.for_others)),
    ])
  }

  format_table(rows, 1)
}

pub fn services(station: Workstation) -> Text {
  var rows: List<List<Text>> = [["service", "calls", "time", "share"]]
  for index, server in station.servers {
    rows.push([
      station.workload.services[index].name,
      server.calls_done.with_commas(),
      seconds(server.time),
      percent(server.time, station.busy()),
    ])
  }

  format_table(rows, 1)
}

// The first columns hold words, and the rest hold numbers.
fn format_table(rows: [List<Text>], word_columns: Int) -> Text {
  alignments =
    List.filled_by(rows[0].size, at => if at < word_columns { unicode.Align.left } else { :right })
  unicode.format_table(rows, alignments)
}

fn seconds(ms: Int) -> Text { "{(ms / 1000).with_commas()}.{(ms % 1000).zero_pad(3)}s" }

fn percent(part: Int, whole: Int) -> Text {
  if whole == 0 { "-" } else { "{(100.0 * F64(part) / F64(whole)).to_fixed(1)}%" }
}

fn difference(actual: Int, expected: Int) -> Text {
  if expected == 0 { return "-" }
  sign = if actual > expected { "+" } else if actual < expected { "-" } else { "" }
  "{sign}{percent((actual - expected).abs(), expected)}"
}

expect difference(1025, 1000) == "+2.5%"
  and difference(0, 8) == "-100.0%"
  and difference(5, 0) == "-"
