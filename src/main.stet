// The command: reads a workload, simulates it and prints the report.
import cli
import io
import system
import ./parser
import ./report
import ./workload { span_of }
import ./workstation { Workstation }

// Only the workload and the options can decide what's printed.
claim never uses Clock
claim never uses Random
claim never uses Env.get

// Shares a simulated workstation among clients by lottery, and reports the time that each one got.
data Options {
  file: cli.FileOrDash,  // the workload, or - for standard input
  length: Length = 60s,  // how much time to simulate
  seed: u64 = 1,         // the same seed gives the same draws
  jobs: Bool,            // also report when every job began and finished
  tasks: Bool,           // also report on every task
  trace: Bool,           // print every turn before the report
}

type Length = Duration where span_of(it) is not none, "must be a positive number of milliseconds"

Options is cli.Cli {
  file as "WORKLOAD", length as "--for TIME", seed as "--seed N"
}

fn simulate_and_print(edit station: Workstation, options: Options, print: fn([u8]) fails io.Error) {
  proved require station.is_settled() and station.is_in_order()

  while station.next_turn() is some(turn) {
    if options.trace { print(report.trace_line(station, turn)) }
  }

  if options.trace { print("\n") }
  print(report.summary(station))
  print("\n{report.clients(station)}")
  if not station.servers.is_empty() { print("\n{report.services(station)}") }
  if options.jobs { print("\n{report.jobs(station)}") }
  if options.tasks { print("\n{report.every_task(station)}") }
}

fn complain(exit_code: u8, message: Str) -> u8 {
  io.report(exit_code, "lottery: {system.unquoted_line(message)}")
}

fn main() -> u8 {
  options = cli.read<Options>("lottery") catch e { return cli.report(e) }
  input = io.reader_or_stdin(options.file.path()).read_all() catch e { return complain(2, "{e}") }
  text = input.utf8() else return complain(1, "the workload isn't UTF-8")
  parsed = parser.parse(text) catch e { return complain(1, "line {e.number}: {e.problem}") }
  end = span_of(options.length) else panic("a Length is a whole number of milliseconds")
  var station = Workstation.new(parsed, end, options.seed)
  io.with_stdout(print => simulate_and_print(edit station, options, print)) catch e {
    return complain(3, "the output is incomplete: {e.text()}")
  }

  0
}
