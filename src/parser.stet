// Reads a workload file, whose format is in README.md.
import cli
import time
import unicode
import ./currency { Tickets, TurnLength, max_holding, max_issued }
import ./workload { Client, Job, Percent, Service, Span, Step, Workload, max_tasks, span_of }

pub data InvalidLine { number: Int, problem: Text }

data Problem { message: Text }

// The workload so far, and what's needed to check the next line against it.
type Parser {
  workload: Workload = Workload {},
  has_quantum: Bool = false,
  service_positions: Map<Text, Int> = Map(),
  client_names: Set<Text> = Set(),
  task_count: Int = 0,
  base_tickets: Int = 0,
  // These two are about the latest client.
  job_positions: Map<Text, Int> = Map(),
  client_tickets: Int = 0,
}
  claim @workload.is_valid()
  claim if @workload.clients.last() is some(client) { @client_tickets == client.most_issued() }

pub fn parse(text: Str) -> Workload fails InvalidLine {
  claim if succeeds { result.is_valid() }

  var parser = Parser {}
  for index, line in text.trim_prefix("\u{feff}").lines() {
    parser.add_line(without_comment(line)) catch problem {
      fail InvalidLine { number: index + 1, problem: problem.message }
    }
  }

  parser.workload
}

// An editor may show any line break as a new line, and a comment would swallow what's on that one.
fn without_comment(line: Str) -> Str {
  if unicode.trim(line).chars.any(is_line_break) {
    fail Problem {
      message: "a line has to end with LF or CR LF, and not another kind of line break",
    }
  }

  line.cut('#').0
}

fn is_line_break(c: Char) -> Bool { c is '\n'..='\r' | '\u{85}' | '\u{2028}' | '\u{2029}' }

fn Parser.add_line(edit self, line: Str) {
  (head, steps) = line.cut(':')
  match (head.words().list(), steps) {
    ([], none) => {}
    (["quantum", length], none) => @set_quantum(length)
    (["quantum", ..], _) => fail expected("quantum TIME")
    (["service", name], none) => @add_service(Service { name: parse_name(name) })
    (["service", name, "serial"], none) =>
      @add_service(Service { name: parse_name(name), is_serial: true })
    (["service", ..], _) => fail expected("service NAME, or service NAME serial")
    (["client", name, backing], none) => @add_client(parse_name(name), parse_tickets(backing))
    (["client", ..], _) => fail expected("client NAME BASE_TICKETS")
    (["task", _, ..], some(list)) =>
      @add_job(parse_job(head.words().list()[1..], list, @service_positions, @job_positions))
    (["task", ..], _) => fail expected("task NAME: STEP, STEP")
    else => fail Problem { message: "a line begins with quantum, service, client or task" }
  }
}

fn Parser.set_quantum(edit self, word: Str) {
  if @has_quantum { fail Problem { message: "the quantum is already set" } }
  @workload.quantum = TurnLength.of(parse_span(word))
    else fail Problem { message: "the quantum can't be longer than 1s" }
  @has_quantum = true
}

fn Parser.add_service(edit self, take service: Service) {
  if @service_positions.has(service.name) { fail name_taken("service", service.name) }
  @service_positions[service.name] = @workload.services.size
  @workload.services.push(service)
}

fn Parser.add_client(edit self, name: Str, backing: Tickets) {
  if @client_names.has(name) { fail name_taken("client", name) }
  @client_names.add(name)
  add_within(edit @base_tickets, backing, max_issued, "base tickets")
  @workload.clients.push(Client { name, backing })
  @job_positions = Map()
  @client_tickets = 0
}

fn Parser.add_job(edit self, take job: Job) {
  proved require job.has_work()

  if @workload.clients.is_empty() { fail Problem { message: "a task needs a client above it" } }
  if @job_positions.has(job.name) { fail name_taken("task", job.name) }
  edit jobs = @workload.clients[@workload.clients.size - 1].jobs
  for earlier in job.after {
    if jobs[earlier].rounds is none { fail never_finishes(jobs[earlier].name) }
  }

  add_within(edit @task_count, job.copies, max_tasks, "tasks")
  add_within(edit @client_tickets, job.most_tickets(), max_issued, "tickets in one currency")
  @job_positions[job.name] = jobs.size
  jobs.push(job)
}

fn name_taken(kind: Str, name: Str) -> Problem {
  Problem { message: "there's already a {kind} named '{name}'" }
}

fn never_finishes(name: Str) -> Problem {
  Problem { message: "'{name}' has no rounds, so it would never finish" }
}

fn add_within(edit count: Int, more: Int, limit: Int, things: Str) {
  if count + more > limit {
    fail Problem { message: "there can't be more than {limit.with_commas()} {things}" }
  }

  count += more
}

// The words are the task's name, and then pairs of an option and its value.
fn parse_job(words: [Str], step_list: Str, services: Map<Text, Int>, jobs: Map<Text, Int>) -> Job {
  require words.size >= 1
  claim if succeeds { result.has_work() }

  steps = step_list.split(',').map(step => parse_step(step, services))
  var job = Job { name: parse_name(words[0]), steps }
  if not job.steps.any(step => step.is_work()) {
    fail Problem { message: "a task needs a step that uses the processor" }
  }

  var given = Set<Text>()
  for option in words[1..].chunks(2) {
    match option {
      ["copies", count] => job.copies = parse_count(count, max_tasks)
      ["tickets", count] => job.tickets = parse_tickets(count)
      ["start", delay] => job.start = parse_start(delay)
      ["rounds", count] => job.rounds = parse_count(count, Int.max_value())
      ["due", deadline] => job.due = parse_span(deadline)
      ["after", name] => job.after.push(parse_earlier_job(name, jobs))
      else => fail expected(
        "copies N, tickets N, start TIME, rounds N, after NAME or due TIME",
        option.join(" "),
      )
    }

    key: Text = if option[0] == "after" { option.join(" ") } else { option[0] }
    if given.has(key) { fail Problem { message: "'{key}' is given twice" } }
    given.add(key)
  }

  if job.due is not none and job.rounds is none { fail never_finishes(job.name) }
  job
}

fn parse_earlier_job(name: Str, jobs: Map<Text, Int>) -> Int {
  jobs.get(name)
    else fail Problem { message: "this client has no task named '{name}' above this line" }
}

fn parse_step(text: Str, services: Map<Text, Int>) -> Step {
  match text.words().list() {
    ["run", length] => :run(parse_span(length))
    ["sleep", length] => :sleep(parse_span(length))
    ["tickets", share] if share.ends_with("%") => :keep(parse_percent(share))
    ["tickets", count] => :hold(parse_tickets(count))
    ["call", name, work] => {
      service = services.get(name)
        else fail Problem { message: "there's no service named '{name}' above this line" }
      :call(service, parse_span(work))
    }
    else =>
      fail expected("run TIME, sleep TIME, call SERVICE TIME, tickets N or tickets N%", text.trim())
  }
}

// A report puts a slash between a client's name and a task's.
fn parse_name(word: Str) -> Str {
  if word.chars.any(c => c == '/' or c == ',' or c.is_unsafe_to_print()) {
    fail Problem { message: "a name can't have a slash, a comma or a control character" }
  }

  // Words are only split at ASCII spaces, so any other would join the next word to the name.
  if word.chars.any(c => c.is_space()) {
    fail Problem {
      message: "a name has to be one word, but this has a special space in it, "
        + "such as a no-break space",
    }
  }

  word
}

fn parse_tickets(word: Str) -> Tickets { parse_count(word, max_holding) }

fn parse_percent(word: Str) -> Percent {
  if word.trim_suffix("%").parse_digits(10) is some(number)
      and Percent.of(number) is some(percent) {
    return percent
  }

  fail expected("a whole percentage from 1% to 100%", word)
}

fn parse_count(word: Str, limit: Int) -> Int {
  if word.parse_digits(10) is some(count) and 1 <= count <= limit { return count }
  fail expected("a number from 1 to {limit.with_commas()}", word)
}

// Returns none for a task that starts at once.
fn parse_start(word: Str) -> Span? {
  if exact_duration(word) is some(duration) {
    if duration == 0s { return none }
    if span_of(duration) is some(span) { return span }
  }

  fail expected("a time in whole milliseconds, such as 0s, 5ms or 1.5s", word)
}

fn parse_span(word: Str) -> Span {
  if exact_duration(word) is some(duration) and span_of(duration) is some(span) { return span }
  fail expected("a positive time in whole milliseconds, such as 5ms or 1.5s", word)
}

data TimeOperand { length: Duration }

TimeOperand is cli.Cli { length as "TIME" }

// time.parse_duration drops whatever is finer than a microsecond. The command line's reader takes
// the same formats and refuses such a time, but it's 15 times slower, so the usual ones skip it.
fn exact_duration(word: Str) -> Duration? {
  if is_plain_time(word) { return time.parse_duration(word) }
  operand = cli.parse<TimeOperand>("lottery", ["--", word]) catch _ { return none }
  operand.length
}

// Whether the word is one number of ms, s, m or h, with at most three decimals. That has nothing
// finer than a microsecond.
fn is_plain_time(word: Str) -> Bool {
  (whole, decimals) = word.trim_suffix("s").trim_suffix("m").trim_suffix("h").cut('.')
  fraction = decimals else ""
  fraction.size <= 3 and [whole, fraction].all(part => part.bytes.all(byte => byte.is_digit()))
}

fn expected(form: Str, found: Str? = none) -> Problem {
  if found is some(text) {
    return Problem { message: "expected {form}, but found '{text}'" }
  }

  Problem { message: "expected {form}" }
}
