import ./helpers { unknown_step_message }

fn problem_in(text: Str) -> Text {
  _ = parse(text) catch e { return "{e.number}: {e.problem}" }
  "no problem"
}

const every_part = """
  # A comment: anything goes.
  quantum 20ms
  service cache
  service signer serial

  client acme 300  # the largest
    task build copies 4 tickets 50 start 1.5s rounds 3: run 40ms, sleep 1m, tickets 7
  client zoë 1
    task build: call signer 1ms, tickets 50%
  """

test "every part of the format is read" {
  build = Job {
    name: "build",
    copies: 4,
    tickets: 50,
    start: 1500,
    rounds: 3,
    steps: [:run(40), :sleep(60_000), :hold(7)],
  }

  expect parse(every_part) == Workload {
    quantum: 20,
    services: [Service { name: "cache" }, Service { name: "signer", is_serial: true }],
    clients: [
      Client { name: "acme", backing: 300, jobs: [build] },
      Client {
        name: "zoë",
        backing: 1,
        jobs: [Job { name: "build", steps: [:call(1, 1), :keep(50)] }],
      },
    ],
  }
}

test "a file from Windows reads the same" {
  expect parse("\u{feff}" + every_part.replace("\n", "\r\n")) == parse(every_part)
}

// These are all the line breaks in Unicode, which an editor may show as the start of a new line.
test "however a line ends, the next one is read or the file is refused" {
  ending = each("\n", "\r\n", "\r", "\u{b}", "\u{c}", "\u{85}", "\u{2028}", "\u{2029}")
  lines = every_part.lines()
  at = each(1..lines.size)
  comment = each("", "#", " # a comment")
  text = "{lines[..at].join("\n")}{comment}{ending}{lines[at..].join("\n")}"
  workload = parse(text) catch e {
    expect not ending.ends_with("\n") and e.number == at
    return
  }

  expect workload == parse(every_part)
}

test "a comment can't hide the lines after a lone CR" {
  expect problem_in("client a 1\n# The second.\rclient b 1\rtask t: run 1ms\r")
    == "2: a line has to end with LF or CR LF, and not another kind of line break"
}

test "a mistake is reported with its line" {
  expect problem_in("\nclint a 1") == "2: a line begins with quantum, service, client or task"
  expect problem_in("quantum") == "1: expected quantum TIME"
  expect problem_in("quantum 1001ms") == "1: the quantum can't be longer than 1s"
  expect problem_in("quantum 1s\nquantum 1s") == "2: the quantum is already set"
  expect problem_in("service") == "1: expected service NAME, or service NAME serial"
  expect problem_in("service s\nservice s") == "2: there's already a service named 's'"
  expect problem_in("client a") == "1: expected client NAME BASE_TICKETS"
  expect problem_in("client a 1\nclient a 2") == "2: there's already a client named 'a'"
  expect problem_in("task t: run 1ms") == "1: a task needs a client above it"
  expect problem_in("client a 1\ntask t: run 1s\ntask t: run 2s")
    == "3: there's already a task named 't'"
  expect problem_in("client {each("a/b", "a,b", "\u{1b}[2J")} 1")
    == "1: a name can't have a slash, a comma or a control character"
}

fn task_problem(line: Str) -> Text { problem_in("client a 1\n{line}").trim_prefix("2: ") }

test "a mistake in a task is named" {
  expect task_problem("task t run 1ms") == "expected task NAME: STEP, STEP"
  expect task_problem("task t: sleep 1ms") == "a task needs a step that uses the processor"
  expect task_problem("task t: run 1ms, walk 2ms") == unknown_step_message("walk 2ms")
  expect task_problem("task t: call s 1ms") == "there's no service named 's' above this line"
  expect task_problem("task t copies: run 1ms")
    == "expected copies N, tickets N, start TIME, rounds N, after NAME or due TIME, but found 'copies'"
  expect task_problem("task t copies 2 copies 3: run 1ms") == "'copies' is given twice"
}

const readme: [u8] = embed "../README.md"

// Returns the choices in a list such as "a, b or c".
fn choices_in(list: Str) -> List<Text> {
  list.replace(" or ", ", ").split_text(", ").map(item => copy item)
}

fn forms_offered(line: Str) -> List<Text> {
  choices_in(task_problem(line).trim_prefix("expected ").cut_text(", but found").0)
}

test "a wrong step or option is answered with just those that the README gives" {
  lines = readme.utf8_lossy().lines()
  header = lines.find_where(line => line.starts_with("| Step |")) else panic("no table of steps")
  rows = lines[header + 2..].split_where(line => line.is_empty()).first() else panic("no rows")
  steps: List<Text> = rows.map(row => row.cut('`').1?.cut('`').0 else "")
  expect forms_offered("task t: halve").sorted() == steps.sorted()

  task_row = lines.first_where(line => line.starts_with("| `task NAME")) else panic("no task row")
  quoted = task_row.cut_text("The options are").1?.split('`').list() else panic("no options")
  options: List<Text> = List.filled_by(quoted.size / 2, at => quoted[2 * at + 1])
  expect forms_offered("task t twice: run 1ms").sorted() == options.sorted()
}

test "after names jobs of its own client, in any order with the other options" {
  workload = parse(
    "client a 1\ntask y rounds 1: run 1ms\n"
      + "client b 1\ntask x rounds 1: run 1ms\ntask after rounds 1: run 1ms\ntask y rounds 1: run 1ms\n"
      + "task z after y copies 2 after after start 1s after x: run 1ms"
  )

  expect workload.clients[1].jobs[3]
    == Job { name: "z", copies: 2, start: 1000, after: [2, 1, 0], steps: [:run(1)] }
}

test "an after that can't be met is reported with its line" {
  above = "client a 1\ntask lib rounds 1: run 1ms\n"
    + "client b 1\ntask watch: run 1ms\ntask app rounds 1: run 1ms\n"
  for name in ["lib", "a/lib", "t", "below"] {
    expect problem_in("{above}task t rounds 1 after {name}: run 1ms\ntask below rounds 1: run 1ms")
      == "6: this client has no task named '{name}' above this line"
  }

  expect problem_in("{above}task t after app after watch: run 1ms")
    == "6: 'watch' has no rounds, so it would never finish"
  expect problem_in("{above}task t after app copies 2 after app: run 1ms")
    == "6: 'after app' is given twice"
}

test "a job has at most one due, and only if it has rounds" {
  expect parse("client a 1\ntask t due 1.5s rounds 2: run 1ms").clients[0].jobs[0].due == 1500
  expect task_problem("task t due 1s: run 1ms") == "'t' has no rounds, so it would never finish"
  expect task_problem("task t due 1s rounds 1 due 2s: run 1ms") == "'due' is given twice"
}

// Each of Unicode's spaces is put between each run of up to five words.
test "whatever space is between words, they're read as words or the file is refused" {
  words = every_part.split(' ').list()
  for code in 0..=0x10ffff {
    space = Char.of(u32(code)) else continue
    if not space.is_space() or space == '\n' { continue }
    for first in 0..words.size {
      for last in first + 1..min(first + 5, words.size) {
        joined = words[first..=last].join("{space}")
        text = "{words[..first].join(" ")} {joined} {words[last + 1..].join(" ")}"
        workload = parse(text) catch _ {
          expect space != ' ' and space != '\t'
          continue
        }

        expect workload == parse(every_part)
      }
    }
  }
}

test "a no-break space can't turn a task's options into its name" {
  expect task_problem("task t\u{a0}copies\u{a0}4: run 1ms")
    == "a name has to be one word, but this has a special space in it, such as a no-break space"
}

test "a service's name and a task's are checked as a client's is" {
  name = each("a/b", "a,b", "\u{1b}[2J")
  problem = "a name can't have a slash, a comma or a control character"
  expect task_problem("service {name}{each("", " serial")}") == problem
  expect task_problem("task {name}: run 1ms") == problem
}

test "a number that's out of range is refused" {
  word = each("0", "-1", "1000001", "99999999999999999999", "many")
  problem = "expected a number from 1 to 1,000,000, but found '{word}'"
  expect problem_in("client a {word}") == "1: {problem}"
  expect task_problem("task t {each("copies", "tickets")} {word}: run 1ms") == problem
}

test "every whole percentage from 1 to 100 is a step" {
  for percent in 1..=100 {
    expect parse("client a 1\ntask t: tickets {percent}%, run 1ms").clients[0].jobs[0].steps
      == [:keep(percent), :run(1)]
  }
}

test "any other percentage is refused" {
  word = each("0%", "101%", "12.5%", "50.0%", "-5%", "+5%", "%", "50%%", "99999999999999999999%")
  expect task_problem("task t: run 1ms, tickets {word}")
    == "expected a whole percentage from 1% to 100%, but found '{word}'"
}

test "a percentage has its sign right after it, and only stands in a step" {
  expect task_problem("task t: run 1ms, tickets 50 %") == unknown_step_message("tickets 50 %")
  expect task_problem("task t: run 1ms, tickets %50")
    == "expected a number from 1 to 1,000,000, but found '%50'"
  expect task_problem("task t tickets 50%: run 1ms")
    == "expected a number from 1 to 1,000,000, but found '50%'"
}

test "a percentage step isn't work, and doesn't lower what counts toward a currency's limit" {
  expect task_problem("task t: tickets 50%") == "a task needs a step that uses the processor"
  expect task_problem("task t copies 1000 tickets 1000000: tickets 100%, run 1ms") == "no problem"
  expect task_problem("task t copies 1001 tickets 1000000: tickets 1%, run 1ms")
    == "there can't be more than 1,000,000,000 tickets in one currency"
}

test "a time has to be a positive number of milliseconds" {
  word = each("0ms", "-5ms", "1500us", "5", "99999999999999h")
  expect task_problem("task t: run {word}")
    == "expected a positive time in whole milliseconds, such as 5ms or 1.5s, but found '{word}'"
}

test "a task with start 0s starts at once" {
  expect parse("client a 1\ntask t start 0s: run 1ms") == parse("client a 1\ntask t: run 1ms")
}

test "a time isn't rounded down to a whole millisecond" {
  word = each("1.0005ms", "1.0000005ms", "1000001ns", "1000.5us", "1h0.0001us", "PT0.0010001S")
  expect task_problem("task t: run {word}")
    == "expected a positive time in whole milliseconds, such as 5ms or 1.5s, but found '{word}'"
}

type Place = quantum | start | due | run | sleep | call

// A workload that has this word in one of the places that take a time.
fn with_time(place: Place, word: Str) -> Text {
  "service s\nclient a 1\n" + match place {
    :quantum => "quantum {word}"
    :start => "task t start {word}: run 1ms"
    :due => "task t due {word} rounds 1: run 1ms"
    :run => "task t: run {word}"
    :sleep => "task t: run 1ms, sleep {word}"
    :call => "task t: call s {word}"
  }
}

fn bad_time(place: Place, word: Str) -> Text {
  if place is :start {
    return "3: expected a time in whole milliseconds, such as 0s, 5ms or 1.5s, but found '{word}'"
  }

  "3: expected a positive time in whole milliseconds, such as 5ms or 1.5s, but found '{word}'"
}

test "a wrong time's message offers zero where it's accepted, and else asks for a positive time" {
  place = each(Place.all)
  message = problem_in(with_time(place, "soon"))
  takes_zero = problem_in(with_time(place, "0s")) == "no problem"
  examples = choices_in(message.cut_text("such as ").1?.cut_text(", but found").0 else "")
  expect examples.has("0s") == takes_zero and message.contains("positive") != takes_zero
}

// Writes the milliseconds in each unit, with these digits after their decimal point.
fn spellings(ms: Int, fraction: Str) -> List<Text> {
  digits = fraction.pad_end(6, '0')
  [
    "{ms}.{fraction}ms",
    "{ms / 1000}.{(ms % 1000).zero_pad(3)}{fraction}s",
    "PT{ms / 1000}.{(ms % 1000).zero_pad(3)}{fraction}S",
    "{ms}{digits[..3]}.{digits[3..]}us",
    "{ms}{digits[..6]}.{digits[6..]}ns".replace(".n", "n"),
    "0h{ms}ms{digits[..3]}.{digits[3..]}us",
  ]
}

type UpToASecond = Int where 1 <= it <= 1000
type Digit = Int where 1 <= it <= 9
type Zeros = Int where 0 <= it <= 30

test "a time is read exactly or refused" (ms: UpToASecond, zeros: Zeros, digit: Digit) {
  for place in Place.all {
    for word in spellings(ms, "0".repeat(zeros)) {
      expect parse(with_time(place, word)) == parse(with_time(place, "{ms}ms"))
    }

    for word in spellings(ms, "{"0".repeat(zeros)}{digit}") {
      expect problem_in(with_time(place, word)) == bad_time(place, word)
    }
  }
}

test "however zero is written, it's at once after start, and refused elsewhere" (zeros: Zeros) {
  for word in spellings(0, "0".repeat(zeros)) + ["0", "0s", "0m", "0h0m", "0d", "0ns"] {
    expect parse(with_time(:start, word)) == parse("service s\nclient a 1\ntask t: run 1ms")
    for place in Place.all.filter(place => place != :start) {
      expect problem_in(with_time(place, word)) == bad_time(place, word)
    }
  }
}

test "a time that's only near zero isn't taken for it" (zeros: Zeros, digit: Digit) {
  for word in spellings(0, "{"0".repeat(zeros)}{digit}") + ["{digit}ns", "{digit}us"] {
    for place in Place.all {
      expect problem_in(with_time(place, word)) == bad_time(place, word)
      expect problem_in(with_time(place, "-{word}")) == bad_time(place, "-{word}")
    }
  }
}

test "totals can reach their limits, and can't pass them" {
  full = "client a 1\ntask t copies 1000 tickets 1000000: run 1ms\n"
  expect problem_in(full + "client b 1\ntask t copies 999000: run 1ms") == "no problem"
  expect problem_in(full + "client b 1\ntask t copies 999001: run 1ms")
    == "4: there can't be more than 1,000,000 tasks"
  expect problem_in(full + "task u tickets 1: run 1ms")
    == "3: there can't be more than 1,000,000,000 tickets in one currency"
  expect task_problem("task t copies 1001: run 1ms, tickets 1000000")
    == "there can't be more than 1,000,000,000 tickets in one currency"
  expect problem_in(List.filled_by(1001, n => "client c{n} 1000000").join("\n"))
    == "1001: there can't be more than 1,000,000,000 base tickets"
}

test "a damaged file is read or refused, and never causes a panic" (position: u16, new_byte: u8?) {
  var input = copy every_part.bytes
  at = Int(position) % input.size
  if new_byte is some(byte) { input[at] = byte } else { input.truncate(at) }
  _ = problem_in(input.utf8_lossy())
}
