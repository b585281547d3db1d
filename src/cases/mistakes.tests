// Workloads that are refused. parser.tests has many more, without the command around them.
import server/scenarios { run_command }
import ../helpers { unknown_step_message }
import ../main { refused, with_tool }

test "the message for an unknown step lists the percentage step too" with scenarios {
  with_tool(() => {
    expect run_command("-", input: "client a 1\n  task t: run 1ms, halve\n")
      == refused(1, "line 2: {unknown_step_message("halve")}")
  })
}

test "the message for a wrong start allows zero" with scenarios {
  with_tool(() => {
    expect run_command("-", input: "client a 1\n  task t start soon: run 1ms\n") == refused(
      1,
      "line 2: expected a time in whole milliseconds, such as 0s, 5ms or 1.5s, but found 'soon'",
    )
  })
}

test "a job can't be after one that never finishes, or after another client's" with scenarios {
  endless_job = """
    client acme 100
      task watch: run 1ms, sleep 1s
      task ship rounds 1 after watch: run 5ms
    """

  other_client = """
    client acme 100
      task lib rounds 1: run 5ms
    client birch 100
      task app rounds 1 after lib: run 5ms
    """

  with_tool(() => {
    expect run_command("- --jobs", input: endless_job)
      == refused(1, "line 3: 'watch' has no rounds, so it would never finish")
    expect run_command("- --jobs", input: other_client)
      == refused(1, "line 4: this client has no task named 'lib' above this line")
  })
}

test "a wrong percentage, or one before the colon, is reported with its line" with scenarios {
  too_large = """
    client acme 300
      task a rounds 2: run 1s, tickets 50%
      task b: run 1s, tickets 101%
    """

  fraction = """
    client acme 300
      task a: run 1s, tickets 1%, tickets 100
      task b: run 1s
      task c: run 1s, tickets 12.5%
    """

  option = """
    client acme 300
      task a rounds 1: tickets 50%, run 1s
      task b tickets 50%: run 1s
    """

  with_tool(() => {
    expect run_command("-", input: too_large)
      == refused(1, "line 3: expected a whole percentage from 1% to 100%, but found '101%'")
    expect run_command("-", input: fraction)
      == refused(1, "line 4: expected a whole percentage from 1% to 100%, but found '12.5%'")
    expect run_command("-", input: option)
      == refused(1, "line 3: expected a number from 1 to 1,000,000, but found '50%'")
  })
}

test "the tickets that a step issues count toward a currency's limit" with scenarios {
  with_tool(() => {
    expect run_command("-", input: "client a 1\n  task t copies 1001: run 1ms, tickets 1000000\n")
      == refused(1, "line 2: there can't be more than 1,000,000,000 tickets in one currency")
  })
}

test "a job can't be after the same one twice" with scenarios {
  workload = """
    client a 1
      task x: run 1ms
      task y due 1s after x after x: run 1ms
    """

  with_tool(() => {
    expect run_command("-", input: workload) == refused(1, "line 3: 'after x' is given twice")
  })
}
