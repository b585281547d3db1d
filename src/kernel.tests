fn all_ready(clients: [Funding]) -> Kernel {
  var kernel = Kernel.new(clients, 1000)
  for client, funding in clients {
    for slot in 0..funding.holdings.size { kernel.set_standing(TaskId { client, slot }, :ready) }
  }

  kernel
}

fn Kernel.winners(self, draws: Size) -> List<TaskId> {
  var rng = random.new(1), winners = List<TaskId>()
  for _ in 0..draws {
    winners.push(@holder_of(@draw(edit rng) else panic("a task is awake")))
  }

  winners
}

fn winning_clients(clients: [Funding]) -> List<Int> {
  all_ready(clients).winners(200).map(winner => winner.client)
}

test "wins follow the backing, and then the tickets" {
  winners = all_ready([
    Funding { backing: 100, holdings: [5] },
    Funding { backing: 300, holdings: [1, 2] },
  ]).winners(40_000)

  // Each margin is about four standard deviations.
  expect (winners.count(winner => winner.client == 0) - 10_000).abs() < 350
  expect (winners.count(winner => winner == TaskId { client: 1, slot: 1 }) - 20_000).abs() < 400
}

test "no swarm takes a single draw from another client" (swarm: List<Tickets>) {
  other = Funding { backing: 100, holdings: [1] }
  expect winning_clients([other, Funding { backing: 100, holdings: swarm + [1] }])
    == winning_clients([other, other])
}

test "issuing tickets leaves the client's total worth as it was" (tickets: Tickets) {
  var kernel = all_ready([Funding { backing: 7, holdings: [10, 20] }])
  first = TaskId { client: 0, slot: 0 }
  kernel.set_tickets(first, tickets)
  expect kernel.worth(first) + kernel.worth(TaskId { client: 0, slot: 1 }) == 7 * parts_per_ticket
}

test "a client leaves the draw with its last task" {
  var kernel =
    all_ready([Funding { backing: 1000, holdings: [1, 1] }, Funding { backing: 1, holdings: [1] }])

  kernel.set_standing(TaskId { client: 0, slot: 0 }, :asleep)
  expect kernel.winners(100).has(TaskId { client: 0, slot: 1 })
  kernel.set_standing(TaskId { client: 0, slot: 1 }, :finished)
  expect kernel.winners(100).all(winner => winner.client == 1)
  kernel.set_standing(TaskId { client: 1, slot: 0 }, :asleep)
  var rng = random.new(1)
  expect kernel.draw(edit rng) is none
}

test "one ticket is still worth something beside the most tickets, with the most compensation" {
  var holdings = List<Tickets>.filled(999, 1_000_000) + [999_999]
  slot = each(0, 500, 1000)
  holdings.insert(slot, 1)
  var kernel = all_ready([Funding { backing: 1, holdings }])
  for other in 0..holdings.size {
    if other != slot { kernel.compensate(0, TaskId { client: 0, slot: other }, 1) }
  }

  expect kernel.worth(TaskId { client: 0, slot }) >= 1
}

test "a loan keeps its worth, and comes back whole" (mine: Tickets, others: List<Tickets>) {
  var kernel = all_ready([Funding { backing: 7, holdings: [mine] + others }])
  caller = TaskId { client: 0, slot: 0 }
  kernel.compensate(0, caller, 3)
  before = kernel
  kernel.lend(caller, 4)
  expect kernel.holder(caller).standing == :lent(4) and kernel.worth(caller) == before.worth(caller)
  kernel.end_loan(caller)
  expect kernel.holder(caller) == before.holder(caller)
    and kernel.worth(caller) == before.worth(caller)
}
