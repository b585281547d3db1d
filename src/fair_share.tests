const first = TaskId { client: 0, slot: 0 }
const second = TaskId { client: 0, slot: 1 }
const other = TaskId { client: 1, slot: 0 }

fn two_clients(backing: Int) -> FairShare {
  FairShare.new([Funding { backing, holdings: [1, 1] }, Funding { backing: 1, holdings: [1] }])
}

test "time is only expected while tickets are active" {
  var shares = two_clients(3)
  shares.set_active_tickets(first, 10, 0)     // It's alone for 100 ms.
  shares.set_active_tickets(other, 5, 100)    // The clients split 400 ms, three to one.
  shares.set_active_tickets(second, 20, 500)  // They split 400 more, and so do the two tasks.
  shares.set_active_tickets(first, 0, 900)
  shares.set_active_tickets(second, 0, 900)  // The other client has the last 100 ms.
  expect shares.of_client(0, 1000) == 700 and shares.of_client(1, 1000) == 300
  expect [first, second, other].map(task => shares.of_task(task, 1000)) == [500, 200, 300]
}

test "a short spell among many tickets still counts after ages with few" {
  ages = 1 << 50
  var shares = two_clients(1_000_000)
  shares.set_active_tickets(other, 1, 0)
  shares.set_active_tickets(first, 1_000_000, ages)
  expect shares.of_task(first, ages + 3) == 3 and shares.of_task(other, ages + 3) == ages
}
