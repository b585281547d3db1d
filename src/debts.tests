type Client = Int where 0 <= it <= 4
type Time = Int where 1 <= it <= 3
type Event = become(Client, Presence) | use(payer: Client, user: Client, Time) | write_off

// Returns the first client with the most credit.
fn most_credit(balances: [Int]) -> Int? {
  balances.find_where(credit => credit > 0 and credit == balances.max())
}

test "a debtor hands over to the first awake client with the most credit" (events: List<Event>) {
  var presences = [Presence.asleep; 5], owed = [0; 5], balances = [0; 5]
  var debts = Debts.new(presences)
  for event in events {
    match event {
      :become(client, presence) => {
        presences[client] = presence
        debts.set_presence(client, presence)
      }
      :use(payer, user, time) => {
        for (client, change) in [(payer, Int(time)), (user, -time)] {
          owed[client] += change
          balances[client] += change
        }

        debts.record(payer, user, time)
      }
      :write_off => {
        write_off_plainly(edit balances, presences)
        debts.write_off()
      }
    }

    receiver =
      most_credit(List.filled_by(5, at => if presences[at] is :awake { balances[at] } else { 0 }))
    for client in 0..5 {
      expect debts.owed(client) == owed[client] and debts.balance(client) == balances[client]
      expect debts.receiver_for(client) == if balances[client] < 0 { receiver } else { none }
    }
  }
}

fn write_off_plainly(edit balances: [Int], presences: [Presence]) {
  for client, presence in presences {
    if presence is :finished { balances[client] = max(balances[client], 0) }
  }

  while balances.sum() > 0 {
    client = most_credit(balances) else panic("a positive sum has a positive part")
    balances[client] = max(balances[client] - balances.sum(), 0)
  }
}

// After the creditors come two finished clients that owe 2 each, and a sleeper that owes the rest.
fn balances_after_write_off(credits: [Int], presence: Presence) -> List<Int> {
  var debts = Debts.new(credits.map(_ => presence) + [:finished, :finished, :asleep])
  last = credits.size + 2
  for client, credit in credits { debts.record(client, last, credit) }
  for finished in credits.size..last { debts.record(last, finished, 2) }
  debts.write_off()
  debts.accounts.map(account => account.balance)
}

test "debts are added up, and taken from the most credit, awake or not, and the first on a tie" {
  presence = each(Presence.all)
  expect balances_after_write_off([5, 6], presence) == [5, 2, 0, 0, -7]
  expect balances_after_write_off([1, 3, 3, 3], presence) == [1, 0, 2, 3, 0, 0, -6]
  expect balances_after_write_off([1, 2, 1], presence) == [0, 0, 0, 0, 0, 0]
}
