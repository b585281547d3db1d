type Client = Int where 0 <= it <= 4
type Time = Int where 1 <= it <= 3
type Event = wake(Client) | sleep(Client) | use(payer: Client, user: Client, Time)

test "a debtor hands over to the first awake client with the most credit" (events: List<Event>) {
  var debts = Debts.new(5), owed = [0; 5], is_awake = [false; 5]
  for event in events {
    match event {
      :wake(client) | :sleep(client) => {
        is_awake[client] = event is :wake(_)
        debts.set_awake(client, is_awake[client])
      }
      :use(payer, user, time) => {
        owed[payer] += time
        owed[user] -= time
        debts.record(payer, user, time)
      }
    }

    credits = List.filled_by(5, client => if is_awake[client] { owed[client] } else { 0 })
    receiver = credits.find_where(credit => credit > 0 and credit == credits.max())
    for client in 0..5 {
      expect debts.owed(client) == owed[client]
      expect debts.receiver_for(client) == if owed[client] < 0 { receiver } else { none }
    }
  }
}
