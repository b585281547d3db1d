fn all_ready(holdings: [Tickets]) -> Currency {
  var currency = Currency.new(holdings, 10)
  for slot in 0..holdings.size { currency.set_standing(slot, :ready) }
  currency
}

fn Currency.worths(self, parts: Int) -> List<Int> {
  List.filled_by(@holders.size, slot => @worth(slot, parts))
}

test "a sleeper's share goes to the others, and comes back when it wakes" {
  var currency = all_ready([1, 1, 1])
  expect currency.worths(100) == [33, 33, 34]
  currency.set_standing(1, :asleep)
  expect currency.worths(100) == [50, 0, 50]
  currency.set_standing(1, :ready)
  expect currency.worths(100) == [33, 33, 34]
}

test "new tickets dilute the old ones" {
  var currency = all_ready([100, 100])
  currency.set_tickets(0, 900)
  expect currency.worths(100) == [90, 10]
}

test "compensation outlasts a sleep, and ends with the next full turn" {
  var currency = all_ready([1, 1])
  currency.compensate(0, 2)
  expect currency.worths(60) == [50, 10]
  currency.set_standing(0, :asleep)
  expect currency.worths(60) == [0, 60]
  currency.set_standing(0, :ready)
  expect currency.worths(60) == [50, 10]
  currency.compensate(0, 10)
  expect currency.worths(60) == [30, 30]
}

type Parts = Int where 1 <= it <= 200

test "each holder wins exactly as many parts as it's worth" (
  holders: List<(Tickets, Bool)>,
  parts: Parts,
) {
  var currency = Currency.new(holders.map(holder => holder.0), 10)
  for slot, (_, is_awake) in holders {
    if is_awake { currency.set_standing(slot, :ready) }
  }

  expect currency.is_active() == holders.any(holder => holder.1)
  var wins = List.filled(holders.size, 0)
  if currency.is_active() {
    for part in 0..parts { wins[currency.holder_of_part(part, parts)] += 1 }
  }

  expect currency.worths(parts) == wins
  for slot, (_, is_awake) in holders { expect is_awake or wins[slot] == 0 }
}

test "a weight is the tickets, times the compensation, rounded down" {
  standing = each(Standing.ready, :lent(3))
  expect Holder { tickets: 7, standing, last_turn: 10 }.weight(10) == 7_000_000
  expect Holder { tickets: 7, standing, last_turn: 2 }.weight(10) == 35_000_000
  expect Holder { tickets: 2, standing, last_turn: 3 }.weight(10) == 6_666_666
  expect Holder { tickets: 1_000_000, standing, last_turn: 1 }.weight(1000) == 1_000_000_000_000_000
}
