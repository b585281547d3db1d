fn expect_same(tree: PrefixTree, weights: [Int]) {
  var sum = 0
  for slot, weight in weights {
    expect tree.weight(slot) == weight and tree.sum_before(slot) == sum
    for number in sum..sum + weight { expect tree.find(number) == slot }
    sum += weight
  }

  expect tree.total() == sum
}

type SmallWeight = Int where 0 <= it <= 5

test "a tree agrees with a plain list" (last: u8, changes: List<(u8, SmallWeight)>) {
  size = Int(last) + 1
  var tree = PrefixTree.new(size), weights = List.filled(size, 0)
  for (pick, weight) in changes {
    slot = Int(pick) % size
    tree.set(slot, weight)
    weights[slot] = weight
  }

  expect_same(tree, weights)
}

test "every slot is found, at the sizes where a level is added" {
  size = each(0, 1, 2, 7, 8, 9, 63, 64, 65, 512, 513, 4097)
  weights = List.filled_by(size, slot => (slot + 1) % 3)
  var tree = PrefixTree.new(size)
  for slot, weight in weights { tree.set(slot, weight) }
  expect_same(tree, weights)
}

test "a million slots need seven levels below the total" {
  expect PrefixTree.new(1_000_000).levels.size == 8
}
