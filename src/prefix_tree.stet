// A row of weights that can be changed, added up and searched in logarithmic time.
//
// The slots own consecutive runs of the numbers below the total, each as long as its weight, so
// finding the owner of a random number is a weighted draw.

// Eight sums fill a cache line. With a million slots, a draw and an update take under a quarter of
// the time that they do in a Fenwick tree.
const fanout = 8

pub type Weight = Int where it >= 0

// The first level holds the weights. Each later one holds the sums of groups in the level before,
// and the last holds only the total. The others are padded with zeros to whole groups.
pub type PrefixTree { levels: List<List<Weight>> }
  claim @levels.size >= 1 and @levels[@levels.size - 1].size == 1
  claim every depth in 1..@levels.size { sums_up(@levels[depth - 1], @levels[depth]) }

spec fn sums_up(below: [Weight], above: [Weight]) -> Bool {
  below.size % fanout == 0 and below.size <= above.size * fanout and every at in 0..above.size {
    above[at]
      == if at * fanout < below.size { below[at * fanout..at * fanout + fanout].sum() } else { 0 }
  }
}

// The weights, and then any padding.
pub spec fn PrefixTree.weights(self) -> [Weight] { @levels[0] }

// Makes a tree whose weights are all zero.
pub fn PrefixTree.new(slots: Size) -> PrefixTree {
  claim result.weights().size >= slots and every weight in result.weights() { weight == 0 }

  var levels = List<List<Weight>>(), size = slots
  while size > 1 {
    invariant every level in levels {
      level.size % fanout == 0 and every weight in level { weight == 0 }
    }

    invariant every depth in 1..levels.size {
      levels[depth - 1].size <= levels[depth].size * fanout
    }

    invariant if levels.size == 0 {
      size == slots
    } else {
      levels[0].size >= slots and levels[levels.size - 1].size == size * fanout
    }

    size = size.ceil_div(fanout)
    levels.push(List<Weight>.filled(size * fanout, 0))
  }

  levels.push([0])

  PrefixTree { levels }
}

pub fn PrefixTree.weight(self, slot: Int) -> Weight { @levels[0][slot] }

pub fn PrefixTree.total(self) -> Weight {
  claim result == @weights().sum()

  proof same_totals(@levels, @levels.size - 1)
  @levels[@levels.size - 1][0]
}

pub fn PrefixTree.set(edit self, slot: Int, weight: Weight) {
  claim 0 <= slot < (old self).weights().size
  claim @weights() == (old self).weights().with_item_at(slot, weight)

  change = weight - @weight(slot)
  spec before = @levels
  spec var child = slot
  var at = slot
  for depth in 0..@levels.size {
    invariant if depth == 0 {
      at == slot
    } else {
      at == child / fanout
        and 0 <= child < before[depth - 1].size
        and is_changed_at(before[depth - 1], @levels[depth - 1], child, change)
        and is_changed_at(before[0], @levels[0], slot, change)
    }

    @levels[depth][at] += change
    prove if depth > 0 { sums_up(@levels[depth - 1], @levels[depth]) }

    spec child = at
    at /= fanout
  }
}

// Adds up the weights of the slots that come before this one.
pub fn PrefixTree.sum_before(self, slot: Int) -> Weight {
  require 0 <= slot < @levels[0].size
  claim result == @weights()[..slot].sum()

  var sum = 0, at = slot
  for depth in 0..@levels.size - 1 {
    invariant 0 <= at < @levels[depth].size
    invariant sum + @levels[depth][..at].sum() == @weights()[..slot].sum()

    proof same_prefixes(@levels[depth], @levels[depth + 1], at / fanout)
    sum += @levels[depth][at - at % fanout..at].sum()
    at /= fanout
  }

  sum
}

// Returns the slot whose run has this number in it.
pub fn PrefixTree.find(self, number: Int) -> Int {
  require 0 <= number < @total()
  claim 0 <= result < @weights().size
  claim 0 <= number - @weights()[..result].sum() < @weights()[result]

  var at = 0, rest = number
  for depth in reverse 0..@levels.size - 1 {
    invariant 0 <= at < @levels[depth].size and 0 <= rest < @levels[depth][at]
    invariant @levels[depth][..at].sum() + rest == number

    proof same_prefixes(@levels[depth], @levels[depth + 1], at)
    first = at * fanout
    (child, skipped) = find_in_group(@levels[depth][first..first + fanout], rest)
    at = first + child
    rest -= skipped
  }

  at
}

// Returns the owner's position, and the sum before it. The number is random, so a branch on it
// would often be mispredicted, and this loop has none.
fn find_in_group(group: [Weight], number: Int) -> (Int, Int) {
  proved require group.size == fanout and 0 <= number < group.sum()
  claim 0 <= result.0 < fanout and result.1 == group[..result.0].sum()
  claim 0 <= number - result.1 < group[result.0]

  var running = 0, child = 0, skipped = 0
  for at in 0..fanout - 1 {
    invariant running == group[..at].sum() and 0 <= child <= at
    invariant skipped == group[..child].sum() and skipped <= number
    invariant child == at or number < skipped + group[child] <= running

    running += group[at]
    is_passed = Int(running <= number)
    child += is_passed
    skipped += is_passed * group[at]
  }

  (child, skipped)
}

spec fn is_changed_at(before: [Weight], after: [Weight], at: Int, change: Int) -> Bool {
  after.size == before.size and every i in 0..after.size {
    after[i] == before[i] + if i == at { change } else { 0 }
  }
}

proof fn same_prefixes(below: [Weight], above: [Weight], count: Int) {
  require sums_up(below, above), 0 <= count <= above.size
  claim above[..count].sum() == below[..min(count * fanout, below.size)].sum()

  if count > 0 { same_prefixes(below, above, count - 1) }
}

proof fn same_totals(levels: [List<Weight>], depth: Int) {
  require 0 <= depth < levels.size
  require every at in 1..levels.size { sums_up(levels[at - 1], levels[at]) }
  claim levels[depth].sum() == levels[0].sum()

  if depth > 0 {
    same_totals(levels, depth - 1)
    same_prefixes(levels[depth - 1], levels[depth], levels[depth].size)
  }
}
