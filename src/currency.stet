// A currency: who holds its tickets, and which of those are in the draw. Each client has one that
// its tasks hold, and the clients themselves hold the base currency.
import ./division { Division }
import ./prefix_tree { PrefixTree }

// These limits keep the sums of weights, and the parts of a backing, within 64 bits.
pub const max_holding = 1_000_000
pub const max_issued = 1_000_000_000
pub const max_quantum = 1000

// Compensation is rounded down to a millionth of a ticket.
pub const weight_per_ticket = 1_000_000

pub type Tickets = Int where 1 <= it <= max_holding

// A quantum, or the part of one that a turn used, in milliseconds.
pub type TurnLength = Int where 1 <= it <= max_quantum

// Lent tickets stay active in their own currency, so a loan follows the currency's value and can't
// add to it. The turns that they win go to the service.
pub type Standing = ready | lent(service: Int) | asleep | finished

pub data Holder { tickets: Tickets, standing: Standing = :asleep, last_turn: TurnLength }

pub type Currency {
  pub readonly quantum: TurnLength,
  pub readonly holders: List<Holder>,
  tree: PrefixTree,
  finished: Int = 0,
}
  claim @finished == @holders.count(holder => holder.standing is :finished)
  claim every holder in @holders { holder.last_turn <= @quantum }
  claim @holders.size <= @tree.weights().size
  claim every slot, weight in @tree.weights() {
    weight == if slot < @holders.size { @holders[slot].weight(@quantum) } else { 0 }
  }

pub spec fn Currency.has_active_holder(self) -> Bool {
  any holder in @holders { holder.is_active() }
}

// The sum of the weights in the slots before this one.
pub spec fn Currency.weight_before(self, slot: Int) -> Int {
  @holders.first_items(max(slot, 0)).sum(holder => holder.weight(@quantum))
}

// A holder has the parts of the backing from its own first part up to the next holder's.
pub spec fn Currency.first_part(self, slot: Int, parts: Int) -> Int {
  total = @weight_before(@holders.size)
  if total == 0 { 0 } else { @weight_before(slot) * parts / total }
}

pub spec fn Currency.parts_held(self, slot: Int, parts: Int) -> Int {
  @first_part(slot + 1, parts) - @first_part(slot, parts)
}

pub fn Holder.is_active(self) -> Bool { @standing is :ready | :lent(_) }

// A holder whose last turn was a fifth of the quantum has five times the weight until it next wins.
// It keeps that through a sleep, or a task that sleeps after each short turn would never use it.
pub fn Holder.weight(self, quantum: TurnLength) -> Int {
  claim (result > 0) == (@standing is :ready | :lent(_)) and result >= 0

  // At this weight, turns as long as the last one earn what the tickets would with full turns, to
  // within a millionth of a ticket.
  claim if @is_active() {
    result * @last_turn <= @tickets * 1_000_000 * quantum < (result + 1) * @last_turn
  }

  if @is_active() { @tickets * weight_per_ticket * quantum / @last_turn } else { 0 }
}

// Every holder starts out asleep.
pub fn Currency.new(holdings: [Tickets], quantum: TurnLength) -> Currency {
  claim result.quantum == quantum
  claim result.holders
    == holdings.map(tickets => Holder { tickets, standing: :asleep, last_turn: quantum })

  Currency {
    quantum,
    holders: holdings.map(tickets => Holder { tickets, last_turn: quantum }),
    tree: PrefixTree.new(holdings.size),
  }
}

pub fn Currency.total_weight(self) -> Int {
  claim result == @weight_before(@holders.size)

  proof tree_agrees(self, @tree.weights().size)
  @tree.total()
}

pub fn Currency.is_active(self) -> Bool {
  claim result == @has_active_holder()

  @total_weight() > 0
}

pub fn Currency.has_finished(self) -> Bool {
  claim result == every holder in @holders { holder.standing is :finished }

  @finished == @holders.size
}

pub fn Currency.set_standing(edit self, slot: Int, standing: Standing) {
  @replace_holder(slot, Holder { ..@holders[slot], standing })
}

// Issues or destroys tickets, so that the holder has this many.
pub fn Currency.set_tickets(edit self, slot: Int, tickets: Tickets) {
  @replace_holder(slot, Holder { ..@holders[slot], tickets })
}

// Replaces the holder's compensation with what this turn has earned.
pub fn Currency.compensate(edit self, slot: Int, length: TurnLength) {
  require length <= @quantum

  @replace_holder(slot, Holder { ..@holders[slot], last_turn: length })
}

fn Currency.replace_holder(edit self, slot: Int, holder: Holder) {
  proved require 0 <= slot < @holders.size and holder.last_turn <= @quantum
  claim @holders == (old @holders).with_item_at(slot, holder)

  if holder == @holders[slot] { return }
  if holder.standing is :finished { @finished += 1 }
  if @holders[slot].standing is :finished { @finished -= 1 }
  @holders[slot] = holder
  @tree.set(slot, holder.weight(@quantum))
}

// Returns the holder of a position in the active weights, when they're laid end to end.
pub fn Currency.holder_at(self, position: Int) -> Int {
  require 0 <= position < @total_weight()
  claim 0 <= result < @holders.size and @holders[result].is_active()
  claim @weight_before(result) <= position < @weight_before(result + 1)

  slot = @tree.find(position)
  proof tree_agrees(self, slot)
  slot
}

// Returns how many parts of the currency's backing this holder's tickets are worth.
pub fn Currency.worth(self, slot: Int, parts: Int) -> Int {
  require 0 <= slot < @holders.size, parts > 0
  claim result == @parts_held(slot, parts)

  proof tree_agrees(self, slot + 1)
  if not @is_active() { return 0 }
  division = Division { parts, total_weight: @total_weight() }
  division.share(@tree.sum_before(slot), @tree.weight(slot))
}

// Returns the holder of one part of the currency's backing.
pub fn Currency.holder_of_part(self, part: Int, parts: Int) -> Int {
  require 0 <= part < parts, @is_active()
  claim 0 <= result < @holders.size and @holders[result].is_active()
  claim @first_part(result, parts) <= part < @first_part(result + 1, parts)

  @holder_at(Division { parts, total_weight: @total_weight() }.position_of(part))
}

// The active tickets share all of the backing, with nothing left over.
pub proof fn backing_is_divided_exactly(currency: Currency, parts: Int) {
  claim range_list(0, currency.holders.size).sum(slot => currency.parts_held(slot, parts))
    == if currency.has_active_holder() { parts } else { 0 }

  shares_add_up(currency, currency.holders.size, parts)
}

// Rounding moves a share by less than one part, and gives none to a holder that isn't active.
pub proof fn shares_are_proportional(currency: Currency, slot: Int, parts: Int) {
  require 0 <= slot < currency.holders.size, parts > 0

  spec total = currency.weight_before(currency.holders.size)
  spec held = currency.parts_held(slot, parts)
  spec weight = currency.holders[slot].weight(currency.quantum)
  claim if total > 0 { (held - 1) * total < weight * parts < (held + 1) * total }
  claim if not currency.holders[slot].is_active() { held == 0 }
}

// No holder is the worse for holding more tickets or for taking a shorter turn, and a loan neither
// adds to its weight nor takes from it.
pub proof fn weight_is_fair(more: Holder, less: Holder, quantum: TurnLength) {
  require more.is_active(), less.is_active(), more.last_turn <= less.last_turn <= quantum
  claim if more.tickets >= less.tickets { more.weight(quantum) >= less.weight(quantum) }
  claim if more.tickets > less.tickets { more.weight(quantum) > less.weight(quantum) }
}

pub proof fn active_holder_has_a_part(currency: Currency, slot: Int, parts: Int) {
  require 0 <= slot < currency.holders.size, currency.holders[slot].is_active()
  require parts >= max_quantum * currency.holders.sum(holder => holder.tickets)
  claim currency.parts_held(slot, parts) >= 1

  spec total = currency.weight_before(currency.holders.size)
  spec weight = currency.holders[slot].weight(currency.quantum)
  weights_are_bounded(currency, currency.holders.size)
  prove weight >= weight_per_ticket
  prove 0 < total <= weight_per_ticket * parts
}

proof fn weights_are_bounded(currency: Currency, count: Int) {
  require 0 <= count <= currency.holders.size
  claim currency.weight_before(count)
    <= weight_per_ticket * max_quantum * currency.holders[..count].sum(holder => holder.tickets)

  if count > 0 { weights_are_bounded(currency, count - 1) }
}

proof fn shares_add_up(currency: Currency, count: Int, parts: Int) {
  require count >= 0
  claim range_list(0, count).sum(slot => currency.parts_held(slot, parts))
    == currency.first_part(count, parts)

  if count > 0 { shares_add_up(currency, count - 1, parts) }
}

proof fn tree_agrees(currency: Currency, count: Int) {
  require 0 <= count <= currency.tree.weights().size
  claim currency.tree.weights()[..count].sum() == currency.weight_before(count)

  if count > 0 { tree_agrees(currency, count - 1) }
}
