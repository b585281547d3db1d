// A currency: who holds its tickets, and which of those are in the draw. Each client has one that
// its tasks hold, and the clients themselves hold the base currency.
import ./division { Division }
import ./prefix_tree { PrefixTree }

// These limits keep the sums of weights, and the parts of a backing, within 64 bits.
pub const max_holding = 1_000_000
pub const max_issued = 1_000_000_000
pub const max_quantum = 1000

// Compensation is rounded down to a millionth of a ticket.
pub const weight_per_ticket = 1_000_000

pub type Tickets = Int where 1 <= it <= max_holding

// A quantum, or the part of one that a turn used, in milliseconds.
pub type TurnLength = Int where 1 <= it <= max_quantum

// Lent tickets stay active in their own currency, so a loan follows the currency's value and can't
// add to it. The turns that they win go to the service.
pub type Standing = ready | lent(service: Int) | asleep | finished

pub data Holder { tickets: Tickets, standing: Standing = :asleep, last_turn: TurnLength }

pub type Currency {
  pub readonly quantum: TurnLength,
  pub readonly holders: List<Holder>,
  tree: PrefixTree,
}

pub fn Holder.is_active(self) -> Bool { @standing is :ready | :lent(_) }

// A holder whose last turn was a fifth of the quantum has five times the weight until it next wins.
// It keeps that through a sleep, or a task that sleeps after each short turn would never use it.
pub fn Holder.weight(self, quantum: TurnLength) -> Int {
  if @is_active() { @tickets * weight_per_ticket * quantum / @last_turn } else { 0 }
}

// Every holder starts out asleep.
pub fn Currency.new(holdings: [Tickets], quantum: TurnLength) -> Currency {
  Currency {
    quantum,
    holders: holdings.map(tickets => Holder { tickets, last_turn: quantum }),
    tree: PrefixTree.new(holdings.size),
  }
}

pub fn Currency.total_weight(self) -> Int { @tree.total() }

pub fn Currency.is_active(self) -> Bool { @total_weight() > 0 }

pub fn Currency.set_standing(edit self, slot: Int, standing: Standing) {
  @replace_holder(slot, Holder { ..@holders[slot], standing })
}

// Issues or destroys tickets, so that the holder has this many.
pub fn Currency.set_tickets(edit self, slot: Int, tickets: Tickets) {
  @replace_holder(slot, Holder { ..@holders[slot], tickets })
}

// Replaces the holder's compensation with what this turn has earned.
pub fn Currency.record_turn(edit self, slot: Int, length: TurnLength) {
  require length <= @quantum

  @replace_holder(slot, Holder { ..@holders[slot], last_turn: length })
}

fn Currency.replace_holder(edit self, slot: Int, holder: Holder) {
  if holder == @holders[slot] { return }
  @holders[slot] = holder
  @tree.set(slot, holder.weight(@quantum))
}

// Returns the holder of a position in the active weights, when they're laid end to end.
pub fn Currency.holder_at(self, position: Int) -> Int {
  require 0 <= position < @total_weight()

  @tree.find(position)
}

// Returns how many parts of the currency's backing this holder's tickets are worth.
pub fn Currency.worth(self, slot: Int, parts: Int) -> Int {
  require parts > 0

  if not @is_active() { return 0 }
  division = Division { parts, total_weight: @total_weight() }
  division.share(@tree.sum_before(slot), @tree.weight(slot))
}

// Returns the holder of one part of the currency's backing.
pub fn Currency.holder_of_part(self, part: Int, parts: Int) -> Int {
  require 0 <= part < parts, @is_active()

  @holder_at(Division { parts, total_weight: @total_weight() }.position_of(part))
}
