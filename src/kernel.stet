// The scheduler: the base currency, a currency for each client, and the draw.
//
// A draw picks a client by its base tickets, and then one part of that client's backing, whose
// holder wins. A client's own tickets only matter in the second half, so no number of them can take
// a turn from another client.
import random
import ./currency { Currency, Holder, Standing, Tickets, TurnLength }

// A base ticket is divided this finely so that the smallest holding in the largest swarm is still
// worth at least one part.
pub const parts_per_ticket = 1_000_000_000_000

// A client's base tickets, and the tickets that each of its tasks holds in its currency.
pub data Funding { backing: Tickets, holdings: List<Tickets> }

pub data TaskId { client: Int, slot: Int }

// One part of a client's backing.
pub data Ticket { client: Int, part: Int }

pub type Kernel { pub readonly base: Currency, pub readonly currencies: List<Currency> }

// Every task starts out asleep.
pub fn Kernel.new(clients: [Funding], quantum: TurnLength) -> Kernel {
  Kernel {
    base: Currency.new(clients.map(client => client.backing), quantum),
    currencies: clients.map(client => Currency.new(client.holdings, quantum)),
  }
}

pub fn Kernel.holder(self, task: TaskId) -> Holder { @currencies[task.client].holders[task.slot] }

// Returns a client's backing, in parts.
pub fn Kernel.backing(self, client: Int) -> Int { @base.holders[client].tickets * parts_per_ticket }

// Returns how many parts of its client's backing a task's tickets are worth.
pub fn Kernel.worth(self, task: TaskId) -> Int {
  @currencies[task.client].worth(task.slot, @backing(task.client))
}

// A client's base tickets are in the draw for just as long as any of its own tickets are.
pub fn Kernel.set_standing(edit self, task: TaskId, standing: Standing) {
  edit own = @currencies[task.client]
  own.set_standing(task.slot, standing)
  @base.set_standing(task.client, if own.is_active() { :ready } else { :asleep })
}

// Lends all of a task's tickets, and its compensation, to the service that it calls.
pub fn Kernel.lend(edit self, task: TaskId, service: Int) {
  require @holder(task).standing is :ready

  @currencies[task.client].set_standing(task.slot, :lent(service))
}

pub fn Kernel.repay(edit self, task: TaskId) {
  require @holder(task).standing is :lent(_)

  @currencies[task.client].set_standing(task.slot, :ready)
}

// Issues or destroys tickets in a client's currency, so that the task holds this many.
pub fn Kernel.set_tickets(edit self, task: TaskId, tickets: Tickets) {
  @currencies[task.client].set_tickets(task.slot, tickets)
}

// The task is compensated in its client's currency, and the client in the base currency. With only
// the first, the time that the task left unused would go to other clients.
pub fn Kernel.record_turn(edit self, winner: TaskId, length: TurnLength) {
  @currencies[winner.client].record_turn(winner.slot, length)
  @base.record_turn(winner.client, length)
}

// Returns none if no tickets are active.
pub fn Kernel.draw(self, edit rng: random.Rng) -> Ticket? {
  if not @base.is_active() { return none }
  client = @base.holder_at(rng.below(@base.total_weight()))
  Ticket { client, part: rng.below(@backing(client)) }
}

pub fn Kernel.holder_of(self, ticket: Ticket) -> TaskId {
  slot = @currencies[ticket.client].holder_of_part(ticket.part, @backing(ticket.client))
  TaskId { client: ticket.client, slot }
}
