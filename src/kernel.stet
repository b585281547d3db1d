// The scheduler: the base currency, a currency for each client, and the draw.
//
// A draw picks a client by its base tickets, and then one part of that client's backing, whose
// holder wins. A client's own tickets only matter in the second half, so no number of them can take
// that draw from another client. Between the two picks, a client in debt hands the turn to one
// with credit, if any is awake.
import random
import ./currency { Currency, Holder, Standing, Tickets, TurnLength, max_issued }
import ./debts { Debts, Presence, owed_for }

// A base ticket is divided this finely so that the smallest holding in the largest swarm is still
// worth at least one part.
pub const parts_per_ticket = 1_000_000_000_000

// A client's base tickets, and the tickets that each of its tasks holds in its currency.
pub data Funding { backing: Tickets, holdings: List<Tickets> }

pub data TaskId { client: Int, slot: Int }

// A turn that a client in debt has handed over, and the longest that it may last.
pub data Repayment { giver: Int, limit: Int } where limit >= 1

// One part of the backing of the client that has the turn.
pub data Ticket { client: Int, part: Int, repayment: Repayment? = none }

// Returns the client whose base tickets won the turn.
pub fn Ticket.first_pick(self) -> Int { @repayment?.giver else @client }

pub type Kernel {
  pub readonly base: Currency,
  pub readonly currencies: List<Currency>,
  pub readonly debts: Debts,
}
  // A client's base tickets are in the draw for just as long as any of its own tickets are.
  claim @base.holders.size == @currencies.size == @debts.accounts.size
  claim every client, own in @currencies {
    @base.holders[client].standing == (if own.has_active_holder() { :ready } else { :asleep })
      and @debts.accounts[client].presence == presence_of(own)
  }

  // Whatever one client is owed, others owe.
  claim @debts.sum_before_write_offs() == 0

  // Whatever has been written off, all the credit equals all the debt.
  claim @debts.sum_after_write_offs() == 0

  // Nothing that a task does can change any client's base tickets.
  claim every method {
    @base.holders.size == (old @base.holders).size and every client, holder in @base.holders {
      holder.tickets == (old @base.holders)[client].tickets
    }
  }

pub spec fn Kernel.has(self, task: TaskId) -> Bool {
  0 <= task.client < @currencies.size and 0 <= task.slot < @currencies[task.client].holders.size
}

// Whether every task but this one has the same tickets, standing and compensation as before.
spec fn Kernel.has_others_as_in(self, before: Kernel, task: TaskId) -> Bool {
  every other: TaskId {
    @has(other) == before.has(other)
      and if @has(other) and other != task { @holder(other) == before.holder(other) }
  }
}

// Whether some pair of random numbers would make this task win a draw.
pub spec fn Kernel.has_a_chance(self, task: TaskId) -> Bool {
  @base.weight_before(task.client) < @base.weight_before(task.client + 1)
    and not @debts.must_hand_over(task.client)
    and @currencies[task.client].parts_held(task.slot, @backing(task.client)) >= 1
}

// Whether the ticket is one of the parts that this task's worth was counted from.
pub spec fn Kernel.is_held_by(self, ticket: Ticket, task: TaskId) -> Bool {
  @has(task)
    and task.client == ticket.client
    and @currencies[task.client].first_part(task.slot, @backing(task.client))
      <= ticket.part
      < @currencies[task.client].first_part(task.slot + 1, @backing(task.client))
}

// Whether the ticket is in the currency of the client that should have the turn, after its first
// pick, and has the limit that a handed turn should.
pub spec fn Kernel.is_handed_rightly(self, ticket: Ticket) -> Bool {
  0 <= ticket.first_pick() < @currencies.size
    and if ticket.repayment is some(repayment) {
      @debts.balance(repayment.giver) < 0
        and @debts.is_first_in_line(ticket.client)
        and repayment.limit == min(-@debts.balance(repayment.giver), @debts.balance(ticket.client))
    } else {
      not @debts.must_hand_over(ticket.client)
    }
}

// What all of a client's tasks are worth together, in parts.
spec fn Kernel.total_worth(self, client: Int) -> Int {
  own = @currencies[client]
  range_list(0, own.holders.size).sum(slot => own.parts_held(slot, @backing(client)))
}

// A random number below some limit, and the generator after it.
data Roll { number: Int, rng: random.Rng }

// This is for claims, which can't make a call that edits its argument.
fn roll(take rng: random.Rng, limit: Int) -> Roll {
  require limit >= 1
  claim never panics
  claim terminates

  number = rng.below(limit)
  Roll { number, rng }
}

// Every task starts out asleep.
pub fn Kernel.new(clients: [Funding], quantum: TurnLength) -> Kernel {
  claim result.base.holders.map(holder => holder.tickets) == clients.map(client => client.backing)

  currencies = clients.map(client => Currency.new(client.holdings, quantum))
  debts = Debts.new(currencies.map(presence_of))
  Kernel { base: Currency.new(clients.map(client => client.backing), quantum), currencies, debts }
}

fn presence_of(own: Currency) -> Presence {
  claim (result is :awake) == own.has_active_holder()
  claim (result is :finished) == every holder in own.holders { holder.standing is :finished }

  if own.is_active() { :awake } else if own.has_finished() { :finished } else { :asleep }
}

pub fn Kernel.holder(self, task: TaskId) -> Holder { @currencies[task.client].holders[task.slot] }

// Returns a client's backing, in parts.
pub fn Kernel.backing(self, client: Int) -> Int {
  require 0 <= client < @base.holders.size

  @base.holders[client].tickets * parts_per_ticket
}

// Returns how many parts of its client's backing a task's tickets are worth.
pub fn Kernel.worth(self, task: TaskId) -> Int {
  claim result == @currencies[task.client].parts_held(task.slot, @backing(task.client))

  @currencies[task.client].worth(task.slot, @backing(task.client))
}

pub fn Kernel.set_standing(edit self, task: TaskId, standing: Standing) {
  claim @holder(task) == Holder { ..(old self).holder(task), standing }
  claim @has_others_as_in(old self, task)
  claim every client in 0..@currencies.size { @debts.owed(client) == (old @debts).owed(client) }
  claim @debts.has_write_offs_of(old @debts)

  // The base currency only learns whether the client has a task awake.
  claim @base.holders == (old @base.holders).with_item_at(task.client, Holder {
    ..(old @base.holders)[task.client],
    standing: if @currencies[task.client].has_active_holder() { :ready } else { :asleep },
  })

  edit own = @currencies[task.client]
  own.set_standing(task.slot, standing)
  presence = presence_of(own)
  if presence == @debts.accounts[task.client].presence { return }
  @base.set_standing(task.client, if presence is :awake { :ready } else { :asleep })
  @debts.set_presence(task.client, presence)
}

// Lends all of a task's tickets, and its compensation, to the service that it calls.
pub fn Kernel.lend(edit self, task: TaskId, service: Int) {
  require @holder(task).standing is :ready
  claim @holder(task) == Holder { ..(old self).holder(task), standing: :lent(service) }
  claim @has_others_as_in(old self, task) and identical(@base, old @base)
  claim identical(@debts, old @debts)

  @currencies[task.client].set_standing(task.slot, :lent(service))
}

// Returns the tickets that a task lent for its call.
pub fn Kernel.end_loan(edit self, task: TaskId) {
  require @holder(task).standing is :lent(_)
  claim @holder(task) == Holder { ..(old self).holder(task), standing: :ready }
  claim @has_others_as_in(old self, task) and identical(@base, old @base)
  claim identical(@debts, old @debts)

  @currencies[task.client].set_standing(task.slot, :ready)
}

// Issues or destroys tickets in a client's currency, so that the task holds this many.
pub fn Kernel.set_tickets(edit self, task: TaskId, tickets: Tickets) {
  claim @holder(task) == Holder { ..(old self).holder(task), tickets }
  claim @has_others_as_in(old self, task) and identical(@debts, old @debts)

  // No client's odds change, and nor does what its tasks are worth together.
  claim identical(@base, old @base)
  claim every client in 0..@currencies.size {
    @total_worth(client) == (old self).total_worth(client)
  } by {
    // Before and after, they're worth the same backing.
    tasks_are_worth_the_backing(old self, client)
    tasks_are_worth_the_backing(self, client)
  }

  @currencies[task.client].set_tickets(task.slot, tickets)
}

// The task is compensated in its client's currency, and the client in the base currency. With only
// the first, the time that the task left unused would go to other clients. The client is that of
// the draw's first pick, so after a handed turn it isn't the winner's.
pub fn Kernel.compensate(edit self, picked: Int, winner: TaskId, length: TurnLength) {
  claim @holder(winner) == Holder { ..(old self).holder(winner), last_turn: length }
  claim @has_others_as_in(old self, winner) and identical(@debts, old @debts)
  claim @base.holders == (old @base.holders).with_item_at(picked, Holder {
    ..(old @base.holders)[picked],
    last_turn: length,
  })

  @currencies[winner.client].compensate(winner.slot, length)
  @base.compensate(picked, length)
}

// Records time that the payer's base tickets won, and that was spent on the user's work.
pub fn Kernel.record_debt(edit self, payer: Int, user: Int, time: TurnLength) {
  claim identical(@base, old @base) and identical(@currencies, old @currencies)
  claim @debts.has_write_offs_of(old @debts)
  claim every client in 0..@currencies.size {
    @debts.owed(client) == (old @debts).owed(client) + owed_for(client, payer, user, time)
  }

  @debts.record(payer, user, time)
}

// Cancels the finished clients' debts, and as much credit.
pub fn Kernel.write_off(edit self) {
  claim identical(@base, old @base) and identical(@currencies, old @currencies)
  claim @debts.is_written_off_from(old @debts) and @debts.has_clients_of(old @debts)

  @debts.write_off()
}

// Returns none if no tickets are active.
pub fn Kernel.draw(self, edit rng: random.Rng) -> Ticket? {
  claim (result is none) == every own in @currencies { not own.has_active_holder() }
  claim if result is some(ticket) {
    @currencies[ticket.client].has_active_holder() and 0 <= ticket.part < @backing(ticket.client)
  }

  // The first random number picks the client, and the base currency alone says who has it. Each
  // client has as many of the numbers as its weight. The second picks any part of the backing of
  // the client that then has the turn.
  claim if result is some(ticket) {
    first = roll(old rng, @base.total_weight())
    second = roll(first.rng, @base.holders[ticket.client].tickets * 1_000_000_000_000)
    picked = ticket.first_pick()
    @base.weight_before(picked) <= first.number < @base.weight_before(picked + 1)
      and ticket.part == second.number
      and identical(rng, second.rng)
  }

  claim if result is some(ticket) { @is_handed_rightly(ticket) }
  claim if result is none { identical(rng, old rng) }

  if not @base.is_active() { return none }
  picked = @base.holder_at(rng.below(@base.total_weight()))
  if @debts.receiver_for(picked) is some(client) {
    repayment = Repayment {
      giver: picked,
      limit: min(-@debts.balance(picked), @debts.balance(client)),
    }

    return Ticket { client, part: rng.below(@backing(client)), repayment }
  }

  Ticket { client: picked, part: rng.below(@backing(picked)) }
}

pub fn Kernel.holder_of(self, ticket: Ticket) -> TaskId {
  // A task that's asleep or finished never wins.
  claim @holder(result).standing is :ready | :lent(_)
  claim @is_held_by(ticket, result)

  slot = @currencies[ticket.client].holder_of_part(ticket.part, @backing(ticket.client))
  TaskId { client: ticket.client, slot }
}

// Draws from two kernels with the same random numbers. If their base currencies are the same, then
// whatever tasks, tickets and debts the clients have, the first pick is the same. If the debts are
// the same too, the same client has the turn, and later draws get the same numbers. This is about
// one draw: a swarm can change how long its client's turns are, and the base currency's
// compensation follows that.
pub fn swarm_takes_no_draw(calm: Kernel, swarmed: Kernel, rng: random.Rng) -> Bool {
  claim if identical(calm.base, swarmed.base) { result }

  var calm_rng = copy rng, swarmed_rng = copy rng
  (first, second) = (calm.draw(edit calm_rng), swarmed.draw(edit swarmed_rng))
  is_same_turn = first?.client == second?.client and calm_rng.stand_in() == swarmed_rng.stand_in()
  first?.first_pick() == second?.first_pick()
    and (is_same_turn or calm.debts.accounts != swarmed.debts.accounts)
}

// However many tickets a client has issued, its tasks are worth exactly its backing, or nothing if
// none is active.
pub proof fn tasks_are_worth_the_backing(kernel: Kernel, client: Int) {
  require 0 <= client < kernel.currencies.size
  claim kernel.total_worth(client)
    == if kernel.currencies[client].has_active_holder() { kernel.backing(client) } else { 0 }

  currency.backing_is_divided_exactly(kernel.currencies[client], kernel.backing(client))
}

// Rounding never leaves an active task without a part that could win, so it has a chance unless
// its client would hand the turn over. Every workstation keeps within this limit, as its
// `awake_task_has_a_chance` shows.
pub proof fn active_task_has_a_chance(kernel: Kernel, task: TaskId) {
  require kernel.has(task), kernel.holder(task).is_active()
  require kernel.currencies[task.client].holders.sum(holder => holder.tickets) <= max_issued
  claim kernel.has_a_chance(task) or kernel.debts.must_hand_over(task.client)

  currency.active_holder_has_a_part(
    kernel.currencies[task.client],
    task.slot,
    kernel.backing(task.client),
  )
}
