// Works out the time that each client and task should expect: what it would get if every turn were
// split among all the active tickets. It never sees who won.
//
// Instead of crediting every holder after every turn, a ledger tracks what one active ticket has
// earned so far, and settles an account only when its tickets change.
import ./kernel { Funding, TaskId }

// A ledger's times are in milliseconds times this, so that rounding never adds up to one.
const fine: i128 = 1 << 64

// `earned` is up to date as of when a ticket had earned `mark`.
data Account { tickets: Int = 0, mark: i128 = 0, earned: i128 = 0 }

// In the methods, `income` is all the time that the currency has been due so far. `per_ticket` is
// up to date as of when that was `settled`.
type Ledger { accounts: List<Account>, active: Int = 0, per_ticket: i128 = 0, settled: i128 = 0 }

fn Ledger.new(size: Size) -> Ledger { Ledger { accounts: List.filled(size, Account {}) } }

fn Ledger.per_ticket_at(self, income: i128) -> i128 {
  if @active == 0 { @per_ticket } else { @per_ticket + (income - @settled) / @active }
}

fn Account.earned_at(self, per_ticket: i128) -> i128 { @earned + (per_ticket - @mark) * @tickets }

fn Ledger.earned(self, slot: Int, income: i128) -> i128 {
  @accounts[slot].earned_at(@per_ticket_at(income))
}

fn Ledger.set_tickets(edit self, slot: Int, tickets: Int, income: i128) {
  @per_ticket = @per_ticket_at(income)
  @settled = income
  edit account = @accounts[slot]
  @active += tickets - account.tickets
  account = Account { tickets, mark: @per_ticket, earned: account.earned_at(@per_ticket) }
}

// In the methods, `busy` is how long the processor has worked so far.
pub type FairShare { backings: List<Int>, base: Ledger, currencies: List<Ledger> }

pub fn FairShare.new(clients: [Funding]) -> FairShare {
  FairShare {
    backings: clients.map(client => client.backing),
    base: Ledger.new(clients.size),
    currencies: clients.map(client => Ledger.new(client.holdings.size)),
  }
}

pub fn FairShare.set_active_tickets(edit self, task: TaskId, tickets: Int, busy: Int) {
  edit own = @currencies[task.client]
  if own.accounts[task.slot].tickets == tickets { return }
  own.set_tickets(task.slot, tickets, @base.earned(task.client, fine * busy))
  @base.set_tickets(
    task.client,
    if own.active > 0 { @backings[task.client] } else { 0 },
    fine * busy,
  )
}

pub fn FairShare.of_client(self, client: Int, busy: Int) -> Int {
  nearest_ms(@base.earned(client, fine * busy))
}

pub fn FairShare.of_task(self, task: TaskId, busy: Int) -> Int {
  nearest_ms(@currencies[task.client].earned(task.slot, @base.earned(task.client, fine * busy)))
}

fn nearest_ms(time: i128) -> Int { Int((time + fine / 2) / fine) }
