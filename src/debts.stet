// What each client is owed: the time that its base tickets have won, less the time spent on its own
// tasks' work. Above zero that's credit, and below zero it's debt.
import sorted { SortedMap }

pub data Account { owed: Int = 0, is_awake: Bool = false }

// `creditors` has the clients that are awake and have credit, in the order that they're repaid. A
// key is what the client is owed, negated, and then its position.
pub type Debts { pub readonly accounts: List<Account>, creditors: SortedMap<(Int, Int), ()> }
  claim @creditors.is_valid()
  claim every client, account in @accounts {
    if account.is_awake and account.owed > 0 { @creditors.has((-account.owed, client)) }
  }

  claim every entry in @creditors.entries() {
    (debit, client) = entry.key
    0 <= client < @accounts.size
      and debit < 0
      and @accounts[client].is_awake
      and @accounts[client].owed == -debit
  }

// How much more a client is owed, once time that the payer won has been spent on the user's work.
pub spec fn owed_for(client: Int, payer: Int, user: Int, time: Int) -> Int {
  (if client == payer { time } else { 0 }) - (if client == user { time } else { 0 })
}

pub spec fn Debts.total(self) -> Int { @accounts.sum(account => account.owed) }

// Whether the client is in debt while one with credit is awake.
pub spec fn Debts.must_hand_over(self, client: Int) -> Bool {
  @owed(client) < 0 and any account in @accounts { account.is_awake and account.owed > 0 }
}

// Whether the client has the most credit of those that are awake, and is the first on a tie.
pub spec fn Debts.is_first_in_line(self, client: Int) -> Bool {
  0 <= client < @accounts.size
    and @accounts[client].is_awake
    and @owed(client) > 0
    and every other, account in @accounts {
      if account.is_awake {
        account.owed < @owed(client) or (account.owed == @owed(client) and client <= other)
      }
    }
}

// Every client starts out asleep.
pub fn Debts.new(clients: Size) -> Debts {
  claim result.accounts.size == clients
  claim every account in result.accounts { account == Account {} }

  Debts { accounts: List.filled(clients, Account {}), creditors: SortedMap.new() }
}

pub fn Debts.owed(self, client: Int) -> Int {
  require 0 <= client < @accounts.size

  @accounts[client].owed
}

// Returns the client that this one has to hand a turn to, or none if it keeps the turn.
pub fn Debts.receiver_for(self, picked: Int) -> Int? {
  require 0 <= picked < @accounts.size
  claim (result is not none) == @must_hand_over(picked)
  claim if result is some(receiver) { @is_first_in_line(receiver) }

  first = try @creditors.first()
  if @owed(picked) < 0 { first.key.1 } else { none }
}

pub fn Debts.set_awake(edit self, client: Int, is_awake: Bool) {
  claim @accounts
    == (old @accounts).with_item_at(client, Account { ..(old @accounts)[client], is_awake })

  @replace_account(client, Account { ..@accounts[client], is_awake })
}

// Records time that the payer's base tickets won, and that was spent on the user's work.
pub fn Debts.record(edit self, payer: Int, user: Int, time: Int) {
  claim @accounts.size == (old @accounts).size and @total() == (old self).total()
  claim every client, account in @accounts {
    before = (old @accounts)[client]
    account.owed == before.owed + owed_for(client, payer, user, time)
      and account.is_awake == before.is_awake
  }

  if payer == user { return }
  @replace_account(payer, @accounts[payer].plus(time))
  @replace_account(user, @accounts[user].plus(-time))
}

fn Account.plus(self, time: Int) -> Account { Account { ..self, owed: @owed + time } }

fn Account.is_in_line(self) -> Bool { @is_awake and @owed > 0 }

fn Debts.replace_account(edit self, client: Int, account: Account) {
  claim 0 <= client < @accounts.size and @accounts == (old @accounts).with_item_at(client, account)

  before = @accounts[client]
  if account == before { return }
  if before.is_in_line() { _ = @creditors.remove((-before.owed, client)) }
  if account.is_in_line() { _ = @creditors.put((-account.owed, client), ()) }
  @accounts[client] = account
}
