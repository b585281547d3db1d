// What each client is owed: the time that its base tickets have won, less the time spent on its own
// tasks' work. Its balance is what's left of that after write-offs. Above zero a balance is credit,
// and below zero it's debt.
import sorted { SortedMap }

// A client is awake if any of its tasks is, and has finished if they all have.
pub type Presence = awake | asleep | finished

pub data Account { owed: Int = 0, balance: Int = 0, presence: Presence }

// Where a creditor stands in a line: the most credit comes first, and then the first in the file.
data Place { negated_credit: Int, client: Int }

Place is Ordered

type Line = SortedMap<Place, ()>

// Which of the clients with credit a line has.
type Creditors = awake | all

pub type Debts {
  pub readonly accounts: List<Account>,
  awake_creditors: Line,
  // This is none until the first write-off, so that a run with none doesn't pay to keep it in
  // order.
  all_creditors: Line? = none,
  bad_debtors: SortedMap<Int, ()>,
}
  claim lines_up(@awake_creditors, @accounts, :awake)
  claim if @all_creditors is some(line) { lines_up(line, @accounts, :all) }
  claim @bad_debtors.is_valid()
  claim every client, account in @accounts {
    if account.has_bad_debt() { @bad_debtors.has(client) }
  }

  claim every entry in @bad_debtors.entries() {
    0 <= entry.key < @accounts.size and @accounts[entry.key].has_bad_debt()
  }

// Whether the line has just these creditors, each in the place that its credit gives it.
spec fn lines_up(line: Line, accounts: [Account], creditors: Creditors) -> Bool {
  line.is_valid()
    and (every client, account in accounts {
      if account.balance > 0 and (account.presence is :awake or creditors is :all) {
        line.has(Place { negated_credit: -account.balance, client })
      }
    })
    and every entry in line.entries() {
      Place { negated_credit, client } = entry.key
      0 <= client < accounts.size
        and negated_credit < 0
        and (accounts[client].presence is :awake or creditors is :all)
        and accounts[client].balance == -negated_credit
    }
}

// How much more a client is owed, once time that the payer won has been spent on the user's work.
pub spec fn owed_for(client: Int, payer: Int, user: Int, time: Int) -> Int {
  (if client == payer { time } else { 0 }) - (if client == user { time } else { 0 })
}

// All that clients are owed, less all that they owe.
pub spec fn Debts.sum_before_write_offs(self) -> Int { @accounts.sum(account => account.owed) }

// All the credit, less all the debt.
pub spec fn Debts.sum_after_write_offs(self) -> Int { @accounts.sum(account => account.balance) }

// Whether nothing more has been written off for any client.
pub spec fn Debts.has_write_offs_of(self, before: Debts) -> Bool {
  @accounts.size == before.accounts.size and every client, account in @accounts {
    account.owed - account.balance == before.accounts[client].owed - before.accounts[client].balance
  }
}

// Whether the finished clients' debts are gone, every other debt is as it was, and credit has only
// been taken, the most first and not below zero.
pub spec fn Debts.is_written_off_from(self, before: Debts) -> Bool {
  @accounts.size == before.accounts.size
    and (every client, account in @accounts {
      was = before.accounts[client].balance
      if was > 0 {
        0 <= account.balance <= was
      } else {
        account.balance == if account.presence is :finished { 0 } else { was }
      }
    })
    and every client, account in @accounts {
      every other, ahead in @accounts {
        if account.balance < before.accounts[client].balance and before.is_ahead(other, client) {
          ahead.balance == 0
        }
      }
    }
}

// Whether the client has more credit than the other, or has as much and comes before it.
spec fn Debts.is_ahead(self, client: Int, other: Int) -> Bool {
  @balance(client) > @balance(other) or (@balance(client) == @balance(other) and client < other)
}

// Whether only balances have changed.
pub spec fn Debts.has_clients_of(self, before: Debts) -> Bool {
  @accounts.size == before.accounts.size and every client, account in @accounts {
    account.owed == before.accounts[client].owed
      and account.presence == before.accounts[client].presence
  }
}

// Whether the client is in debt while one with credit is awake.
pub spec fn Debts.must_hand_over(self, client: Int) -> Bool {
  @balance(client) < 0
    and any account in @accounts { account.presence is :awake and account.balance > 0 }
}

// Whether the client has the most credit of those that are awake, and is the first on a tie.
pub spec fn Debts.is_first_in_line(self, client: Int) -> Bool {
  0 <= client < @accounts.size
    and @accounts[client].presence is :awake
    and @balance(client) > 0
    and every other, account in @accounts {
      if account.presence is :awake {
        account.balance < @balance(client)
          or (account.balance == @balance(client) and client <= other)
      }
    }
}

pub fn Debts.new(clients: [Presence]) -> Debts {
  claim result.accounts == clients.map(presence => Account { presence })

  Debts {
    accounts: clients.map(presence => Account { presence }),
    awake_creditors: SortedMap.new(),
    bad_debtors: SortedMap.new(),
  }
}

pub fn Debts.owed(self, client: Int) -> Int {
  require 0 <= client < @accounts.size

  @accounts[client].owed
}

pub fn Debts.balance(self, client: Int) -> Int {
  require 0 <= client < @accounts.size

  @accounts[client].balance
}

// Returns the client that this one has to hand a turn to, or none if it keeps the turn.
pub fn Debts.receiver_for(self, picked: Int) -> Int? {
  require 0 <= picked < @accounts.size
  claim (result is not none) == @must_hand_over(picked)
  claim if result is some(receiver) { @is_first_in_line(receiver) }

  first = try @awake_creditors.first()
  if @balance(picked) < 0 { first.key.client } else { none }
}

pub fn Debts.set_presence(edit self, client: Int, presence: Presence) {
  claim @accounts
    == (old @accounts).with_item_at(client, Account { ..(old @accounts)[client], presence })

  @replace_account(client, Account { ..@accounts[client], presence })
}

// Records time that the payer's base tickets won, and that was spent on the user's work.
pub fn Debts.record(edit self, payer: Int, user: Int, time: Int) {
  claim @accounts.size == (old @accounts).size
    and @sum_before_write_offs() == (old self).sum_before_write_offs()
  claim @sum_after_write_offs() == (old self).sum_after_write_offs()
  claim every client, account in @accounts {
    before = (old @accounts)[client]
    account.owed == before.owed + owed_for(client, payer, user, time)
      and account.balance == before.balance + owed_for(client, payer, user, time)
      and account.presence == before.presence
  }

  if payer == user { return }
  @replace_account(payer, @accounts[payer].plus(time))
  @replace_account(user, @accounts[user].plus(-time))
}

// Cancels the finished clients' debts, and as much credit, the most first. The debts are added up
// first, since taking them one at a time would spread them over other creditors.
pub fn Debts.write_off(edit self) {
  claim @is_written_off_from(old self) and @has_clients_of(old self)
  claim @sum_after_write_offs() == (old self).sum_after_write_offs()
    and @sum_before_write_offs() == (old self).sum_before_write_offs()

  // This runs before every draw, and there's seldom anything to do.
  if @bad_debtors.first() is none { return }
  var left = 0
  while @bad_debtors.first()?.key is some(client) {
    invariant @has_clients_of(old self)
      and @sum_before_write_offs() == (old self).sum_before_write_offs()
    invariant left >= 0 and @sum_after_write_offs() == (old self).sum_after_write_offs() + left
    invariant every at, account in @accounts {
      was = (old @accounts)[at]
      account.balance == was.balance or (was.has_bad_debt() and account.balance == 0)
    }

    left -= @balance(client)
    @replace_account(client, Account { ..@accounts[client], balance: 0 })
  }

  if @all_creditors is none { @all_creditors = line_of_all(@accounts) }
  while left > 0 {
    invariant @all_creditors is not none
    invariant @has_clients_of(old self)
      and @sum_before_write_offs() == (old self).sum_before_write_offs()
    invariant left >= 0 and @sum_after_write_offs() == (old self).sum_after_write_offs() + left
    invariant @is_written_off_from(old self)
    invariant every at, account in @accounts {
      if left > 0 {
        account.balance == 0 or account.balance == (old @accounts)[at].balance
      }
    }

    client = @largest_creditor() else panic("there's as much credit as debt")
    credit = @balance(client)
    canceled = min(left, credit)
    @replace_account(client, Account { ..@accounts[client], balance: credit - canceled })
    left -= canceled
  }
}

// Returns the client with the most credit, awake or not, and the first on a tie.
fn Debts.largest_creditor(self) -> Int? {
  proved require @all_creditors is not none
  claim (result is none) == every account in @accounts { account.balance <= 0 }
  claim if result is some(client) {
    0 <= client < @accounts.size
      and @balance(client) > 0
      and every other in 0..@accounts.size { not @is_ahead(other, client) }
  }

  @all_creditors?.first()?.key.client
}

fn line_of_all(accounts: [Account]) -> Line {
  claim lines_up(result, accounts, :all)

  var line: Line = SortedMap.new()
  for client, account in accounts {
    if account.place_among(:all, client) is some(place) { _ = line.put(place, ()) }
  }

  line
}

fn Account.plus(self, time: Int) -> Account {
  Account { ..self, owed: @owed + time, balance: @balance + time }
}

// Returns none if the client isn't one of those creditors.
fn Account.place_among(self, creditors: Creditors, client: Int) -> Place? {
  if creditors is :awake and @presence is not :awake { return none }
  if @balance > 0 { Place { negated_credit: -@balance, client } } else { none }
}

fn Account.has_bad_debt(self) -> Bool { @presence is :finished and @balance < 0 }

// A turn that does another client's work is a few percent slower unless this is inline.
inline fn Debts.replace_account(edit self, client: Int, account: Account) {
  claim 0 <= client < @accounts.size and @accounts == (old @accounts).with_item_at(client, account)

  before = @accounts[client]
  move_in_line(edit @awake_creditors, :awake, client, before, account)
  if edit @all_creditors is some(line) and account.balance != before.balance {
    move_in_line(edit line, :all, client, before, account)
  }

  if before.has_bad_debt() { _ = @bad_debtors.remove(client) }
  if account.has_bad_debt() { _ = @bad_debtors.put(client, ()) }
  @accounts[client] = account
}

inline fn move_in_line(
  edit line: Line,
  creditors: Creditors,
  client: Int,
  was: Account,
  now: Account,
) {
  if was.place_among(creditors, client) is some(place) { _ = line.remove(place) }
  if now.place_among(creditors, client) is some(place) { _ = line.put(place, ()) }
}
