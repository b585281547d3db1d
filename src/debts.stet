// What each client is owed: the time that its base tickets have won, less the time spent on its own
// tasks' work. Above zero that's credit, and below zero it's debt.

pub data Account { owed: Int = 0 }

pub type Debts { pub readonly accounts: List<Account> }
  claim @accounts.sum(account => account.owed) == 0

// How much more a client is owed, once time that the payer won has been spent on the user's work.
pub spec fn owed_for(client: Int, payer: Int, user: Int, time: Int) -> Int {
  (if client == payer { time } else { 0 }) - (if client == user { time } else { 0 })
}

pub fn Debts.new(clients: Size) -> Debts {
  claim result.accounts.size == clients
  claim every account in result.accounts { account == Account {} }

  Debts { accounts: List.filled(clients, Account {}) }
}

pub fn Debts.owed(self, client: Int) -> Int { @accounts[client].owed }

// Records time that the payer's base tickets won, and that was spent on the user's work.
pub fn Debts.record(edit self, payer: Int, user: Int, time: Int) {
  claim @accounts.size == (old @accounts).size
  claim every client, account in @accounts {
    before = (old @accounts)[client]
    account.owed == before.owed + owed_for(client, payer, user, time)
  }

  if payer == user { return }
  @accounts[payer].owed += time
  @accounts[user].owed -= time
}
