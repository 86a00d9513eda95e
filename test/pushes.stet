// Pushes each of many parked writes through in turn, and prints how long that took.
import readmodel { Feed, Model, Numbered, Rejected }

data Payment { account: Text, cents: Int }

fn account_of(payment: Payment) -> Text? { payment.account }

fn add_up(balance: Int?, payment: Payment, lowest: Int) -> Int? {
  total = (balance else 0) + payment.cents
  if total < lowest { fail Rejected { reason: "overdrawn" } }
  total
}

// Each write takes 1 from an account, and the accounts take turns.
fn push_all(writes: Int, accounts: Int, overdraft: Int, time_limit: Duration) {
  log = List.filled_by(writes, at => {
    Numbered { number: at + 1, event: Payment { account: "account {at % accounts}", cents: -1 } }
  })

  var feed = Feed<Payment>.new(5s), balances = Model.new(account_of, add_up(_, _, 0))
  parked = balances.apply(feed.receive(log, Clock.monotonic()).batch).parked
  if parked.size != accounts { panic("every account should be parked") }

  start = Clock.monotonic()
  for number in 1..=writes {
    pushed = balances.push(1, number, add_up(_, _, -overdraft))
    if not pushed.went_through { panic("write {number} didn't go through") }
  }

  elapsed = Clock.monotonic() - start
  Console.print("{writes} writes in {accounts} accounts: {elapsed.ms()} ms")
  if elapsed >= time_limit { panic("it took {elapsed}") }

  rows = balances.live.rows()
  if rows.size != accounts or rows.any((_, balance) => balance != -writes / accounts) {
    panic("the balances are wrong")
  }
}

fn main() {
  push_all(100_000, accounts: 100_000, overdraft: 1000, time_limit: 2s)

  // These take under a second, and a push that searched the keys or a backlog would take minutes.
  push_all(1_000_000, accounts: 1_000_000, overdraft: 1000, time_limit: 15s)
  push_all(1_000_000, accounts: 1, overdraft: 1_000_000, time_limit: 15s)
}
