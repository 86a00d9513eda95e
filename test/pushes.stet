// Pushes each of many parked writes through in turn, and prints how long that took.
import random
import readmodel { Feed, Number, Numbered, Version }
import sorted { SortedSet }
import ./bank { Balances, Payment, account_of, add_up }

// Each write takes 1 from an account, and the accounts take turns.
fn withdrawals(writes: Int, accounts: Int) -> List<Numbered<Payment>> {
  List.filled_by(writes, at => {
    Numbered { number: at + 1, event: Payment { account: "account {at % accounts}", cents: -1 } }
  })
}

fn push_all(writes: Int, accounts: Int, overdraft: Int, time_limit: Duration) {
  log = withdrawals(writes, accounts)
  var feed = Feed<Payment>.new(5s), balances = Balances.new(account_of, add_up(_, _, 0))
  parked = balances.apply(feed.receive(log, Clock.monotonic()).batch).parked
  if parked.size != accounts { panic("every account should be parked") }

  start = Clock.monotonic()
  for number in 1..=writes {
    pushed = balances.push(1, number, add_up(_, _, -overdraft))
    if not pushed.went_through { panic("write {number} didn't go through") }
  }

  elapsed = Clock.monotonic() - start
  Console.print("{writes} writes in {accounts} accounts: {elapsed.ms()} ms")
  if elapsed >= time_limit { panic("it took {elapsed}") }

  rows = balances.live.rows()
  if rows.size != accounts or rows.any((_, balance) => balance != -writes / accounts) {
    panic("the balances are wrong")
  }
}

// A strict model, and a strict rebuild that has caught up with it.
type Blocked { feed: Feed<Payment>, balances: Balances }

// These writes are pushed in version 1 before the rebuild starts. Each gap is given up on at once.
fn Blocked.new(log: [Numbered<Payment>], pushed: [Number]) -> Blocked {
  var feed = Feed<Payment>.new(0s), balances = Balances.new(account_of, add_up(_, _, 0))
  _ = balances.apply(feed.receive(log, Clock.monotonic()).batch)
  for number in pushed { _ = balances.push(1, number, add_up(_, _, -1000)) }
  balances.rebuild(account_of, add_up(_, _, 0))
  _ = balances.apply(feed.replay(0, log))
  if balances.blocker != pushed.min() { panic("the rebuild isn't blocked on the first push") }
  Blocked { feed, balances }
}

// With no blocker, the rebuild has to take over.
fn Blocked.push(edit self, version: Version, number: Number, blocker: Int?) {
  pushed = @balances.push(version, number, add_up(_, _, -1000))
  if not pushed.went_through { panic("write {number} didn't go through") }
  if @balances.blocker != blocker { panic("the blocker is wrong after write {number}") }
  if pushed.report.took_over != (blocker is none) { panic("the takeover is wrong at {number}") }
}

// Takes the steps in turn, and panics as soon as they have reached the time limit.
fn timed<E>(title: Str, steps: Int, step: fn(Int) fails E, time_limit: Duration = 2s) {
  start = Clock.monotonic()
  for at in 0..steps {
    step(at)
    if Clock.monotonic() - start >= time_limit { panic("{title}: out of time at step {at}") }
  }

  Console.print("{title}: {(Clock.monotonic() - start).ms()} ms")
}

fn numbers_to(last: Int) -> List<Number> { List.filled_by(last, at => at + 1) }

fn push_in_rebuild(writes: Int) {
  var upward = Blocked.new(withdrawals(writes, writes), numbers_to(writes))
  var downward = copy upward
  timed("in the rebuild, upward", writes, at => {
    upward.push(2, at + 1, if at + 1 < writes { at + 2 } else { none })
  })

  timed("in the rebuild, downward", writes, at => {
    downward.push(2, writes - at, if at + 1 < writes { 1 } else { none })
  })
}

fn push_beside_rebuild(writes: Int) {
  var blocked = Blocked.new(withdrawals(writes, writes), [writes])
  timed("beside the rebuild", writes - 1, at => blocked.push(1, writes - 1 - at, writes - 1 - at))
  if blocked.balances.live.version != 1 { panic("version 1 isn't live") }
}

// The log starts with a write for each of 1,000 accounts.
fn push_first_thousand(title: Str, log: [Numbered<Payment>]) {
  var blocked = Blocked.new(log, numbers_to(1000))
  timed(title, 1000, at => blocked.push(2, at + 1, if at < 999 { at + 2 } else { none }))
  for at in 0..1000 {
    if blocked.balances.get("account {at}") != -1 { panic("{title}: the balances are wrong") }
  }
}

// Makes these pushes of accounts' first writes, and polls after each. Every poll gives up on a gap,
// and parks a write in both versions. The last account's write blocks the rebuild throughout.
fn push_between_polls(title: Str, accounts: Int, pushes: [(Version, Number)]) {
  var blocked = Blocked.new(withdrawals(10 * accounts, accounts), [accounts])
  var in_live = Set.of([accounts]), in_rebuild = Set<Int>(), blockers = SortedSet.of([accounts])

  // This takes under half a second, and with a search in each push it would take many minutes.
  timed(title, pushes.size, at => {
    (version, number) = pushes[at]
    if version == 1 { in_live.add(number) } else { in_rebuild.add(number) }
    _ = if in_live.has(number) and not in_rebuild.has(number) {
      blockers.add(number)
    } else {
      blockers.remove(number)
    }

    blocked.push(version, number, blockers.first())
    event = Payment { account: "new", cents: -1 }
    news = [Numbered { number: blocked.feed.position + 2, event }]
    _ = blocked.balances.apply(blocked.feed.receive(news, Clock.monotonic()).batch)
  }, time_limit: 15s)
}

// Each write is pushed in both versions.
fn push_in_any_order(accounts: Int) {
  var pushes = List<(Version, Number)>()
  for number in 1..accounts { pushes.extend([(1, number), (2, number)]) }
  push_between_polls("upward, in the live version first", accounts, pushes)
  push_between_polls("downward, in the rebuild first", accounts, pushes.reversed())

  var rng = random.new(1)
  rng.shuffle(edit pushes)
  push_between_polls("shuffled", accounts, pushes)
  pushes.sort_by(push => push.0)
  push_between_polls("shuffled, one version at a time", accounts, pushes)
}

fn main() {
  push_all(100_000, accounts: 100_000, overdraft: 1000, time_limit: 2s)

  // These take under a second, and a push that searched the keys or a backlog would take minutes.
  push_all(1_000_000, accounts: 1_000_000, overdraft: 1000, time_limit: 15s)
  push_all(1_000_000, accounts: 1, overdraft: 1_000_000, time_limit: 15s)

  push_in_any_order(50_000)
  push_in_rebuild(100_000)
  push_beside_rebuild(100_000)
  push_first_thousand("a thousand writes", withdrawals(1000, 1000))
  push_first_thousand("with 999 parked behind each", withdrawals(1_000_000, 1000))
  after_gaps = List.filled_by(1_000_000, at => {
    Numbered { number: 1002 + 2 * at, event: Payment { account: "other", cents: 1 } }
  })

  push_first_thousand("with a million gaps", withdrawals(1000, 1000) + after_gaps)
}
