// Rebuilds a model without half of its log, and checks that ten times the log takes no more memory.
import readmodel { Feed, Numbered, Position }
import unix { Process }
import ./bank { Balances, Payment, account_of, add_up }

const page_size = 1000

// The longer log has 900,000 more events with no key, and just their numbers would take 7 MB.
const most_bytes_of_growth = 4_000_000

fn all_but_bo(payment: Payment) -> Text? {
  if payment.account == "bo" { none } else { payment.account }
}

// Each page is made when it's read, so that the log itself takes no memory.
fn page_after(position: Position) -> List<Numbered<Payment>> {
  List.filled_by(page_size, at => {
    number = position + at + 1
    Numbered {
      number,
      event: Payment { account: if number % 2 == 1 { "ann" } else { "bo" }, cents: 1 },
    }
  })
}

fn rebuild_without_bo(feed: Feed<Payment>, edit balances: Balances) {
  balances.rebuild(all_but_bo, add_up(_, _, 0))
  while balances.replay_position() < feed.position {
    after = balances.replay_position()
    _ = balances.apply(feed.replay(after, page_after(after)))
  }
}

// Returns the process's peak memory so far, in bytes.
fn peak_after(log_size: Int) -> Int {
  var feed = Feed<Payment>.new(5s), balances = Balances.new(account_of, add_up(_, _, 0))
  while feed.position < log_size {
    _ = balances.apply(feed.receive(page_after(feed.position), Clock.monotonic()).batch)
  }

  rebuild_without_bo(feed, edit balances)
  if balances.blocker != 2 { panic("the rebuild isn't blocked on Bo's first event") }
  if not balances.allow_dropping(2).took_over { panic("the permission didn't unblock it") }
  if balances.get("ann") != log_size / 2 { panic("Ann's balance is wrong") }

  // This time neither version has a key for Bo.
  rebuild_without_bo(feed, edit balances)
  if balances.live.version != 3 { panic("a rebuild that drops nothing didn't take over") }

  :ok(_, _, peak) = Process.resource_usage() else panic("the peak memory can't be read")
  Console.print("{log_size} events: a peak of {peak / 1024} KB")
  peak
}

fn main() {
  short = peak_after(200_000)
  if peak_after(2_000_000) - short > most_bytes_of_growth { panic("memory grows with the log") }
}
