// Saves and restores after two million events, and with a million that are waiting or parked.
import readmodel { Feed, Number, Numbered, Offer }
import ./bank { Balances, Payment, account_of, add_up }

const log_size = 2_000_000
const page_size = 1000
const patience = 5s

// A restart takes about two seconds at most, and one with a quadratic step takes minutes.
const time_limit = 15s

type Service { feed: Feed<Payment>, balances: Balances }

fn pay(number: Number, accounts: Int, cents: Int) -> Numbered<Payment> {
  Numbered { number, event: Payment { account: "account {number % accounts}", cents } }
}

fn log_of(size: Int, accounts: Int, cents: Int) -> List<Numbered<Payment>> {
  List.filled_by(size, at => pay(at + 1, accounts, cents))
}

// The clock is a made-up one, so no time goes to waiting on the gaps.
fn Service.fed(log: [Numbered<Payment>], time_per_page: Duration) -> Service {
  var feed = Feed<Payment>.new(patience)
  var balances = Balances.new(account_of, add_up(_, _, 0), "sums")
  var now = Clock.monotonic()
  for page in log.chunks(page_size) {
    _ = balances.apply(feed.receive(page, now).batch)
    now += time_per_page
  }

  _ = balances.apply(feed.receive([], now).batch)
  Service { feed, balances }
}

// Returns the restored service, how long saving and restoring took, and the saves' size.
fn Service.restart(self, title: Str) -> (Service, Duration, Int) {
  start = Clock.monotonic()
  (of_feed, of_model) = (@feed.save(), @balances.save())
  feed = Feed<Payment>.restore(of_feed, patience)
  offer = Offer<Payment, Text, Int> { label: "sums", key_of: account_of, fold: add_up(_, _, 0) }
  balances = Balances.restore(of_model, [offer]).model
  (elapsed, size) = (Clock.monotonic() - start, of_feed.size + of_model.size)
  Console.print("{title}: {size} bytes, in {elapsed.ms()} ms")

  if elapsed > time_limit { panic("{title}: it took {elapsed}") }
  if balances.live.rows() != @balances.live.rows() { panic("{title}: the balances changed") }
  if balances.live.parked() != @balances.live.parked() { panic("{title}: the parked keys changed") }
  if feed.open_gaps() != @feed.open_gaps() { panic("{title}: the open gaps changed") }
  (Service { feed, balances }, elapsed, size)
}

fn restart_after_gaps() {
  log = log_of(log_size, 100_000, 1).filter(each => each.number % 1000 != 500)
  start = Clock.monotonic()
  saved = Service.fed(log, patience)
  feeding = Clock.monotonic() - start
  Console.print("feeding the log in: {feeding.ms()} ms")

  (restored, restarting, _) = saved.restart("2,000 gaps")
  var service = take restored
  if restarting >= feeding { panic("restarting is no quicker than feeding the log in") }
  if service.balances.live.rows().values().sum() != log.size { panic("the balances are wrong") }
  if service.balances.visibility(500) != :skipped { panic("write 500 isn't skipped") }
  if service.feed.gaps_given_up().size != 2000 { panic("some gaps were forgotten") }

  next = [pay(log_size + 1, 100_000, 1)]
  received = service.feed.receive(next, Clock.monotonic())
  if received.batch.events != next { panic("the next event wasn't released at once") }
  if not received.gaps.is_empty() { panic("an old gap was reported again") }
}

fn main() {
  restart_after_gaps()

  (_, _, size) = Service.fed(log_of(log_size, 2, 1), patience).restart("two accounts")
  if size >= 1000 { panic("the saves grow with the log") }

  half = log_size / 2
  every_other = log_of(log_size, 2, 1).filter(each => each.number % 2 == 0)
  _ = Service.fed(every_other, 0s).restart("a million waiting, each behind a gap")
  _ = Service.fed(every_other, patience).restart("a million gaps given up on")
  _ = Service.fed(log_of(half, 1, -1), patience).restart("a million parked under one key")
  _ = Service.fed(log_of(half, half, -1), patience).restart("a million parked keys")
}
