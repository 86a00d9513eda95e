// Thousands of gaps, keys and parked events in one call, which the random histories never reach.
import readmodel { Feed, Gap, Parked }
import ./bank {
  Balances, Event, account_of, add_up, add_up_within, hasty_feed, pay, release, strict,
}

const count = 3000

test "thousands of gaps each get the full wait, and are all reported in order" {
  var feed = Feed<Event>.new(1000h)
  start = Clock.monotonic()
  log = List.filled_by(count, at => pay(2 * at + 2, "ann", 1))
  gaps = List.filled_by(count, at => Gap { first: 2 * at + 1, last: 2 * at + 1 })
  for numbered in log { _ = feed.receive([numbered], start) }
  expect feed.receive([], start + 1000h - 1ms).gaps == [] and feed.open_gaps() == gaps

  received = feed.receive([], start + 1000h)
  expect received.gaps == gaps and received.batch.events == log
  expect feed.gaps_given_up() == gaps and feed.open_gaps() == []
  expect feed.replay(0, log.reversed()).events == log
}

fn overdrawn(version: Int) -> List<Parked<Text>> {
  List.filled_by(count, at => {
    Parked { version, key: "account {at}", number: at + 1, reason: "overdrawn by 5" }
  })
}

test "thousands of parked keys are all reported and retried, and hold up no other" {
  var feed = hasty_feed(), balances = Balances.new(account_of, strict)
  log = List.filled_by(count, at => pay(at + 1, "account {at}", -5)) + [pay(count + 1, "bo", 1)]
  expect balances.apply(release(edit feed, log)).parked == overdrawn(1)
  expect balances.live.parked() == overdrawn(1) and balances.get("bo") == 1
  expect balances.retry(1, add_up_within(_, _, 4)).parked == overdrawn(1)

  expect balances.retry(1, add_up).parked == []
  for at in 0..count {
    expect balances.get("account {at}") == -5 and balances.is_visible(at + 1)
  }

  balances.rebuild(account_of, strict)
  expect balances.apply(feed.replay(0, log)).parked == overdrawn(2) and balances.blocker == 1
  expect balances.replay_position() == count + 1
}

test "none of a parked key's thousands of events is lost" {
  var feed = hasty_feed(), balances = Balances.new(account_of, strict)
  _ = balances.apply(release(edit feed, List.filled_by(count, at => pay(at + 1, "ann", -1))))
  for number in 1..=count { expect balances.visibility(number) == :parked }
  expect balances.retry(1, add_up).parked == [] and balances.get("ann") == -count
}
