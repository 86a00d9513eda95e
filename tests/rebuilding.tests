import readmodel { Missing, NoSuchVersion, Parked }
import ./bank {
  Event, account_of, add_up, balances_after, hasty_feed, pay, release, strict, strict_after,
}

fn add_up_cents(cents: Int?, event: Event) -> Int? {
  :pay(_, amount) = event else return none
  (cents else 0) + 100 * amount
}

test "readers see the old version until the rebuild has caught up" {
  log = [pay(1, "ann", 1), pay(2, "ann", 2), pay(3, "ann", 4)]
  var feed = hasty_feed(), balances = balances_after(edit feed, log[..2], add_up)
  expect balances.rebuild(account_of, add_up_cents) == 2

  expect not balances.apply(feed.replay(0, log[..1])).took_over
  expect not balances.apply(release(edit feed, log[2..])).took_over
  expect not balances.apply(feed.replay(1, log[1..2])).took_over
  expect balances.get("ann") == 7 and balances.replay_position() == 2

  expect balances.apply(feed.replay(2, log[2..])).took_over
  expect balances.get("ann") == 700 and balances.live.version == 2 and balances.next is none
}

test "a rebuild that parks an event which the old version applied waits for a retry" {
  log = [pay(1, "bo", 1), pay(2, "ann", -1)]
  var feed = hasty_feed(), balances = balances_after(edit feed, log, add_up)
  balances.rebuild(account_of, strict)
  report = balances.apply(feed.replay(0, log))
  expect report.parked == [Parked { version: 2, key: "ann", number: 2, reason: "overdrawn by 1" }]
  expect not report.took_over and balances.blocker == 2

  expect not balances.apply(release(edit feed, [pay(3, "ann", 5)])).took_over
  expect balances.retry(2, add_up).took_over
  expect balances.get("ann") == 4 and balances.blocker is none
}

test "readers get nothing from a rebuild that has caught up but is blocked" {
  log = [pay(1, "ann", 5), pay(2, "ann", -8), pay(3, "bo", -1), pay(4, "cy", 1), pay(5, "di", 1)]
  var feed = hasty_feed(), balances = balances_after(edit feed, log[..2] + log[4..], add_up)
  balances.rebuild(account_of, strict)
  expect not balances.apply(feed.replay(0, log)).took_over and balances.blocker == 2

  // The rebuild has 5 for Ann and 1 for Cy. It has parked 2 and 3, and applied 4.
  expect balances.get("ann") == -3 and balances.get("cy") is none
  expect balances.visibility(2) == :visible
  expect balances.visibility(3) == :skipped and balances.visibility(4) == :skipped
}

test "the reason that a write isn't visible is the live version's, and not the rebuild's" {
  var feed = hasty_feed(), balances = strict_after(edit feed, [pay(1, "ann", -1), pay(3, "bo", 1)])
  balances.rebuild(account_of, add_up)
  expect balances.visibility(1) == :parked and balances.visibility(2) == :skipped
}

test "an event that's parked in both versions doesn't stop a takeover" {
  log = [pay(1, "ann", -1), pay(2, "bo", 1)]
  var feed = hasty_feed(), balances = strict_after(edit feed, log)
  balances.rebuild(account_of, strict)
  expect balances.apply(feed.replay(0, log)).took_over
  expect balances.visibility(1) == :parked
}

test "a rebuild picks up a late event, and a later one can't drop it again" {
  log = [pay(1, "ann", 1), pay(2, "ann", 2), pay(3, "ann", 4)]
  without_late = [log[0], log[2]]
  var feed = hasty_feed(), balances = balances_after(edit feed, without_late, add_up)
  balances.rebuild(account_of, add_up)
  expect balances.apply(feed.replay(0, log)).took_over
  expect balances.get("ann") == 7 and balances.is_visible(2)

  balances.rebuild(account_of, add_up)
  expect not balances.apply(feed.replay(0, without_late)).took_over and balances.blocker == 2

  balances.rebuild(account_of, add_up)
  expect balances.apply(feed.replay(0, log)).took_over and balances.live.version == 4
}

test "a fold for a version that was replaced or canceled is refused" {
  log = [pay(1, "ann", 1)]
  var feed = hasty_feed(), balances = balances_after(edit feed, log, add_up)
  balances.rebuild(account_of, add_up)
  balances.cancel_rebuild()
  expect not balances.apply(feed.replay(0, log)).took_over
  balances.rebuild(account_of, add_up_cents)
  expect balances.retry(2, add_up) fails NoSuchVersion { version: 2 }
  expect balances.apply(feed.replay(0, log)).took_over
  expect balances.retry(1, add_up) fails NoSuchVersion { version: 1 }
  expect balances.retry(9, add_up) fails NoSuchVersion { version: 9 }
}

test "after a number far ahead of the log, real events are late and no rebuild can finish" {
  log = [pay(1, "ann", 1), pay(2, "ann", 2)]
  var feed = hasty_feed()
  var balances = balances_after(edit feed, [log[0], pay(9000, "bo", 5)], add_up)
  expect feed.receive(log[1..], Clock.monotonic()).late == [2] and balances.get("bo") == 5
  balances.rebuild(account_of, add_up)
  expect not balances.apply(feed.replay(0, log)).took_over
  expect feed.replay(2, []) fails Missing { number: 9000 }
}
