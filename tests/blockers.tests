// The blocker stays right through a mix of pushes, retries, batches and new rebuilds.
import ./bank {
  Balances, account_of, balances_after, hasty_feed, lenient, pay, release, strict, strict_after,
}

test "the blocker follows a retry that comes between pushes" {
  log = [pay(1, "ann", 500), pay(2, "bo", -200), pay(3, "cy", -900), pay(4, "di", -300)]
  var feed = hasty_feed(), balances = strict_after(edit feed, log)
  expect balances.push(1, 3, lenient).went_through
  balances.rebuild(account_of, strict)
  expect not balances.apply(feed.replay(0, log)).took_over and balances.blocker == 3
  expect balances.push(1, 4, lenient).went_through and balances.blocker == 3
  expect not balances.retry(1, lenient).took_over and balances.blocker == 2

  expect not balances.push(2, 2, lenient).report.took_over and balances.blocker == 3
  expect not balances.push(2, 3, lenient).report.took_over and balances.blocker == 4
  expect balances.push(2, 4, lenient).report.took_over and balances.blocker is none
}

test "the last event of a long batch that comes between pushes blocks the rebuild in its turn" {
  log = [pay(1, "bo", -200), pay(2, "cy", -900)]
  var feed = hasty_feed(), balances = balances_after(edit feed, log, lenient)
  balances.rebuild(account_of, strict)
  _ = balances.apply(feed.replay(0, log))
  expect balances.push(2, 1, lenient).went_through and balances.blocker == 2

  news = List.filled_by(100, at => pay(at + 3, "ann", 1)) + [pay(103, "di", -1)]
  expect not balances.apply(release(edit feed, news)).took_over and balances.blocker == 2
  expect not balances.push(2, 2, lenient).report.took_over and balances.blocker == 103
  expect balances.push(2, 103, lenient).report.took_over
  expect balances.get("ann") == 100 and balances.get("di") == -1
}

test "a skipped event still blocks a rebuild after a push, and doesn't block the next rebuild" {
  log = [pay(1, "bo", -200), pay(2, "ann", 500), pay(3, "ann", 100)]
  without_late = [log[0], log[2]]
  var feed = hasty_feed(), balances = Balances.new(account_of, lenient)
  _ = release(edit feed, without_late)
  _ = balances.apply(feed.replay(0, log))
  balances.rebuild(account_of, strict)
  expect not balances.apply(feed.replay(0, without_late)).took_over and balances.blocker == 1
  expect balances.push(2, 1, lenient).went_through
  expect balances.blocker == 2 and balances.live.version == 1

  balances.rebuild(account_of, lenient)
  expect balances.blocker is none
  expect balances.apply(feed.replay(0, log)).took_over
  expect balances.live.version == 3 and balances.get("ann") == 600
}
