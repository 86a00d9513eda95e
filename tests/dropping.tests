// Rebuilds that have no key for an event which the live version applied or parked.
import readmodel { NoSuchVersion, Rejected, Report }
import ./bank {
  Balances, Event, account_of, add_up, all_but_bo, bo_overdraws, hasty_feed, pay, release, strict,
  strict_after,
}

const log = bo_overdraws

const takeover = Report<Text> { parked: [], took_over: true }
const no_takeover = Report<Text> { parked: [], took_over: false }

fn no_account(_event: Event) -> Text? { none }

fn pooled_but_bo(event: Event) -> Text? { all_but_bo(event).map(_ => "all") }

test "a rebuild that has no key for any event is blocked on the first" {
  var feed = hasty_feed(), balances = strict_after(edit feed, log)
  balances.rebuild(no_account, strict)
  expect not balances.apply(feed.replay(0, log)).took_over
  expect balances.blocker == 1 and balances.live.version == 1
  expect balances.get("ann") == 600 and balances.visibility(2) == :parked
}

test "an event isn't dropped if neither version has a key for it, or if it gets another" {
  var feed = hasty_feed(), balances = Balances.new(all_but_bo, strict)
  _ = balances.apply(release(edit feed, log))
  expect balances.is_visible(2)
  balances.rebuild(pooled_but_bo, strict)
  expect balances.apply(feed.replay(0, log)).took_over
  expect balances.get("all") == 600 and balances.get("ann") is none
}

fn panic_on_bo(event: Event) -> Text? { all_but_bo(event) else panic("Bo's event was skipped") }

test "an event that the live version skipped isn't dropped, or shown to its key function" {
  var feed = hasty_feed(), balances = Balances.new(panic_on_bo, strict)
  _ = balances.apply(release(edit feed, [log[0], log[2]]))
  balances.rebuild(all_but_bo, strict)
  expect balances.apply(feed.replay(0, log)).took_over
  expect balances.get("ann") == 600 and balances.is_visible(2)
}

fn keep_no_row(_balance: Int?, _event: Event) -> Int? { none }

test "an event isn't dropped by a fold that leaves no row" {
  var feed = hasty_feed(), balances = strict_after(edit feed, log)
  balances.rebuild(account_of, keep_no_row)
  expect balances.apply(feed.replay(0, log)).took_over and balances.live.rows().is_empty()
}

test "an event is dropped though both versions first get it in the same batch" {
  var feed = hasty_feed(), balances = Balances.new(account_of, strict)
  balances.rebuild(all_but_bo, strict)
  expect not balances.apply(release(edit feed, log)).took_over and balances.blocker == 2
}

test "no retry clears a dropped event, but a rebuild with a mended key function does" {
  var feed = hasty_feed(), balances = strict_after(edit feed, log)
  balances.rebuild(all_but_bo, add_up)
  _ = balances.apply(feed.replay(0, log))
  expect not balances.retry(each(1, 2), add_up).took_over and balances.blocker == 2
  balances.rebuild(account_of, add_up)
  expect balances.apply(feed.replay(0, log)).took_over and balances.get("bo") == -200
}

test "a rebuild that drops a parked event takes batches, and takes over once it's allowed to" {
  var feed = hasty_feed(), balances = strict_after(edit feed, log)
  balances.rebuild(all_but_bo, strict)
  expect balances.apply(feed.replay(0, log)) == no_takeover and balances.blocker == 2
  expect balances.next?.visibility(2) == :visible

  expect balances.apply(release(edit feed, [pay(4, "ann", 50)])) == no_takeover
  expect balances.get("ann") == 650 and balances.blocker == 2

  expect balances.allow_dropping(2) == takeover and balances.live.version == 2
  expect balances.get("ann") == 650 and balances.get("bo") is none
  expect balances.live.parked() == [] and balances.is_visible(2)
}

test "a rebuild can be allowed to drop events that it hasn't reached" {
  var feed = hasty_feed(), balances = strict_after(edit feed, log)
  balances.rebuild(all_but_bo, strict)
  expect balances.allow_dropping(2) == no_takeover and balances.blocker is none
  expect balances.apply(feed.replay(0, log)) == takeover and balances.get("ann") == 600
}

test "a rebuild that's started again has no permission, and gets none from another version's" {
  var feed = hasty_feed(), balances = strict_after(edit feed, log)
  balances.rebuild(all_but_bo, strict)
  _ = balances.allow_dropping(2)
  expect balances.rebuild(all_but_bo, strict) == 3
  expect balances.apply(feed.replay(0, log)) == no_takeover and balances.blocker == 2
  expect balances.allow_dropping(2) fails NoSuchVersion { version: 2 }
  expect balances.allow_dropping(1) == no_takeover and balances.blocker == 2
}

test "a version that took over with permission doesn't pass it on" {
  var feed = hasty_feed(), balances = strict_after(edit feed, log)
  balances.rebuild(all_but_bo, add_up)
  _ = balances.allow_dropping(2)
  expect balances.apply(feed.replay(0, log)) == takeover
  balances.rebuild(no_account, add_up)
  expect balances.apply(feed.replay(0, log)) == no_takeover and balances.blocker == 1
}

fn add_up_to(balance: Int?, event: Event, most: Int) -> Int? {
  total = try add_up(balance, event)
  if total > most { fail Rejected { reason: "too much" } }
  total
}

test "permission doesn't excuse a parked event, and outlasts a retry" {
  var feed = hasty_feed(), balances = strict_after(edit feed, log)
  balances.rebuild(all_but_bo, add_up_to(_, _, 550))
  expect balances.apply(feed.replay(0, log)).parked.map(each => each.number) == [3]
  expect balances.blocker == 2
  expect balances.allow_dropping(2) == no_takeover and balances.blocker == 3
  expect balances.next?.visibility(3) == :parked
  expect balances.retry(2, strict) == takeover and balances.get("ann") == 600
}

test "permission doesn't excuse a skipped event" {
  without_late = [log[0], log[2]]
  var feed = hasty_feed(), balances = Balances.new(account_of, add_up)
  _ = release(edit feed, without_late)
  _ = balances.apply(feed.replay(0, log))
  balances.rebuild(no_account, add_up)
  expect balances.apply(feed.replay(0, without_late)) == no_takeover and balances.blocker == 1
  expect balances.allow_dropping(2) == no_takeover and balances.blocker == 2
  expect balances.next?.visibility(2) == :skipped
}

test "with no events to catch up on, only the rebuild's own permission has it take over" {
  var balances = Balances.new(account_of, add_up)
  balances.rebuild(no_account, add_up)
  expect balances.allow_dropping(1) == no_takeover and balances.live.version == 1
  expect balances.allow_dropping(2) == takeover
}
