// Rebuilds that have no key for an event which the live version applied or parked.
import readmodel { Feed, Numbered }
import ./bank { Balances, Event, account_of, add_up_within, hasty_feed, pay, release }

const log: List<Numbered<Event>> = [pay(1, "ann", 500), pay(2, "bo", -200), pay(3, "ann", 100)]

fn no_account(_event: Event) -> Text? { none }

// Version 1 has Ann at 600, and Bo parked on number 2.
fn with_bo_parked(edit feed: Feed<Event>) -> Balances {
  var balances = Balances.new(account_of, add_up_within(_, _, 0))
  _ = balances.apply(release(edit feed, log))
  balances
}

test "a rebuild that has no key for any event is blocked on the first" {
  var feed = hasty_feed(), balances = with_bo_parked(edit feed)
  balances.rebuild(no_account, add_up_within(_, _, 0))
  expect not balances.apply(feed.replay(0, log)).took_over
  expect balances.blocker == 1 and balances.live.version == 1
  expect balances.get("ann") == 600 and balances.visibility(2) == :parked
}
