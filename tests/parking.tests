import readmodel { Feed, Parked }
import ./bank {
  Balances, Event, account_of, add_up, add_up_within, hasty_feed, pay, release, strict,
}

// Ann's account is parked on number 2, with 4 and 5 behind it.
fn with_ann_parked(edit feed: Feed<Event>) -> Balances {
  var balances = Balances.new(account_of, strict)
  log = [
    pay(1, "ann", 5),
    pay(2, "ann", -8),
    pay(3, "bo", 1),
    pay(4, "ann", -20),
    pay(5, "ann", 30),
  ]
  expect balances.apply(release(edit feed, log)).parked == [ann_parked(2, "overdrawn by 3")]
  balances
}

fn ann_parked(number: Int, reason: Str) -> Parked<Text> {
  Parked { version: 1, key: "ann", number, reason }
}

test "an event that fails holds up its own key, and no other" {
  var feed = hasty_feed(), balances = with_ann_parked(edit feed)
  expect balances.apply(release(edit feed, [pay(6, "ann", 100), pay(7, "bo", 1)])).parked == []
  expect balances.get("ann") == 5 and balances.get("bo") == 2
  expect balances.live.is_parked("ann") and not balances.live.is_parked("bo")
  expect [1, 2, 3, 4, 5, 6, 7].filter(number => balances.is_visible(number)) == [1, 3, 7]
  expect balances.visibility(2) == :parked and balances.visibility(6) == :parked
}

test "a retry applies a key's events in order, and stops at the next that fails" {
  var feed = hasty_feed(), balances = with_ann_parked(edit feed)
  expect balances.retry(1, strict).parked == [ann_parked(2, "overdrawn by 3")]
  expect balances.retry(1, add_up_within(_, _, 10)).parked == [ann_parked(4, "overdrawn by 23")]
  expect balances.get("ann") == -3 and balances.is_visible(2) and not balances.is_visible(5)
}

test "a key that has been retried in full carries on, with the mended fold" {
  var feed = hasty_feed(), balances = with_ann_parked(edit feed)
  expect balances.retry(1, add_up).parked == []
  expect balances.get("ann") == 7 and balances.is_visible(5)
  expect balances.apply(release(edit feed, [pay(6, "ann", -10)])).parked == []
  expect balances.get("ann") == -3
}

test "a parked event that's delivered again is still applied only once" {
  var feed = hasty_feed(), balances = Balances.new(account_of, strict)
  batch = release(edit feed, [pay(1, "ann", -1)])
  expect balances.apply(batch).parked.size == 1 and balances.apply(batch).parked == []
  expect balances.get("ann") is none
  expect balances.retry(1, add_up).parked == [] and balances.retry(1, add_up).parked == []
  expect balances.get("ann") == -1
}
