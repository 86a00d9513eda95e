import readmodel { Behind, Feed, Model, Numbered }
import ./bank { Balances, Event, account_of, add_up, hasty_feed, pay, release }

fn amount_of(event: Event) -> Int? {
  if event is :pay(_, amount) { amount } else { none }
}

fn list_accounts(accounts: List<Text>?, event: Event) -> List<Text>? {
  (accounts else []) + [account_of(event) else "nobody"]
}

test "one feed serves models with different keys and rows" {
  var feed = hasty_feed()
  var balances = Balances.new(account_of, add_up), payers = Model.new(amount_of, list_accounts)
  batch = release(edit feed, [pay(2, "bo", 5), pay(1, "ann", 5), pay(3, "ann", 2)])
  _ = balances.apply(batch)
  _ = payers.apply(batch)
  expect balances.get("ann") == 7 and balances.get("bo") == 5 and balances.get("cy") is none
  expect payers.get(5) == ["ann", "bo"] and payers.get(2) == ["ann"]
}

test "a batch that's applied again changes nothing" {
  var feed = hasty_feed(), balances = Balances.new(account_of, add_up)
  batch = release(edit feed, [pay(1, "ann", 5)])
  _ = balances.apply(batch)
  _ = balances.apply(batch)
  expect balances.get("ann") == 5
}

test "a fold that returns none removes the row" {
  var feed = hasty_feed(), balances = Balances.new(account_of, add_up)
  _ = balances.apply(release(edit feed, [
    pay(1, "ann", 5),
    Numbered { number: 2, event: :close("ann") },
  ]))
  expect balances.live.rows().is_empty()
}

test "removing a row leaves the others, and its key starts again from no row" {
  var feed = hasty_feed(), balances = Balances.new(account_of, add_up)
  log = [
    pay(1, "ann", 5),
    pay(2, "bo", 6),
    pay(3, "cy", 7),
    Numbered<Event> { number: 4, event: :close("ann") },
  ]
  _ = balances.apply(release(edit feed, log))
  expect balances.live.rows() == Map.of_pairs([("bo", 6), ("cy", 7)]) and balances.is_visible(4)
  _ = balances.apply(release(edit feed, [pay(5, "ann", 1)]))
  expect balances.get("ann") == 1
}

test "a write is pending until its batch is applied, and one in a gap is skipped" {
  var feed = hasty_feed(), balances = Balances.new(account_of, add_up)
  batch = release(edit feed, [pay(1, "ann", 5), Numbered { number: 3, event: :audit }])
  expect not balances.is_visible(1)
  _ = balances.apply(batch)
  expect balances.is_visible(1) and balances.is_visible(3)
  expect balances.visibility(2) == :skipped and balances.visibility(4) == :pending
}

test "a model that missed a batch refuses the next one" {
  var feed = hasty_feed(), balances = Balances.new(account_of, add_up)
  first = release(edit feed, [pay(1, "ann", 5)])
  second = release(edit feed, [pay(2, "ann", 1)])
  expect balances.apply(second) fails Behind { position: 0 }
  _ = balances.apply(first)
  _ = balances.apply(second)
  expect balances.get("ann") == 6
}

test "a model that's added later catches up from a replay, and then takes new batches" {
  var feed = hasty_feed(), balances = Balances.new(account_of, add_up)
  log = [pay(1, "ann", 5), pay(3, "ann", 1)]
  _ = release(edit feed, log)
  _ = balances.apply(feed.replay(0, log))
  _ = balances.apply(release(edit feed, [pay(4, "ann", 1)]))
  expect balances.get("ann") == 7 and balances.visibility(2) == :skipped
}
