// Asking a version for the gaps that it has skipped.
import readmodel { Feed, Gap, Numbered }
import ./bank {
  Balances, Event, account_of, add_up, hasty_feed, pay, release, restored, strict_after,
}

fn new_balances() -> Balances { Balances.new(account_of, add_up, "sums") }

fn gap(first: Int, last: Int) -> Gap { Gap { first, last } }

fn payments(numbers: [Int]) -> List<Numbered<Event>> {
  numbers.map(number => pay(number, "ann", 1))
}

test "a model lists a write that it skipped, though a feed from an older save has released it" {
  log = [pay(1, "ann", 500), pay(2, "ann", 100)]
  var feed = hasty_feed(), balances = new_balances()
  older = feed.save()
  _ = balances.apply(release(edit feed, log[1..]))

  feed = Feed<Event>.restore(older, 0s)
  balances = restored(balances.save())
  _ = balances.apply(release(edit feed, log))
  expect balances.get("ann") == 100 and feed.gaps_given_up().is_empty()
  expect balances.live.skipped_gaps() == [gap(1, 1)]

  balances.rebuild(account_of, add_up)
  expect balances.apply(feed.replay(0, log)).took_over
  expect balances.get("ann") == 600 and balances.live.skipped_gaps().is_empty()
}

test "each version lists its own gaps in order, and so does a restored one" {
  var feed = hasty_feed(), balances = new_balances()
  _ = balances.apply(release(edit feed, payments([1, 5, 7])))
  balances.rebuild(account_of, add_up, "sums")
  _ = balances.apply(feed.replay(0, payments([1, 3, 5])))

  if each(false, true) { balances = restored(balances.save()) }
  expect balances.live.skipped_gaps() == [gap(2, 4), gap(6, 6)]
  expect balances.next is some(next) and next.skipped_gaps() == [gap(2, 2), gap(4, 4)]
}

test "the longest gap takes a few bytes of a save, and comes back as one gap" {
  largest = Int.max_value()
  var feed = hasty_feed()
  save = strict_after(edit feed, payments([1, largest])).save()
  expect save.size < 200
  balances = restored(save)
  expect balances.get("ann") == 2 and balances.live.skipped_gaps() == [gap(2, largest - 1)]
}
