// The labels that stand for a version's key function and fold.
import readmodel { NoLabel }
import ./bank {
  Balances, account_of, add_up, hasty_feed, lenient, pay, restored, strict, strict_after,
}

test "a version keeps its label through a retry and a takeover" {
  log = [pay(1, "ann", 500), pay(2, "bo", -200)]
  var feed = hasty_feed(), balances = strict_after(edit feed, log)
  balances.rebuild(account_of, add_up, label: "lenient")
  _ = balances.retry(1, add_up)
  _ = balances.retry(2, lenient)
  expect balances.live.label == "strict" and balances.next?.label == "lenient"
  expect balances.apply(feed.replay(0, log)).took_over and balances.live.label == "lenient"
}

test "a rebuild has only the label that it's given, which may be the live version's" {
  var balances = Balances.new(account_of, add_up, label: "sums")
  balances.rebuild(account_of, add_up)
  expect balances.next?.label == ""
  balances.rebuild(account_of, add_up, label: "sums")
  expect balances.next?.label == "sums" and balances.live.label == "sums"
  expect Balances.new(account_of, add_up).live.label == ""
}

test "a version with no label stops the saves until one with a label has replaced it" {
  log = [pay(1, "ann", 500)]
  var feed = hasty_feed(), balances = strict_after(edit feed, log)
  balances.rebuild(account_of, strict)
  expect balances.apply(feed.replay(0, log)).took_over
  expect balances.save() fails NoLabel { version: 2 }
  balances.rebuild(account_of, strict, "strict")
  expect balances.save() fails NoLabel { version: 2 }

  expect balances.apply(feed.replay(0, log)).took_over
  balances = restored(balances.save())
  expect balances.live.version == 3 and balances.get("ann") == 500
}
