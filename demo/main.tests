import random
import system { FakeLog, FakeStdout }

test "the demo tells its story" {
  var stdout = FakeStdout.new()
  code = with Console = edit stdout, Log = FakeLog.new() { main() }
  expect code == 0
  expect stdout.out.utf8_lossy().trim() == """
    while 1 is on its way, 2 is pending
    once it has come, 2 is visible
    gave up on 3
    takings parked cake at 4: it has no price
    baskets: Map \{ "Ann": ["tea", "cake"], "Bo": ["tea", "tea"] }
    takings: Map \{ "tea": 900 }
    takings, version 1: Map \{ "tea": 900, "cake": 450 }
    takings switched to its rebuild
    takings, version 2: Map \{ "tea": 990, "cake": 495 }
    """
}

fn new_shop() -> Shop {
  prices: Prices = Map.of_pairs([("tea", 1)])
  Shop {
    feed: Feed.new(patience: 5s),
    baskets: Model.new(customer_of, add_item),
    takings: Model.new(item_of, add_price(_, _, prices, 0)),
  }
}

test "sales that commit in time aren't skipped, though they no longer fit in a page"
    with Console = FakeStdout.new() {
  var shop = new_shop()
  start = Clock.monotonic()
  for number in [2, 3, 7] { shop.store.commit(number, "Ann", "tea") }
  shop.poll(start)
  for number in [4, 5, 6] { shop.store.commit(number, "Ann", "tea") }
  for second in 1..=9 { shop.poll(start + 1s * second) }
  expect shop.feed.gaps_given_up().map(gap => "{gap}") == ["1"]
  expect shop.takings.get("tea") == 6
}

test "a sale is only skipped if it wasn't in the store when its wait ended" (seed: u64)
    with Console = FakeStdout.new() {
  var rng = random.new(seed), shop = new_shop(), in_time = List<Number>()
  start = Clock.monotonic()
  commit_seconds = List.filled_by(20, _ => rng.below(12))
  for second in 0..120 {
    for index, commit_second in commit_seconds {
      if commit_second != second { continue }
      number = index + 1
      shop.store.commit(number, "Ann", "tea")
      if shop.takings.visibility(number) == :pending { in_time.push(number) }
    }

    shop.poll(start + 1s * second)
  }

  expect in_time.filter(number => not shop.takings.is_visible(number)) == []
  expect shop.takings.get("tea") == in_time.size
}
