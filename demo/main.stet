// A shop keeps two read models of its sales. A sale is slow to commit, another never does, one has
// no price, and then the takings are rebuilt to include tax.
import readmodel { Feed, Gap, Model, Number, Numbered, Position, Rejected, Report }

data Sale { customer: Text, item: Text }
type Prices = Map<Text, Int>

fn customer_of(sale: Sale) -> Text? { sale.customer }
fn item_of(sale: Sale) -> Text? { sale.item }

fn add_item(items: List<Text>?, sale: Sale) -> List<Text>? { (items else []) + [sale.item] }

fn add_price(cents: Int?, sale: Sale, prices: Prices, tax_percent: Int) -> Int? {
  price = prices.get(sale.item) else fail Rejected { reason: "it has no price" }
  (cents else 0) + price + price * tax_percent / 100
}

// This stands for the service's own event store.
type Store { events: List<Numbered<Sale>> = [] }

fn Store.commit(edit self, number: Number, customer: Str, item: Str) {
  @events.push(Numbered { number, event: Sale { customer, item } })
  @events.sort_by(each => each.number)
}

fn Store.page_after(self, position: Position) -> List<Numbered<Sale>> {
  @events.filter(each => each.number > position).first_items(3)
}

fn Store.events_in(self, gap: Gap) -> List<Numbered<Sale>> {
  @events.filter(each => gap.first <= each.number <= gap.last)
}

type Shop {
  store: Store = Store {},
  feed: Feed<Sale>,
  baskets: Model<Sale, Text, List<Text>>,
  takings: Model<Sale, Text, Int>,
}

// A service would call this on a timer.
fn Shop.poll(edit self, now: MonotonicTime) {
  // Any call may give up on a gap, so each is read in full. Only the new events come by the page.
  found = @feed.open_gaps().flat_map(gap => @store.events_in(gap))
  received = @feed.receive(found + @store.page_after(@feed.highest), now)
  for gap in received.gaps { Console.print("gave up on {gap}") }
  for number in received.late { Console.print("{number} came too late") }

  print_report("baskets", @baskets.apply(received.batch))
  print_report("takings", @takings.apply(received.batch))
}

// Gives the rebuild one page of the log. A service would call this between polls.
fn Shop.continue_rebuild(edit self) {
  after = @takings.replay_position()
  print_report("takings", @takings.apply(@feed.replay(after, @store.page_after(after))))
}

fn print_report(name: Str, report: Report<Text>) {
  for parked in report.parked {
    Console.print("{name} parked {parked.key} at {parked.number}: {parked.reason}")
  }

  if report.took_over { Console.print("{name} switched to its rebuild") }
}

fn main() {
  start = Clock.monotonic()
  var prices: Prices = Map.of_pairs([("tea", 300)])
  var shop = Shop {
    feed: Feed.new(patience: 5s),
    baskets: Model.new(customer_of, add_item),
    takings: Model.new(item_of, add_price(_, _, prices, 0)),
  }

  shop.store.commit(2, "Bo", "tea")
  shop.poll(start)
  Console.print("while 1 is on its way, 2 is {shop.takings.visibility(2)}")
  shop.store.commit(1, "Ann", "tea")
  shop.poll(start + 1s)
  Console.print("once it has come, 2 is {shop.takings.visibility(2)}")

  shop.store.commit(4, "Ann", "cake")
  shop.store.commit(5, "Bo", "tea")
  shop.poll(start + 2s)
  shop.poll(start + 7s)
  Console.print("baskets: {shop.baskets.live.rows()}")
  Console.print("takings: {shop.takings.live.rows()}")

  prices["cake"] = 450
  print_report("takings", shop.takings.retry(1, add_price(_, _, prices, 0)))
  shop.takings.rebuild(item_of, add_price(_, _, prices, 10))
  while shop.takings.next is not none and shop.takings.blocker is none {
    shop.continue_rebuild()
    Console.print("takings, version {shop.takings.live.version}: {shop.takings.live.rows()}")
  }
}
