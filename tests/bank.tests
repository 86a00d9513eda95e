// A small bank, whose log the other tests in this folder use.
import readmodel { Batch, Feed, Model, Number, Numbered, Rejected }

pub type Event = pay(Text, Int) | close(Text) | audit
pub type Balances = Model<Event, Text, Int>

pub fn account_of(event: Event) -> Text? {
  match event {
    :pay(account, _) | :close(account) => account
    :audit => none
  }
}

pub fn add_up(balance: Int?, event: Event) -> Int? {
  :pay(_, amount) = event else return none
  (balance else 0) + amount
}

// Does what add_up does, but rejects a payment that takes a balance more than `overdraft` below 0.
pub fn add_up_within(balance: Int?, event: Event, overdraft: Int) -> Int? {
  total = try add_up(balance, event)
  if total < -overdraft { fail Rejected { reason: "overdrawn by {-total}" } }
  total
}

pub fn pay(number: Number, account: Str, amount: Int) -> Numbered<Event> {
  Numbered { number, event: :pay(account, amount) }
}

// Returns a feed that gives up on each gap at once.
pub fn hasty_feed() -> Feed<Event> { Feed.new(0s) }

pub fn release(edit feed: Feed<Event>, events: [Numbered<Event>]) -> Batch<Event> {
  feed.receive(events, Clock.monotonic()).batch
}
