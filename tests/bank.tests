// A small bank, whose log the other tests in this folder use.
import readmodel { Batch, Feed, Fold, Model, Number, Numbered, Offer, Rejected }

pub type Event = pay(Text, Int) | close(Text) | audit
pub type Balances = Model<Event, Text, Int>

// With the strict fold, ann has 600 and bo is parked on 2.
pub const bo_overdraws: List<Numbered<Event>> = [
  pay(1, "ann", 500),
  pay(2, "bo", -200),
  pay(3, "ann", 100),
]

// With the strict fold, ann has 600, bo is parked on 2, and cy is parked on 3.
pub const two_overdraw: List<Numbered<Event>> = [
  pay(1, "ann", 500),
  pay(2, "bo", -200),
  pay(3, "cy", -900),
  pay(4, "ann", 100),
]

pub fn account_of(event: Event) -> Text? {
  match event {
    :pay(account, _) | :close(account) => account
    :audit => none
  }
}

pub fn all_but_bo(event: Event) -> Text? {
  account = try account_of(event)
  if account == "bo" { none } else { account }
}

pub fn add_up(balance: Int?, event: Event) -> Int? {
  :pay(_, amount) = event else return none
  (balance else 0) + amount
}

// Does what add_up does, but rejects a payment that takes a balance more than `overdraft` below 0.
pub fn add_up_within(balance: Int?, event: Event, overdraft: Int) -> Int? {
  total = try add_up(balance, event)
  if total < -overdraft { fail Rejected { reason: "overdrawn by {-total}" } }
  total
}

pub fn strict(balance: Int?, event: Event) -> Int? { add_up_within(balance, event, 0) }
pub fn lenient(balance: Int?, event: Event) -> Int? { add_up_within(balance, event, 1000) }

pub fn pay(number: Number, account: Str, amount: Int) -> Numbered<Event> {
  Numbered { number, event: :pay(account, amount) }
}

// Returns a feed that gives up on each gap at once.
pub fn hasty_feed() -> Feed<Event> { Feed.new(0s) }

pub fn release(edit feed: Feed<Event>, events: [Numbered<Event>]) -> Batch<Event> {
  feed.receive(events, Clock.monotonic()).batch
}

// Returns a new model that has been given these events.
pub fn balances_after(
  edit feed: Feed<Event>,
  events: [Numbered<Event>],
  take fold: Fold<Event, Int>,
  label: Str = "",
) -> Balances {
  var balances = Balances.new(account_of, fold, label)
  _ = balances.apply(release(edit feed, events))
  balances
}

pub fn strict_after(edit feed: Feed<Event>, events: [Numbered<Event>]) -> Balances {
  balances_after(edit feed, events, strict, "strict")
}

// Restores a save whose labels are "sums" or "strict".
pub fn restored(save: [u8]) -> Balances {
  Balances.restore(save, [
    Offer { label: "sums", key_of: account_of, fold: add_up },
    Offer { label: "strict", key_of: account_of, fold: strict },
  ]).model
}
