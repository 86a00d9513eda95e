// An older release restores a newer one's save, whose rebuild holds values that it doesn't know.
import bytes { Bytes }
import readmodel { Damaged, Feed, Model, NotOffered, Numbered, Offer, Parked, Rejected }
import ./bank { Event, account_of, hasty_feed, release, strict, two_overdraw }
import ./damage { damaged_copies }

const log = two_overdraw

type OldRow = balance(Int)
type NewRow = balance(Int) | counted(Tally)
data Tally { payments: Int }

OldRow is Bytes
NewRow is Bytes

type Older = Model<Event, Text, OldRow>
type Newer = Model<Event, Text, NewRow>

fn old_strict(row: OldRow?, event: Event) -> OldRow? {
  before: Int? = if row is some(:balance(cents)) { cents } else { none }
  OldRow.balance(try strict(before, event))
}

fn new_strict(row: NewRow?, event: Event) -> NewRow? {
  before: Int? = if row is some(:balance(cents)) { cents } else { none }
  NewRow.balance(try strict(before, event))
}

fn count(row: NewRow?, _event: Event) -> NewRow? {
  before = if row is some(:counted(tally)) { tally.payments } else { 0 }
  NewRow.counted(Tally { payments: before + 1 })
}

fn older_offers(labels: [Str]) -> List<Offer<Event, Text, OldRow>> {
  labels.map(label => Offer<Event, Text, OldRow> { label, key_of: account_of, fold: old_strict })
}

// The rebuild takes over if it's replayed all four events.
fn newer_save(replayed: Size) -> List<u8> {
  var feed = hasty_feed(), newer = Newer.new(account_of, new_strict, "strict")
  _ = newer.apply(release(edit feed, log))
  newer.rebuild(account_of, count, "counted")
  _ = newer.apply(feed.replay(0, log[..replayed]))
  newer.save()
}

test "a rebuild that's left out needn't read as the caller's rows" {
  restored = Older.restore(newer_save(1), older_offers(["strict"]))
  expect restored.left_out == NotOffered { version: 2, label: "counted" }
  var older = take restored.model
  expect older.get("ann") == OldRow.balance(600) and older.next is none
  expect older.live.parked() == [
    Parked<Text> { version: 1, key: "bo", number: 2, reason: "overdrawn by 200" },
    Parked<Text> { version: 1, key: "cy", number: 3, reason: "overdrawn by 900" },
  ]
  expect older.rebuild(account_of, old_strict) == 3
}

test "the live version, and a rebuild whose label is offered, have to read as the caller's rows" {
  expect Older.restore(newer_save(each(1, 4)), older_offers(["strict", "counted"])) fails Damaged {}
  expect Older.restore(newer_save(4), older_offers(["strict"])) fails Damaged {}
  expect Older.restore(newer_save(1), []) fails NotOffered { version: 1, label: "strict" }
}

test "damage is refused even if it's in a rebuild that's left out" {
  for save in damaged_copies(newer_save(1)) {
    expect Older.restore(save, older_offers(["strict"])) fails Damaged {}
  }
}

// The newer release also has a kind of event that the older doesn't, and uses its events as keys.
type OldSignal = ping
type NewSignal = ping | alarm

OldSignal is Bytes
NewSignal is Bytes

fn only_pings(signal: NewSignal) -> NewSignal? {
  if signal == :ping { signal } else { none }
}

fn itself<Signal: Owned + Copy>(signal: Signal) -> Signal? { signal }
fn one_more<Signal>(row: Int?, _signal: Signal) -> Int? { (row else 0) + 1 }
fn refuse(_row: Int?, _signal: NewSignal) -> Int? { fail Rejected { reason: "not yet" } }

test "a rebuild that's left out needn't read as the caller's keys or events" {
  signals: List<Numbered<NewSignal>> = [
    Numbered { number: 1, event: :ping },
    Numbered { number: 2, event: :alarm },
  ]

  var feed = Feed<NewSignal>.new(0s)
  var newer = Model<NewSignal, NewSignal, Int>.new(only_pings, one_more, "pings")
  _ = newer.apply(feed.receive(signals, Clock.monotonic()).batch)
  newer.rebuild(itself, refuse, "all")
  expect newer.apply(feed.replay(0, signals)).parked.size == 2

  offer = Offer<OldSignal, OldSignal, Int> { label: "pings", key_of: itself, fold: one_more }
  restored = Model<OldSignal, OldSignal, Int>.restore(newer.save(), [offer])
  expect restored.left_out == NotOffered { version: 2, label: "all" }
  expect restored.model.get(:ping) == 1 and restored.model.blocker is none
  expect Model<OldSignal, OldSignal, Int>.restore(newer.save(), [
    offer,
    Offer { ..offer, label: "all" },
  ]) fails Damaged {}
}

test "an older release refuses a feed's save only while an event that it doesn't know is waiting" {
  var feed = Feed<NewSignal>.new(5s)
  _ = feed.receive([Numbered { number: 2, event: :alarm }], Clock.monotonic())
  expect Feed<OldSignal>.restore(feed.save(), 5s) fails Damaged {}

  received = feed.receive([Numbered { number: 1, event: :ping }], Clock.monotonic())
  expect received.batch.events.size == 2
  expect Feed<OldSignal>.restore(feed.save(), 5s).position == 2
}
