// Saving a feed or a model that holds something which couldn't be read back.
import bytes { Bytes }
import json
import readmodel { Feed, Model, Numbered, Offer, Rejected }

data Hook is Bytes { body: json.Tree }
type Hooks = Model<Hook, Int, Hook>

fn hook(lists: Size) -> Hook {
  var body = json.Tree.null
  for _ in 0..lists { body = :list([body]) }
  Hook { body }
}

fn one_key<Event>(_event: Event) -> Int? { 1 }
fn wrap(_row: Hook?, event: Hook) -> Hook? { Hook { body: :list([event.body]) } }
fn ignore(_row: Hook?, _event: Hook) -> Hook? { none }
fn refuse(_row: Hook?, _event: Hook) -> Hook? { fail Rejected { reason: "not yet" } }

fn restored(save: [u8]) -> Hooks {
  Hooks.restore(save, [Offer { label: "hooks", key_of: one_key, fold: wrap }]).model
}

// Applies the event as number 1.
fn deliver(edit hooks: Hooks, event: Hook) {
  var feed = Feed<Hook>.new(5s)
  _ = hooks.apply(feed.receive([Numbered { number: 1, event }], Clock.monotonic()).batch)
}

fn with_row(lists: Size) -> Hooks {
  var hooks = Hooks.new(one_key, wrap, "hooks")
  deliver(edit hooks, hook(lists - 1))
  hooks
}

// The rebuild doesn't take over, since it hasn't been replayed event 2.
fn with_row_in_rebuild(lists: Size) -> Hooks {
  log = [Numbered { number: 1, event: hook(lists - 1) }, Numbered { number: 2, event: hook(0) }]
  var feed = Feed<Hook>.new(5s), hooks = Hooks.new(one_key, ignore, "hooks")
  _ = hooks.apply(feed.receive(log, Clock.monotonic()).batch)
  hooks.rebuild(one_key, wrap, "hooks")
  _ = hooks.apply(feed.replay(0, log[..1]))
  hooks
}

fn with_parked(lists: Size) -> Hooks {
  var hooks = Hooks.new(one_key, refuse, "hooks")
  deliver(edit hooks, hook(lists))
  hooks
}

fn with_waiting(lists: Size) -> Feed<Hook> {
  var feed = Feed<Hook>.new(5s)
  _ = feed.receive([Numbered { number: 2, event: hook(lists) }], Clock.monotonic())
  feed
}

test "a row that's too deep fails the save, and the model still has it" {
  hooks = with_row(101)
  expect hooks.save() fails TooDeep {}
  expect hooks.get(1) == hook(101)
  expect restored(with_row(100).save()).get(1) == hook(100)
}

test "a rebuild's row that's too deep fails the save" {
  expect with_row_in_rebuild(101).save() fails TooDeep {}
  expect restored(with_row_in_rebuild(100).save()).next?.rows().get(1) == hook(100)
}

test "a parked event that's too deep fails the save" {
  expect with_parked(101).save() fails TooDeep {}
  expect restored(with_parked(100).save()).visibility(1) == :parked
}

test "a waiting event that's too deep fails the feed's save" {
  expect with_waiting(101).save() fails TooDeep {}
  var feed = Feed<Hook>.restore(with_waiting(100).save(), 0s)
  expect feed.receive([], Clock.monotonic()).batch.events.map(each => each.event) == [hook(100)]
}
