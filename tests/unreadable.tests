// Saving a feed or a model that holds something which couldn't be read back.
import bytes { Bytes }
import json
import random { Rng }
import readmodel { Feed, Model, Numbered, Offer, Rejected }

data Hook is Bytes { body: json.Tree }
type Hooks = Model<Hook, Int, Hook>

fn hook(lists: Size) -> Hook {
  var body = json.Tree.null
  for _ in 0..lists { body = :list([body]) }
  Hook { body }
}

fn one_key<Event>(_event: Event) -> Int? { 1 }
fn wrap(_row: Hook?, event: Hook) -> Hook? { Hook { body: :list([event.body]) } }
fn ignore(_row: Hook?, _event: Hook) -> Hook? { none }
fn leave_as_is(row: Hook?, _event: Hook) -> Hook? { row }
fn refuse(_row: Hook?, _event: Hook) -> Hook? { fail Rejected { reason: "not yet" } }

fn restored(save: [u8]) -> Hooks {
  Hooks.restore(save, [Offer { label: "hooks", key_of: one_key, fold: wrap }]).model
}

// Applies the event as number 1.
fn deliver(edit hooks: Hooks, event: Hook) {
  var feed = Feed<Hook>.new(5s)
  _ = hooks.apply(feed.receive([Numbered { number: 1, event }], Clock.monotonic()).batch)
}

fn with_row(lists: Size) -> Hooks {
  var hooks = Hooks.new(one_key, wrap, "hooks")
  deliver(edit hooks, hook(lists - 1))
  hooks
}

// The rebuild doesn't take over, since it hasn't been replayed event 2.
fn with_row_in_rebuild(lists: Size) -> Hooks {
  log = [Numbered { number: 1, event: hook(lists - 1) }, Numbered { number: 2, event: hook(0) }]
  var feed = Feed<Hook>.new(5s), hooks = Hooks.new(one_key, ignore, "hooks")
  _ = hooks.apply(feed.receive(log, Clock.monotonic()).batch)
  hooks.rebuild(one_key, wrap, "hooks")
  _ = hooks.apply(feed.replay(0, log[..1]))
  hooks
}

fn with_parked(lists: Size) -> Hooks {
  var hooks = Hooks.new(one_key, refuse, "hooks")
  deliver(edit hooks, hook(lists))
  hooks
}

fn with_waiting(lists: Size) -> Feed<Hook> {
  var feed = Feed<Hook>.new(5s)
  _ = feed.receive([Numbered { number: 2, event: hook(lists) }], Clock.monotonic())
  feed
}

test "a row that's too deep fails the save, and the model still has it" {
  hooks = with_row(101)
  expect hooks.save() fails TooDeep {}
  expect hooks.get(1) == hook(101)
  expect restored(with_row(100).save()).get(1) == hook(100)
}

test "a rebuild's row that's too deep fails the save" {
  expect with_row_in_rebuild(101).save() fails TooDeep {}
  expect restored(with_row_in_rebuild(100).save()).next?.rows().get(1) == hook(100)
}

test "a parked event that's too deep fails the save" {
  expect with_parked(101).save() fails TooDeep {}
  expect restored(with_parked(100).save()).visibility(1) == :parked
}

test "a model saves again once the parked event that was too deep has been pushed" {
  var hooks = with_parked(101)
  expect hooks.save() fails TooDeep {}
  expect hooks.push(1, 1, leave_as_is).went_through
  hooks = restored(hooks.save())
  expect hooks.is_visible(1) and hooks.live.rows().is_empty()
}

test "a waiting event that's too deep fails the feed's save" {
  expect with_waiting(101).save() fails TooDeep {}
  var feed = Feed<Hook>.restore(with_waiting(100).save(), 0s)
  expect feed.receive([], Clock.monotonic()).batch.events.map(each => each.event) == [hook(100)]
}

// Each of these is written more freely than it's read. Two Tags that differ only in their notes
// come back as one, which a Set or a Map refuses.
type Odd = tree(json.Tree) | raw(json.RawJson) | tags(Set<Tag>) | within(List<Odd>)
data Tag { name: Bool, note: Bool = false }
data Sent is Bytes { tag: Tag, odd: Odd, is_refused: Bool }
type Odds = Model<Sent, Tag, Odd>

Odd is Bytes
Tag is Bytes

Tag is StandIn {
  fn stand_in(self) -> Bool { @name }
  fn from_stand_in(take name: Bool) -> Tag? { Tag { name } }
}

// Until it has drawn a note or a great depth, all that it has drawn can be read back.
type Drawer { rng: Rng, has_taken_risk: Bool = false }

fn Drawer.takes_risk(edit self) -> Bool {
  is_risky = @rng.below(10) == 0
  if is_risky { @has_taken_risk = true }
  is_risky
}

fn Drawer.tag(edit self) -> Tag { Tag { name: @rng.below(2) == 0, note: @takes_risk() } }

// A great depth is near one of the readers' limits.
fn Drawer.depth(edit self) -> Int {
  @rng.below(6) + if @takes_risk() { [98, 98, 124, 252][@rng.below(4)] } else { 0 }
}

fn Drawer.odd(edit self) -> Odd {
  var tree = json.Tree.null
  for _ in 0..@depth() {
    var object = json.Tree.read_json(`{}`) else panic("that's JSON")
    _ = object.put("inner", tree)
    tree = if @rng.below(2) == 0 { object } else { :list([tree]) }
  }

  var odd: Odd = match @rng.below(3) {
    0 => :tree(tree)
    1 => :raw(json.RawJson.read_json(tree.json()) else panic("that's JSON"))
    else => :tags(Set.of([@tag(), @tag()]))
  }

  for _ in 0..@depth() { odd = :within([odd]) }
  odd
}

fn Drawer.sent(edit self) -> Sent {
  Sent { tag: @tag(), odd: @odd(), is_refused: @rng.below(3) == 0 }
}

fn tag_of(sent: Sent) -> Tag? { sent.tag }

fn keep_latest(row: Odd?, sent: Sent, is_idle: Bool) -> Odd? {
  if is_idle { return row }
  if sent.is_refused { fail Rejected { reason: "not yet" } }
  sent.odd
}

// The values end up as keys, as rows, and in parked and waiting events, in either version.
test "whatever a feed or a model holds, a save that succeeds restores" (seed: u64) {
  var drawer = Drawer { rng: random.new(seed) }, feed = Feed<Sent>.new(1h)
  var odds = Odds.new(tag_of, keep_latest(_, _, each(false, true)), "odds")
  log = List.filled_by(5, at => Numbered { number: at + 1, event: drawer.sent() })
  _ = odds.apply(feed.receive(log[..3] + log[4..], Clock.monotonic()).batch)
  odds.rebuild(tag_of, keep_latest(_, _, false), "odds")
  _ = odds.apply(feed.replay(0, log[..2]))

  offer = Offer<Sent, Tag, Odd> { label: "odds", key_of: tag_of, fold: keep_latest(_, _, false) }
  match (some(odds.save()) catch TooDeep {} { none }) {
    some(save) => expect Odds.restore(save, [offer]).model.save() == save
    none => expect drawer.has_taken_risk
  }

  match (some(feed.save()) catch TooDeep {} { none }) {
    some(save) => expect Feed<Sent>.restore(save, 1h).save() == save
    none => expect drawer.has_taken_risk
  }
}
