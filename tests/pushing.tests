// Pushing one parked write through, with a fold that's used just for it.
import readmodel { NoSuchVersion, Numbered, Parked, Pushed, Rejected, Report }
import ./bank {
  Balances, Event, account_of, hasty_feed, lenient, pay, release, restored, strict, strict_after,
  two_overdraw,
}

const log = two_overdraw

const more_for_bo: List<Numbered<Event>> = [
  pay(5, "bo", 300),
  pay(6, "bo", -400),
  pay(7, "bo", 350),
]

fn refuse(_balance: Int?, _event: Event) -> Int? { fail Rejected { reason: "not approved" } }
fn leave_as_is(balance: Int?, _event: Event) -> Int? { balance }
fn never_folds(_balance: Int?, _event: Event) -> Int? { panic("the push called its fold") }

fn overdrawn(key: Str, number: Int, amount: Int, version: Int = 1) -> Parked<Text> {
  Parked { version, key, number, reason: "overdrawn by {amount}" }
}

fn went_through(parked: [Parked<Text>], took_over: Bool = false) -> Pushed<Text> {
  Pushed { went_through: true, report: Report { parked, took_over } }
}

fn held_back(parked: [Parked<Text>]) -> Pushed<Text> {
  Pushed { went_through: false, report: Report { parked, took_over: false } }
}

test "a push lets one write through, and the version keeps its fold and its label" {
  var feed = hasty_feed(), balances = strict_after(edit feed, log)
  expect balances.push(1, 2, lenient) == went_through([])
  expect balances.get("bo") == -200 and balances.is_visible(2)
  expect balances.get("cy") is none and balances.live.parked() == [overdrawn("cy", 3, 900)]
  expect balances.live.label == "strict"
  expect balances.apply(release(edit feed, [pay(5, "ann", -700)])).parked
    == [overdrawn("ann", 5, 100)]
  expect balances.get("ann") == 600
}

test "the key's later events are tried with the version's own fold" {
  var feed = hasty_feed(), balances = strict_after(edit feed, log + more_for_bo)
  expect balances.push(1, 2, lenient) == went_through([overdrawn("bo", 6, 300)])
  expect balances.get("bo") == 100 and balances.is_visible(2) and balances.is_visible(5)
  expect balances.visibility(6) == :parked and balances.visibility(7) == :parked

  if each(false, true) { balances = restored(balances.save()) }
  expect balances.push(1, 6, lenient) == went_through([])
  expect balances.get("bo") == 50 and not balances.live.is_parked("bo")
}

test "a write that the push's fold rejects stays parked, with that fold's reason" {
  var feed = hasty_feed(), balances = strict_after(edit feed, log)
  not_approved = Parked { ..overdrawn("cy", 3, 900), reason: "not approved" }
  expect balances.push(1, 3, refuse) == held_back([not_approved])
  expect balances.live.parked() == [overdrawn("bo", 2, 200), not_approved]
  expect balances.get("cy") is none and balances.visibility(3) == :parked

  expect balances.push(1, 3, leave_as_is) == went_through([])
  expect balances.get("cy") is none and not balances.live.is_parked("cy") and balances.is_visible(3)
}

test "a write can't be pushed past an earlier one of its key" {
  var feed = hasty_feed(), balances = strict_after(edit feed, log + more_for_bo)
  before = balances.save()
  expect balances.push(1, each(5, 6, 7), never_folds) == held_back([overdrawn("bo", 2, 200)])
  expect balances.save() == before
}

test "pushing a write that has gone through, is visible or is pending changes nothing" {
  var feed = hasty_feed(), balances = strict_after(edit feed, log)
  _ = balances.push(1, 2, lenient)
  before = balances.save()
  expect balances.push(1, each(2, 1, 9, Int.max_value()), lenient) == held_back([])
  expect balances.get("bo") == -200 and balances.get("ann") == 600 and balances.save() == before
}

test "a write that was skipped stays skipped" {
  var feed = hasty_feed(), balances = strict_after(edit feed, log.filter(each => each.number != 2))
  expect balances.push(1, 2, lenient) == held_back([])
  expect balances.visibility(2) == :skipped and balances.get("bo") is none
}

test "a push fails in a version that's neither live nor being rebuilt" {
  var feed = hasty_feed(), balances = strict_after(edit feed, log)
  expect balances.push(2, each(1, 2), lenient) fails NoSuchVersion { version: 2 }
  expect balances.visibility(2) == :parked
}

test "a later rebuild parks the write again, and takes over once it's pushed there too" {
  var feed = hasty_feed(), balances = strict_after(edit feed, log)
  _ = balances.push(1, 2, lenient)
  balances.rebuild(account_of, strict)
  expect balances.apply(feed.replay(0, log)).parked
    == [overdrawn("bo", 2, 200, version: 2), overdrawn("cy", 3, 900, version: 2)]
  expect balances.blocker == 2

  expect balances.push(2, 2, lenient) == went_through([], took_over: true)
  expect balances.get("bo") == -200
    and balances.live.parked() == [overdrawn("cy", 3, 900, version: 2)]
  expect balances.push(1, 3, lenient) fails NoSuchVersion { version: 1 }
}

test "a rebuild whose fold accepts a pushed write makes its own row from it" {
  var feed = hasty_feed(), balances = strict_after(edit feed, log)
  balances.rebuild(account_of, lenient)
  expect balances.push(1, 3, leave_as_is) == went_through([]) and balances.get("cy") is none
  expect balances.push(2, 3, leave_as_is) == held_back([])
  expect balances.apply(feed.replay(0, log)).took_over and balances.get("cy") == -900
}

test "a push in the live version can block a rebuild earlier, and doesn't change it" {
  var feed = hasty_feed(), balances = strict_after(edit feed, log)
  _ = balances.push(1, 3, lenient)
  balances.rebuild(account_of, strict)
  expect not balances.apply(feed.replay(0, log)).took_over and balances.blocker == 3
  expect balances.push(1, 2, lenient) == went_through([]) and balances.blocker == 2
  expect balances.push(2, 2, lenient) == went_through([]) and balances.blocker == 3
  expect balances.push(2, 3, lenient) == went_through([], took_over: true)
}

test "a rebuild is blocked by a write that a push let follow, or that came between pushes" {
  var feed = hasty_feed(), balances = strict_after(edit feed, log + more_for_bo)
  _ = balances.push(1, 3, lenient)
  balances.rebuild(account_of, refuse)
  _ = balances.apply(feed.replay(0, log + more_for_bo))
  expect balances.push(2, 1, lenient).went_through and balances.blocker == 3

  // Write 5 follows 2 in the live version, and 8 is applied there.
  expect balances.push(1, 2, lenient).went_through and balances.blocker == 2
  _ = balances.apply(release(edit feed, [pay(8, "di", 1)]))
  for (number, blocker) in [(2, 3), (4, 3), (3, 5), (5, 8)] {
    expect balances.push(2, number, lenient).went_through and balances.blocker == blocker
  }

  expect balances.push(2, 8, lenient).report.took_over
}

test "pushing a write that isn't parked causes no takeover, though the rebuild is ready" {
  var balances = Balances.new(account_of, strict)
  balances.rebuild(account_of, strict)
  expect balances.push(each(1, 2), 1, never_folds) == held_back([]) and balances.live.version == 1
}

test "a restore from an earlier save undoes a push, which can then be made again" {
  var feed = hasty_feed(), balances = strict_after(edit feed, log)
  earlier = balances.save()
  _ = balances.push(1, 2, lenient)
  expect restored(balances.save()).is_visible(2)

  balances = restored(earlier)
  expect balances.visibility(2) == :parked and balances.get("bo") is none
  expect balances.push(1, 2, lenient) == went_through([]) and balances.get("bo") == -200
}
