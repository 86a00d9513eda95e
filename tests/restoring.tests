// Saving a model, and restoring it with the functions of its labels.
import codec
import readmodel { Behind, Damaged, Feed, Model, NoLabel, NotOffered, Offer, Parked }
import ./bank {
  Balances, Event, account_of, add_up, all_but_bo, bo_overdraws, hasty_feed, lenient, pay, release,
  strict, strict_after,
}
import ./damage { damaged_copies }

const log = bo_overdraws

type Rules = Offer<Event, Text, Int>

fn strict_offer() -> Rules { Rules { label: "strict", key_of: account_of, fold: strict } }

fn lenient_offer() -> Rules {
  Rules { label: "lenient", key_of: account_of, fold: lenient }
}

fn no_bo_offer() -> Rules { Rules { label: "no-bo", key_of: all_but_bo, fold: strict } }

// A lenient rebuild has been replayed the first event alone.
fn save_in_rebuild(edit feed: Feed<Event>) -> List<u8> {
  var balances = strict_after(edit feed, log)
  balances.rebuild(account_of, lenient, "lenient")
  _ = balances.apply(feed.replay(0, log[..1]))
  balances.save()
}

// The feed has released 1, and 3 is waiting.
fn save_with_open_gap() -> List<u8> {
  var feed = Feed<Event>.new(5s)
  _ = release(edit feed, [log[0], log[2]])
  feed.save()
}

test "a restored feed and model carry on where they were" {
  var feed = hasty_feed()
  var balances = Balances.restore(strict_after(edit feed, log).save(), [strict_offer()]).model
  feed = Feed<Event>.restore(feed.save(), 5s)
  expect balances.get("ann") == 600 and balances.get("bo") is none
  expect balances.live.parked()
    == [Parked<Text> { version: 1, key: "bo", number: 2, reason: "overdrawn by 200" }]
  expect balances.visibility(2) == :parked and balances.is_visible(3)

  batch = release(edit feed, log + [pay(4, "bo", 300)])
  expect batch.events == [pay(4, "bo", 300)]
  _ = balances.apply(batch)
  expect balances.get("ann") == 600 and balances.visibility(4) == :parked
  _ = balances.retry(1, lenient)
  expect balances.get("bo") == 100 and balances.live.label == "strict"
}

test "a restored rebuild carries on, with the first offer of its label" {
  var feed = hasty_feed()
  offers: List<Rules> = if each(true, false) {
    [strict_offer(), lenient_offer()]
  } else {
    [lenient_offer(), strict_offer()]
  }

  restored = Balances.restore(
    save_in_rebuild(edit feed),
    offers + [Rules { ..no_bo_offer(), label: "lenient" }],
  )
  expect restored.left_out is none
  var balances = take restored.model
  expect balances.live.version == 1 and balances.replay_position() == 1
  expect balances.apply(feed.replay(1, log)).took_over
  expect balances.get("ann") == 600 and balances.get("bo") == -200
  expect Balances.restore(balances.save(), [lenient_offer()]).model.live.version == 2
  expect Balances.restore(balances.save(), [strict_offer()]) fails NotOffered {
    version: 2,
    label: "lenient",
  }
}

test "a rebuild whose label isn't offered is left out, and its number isn't used again" {
  var feed = hasty_feed()
  save = save_in_rebuild(edit feed)
  restored = Balances.restore(save, [strict_offer()])
  expect restored.left_out == NotOffered { version: 2, label: "lenient" }
  var balances = take restored.model
  expect balances.next is none and balances.get("ann") == 600 and balances.replay_position() == 3
  expect balances.rebuild(account_of, add_up) == 3
  expect balances.save() fails NoLabel { version: 3 }
  expect Balances.restore(save, [lenient_offer()]) fails NotOffered { version: 1, label: "strict" }
}

test "if neither version has a label, saving names the live one" {
  var balances = Balances.new(account_of, add_up, label: "")
  balances.rebuild(account_of, add_up)
  expect balances.save() fails NoLabel { version: 1 }
}

test "a restored rebuild is still blocked on what it dropped" {
  var feed = hasty_feed(), balances = strict_after(edit feed, log)
  balances.rebuild(all_but_bo, add_up, "no-bo")
  _ = balances.apply(feed.replay(0, log))
  balances = Balances.restore(balances.save(), [strict_offer(), no_bo_offer()]).model
  expect balances.blocker == 2
  expect not balances.retry(2, add_up).took_over and balances.blocker == 2
  expect balances.allow_dropping(2).took_over and balances.get("ann") == 600
}

test "a restored rebuild keeps its permission to drop" {
  var feed = hasty_feed(), balances = strict_after(edit feed, log)
  balances.rebuild(all_but_bo, add_up, "no-bo")
  _ = balances.allow_dropping(2)
  balances = Balances.restore(balances.save(), [strict_offer(), no_bo_offer()]).model
  expect balances.apply(feed.replay(0, log)).took_over
}

test "restoring retries nothing, and causes no takeover" {
  var feed = hasty_feed(), empty = Balances.new(account_of, add_up, "strict")
  mended = Rules { ..lenient_offer(), label: "strict" }
  expect Balances.restore(strict_after(edit feed, log).save(), [mended]).model.live.is_parked("bo")
  empty.rebuild(account_of, add_up, "strict")
  expect Balances.restore(empty.save(), [mended]).model.next?.version == 2
}

test "a model that comes back ahead of its feed or behind it applies each event once" {
  var feed = hasty_feed(), balances = strict_after(edit feed, log[..1])
  (earlier_feed, earlier_model) = (feed.save(), balances.save())
  _ = balances.apply(release(edit feed, log))
  (later_feed, later_model) = (feed.save(), balances.save())
  rest = log[1..] + [pay(4, "ann", 50)]

  feed = Feed<Event>.restore(earlier_feed, 5s)
  balances = Balances.restore(later_model, [strict_offer()]).model
  expect balances.apply(release(edit feed, rest)).parked == [] and balances.get("ann") == 650

  feed = Feed<Event>.restore(later_feed, 5s)
  balances = Balances.restore(earlier_model, [strict_offer()]).model
  expect balances.apply(release(edit feed, rest)) fails Behind { position: 1 }
  expect balances.apply(feed.replay(1, rest)).parked
    == [Parked<Text> { version: 1, key: "bo", number: 2, reason: "overdrawn by 200" }]
  expect balances.get("ann") == 650
}

test "a save that's damaged, or is of the other kind, is refused" {
  var feed = hasty_feed()
  (of_feed, of_model) = (save_with_open_gap(), save_in_rebuild(edit feed))
  for save in damaged_copies(of_feed) + [of_model] {
    expect Feed<Event>.restore(save, 5s) fails Damaged {}
  }

  for save in damaged_copies(of_model) + [of_feed] {
    expect Balances.restore(save, [strict_offer(), lenient_offer()]) fails Damaged {}
    expect Balances.restore(save, []) fails Damaged {}
  }
}

test "a save is refused if its events, keys or rows don't read as the caller's types" {
  var feed = hasty_feed()
  save = save_in_rebuild(edit feed)
  expect Feed<Int>.restore(save_with_open_gap(), 5s) fails Damaged {}
  expect Model<Int, Text, Int>.restore(save, []) fails Damaged {}
  expect Model<Event, Int, Int>.restore(save, []) fails Damaged {}
  expect Model<Event, Text, Text>.restore(save, []) fails Damaged {}
}

// The first release that could save wrote these, from save_with_open_gap and save_in_rebuild.
// Callers have stored such bytes, so don't replace them when the format changes.
const first_feed_save = "4683108245dd72e860014b6203c2df5843616e6e1864098c15a6"

const first_model_save =
  "4d835f1023ae5ed188b71c7a3caf9999cb1ad045dd6ae1e6e858256242626f82baa65cf1506f766572647261"
    + "776e206279203230304a6202c2df5842626f38c7e0486243616e6e19580260000346737472696374010288b7"
    + "1c7a3caf9999cb1ad045dd6ae1e6e84160e0486243616e6e19f401600001476c656e69656e740282585fba"

fn from_hex(text: Str) -> List<u8> { codec.from_hex(text) else panic("it isn't hex") }

test "an earlier release's saves still restore" {
  var feed = Feed<Event>.restore(from_hex(first_feed_save), 5s)
  expect release(edit feed, [log[1]]).events == log[1..]

  var balances =
    Balances.restore(from_hex(first_model_save), [strict_offer(), lenient_offer()]).model
  expect balances.get("ann") == 600 and balances.live.is_parked("bo")
  expect balances.apply(feed.replay(1, log)).took_over
  expect balances.get("ann") == 600 and balances.get("bo") == -200
}
