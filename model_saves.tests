// Restores saves that are built by hand, including ones that no model could have made.
import ./batch { Numbered }
import ./gaps { Gap }
import ./view { Backlog }

type Counts = Model<Int, Int, Int>
type Saved = SavedView<Int, Int, Int>

fn never_asked(_event: Int) -> Int? { panic("restoring called a key function") }
fn never_folds(_row: Int?, _event: Int) -> Int? { panic("restoring called a fold") }

fn restore(live: Saved, next: Saved?, newest_version: Version) -> Counts {
  save = seal(:model, PackedModel { live: live.pack(), next: next?.pack(), newest_version })
  Counts.restore(save, [Offer { label: "counts", key_of: never_asked, fold: never_folds }]).model
}

// Each list has the numbers that one key is parked on.
fn backlogs(lists: [List<Number>]) -> Map<Int, Backlog<Int>> {
  var backlogs = Map<Int, Backlog<Int>>()
  for key, numbers in lists {
    events = numbers.map(number => Numbered<Int> { number, event: key })
    backlogs[key] = Backlog { reason: "unlucky", events: Deque.of(events) }
  }

  backlogs
}

// This has applied 1 and 5, skipped 2, and parked 3 and 4.
fn sound(version: Version) -> Saved {
  Saved {
    version,
    label: "counts",
    position: 5,
    rows: Map.of_pairs([(7, 2)]),
    backlogs: backlogs([[3, 4]]),
    skipped: [Gap { first: 2, last: 2 }],
    first_dropped: none,
    may_drop: false,
  }
}

test "restoring calls no key function or fold" {
  counts = restore(sound(1), Saved { ..sound(2), first_dropped: 5 }, 2)
  expect counts.get(7) == 2 and counts.visibility(4) == :parked and counts.blocker == 5
}

test "a version that no model could have saved is refused, though its checksum matches" {
  unsound = each(
    Saved { ..sound(2), backlogs: backlogs([[]]) },
    Saved { ..sound(2), backlogs: backlogs([[4, 3]]) },
    Saved { ..sound(2), backlogs: backlogs([[3], [3]]) },
    Saved { ..sound(2), backlogs: backlogs([[2]]) },
    Saved { ..sound(2), backlogs: backlogs([[6]]) },
    Saved { ..sound(2), skipped: [Gap { first: 5, last: 5 }] },
    Saved { ..sound(2), first_dropped: 2, may_drop: true },
    Saved { ..sound(2), first_dropped: 6, may_drop: true },
  )

  expect restore(unsound, none, 2) fails Damaged {}
  expect restore(sound(1), unsound, 2) fails Damaged {}
}

test "versions that no model could have had together are refused" {
  expect restore(sound(2), none, 1) fails Damaged {}
  next = Saved { ..sound(2), label: each("counts", "left out") }
  expect restore(sound(2), next, 2) fails Damaged {}
  expect restore(sound(1), next, 3) fails Damaged {}
  expect restore(sound(1), Saved { ..next, position: 6 }, 2) fails Damaged {}
  expect restore(Saved { ..sound(2), first_dropped: 5 }, none, 2) fails Damaged {}
}

test "the versions are checked together before the live one's label is, and one by one after" {
  unknown = Saved { ..sound(2), label: "unknown" }
  expect restore(unknown, none, 1) fails Damaged {}
  expect restore(Saved { ..unknown, first_dropped: 5 }, none, 2) fails Damaged {}
  expect restore(Saved { ..unknown, backlogs: backlogs([[6]]) }, none, 2) fails NotOffered {
    version: 2,
    label: "unknown",
  }
}
