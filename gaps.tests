test Gap.between {
  0, 1 => none
  0, 2 => Gap { first: 1, last: 1 }
  4, 9 => Gap { first: 5, last: 8 }
  4, 4 => none
}

test "a gap has both of its ends, and nothing beyond them" {
  var gaps = Gaps.new()
  expect not gaps.has(1)
  gaps.push(Gap { first: 2, last: 2 })
  gaps.push(Gap { first: 5, last: 7 })
  expect [1, 2, 3, 4, 5, 6, 7, 8].filter(number => gaps.has(number)) == [2, 5, 6, 7]
  expect gaps.list.map(gap => "{gap}") == ["2", "5 to 7"]
}

fn only(first: Number, last: Number) -> Gaps { Gaps { list: [Gap { first, last }] } }

test Gaps.first_outside {
  only(3, 5), only(3, 5) => none
  only(4, 4), only(3, 5) => none
  only(2, 5), only(3, 5) => 2
  only(3, 9), only(3, 5) => 6
  only(3, 5), Gaps.new() => 3
  Gaps.new(), only(3, 5) => none
}

test "saved gaps have to be in order, apart and before the position" {
  (low, high) = (Gap { first: 2, last: 3 }, Gap { first: 5, last: 7 })
  expect Gaps.before(8, [low, high])?.list == [low, high]
  expect Gaps.before(7, [low, high]) is none
  expect Gaps.before(8, [high, low]) is none
  expect Gaps.before(8, [low, Gap { first: 4, last: 7 }]) is none
}
