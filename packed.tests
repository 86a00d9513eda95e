import ./helpers { events }

test "what's packed comes back, in its order" (rows: Map<Text, List<Int>>) {
  back = unpack<Map<Text, List<Int>>>(pack(rows))
  expect back == rows and back.keys() == rows.keys()
}

test "events come back with their numbers, and only as their own type" {
  packed = pack_events(events([2, 7, Int.max_value()]))
  expect unpack_events<Text>(packed) == events([2, 7, Int.max_value()])
  expect unpack_events<Int>(packed) fails Damaged {}
}

type Tree = leaf | branch(List<Tree>)

fn tree(depth: Int) -> Tree {
  if depth == 0 { :leaf } else { :branch([tree(depth - 1)]) }
}

Tree is Bytes

test "a type that contains itself is packed, unless it couldn't be read back" {
  expect unpack<Tree>(pack(tree(50))) == tree(50)
  expect pack(tree(300)) fails TooDeep {}
}

// An older release kept this in dollars, and a newer one keeps it in cents.
data PriceV1 { amount: u32 }
data Price { amount: Int }

PriceV1 is Bytes

Price is Bytes {
  version = 2
  fn upgrade(take old: PriceV1) -> Price { Price { amount: Int(old.amount) * 100 } }
}

test "an older release's record is upgraded once, and a newer one's is refused" {
  prices = unpack<List<Price>>(pack<List<PriceV1>>([PriceV1 { amount: 3 }]))
  expect prices == [Price { amount: 300 }]
  expect unpack<List<Price>>(pack(prices)) == prices
  expect unpack<List<PriceV1>>(pack(prices)) fails Damaged {}
}
