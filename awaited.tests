test "a number that arrives splits its gap, shortens it or closes it" {
  var awaited = Awaited.new()
  awaited.push(Gap { first: 1, last: 1 })
  awaited.push(Gap { first: 3, last: 9 })
  for number in [Number(1), 2, 3, 6, 9, 10] { awaited.fill(number) }
  expect awaited.list() == [Gap { first: 4, last: 5 }, Gap { first: 7, last: 8 }]
}
