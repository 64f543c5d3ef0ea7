fn ladder_of(side: Side, prices: [Price]) -> Ladder {
  var ladder = Ladder.new(side)
  for price in prices { ladder.adjust(price, 1) }
  ladder
}

fn Ladder.best_prices(self, depth: Depth) -> List<Price> { @best(depth).map(level => level.price) }

test "the highest bids and the lowest asks come first" {
  expect ladder_of(:buy, [9.5, -1, 10, 0]).best_prices(3) == [10, 9.5, 0]
  expect ladder_of(:sell, [9.5, -1, 10, 0]).best_prices(3) == [-1, 0, 9.5]
  expect ladder_of(:sell, []).best_prices(3) == []
}

test "the lowest and highest possible prices keep their order" {
  lowest = Price.units(Int.min_value())
  highest = Price.units(Int.max_value())
  expect ladder_of(:buy, [lowest, highest]).best_prices(2) == [highest, lowest]
  expect ladder_of(:sell, [highest, lowest]).best_prices(2) == [lowest, highest]
}

test "a deeper level shows once a better one empties" {
  var ladder = ladder_of(:buy, [10, 10, 9])
  ladder.adjust(10, -1)
  expect ladder.best(1) == [Level { price: 10, total: 1 }]
  ladder.adjust(10, -1)
  expect ladder.best(1) == [Level { price: 9, total: 1 }]
}

test "a total may be larger than any one order" {
  var ladder = Ladder.new(:sell)
  for _ in 0..3 { ladder.adjust(1, Int.max_value()) }
  expect ladder.total_at(1) == i128(Int.max_value()) * 3
}
