fn add(id: OrderId, side: Side, price: Price, quantity: Quantity) -> Update {
  Update { id, change: :add(Order { side, price, quantity }) }
}

fn change(id: OrderId, change: Change) -> Update { Update { id, change } }

fn Book.totals(self, side: Side) -> List<(Price, i128)> {
  @best(side, 9).map(level => (level.price, level.total))
}

fn sample_book() -> Book {
  var book = Book.new()
  book.apply([add(1, :buy, 10, 5), add(2, :buy, 10, 7), add(3, :buy, 9, 1), add(4, :sell, 11, 2)])
  book
}

test "orders are totaled by side and price" {
  var book = sample_book()
  book.apply([add(5, :sell, 10, 4)])
  expect book.totals(:buy) == [(10, 12), (9, 1)]
  expect book.totals(:sell) == [(10, 4), (11, 2)]
}

test "an amendment replaces the price and the quantity" {
  var book = sample_book()
  book.apply([change(1, :amend(9, 20)), change(4, :amend(11, 1))])
  expect book.totals(:buy) == [(10, 7), (9, 21)]
  expect book.totals(:sell) == [(11, 1)]
}

test "an order leaves once it's filled or canceled, and its id may be used again" {
  var book = sample_book()
  book.apply([change(1, :fill(2))])
  expect book.totals(:buy) == [(10, 10), (9, 1)]
  book.apply([change(1, :fill(3)), change(2, :cancel), add(1, :sell, 12, 6)])
  expect book.totals(:buy) == [(9, 1)]
  expect book.totals(:sell) == [(11, 2), (12, 6)]
}

test "an event with a conflict changes nothing" {
  var book = sample_book()
  expect book.apply([change(3, :cancel), add(1, :sell, 12, 1)]) fails :duplicate_order
  expect book.apply([change(3, :cancel), change(3, :cancel)]) fails :unknown_order
  expect book.apply([change(8, each(Change.amend(1, 1), Change.fill(1)))]) fails :unknown_order
  expect book.apply([change(1, :fill(3)), change(1, :fill(3))]) fails :overfill
  expect book.orders == sample_book().orders
  expect book.totals(:buy) == [(10, 12), (9, 1)]
}
