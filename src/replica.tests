import ./helpers { messages, two_bids }
import ./market { Level }

test "a snapshot makes a book" {
  replica = two_bids()
  expect replica.as_of == Stamp { sequence: 3, time: 11 }
  expect replica.book.best(:buy, 1) == [Level { price: 10, total: 5 }]
  expect Replica.of(messages(["1 10 snapshot more", "2 10 cancel 1 end"])) fails :unknown_order
}

test "a fill comes off the order's own level, whatever price it traded at" {
  var replica = two_bids()
  replica.apply(messages(["4 12 fill 1 9 2 more", "5 12 trade 10 1 end"]))
  expect replica.as_of == Stamp { sequence: 5, time: 12 }
  expect replica.book.best(:buy, 2) == [Level { price: 10, total: 3 }, Level { price: 9, total: 1 }]
}

test "a conflict leaves it as of the event before" {
  var replica = two_bids()
  expect replica.apply(messages([
    "4 12 amend 1 8 2 more",
    "5 12 cancel 3 end",
  ])) fails :unknown_order
  expect replica.as_of.sequence == 3
  expect replica.book.best(:buy, 1) == [Level { price: 10, total: 5 }]
}
