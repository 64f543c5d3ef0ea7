import ./helpers { messages, two_bids }

// Returns a publisher of the best level, which has sent its first publication.
fn started(replica: Replica) -> Publisher {
  var publisher = Publisher.new(1)
  expect publisher.publish(replica)?.bids == [Level { price: 10, total: 5 }]
  publisher
}

fn apply(line: Str, edit replica: Replica, edit publisher: Publisher) {
  replica.apply(messages([line]))
  publisher.note_touched_orders(messages([line]))
}

test "a change below the best levels isn't published, until a better level empties" {
  var replica = two_bids(), publisher = started(replica)
  apply("4 0 amend 2 9 8 end", edit replica, edit publisher)
  expect publisher.publish(replica) is none

  apply("5 0 cancel 1 end", edit replica, edit publisher)
  expect publisher.publish(replica)?.bids
    == [Level { price: 10, total: 0 }, Level { price: 9, total: 8 }]
}

test "equal trades stay apart, and go out once even if no level changed" {
  replica = two_bids()
  var publisher = started(replica)
  event = messages(["4 0 trade 10 2 more", "5 0 trade 10 2 end"])
  publisher.note_touched_orders(event)
  publisher.hold_trades(event)
  expect publisher.publish(replica)?.trades.size == 2
  expect publisher.publish(replica) is none
}

test "after a withdrawal, every level is sent again" {
  replica = two_bids()
  var publisher = started(replica)
  _ = publisher.withdraw(Stamp { sequence: 9, time: 0 }, :broken(:gap))
  news = publisher.publish(replica) else panic("nothing was published")
  expect news.is_first and news.bids == [Level { price: 10, total: 5 }]
}

test "even an empty book is announced" {
  var publisher = Publisher.new(1)
  expect publisher.publish(Replica.of(messages(["1 0 snapshot end"])))?.is_first == true
}
