import ./helpers { text_of }

const stamp = Stamp { sequence: 9, time: 1500 }

test "a publication has its trades, then its levels, then a closing line" {
  publication = Publication {
    as_of: stamp,
    is_first: true,
    trades: [Trade { stamp: Stamp { sequence: 8, time: 1400 }, price: 10.5, quantity: 3 }],
    bids: [Level { price: 10, total: 7 }],
    asks: [Level { price: 10.5, total: 0 }, Level { price: 11, total: 2 }],
  }

  expect text_of([:publication(publication)])
    == "live\ntrade 8 1400 10.5 3\nbid 10 7\nask 10.5 0\nask 11 2\npublish 9 1500\n"
}

test "a stale line gives its reason" {
  expect text_of([:stale(stamp, :broken(:gap))]) == "stale 9 1500 gap\n"
  expect text_of([:stale(stamp, :conflict(:overfill))]) == "stale 9 1500 overfill\n"
}

test "each line gives its own message's session" {
  later = Stamp { ..stamp, session: 2027010702 }
  publication = Publication {
    as_of: later,
    is_first: false,
    trades: [stamp, Stamp { ..stamp, session: 7 }].map(at => Trade {
      stamp: at,
      price: 1,
      quantity: 3,
    }),
    bids: [],
    asks: [],
  }

  expect text_of([:publication(publication)])
    == "trade 9 1500 1 3\ntrade 7:9 1500 1 3\npublish 2027010702:9 1500\n"
  expect text_of([:stale(later, :broken(:restart))]) == "stale 2027010702:9 1500 restart\n"
}

test "a price has no trailing zeros" {
  prices: List<Price> = [0, 100, -0.5, 0.000000001]
  expect prices.map(price => price_text(price)) == ["0", "100", "-0.5", "0.000000001"]
}

test "a price reads back exactly" (units: Int) {
  expect Price.read(price_text(Price.units(units))) == Price.units(units)
}
