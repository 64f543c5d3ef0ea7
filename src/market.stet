// The terms that the feed, the book and the output share.

// A price may be zero or negative, as a spread's can be.
pub type Price = Decimal(9)
pub type Quantity = Int where it > 0
pub type OrderId = u64
pub type Side = buy | sell

// How many levels of a side are published.
pub type Depth = Int where it >= 1

// A message's place in the feed: its session, its sequence number within that session, and the
// exchange's time in nanoseconds.
pub data Stamp { session: Unsigned = 0, sequence: Unsigned, time: Unsigned }
pub type Unsigned = Int where it >= 0

// The exchange sent this one later. Its clock may go back, so times say nothing of that.
pub spec fn Stamp.is_beyond(self, other: Stamp) -> Bool {
  @session > other.session or (@session == other.session and @sequence > other.sequence)
}

pub spec fn Stamp.is_next_after(self, earlier: Stamp) -> Bool {
  @session == earlier.session and @sequence == earlier.sequence + 1
}

pub data Order { side: Side, price: Price, quantity: Quantity }

// The total is wider than a Quantity, so that no number of orders can overflow it.
pub data Level { price: Price, total: i128 }

// Buyers who pay more come first, and so do sellers who ask less.
pub fn Side.prefers(self, price: Price, other: Price) -> Bool {
  match self {
    :buy => price > other
    :sell => price < other
  }
}

pub spec fn is_best_first(side: Side, levels: [Level]) -> Bool {
  every later in 0..levels.size {
    every earlier in 0..later { side.prefers(levels[earlier].price, levels[later].price) }
  }
}
