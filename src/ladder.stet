// The total quantity at each price, on one side of the market.
import sorted
import ./market { Depth, Level, Price, Side }

// The levels are keyed by `rank`, so the best comes first on either side.
pub type Ladder { pub readonly side: Side, levels: sorted.SortedMap<Int, Level> }
  claim @levels.is_valid()
  claim every entry in @levels.entries() {
    entry.key == rank(@side, entry.value.price) and entry.value.total > 0
  }

// This reverses the order of bids without negating them, which would overflow at the lowest price.
fn rank(side: Side, price: Price) -> Int {
  match side {
    :buy => -1 - price.units
    :sell => price.units
  }
}

pub fn Ladder.new(side: Side) -> Ladder {
  claim result.side == side
  claim every price: Price { result.total_at(price) == 0 }

  Ladder { side, levels: sorted.SortedMap.new() }
}

pub fn Ladder.total_at(self, price: Price) -> i128 {
  if @levels.get(rank(@side, price)) is some(level) { level.total } else { 0 }
}

// Adds to a price's total, or takes from it if `change` is negative. An emptied level is removed.
pub fn Ladder.adjust(edit self, price: Price, change: Int) {
  proved require @total_at(price) + change >= 0
  claim @side == old @side
  claim every other: Price {
    @total_at(other) == (old self).total_at(other) + if other == price { change } else { 0 }
  }

  total = @total_at(price) + change
  if total == 0 {
    _ = @levels.remove(rank(@side, price))
  } else {
    _ = @levels.put(rank(@side, price), Level { price, total })
  }
}

// Returns the best `depth` levels, or all of them if there are fewer, with the best first.
pub fn Ladder.best(self, depth: Depth) -> List<Level> {
  claim result.size <= depth
  claim every level in result { level.total > 0 and level.total == @total_at(level.price) }
  claim market.is_best_first(@side, result)

  // A price is left out only if the list is full of better ones.
  claim every price: Price {
    if @total_at(price) > 0 and not result.any(level => level.price == price) {
      result.size == depth and every level in result { @side.prefers(level.price, price) }
    }
  }

  var best = List<Level>()
  for entry in @levels.iter() {
    if best.size == depth { break }
    best.push(entry.value)
  }

  best
}
