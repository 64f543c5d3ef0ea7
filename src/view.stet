// The changes that take a reader from one list of best levels to the next.
import ./market { Level, Price, Side, is_best_first }

// The total that a reader has at a price after these lines. Each line replaces what was there, and
// a total of 0 stands for no level.
pub spec fn replayed(lines: [Level], price: Price) -> Int {
  claim if not mentions(lines, price) { result == 0 }
  claim if mentions(lines, price) {
    any line in lines { line.price == price and line.total == result }
  }

  last = lines.last() else return 0
  if last.price == price { last.total } else { replayed(lines[..lines.size - 1], price) }
}

spec fn mentions(lines: [Level], price: Price) -> Bool {
  any line in lines { line.price == price }
}

pub proof fn later_lines_win(earlier: [Level], later: [Level], price: Price) {
  claim replayed(earlier + later, price)
    == if mentions(later, price) { replayed(later, price) } else { replayed(earlier, price) }

  if later.size > 0 { later_lines_win(earlier, later[..later.size - 1], price) }
}

// All of these levels are better than the next of the others, if there is one.
spec fn are_ahead(side: Side, levels: [Level], others: [Level], next: Int) -> Bool {
  if 0 <= next < others.size {
    every level in levels { side.prefers(level.price, others[next].price) }
  }
}

// Returns the levels that differ, best first. One that has left the view has a total of 0.
pub fn changes(side: Side, shown: [Level], current: [Level]) -> List<Level> {
  proved require is_best_first(side, shown) and is_best_first(side, current)
  proved require every level in shown { level.total > 0 }
  proved require every level in current { level.total > 0 }

  // Replaying the changes gives the current levels, and nothing else.
  claim every price: Price { replayed(shown + result, price) == replayed(current, price) }

  // No price is sent twice, or with the total that the reader already has.
  claim is_best_first(side, result)
  claim every change in result { change.total != replayed(shown, change.price) }

  // A difference always brings a change.
  claim if result.is_empty() { shown == current }

  var changed = List<Level>(), shown_at = 0, current_at = 0
  while shown_at < shown.size or current_at < current.size {
    invariant if changed.is_empty() { shown[..shown_at] == current[..current_at] }
    invariant are_ahead(side, shown[..shown_at], current, current_at)
    invariant are_ahead(side, current[..current_at], shown, shown_at)
    invariant are_ahead(side, changed, shown, shown_at)
    invariant are_ahead(side, changed, current, current_at)
    invariant every change in changed { change.total == replayed(current, change.price) }
    invariant every level in shown[..shown_at] {
      mentions(changed, level.price) or level.total == replayed(current, level.price)
    }

    invariant every level in current[..current_at] {
      mentions(changed, level.price) or level.total == replayed(shown, level.price)
    }

    if current_at == current.size
        or (shown_at < shown.size
          and side.prefers(shown[shown_at].price, current[current_at].price)) {
      changed.push(Level { price: shown[shown_at].price, total: 0 })
      shown_at += 1
    } else if shown_at < shown.size and shown[shown_at].price == current[current_at].price {
      if shown[shown_at].total != current[current_at].total { changed.push(current[current_at]) }
      shown_at += 1
      current_at += 1
    } else {
      changed.push(current[current_at])
      current_at += 1
    }
  }

  prove every price: Price { replayed(shown + changed, price) == replayed(current, price) } by {
    later_lines_win(shown, changed, price)
  }

  changed
}
