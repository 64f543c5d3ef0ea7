// The live orders, and their totals by price.
import ./ladder { Ladder }
import ./market { Depth, Level, Order, OrderId, Price, Quantity, Side }

pub type Change = add(Order) | amend(Price, Quantity) | fill(Quantity) | cancel
pub data Update { id: OrderId, change: Change }

// The ways in which an update can show that the book no longer matches the exchange's.
pub type Conflict = duplicate_order | unknown_order | overfill

pub type Book { pub readonly orders: Map<OrderId, Order>, bids: Ladder, asks: Ladder }
  claim @bids.side == :buy and @asks.side == :sell
  claim every price: Price { @bids.total_at(price) == true_total(@orders, :buy, price) }
  claim every price: Price { @asks.total_at(price) == true_total(@orders, :sell, price) }

pub spec fn true_total(orders: Map<OrderId, Order>, side: Side, price: Price) -> Int {
  orders.values().sum(order => {
    if order.side == side and order.price == price { order.quantity } else { 0 }
  })
}

// These are the best `depth` prices at which there are orders, each with the sum of its orders.
pub spec fn are_true_best(
  levels: [Level],
  orders: Map<OrderId, Order>,
  side: Side,
  depth: Int,
) -> Bool {
  levels.size <= depth
    and market.is_best_first(side, levels)
    and every level in levels {
      level.total > 0 and level.total == true_total(orders, side, level.price)
    }
    and every price: Price {
      if true_total(orders, side, price) > 0 and not levels.any(level => level.price == price) {
        levels.size == depth and every level in levels { side.prefers(level.price, price) }
      }
    }
}

// Only a new order may be added, only a live one changed, and no order filled beyond its size.
spec fn is_allowed(order: Order?, change: Change) -> Bool {
  match change {
    :add(_) => order is none
    :fill(filled) => order is some(live) and filled <= live.quantity
    :amend(_, _) | :cancel => order is not none
  }
}

// What these updates make of the order with this id, if each of them is allowed.
pub spec fn order_after(start: Order?, id: OrderId, updates: [Update]) -> Order? {
  last = updates.last() else return start
  order = order_after(start, id, updates[..updates.size - 1])
  if last.id != id { return order }

  match (order, last.change) {
    (_, :add(added)) => added
    (some(live), :amend(price, quantity)) => Order { ..live, price, quantity }
    (some(live), :fill(filled)) if filled < live.quantity => Order {
      ..live,
      quantity: live.quantity - filled,
    }
    else => none
  }
}

pub proof fn updates_compose(start: Order?, id: OrderId, earlier: [Update], later: [Update]) {
  claim order_after(start, id, earlier + later)
    == order_after(order_after(start, id, earlier), id, later)

  if later.size > 0 { updates_compose(start, id, earlier, later[..later.size - 1]) }
}

pub spec fn are_allowed(orders: Map<OrderId, Order>, updates: [Update]) -> Bool {
  every at, update in updates {
    is_allowed(order_after(orders.get(update.id), update.id, updates[..at]), update.change)
  }
}

// The first of these updates that isn't allowed is wrong in this way.
pub spec fn is_first_conflict(
  orders: Map<OrderId, Order>,
  updates: [Update],
  conflict: Conflict,
) -> Bool {
  any at, update in updates {
    are_allowed(orders, updates[..at])
      and is_conflict(
        order_after(orders.get(update.id), update.id, updates[..at]),
        update.change,
        conflict,
      )
  }
}

spec fn is_conflict(order: Order?, change: Change, conflict: Conflict) -> Bool {
  match conflict {
    :duplicate_order => order is not none and change is :add(_)
    :unknown_order => order is none and change is not :add(_)
    :overfill => order is some(live) and change is :fill(filled) and filled > live.quantity
  }
}

// Returns what's left of an order after a change. None stands for an order that isn't live.
fn revised(order: Order?, change: Change) -> Order? {
  some(live) = order else {
    :add(added) = change else fail Conflict.unknown_order
    return added
  }

  match change {
    :add(_) => fail Conflict.duplicate_order
    :amend(price, quantity) => Order { side: live.side, price, quantity }
    :fill(filled) if filled < live.quantity => Order { ..live, quantity: live.quantity - filled }
    :fill(filled) if filled > live.quantity => fail Conflict.overfill
    :fill(_) | :cancel => none
  }
}

pub fn Book.new() -> Book {
  claim result.orders.is_empty()

  Book { orders: Map(), bids: Ladder.new(:buy), asks: Ladder.new(:sell) }
}

// Applies all of an event's updates, or none of them if one conflicts with the book.
pub fn Book.apply(edit self, updates: [Update]) {
  claim succeeds == are_allowed(old @orders, updates)
  claim if fails Conflict(conflict) { is_first_conflict(old @orders, updates, conflict) }
  claim if fails or updates.is_empty() { identical(self, old self) }
  claim if succeeds {
    every id: OrderId {
      @orders.get(id) == order_after((old @orders).get(id), id, updates)
    }
  }

  // Most events have one update, and this saves staging it.
  if updates is [only] {
    return @set(only.id, revised(@orders.get(only.id), only.change))
  }

  var staged = Map<OrderId, Order?>()
  for at, update in updates {
    invariant are_allowed(@orders, updates[..at])
    invariant every id: OrderId {
      order_after(@orders.get(id), id, updates[..at])
        == if staged.has(id) { staged[id] } else { @orders.get(id) }
    }

    edit order = staged.get_or_insert(update.id, @orders.get(update.id))
    order = revised(order, update.change)
  }

  for id, order in staged {
    invariant every other: OrderId {
      @orders.get(other)
        == if staged.has(other) and not _rest.has(other) {
          staged[other]
        } else {
          (old @orders).get(other)
        }
    }

    @set(id, order)
  }
}

fn Book.set(edit self, id: OrderId, order: Order?) {
  claim every other: OrderId {
    @orders.get(other) == if other == id { order } else { (old @orders).get(other) }
  }

  replaced = if order is some(live) { @orders.put(id, live) } else { @orders.swap_remove(id) }

  // Adding first saves removing a level and putting it back, when its only order shrinks.
  if order is some(live) {
    edit ladder = if live.side == :buy { @bids } else { @asks }
    ladder.adjust(live.price, live.quantity)
  }

  if replaced is some(gone) {
    edit ladder = if gone.side == :buy { @bids } else { @asks }
    ladder.adjust(gone.price, -gone.quantity)
  }
}

pub fn Book.best(self, side: Side, depth: Depth) -> List<Level> {
  claim are_true_best(result, @orders, side, depth)

  match side {
    :buy => @bids.best(depth)
    :sell => @asks.best(depth)
  }
}
