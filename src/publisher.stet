// Remembers what the reader has been sent, and sends it only what's new.
import ./book
import ./feed { Message }
import ./market { Depth, Level, Order, OrderId, Price, Side, Stamp }
import ./output { Fault, Output, Publication, Trade, is_live_after, lines_for, trades_sent }
import ./replica { Replica }
import ./view { replayed }

type ViewState =
  | stale      // The reader has no levels.
  | unchecked  // It's live, but an order has been touched since it was compared with the book.
  | current    // It's live, and has the book's best levels.

pub type Publisher {
  pub readonly depth: Depth,
  // The reader's view.
  state: ViewState = :stale,
  bids: List<Level> = [],
  asks: List<Level> = [],
  pub readonly held_trades: List<Trade> = [],
  pub readonly sent_or_held_trade_count: i128 = 0,
  pub readonly sent: ProofOnly<List<Output>> = proof_only([]),
}
  claim is_shown(@sent, :buy, @bids) and is_shown(@sent, :sell, @asks)
  claim (@state is not :stale) == is_live_after(@sent)
  claim @sent_or_held_trade_count == trades_sent(@sent).size + @held_trades.size
  claim every at, output in @sent {
    if output is :publication(news) { is_news(@sent[..at], news) }
  }

// A publication says `live` just when it ends a stale spell, and otherwise has a trade or a change.
spec fn is_news(sent: [Output], news: Publication) -> Bool {
  news.is_first == not is_live_after(sent)
    and (news.is_first or news.trades.size + news.bids.size + news.asks.size > 0)
    and are_changes(sent, :buy, news.bids)
    and are_changes(sent, :sell, news.asks)
}

// No level is sent twice, out of order, or with the total that the reader already has.
spec fn are_changes(sent: [Output], side: Side, levels: [Level]) -> Bool {
  market.is_best_first(side, levels)
    and every level in levels { level.total != replayed(lines_for(sent, side), level.price) }
}

// A reader who replays this output has these levels, and no others.
pub spec fn is_shown(sent: [Output], side: Side, levels: [Level]) -> Bool {
  market.is_best_first(side, levels)
    and every level in levels { level.total > 0 }
    and every price: Price {
      replayed(lines_for(sent, side), price) == replayed(levels, price)
    }
}

// A reader who replays this output has the replica's true best levels, and no others.
pub spec fn shows_true_best(sent: [Output], replica: Replica, depth: Int) -> Bool {
  opaque
  any bids: List<Level> {
    is_shown(sent, :buy, bids) and book.are_true_best(bids, replica.book.orders, :buy, depth)
  }
    and any asks: List<Level> {
      is_shown(sent, :sell, asks) and book.are_true_best(asks, replica.book.orders, :sell, depth)
    }
}

// If the publisher takes the reader's view to be current, then it has these orders' best levels.
pub spec fn Publisher.is_in_step(self, orders: Map<OrderId, Order>) -> Bool {
  opaque
  if @state is :current {
    book.are_true_best(@bids, orders, :buy, @depth)
      and book.are_true_best(@asks, orders, :sell, @depth)
  }
}

// A publication or a trade has this stamp, and has been sent or is held.
pub spec fn Publisher.has_used(self, stamp: Stamp) -> Bool {
  opaque
  any trade in @held_trades { trade.stamp == stamp } or any output in @sent {
    output is :publication(news)
      and (news.as_of == stamp or any trade in news.trades { trade.stamp == stamp })
  }
}

pub spec fn trades_in(messages: [Message]) -> [Trade] {
  messages.filter_map(message => trade_of(message))
}

fn trade_of(message: Message) -> Trade? {
  // Each fill or trade message is one trade, with that message's own stamp, price and quantity.
  claim (result is not none) == (message.body is :fill(_, _, _) | :trade(_, _))
  claim if result is some(trade) {
    trade.stamp == message.stamp
      and (message.body == :trade(trade.price, trade.quantity)
        or any id: OrderId { message.body == :fill(id, trade.price, trade.quantity) })
  }

  match message.body {
    :fill(_, price, quantity) | :trade(price, quantity) => Trade {
      stamp: message.stamp,
      price,
      quantity,
    }
    :snapshot | :add(_, _) | :amend(_, _, _) | :cancel(_) | :heartbeat => none
  }
}

pub fn Publisher.new(depth: Depth) -> Publisher {
  claim result.depth == depth and result.sent.is_empty() and result.held_trades.is_empty()
  claim every stamp: Stamp { not result.has_used(stamp) }

  Publisher { depth }
}

// How many levels the reader has.
pub fn Publisher.level_count(self) -> Size { @bids.size + @asks.size }

// Keeps an event's trades for the next publication.
pub fn Publisher.hold_trades(edit self, event: [Message]) {
  claim identical(self, Publisher {
    ..old self,
    held_trades: @held_trades,
    sent_or_held_trade_count: @sent_or_held_trade_count,
  })

  claim @held_trades == old @held_trades + trades_in(event)
  claim every stamp: Stamp {
    if @has_used(stamp) {
      (old self).has_used(stamp) or any part in event { part.stamp == stamp }
    }
  }

  for part in event {
    if trade_of(part) is some(trade) {
      @held_trades.push(trade)
      @sent_or_held_trade_count += 1
    }
  }
}

// If the event touches an order, the next publication has to compare the levels again.
pub fn Publisher.note_touched_orders(edit self, event: [Message]) {
  claim identical(self, Publisher { ..old self, state: @state })
  claim every orders: Map<OrderId, Order> {
    @is_in_step(orders)
      == ((old self).is_in_step(orders) or event.any(part => part.touches_orders()))
  }

  if @state is :current and event.any(part => part.touches_orders()) { @state = :unchecked }
}

// Returns none if the reader already knows all there is to tell.
pub fn Publisher.publish(edit self, replica: Replica) -> Publication? {
  proved require @is_in_step(replica.book.orders)
  claim @is_in_step(replica.book.orders)
  claim @depth == old @depth
  claim @sent == old @sent + if result is some(news) { [Output.publication(news)] } else { [] }

  // Replaying all of the output now gives the true best levels, as of the publication's stamp.
  claim is_live_after(@sent) and shows_true_best(@sent, replica, @depth)
  claim if result is some(news) { news.as_of == replica.as_of and is_news(old @sent, news) }
  claim every stamp: Stamp {
    if @has_used(stamp) { (old self).has_used(stamp) or stamp == replica.as_of }
  }

  // Every held trade goes out, as it came in.
  claim @held_trades.is_empty()
  claim old @held_trades == if result is some(news) { news.trades } else { [] }

  is_first = @state is :stale

  // Comparing takes time for each level, so a view that's current isn't compared. That keeps
  // heartbeats and trades as cheap on a deep view as on a shallow one.
  (bids, asks) = if @state is :current {
    if @held_trades.is_empty() { return none }
    (List<Level>(), List<Level>())
  } else {
    best_bids = replica.book.best(:buy, @depth)
    best_asks = replica.book.best(:sell, @depth)
    @state = :current
    if not is_first and @held_trades.is_empty() and best_bids == @bids and best_asks == @asks {
      return none
    }

    changes = (view.changes(:buy, @bids, best_bids), view.changes(:sell, @asks, best_asks))
    @bids = best_bids
    @asks = best_asks
    changes
  }

  prove every price: Price {
    replayed(lines_for(@sent, :buy) + bids, price) == replayed(@bids, price)
      and replayed(lines_for(@sent, :sell) + asks, price) == replayed(@asks, price)
  } by {
    view.later_lines_win(lines_for(@sent, :buy), bids, price)
    view.later_lines_win(old @bids, bids, price)
    view.later_lines_win(lines_for(@sent, :sell), asks, price)
    view.later_lines_win(old @asks, asks, price)
  }

  trades = replace(edit @held_trades, [])
  news = Publication { as_of: replica.as_of, is_first, trades, bids, asks }
  @sent = proof_only(@sent + [Output.publication(news)])
  news
}

// Tells the reader to forget its levels, so the next publication has them all.
pub fn Publisher.withdraw(edit self, stamp: Stamp, fault: Fault) -> Output {
  claim result == :stale(stamp, fault) and @sent == old @sent + [result]
  claim @depth == old @depth and @held_trades == old @held_trades
  claim every other: Stamp {
    if @has_used(other) { (old self).has_used(other) }
  }

  notice = Output.stale(stamp, fault)
  @state = :stale
  @bids.clear()
  @asks.clear()
  @sent = proof_only(@sent + [notice])
  notice
}
