// Decides when to publish, and when the view is stale.
import ./book
import ./events { Assembler }
import ./feed { Message }
import ./market { Depth, Order, OrderId, Stamp }
import ./output { Fault, Output, is_live_after, trades_sent }
import ./publisher { Publisher, shows_true_best, trades_in }
import ./replica { Replica, is_gapless_to_event_end, updates_in }

pub type Filter {
  slice: Duration,
  prompt_trades: Bool,
  pub readonly assembler: Assembler,
  // This is none while the view is stale, and nothing can be published without it.
  replica: Replica?,
  pub readonly publisher: Publisher,
  pub readonly ignored_count: Int = 0,
}
  // The replica has every message since its snapshot, but for those of an unfinished event.
  claim if @replica is some(current) { @assembler.is_unbroken_since(current.as_of) }
  claim if @replica is some(current) { @assembler.has_just_had(current.applied) }

  // Nothing is cut until a message is ignored.
  claim @ignored_count >= 0
  claim if @ignored_count == 0 { @assembler.since_cut == @assembler.received }

  // The view is never stale without the reader knowing.
  claim if @replica is none { not is_live_after(@publisher.sent) }

  // The publisher hears of every change to the orders.
  claim if @replica is some(current) { @publisher.is_in_step(current.book.orders) }

  // No price or trade comes from beyond the last message taken.
  claim every stamp: Stamp {
    if @publisher.has_used(stamp) { @assembler.has_reached(stamp) }
  }

  // With no slice, nothing waits to be published.
  claim if @slice == 0s and @replica is some(current) {
    is_up_to_date(@publisher.sent, current, @publisher.depth) and @publisher.held_trades.is_empty()
  }

  // With prompt trades, only a stale view keeps back the trades of a whole event.
  claim if @prompt_trades and @replica is not none { @publisher.held_trades.is_empty() }

// With a slice of 0, each event is published as soon as it ends. With `prompt_trades`, so is each
// one that leaves a trade to be sent.
pub fn Filter.new(depth: Depth, slice: Duration, prompt_trades: Bool = false) -> Filter {
  claim result.is_stale() and result.publisher.depth == depth and result.slice == slice
  claim result.prompt_trades == prompt_trades
  claim result.assembler.received.is_empty() and result.ignored_count == 0
  claim result.publisher.sent.is_empty() and result.publisher.held_trades.is_empty()

  Filter {
    slice,
    prompt_trades,
    assembler: Assembler.new(),
    replica: none,
    publisher: Publisher.new(depth),
  }
}

pub fn Filter.is_stale(self) -> Bool { @replica is none }
pub fn Filter.is_inside_event(self) -> Bool { @assembler.is_inside_event() }
pub fn Filter.held_trade_count(self) -> Size { @publisher.held_trades.size }
pub fn Filter.level_count(self) -> Size { @publisher.level_count() }

// An event that's unfinished counts as dropped, so this is for the end of the input.
pub fn Filter.dropped_trade_count(self) -> i128 {
  // Each trade that's taken is published, held or counted here.
  claim trades_sent(@publisher.sent).size + @held_trade_count() + result
    == @assembler.received.count(message => message.body is :fill(_, _, _) | :trade(_, _))

  @assembler.taken_trade_count - @publisher.sent_or_held_trade_count
}

pub spec fn Filter.is_same_but_for_count(self, other: Filter) -> Bool {
  identical(self, Filter { ..other, ignored_count: @ignored_count })
}

// Slices are cut at multiples of their length, on the feed's own clock.
spec fn is_in_slice_of(slice: Duration, first: Stamp, second: Stamp) -> Bool {
  if slice <= 0s { return false }
  nanos = slice.micros() * 1000
  start = first.time - first.time % nanos
  start <= second.time < start + nanos
}

fn share_a_slice(slice: Duration, first: Stamp, second: Stamp) -> Bool {
  claim result == is_in_slice_of(slice, first, second)

  micros = slice.micros()
  micros > 0 and first.time / 1000 / micros == second.time / 1000 / micros
}

spec fn is_up_to_date(sent: [Output], replica: Replica, depth: Int) -> Bool {
  is_live_after(sent) and shows_true_best(sent, replica, depth)
}

// This output ends with a publication of the replica, which leaves the reader its true best levels.
spec fn publishes(sent: [Output], replica: Replica?, depth: Int) -> Bool {
  replica is some(current)
    and sent.last() is some(:publication(news))
    and news.as_of == current.as_of
    and shows_true_best(sent, current, depth)
}

// This is a publication with a trade in it, as of a message that ends an event.
spec fn sends_trades_at(output: Output, message: Message) -> Bool {
  output is :publication(news)
    and not news.trades.is_empty()
    and news.as_of == message.stamp
    and message.ends_event
}

spec fn is_snapshot(event: [Message]) -> Bool { event.first()?.body is some(:snapshot) }

// The orders that a whole event has to agree with. There's no telling while the view is stale.
spec fn orders_before(event: [Message], replica: Replica?) -> Map<OrderId, Order>? {
  if is_snapshot(event) { return Map<OrderId, Order>() }
  if replica is some(current) and not event.is_empty() { current.book.orders } else { none }
}

// The messages that the book comes from, once a whole event has been applied.
spec fn applied_with(event: [Message], replica: Replica?) -> [Message] {
  if replica is some(current) and not is_snapshot(event) { current.applied + event } else { event }
}

// Takes a message that isn't ignored, and returns what the reader should be told now.
pub fn Filter.accept(edit self, message: Message) -> List<Output> {
  proved require not events.is_old(@assembler.received, message)
  spec previous = old @assembler.previous
  spec whole_event = (old @assembler).event_ended_by(message)
  spec depth = old @publisher.depth

  // BOOKKEEPING. The histories that other claims speak of get just this message and its output.
  claim @assembler.received == old @assembler.received + [message]
  claim @assembler.since_cut == old @assembler.since_cut + [message]
  claim @publisher.sent == old @publisher.sent + result
  claim @ignored_count == old @ignored_count
  claim @publisher.depth == depth and @slice == old @slice and @prompt_trades == old @prompt_trades

  // PUBLICATIONS. Each one is exact. It's of the book before this message, and comes first. With no
  // slice, or to send a trade promptly, it may be of the book after it, and come last.
  claim every at, output in result {
    if output is :publication(_) {
      (at == 0 and publishes(old @publisher.sent + [output], old @replica, depth))
        or (at == result.size - 1
          and (@slice == 0s or (@prompt_trades and sends_trades_at(output, message)))
          and publishes(@publisher.sent, @replica, depth))
    }
  }

  // When a slice ends or the view goes stale, the reader first gets every trade that's held and the
  // true best levels. So a publication comes, ahead of any prompt one, unless the reader has all of
  // that already.
  spec ends_slice = old @slice > 0s
    and previous is some(last)
    and not is_in_slice_of(old @slice, last.stamp, message.stamp)
  claim if old @replica is some(current)
      and (ends_slice or result.any(output => output is :stale(_, _))) {
    if result.first() is some(:publication(news))
        and not (@prompt_trades and sends_trades_at(result[0], message)) {
      publishes(old @publisher.sent + [result[0]], current, depth)
        and news.trades == old @publisher.held_trades
    } else {
      is_up_to_date(old @publisher.sent, current, depth) and (old @publisher.held_trades).is_empty()
    }
  }

  // Within a slice nothing is published, unless the view goes stale or a trade is sent promptly.
  claim if previous is some(last) and is_in_slice_of(@slice, last.stamp, message.stamp) {
    is_prompt = @prompt_trades and result.last() is some(final) and sends_trades_at(final, message)
    rest = if is_prompt { result[..result.size - 1] } else { result }
    rest.is_empty() or rest.last() is some(:stale(_, _))
  }

  // TRADES. Those of each whole event are sent or held, once and in order, and no others are.
  claim trades_sent(result) + @publisher.held_trades
    == old @publisher.held_trades + trades_in(whole_event)

  // A feed that's complete and in order loses no finished event's trades. This overlaps with the
  // claim above on purpose, since it doesn't rely on `event_ended_by` to say what's whole.
  spec whole_feed = old @assembler.received + [message]
  claim if @ignored_count == 0 and events.is_complete(whole_feed) and message.ends_event {
    trades_sent(result) + @publisher.held_trades
      == old @publisher.held_trades + trades_in(events.last_event_in(whole_feed))
  }

  // THE BOOK. An event that contradicts it is announced. Any other is applied, so a sound snapshot
  // always replaces the book, and ends a stale spell.
  claim if orders_before(whole_event, old @replica) is some(orders) {
    if book.are_allowed(orders, updates_in(whole_event)) {
      @replica is some(current) and current.applied == applied_with(whole_event, old @replica)
    } else {
      @is_stale() and result.last() is some(:stale(_, :conflict(_)))
    }
  }

  // The book is only changed by a whole event, and only given up with a notice.
  claim if whole_event.is_empty() and not result.any(output => output is :stale(_, _)) {
    identical(@replica, old @replica)
  }

  // GOING STALE. Every break is announced, and leaves the view stale unless a whole snapshot comes
  // with it.
  claim every reason: events.Break {
    if events.is_break(previous, message, reason) {
      result.has(:stale(message.stamp, :broken(reason)))
        and (@is_stale() or is_snapshot(whole_event))
    }
  }

  // The next two say that again of a higher session and of a missing number, whatever the time.
  // They overlap with it on purpose, so that a slip in `is_break` can't hide either.
  claim if previous is some(last) and message.stamp.session > last.stamp.session {
    result.has(:stale(message.stamp, :broken(:restart)))
      and (@is_stale() or (message.body is :snapshot and message.ends_event))
  }

  claim if previous is some(last)
      and message.stamp.session == last.stamp.session
      and message.stamp.sequence > last.stamp.sequence + 1 {
    result.has(:stale(message.stamp, :broken(:gap)))
      and (@is_stale() or (message.body is :snapshot and message.ends_event))
  }

  // The view then stays stale, and no price is published, until the end of a whole snapshot.
  claim if (old self).is_stale() and not is_snapshot(whole_event) {
    @is_stale() and every output in result { output is :stale(_, _) }
  }

  // A stale notice always has the cause that it gives.
  claim every output in result {
    if output is :stale(stamp, fault) {
      stamp == message.stamp and match fault {
        :ambiguous => false
        :broken(reason) => events.is_break(previous, message, reason)
        :conflict(conflict) => orders_before(whole_event, old @replica) is some(orders)
          and book.is_first_conflict(orders, updates_in(whole_event), conflict)
      }
    }
  }

  var outputs = @settle_before(message)
  event = @assembler.add(message) else return outputs
  apply(edit @replica, event) catch conflict {
    go_stale(edit @publisher, edit @replica, message.stamp, :conflict(conflict), edit outputs)
  }

  // These steps sum up the paths so far, so that the prover needn't follow each one to the end.
  // Only the book before this message has been published, no trade has been lost, and nothing comes
  // from beyond this message.
  prove every at, output in outputs {
    if output is :publication(_) {
      at == 0 and publishes(old @publisher.sent + [output], old @replica, depth)
    }
  }

  prove trades_sent(outputs) + @publisher.held_trades == old @publisher.held_trades
  prove every part in event { not part.stamp.is_beyond(message.stamp) }
  prove every stamp: Stamp {
    if @publisher.has_used(stamp) { not stamp.is_beyond(message.stamp) }
  }

  @publisher.note_touched_orders(event)

  // Trades don't depend on the book, so they're kept even while it's stale.
  @publisher.hold_trades(event)
  if @slice == 0s or (@prompt_trades and not @publisher.held_trades.is_empty()) {
    publish(edit @publisher, @replica, edit outputs)
  }

  outputs
}

// Publishes the slice that this message closes, and announces the break that it shows, if any.
fn Filter.settle_before(edit self, message: Message) -> List<Output> {
  proved require not events.is_old(@assembler.received, message)

  // Even if it does both, there's at most one publication, and that comes first.
  claim every at, output in result {
    if output is :publication(_) {
      at == 0 and publishes(old @publisher.sent + [output], old @replica, old @publisher.depth)
    }
  }

  // Any other slice closes this one, so that one wild time can't hold up all later publications.
  var outputs = List<Output>()
  if @assembler.previous is some(previous)
      and not share_a_slice(@slice, previous.stamp, message.stamp) {
    publish(edit @publisher, @replica, edit outputs)
  }

  if @assembler.break_before(message) is some(reason) {
    go_stale(edit @publisher, edit @replica, message.stamp, :broken(reason), edit outputs)
  }

  outputs
}

// Counts a message that won't be used. The caller says whether it's ambiguous, since that's judged
// when it arrives, and other messages may have been taken since.
pub fn Filter.ignore(edit self, stamp: Stamp, is_ambiguous: Bool) -> List<Output> {
  spec notice = Output.stale(stamp, :ambiguous)
  spec depth = old @publisher.depth

  claim @ignored_count == old @ignored_count + 1 and @assembler.received == old @assembler.received
  claim @publisher.depth == depth and @slice == old @slice and @prompt_trades == old @prompt_trades
  claim @publisher.sent == old @publisher.sent + result
  claim trades_sent(result) + @publisher.held_trades == old @publisher.held_trades
  claim if is_ambiguous {
    @is_stale() and result.last() == notice and @assembler.since_cut.is_empty()
  } else {
    result.is_empty() and identical(self, Filter { ..old self, ignored_count: @ignored_count })
  }

  // Nothing from before an ambiguous message is then part of an event, and only a snapshot is known
  // to begin one.
  claim if is_ambiguous {
    every next: Message {
      @assembler.event_ended_by(next)
        == if next.body is :snapshot and next.ends_event { [next] } else { [] }
    }
  }

  // Before the notice, the reader gets every trade that's held and the true best levels.
  claim if is_ambiguous and old @replica is some(current) {
    if result == [notice] {
      is_up_to_date(old @publisher.sent, current, depth) and (old @publisher.held_trades).is_empty()
    } else {
      result.size == 2
        and publishes(old @publisher.sent + [result[0]], current, depth)
        and @publisher.held_trades.is_empty()
    }
  }

  claim if is_ambiguous and (old self).is_stale() { result == [notice] }

  var outputs = List<Output>()
  @ignored_count += 1
  if is_ambiguous {
    go_stale(edit @publisher, edit @replica, stamp, :ambiguous, edit outputs)
    @assembler.cut()
  }

  outputs
}

// Publishes the last slice, at the end of the input.
pub fn Filter.finish(edit self) -> List<Output> {
  claim @publisher.sent == old @publisher.sent + result
  claim trades_sent(result) + @publisher.held_trades == old @publisher.held_trades
  claim if @is_stale() { result.is_empty() } else { @publisher.held_trades.is_empty() }
  claim identical(self, Filter { ..old self, publisher: @publisher })

  // If there's anything to tell, it's one publication, and that's exact.
  claim result.is_empty()
    or (result.size == 1 and publishes(@publisher.sent, @replica, old @publisher.depth))
  claim if @replica is some(current) {
    is_up_to_date(@publisher.sent, current, old @publisher.depth)
  }

  var outputs = List<Output>()
  publish(edit @publisher, @replica, edit outputs)
  outputs
}

fn apply(edit replica: Replica?, event: [Message]) {
  proved require is_gapless_to_event_end(event)
  proved require if replica is some(current) and event[0].body is not :snapshot {
    event[0].stamp.is_next_after(current.as_of)
  }

  if event[0].body is :snapshot {
    replica = Replica.of(event)
  } else if edit replica is some(current) {
    current.apply(event)
  }
}

fn publish(edit publisher: Publisher, replica: Replica?, edit outputs: List<Output>) {
  proved require if replica is some(current) { publisher.is_in_step(current.book.orders) }

  if replica is some(current) and publisher.publish(current) is some(news) {
    outputs.push(:publication(news))
  }
}

// The events before the fault are sound, so they're published first.
fn go_stale(
  edit publisher: Publisher,
  edit replica: Replica?,
  stamp: Stamp,
  fault: Fault,
  edit outputs: List<Output>,
) {
  proved require if replica is some(current) { publisher.is_in_step(current.book.orders) }

  // The only stamp that it can newly publish is the replica's.
  claim every used: Stamp {
    if publisher.has_used(used) {
      (old publisher).has_used(used) or (old replica is some(current) and used == current.as_of)
    }
  }

  publish(edit publisher, replica, edit outputs)
  outputs.push(publisher.withdraw(stamp, fault))
  replica = none
}
