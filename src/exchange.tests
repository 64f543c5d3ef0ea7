// A made-up exchange on a faulty line, which knows what a reader of its feed should end up with.
// It's written from the spec, and shares no code with the program.
import random

// Each side's totals by price, under keys such as "bid 3".
pub type View = Map<Text, Int>

// What a reader learns at a `publish` or a `stale` line, which is the first field of each.
pub type Notice = published(line: Text, trades: List<Text>, view: View) | stale(line: Text)

pub data Session {
  lines: List<Text> = [],
  notices: List<Notice> = [],
  // The numbers of the lines that were cut short.
  unreadable: List<Int> = [],
  ignored_count: Int = 0,
  is_inside_event: Bool = false,
  // The trades of whole events that the reader hasn't had yet.
  owed_trades: List<Text> = [],
}

// If the event contradicts the book, `conflict` is the reason that the reader should be given.
type Event { bodies: List<Text> = [], conflict: Text? = none, is_finished: Bool }
type Sent { sequence: Int, time: Int, line: Text }
type Resting { id: Int, is_buy: Bool, price: Int, quantity: Int }

type Exchange {
  rng: random.Rng,
  depth: Int,
  slice_nanos: Int,
  orders: List<Resting> = [],
  sequence: Int = 0,
  time: Int = 0,
  delivered: List<Sent> = [],
  delayed: List<Sent> = [],
  latest_delivered_time: Int = 0,
  was_lost: Bool = false,
  // The numbering has begun again, and the reader has yet to find out.
  is_restarting: Bool = false,
  restart_time: Int = 0,
  highest_old_number: Int = 0,
  last_old_number: Int = 0,
  first_new_time: Int = 0,
  // The latest event's end that a reader can know the book at, or none while it's stale.
  known: (Text, View)? = none,
  // What the reader was last shown.
  shown: View? = none,
  session: Session = Session {},
}

pub fn session(seed: Int, depth: Int, slice_nanos: Int) -> Session {
  var exchange = Exchange { rng: random.new(seed), depth, slice_nanos }
  var is_snapshot = not exchange.one_in(4)
  for _ in 0..200 {
    if exchange.one_in(50) { exchange.restart() }
    event = exchange.next_event(is_snapshot)
    exchange.send_event(event)
    is_snapshot = not event.is_finished or exchange.one_in(6)
  }

  exchange.mark_due()
  exchange.session
}

// The clock may be set back too, which hides the restart until the numbers or the times catch up.
fn Exchange.restart(edit self) {
  last = @delivered.last() else return
  @sequence = 0
  @is_restarting = true
  if @one_in(2) { @time = @latest_delivered_time + 1 } else { @time /= 2 }

  // Any other late message of the old numbering couldn't be told from a gap in the new one.
  latest = @latest_delivered_time
  @delayed.retain(sent => sent.sequence <= last.sequence and sent.time <= latest)
}

fn Exchange.next_event(edit self, is_snapshot: Bool) -> Event {
  var event = Event { is_finished: not @one_in(40) }
  if is_snapshot {
    event.bodies = @snapshot()
  } else {
    for _ in 0..@rng.below(3) { event.bodies.push(@act()) }
  }

  if @one_in(30) {
    // An event may contradict the book twice, and then the first reason counts.
    for _ in 0..=@rng.below(2) {
      (body, reason) = @contradiction()
      event.bodies.push(body)
      if event.conflict is none { event.conflict = reason }
    }
  }

  if event.bodies.is_empty() or (not is_snapshot and @one_in(2)) { event.bodies.push(@act()) }
  event
}

// Returns a message that can't be true of the book, and the reason why.
fn Exchange.contradiction(edit self) -> (Text, Text) {
  id = @rng.below(12)
  at = @orders.find_where(order => order.id == id) else {
    bodies = ["amend {id} 1 1", "fill {id} 1 1", "cancel {id}"]
    return (bodies[@rng.below(3)], "unknown_order")
  }

  if @one_in(2) { return (@orders[at].addition(), "duplicate_order") }
  ("fill {id} 1 {@orders[at].quantity + 1}", "overfill")
}

fn Resting.addition(self) -> Text {
  "add {@id} {if @is_buy { "buy" } else { "sell" }} {@price} {@quantity}"
}

fn Exchange.snapshot(self) -> List<Text> {
  [Text("snapshot")] + @orders.map(order => order.addition())
}

// Changes the book at random, and returns the message that says so. Ids and prices are few, so
// they're often used again.
fn Exchange.act(edit self) -> Text {
  id = @rng.below(12)
  price = @rng.below(6) - 2
  quantity = 1 + @rng.below(3)
  choice = @rng.below(8)
  if choice == 0 { return "heartbeat" }
  if choice == 1 { return "trade {price} {quantity}" }

  at = @orders.find_where(order => order.id == id) else {
    added = Resting { id, is_buy: @rng.below(2) == 0, price, quantity }
    @orders.push(added)
    return added.addition()
  }

  if choice <= 3 {
    @orders[at] = Resting { ..@orders[at], price, quantity }
    "amend {id} {price} {quantity}"
  } else if choice <= 6 {
    filled = min(quantity, @orders[at].quantity)
    @orders[at].quantity -= filled
    @orders.retain(order => order.quantity > 0)
    "fill {id} {price} {filled}"
  } else {
    _ = @orders.remove(at)
    "cancel {id}"
  }
}

fn Exchange.best_levels(self) -> View {
  var view = View()
  for (word, is_buy) in [("bid", true), ("ask", false)] {
    side = @orders.filter(order => order.is_buy == is_buy)
    for order in side {
      better = side.filter(other => if is_buy {
        other.price > order.price
      } else {
        other.price < order.price
      })

      if Set.of(better.map(other => other.price)).size < @depth {
        view.get_or_insert("{word} {order.price}", 0) += order.quantity
      }
    }
  }

  view
}

fn Exchange.send_event(edit self, event: Event) {
  is_snapshot = event.bodies[0] == "snapshot"
  var is_whole = is_snapshot or @is_reader_in_step()
  var trades = List<Text>()
  for at, body in event.bodies {
    if not @send(body, ends_event: event.is_finished and at == event.bodies.size - 1) {
      is_whole = false
    }

    if body.words().list() is ["fill", _, price, quantity] | ["trade", price, quantity] {
      trades.push("trade {@sequence} {@time} {price} {quantity}")
    }
  }

  if not (is_whole and event.is_finished) { return }
  if is_snapshot or @known is not none {
    if event.conflict is some(reason) {
      @mark_stale(@sequence, @time, reason)
    } else {
      @known = ("{@sequence} {@time}", @best_levels())
    }
  }

  @session.owed_trades.append(trades)
  if @slice_nanos == 0 { @mark_due() }
}

// Returns false if the message didn't arrive in its turn.
fn Exchange.send(edit self, body: Str, ends_event: Bool) -> Bool {
  if @is_reader_in_step() { @deliver_strays() }
  @sequence += 1
  @tick()
  line = "{@sequence} {@time} {body} {if ends_event { "end" } else { "more" }}"
  sent = Sent { sequence: @sequence, time: @time, line }

  // A restart would leave no trace if every message were lost, up to the number last delivered.
  if not @reuses_last_number() and @one_in(50) {
    @mislay(sent)
    return false
  }

  if @is_restarting and not @reuses_last_number() and @time <= @latest_delivered_time {
    @deliver_stray(sent)
    return false
  }

  // The clock has gone back so far that the reader has to take this for a stray, and so loses it.
  if @seems_to_predate_restart(sent) {
    @deliver_stray(sent)

    // If that hid a restart, the next number could pass for the old numbering's, so it's skipped.
    if @is_restarting { @sequence += 1 }
    @is_restarting = false
    @was_lost = true
    return false
  }

  if @one_in(1000) { @cut_short(sent) }  // A good copy follows, so this leaves no gap.
  @deliver(sent)
  true
}

fn Exchange.deliver_strays(edit self) {
  if @one_in(20) { @deliver_stray(@delivered[@rng.below(@delivered.size)]) }
  if @one_in(100) and @delivered.last_where(past => past.sequence == @sequence + 1) is some(twin) {
    @deliver_stray(twin)
  }

  if @one_in(3) { @deliver_late() }
}

fn Exchange.one_in(edit self, odds: Int) -> Bool { @rng.below(odds) == 0 }

fn Exchange.is_reader_in_step(self) -> Bool {
  not (@was_lost or @is_restarting or @delivered.is_empty())
}

fn Exchange.seems_to_predate_restart(self, sent: Sent) -> Bool {
  last = @delivered.last() else return false
  (sent.time < @restart_time and sent.sequence <= @highest_old_number)
    or (sent.time < @first_new_time <= last.time
      and @last_old_number < sent.sequence <= last.sequence + 1)
}

fn Exchange.reuses_last_number(self) -> Bool { @delivered.last()?.sequence == @sequence }

// The clock often stands still, and now and then jumps either way.
fn Exchange.tick(edit self) {
  step = if @one_in(20) { @rng.below(6001) - 3000 } else { @rng.below(3) * 100 }

  // Straight after a loss, a time from before the restart couldn't be told from a late message's.
  @time = max(@time + step, if @was_lost or @is_restarting { @restart_time } else { 0 })

  // Nor could an exact copy of the last message be told from a repeat.
  if @reuses_last_number() and @delivered.last()?.time == @time { @time += 1 }
}

// The message is delayed, damaged or simply lost.
fn Exchange.mislay(edit self, sent: Sent) {
  @was_lost = true
  if @one_in(2) { @delayed.push(sent) } else if @one_in(3) { @cut_short(sent) }
}

fn Exchange.cut_short(edit self, sent: Sent) {
  @session.lines.push(sent.line[..sent.line.size - 1 - @rng.below(4)])
  @session.unreadable.push(@session.lines.size)
}

fn Exchange.deliver(edit self, sent: Sent) {
  if @slice_nanos > 0
      and @delivered.last() is some(last)
      and sent.time / @slice_nanos != last.time / @slice_nanos {
    @mark_due()
  }

  if @break_before(sent) is some(reason) { @mark_stale(sent.sequence, sent.time, reason) }
  if @is_restarting and sent.time > @latest_delivered_time {
    @restart_time = @latest_delivered_time + 1
    @highest_old_number = @delivered.map(past => past.sequence).max() else 0
    @last_old_number = @delivered.last()?.sequence else 0
    @first_new_time = sent.time
  }

  @was_lost = false
  @is_restarting = false
  @latest_delivered_time = max(@latest_delivered_time, sent.time)
  @delivered.push(sent)
  @session.lines.push(sent.line)
  @session.is_inside_event = sent.line.ends_with("more")
}

fn Sent.is_snapshot(self) -> Bool { @line.contains("snapshot") }

fn Exchange.break_before(self, sent: Sent) -> Text? {
  is_snapshot = sent.is_snapshot()
  if @delivered.is_empty() {
    return if is_snapshot { none } else { "no_snapshot" }
  }

  if @is_restarting { return "restart" }
  if @was_lost { return "gap" }
  if is_snapshot and @session.is_inside_event { "unfinished_event" } else { none }
}

// A message that's out of its turn should never be used.
fn Exchange.deliver_stray(edit self, sent: Sent) {
  last = @delivered.last() else panic("a stray comes after some other message")
  if sent != last and sent.sequence - last.sequence is 0 | 1 {
    // If the times of the numberings overlap, it couldn't be told from the next message or a
    // restart.
    if not @seems_to_predate_restart(sent) { return }

    // Otherwise only its time gives it away, and the reader can't be sure of the clock.
    @mark_stale(sent.sequence, sent.time, "ambiguous")
  } else if sent.is_snapshot()
      and sent.time > last.time
      and sent != @delivered.last_where(past => past.is_snapshot()) {
    @mark_stale(sent.sequence, sent.time, "ambiguous")
  }

  @session.lines.push(sent.line)
  @session.ignored_count += 1
}

// A late message with the newest time yet can't be told from a restart, so that one waits longer.
fn Exchange.deliver_late(edit self) {
  at = @delayed.find_where(sent => sent.time <= @latest_delivered_time) else return
  @deliver_stray(@delayed.remove(at))
}

// A publication has to come now, unless it would tell the reader nothing.
fn Exchange.mark_due(edit self) {
  some((stamp, view)) = @known else return
  if @shown == view and @session.owed_trades.is_empty() { return }
  @session.notices.push(:published("publish {stamp}", replace(edit @session.owed_trades, []), view))
  @shown = view
}

fn Exchange.mark_stale(edit self, sequence: Int, time: Int, reason: Str) {
  @mark_due()
  @session.notices.push(:stale("stale {sequence} {time} {reason}"))
  @known = none
  @shown = none
}

test "the exchange draws every kind of fault, and still has plenty to publish" {
  sessions = List.filled_by(10, seed => session(seed, 3, 1000))
  var reasons = Set<Text>(), publication_count = 0
  for drawn in sessions {
    for notice in drawn.notices {
      match notice {
        :stale(line) => reasons.add(line.words().list()[3])
        :published(_, _, _) => publication_count += 1
      }
    }
  }

  expect reasons.keys().sorted() == [
    "ambiguous", "duplicate_order", "gap", "no_snapshot", "overfill", "restart", "unfinished_event",
    "unknown_order",
  ]
  expect publication_count > 300
  expect sessions.any(drawn => drawn.ignored_count > 0 and not drawn.unreadable.is_empty())
}
