// A made-up exchange on a faulty line, which knows what a reader of its feed should end up with.
// It's written from the spec, and shares no code with the program.
import random

// Each side's totals by price, under keys such as "bid 3".
pub type View = Map<Text, Int>

// What a reader learns at a `publish` or a `stale` line, which is the first field of each.
pub type Notice = published(line: Text, trades: List<Text>, view: View) | stale(line: Text)

pub data Session {
  lines: List<Text> = [],
  notices: List<Notice> = [],
  // The numbers of the lines that were cut short.
  unreadable: List<Int> = [],
  ignored_count: Int = 0,
}

type Sent { sequence: Int, time: Int, line: Text }
type Resting { id: Int, is_buy: Bool, price: Int, quantity: Int }

type Exchange {
  rng: random.Rng,
  depth: Int,
  slice_nanos: Int,
  orders: List<Resting> = [],
  sequence: Int = 0,
  time: Int = 0,
  delivered: List<Sent> = [],
  delayed: List<Sent> = [],
  latest_delivered_time: Int = 0,
  was_lost: Bool = false,
  // The latest event's end that a reader can know the book at, or none while it's stale.
  known: (Text, View)? = none,
  // What the reader was last shown, and the trades of whole events that it's still owed.
  shown: View? = none,
  owed_trades: List<Text> = [],
  session: Session = Session {},
}

// The feed begins and ends with a snapshot that arrives whole.
pub fn session(seed: Int, depth: Int, slice_nanos: Int) -> Session {
  var exchange = Exchange { rng: random.new(seed), depth, slice_nanos }
  exchange.send_event(exchange.snapshot(), may_lose: false)
  for _ in 0..150 {
    var bodies = List<Text>()
    if exchange.rng.below(10) == 0 {
      bodies = exchange.snapshot()
    } else {
      for _ in 0..=exchange.rng.below(3) { bodies.push(exchange.act()) }
    }

    exchange.send_event(bodies, may_lose: true)
  }

  exchange.send_event(exchange.snapshot(), may_lose: false)
  exchange.mark_due()
  exchange.session
}

fn Resting.addition(self) -> Text {
  "add {@id} {if @is_buy { "buy" } else { "sell" }} {@price} {@quantity}"
}

fn Exchange.snapshot(self) -> List<Text> {
  [Text("snapshot")] + @orders.map(order => order.addition())
}

// Changes the book at random, and returns the message that says so. Ids and prices are few, so
// they're often used again.
fn Exchange.act(edit self) -> Text {
  id = @rng.below(12)
  price = @rng.below(6) - 2
  quantity = 1 + @rng.below(3)
  choice = @rng.below(8)
  if choice == 0 { return "heartbeat" }
  if choice == 1 { return "trade {price} {quantity}" }

  at = @orders.find_where(order => order.id == id) else {
    added = Resting { id, is_buy: @rng.below(2) == 0, price, quantity }
    @orders.push(added)
    return added.addition()
  }

  if choice <= 3 {
    @orders[at] = Resting { ..@orders[at], price, quantity }
    "amend {id} {price} {quantity}"
  } else if choice <= 6 {
    filled = min(quantity, @orders[at].quantity)
    @orders[at].quantity -= filled
    @orders.retain(order => order.quantity > 0)
    "fill {id} {price} {filled}"
  } else {
    _ = @orders.remove(at)
    "cancel {id}"
  }
}

fn Exchange.best_levels(self) -> View {
  var view = View()
  for (word, is_buy) in [("bid", true), ("ask", false)] {
    side = @orders.filter(order => order.is_buy == is_buy)
    for order in side {
      better = side.filter(other => if is_buy {
        other.price > order.price
      } else {
        other.price < order.price
      })

      if Set.of(better.map(other => other.price)).size < @depth {
        view.get_or_insert("{word} {order.price}", 0) += order.quantity
      }
    }
  }

  view
}

fn Exchange.send_event(edit self, bodies: [Text], may_lose: Bool) {
  is_snapshot = bodies[0] == "snapshot"
  var is_whole = is_snapshot or not @was_lost, trades = List<Text>()
  for at, body in bodies {
    if not @send("{body} {if at == bodies.size - 1 { "end" } else { "more" }}", may_lose) {
      is_whole = false
    }

    if body.words().list() is ["fill", _, price, quantity] | ["trade", price, quantity] {
      trades.push("trade {@sequence} {@time} {price} {quantity}")
    }
  }

  if not is_whole { return }
  @owed_trades.append(trades)
  if is_snapshot or @known is not none { @known = ("{@sequence} {@time}", @best_levels()) }
  if @slice_nanos == 0 { @mark_due() }
}

// Returns false if the message didn't arrive in its turn.
fn Exchange.send(edit self, rest: Str, may_lose: Bool) -> Bool {
  @sequence += 1
  @tick()
  sent = Sent { sequence: @sequence, time: @time, line: "{@sequence} {@time} {rest}" }
  if may_lose and @one_in(50) {
    @mislay(sent)
    return false
  }

  if @one_in(1000) { @cut_short(sent) }  // A good copy follows, so this leaves no gap.
  @deliver(sent)
  if @one_in(20) { @deliver_stray(@delivered[@rng.below(@delivered.size)]) }
  if @one_in(3) { @deliver_late() }
  true
}

fn Exchange.one_in(edit self, odds: Int) -> Bool { @rng.below(odds) == 0 }

// The clock often stands still, and now and then jumps either way.
fn Exchange.tick(edit self) {
  step = if @one_in(20) { @rng.below(6001) - 3000 } else { @rng.below(3) * 100 }
  @time = max(@time + step, 0)
}

// The message is delayed, damaged or simply lost.
fn Exchange.mislay(edit self, sent: Sent) {
  @was_lost = true
  if @one_in(2) { @delayed.push(sent) } else if @one_in(3) { @cut_short(sent) }
}

fn Exchange.cut_short(edit self, sent: Sent) {
  @session.lines.push(sent.line[..sent.line.size - 1 - @rng.below(4)])
  @session.unreadable.push(@session.lines.size)
}

fn Exchange.deliver(edit self, sent: Sent) {
  if @slice_nanos > 0
      and @delivered.last() is some(last)
      and sent.time / @slice_nanos != last.time / @slice_nanos {
    @mark_due()
  }

  if @was_lost { @mark_stale("gap") }
  @was_lost = false
  @latest_delivered_time = max(@latest_delivered_time, sent.time)
  @delivered.push(sent)
  @session.lines.push(sent.line)
}

// A message that's out of its turn should change nothing.
fn Exchange.deliver_stray(edit self, sent: Sent) {
  @session.lines.push(sent.line)
  @session.ignored_count += 1
}

// A late message with the newest time yet can't be told from a restart, so that one waits longer.
fn Exchange.deliver_late(edit self) {
  at = @delayed.find_where(sent => sent.time <= @latest_delivered_time) else return
  @deliver_stray(@delayed.remove(at))
}

// A publication has to come now, unless it would tell the reader nothing.
fn Exchange.mark_due(edit self) {
  some((stamp, view)) = @known else return
  if @shown == view and @owed_trades.is_empty() { return }
  @session.notices.push(:published("publish {stamp}", replace(edit @owed_trades, []), view))
  @shown = view
}

fn Exchange.mark_stale(edit self, reason: Str) {
  @mark_due()
  @session.notices.push(:stale("stale {@sequence} {@time} {reason}"))
  @known = none
  @shown = none
}
