// A made-up exchange on a lossy line, which knows what a reader of its feed should end up with.
// It's written from the spec, and shares no code with the program.
import random

// Each side's totals by price, under keys such as "bid 3".
pub type View = Map<Text, Int>

// What a reader learns at a `publish` or a `stale` line, which is the first field of each.
pub type Notice = published(line: Text, trades: List<Text>, view: View) | stale(line: Text)

pub data Session { feed: Text = "", notices: List<Notice> = [], repeat_count: Int = 0 }

type Resting { id: Int, is_buy: Bool, price: Int, quantity: Int }

type Exchange {
  rng: random.Rng,
  depth: Int,
  slice_nanos: Int,
  orders: List<Resting> = [],
  sequence: Int = 0,
  time: Int = 0,
  delivered: List<Text> = [],
  delivered_time: Int = 0,
  was_lost: Bool = false,
  // The latest event's end that a reader can know the book at, or none while it's stale.
  known: (Text, View)? = none,
  // What the reader was last shown, and the trades of whole events that it's still owed.
  shown: View? = none,
  owed_trades: List<Text> = [],
  session: Session = Session {},
}

// The feed begins and ends with a snapshot that arrives whole.
pub fn session(seed: Int, depth: Int, slice_nanos: Int) -> Session {
  var exchange = Exchange { rng: random.new(seed), depth, slice_nanos }
  exchange.send_event(exchange.snapshot(), may_lose: false)
  for _ in 0..150 {
    var bodies = List<Text>()
    if exchange.rng.below(10) == 0 {
      bodies = exchange.snapshot()
    } else {
      for _ in 0..=exchange.rng.below(3) { bodies.push(exchange.act()) }
    }

    exchange.send_event(bodies, may_lose: true)
  }

  exchange.send_event(exchange.snapshot(), may_lose: false)
  exchange.mark_due()
  Session { ..exchange.session, feed: exchange.delivered.join("\n") }
}

fn Resting.addition(self) -> Text {
  "add {@id} {if @is_buy { "buy" } else { "sell" }} {@price} {@quantity}"
}

fn Exchange.snapshot(self) -> List<Text> {
  [Text("snapshot")] + @orders.map(order => order.addition())
}

// Changes the book at random, and returns the message that says so. Ids and prices are few, so
// they're often used again.
fn Exchange.act(edit self) -> Text {
  id = @rng.below(12)
  price = @rng.below(6) - 2
  quantity = 1 + @rng.below(3)
  choice = @rng.below(8)
  if choice == 0 { return "heartbeat" }
  if choice == 1 { return "trade {price} {quantity}" }

  at = @orders.find_where(order => order.id == id) else {
    added = Resting { id, is_buy: @rng.below(2) == 0, price, quantity }
    @orders.push(added)
    return added.addition()
  }

  if choice <= 3 {
    @orders[at] = Resting { ..@orders[at], price, quantity }
    "amend {id} {price} {quantity}"
  } else if choice <= 6 {
    filled = min(quantity, @orders[at].quantity)
    @orders[at].quantity -= filled
    @orders.retain(order => order.quantity > 0)
    "fill {id} {price} {filled}"
  } else {
    _ = @orders.remove(at)
    "cancel {id}"
  }
}

fn Exchange.best_levels(self) -> View {
  var view = View()
  for (word, is_buy) in [("bid", true), ("ask", false)] {
    side = @orders.filter(order => order.is_buy == is_buy)
    for order in side {
      better = side.filter(other => if is_buy {
        other.price > order.price
      } else {
        other.price < order.price
      })

      if Set.of(better.map(other => other.price)).size < @depth {
        view.get_or_insert("{word} {order.price}", 0) += order.quantity
      }
    }
  }

  view
}

fn Exchange.send_event(edit self, bodies: [Text], may_lose: Bool) {
  is_snapshot = bodies[0] == "snapshot"
  var is_whole = is_snapshot or not @was_lost, trades = List<Text>()
  for at, body in bodies {
    if not @send("{body} {if at == bodies.size - 1 { "end" } else { "more" }}", may_lose) {
      is_whole = false
    }

    if body.words().list() is ["fill", _, price, quantity] | ["trade", price, quantity] {
      trades.push("trade {@sequence} {@time} {price} {quantity}")
    }
  }

  if not is_whole { return }
  @owed_trades.append(trades)
  if is_snapshot or @known is not none { @known = ("{@sequence} {@time}", @best_levels()) }
  if @slice_nanos == 0 { @mark_due() }
}

// Returns false if the message was lost. One that arrives may be followed by a repeat of another.
fn Exchange.send(edit self, rest: Str, may_lose: Bool) -> Bool {
  @sequence += 1
  @time += @rng.below(3) * 100
  if may_lose and @rng.below(50) == 0 {
    @was_lost = true
    return false
  }

  if @slice_nanos > 0 and @time / @slice_nanos > @delivered_time / @slice_nanos { @mark_due() }
  if @was_lost { @mark_stale("gap") }

  @was_lost = false
  @delivered_time = @time
  @delivered.push("{@sequence} {@time} {rest}")
  if @rng.below(20) == 0 {
    @delivered.push(@delivered[@rng.below(@delivered.size)])
    @session.repeat_count += 1
  }

  true
}

// A publication has to come now, unless it would tell the reader nothing.
fn Exchange.mark_due(edit self) {
  some((stamp, view)) = @known else return
  if @shown == view and @owed_trades.is_empty() { return }
  @session.notices.push(:published("publish {stamp}", replace(edit @owed_trades, []), view))
  @shown = view
}

fn Exchange.mark_stale(edit self, reason: Str) {
  @mark_due()
  @session.notices.push(:stale("stale {@sequence} {@time} {reason}"))
  @known = none
  @shown = none
}
