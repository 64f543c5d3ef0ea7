// A made-up exchange on a faulty line, which knows what a reader of its feed should end up with.
// It's written from the spec, and shares no code with the program.
import random

// Slices and waits that suit the pace of this exchange's clock.
pub type SliceMicros = Int where 0 <= it <= 5
pub type WaitMicros = Int where 0 <= it <= 3

// Each side's totals by price, under keys such as "bid 3".
pub type View = Map<Text, Int>

// What a reader learns at a `publish` or a `stale` line, which is the first field of each.
pub type Notice = published(line: Text, trades: List<Text>, view: View) | stale(line: Text)

pub data Transcript {
  lines: List<Text> = [],
  notices: List<Notice> = [],
  // The numbers of the lines that were cut short.
  unreadable: List<Int> = [],
  ignored_count: Int = 0,
  late_count: Int = 0,
  taken_trade_count: Int = 0,
  is_inside_event: Bool = false,
  // The trades of whole events that the reader hasn't had yet.
  owed_trades: List<Text> = [],
}

// If the event contradicts the book, `conflict` is the reason that the reader should be given.
type Event { bodies: List<Text> = [], conflict: Text? = none, is_finished: Bool }
type Resting { id: Int, is_buy: Bool, price: Int, quantity: Int }

type Sent {
  // How many messages the exchange had sent before this one, in all of its sessions.
  place: Int,
  session: Int,
  sequence: Int,
  time: Int,
  body: Text,
  // Only the last message of an event has this.
  outcome: Outcome?,
}

// The truth about a finished event: where it began, and the best levels after it.
type Outcome { start: Int, is_snapshot: Bool, trades: List<Text>, conflict: Text?, view: View }

fn Sent.stamp(self) -> Text {
  if @session == 0 { "{@sequence} {@time}" } else { "{@session}:{@sequence} {@time}" }
}

fn Sent.line(self) -> Text {
  "{@stamp()} {@body} {if @ends_event() { "end" } else { "more" }}"
}

fn Sent.ends_event(self) -> Bool { @outcome is not none }
fn Sent.is_snapshot(self) -> Bool { @body == "snapshot" }

pub fn transcript(
  seed: Int,
  depth: Int,
  slice_nanos: Int,
  wait_nanos: Int = 0,
  max_waiting: Int = 100_000,
  prompt_trades: Bool = false,
) -> Transcript {
  var exchange = Exchange { rng: random.new(seed), depth }
  exchange.session = exchange.rng.below(2)
  var is_snapshot = not exchange.one_in(4), restart_odds = 25
  for _ in 0..200 {
    event = exchange.next_event(is_snapshot)
    exchange.send_event(event)
    is_snapshot = not event.is_finished or exchange.one_in(6)

    // One restart often brings another, and so does an event that's never finished.
    restarts = exchange.one_in(if event.is_finished { restart_odds } else { 2 })
    restart_odds = if restarts { 3 } else { 25 }
    if restarts {
      exchange.restart()
      is_snapshot = not exchange.one_in(4)
    }
  }

  var reader = Reader { slice_nanos, wait_nanos, max_waiting, prompt_trades }
  carry(exchange.sent, edit exchange.rng, edit reader)
  reader.give_up_on_all()
  reader.mark_due()
  reader.transcript
}

type Exchange {
  rng: random.Rng,
  depth: Int,
  orders: List<Resting> = [],
  session: Int = 0,
  next_sequence: Int = 1,
  time: Int = 0,
  sent: List<Sent> = [],
}

// The new session has a book of its own. Its numbers and its clock may start anywhere, including
// just where the old one's left off.
fn Exchange.restart(edit self) {
  @session += 1 + @rng.below(2)
  @orders.clear()
  for _ in 0..@rng.below(6) { _ = @act() }
  nearby = max(@next_sequence - 2 + @rng.below(4), 0)
  @next_sequence = [0, 1, nearby, nearby][@rng.below(4)]
  latest = @sent.map(sent => sent.time).max() else 0
  @time = [0, @time / 2, @time, latest + 1][@rng.below(4)]
}

fn Exchange.next_event(edit self, is_snapshot: Bool) -> Event {
  var event = Event { is_finished: not @one_in(40) }
  if is_snapshot {
    event.bodies = @snapshot()
  } else {
    for _ in 0..@rng.below(3) { event.bodies.push(@act()) }
  }

  if @one_in(30) {
    // An event may contradict the book twice, and then the first reason counts.
    for _ in 0..=@rng.below(2) {
      (body, reason) = @contradiction()
      event.bodies.push(body)
      if event.conflict is none { event.conflict = reason }
    }
  }

  if event.bodies.is_empty() or (not is_snapshot and @one_in(2)) { event.bodies.push(@act()) }
  event
}

// Returns a message that can't be true of the book, and the reason why.
fn Exchange.contradiction(edit self) -> (Text, Text) {
  id = @rng.below(12)
  at = @orders.find_where(order => order.id == id) else {
    bodies = ["amend {id} 1 1", "fill {id} 1 1", "cancel {id}"]
    return (bodies[@rng.below(3)], "unknown_order")
  }

  if @one_in(2) { return (@orders[at].addition(), "duplicate_order") }
  ("fill {id} 1 {@orders[at].quantity + 1}", "overfill")
}

fn Resting.addition(self) -> Text {
  "add {@id} {if @is_buy { "buy" } else { "sell" }} {@price} {@quantity}"
}

fn Exchange.snapshot(self) -> List<Text> {
  [Text("snapshot")] + @orders.map(order => order.addition())
}

// Changes the book at random, and returns the message that says so. Ids and prices are few, so
// they're often used again.
fn Exchange.act(edit self) -> Text {
  id = @rng.below(12)
  price = @rng.below(6) - 2
  quantity = 1 + @rng.below(3)
  choice = @rng.below(8)
  if choice == 0 { return "heartbeat" }
  if choice == 1 { return "trade {price} {quantity}" }

  at = @orders.find_where(order => order.id == id) else {
    added = Resting { id, is_buy: @rng.below(2) == 0, price, quantity }
    @orders.push(added)
    return added.addition()
  }

  if choice <= 3 {
    @orders[at] = Resting { ..@orders[at], price, quantity }
    "amend {id} {price} {quantity}"
  } else if choice <= 6 {
    filled = min(quantity, @orders[at].quantity)
    @orders[at].quantity -= filled
    @orders.retain(order => order.quantity > 0)
    "fill {id} {price} {filled}"
  } else {
    _ = @orders.remove(at)
    "cancel {id}"
  }
}

fn Exchange.best_levels(self) -> View {
  var view = View()
  for (word, is_buy) in [("bid", true), ("ask", false)] {
    side = @orders.filter(order => order.is_buy == is_buy)
    for order in side {
      better = side.filter(other => if is_buy {
        other.price > order.price
      } else {
        other.price < order.price
      })

      if Set.of(better.map(other => other.price)).size < @depth {
        view.get_or_insert("{word} {order.price}", 0) += order.quantity
      }
    }
  }

  view
}

fn Exchange.send_event(edit self, event: Event) {
  start = @sent.size
  var trades = List<Text>()
  for body in event.bodies {
    time = @tick()
    sent = Sent {
      place: @sent.size,
      session: @session,
      sequence: @next_sequence,
      time,
      body,
      outcome: none,
    }

    if body.words().list() is ["fill", _, price, quantity] | ["trade", price, quantity] {
      trades.push("trade {sent.stamp()} {price} {quantity}")
    }

    @sent.push(sent)
    @next_sequence += 1
  }

  if not event.is_finished { return }
  outcome = Outcome {
    start,
    is_snapshot: @sent[start].is_snapshot(),
    trades,
    conflict: event.conflict,
    view: @best_levels(),
  }

  @sent[@sent.size - 1].outcome = outcome
}

fn Exchange.one_in(edit self, odds: Int) -> Bool { @rng.below(odds) == 0 }

// The clock often stands still, and now and then jumps either way, or gives one wild time.
fn Exchange.tick(edit self) -> Int {
  step = if @one_in(20) { @rng.below(6001) - 3000 } else { @rng.below(3) * 100 }
  @time = max(@time + step, 0)
  if @one_in(1000) { @time + 1_000_000_000 } else { @time }
}

// The faulty line. It loses, delays, damages and repeats messages, whatever the reader has had.
fn carry(messages: [Sent], edit rng: random.Rng, edit reader: Reader) {
  var delayed = List<Sent>(), was_mislaid = false
  for sent in messages {
    // Losses come in bursts, and often take a session's first message.
    is_first = sent.place == 0 or messages[sent.place - 1].session != sent.session
    was_mislaid = rng.below(if was_mislaid or is_first { 3 } else { 70 }) == 0
    if not was_mislaid {
      if rng.below(1000) == 0 { reader.receive_cut(sent, 1 + rng.below(4)) }  // This leaves no gap.
      reader.receive(sent)
    } else if rng.below(2) == 0 {
      delayed.push(sent)
    } else if rng.below(3) == 0 {
      reader.receive_cut(sent, 1 + rng.below(4))
    }

    if not delayed.is_empty() and rng.below(3) == 0 {
      reader.receive(delayed.remove(rng.below(delayed.size)))
    }

    if rng.below(20) == 0 {
      reader.receive(drawn_from(messages[..sent.place + 1], edit rng))
    }

    // This is what a restart that doesn't raise the session sends: an old number on a new message.
    if reader.taken.last() is some(last) and rng.below(60) == 0 {
      original = drawn_from(messages[..last.place + 1] + reader.waiting, edit rng)
      reader.receive(Sent {
        ..original,
        time: max(original.time + (rng.below(5) - 2) * 200, 0),
        body: [original.body, "snapshot", "trade 1 1"][rng.below(3)],
      })
    }
  }
}

// Draws any of the messages, and half the time one of the last few.
fn drawn_from(messages: [Sent], edit rng: random.Rng) -> Sent {
  choices = if rng.below(2) == 0 { messages.last_items(3) } else { messages }
  choices[rng.below(choices.size)]
}

// Works out what the reader should be told. It goes by each message's true place and outcome, where
// the program has only its line.
type Reader {
  slice_nanos: Int,
  wait_nanos: Int,
  max_waiting: Int,
  prompt_trades: Bool,
  waiting: List<Sent> = [],
  taken: List<Sent> = [],
  // The place from which it has had every message, and no reason to doubt that.
  unbroken_from: Int = 0,
  // The latest event's end that it can know the book at, or none while it's stale.
  known: (Text, View)? = none,
  // What it was last shown.
  shown: View? = none,
  transcript: Transcript = Transcript {},
}

fn Reader.receive_cut(edit self, sent: Sent, lost_bytes: Int) {
  line = sent.line()
  @transcript.lines.push(line[..line.size - lost_bytes])
  @transcript.unreadable.push(@transcript.lines.size)
}

fn Reader.receive(edit self, sent: Sent) {
  @transcript.lines.push(sent.line())
  last = @taken.last() else return @take_in(sent)
  if sent.place <= last.place {
    @ignore(sent, @is_ambiguous(sent, last))
  } else if @waiting.first_where(early => early.place == sent.place) is some(original) {
    @ignore(sent, sent.line() != original.line())
  } else if @wait_nanos == 0 or sent.session != last.session {
    @give_up_on_all()
    @take_in(sent)
  } else {
    if @waiting.any(early => early.place > sent.place) { @transcript.late_count += 1 }
    if sent.place == last.place + 1 { @take_with_followers(sent) } else { @waiting.push(sent) }
    while @waiting.size > @max_waiting
        or @waiting.any(early => early.time + @wait_nanos <= sent.time) {
      @give_up()
    }
  }
}

fn Reader.ignore(edit self, sent: Sent, is_ambiguous: Bool) {
  @transcript.ignored_count += 1
  if not is_ambiguous { return }
  @give_up_on_all()
  @unbroken_from = @taken[@taken.size - 1].place + 1
  @mark_stale(sent, "ambiguous")
}

fn Reader.give_up_on_all(edit self) {
  while not @waiting.is_empty() { @give_up() }
}

fn Reader.give_up(edit self) {
  @waiting.sort_by(early => early.place)
  lowest = @waiting.remove(0)
  @take_with_followers(lowest)
}

fn Reader.take_with_followers(edit self, sent: Sent) {
  @take_in(sent)
  at = @waiting.find_where(early => early.place == sent.place + 1) else return
  follower = @waiting.remove(at)
  @take_with_followers(follower)
}

fn Reader.take_in(edit self, sent: Sent) {
  if @taken.last() is some(last) {
    if @slice_nanos > 0 and sent.time / @slice_nanos != last.time / @slice_nanos { @mark_due() }
  }

  if @break_before(sent) is some(reason) {
    @mark_stale(sent, reason)
    @unbroken_from = sent.place
  }

  @taken.push(sent)
  if sent.body.cut(' ').0 is "fill" | "trade" { @transcript.taken_trade_count += 1 }
  @transcript.is_inside_event = not sent.ends_event()
  if sent.outcome is some(outcome) { @end_event(sent, outcome) }
  if @prompt_trades and not @transcript.owed_trades.is_empty() { @mark_due() }
}

fn Reader.is_ambiguous(self, sent: Sent, last: Sent) -> Bool {
  @taken.all(earlier => sent.time > earlier.time)
    or (sent.place == last.place and sent.line() != last.line())
    or (sent.is_snapshot()
      and sent.session == last.session
      and sent.time > last.time
      and sent.line() != @taken.last_where(earlier => earlier.is_snapshot())?.line())
}

fn Reader.break_before(self, sent: Sent) -> Text? {
  last = @taken.last() else return if sent.is_snapshot() { none } else { "no_snapshot" }
  if sent.session != last.session { return "restart" }
  if sent.place != last.place + 1 { return "gap" }
  if sent.is_snapshot() and not last.ends_event() { "unfinished_event" } else { none }
}

fn Reader.end_event(edit self, last: Sent, outcome: Outcome) {
  // It takes the message before an event to know where that begins, unless it's a snapshot.
  needed_from = if outcome.is_snapshot { outcome.start } else { outcome.start - 1 }
  if needed_from < @unbroken_from { return }

  if outcome.is_snapshot or @known is not none {
    if outcome.conflict is some(reason) {
      @mark_stale(last, reason)
    } else {
      @known = (last.stamp(), outcome.view)
    }
  }

  @transcript.owed_trades.extend(outcome.trades)
  if @slice_nanos == 0 { @mark_due() }
}

// A publication has to come now, unless it would tell the reader nothing.
fn Reader.mark_due(edit self) {
  some((stamp, view)) = @known else return
  if @shown == view and @transcript.owed_trades.is_empty() { return }
  trades = replace(edit @transcript.owed_trades, [])
  @transcript.notices.push(:published("publish {stamp}", trades, view))
  @shown = view
}

fn Reader.mark_stale(edit self, sent: Sent, reason: Str) {
  @mark_due()
  @transcript.notices.push(:stale("stale {sent.stamp()} {reason}"))
  @known = none
  @shown = none
}

test "the exchange draws every kind of fault, and still has plenty to publish" {
  transcripts = List.filled_by(10, seed => transcript(seed, 3, 1000))
  var reasons = Set<Text>(), publication_count = 0
  for drawn in transcripts {
    for notice in drawn.notices {
      match notice {
        :stale(line) => reasons.add(line.words().list()[3])
        :published(_, _, _) => publication_count += 1
      }
    }
  }

  expect reasons.keys().sorted() == [
    "ambiguous", "duplicate_order", "gap", "no_snapshot", "overfill", "restart", "unfinished_event",
    "unknown_order",
  ]
  expect publication_count > 300
  expect transcripts.any(drawn => drawn.ignored_count > 0 and not drawn.unreadable.is_empty())
}

test "with a wait, the exchange draws both late messages and gaps" {
  transcripts = List.filled_by(10, seed => transcript(seed, 3, 1000, 1000, 8))
  expect transcripts.sum(drawn => drawn.late_count) > 20
  expect transcripts
      .flat_map(drawn => drawn.notices)
      .count(notice => notice is :stale(line) and line.ends_with("gap"))
    > 20
}
