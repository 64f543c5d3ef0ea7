// Reads the input, which has one message on each line: SEQUENCE TIME KIND FIELDS... end|more
import ./market { Order, OrderId, Price, Quantity, Side, Stamp, Unsigned }

pub data Message { stamp: Stamp, body: Body, ends_event: Bool }

// A fill's price is the trade's, which in an auction may differ from the order's.
pub type Body =
  | snapshot
  | add(OrderId, Order)
  | amend(OrderId, Price, Quantity)
  | fill(OrderId, Price, Quantity)
  | cancel(OrderId)
  | trade(Price, Quantity)
  | heartbeat

pub fn Message.is_trade(self) -> Bool { @body is :fill(_, _, _) | :trade(_, _) }
pub fn Message.touches_orders(self) -> Bool { @body is not :heartbeat | :trade(_, _) }

pub table Problem | message: LogLine {
  not_utf8        | "the line isn't UTF-8"
  bad_sequence    | "expected a sequence number"
  bad_time        | "expected a time in nanoseconds"
  bad_kind        | "expected snapshot, add, amend, fill, cancel, trade or heartbeat"
  bad_id          | "expected an order id, which is a whole number"
  bad_side        | "expected buy or sell"
  bad_price       | "expected a price, with at most 9 decimal places"
  bad_quantity    | "expected a quantity, which is a whole number above 0"
  bad_ending      | "expected the line to finish with end or more"
  bad_comment     | "a comment has text after a CR, which doesn't end a line"
}

// Returns none for a blank line or a comment.
pub fn parse(line: [u8]) -> Message? {
  if line.trim_start().first() is none | some('#') {
    if line.trim().has('\r') { fail Problem.bad_comment }
    return none
  }

  var fields = Fields { rest: line.utf8() else fail Problem.not_utf8 }
  (session, sequence) = fields.sequence() else fail Problem.bad_sequence
  time = fields.number() else fail Problem.bad_time
  body = fields.body()

  // The ending is required, so that a line that was cut short is never read as a smaller number.
  ends_event = match fields.rest.trim() {
    "end" => true
    "more" => false
    else => fail Problem.bad_ending
  }

  Message { stamp: Stamp { session, sequence, time }, body, ends_event }
}

type Fields { rest: Str }

fn Fields.body(edit self) -> Body {
  match @word() {
    "snapshot" => :snapshot
    "add" => :add(@id(), Order { side: @side(), price: @price(), quantity: @quantity() })
    "amend" => :amend(@id(), @price(), @quantity())
    "fill" => :fill(@id(), @price(), @quantity())
    "cancel" => :cancel(@id())
    "trade" => :trade(@price(), @quantity())
    "heartbeat" => :heartbeat
    else => fail Problem.bad_kind
  }
}

const blanks = ascii_set(" \t")

// Returns an empty word at the end of the line.
fn Fields.word(edit self) -> Str {
  text = @rest.trim_start()
  end = text.find_in(blanks) else text.size
  @rest = text[end..]
  text[..end]
}

// Reads SESSION:NUMBER, or a plain number, which is of session 0.
fn Fields.sequence(edit self) -> (Unsigned, Unsigned)? {
  word = @word()
  if word.parse_digits(10) is some(number) { return (0, number) }

  (session, number) = word.cut(':')
  (try session.parse_digits(10), try number?.parse_digits(10))
}

fn Fields.number(edit self) -> Unsigned? { @word().parse_digits(10) }
fn Fields.id(edit self) -> OrderId { @word().to_u64() else fail Problem.bad_id }
fn Fields.side(edit self) -> Side { Side.from_name(@word()) else fail Problem.bad_side }
fn Fields.price(edit self) -> Price { Price.read(@word()) else fail Problem.bad_price }

fn Fields.quantity(edit self) -> Quantity {
  number = @number() else fail Problem.bad_quantity
  Quantity.of(number) else fail Problem.bad_quantity
}
