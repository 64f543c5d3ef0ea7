fn body_of(line: Str) -> Body? { parse(line)?.body }

test "a line has a stamp, a body and an ending" {
  expect parse("7 1500 heartbeat end")
    == Message { stamp: Stamp { sequence: 7, time: 1500 }, body: :heartbeat, ends_event: true }
  expect parse(" 0\t0  snapshot  more ")
    == Message { stamp: Stamp { sequence: 0, time: 0 }, body: :snapshot, ends_event: false }
}

test "a sequence number may name its session" {
  expect parse("2027010701:42 5 heartbeat end")?.stamp
    == Stamp { session: 2027010701, sequence: 42, time: 5 }
  expect parse("{each("42", "0:42", "00:042")} 5 heartbeat end")?.stamp
    == Stamp { session: 0, sequence: 42, time: 5 }
  expect parse("9223372036854775807:9223372036854775807 5 heartbeat end")?.stamp
    == Stamp { session: Int.max_value(), sequence: Int.max_value(), time: 5 }
}

test "a session and its number each have the form and range of a plain number" {
  part = each("", "a", "-8", "+8", "1.5", "2:1", "9223372036854775808")
  expect parse("{part}:2 11 heartbeat end") fails :bad_sequence
  expect parse("7:{part} 11 heartbeat end") fails :bad_sequence
}

test "each kind of message has its own fields" {
  expect body_of("1 2 add 3 sell -4.25 5 end")
    == Body.add(3, Order { side: :sell, price: -4.25, quantity: 5 })
  expect body_of("1 2 amend 3 0.000000001 5 end") == Body.amend(3, 0.000000001, 5)
  expect body_of("1 2 fill 3 4.50 5 end") == Body.fill(3, 4.5, 5)
  expect body_of("1 2 cancel 18446744073709551615 end") == Body.cancel(u64.max_value())
  expect body_of("1 2 trade 4 5 end") == Body.trade(4, 5)
}

test "blank lines and comments hold no message" {
  expect parse(each("", " \t", "# 1 2 snapshot end", "  #")) is none
}

test "a line is skipped in silence just if it's blank or one comment, even if CR ended lines" {
  pieces = ["", " ", "\t", "\r", "#", "1 0 trade 1 1 end"]
  var lines: List<Text> = [""]
  for _ in 0..6 {
    lines = lines.flat_map(line => pieces.map(piece => "{line}{piece}"))
  }

  for line in lines {
    parts = line.split('\r').map(part => part.trim()).filter(part => not part.is_empty())
    is_harmless = parts.size <= 1 and parts.all(part => part.starts_with("#"))
    is_skipped = (parse(line) is none) catch _ { false }
    expect (line, is_skipped) == (line, is_harmless)
  }
}

test "a wrong field is named" {
  expect parse([0xff]) fails :not_utf8
  expect parse("{each("-1", "x", "9223372036854775808")} 2 heartbeat end") fails :bad_sequence
  expect parse("1 2.5 heartbeat end") fails :bad_time
  expect parse("1 2 delete 3 end") fails :bad_kind
  expect parse("1 2 cancel 18446744073709551616 end") fails :bad_id
  expect parse("1 2 add 3 bid 4 5 end") fails :bad_side
  expect parse("1 2 trade {each("0.0000000001", "9223372037", "nan")} 5 end") fails :bad_price
  expect parse("1 2 trade 4 {each("0", "-5", "1.5", "end")} end") fails :bad_quantity
  expect parse("1 2 cancel 3 {each("", "4 end", "end end")}") fails :bad_ending
}

test "a line that was cut short is never taken for a message" {
  line = "{each("", "7:")}12 3400 add 56 buy 78.25 900 more"
  expect parse(line[..each(1..line.size)]) fails _
}

test "a damaged line is read or refused, without a panic" (position: u8, byte: u8) {
  var line = copy "12 3400 add 56 buy 78.25 900 more".bytes
  line[Int(position) % line.size] = byte
  _ = parse(line) catch _ { none }
}

fn line_for(message: Message) -> Text {
  body = match message.body {
    :snapshot => Text("snapshot")
    :add(id, order) => "add {id} {order.side.name} {order.price} {order.quantity}"
    :amend(id, price, quantity) => "amend {id} {price} {quantity}"
    :fill(id, price, quantity) => "fill {id} {price} {quantity}"
    :cancel(id) => "cancel {id}"
    :trade(price, quantity) => "trade {price} {quantity}"
    :heartbeat => "heartbeat"
  }

  ending = if message.ends_event { "end" } else { "more" }
  "{message.stamp.session}:{message.stamp.sequence} {message.stamp.time} {body} {ending}"
}

test "any message is read back exactly from its line" (message: Message) {
  expect parse(line_for(message)) == message
}

test "a line with a plain number is read as session 0" (drawn: Message) {
  message = Message { ..drawn, stamp: Stamp { ..drawn.stamp, session: 0 } }
  expect parse(line_for(message).trim_prefix("0:")) == message
}
