// What the filter tells its reader, and how that's written.
import ./book { Conflict }
import ./events { Break }
import ./market { Level, Price, Quantity, Side, Stamp }

pub type Output = publication(Publication) | stale(Stamp, Fault)
pub type Fault = broken(Break) | conflict(Conflict) | ambiguous

pub data Publication {
  as_of: Stamp,
  is_first: Bool,  // The reader's view was stale until now.
  trades: List<Trade>,
  bids: List<Level>,
  asks: List<Level>,
}

pub data Trade { stamp: Stamp, price: Price, quantity: Quantity }

// The levels that a reader has been sent for one side, since it last had to forget them.
pub spec fn lines_for(outputs: [Output], side: Side) -> [Level] {
  some(:publication(last)) = outputs.last() else return []
  lines_for(outputs[..outputs.size - 1], side) + if side == :buy { last.bids } else { last.asks }
}

// The reader's view starts out stale, and is live from a publication until the next stale notice.
pub spec fn is_live_after(outputs: [Output]) -> Bool { outputs.last() is some(:publication(_)) }

pub spec fn trades_sent(outputs: [Output]) -> [Trade] {
  outputs.flat_map(output => if output is :publication(sent) { sent.trades } else { [] })
}

pub fn Output.write(self, edit text: Text) {
  match self {
    :publication(publication) => publication.write(edit text)
    :stale(stamp, fault) => {
      begin_line("stale ", stamp, edit text)
      text.add(" {fault.word()}\n")
    }
  }
}

fn Publication.write(self, edit text: Text) {
  if @is_first { text.add("live\n") }
  for trade in @trades {
    begin_line("trade ", trade.stamp, edit text)
    text.add(" {price_text(trade.price)} {trade.quantity}\n")
  }

  for level in @bids { text.add("bid {price_text(level.price)} {level.total}\n") }
  for level in @asks { text.add("ask {price_text(level.price)} {level.total}\n") }
  begin_line("publish ", @as_of, edit text)
  text.push('\n')
}

fn begin_line(opening: Str, stamp: Stamp, edit text: Text) {
  text.add(opening)
  if stamp.session != 0 { text.add("{stamp.session}:") }
  text.add("{stamp.sequence} {stamp.time}")
}

fn Fault.word(self) -> Str {
  match self {
    :broken(reason) => reason.name
    :conflict(reason) => reason.name
    :ambiguous => "ambiguous"
  }
}

// Each price has one spelling, so a reader can use it as a key without parsing it.
fn price_text(price: Price) -> Text { price.text().without_trailing_zeros() }
