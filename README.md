# toplevels

Condenses one instrument's order-by-order feed into changes to its best few price levels. It
publishes only after whole exchange events, and goes silent from a gap until the next snapshot.

    stet build -o tmp/toplevels
    tmp/toplevels examples/feed.txt --depth 1 --slice 1us

That prints:

    live
    bid 100.25 10
    ask 100.5 20
    publish 4 0
    trade 5 1200 100.25 4
    trade 6 1200 100.25 6
    bid 100.25 0
    bid 100 30
    publish 8 1400
    stale 10 2500 gap
    live
    bid 100 25
    ask 100.5 15
    publish 13 3000

With no file it reads standard input, and answers as the feed arrives.

- `--depth N` is the number of levels on each side, 5 by default.
- `--slice DURATION` is how much feed time is combined into one publication, `100ms` by default. A
  slice is published when a message from another slice arrives, or the input ends. With `0s`, each
  event is published as it ends.

## Input

Each line is one message, with its fields separated by spaces. Blank lines, and lines that begin
with `#`, are skipped.

    SEQUENCE TIME MESSAGE end|more

SEQUENCE goes up by 1 with every message. TIME is the exchange's, in nanoseconds since a fixed
moment such as 1970. `end` marks an event's last message, and `more` the others.

| MESSAGE | Meaning |
|-|-|
| `snapshot` | Begins an event that replaces the book: an `add` for each live order. The feed needs one to start. |
| `add ID buy\|sell PRICE QUANTITY` | A new order. |
| `amend ID PRICE QUANTITY` | The order's new price and remaining quantity. |
| `fill ID PRICE QUANTITY` | A trade at PRICE, which takes QUANTITY off the order. |
| `cancel ID` | The order is gone. |
| `trade PRICE QUANTITY` | A trade with no visible order. |
| `heartbeat` | Only moves time on, which closes a slice on a quiet feed. |

An id is a whole number of up to 64 bits, and a quantity is a whole number above 0. A price is exact,
with up to 9 decimal places, and lies within about 9.2 billion either side of zero.

## Output

The view starts out stale and empty. Apply the lines in order, and use the view at each `publish`.

| Line | Meaning |
|-|-|
| `live` | The view is no longer stale. This publication has all of its levels. |
| `trade SEQUENCE TIME PRICE QUANTITY` | One trade, with its own message's number and time. |
| `bid PRICE TOTAL`, `ask PRICE TOTAL` | The level's new total. With 0, remove it: it has emptied, or is no longer among the best. |
| `publish SEQUENCE TIME` | The view is now exact, as of that message. |
| `stale SEQUENCE TIME REASON` | Forget every level. Trades near this message may have been lost. |

REASON is `gap`, `restart` (the numbering began again), `no_snapshot` (the feed began without one)
or `unfinished_event` (a snapshot cut into one). If an event contradicts the book, it's
`unknown_order`, `duplicate_order` or `overfill`.

Trades from whole events that arrive while the view is stale are held, and follow the next `live`.

The exit code is 0 even if there were gaps. It's 1 if some lines couldn't be read, each of which is
reported and skipped, 2 for a wrong option or unreadable input, and 3 if output was lost.

## What's proved

For every sequence of messages:

- At each publication, replaying the changes gives exactly the best levels of the live orders, and
  their totals. No level is sent with the total that the reader already has.
- Those orders come from a snapshot and all the messages after it, with none missing, up to the end
  of an event. So half an event is never published.
- Each trade of a whole event is published or still held, once, unmerged and in order, and no other
  trade is. Every publication carries all that are held. After a gap, an event counts as whole only
  if its start is certain.
- A missing sequence number is always announced, and then no price is published until a whole
  snapshot arrives.
- Nothing is published within a slice, unless the view goes stale or the input ends.
- No index or sum in the program's own code can fail, short of a count or a level's total
  overflowing.

## What's only tested

- Reading and writing the lines, the options, and which message is which kind of update or trade.
- Telling a repeated message from a new one, and where a slice ends.
- That a publication does come when a slice ends, that a snapshot does bring the view back with
  `live`, and that the view never goes stale without cause.

One test runs the whole command on a made-up exchange that loses and repeats messages, and compares
the replayed output with that exchange's own book and trades. test/large.py does the like with large,
lossless feeds. With 10 million messages, the default options handled about 2 million a second.
