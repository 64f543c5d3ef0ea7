# toplevels

An exchange's order-by-order feed reports every order that's added, amended, filled or canceled.
Often you only need the trades and the best few prices. This command reads such a feed for one
instrument, keeps the live orders and totals them by price. A price with its total is a *level*. The
command writes each trade, and the changes to the best buying and selling levels. If a message goes
missing, it says so, and writes no more prices until the exchange has sent all of its orders afresh.

## Running it

Build the program, and give it a feed:

    stet build -o tmp/toplevels
    tmp/toplevels examples/feed.txt --depth 1 --slice 1us

That asks for the one best level on each side, with the changes in each microsecond combined. Each
message in examples/feed.txt has a sequence number, a time in nanoseconds and what happened:

    1 0 snapshot more
    2 0 add 1 buy 100.25 10 more
    3 0 add 2 buy 100 30 more
    4 0 add 3 sell 100.5 20 end
    # A seller takes the best bid, in an event of two messages.
    5 1200 fill 1 100.25 4 more
    6 1200 fill 1 100.25 6 end
    # An order comes and goes within the slice.
    7 1300 add 4 sell 100.25 5 end
    8 1400 cancel 4 end
    # Message 9 is lost.
    10 2500 amend 3 100.5 15 end
    11 3000 snapshot more
    12 3000 add 2 buy 100 25 more
    13 3000 add 3 sell 100.5 15 end

The program prints:

    live
    bid 100.25 10
    ask 100.5 20
    publish 4 0
    trade 5 1200 100.25 4
    trade 6 1200 100.25 6
    bid 100.25 0
    bid 100 30
    publish 8 1400
    stale 10 2500 gap
    live
    bid 100 25
    ask 100.5 15
    publish 13 3000

Each `publish` line ends a group of changes, called a *publication*. The first gives the best bid
and ask. In the second, two trades empty the bid at 100.25, which reveals the one at 100. Message 9
never arrives, so the program says `stale`, and starts again from the next snapshot.

With no file, or with `-`, it reads standard input, and answers as the feed arrives.

- `--depth N` is the number of levels on each side, 5 by default.
- `--slice DURATION` is how much time is combined into one publication, `100ms` by default. A slice
  is published when the feed moves on to another, or the input ends. With `0s`, nothing waits for a
  slice.
- `--prompt-trades` publishes each trade without waiting for its slice to end.
- `--wait DURATION` is how long to wait for a missing message. With the default, `0s`, a gap is
  announced at once.
- `--max-waiting N` is how many messages may wait: at least 1, and 100000 by default.

Both durations go by the times in the feed, so the same input always gives the same output.

It's proved that the levels published are exactly the true best ones, that changes which the
exchange made together are published together, that trades are never merged, and that no price is
published between a gap and the next snapshot. Reading and writing the text, stopping and speed are
only tested. The last three sections give the [limits](#limits), [what's proved](#whats-proved) and
[what's only tested](#whats-only-tested).

## Terms

- The *book* is all the live orders, and the *view* is the best levels that you've been sent.
- An *event* is one or more messages that the exchange means to take effect together. A *snapshot*
  is an event that gives the entire book.
- A message is *taken* when the program accepts it as the next in the feed. One that's repeated or
  too late is *ignored*.
- An event is *whole* if the program knows that it has taken all of its messages. At the start of
  the feed, or just after a break in it such as a gap, it can know that only of a snapshot.
- The view is *stale* while the program can't be sure of the book, and otherwise it's *live*. Only
  a whole snapshot makes it live.
- A whole event's trades are *held* until the next publication, which can't come while the view is
  stale. The trades of any other event are *dropped*.

## Input

Each line is one message, with its fields separated by spaces. Blank lines, and lines that begin
with `#`, are skipped. A line ends at LF or CR LF, and never at CR alone. So that a comment can't
hide messages, one with anything but white space after a CR is an unreadable line.

    SEQUENCE TIME MESSAGE end|more

SEQUENCE is `SESSION:NUMBER`, such as `2027010701:42`, or a plain number, which is of session 0.
Each part is a whole number from 0 to 2^63 - 1, and the number goes up by 1 with every message. TIME
is the exchange's, in nanoseconds since a fixed moment such as 1970. `end` marks an event's last
message, and `more` the others.

| MESSAGE | Meaning |
|-|-|
| `snapshot` | Begins an event that replaces the book: an `add` for each live order. The feed needs one to start. |
| `add ID buy\|sell PRICE QUANTITY` | A new order. |
| `amend ID PRICE QUANTITY` | The order's new price and remaining quantity. |
| `fill ID PRICE QUANTITY` | A trade at PRICE, which takes QUANTITY off the order. |
| `cancel ID` | The order is gone. |
| `trade PRICE QUANTITY` | A trade with no visible order. |
| `heartbeat` | Changes no order. Its time can close a slice on a quiet feed. |

An id is a whole number of up to 64 bits, and a quantity is a whole number above 0. A price is
exact, with up to 9 decimal places, and lies within about 9.2 billion either side of zero.

## Output

The view starts out stale and empty. Apply the lines in order, and use the view at each `publish`.

| Line | Meaning |
|-|-|
| `live` | The view is no longer stale. This publication has all of its levels. |
| `trade SEQUENCE TIME PRICE QUANTITY` | One trade, with its own message's number and time. |
| `bid PRICE TOTAL`, `ask PRICE TOTAL` | The level's new total. With 0, remove it: it has emptied, or is no longer among the best. |
| `publish SEQUENCE TIME` | The view is now exact, as of that message. |
| `stale SEQUENCE TIME REASON` | Forget every level. Trades near this message may have been lost. |

A publication has its trades, then its bids, then its asks, with the best price first. Prices have
no trailing zeros. SEQUENCE is written as in the input, without leading zeros, and as a plain number
in session 0.

| REASON | Meaning |
|-|-|
| `gap` | A sequence number is missing. |
| `restart` | The exchange has begun a higher session. |
| `ambiguous` | A message was ignored, but could be from a restart that didn't raise the session. |
| `no_snapshot` | The feed began without a snapshot. |
| `unfinished_event` | A snapshot cut into an event. |
| `unknown_order`, `duplicate_order`, `overfill` | An event contradicts the book. |

### Warnings and exit codes

When the input ends, standard error has whichever of these lines apply, in this order. A count of 0
is left out, and none of them changes the exit code.

    toplevels: messages ignored as repeated or late: 2
    toplevels: the input ended inside an event, which wasn't published
    toplevels: the input ended while stale, with trades unpublished: 3
    toplevels: late messages put back in order: 1
    toplevels: trades dropped from incomplete events: 1

Each `fill` or `trade` that's taken is either published or counted there. The unpublished trades
were still held, since no snapshot came. The dropped ones include those of an event that was
unfinished when the input ended.

The exit code is 0 even if there were gaps. It's 1 if some lines couldn't be read, each of which is
reported and skipped, 2 for a wrong option or unreadable input, and 3 if output was lost. If the
reader closes the pipe, it's 141.

## Restarts, gaps and repeats

Only the session and the number decide whether a message is taken. Its time never does.

- A message of a higher session than the last one taken is a `restart`. Nothing else is.
- Within a session, the next number is taken, and any higher one is taken and is a `gap`. With
  `--wait`, it waits first, as below.
- Every other message is ignored: it's counted, and never used.

An ignored message closes no slice. It's compared only with messages that were taken, and makes the
view stale, as `ambiguous`, in just three cases:

- Its time is later than that of every message taken, in any session.
- It has the last message's session and number, but differs.
- It's a snapshot of the current session, later than the last message, and not a repeat of the last
  snapshot.

`ambiguous` cuts events as a gap does. Any unfinished event is dropped, with its trades, and the
next message taken begins a whole event only if it's a snapshot. That message still brings its own
reason, if it has one.

## Waiting for late messages

With a `--wait` above `0s`, a message that would be a `gap` waits instead, and does nothing until
it's taken. Whenever a message is taken, so are the waiting ones that follow on from it. All the
other rules apply to messages in the order that they're taken.

To give up is to take the lowest-numbered waiting message, as a `gap`. The numbers that it skips are
ignored if they come later. The program gives up:

- After a message has been taken or set waiting, for as long as more than `--max-waiting` messages
  wait, or any waiting message's time is `--wait` or more before that one's.
- Until nothing waits, before a `restart` or an `ambiguous`, and when the input ends or fails.

A message with a waiting one's session and number is ignored, and is `ambiguous` just if it differs
from that one. Other ignored messages are judged on arrival, against taken messages alone. Neither
an unreadable line nor an ignored message that isn't `ambiguous` ends a wait.

### Merged A and B lines

Merge the exchange's two lines into one stream, a whole line of text at a time, in the order that
messages arrive. Leave the copies in, and give both the exchange's own time, since copies that
differ can be `ambiguous`. Choose a wait longer than the slower line's lag, and a `--max-waiting`
above the number of messages that can come in that time. If B runs 2 ms behind:

    tmp/toplevels examples/merged.txt --wait 5ms

That file holds:

    # Line A, which has lost message 3.
    1 0 snapshot more
    2 0 add 1 buy 100 10 end
    4 1500000 fill 1 100 4 end
    # Line B, 2 ms behind.
    1 0 snapshot more
    2 0 add 1 buy 100 10 end
    3 1000000 add 2 sell 100.5 20 end
    4 1500000 fill 1 100 4 end

B supplies the message that A lost, so there's no gap:

    live
    trade 4 1500000 100 4
    bid 100 6
    ask 100.5 20
    publish 4 1500000

Standard error ends with:

    toplevels: messages ignored as repeated or late: 3
    toplevels: late messages put back in order: 1

The last line counts the messages that weren't ignored, and arrived while a higher number of their
session was waiting. It's left out if there were none. If a longer wait raises it on a recorded day,
the shorter one was giving up on messages that did come.

## Prompt trades

With `--prompt-trades`, a `fill` or a `trade` brings an ordinary publication as soon as it's taken.
On a pipe, no further line has to arrive. The publication has the trade and every change to the best
levels since the last one. If the message also closes a slice, that slice is published first.

Slices are cut at the same times as without the flag. What changes after a trade is combined until
the next trade or the slice's end, and a slice that ends with nothing new has no further
publication. The trades, the `stale` lines, standard error and the exit code are the same either
way. With `--slice 0s`, the flag changes nothing.

Three things still delay a trade:

- **Its event hasn't ended.** Half an event is never published, so a trade marked `more` comes with
  the event's last message, and `publish` names that one.
- **The view is stale,** or the trade's own event makes it so. The trade is held, and comes as soon
  as a snapshot has brought the book back.
- **It's waiting for a missing number,** with `--wait`. It comes when it's taken.

## Stopping it

Ctrl-C (SIGINT), SIGTERM or SIGHUP acts as if the input had ended after the last whole line handled,
with the same output and warnings. Half a line is neither used nor reported. The program then ends
by that signal.

**A slow reader has five seconds from the signal to take the rest of the output.** After that, or at
a further Ctrl-C, the program ends at once, and its output may be cut in mid-line.

In a pipeline, Ctrl-C stops the reader too. To let it have the last publication, signal only this
program.

## Speed

With the default options, a feed of 10 million messages ran at about 2 million a second. With a
million messages waiting, in rising, falling or shuffled order, the slowest run took about 2
seconds.

From any input, however busy, a publication or a `stale` line reaches a ready reader within about
10 ms of being due. What one line of input brings is written once all of that line's work is done.
That takes longer if it ends a huge event, or brings out a great many waiting messages or held
trades: up to about 40 ms for each 100,000.

After a `snapshot`, `add`, `amend`, `fill` or `cancel`, the next publication that's due compares all
the best levels, even if none turns out to have changed. That takes 5 to 10 ns a level, or up to
0.1 ms with 5,000 a side. It happens at most once for each slice or prompt trade, or with
`--slice 0s` for each event. While only `heartbeat` and `trade` messages come, depth costs nothing.

## Limits

- **Raise the session whenever the exchange restarts.** A restart that doesn't raise it is never
  followed, and may go unseen. Its messages are ignored until their numbers pass the last one taken.
  If none of them was `ambiguous`, the later ones may then be applied to the old book, and wrong
  levels published.
- One readable line with too high a session or number shuts out the real feed until that passes it.
- An unreadable line leaves the view live until a later message shows the gap.
- On a silent feed no wait ends. The view stays as it was last published, with no `stale` line,
  until more messages come. Heartbeats keep the feed's clock moving.
- A message that's overtaken at the start of a session isn't recovered. The feed's first message and
  a `restart` never wait, so any lower number that comes after one is ignored. So is the rest of the
  old session.
- Where lines A and B differ, the first copy can be believed with no `stale` line, once a later
  message has been taken.
- After the clock goes back, an exact copy of an older snapshot can be `ambiguous`, and cost a
  trade.
- A held trade outlives its session, so today's first publication may have one of yesterday's. Check
  each trade's own session or time.
- A heartbeat's `end` or `more` counts like any other message's, so one that's sent in the middle of
  an event has to say `more`.
- A file is read only as far as it reached when it was opened. To follow one, pipe it in.
- If standard output is a TCP socket and its reader resets it, the program ends as for a closed
  pipe, with 141.
- Only memory limits the number of orders, the size of a line or an event, and the held trades.

## What's proved

These rules hold for every sequence of messages. With `--wait`, they apply in the order that
messages are taken. The proofs leave out two things:

- **When output reaches you.** They say what's published at each message, and not how soon it's
  written.
- **A restart that doesn't raise the session.** They know a session only by the number that the feed
  gives it.

### Levels

- At each publication, replaying the changes gives exactly the best levels of the live orders, and
  their totals, as of the message that it names.
- Those orders come from the latest whole snapshot and all the messages after it, in one session and
  with no number missing, up to the end of an event. So neither half an event nor a mix of two
  sessions' orders is ever published. Each message changes its order as the table of input says.
- No publication has a level twice, out of order, or with the total that you already have.

### Trades

- Each trade of a whole event is published or still held, once, unmerged and in order. It has its
  own message's number, time, price and quantity.
- The trades of any other event are never published. An event isn't whole if a `gap`, a `restart`,
  an `ambiguous` or a snapshot interrupts it. Nor is the first event of the feed, or the first after
  a `gap`, a `restart` or an `ambiguous`, unless it's a snapshot.
- The number of trades taken is exactly the number published, plus those still held, plus those
  counted as dropped. Printing the counts is only tested.
- If the feed is complete and in order, and each session opens on a snapshot, no message is ignored,
  and every event that reaches its `end` is whole, whatever the clock does.

### When it publishes

- When a slice ends, the input ends or the view is about to go stale, the changes and all held
  trades are published, unless the view is stale already or nothing is new. With `--slice 0s`, each
  event is a slice.
- With `--prompt-trades`, held trades are also published at the end of each event, as of its last
  message, unless the view is stale.
- Nothing is published at any other time.
- A publication says `live` just when it ends a stale spell, and otherwise has a trade or a change.

### Going stale

- A gap or a higher session is announced at the first message taken that shows it, whatever its
  time. Each of the other reasons under Output is announced too. The view goes stale for nothing
  else, and the reason given is the right one.
- No price is then published until a whole snapshot has been taken. One that doesn't contradict
  itself always brings the book back.
- A message is ignored just when the rules above say, and is then counted and never used, even if
  it's a snapshot. Messages are taken in order of session and number, so none is taken twice.

### Waiting

- Every message that isn't ignored has been taken, once, or is waiting. None waits after a
  `restart`, an `ambiguous` or the end of the input, or with `--wait 0s`.
- A message waits only while a lower number is missing, and no more than `--max-waiting` do.
- A message stops waiting once another arrives that isn't ignored, and whose time is `--wait` or
  more after its own. Nothing is given up on unless the rules above say so.
- No price or trade is published from beyond a number that's awaited.
- Nothing is output when a message only starts to wait, or for an exact copy of a waiting one. The
  same goes for an exact copy of a taken message, if its time is no later than the last one taken.
- Messages that were put back in order are counted as above.

### The command

- The options and messages are used just as they were read. Every publication and `stale` notice is
  passed to the code that prints it, unless a write fails.
- No index or sum in the program's own code can fail, short of a count or a level's total
  overflowing.

## What's only tested

- Reading and writing the lines, reading the options, the exit codes and the warnings.
- That the command hands each message and each output on just once, and in order.
- That the rules for repeats and restarts recover what the exchange really did.
- That a reordered feed with exact copies prints just what the orderly one does, if each session's
  messages come together, its first one first, times never fall and nothing is given up on.
- That runs with and without `--prompt-trades` give the same trades and `stale` lines, in the same
  order, and that a prompt trade gets through a pipe while the input is silent.
- That a signal gives what the end of the input would, on drawn feeds and in test/stop.py.
- How soon output is written while the input is busy, in test/delay.py, and that depth costs nothing
  while no order changes, in test/depth.py.

Three tests run the whole command on a made-up exchange, with and without a wait and prompt trades,
and compare every publication and `stale` line with that exchange's own book, trades and faults. It
loses, repeats, delays, alters and damages messages, restarts with any number and clock, contradicts
its book and cuts into events with a snapshot. Other tests know none of the rules for ignoring a
message. They scramble several sessions, and check that each publication is true and that no trade
comes twice.

test/large.py checks the final levels and the number of trades on large, lossless feeds, and
test/waiting.py has a million messages wait.

To check all of this, run `stet prove --thorough` and then `stet test --thorough --scripts`. The
claims are in the code, in src/. The tests of the whole command are in src/main.tests and
src/end_to_end/, and the scripts in test/ try the built program.
