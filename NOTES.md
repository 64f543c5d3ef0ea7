# Notes

## Open questions
SPEC.md is a short brief. These are the choices that its owner may want to change.

1. **What happens to trades while the view is stale?** A trade may not be lost, but it has a price,
   and no price may be published. So the trades of whole events are held, and come out with the
   first publication after the snapshot. If no snapshot comes, they are never published.
2. **What happens to a trade whose event was cut by a gap?** It's dropped, since publishing it would
   publish half an event. That includes the first event after a gap, whose start may have been lost.
   The same goes for the first event of the feed or after a restart, unless it's a snapshot. If the
   numbering is known to begin at 0, or at 1, an event with that number could be kept.
3. **Which feed is it?** The brief names no exchange, so the input is a text format of our own, for
   one instrument. Snapshots and heartbeats take sequence numbers like any other message. A feed
   with a separate recovery channel has to be merged into one stream first.
4. **Whose clock cuts the time slices?** The feed's, so that the same input always gives the same
   output. On a quiet live feed, the last slice waits for the next message or heartbeat.
5. **How is a restart of the numbering known?** The format has no session id, so only by numbers and
   times. A session id on each line would settle all of these:
   - If the clock is set back too, the new messages look like repeats. They're ignored, with their
     trades, and `stale` only comes once their number reaches the last one's or their time is the
     newest. If just that message is lost, or is an exact copy of the last, the restart goes unseen
     and the levels are wrong. So it does if every message up to that number is lost.
   - After one time far in the future, each later restart is ignored in the same way, except that the
     view goes stale at its first snapshot. It can't be live again until the numbers catch up.
   - If a restart's time wasn't the newest, a stray message of the old numbering is taken as new
     unless its number is below the last one's. Levels may be wrong, and a trade sent twice.
   - A late message of the old numbering is taken for a gap if its number is ahead of the next, and
     its number or time is beyond those seen before the restart. An old snapshot may then go live,
     until the new numbering shows as another `restart`.
   - After a restart, a gap looks like a stray message if its time is from before the restart. Then
     `stale` only comes once a number or a time is beyond those seen before the restart. The
     alternative is to go stale at every stray.
   - If the clock goes back to before a restart, sound messages are dropped as `ambiguous`, with
     their trades. Using them would let a replay of the old numbering into the book.
   - An `ambiguous` message doesn't break the event that it arrives in. If it was really a second
     restart's, and the next message looks new, parts of two events or snapshots are joined.
   - A late message with the newest time yet is taken for a restart, so a late snapshot may go live.

## Rules that must always hold
1. If I replay the output, then at each publication I have exactly the true best levels and
   quantities, including a deeper level once a better one has emptied.
2. I never see half of an exchange event.
3. I get every trade of every whole event, once, on its own line and in order.
4. Once a message is missing, I'm told that the view is stale, and I get no price until a fresh
   snapshot has arrived in full.
5. I'm sent only what changed, and the changes within a time slice come combined.

## Other rules
- A message is ignored as repeated or late if its number is below the last one's, and its time
  isn't after the latest seen. So a late message never mends a gap, a late trade is dropped, and an
  old snapshot isn't fresh. An old number with a newer time is a `restart`.
- After such a restart, a message is also ignored if neither its number nor its time is beyond those
  seen before the restart. So is one with the last or the next number, if that's beyond where the old
  numbering stopped, and it takes the time back to before the new one began.
- If a message that's ignored has the next number, or has the last one's and differs from it, the
  view goes stale as `ambiguous`. So it does for a snapshot with a later time than the last message,
  unless it's a repeat of the last snapshot.
- Any other message with the last one's number is ignored if it says the same, and is otherwise a
  `restart`.
- Slices are cut at multiples of their length, which is a whole number of microseconds. An event
  goes with the slice of its last message. A time that goes backward is accepted.
- When the view goes stale, the whole events before the fault are published first.
- Every fault gets a `stale` line, even if the view is stale already.
- An event that contradicts the book changes no level, but its trades are held like any others.
- A slice with no trade and no change to the best levels has no publication, unless it ends a stale
  spell.
- A snapshot of a live view brings out only the differences.
- A publication has trades, then bids, then asks, with the best price first. Prices have no trailing
  zeros.
- A crossed book is published as it is, as in an auction.
- An order's id may be used again once the order has gone.
- A line that can't be read doesn't make the view stale by itself. The gap that it leaves does.
- At the end of the input, standard error tells of ignored messages, an unfinished event and trades
  that are still held. None of those changes the exit code.
- A file is read only as far as it reached when it was opened. To follow one, pipe it in.
- Only memory limits the number of orders, the size of a line or an event, and the held trades.
