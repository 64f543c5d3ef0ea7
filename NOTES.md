# Notes

## Rules that must always hold
1. If I replay the output, then at each publication I have exactly the true best levels and
   quantities, including a deeper level once a better one has emptied.
2. I never see half of an exchange event.
3. I get every trade of every whole event, once, on its own line and in order. A feed that's
   complete and in order, with each session opening on a snapshot, loses none of them, whatever its
   clock does. On any feed, each trade that's taken is published, counted as unpublished or counted
   as dropped, exactly once, unless output is cut.
4. I'm told that the view is stale at the first message that shows a new session, and as soon as a
   missing message is given up on, which with no wait is at the first message that shows the gap. I
   then get no price until a fresh snapshot has arrived in full.
5. I'm sent only what changed, and the changes within a time slice come combined. With
   `--prompt-trades`, a trade splits its slice and is never kept back for the slice's end, and I get
   the same trades in the same order, and the same `stale` lines, as without it.
6. If my feed raises its session at each restart, then whatever its clock does, no publication mixes
   two sessions' orders and no message is used twice.
7. If each session's messages come together, its first one first, times never fall as numbers rise,
   and nothing is given up on, then reordering and exact copies change nothing on standard output.
8. While a number is awaited, I get no price or trade from beyond it.
9. No message waits past `--wait` or `--max-waiting`, and each one that waits is taken exactly once.
10. Stopping the program gives me what ending its input there would, unless that takes over five
    seconds or I press Ctrl-C again.
11. What's due is never kept back because more input is waiting to be read.

## Other rules
- A wait is measured against each arriving message's own time, and not the latest time seen. So one
  wild time can end a wait early, and a clock that goes back makes it longer.
- `--max-waiting` is checked even with no wait, and then has no effect.
- No starting number is assumed, for the feed or for a session.
- A feed with a separate recovery channel has to be merged into one stream first, since snapshots
  take sequence numbers like any other message.
- Slices are cut at multiples of their length, which is a whole number of microseconds. An event
  goes with the slice of its last message. A time that goes backward is accepted.
- Every fault gets a `stale` line, even if the view is stale already.
- An event that contradicts the book changes no level, but its trades are held like any others.
- A snapshot of a live view brings out only the differences.
- A crossed book is published as it is, as in an auction.
- An order's id may be used again once the order has gone.
- A signal that was ignored when the program started, as SIGHUP is under `nohup`, stays ignored.
- A Ctrl-C within 200 ms of the first signal counts as the same request, and cuts nothing.
