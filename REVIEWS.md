# Reviews

## 2027-01-07, of 0ded6e9

I found one bug, which makes output late. I found no wrong level or lost trade beyond the gaps that
are listed for the owner.

### Bug: output is kept back while a pipe that's named as FILE stays busy

**Input,** in bash: a trade, and then 10 million messages that don't touch the best level.

    awk 'BEGIN { print "1 0 snapshot more\n2 0 add 1 buy 100 10 end\n3 5 fill 1 100 4 end"
      for (n = 4; n < 10000000; n++) print n, n "000", (n % 2 ? "cancel 2" : "add 2 buy 90 1"), "end"
    }' > tmp/day
    tmp/main --prompt-trades --depth 1 <(cat tmp/day) | { time read line; cat; }

**The right answer** is the trade's publication at once. The ticket and README.md say that it comes
"as soon as it's taken", and that on a pipe no further line has to arrive. With the same feed piped
to standard input, it comes in 1 ms.

**The program** sent it after 0.8 to 1.1 s, in 5 runs of 5. That's when the input ends, 10 s of feed
time and 99 slices after the trade. The text was right.

It's the same when FILE is a pipe from `mkfifo` or is `/dev/stdin`, and with an ordinary file.
Without the flag, publications and `stale` lines are as late. The output does come once the pipe
runs dry or much more has built up behind it, so on a live feed this takes a burst or a backlog.

### For the owner to decide

I ran each of these. ` / ` separates lines.

1. **A restart that doesn't raise the session can publish a wrong book, with no `stale` line.**
   `1 100 snapshot more / 2 100 add 1 buy 10 5 end / 3 101 heartbeat end / 1 50 snapshot more /
   2 50 add 7 buy 20 1 end / 4 52 add 8 sell 21 2 end` gives the old bid with the new ask. README.md
   warns of it, as its ticket asked.
2. **Ctrl-C or SIGTERM loses the open slice, with its trades and no warning.** Pipe in the first
   three lines of the bug's input with no options, and stop the tool: it prints nothing. That's how
   a live run usually ends, and neither README.md nor NOTES.md mentions it.
3. **One number or session that's too high blinds the tool until the feed passes it.** After
   `1 0 snapshot end / 23 10 heartbeat end`, even `4 20 snapshot end` is ignored, as `ambiguous`.
   Line 2 cut short and joined to line 3 is enough to cause that.
4. **A trade that did arrive can be dropped, and nothing counts it.** In `1 0 snapshot end /
   3 10 trade 100 4 end / 4 20 trade 100 5 end / 5 30 snapshot end`, trade 3 is lost because it
   follows the gap. So is a trade marked `more` that a snapshot cuts off. There is a `stale` line.
5. **Trades wait for a snapshot while the view is stale, even with `--prompt-trades`,** and are lost
   if none comes, with a warning and exit code 0: `1 0 snapshot end / 3 10 heartbeat end /
   4 20 trade 100 5 end`. See the open question in NOTES.md.
6. **An old view can stay live for as long as the feed is silent.** That happens after an unreadable
   line, such as `3 1 cancel 1 en`, and with `--wait` after a missing number.
7. **`--wait` doesn't recover what's overtaken at a session's start.** With `--wait 5ms`,
   `1:1 0 snapshot end / 2:1 20 snapshot end / 1:2 10 trade 10 1 end` loses the trade.
8. **A huge `--depth` is slow with `--slice 0s` too, even when nothing changes.** On 5,000 levels a
   side, 200,000 heartbeats took 6.5 s at depth 5,000, and 0.04 s at depth 5. As many prompt trades
   took 3.5 s and 0.09 s. README.md warns only of the trades.

### What else I tried

- 10,000 drawn feeds against a separate model of the rules, each with and without `--prompt-trades`.
  They had losses, copies, reordering, restarts, wild clocks, contradictions and extreme values,
  under varied options. Output, warnings and exit codes all matched, and the flag changed no trade
  or `stale` line.
- Odd prices, quantities, ids, durations and options, and tabs, CR LF, a byte-order mark, a 200 MB
  line and the tool's own output as input.
- A byte at a time through pipes, a socket and a terminal, with half a line pending, and 70 s of
  silence. Each trade came at once.
- A file reached by a link, and one cut short, replaced or added to while in use. A slow reader, a
  full disk and closed streams.
- A million orders, held trades or shuffled waiting messages. Each run took under 2 s.

## 2027-01-07, of 85026bc

I looked where the review above didn't, and found no new bug. The code hasn't changed, so that
review's bug is still open. Its input is as late with `< tmp/day`, 1.3 to 2.3 s, but takes 1 ms with
a TCP socket as standard input.

### More for the owner to decide

I ran each of these. ` / ` separates lines, and the numbers carry on from the list above.

9. **When the A and B lines disagree, the first copy is believed, with no `stale` line,** if a later
   message has been taken by then. `1 0 snapshot end / 2 1 add 1 buy 10 5 end / 3 2 heartbeat end /
   2 1 add 1 buy 100 5 end` stays live with `bid 10 5`, and counts an ordinary repeat. With the last
   two lines swapped, it's `ambiguous`. That follows the rules, but a lagging B line is little check
   on A.
10. **A held trade outlives its session, however old it is.** With `--prompt-trades`,
    `1:1 0 snapshot end / 1:2 1 cancel 9 end / 1:3 2 trade 100 5 end /
    2:1 86400000000000 snapshot end` opens the new day with yesterday's trade. A signal has to check
    each trade's session or time.
11. **After the clock goes back, an exact copy can cost a trade, though nothing was lost.** In
    `1 100 snapshot end / 2 200 snapshot end / 3 50 heartbeat end / 1 100 snapshot end /
    4 60 trade 100 1 end / 5 70 snapshot end`, the copy is `ambiguous` and trade 4 is dropped.
    Without the copy, it's published. README.md's rule on exact copies leaves this case out.
12. **A `heartbeat end` inside an event ends it,** though README.md says that a heartbeat "only
    moves time on". With `--slice 0s`, `1 0 snapshot more / 2 0 add 1 buy 100 10 more /
    3 1 heartbeat end / 4 1 add 2 buy 101 1 end` goes live with just the first order. A feed that
    sends heartbeats on a timer has to mark those `more`.
13. **A feed whose lines end in CR alone is skipped in silence if it opens with a comment.**
    `printf '# day\r1 0 snapshot end\r2 1 trade 1 1 end\r\n'` gives no output, no warning and exit
    code 0.
14. **A prompt trade that mends a gap comes only after the whole backlog has been worked through.**
    With `--prompt-trades --wait 5ms`, pipe in `1 0 snapshot end`, then `N N trade 100 1 end` for N
    from 3 up, and after a pause, for N = 2. That trade took 25 to 40 ms with 99,999 waiting, and
    0.3 to 0.5 s with a million and `--max-waiting 1000000`.
15. **SIGTERM can cut the output in the middle of a number,** when a slow reader holds up a very
    large publication. With 300,000 trades in one slice, it ended in `trade 44617 446`. That adds to
    2 above. A reader that acts only at `publish` isn't misled by it.

### What else I tried

- README.md's recipe for merged lines, on 300 drawn feeds of three sessions, with each line losing
  15% and B up to 1 ns short of the wait behind. Each ran plain, with `--prompt-trades` and with
  `--slice 0s`. All 436,003 publications matched the exchange's own book, every trade came once and
  in order, and only the restarts made the view stale.
- 500,000 drawn prices against exact fractions, with exponents, signs, hundreds of zeros and values
  around 2^63, 2^64 and 2^128. Each was printed exactly, or rightly refused.
- 400 s of a FIFO with no writer yet, of a silent feed, and of a stalled reader on standard output
  or standard error. Nothing timed out or was lost.
- Non-blocking pipes, one socket for both input and output, a TCP reset in mid-line, pipes whose
  writer had gone, `2>&1`, a full or closed standard error, a limit on file size, output appended to
  the input, stopping and continuing, and ignored signals.
- Odd file names, gzip and UTF-16 input, a 5 GB file and a 4.6 GB line.
- Feeds of 1 to 3 million messages shaped to be slow: patterned ids, a book drained from either end
  or the middle, steady churn, one event of 500,000 fills, constant gaps and 500,000 sessions. Each
  took under 2 s and 120 MB, and churn on 1,000 orders stayed under 2 MB.
- Without the flag, 10 million messages ran as fast as before the ticket, at 11acb8b.
