# Reviews

## 2027-01-07, of 0ded6e9

I found one bug, which makes output late. I found no wrong level or lost trade beyond the gaps that
are listed for the owner.

### Bug: output is kept back while a pipe that's named as FILE stays busy

**Input,** in bash: a trade, and then 10 million messages that don't touch the best level.

    awk 'BEGIN { print "1 0 snapshot more\n2 0 add 1 buy 100 10 end\n3 5 fill 1 100 4 end"
      for (n = 4; n < 10000000; n++) print n, n "000", (n % 2 ? "cancel 2" : "add 2 buy 90 1"), "end"
    }' > tmp/day
    tmp/main --prompt-trades --depth 1 <(cat tmp/day) | { time read line; cat; }

**The right answer** is the trade's publication at once. The ticket and README.md say that it comes
"as soon as it's taken", and that on a pipe no further line has to arrive. With the same feed piped
to standard input, it comes in 1 ms.

**The program** sent it after 0.8 to 1.1 s, in 5 runs of 5. That's when the input ends, 10 s of feed
time and 99 slices after the trade. The text was right.

It's the same when FILE is a pipe from `mkfifo` or is `/dev/stdin`, and with an ordinary file.
Without the flag, publications and `stale` lines are as late. The output does come once the pipe
runs dry or much more has built up behind it, so on a live feed this takes a burst or a backlog.

### For the owner to decide

I ran each of these. ` / ` separates lines.

1. **A restart that doesn't raise the session can publish a wrong book, with no `stale` line.**
   `1 100 snapshot more / 2 100 add 1 buy 10 5 end / 3 101 heartbeat end / 1 50 snapshot more /
   2 50 add 7 buy 20 1 end / 4 52 add 8 sell 21 2 end` gives the old bid with the new ask. README.md
   warns of it, as its ticket asked.
2. **Ctrl-C or SIGTERM loses the open slice, with its trades and no warning.** Pipe in the first
   three lines of the bug's input with no options, and stop the tool: it prints nothing. That's how
   a live run usually ends, and neither README.md nor NOTES.md mentions it.
3. **One number or session that's too high blinds the tool until the feed passes it.** After
   `1 0 snapshot end / 23 10 heartbeat end`, even `4 20 snapshot end` is ignored, as `ambiguous`.
   Line 2 cut short and joined to line 3 is enough to cause that.
4. **A trade that did arrive can be dropped, and nothing counts it.** In `1 0 snapshot end /
   3 10 trade 100 4 end / 4 20 trade 100 5 end / 5 30 snapshot end`, trade 3 is lost because it
   follows the gap. So is a trade marked `more` that a snapshot cuts off. There is a `stale` line.
5. **Trades wait for a snapshot while the view is stale, even with `--prompt-trades`,** and are lost
   if none comes, with a warning and exit code 0: `1 0 snapshot end / 3 10 heartbeat end /
   4 20 trade 100 5 end`. See the open question in NOTES.md.
6. **An old view can stay live for as long as the feed is silent.** That happens after an unreadable
   line, such as `3 1 cancel 1 en`, and with `--wait` after a missing number.
7. **`--wait` doesn't recover what's overtaken at a session's start.** With `--wait 5ms`,
   `1:1 0 snapshot end / 2:1 20 snapshot end / 1:2 10 trade 10 1 end` loses the trade.
8. **A huge `--depth` is slow with `--slice 0s` too, even when nothing changes.** On 5,000 levels a
   side, 200,000 heartbeats took 6.5 s at depth 5,000, and 0.04 s at depth 5. As many prompt trades
   took 3.5 s and 0.09 s. README.md warns only of the trades.

### What else I tried

- 10,000 drawn feeds against a separate model of the rules, each with and without `--prompt-trades`.
  They had losses, copies, reordering, restarts, wild clocks, contradictions and extreme values,
  under varied options. Output, warnings and exit codes all matched, and the flag changed no trade
  or `stale` line.
- Odd prices, quantities, ids, durations and options, and tabs, CR LF, a byte-order mark, a 200 MB
  line and the tool's own output as input.
- A byte at a time through pipes, a socket and a terminal, with half a line pending, and 70 s of
  silence. Each trade came at once.
- A file reached by a link, and one cut short, replaced or added to while in use. A slow reader, a
  full disk and closed streams.
- A million orders, held trades or shuffled waiting messages. Each run took under 2 s.
