import ./helpers { after_steps, message, on_one_line }
import ./sequencer { Limits, Sequencer }

// The sequencer has no wait, so each message reaches the filter as it arrives.
fn expect_steps(
  slice: Duration,
  steps: [(Str, Str)],
  at_end: Str = "",
  prompt_trades: Bool = false,
) {
  filter = Filter.new(2, slice, prompt_trades)
  _ = after_steps(Sequencer.new(filter, Limits { wait: 0s, max_waiting: 1 }), steps, at_end)
}

test "with no slice, each event is published as it ends" {
  expect_steps(0s, [
    ("1 0 snapshot end", "live; publish 1 0"),
    ("2 0 add 1 buy 10 5 more", ""),
    ("3 0 add 2 sell 11 1 end", "bid 10 5; ask 11 1; publish 3 0"),
    ("4 0 heartbeat end", ""),
    ("5 0 fill 2 11 1 more", ""),
  ])
}

test "changes within a slice are combined, and its trades aren't" {
  expect_steps(
    1us,
    [
      ("1 0 snapshot end", ""),
      ("2 1000 add 1 buy 10 5 end", "live; publish 1 0"),
      ("3 1001 add 2 buy 11 5 end", ""),
      ("4 1002 cancel 2 end", ""),
      ("5 1999 fill 1 10 1 end", ""),
      ("6 1999 fill 1 10 1 end", ""),
      ("7 2000 cancel 1 end", "trade 5 1999 10 1; trade 6 1999 10 1; bid 10 3; publish 6 1999"),
    ],
    at_end: "bid 10 0; publish 7 2000",
  )
}

test "an event that crosses into the next slice goes wholly with that one" {
  expect_steps(
    1us,
    [
      ("1 0 snapshot more", ""),
      ("2 0 add 1 buy 10 5 end", ""),
      ("3 999 fill 1 10 5 more", ""),
      ("4 1000 add 2 sell 10 1 end", "live; bid 10 5; publish 2 0"),
    ],
    at_end: "trade 3 999 10 5; bid 10 0; ask 10 1; publish 4 1000",
  )
}

test "a time far in the future doesn't hold up later slices" {
  expect_steps(1us, [
    ("1 9223372036854775807 snapshot end", ""),
    ("2 0 add 1 buy 10 5 end", "live; publish 1 9223372036854775807"),
    ("3 1000 heartbeat end", "bid 10 5; publish 2 0"),
  ])
}

test "a gap silences prices until a snapshot, which brings the trades of whole events" {
  expect_steps(
    1s,
    [
      ("1 0 snapshot more", ""),
      ("2 0 add 1 buy 10 5 end", ""),
      ("3 0 fill 1 10 1 more", ""),
      ("5 0 fill 1 10 2 end", "live; bid 10 5; publish 2 0; stale 5 0 gap"),
      ("6 1000000000 fill 7 12 3 end", ""),
      ("7 2000000000 snapshot more", ""),
      ("8 3000000000 add 1 buy 10 5 end", ""),
    ],
    at_end: "live; trade 6 1000000000 12 3; bid 10 5; publish 8 3000000000",
  )
}

test "a snapshot that's old, incomplete or contradictory doesn't end the silence" {
  expect_steps(0s, [
    ("1 0 snapshot end", "live; publish 1 0"),
    ("3 0 heartbeat end", "stale 3 0 gap"),
    ("1 0 snapshot end", ""),
    ("4 0 snapshot more", ""),
    ("6 0 add 1 buy 10 5 end", "stale 6 0 gap"),
    ("7 0 snapshot more", ""),
    ("8 0 cancel 1 end", "stale 8 0 unknown_order"),
  ])
}

test "a conflict makes the view stale, and loses no trade" {
  expect_steps(
    1s,
    [
      ("1 0 snapshot more", ""),
      ("2 0 add 1 buy 10 5 end", ""),
      ("3 0 fill 1 10 2 more", ""),
      ("4 0 fill 1 10 4 end", "live; bid 10 5; publish 2 0; stale 4 0 overfill"),
      ("5 0 snapshot end", ""),
    ],
    at_end: "live; trade 3 0 10 2; trade 4 0 10 4; publish 5 0",
  )
}

test "a snapshot of a live view brings out only the differences" {
  expect_steps(0s, [
    ("1 0 snapshot more", ""),
    ("2 0 add 1 buy 10 5 more", ""),
    ("3 0 add 2 sell 11 5 end", "live; bid 10 5; ask 11 5; publish 3 0"),
    ("4 0 snapshot more", ""),
    ("5 0 add 9 buy 10 5 end", "ask 11 0; publish 5 0"),
  ])
}

test "a repeat is ignored, and a restart of the numbering isn't" {
  expect_steps(0s, [
    ("7 5 heartbeat end", "stale 7 5 no_snapshot"),
    ("8 5 snapshot end", "live; publish 8 5"),
    ("9 6 trade 10 1 end", "trade 9 6 10 1; publish 9 6"),
    ("9 6 trade 10 1 end", ""),
    ("1:1 7 snapshot end", "stale 1:1 7 restart; live; publish 1:1 7"),
  ])
}

test "repeats from before a restart bring back neither its book nor its trades" {
  expect_steps(0s, [
    ("7 10 snapshot more", ""),
    ("8 10 add 1 buy 10 5 end", "live; bid 10 5; publish 8 10"),
    ("9 11 fill 1 10 1 end", "trade 9 11 10 1; bid 10 4; publish 9 11"),
    ("1:1 20 snapshot end", "stale 1:1 20 restart; live; publish 1:1 20"),
    ("7 10 snapshot more", ""),
    ("8 10 add 1 buy 10 5 end", ""),
    ("9 11 fill 1 10 1 end", ""),
    ("1:2 12 add 1 sell 12 1 end", "ask 12 1; publish 1:2 12"),
    ("1:3 5 add 2 sell 12 1 end", "ask 12 2; publish 1:3 5"),
  ])
}

test "after a restart, a gap shows whatever the old session's numbers and times were" {
  stamp = each("1:3 11", "1:10 11", "1:4 12")
  expect_steps(0s, [
    ("9 11 snapshot end", "live; publish 9 11"),
    ("1:1 20 snapshot end", "stale 1:1 20 restart; live; publish 1:1 20"),
    ("{stamp} add 2 buy 10 5 end", "stale {stamp} gap"),
  ])
}

test "a restart that doesn't raise the session is ambiguous, even after a wild time" {
  expect_steps(0s, [
    ("1 999 snapshot more", ""),
    ("2 10 add 1 buy 10 5 end", "live; bid 10 5; publish 2 10"),
    ("1 20 snapshot more", "stale 1 20 ambiguous"),
    ("2 20 add 7 buy 8 1 end", "stale 2 20 ambiguous"),
    ("3 21 add 8 buy 10 1 end", ""),
    ("4 22 snapshot end", "live; publish 4 22"),
  ])
}

test "a replay of the old session changes no level of the new book, and sends no trade again" {
  expect_steps(0s, [
    ("1 10 snapshot end", "live; publish 1 10"),
    ("2 11 add 1 buy 10 5 end", "bid 10 5; publish 2 11"),
    ("3 12 fill 1 10 1 end", "trade 3 12 10 1; bid 10 4; publish 3 12"),
    ("1:1 20 snapshot end", "stale 1:1 20 restart; live; publish 1:1 20"),
    ("1 10 snapshot end", ""),
    ("2 11 add 1 buy 10 5 end", ""),
    ("3 12 fill 1 10 1 end", ""),
    ("1:2 21 trade 9 1 end", "trade 1:2 21 9 1; publish 1:2 21"),
    ("1:3 22 snapshot end", ""),
  ])
}

test "a late message with the newest time doesn't let the repeats after it through" {
  expect_steps(0s, [
    ("1 0 snapshot end", "live; publish 1 0"),
    ("3 10 heartbeat end", "stale 3 10 gap"),
    ("4 11 trade 10 1 end", ""),
    ("2 12 heartbeat end", "stale 2 12 ambiguous"),
    ("3 10 heartbeat end", ""),
    ("4 11 trade 10 1 end", ""),
    ("5 13 snapshot end", "live; trade 4 11 10 1; publish 5 13"),
  ])
}

test "a message that a restart overtook is never joined to the new session" {
  expect_steps(0s, [
    ("1 10 snapshot end", "live; publish 1 10"),
    ("1:1 20 snapshot more", "stale 1:1 20 restart"),
    ("1:2 20 add 7 sell 12 1 end", "live; ask 12 1; publish 1:2 20"),
    (each("3 12 add 1 buy 10 5 end", "2 12 snapshot more"), ""),
    ("1:3 21 add 8 buy 9 1 end", "bid 9 1; publish 1:3 21"),
  ])
}

test "a second restart that keeps the session and sets the clock back shows at the last number" {
  expect_steps(0s, [
    ("2 10 snapshot end", "live; publish 2 10"),
    ("1:1 20 snapshot more", "stale 1:1 20 restart"),
    ("1:2 19 add 1 buy 10 5 end", "live; bid 10 5; publish 1:2 19"),
    ("1:1 5 snapshot more", ""),
    ("1:2 5 add 7 buy 8 1 end", "stale 1:2 5 ambiguous"),
    ("1:3 6 add 8 buy 10 1 end", ""),
  ])
}

test "a wild time on a restart's own message doesn't shut out later messages" {
  expect_steps(0s, [
    ("1 10 snapshot end", "live; publish 1 10"),
    ("1:1 999 snapshot end", "stale 1:1 999 restart; live; publish 1:1 999"),
    ("1:2 20 heartbeat end", ""),
    ("1:3 21 snapshot more", ""),
    ("1:4 21 add 1 buy 10 5 end", "bid 10 5; publish 1:4 21"),
  ])
}

test "a restart that a wild time hides makes the view stale at its first snapshot" {
  expect_steps(0s, [
    ("1 10 snapshot end", "live; publish 1 10"),
    ("2 999 add 1 buy 10 5 end", "bid 10 5; publish 2 999"),
    ("3 11 heartbeat end", ""),
    ("1 20 snapshot end", "stale 1 20 ambiguous"),
    ("2 21 heartbeat end", ""),
    ("4 23 add 2 buy 10 1 end", ""),
    ("5 24 snapshot end", "live; publish 5 24"),
  ])
}

test "repeats on a feed with a jittery clock leave the view live" {
  expect_steps(0s, [
    ("1 12 snapshot more", ""),
    ("2 11 add 1 buy 10 5 end", "live; bid 10 5; publish 2 11"),
    ("3 10 heartbeat end", ""),
    ("1 12 snapshot more", ""),
    ("2 11 add 1 buy 10 5 end", ""),
    ("4 13 cancel 1 end", "bid 10 0; publish 4 13"),
  ])
}

test "a restart with the clock set back doesn't put today's ask with yesterday's bid" {
  expect_steps(0s, [
    ("1:1 100 snapshot more", ""),
    ("1:2 100 add 1 buy 10 5 end", "live; bid 10 5; publish 1:2 100"),
    ("1:3 101 heartbeat end", ""),
    ("2:1 50 snapshot more", "stale 2:1 50 restart"),
    ("2:2 50 add 7 buy 20 1 end", "live; bid 20 1; publish 2:2 50"),
    ("2:4 52 add 8 sell 21 2 end", "stale 2:4 52 gap"),
  ])
}

test "a restart inside a snapshot doesn't join halves of two" {
  expect_steps(0s, [
    ("1:8 100 snapshot end", "live; publish 1:8 100"),
    ("2:1 200 snapshot more", "stale 2:1 200 restart"),
    ("2:2 200 add 1 buy 5 5 more", ""),
    ("3:1 50 snapshot more", "stale 3:1 50 restart"),
    ("3:2 50 add 7 buy 7 1 more", ""),
    ("3:3 101 add 8 buy 6 1 end", "live; bid 7 1; bid 6 1; publish 3:3 101"),
  ])
}

test "a higher session is a restart, whatever its number and time" {
  stamp = "2:{each(0, 7, 8, 9, 10)} {each(0, 5, 6)}"
  expect_steps(0s, [
    ("1:8 5 snapshot end", "live; publish 1:8 5"),
    ("{stamp} add 1 buy 10 5 end", "stale {stamp} restart"),
  ])
}

test "a gap shows at once, though the clock has gone back to before a restart" {
  expect_steps(0s, [
    ("1:8 100 snapshot end", "live; publish 1:8 100"),
    ("2:1 200 snapshot end", "stale 2:1 200 restart; live; publish 2:1 200"),
    ("2:3 90 add 2 buy 6 1 end", "stale 2:3 90 gap"),
  ])
}

test "the next message is taken, though the clock has gone back to before a restart" {
  expect_steps(0s, [
    ("1:8 100 snapshot end", "live; publish 1:8 100"),
    ("2:1 200 snapshot end", "stale 2:1 200 restart; live; publish 2:1 200"),
    ("2:2 90 trade 6 1 end", "trade 2:2 90 6 1; publish 2:2 90"),
    ("2:4 90 add 2 buy 6 1 end", "stale 2:4 90 gap"),
  ])
}

test "a late snapshot doesn't go live, though its time is the newest" {
  expect_steps(0s, [
    ("1 10 snapshot end", "live; publish 1 10"),
    ("3 11 heartbeat end", "stale 3 11 gap"),
    ("2 12 snapshot end", "stale 2 12 ambiguous"),
  ])
}

test "an ambiguous message doesn't let halves of two snapshots be joined" {
  expect_steps(0s, [
    ("1 10 snapshot more", ""),
    ("2 10 add 1 buy 5 5 more", ""),
    ("2 5 add 7 buy 7 1 more", "stale 2 5 ambiguous"),
    ("3 11 add 8 buy 6 1 end", ""),
    ("4 12 snapshot more", ""),
    ("5 12 add 8 buy 6 1 end", "live; bid 6 1; publish 5 12"),
  ])
}

test "after an ambiguous message, only a snapshot is known to begin an event" {
  expect_steps(0s, [
    ("1 10 snapshot end", "live; publish 1 10"),
    ("3 11 heartbeat end", "stale 3 11 gap"),
    ("2 12 snapshot end", "stale 2 12 ambiguous"),
    ("4 13 trade 9 1 end", ""),
    ("5 14 trade 9 2 end", ""),
    ("6 15 snapshot end", "live; trade 5 14 9 2; publish 6 15"),
  ])
}

test "an ambiguous message doesn't change the reason that the next one brings" {
  (line, reply) = each(
    ("3 11 trade 9 2 end", ""),
    ("3 11 snapshot end", "stale 3 11 unfinished_event; live; publish 3 11"),
    ("4 11 snapshot end", "stale 4 11 gap; live; publish 4 11"),
    ("1:3 11 snapshot end", "stale 1:3 11 restart; live; publish 1:3 11"),
  )

  expect_steps(0s, [
    ("1 10 snapshot end", "live; publish 1 10"),
    ("2 10 trade 9 1 more", ""),
    ("2 5 heartbeat end", "stale 2 5 ambiguous"),
    (line, reply),
  ])
}

test "the feed's first message is no restart, whatever its session" {
  expect_steps(0s, [("7:3 5 snapshot end", "live; publish 7:3 5")])
  expect_steps(0s, [("7:3 5 heartbeat end", "stale 7:3 5 no_snapshot")])
}

test "a restart that doesn't raise the session is never followed" {
  session = each("1", "2")
  expect_steps(0s, [
    ("2:8 100 snapshot end", "live; publish 2:8 100"),
    ("{session}:1 200 snapshot more", "stale {session}:1 200 ambiguous"),
    ("{session}:2 200 add 1 buy 5 5 end", "stale {session}:2 200 ambiguous"),
    ("3:1 200 snapshot end", "stale 3:1 200 restart; live; publish 3:1 200"),
  ])
}

test "a message that's ignored is counted, and is ambiguous just if the caller says so" {
  var filter = Filter.new(2, 1s)
  _ = filter.accept(message("1 10 snapshot end"))
  expect on_one_line(filter.ignore(Stamp { sequence: 3, time: 11 }, false)) == ""
  expect on_one_line(filter.ignore(Stamp { sequence: 0, time: 9 }, true))
    == "live; publish 1 10; stale 0 9 ambiguous"
  expect filter.ignored_count == 2
}

test "a prompt trade comes after the slice that it closes, and splits its own" {
  steps = [
    ("1 0 snapshot more", ""),
    ("2 0 add 1 buy 10 5 end", ""),
    ("3 1500 trade 9 1 end", "live; bid 10 5; publish 2 0; trade 3 1500 9 1; publish 3 1500"),
    ("4 1600 add 2 sell 11 1 end", ""),
    ("5 1700 fill 1 10 1 end", "trade 5 1700 10 1; bid 10 4; ask 11 1; publish 5 1700"),
    ("6 1800 amend 1 10 9 end", ""),
    ("7 1999 amend 1 10 5 end", ""),
    ("8 2000 heartbeat end", "bid 10 5; publish 7 1999"),
  ]
  expect_steps(1us, steps, prompt_trades: true)
}

test "a prompt trade waits for the end of its event" {
  steps = [
    ("1 0 snapshot more", ""),
    ("2 0 add 1 buy 10 5 end", ""),
    ("3 998 fill 1 10 5 more", ""),
    ("4 1000 trade 10 1 more", "live; bid 10 5; publish 2 0"),
    ("5 1001 heartbeat end", "trade 3 998 10 5; trade 4 1000 10 1; bid 10 0; publish 5 1001"),
  ]
  expect_steps(1us, steps, prompt_trades: true)
}

test "a prompt trade is dropped if its event is cut or never ends" {
  steps = [
    ("1 0 snapshot end", ""),
    ("2 0 trade 10 2 more", ""),
    ("4 0 trade 10 4 end", "live; publish 1 0; stale 4 0 gap"),
    ("5 0 snapshot end", ""),
    ("6 0 trade 10 6 more", ""),
  ]
  expect_steps(1s, steps, at_end: "live; publish 5 0", prompt_trades: true)
}

test "a prompt trade is held while the view is stale, and comes as the snapshot ends" {
  steps = [
    ("1 0 snapshot end", ""),
    ("2 0 fill 1 10 2 end", "live; publish 1 0; stale 2 0 unknown_order"),
    ("3 0 trade 10 3 end", ""),
    ("4 0 snapshot more", ""),
    ("5 0 add 1 buy 10 5 end", "live; trade 2 0 10 2; trade 3 0 10 3; bid 10 5; publish 5 0"),
  ]
  expect_steps(1s, steps, prompt_trades: true)
}

test "a snapshot that shows a restart brings out the held trades promptly too" {
  steps = [
    ("1 0 heartbeat end", "stale 1 0 no_snapshot"),
    ("2 0 trade 10 2 end", ""),
    ("1:1 0 snapshot end", "stale 1:1 0 restart; live; trade 2 0 10 2; publish 1:1 0"),
  ]
  expect_steps(1s, steps, prompt_trades: true)
}
