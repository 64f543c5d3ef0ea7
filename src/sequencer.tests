import ./helpers { after_steps }

fn with_wait(wait: Duration, max_waiting: Capacity = 9) -> Sequencer {
  Sequencer.new(Filter.new(2, 0s), Limits { wait, max_waiting })
}

test "a late message brings out those that follow on from it, whatever its own time" {
  sequencer = after_steps(with_wait(1us), [
    ("1 0 snapshot end", "live; publish 1 0"),
    ("4 0 add 2 buy 9 1 end", ""),
    ("3 999 add 1 buy 10 5 more", ""),
    ("2 5000 trade 10 1 end", "trade 2 5000 10 1; publish 2 5000; bid 10 5; bid 9 1; publish 4 0"),
  ])
  expect sequencer.late_count == 2
}

test "a wait ends just at its length, and messages beyond a further gap keep waiting" {
  sequencer = after_steps(with_wait(1us), [
    ("1 0 snapshot end", "live; publish 1 0"),
    ("3 100 heartbeat end", ""),
    ("4 1099 heartbeat end", ""),
    ("6 1100 snapshot end", "stale 3 100 gap"),
    ("2 50 trade 10 1 end", ""),
    ("5 1100 heartbeat end", "live; publish 6 1100"),
  ])
  expect sequencer.late_count == 1 and sequencer.filter.ignored_count == 1
}

test "a wait is measured from any waiting message's time to the arriving one's" {
  _ = after_steps(
    with_wait(1us),
    [
      ("1 0 snapshot end", "live; publish 1 0"),
      ("3 9000 heartbeat end", ""),
      ("5 200 heartbeat end", ""),
      ("7 1200 heartbeat end", "stale 3 9000 gap; stale 5 200 gap"),
    ],
    at_end: "stale 7 1200 gap",
  )
}

test "the lowest message is taken when one too many wait, even if it has just arrived" {
  sequencer = after_steps(with_wait(1s, max_waiting: 1), [
    ("1 0 snapshot end", "live; publish 1 0"),
    ("6 0 snapshot end", ""),
    ("2 0 heartbeat end", ""),
    ("4 0 heartbeat end", "stale 4 0 gap"),
    ("5 0 heartbeat end", "live; publish 6 0"),
  ])
  expect sequencer.late_count == 3
}

test "a copy of a taken or a waiting message is counted, and ends no wait" {
  sequencer = after_steps(with_wait(1us), [
    ("1 9000 snapshot end", "live; publish 1 9000"),
    ("4 9000 heartbeat end", ""),
    ("3 0 heartbeat end", ""),
    ("1 9000 snapshot end", ""),
    ("4 9000 heartbeat end", ""),
    ("3 0 heartbeat end", ""),
    ("2 0 heartbeat end", ""),
  ])
  expect sequencer.late_count == 2 and sequencer.filter.ignored_count == 3
}

test "a stray is judged against the messages that were taken when it arrived" {
  _ = after_steps(with_wait(1us), [
    ("2:1 10 snapshot end", "live; publish 2:1 10"),
    ("2:3 20 heartbeat end", ""),
    ("1:3 10 cancel 1 end", ""),
    ("1:3 11 cancel 1 end", "stale 2:3 20 gap; stale 1:3 11 ambiguous"),
  ])
}

test "a restart ends every wait, and neither it nor the feed's first message waits" {
  sequencer = after_steps(with_wait(1us), [
    ("5 0 heartbeat end", "stale 5 0 no_snapshot"),
    ("4 0 snapshot end", ""),
    ("9 0 heartbeat end", ""),
    ("7 0 heartbeat end", ""),
    ("1:7 0 heartbeat end", "stale 7 0 gap; stale 9 0 gap; stale 1:7 0 restart"),
    ("1:6 0 snapshot end", ""),
  ])
  expect sequencer.late_count == 1 and sequencer.filter.ignored_count == 2
}

test "the highest numbers and times don't overflow, and nor does the longest wait" {
  most = Int.max_value()
  _ = after_steps(
    with_wait(Duration.from_seconds(most), max_waiting: most),
    [
      ("0 0 snapshot end", "live; publish 0 0"),
      ("2 0 heartbeat end", ""),
      ("{most} {most} heartbeat end", ""),
      ("1 0 heartbeat end", ""),
    ],
    at_end: "stale {most} {most} gap",
  )
}
