// What makes the view stale, and what brings it back.
import server/scenarios
import ./expected { Warnings, expect_run }

test "strays of an earlier session are only counted, unless one has the newest time"
    with scenarios {
  input = """
    1:1 10 snapshot more
    1:2 10 add 1 buy 10 5 end
    1:3 12 fill 1 10 1 end
    2:1 20 snapshot more
    1:1 10 snapshot more
    1:2 10 add 1 buy 10 5 end
    2:2 20 add 7 sell 12 3 end
    1:3 12 fill 1 10 1 end
    1:4 13 cancel 1 end
    2:3 21 fill 7 12 1 end
    1:5 22 heartbeat end
    """

  output = [
    "live",
    "bid 10 5",
    "publish 1:2 10",
    "trade 1:3 12 10 1",
    "bid 10 4",
    "publish 1:3 12",
    "stale 2:1 20 restart",
    "live",
    "ask 12 3",
    "publish 2:2 20",
    "trade 2:3 21 12 1",
    "ask 12 2",
    "publish 2:3 21",
    "stale 1:5 22 ambiguous",
  ]
  expect_run("--slice 0s", input, output, Warnings { ignored: 5 })
}

test "a held trade keeps its own session across a restart" with scenarios {
  input = """
    1 10 snapshot more
    0:2 10 add 1 buy 10 5 end
    3 11 fill 1 10 2 end
    4 12 fill 1 10 1 more
    2027010701:5 13 fill 1 10 1 end
    2027010701:6 14 trade 10 7 end
    2027010702:1 15 snapshot more
    2027010702:2 15 add 1 sell 11 4 end
    """

  output = [
    "live",
    "trade 3 11 10 2",
    "bid 10 3",
    "publish 3 11",
    "stale 2027010701:5 13 restart",
    "stale 2027010702:1 15 restart",
    "live",
    "trade 2027010701:6 14 10 7",
    "ask 11 4",
    "publish 2027010702:2 15",
  ]
  expect_run("", input, output, Warnings { dropped: 2 })
}

test "an overfill or a duplicate order makes the view stale until a sound snapshot" with scenarios {
  input = """
    1 0 snapshot more
    2 0 add 1 buy 10 5 end
    3 1 fill 1 10 6 end
    4 2 snapshot more
    5 2 add 1 buy 10 1 more
    6 2 add 1 buy 9 1 end
    7 3 snapshot more
    8 3 add 1 buy 9 1 end
    """

  output = [
    "live",
    "bid 10 5",
    "publish 2 0",
    "stale 3 1 overfill",
    "stale 6 2 duplicate_order",
    "live",
    "trade 3 1 10 6",
    "bid 9 1",
    "publish 8 3",
  ]
  expect_run("--slice 0s", input, output)
}

test "one number that's too high shuts out the feed until that passes it" with scenarios {
  input = "1 0 snapshot end\n23 10 heartbeat end\n4 20 snapshot end\n24 30 snapshot end\n"
  output = [
    "live",
    "publish 1 0",
    "stale 23 10 gap",
    "stale 4 20 ambiguous",
    "live",
    "publish 24 30",
  ]
  expect_run("", input, output, Warnings { ignored: 1 })
}
