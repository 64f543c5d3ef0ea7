// What each kind of message does to the levels that are published, on a feed with no faults.
import server/scenarios
import ./expected { expect_run }

test "prices are exact, a total may be larger than any order, and a crossed book stays crossed"
    with scenarios {
  input = """
    1 0 snapshot more
    2 0 add 1 buy -0.50 9223372036854775807 more
    3 0 add 2 buy -0.5 9223372036854775807 more
    4 0 add 3 buy 0.000000001 1 more
    5 0 add 18446744073709551615 sell -1.000 2 end
    """

  output = ["live", "bid 0.000000001 1", "bid -0.5 18446744073709551614", "ask -1 2", "publish 5 0"]
  expect_run("", input, output)
}

test "a trade changes no level, a fill its order's, and a snapshot only those that differ"
    with scenarios {
  input = """
    1 0 snapshot more
    2 0 add 1 buy 10 5 more
    3 0 add 2 sell 11 5 end
    4 1 trade 10.5 1 end
    5 2 heartbeat end
    6 3 fill 1 9.5 2 end
    7 4 snapshot more
    8 4 add 9 buy 10 3 end
    9 5 heartbeat end
    10 6 snapshot end
    """

  output = [
    "live", "bid 10 5", "ask 11 5", "publish 3 0", "trade 4 1 10.5 1", "publish 4 1",
    "trade 6 3 9.5 2", "bid 10 3", "publish 6 3", "ask 11 0", "publish 8 4", "bid 10 0",
    "publish 10 6",
  ]
  expect_run("--slice 0s", input, output)
}

test "a heartbeat's end or more counts like any other message's" with scenarios {
  input = """
    1 0 snapshot more
    2 0 heartbeat more
    3 0 add 1 buy 100 10 more
    4 1 heartbeat end
    5 1 add 2 buy 101 1 end
    """

  expect_run("--slice 0s", input, ["live", "bid 100 10", "publish 4 1", "bid 101 1", "publish 5 1"])
}
