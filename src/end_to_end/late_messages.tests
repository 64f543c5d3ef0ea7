// Messages that arrive out of order, without `--wait` and then with it.
import server/scenarios { becomes_true, start_command }
import ../main { with_tool }
import ./expected { Warnings, expect_run }

test "a message that comes late doesn't mend its gap, and is counted" with scenarios {
  input = "1 0 snapshot end\n3 0 heartbeat end\n2 0 trade 10 1 end\n"
  expect_run("", input, ["live", "publish 1 0", "stale 3 0 gap"], Warnings { ignored: 1 })
}

test "with a wait, late messages are put back in order" with scenarios {
  input = """
    1 10 snapshot more
    3 10 add 2 buy 9 7 end
    2 10 add 1 buy 10 5 more
    6 30 add 3 sell 11 4 end
    5 20 fill 2 9 1 end
    4 20 fill 1 10 5 more
    """

  output = [
    "live", "bid 10 5", "bid 9 7", "publish 3 10", "trade 4 20 10 5", "trade 5 20 9 1", "bid 10 0",
    "bid 9 6", "publish 5 20", "ask 11 4", "publish 6 30",
  ]
  expect_run("--slice 0s --wait 1us", input, output, Warnings { late: 3 })
}

test "merged A and B lines read as one feed" with scenarios {
  input = """
    1 0 snapshot end
    1 0 snapshot end
    2 100 add 1 buy 10 5 end
    4 1200 fill 1 10 2 end
    2 100 add 1 buy 10 5 end
    4 1200 fill 1 10.0 2 end
    3 900 add 2 buy 10 1 end
    3 900 add 2 buy 10 1 end
    5 1300 cancel 2 end
    """

  output = ["live", "bid 10 6", "publish 3 900", "trade 4 1200 10 2", "bid 10 3", "publish 5 1300"]
  expect_run("--slice 1us --wait 5us", input, output, Warnings { ignored: 4, late: 1 })
}

test "a missing message is used until it's given up on, and then ignored" with scenarios {
  input = """
    1 0 snapshot end
    3 100 trade 10 3 end
    4 1099 heartbeat end
    2 1500 trade 10 2 end
    6 2000 heartbeat end
    7 3000 trade 10 7 end
    5 1900 trade 10 5 end
    8 3100 snapshot end
    """

  output = [
    "live", "publish 1 0", "trade 2 1500 10 2", "publish 2 1500", "trade 3 100 10 3",
    "publish 3 100", "stale 6 2000 gap", "live", "trade 7 3000 10 7", "publish 8 3100",
  ]
  expect_run("--slice 0s --wait 1us", input, output, Warnings { ignored: 1, late: 1 })
}

test "any waiting message's time can end a wait" with scenarios {
  input = """
    1 0 snapshot end
    3 9000 heartbeat end
    5 200 snapshot more
    7 900 add 2 sell 11 4 end
    8 1200 fill 2 11 1 end
    2 50 trade 10 9 end
    6 800 add 1 buy 10 5 more
    """

  output = [
    "live", "publish 1 0", "stale 3 9000 gap", "stale 5 200 gap", "live", "bid 10 5", "ask 11 4",
    "publish 7 900", "trade 8 1200 11 1", "ask 11 3", "publish 8 1200",
  ]
  expect_run("--slice 0s --wait 1us", input, output, Warnings { ignored: 1, late: 1 })
}

test "only so many messages may wait, and copies don't count" with scenarios {
  input = """
    1 10 snapshot end
    3 10 heartbeat end
    4 10 trade 10 4 end
    4 10 trade 10 4 end
    2 10 trade 10 2 end
    7 10 add 1 buy 10 5 end
    8 10 fill 1 10 1 end
    6 10 snapshot more
    5 10 trade 10 5 end
    """

  output = [
    "live", "publish 1 10", "trade 2 10 10 2", "publish 2 10", "trade 4 10 10 4", "publish 4 10",
    "stale 6 10 gap", "live", "bid 10 5", "publish 7 10", "trade 8 10 10 1", "bid 10 4",
    "publish 8 10",
  ]
  expect_run("--slice 0s --wait 1s --max-waiting 2", input, output, Warnings {
    ignored: 2,
    late: 2,
  })
}

test "a copy that differs from a waiting message is ambiguous, and ends every wait" with scenarios {
  input = """
    1 10 snapshot end
    3 12 snapshot more
    4 12 add 1 buy 10 5 more
    5 12 add 2 buy 9 1 more
    4 12 add 1 buy 10 6 more
    2 11 trade 10 2 end
    6 12 add 3 sell 11 1 end
    8 14 snapshot end
    5 13 heartbeat end
    """

  output = [
    "live",
    "publish 1 10",
    "stale 3 12 gap",
    "stale 4 12 ambiguous",
    "stale 8 14 gap",
    "live",
    "publish 8 14",
    "stale 5 13 ambiguous",
  ]
  expect_run("--slice 0s --wait 1s", input, output, Warnings { ignored: 3 })
}

test "the first of two copies that differ is believed, once a later message has been taken"
    with scenarios {
  input = """
    1 0 snapshot end
    2 1 add 1 buy 10 5 end
    3 2 heartbeat end
    2 1 add 1 buy 100 5 end
    """

  expect_run("--wait 5ms", input, ["live", "bid 10 5", "publish 3 2"], Warnings { ignored: 1 })
}

test "a restart and the end of the input end every wait" with scenarios {
  input = """
    1:1 10 snapshot more
    1:2 10 add 1 buy 10 5 end
    1:5 13 trade 10 5 end
    1:4 12 heartbeat end
    2:1 5 snapshot more
    2:3 5 add 8 sell 21 2 end
    1:3 11 cancel 1 end
    2:2 5 add 7 buy 20 1 more
    2:6 7 add 7 buy 20 1 end
    2:5 7 snapshot more
    """

  output = [
    "live",
    "bid 10 5",
    "publish 1:2 10",
    "stale 1:4 12 gap",
    "stale 2:1 5 restart",
    "live",
    "trade 1:5 13 10 5",
    "bid 20 1",
    "ask 21 2",
    "publish 2:3 5",
    "stale 2:5 7 gap",
    "live",
    "bid 20 1",
    "publish 2:6 7",
  ]
  expect_run("--wait 1s", input, output, Warnings { ignored: 1, late: 3 })
}

test "an unreadable line ends no wait" with scenarios {
  input = "1 0 snapshot end\n3 0 heartbeat more\n4 9000 heartbeat\n2 0 trade 10 1 end\n"
  expect_run("--wait 1us", input, ["live", "trade 2 0 10 1", "publish 2 0"], Warnings {
    unreadable: [(3, "expected the line to finish with end or more")],
    is_inside_event: true,
    late: 1,
  })
}

test "a live feed is answered as soon as it's settled, and silence ends no wait" with scenarios {
  with_tool(() => {
    process = start_command("--slice 0s --wait 1us")
    process.type_text("1 0 snapshot end\n3 0 add 1 buy 10 5 end\n")
    var expected = "live\npublish 1 0\n"
    expect becomes_true(1s, () => process.stdout() == expected)
    expect not becomes_true(5s, () => process.stdout() != expected)

    process.type_text("2 0 heartbeat end\n5 0 heartbeat end\n")
    expected.add("bid 10 5\npublish 3 0\n")
    expect becomes_true(1s, () => process.stdout() == expected)

    process.type_text("6 1000 heartbeat end\n")
    expected.add("stale 5 0 gap\n")
    expect becomes_true(1s, () => process.stdout() == expected)
    process.close_input()
    expect process.wait_for_exit(1s) == 0
  })
}
