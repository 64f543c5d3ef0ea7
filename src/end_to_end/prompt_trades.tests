// `--prompt-trades` publishes a trade without waiting for its slice to end.
import server/scenarios { becomes_true, start_command }
import ../main { with_tool }
import ./expected { Warnings, expect_run }

const opening_snapshot: Str = """
  1 0 snapshot more
  2 0 add 1 buy 100 10 more
  3 0 add 2 buy 99 30 more
  4 0 add 3 sell 101 20 end
  """

test "with prompt trades, a trade splits its slice" with scenarios {
  input = """
    {opening_snapshot}
    5 1000 add 4 sell 102 5 end
    6 1100 fill 1 100 4 end
    7 1200 amend 3 101 15 end
    8 1300 amend 3 101 12 end
    9 2000 heartbeat end
    """

  split = [
    "live", "bid 100 10", "bid 99 30", "ask 101 20", "publish 4 0", "trade 6 1100 100 4",
    "bid 100 6", "ask 102 5", "publish 6 1100", "ask 101 12", "publish 8 1300",
  ]
  expect_run("--prompt-trades --slice 1us", input, split)

  combined = [
    "live", "bid 100 10", "bid 99 30", "ask 101 20", "publish 4 0", "trade 6 1100 100 4",
    "bid 100 6", "ask 101 12", "ask 102 5", "publish 8 1300",
  ]
  expect_run("--slice 1us", input, combined)

  unsliced = [
    "live", "bid 100 10", "bid 99 30", "ask 101 20", "publish 4 0", "ask 102 5", "publish 5 1000",
    "trade 6 1100 100 4", "bid 100 6", "publish 6 1100", "ask 101 15", "publish 7 1200",
    "ask 101 12", "publish 8 1300",
  ]
  expect_run("--prompt-trades --slice 0s", input, unsliced)
  expect_run("--slice 0s", input, unsliced)
}

test "with prompt trades, a slice that ends with nothing new has no further publication"
    with scenarios {
  input = """
    {opening_snapshot}
    5 1000 trade 100.5 7 end
    6 1000 trade 100.5 7 end
    7 1500 heartbeat end
    8 2000 heartbeat end
    """

  output = [
    "live",
    "bid 100 10",
    "bid 99 30",
    "ask 101 20",
    "publish 4 0",
    "trade 5 1000 100.5 7",
    "publish 5 1000",
    "trade 6 1000 100.5 7",
    "publish 6 1000",
  ]
  expect_run("--prompt-trades --slice 1us", input, output)
}

test "a prompt trade can bring the first publication, and reveal a deeper level" with scenarios {
  input = """
    {opening_snapshot}
    5 10 fill 1 100 4 end
    6 20 fill 1 100 6 end
    7 30 add 4 buy 98 1 end
    """

  output = [
    "live", "trade 5 10 100 4", "bid 100 6", "ask 101 20", "publish 5 10", "trade 6 20 100 6",
    "bid 100 0", "bid 99 30", "publish 6 20",
  ]
  expect_run("--prompt-trades --depth 1", input, output)
}

test "what changes after a prompt trade is measured against what was last sent" with scenarios {
  input = """
    {opening_snapshot}
    5 1900 fill 3 101 5 end
    6 1999 add 4 sell 101 5 end
    7 2000 cancel 2 end
    """

  output = [
    "live", "bid 100 10", "bid 99 30", "ask 101 20", "publish 4 0", "trade 5 1900 101 5",
    "ask 101 15", "publish 5 1900", "ask 101 20", "publish 6 1999", "bid 99 0", "publish 7 2000",
  ]
  expect_run("--prompt-trades --slice 1us", input, output)
}

test "a prompt trade that has to wait is published when it's taken" with scenarios {
  input = """
    {opening_snapshot}
    6 1100 fill 1 100 4 end
    7 1200 cancel 2 end
    5 1000 add 4 buy 100 5 end
    6 1100 fill 1 100 4 end
    """

  output = [
    "live", "bid 100 10", "bid 99 30", "ask 101 20", "publish 4 0", "trade 6 1100 100 4",
    "bid 100 11", "publish 6 1100", "bid 99 0", "publish 7 1200",
  ]
  expect_run("--prompt-trades --slice 1us --wait 5ms", input, output, Warnings {
    ignored: 1,
    late: 1,
  })
}

test "a prompt trade is sent without another line having to arrive" with scenarios {
  with_tool(() => {
    process = start_command("--prompt-trades --wait 1s")
    process.type_text("1 0 snapshot end\n2 0 trade 10 2 end\n")
    var expected = "live\ntrade 2 0 10 2\npublish 2 0\n"
    expect becomes_true(1s, () => process.stdout() == expected)

    process.type_text("4 0 trade 10 4 end\n")
    expect not becomes_true(5s, () => process.stdout() != expected)

    process.type_text("3 0 heartbeat end\n")
    expected.add("trade 4 0 10 4\npublish 4 0\n")
    expect becomes_true(1s, () => process.stdout() == expected)
    process.close_input()
    expect process.wait_for_exit(1s) == 0 and process.stdout() == expected
  })
}
