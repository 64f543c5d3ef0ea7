// A line that can't be read is reported and skipped.
import server/scenarios
import ./expected { Warnings, expect_run }

test "a line that can't be read is reported, and leaves a gap" with scenarios {
  input = "1 0 snapshot end\n2 0 add 1 buy ten 5 end\n3 0 add 2 buy 9 1 end\n"
  expect_run("", input, ["live", "publish 1 0", "stale 3 0 gap"], Warnings {
    unreadable: [(2, "expected a price, with at most 9 decimal places")],
  })
}

test "a comment with more text after a CR is an unreadable line" with scenarios {
  problem = Text("a comment has text after a CR, which doesn't end a line")
  whole_feed = "# day\r1 0 snapshot end\r2 1 trade 1 1 end\r\n"
  expect_run("", whole_feed, [], Warnings { unreadable: [(1, problem)] })

  one_message = "1 0 snapshot end\n  # note\r2 1 trade 1 1 end\n3 2 snapshot end\n"
  output = ["live", "publish 1 0", "stale 3 2 gap", "live", "publish 3 2"]
  expect_run("", one_message, output, Warnings { unreadable: [(2, problem)] })

  harmless = "# day\r\n# twice converted\r \t\r\n1 0 snapshot end\r\n2 1 trade 1 1 end\r\n# done\r"
  expect_run("", harmless, ["live", "trade 2 1 1 1", "publish 2 1"])
}

test "a line with a bad session is reported, and starts no session" with scenarios {
  input = """
    07:1 10 snapshot end
    :2 11 heartbeat end
    7: 11 heartbeat end
    a:2 11 heartbeat end
    7:2:1 11 heartbeat end
    -8:2 11 heartbeat end
    9223372036854775808:2 11 heartbeat end
    7:2 12 add 1 buy 10 5 end
    9223372036854775807:1 13 snapshot end
    """

  output = [
    "live",
    "publish 7:1 10",
    "bid 10 5",
    "publish 7:2 12",
    "stale 9223372036854775807:1 13 restart",
    "live",
    "publish 9223372036854775807:1 13",
  ]
  unreadable = List.filled_by(6, at => (at + 2, Text("expected a sequence number")))
  expect_run("--slice 0s", input, output, Warnings { unreadable })
}
