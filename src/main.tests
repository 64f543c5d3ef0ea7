// These tests run the real main on a simulated machine.
import server/scenarios { CommandResult, becomes_true, run_command, start_command }
import ./end_to_end/expected { Warnings, expect_run }

const small_feed: Str = """
  # A book with two bids.
  1 0 snapshot more
  2 0 add 1 buy 10 5 more
  3 0 add 2 buy 9 1 end

  4 99999999 amend 1 10 4 end
  5 100000000 cancel 1 end
  """

pub fn with_tool(scene: fn()) {
  scenarios.run(main, autostart: false, files: [("feed", small_feed)], scene)
}

test "the feed comes from a file or standard input" with scenarios {
  with_tool(() => {
    expected = CommandResult {
      stdout: "live\nbid 10 4\nbid 9 1\npublish 4 99999999\nbid 10 0\npublish 5 100000000\n",
    }

    expect run_command("feed") == expected
    expect run_command("", input: small_feed) == expected
    expect run_command("-", input: small_feed.replace("\n", "\r\n")) == expected
    expect run_command("") == CommandResult {}
  })
}

test "a byte-order mark is dropped, but only at the start" with scenarios {
  with_tool(() => {
    expect run_command("", input: "\u{feff}{small_feed}") == run_command("feed")
    expect run_command("", input: "\n\u{feff}{small_feed}").exit_code == 1
  })
}

const example_feed: [u8] = embed "../examples/feed.txt"

test "the example in README.md" with scenarios {
  output = [
    "live",
    "bid 100.25 10",
    "ask 100.5 20",
    "publish 4 0",
    "trade 5 1200 100.25 4",
    "trade 6 1200 100.25 6",
    "bid 100.25 0",
    "bid 100 30",
    "publish 8 1400",
    "stale 10 2500 gap",
    "live",
    "bid 100 25",
    "ask 100.5 15",
    "publish 13 3000",
  ]
  expect_run("--depth 1 --slice 1us", example_feed, output)
}

test "the depth and the slice can be chosen" with scenarios {
  with_tool(() => {
    expect run_command("feed --depth 1 --slice 1s")
      == CommandResult { stdout: "live\nbid 9 1\npublish 5 100000000\n" }
    expect run_command("feed -d 1 -s 0s").stdout.count("publish") == 3
  })
}

test "a wrong option or a missing file exits with 2" with scenarios {
  with_tool(() => {
    for arguments in [
      "feed --depth 0", "feed --slice=-1s", "feed --slice 5", "feed --slice 500ns",
    ] {
      result = run_command(arguments)
      expect result.exit_code == 2 and result.stdout == ""
    }

    expect run_command("x")
      == CommandResult { exit_code: 2, stderr: "toplevels: \"x\": no such file or folder\n" }
  })
}

test "a wrong wait or limit on waiting exits with 2" with scenarios {
  with_tool(() => {
    for (option, value) in [
      ("--wait", "-1s"),
      ("--wait", "5"),
      ("--wait", "500ns"),
      ("--max-waiting", "0"),
      ("--max-waiting", "-1"),
      ("--max-waiting", "1.5"),
    ] {
      result = run_command("feed {option}={value}")
      expect result.exit_code == 2 and result.stdout == "" and result.stderr.contains(option)
    }

    expect run_command("feed --wait 1ms --max-waiting 0").exit_code == 2
  })
}

test "a line that can't be read is reported, and leaves a gap" with scenarios {
  input = "1 0 snapshot end\n2 0 add 1 buy ten 5 end\n3 0 add 2 buy 9 1 end\n"
  expect_run("", input, ["live", "publish 1 0", "stale 3 0 gap"], Warnings {
    unreadable: [(2, "expected a price, with at most 9 decimal places")],
  })
}

test "a comment with more text after a CR is an unreadable line" with scenarios {
  problem = Text("a comment has text after a CR, which doesn't end a line")
  whole_feed = "# day\r1 0 snapshot end\r2 1 trade 1 1 end\r\n"
  expect_run("", whole_feed, [], Warnings { unreadable: [(1, problem)] })

  one_message = "1 0 snapshot end\n  # note\r2 1 trade 1 1 end\n3 2 snapshot end\n"
  output = ["live", "publish 1 0", "stale 3 2 gap", "live", "publish 3 2"]
  expect_run("", one_message, output, Warnings { unreadable: [(2, problem)] })

  harmless = "# day\r\n# twice converted\r \t\r\n1 0 snapshot end\r\n2 1 trade 1 1 end\r\n# done\r"
  expect_run("", harmless, ["live", "trade 2 1 1 1", "publish 2 1"])
}

test "what the end of the input leaves unpublished is reported" with scenarios {
  unfinished = "1 0 snapshot end\n2 0 trade 10 1 more\n"
  expect_run("", unfinished, ["live", "publish 1 0"], Warnings {
    is_inside_event: true,
    dropped: 1,
  })

  never_live = "1 0 heartbeat end\n2 0 trade 10 1 end\n"
  expect_run("", never_live, ["stale 1 0 no_snapshot"], Warnings { held: 1 })
}

test "a message that comes late doesn't mend its gap, and is counted" with scenarios {
  input = "1 0 snapshot end\n3 0 heartbeat end\n2 0 trade 10 1 end\n"
  expect_run("", input, ["live", "publish 1 0", "stale 3 0 gap"], Warnings { ignored: 1 })
}

test "strays of an earlier session are only counted, unless one has the newest time"
    with scenarios {
  input = """
    1:1 10 snapshot more
    1:2 10 add 1 buy 10 5 end
    1:3 12 fill 1 10 1 end
    2:1 20 snapshot more
    1:1 10 snapshot more
    1:2 10 add 1 buy 10 5 end
    2:2 20 add 7 sell 12 3 end
    1:3 12 fill 1 10 1 end
    1:4 13 cancel 1 end
    2:3 21 fill 7 12 1 end
    1:5 22 heartbeat end
    """

  output = [
    "live",
    "bid 10 5",
    "publish 1:2 10",
    "trade 1:3 12 10 1",
    "bid 10 4",
    "publish 1:3 12",
    "stale 2:1 20 restart",
    "live",
    "ask 12 3",
    "publish 2:2 20",
    "trade 2:3 21 12 1",
    "ask 12 2",
    "publish 2:3 21",
    "stale 1:5 22 ambiguous",
  ]
  expect_run("--slice 0s", input, output, Warnings { ignored: 5 })
}

test "a held trade keeps its own session across a restart" with scenarios {
  input = """
    1 10 snapshot more
    0:2 10 add 1 buy 10 5 end
    3 11 fill 1 10 2 end
    4 12 fill 1 10 1 more
    2027010701:5 13 fill 1 10 1 end
    2027010701:6 14 trade 10 7 end
    2027010702:1 15 snapshot more
    2027010702:2 15 add 1 sell 11 4 end
    """

  output = [
    "live",
    "trade 3 11 10 2",
    "bid 10 3",
    "publish 3 11",
    "stale 2027010701:5 13 restart",
    "stale 2027010702:1 15 restart",
    "live",
    "trade 2027010701:6 14 10 7",
    "ask 11 4",
    "publish 2027010702:2 15",
  ]
  expect_run("", input, output, Warnings { dropped: 2 })
}

test "a line with a bad session is reported, and starts no session" with scenarios {
  input = """
    07:1 10 snapshot end
    :2 11 heartbeat end
    7: 11 heartbeat end
    a:2 11 heartbeat end
    7:2:1 11 heartbeat end
    -8:2 11 heartbeat end
    9223372036854775808:2 11 heartbeat end
    7:2 12 add 1 buy 10 5 end
    9223372036854775807:1 13 snapshot end
    """

  output = [
    "live",
    "publish 7:1 10",
    "bid 10 5",
    "publish 7:2 12",
    "stale 9223372036854775807:1 13 restart",
    "live",
    "publish 9223372036854775807:1 13",
  ]
  unreadable = List.filled_by(6, at => (at + 2, Text("expected a sequence number")))
  expect_run("--slice 0s", input, output, Warnings { unreadable })
}

test "a live feed is answered as it arrives" with scenarios {
  with_tool(() => {
    process = start_command("--slice 1us")
    process.type_text("1 0 snapshot end\n2 1000 heartbeat end\n")
    expect becomes_true(1s, () => process.stdout() == "live\npublish 1 0\n")
    process.type_text("4 1000 heartbeat end\n")
    expect becomes_true(1s, () => process.stdout() == "live\npublish 1 0\nstale 4 1000 gap\n")
    process.close_input()
    expect process.wait_for_exit(1s) == 0
  })
}

test "a trade that follows a gap is counted as dropped, and a held one isn't" with scenarios {
  input = "1 0 snapshot end\n3 10 trade 100 4 end\n4 20 trade 100 5 end\n5 30 snapshot end\n"
  output = ["live", "publish 1 0", "stale 3 10 gap", "live", "trade 4 20 100 5", "publish 5 30"]
  expect_run("", input, output, Warnings { dropped: 1 })
}

test "trades are counted as dropped if a snapshot or the input's end cuts their event"
    with scenarios {
  input = """
    1 0 snapshot more
    2 0 add 1 buy 100 10 end
    3 10 fill 1 100 4 more
    4 10 trade 100 2 more
    5 20 snapshot more
    6 20 add 1 buy 100 6 end
    7 30 fill 1 100 1 end
    8 40 fill 1 100 2 more
    """

  output = [
    "live",
    "bid 100 10",
    "publish 2 0",
    "stale 5 20 unfinished_event",
    "live",
    "trade 7 30 100 1",
    "bid 100 5",
    "publish 7 30",
  ]
  expect_run("--prompt-trades", input, output, Warnings { is_inside_event: true, dropped: 3 })
}

test "a copy of a dropped trade isn't counted again" with scenarios {
  input = """
    1 0 snapshot end
    3 20 trade 100 3 more
    3 20 trade 100 3 more
    2 10 trade 100 2 end
    5 40 trade 100 5 end
    5 40 trade 100 5 end
    6 50 trade 100 6 end
    """

  output = ["live", "trade 2 10 100 2", "publish 2 10", "stale 5 40 gap"]
  expect_run("--wait 5ms", input, output, Warnings { ignored: 2, held: 1, late: 1, dropped: 2 })
}

test "the feed's start and a restart drop trades, and a contradiction doesn't" with scenarios {
  input = """
    1:1 0 trade 100 1 end
    1:2 10 snapshot end
    1:3 20 fill 9 100 3 end
    1:4 30 trade 100 4 more
    2:1 40 snapshot end
    """

  output = [
    "stale 1:1 0 no_snapshot",
    "live",
    "publish 1:2 10",
    "stale 1:3 20 unknown_order",
    "stale 2:1 40 restart",
    "live",
    "trade 1:3 20 100 3",
    "publish 2:1 40",
  ]
  expect_run("", input, output, Warnings { dropped: 2 })
}

const merged_feed: [u8] = embed "../examples/merged.txt"

test "the example of merged lines in README.md" with scenarios {
  output = ["live", "trade 4 1500000 100 4", "bid 100 6", "ask 100.5 20", "publish 4 1500000"]
  expect_run("--wait 5ms", merged_feed, output, Warnings { ignored: 3, late: 1 })
}

test "with a wait, late messages are put back in order" with scenarios {
  input = """
    1 10 snapshot more
    3 10 add 2 buy 9 7 end
    2 10 add 1 buy 10 5 more
    6 30 add 3 sell 11 4 end
    5 20 fill 2 9 1 end
    4 20 fill 1 10 5 more
    """

  output = [
    "live", "bid 10 5", "bid 9 7", "publish 3 10", "trade 4 20 10 5", "trade 5 20 9 1", "bid 10 0",
    "bid 9 6", "publish 5 20", "ask 11 4", "publish 6 30",
  ]
  expect_run("--slice 0s --wait 1us", input, output, Warnings { late: 3 })
}

test "a missing message is used until it's given up on, and then ignored" with scenarios {
  input = """
    1 0 snapshot end
    3 100 trade 10 3 end
    4 1099 heartbeat end
    2 1500 trade 10 2 end
    6 2000 heartbeat end
    7 3000 trade 10 7 end
    5 1900 trade 10 5 end
    8 3100 snapshot end
    """

  output = [
    "live", "publish 1 0", "trade 2 1500 10 2", "publish 2 1500", "trade 3 100 10 3",
    "publish 3 100", "stale 6 2000 gap", "live", "trade 7 3000 10 7", "publish 8 3100",
  ]
  expect_run("--slice 0s --wait 1us", input, output, Warnings { ignored: 1, late: 1 })
}

test "merged A and B lines read as one feed" with scenarios {
  input = """
    1 0 snapshot end
    1 0 snapshot end
    2 100 add 1 buy 10 5 end
    4 1200 fill 1 10 2 end
    2 100 add 1 buy 10 5 end
    4 1200 fill 1 10.0 2 end
    3 900 add 2 buy 10 1 end
    3 900 add 2 buy 10 1 end
    5 1300 cancel 2 end
    """

  output = ["live", "bid 10 6", "publish 3 900", "trade 4 1200 10 2", "bid 10 3", "publish 5 1300"]
  expect_run("--slice 1us --wait 5us", input, output, Warnings { ignored: 4, late: 1 })
}

test "any waiting message's time can end a wait" with scenarios {
  input = """
    1 0 snapshot end
    3 9000 heartbeat end
    5 200 snapshot more
    7 900 add 2 sell 11 4 end
    8 1200 fill 2 11 1 end
    2 50 trade 10 9 end
    6 800 add 1 buy 10 5 more
    """

  output = [
    "live", "publish 1 0", "stale 3 9000 gap", "stale 5 200 gap", "live", "bid 10 5", "ask 11 4",
    "publish 7 900", "trade 8 1200 11 1", "ask 11 3", "publish 8 1200",
  ]
  expect_run("--slice 0s --wait 1us", input, output, Warnings { ignored: 1, late: 1 })
}

test "only so many messages may wait, and copies don't count" with scenarios {
  input = """
    1 10 snapshot end
    3 10 heartbeat end
    4 10 trade 10 4 end
    4 10 trade 10 4 end
    2 10 trade 10 2 end
    7 10 add 1 buy 10 5 end
    8 10 fill 1 10 1 end
    6 10 snapshot more
    5 10 trade 10 5 end
    """

  output = [
    "live", "publish 1 10", "trade 2 10 10 2", "publish 2 10", "trade 4 10 10 4", "publish 4 10",
    "stale 6 10 gap", "live", "bid 10 5", "publish 7 10", "trade 8 10 10 1", "bid 10 4",
    "publish 8 10",
  ]
  expect_run("--slice 0s --wait 1s --max-waiting 2", input, output, Warnings {
    ignored: 2,
    late: 2,
  })
}

test "a copy that differs from a waiting message is ambiguous, and ends every wait" with scenarios {
  input = """
    1 10 snapshot end
    3 12 snapshot more
    4 12 add 1 buy 10 5 more
    5 12 add 2 buy 9 1 more
    4 12 add 1 buy 10 6 more
    2 11 trade 10 2 end
    6 12 add 3 sell 11 1 end
    8 14 snapshot end
    5 13 heartbeat end
    """

  output = [
    "live",
    "publish 1 10",
    "stale 3 12 gap",
    "stale 4 12 ambiguous",
    "stale 8 14 gap",
    "live",
    "publish 8 14",
    "stale 5 13 ambiguous",
  ]
  expect_run("--slice 0s --wait 1s", input, output, Warnings { ignored: 3 })
}

test "a restart and the end of the input end every wait" with scenarios {
  input = """
    1:1 10 snapshot more
    1:2 10 add 1 buy 10 5 end
    1:5 13 trade 10 5 end
    1:4 12 heartbeat end
    2:1 5 snapshot more
    2:3 5 add 8 sell 21 2 end
    1:3 11 cancel 1 end
    2:2 5 add 7 buy 20 1 more
    2:6 7 add 7 buy 20 1 end
    2:5 7 snapshot more
    """

  output = [
    "live",
    "bid 10 5",
    "publish 1:2 10",
    "stale 1:4 12 gap",
    "stale 2:1 5 restart",
    "live",
    "trade 1:5 13 10 5",
    "bid 20 1",
    "ask 21 2",
    "publish 2:3 5",
    "stale 2:5 7 gap",
    "live",
    "bid 20 1",
    "publish 2:6 7",
  ]
  expect_run("--wait 1s", input, output, Warnings { ignored: 1, late: 3 })
}

test "an unreadable line ends no wait, and the count of late messages comes last" with scenarios {
  input = "1 0 snapshot end\n3 0 heartbeat more\n4 9000 heartbeat\n2 0 trade 10 1 end\n"
  expect_run("--wait 1us", input, ["live", "trade 2 0 10 1", "publish 2 0"], Warnings {
    unreadable: [(3, "expected the line to finish with end or more")],
    is_inside_event: true,
    late: 1,
  })
}

test "a live feed is answered as soon as it's settled, and silence ends no wait" with scenarios {
  with_tool(() => {
    process = start_command("--slice 0s --wait 1us")
    process.type_text("1 0 snapshot end\n3 0 add 1 buy 10 5 end\n")
    var expected = "live\npublish 1 0\n"
    expect becomes_true(1s, () => process.stdout() == expected)
    expect not becomes_true(5s, () => process.stdout() != expected)

    process.type_text("2 0 heartbeat end\n5 0 heartbeat end\n")
    expected.add("bid 10 5\npublish 3 0\n")
    expect becomes_true(1s, () => process.stdout() == expected)

    process.type_text("6 1000 heartbeat end\n")
    expected.add("stale 5 0 gap\n")
    expect becomes_true(1s, () => process.stdout() == expected)
    process.close_input()
    expect process.wait_for_exit(1s) == 0
  })
}

const opening_snapshot: Str = """
  1 0 snapshot more
  2 0 add 1 buy 100 10 more
  3 0 add 2 buy 99 30 more
  4 0 add 3 sell 101 20 end
  """

test "with prompt trades, a trade splits its slice" with scenarios {
  input = """
    {opening_snapshot}
    5 1000 add 4 sell 102 5 end
    6 1100 fill 1 100 4 end
    7 1200 amend 3 101 15 end
    8 1300 amend 3 101 12 end
    9 2000 heartbeat end
    """

  split = [
    "live", "bid 100 10", "bid 99 30", "ask 101 20", "publish 4 0", "trade 6 1100 100 4",
    "bid 100 6", "ask 102 5", "publish 6 1100", "ask 101 12", "publish 8 1300",
  ]
  expect_run("--prompt-trades --slice 1us", input, split)

  combined = [
    "live", "bid 100 10", "bid 99 30", "ask 101 20", "publish 4 0", "trade 6 1100 100 4",
    "bid 100 6", "ask 101 12", "ask 102 5", "publish 8 1300",
  ]
  expect_run("--slice 1us", input, combined)

  unsliced = [
    "live", "bid 100 10", "bid 99 30", "ask 101 20", "publish 4 0", "ask 102 5", "publish 5 1000",
    "trade 6 1100 100 4", "bid 100 6", "publish 6 1100", "ask 101 15", "publish 7 1200",
    "ask 101 12", "publish 8 1300",
  ]
  expect_run("--prompt-trades --slice 0s", input, unsliced)
  expect_run("--slice 0s", input, unsliced)
}

test "with prompt trades, a slice that ends with nothing new has no further publication"
    with scenarios {
  input = """
    {opening_snapshot}
    5 1000 trade 100.5 7 end
    6 1000 trade 100.5 7 end
    7 1500 heartbeat end
    8 2000 heartbeat end
    """

  output = [
    "live",
    "bid 100 10",
    "bid 99 30",
    "ask 101 20",
    "publish 4 0",
    "trade 5 1000 100.5 7",
    "publish 5 1000",
    "trade 6 1000 100.5 7",
    "publish 6 1000",
  ]
  expect_run("--prompt-trades --slice 1us", input, output)
}

test "a prompt trade can bring the first publication, and reveal a deeper level" with scenarios {
  input = """
    {opening_snapshot}
    5 10 fill 1 100 4 end
    6 20 fill 1 100 6 end
    7 30 add 4 buy 98 1 end
    """

  output = [
    "live", "trade 5 10 100 4", "bid 100 6", "ask 101 20", "publish 5 10", "trade 6 20 100 6",
    "bid 100 0", "bid 99 30", "publish 6 20",
  ]
  expect_run("--prompt-trades --depth 1", input, output)
}

test "what changes after a prompt trade is measured against what was last sent" with scenarios {
  input = """
    {opening_snapshot}
    5 1900 fill 3 101 5 end
    6 1999 add 4 sell 101 5 end
    7 2000 cancel 2 end
    """

  output = [
    "live", "bid 100 10", "bid 99 30", "ask 101 20", "publish 4 0", "trade 5 1900 101 5",
    "ask 101 15", "publish 5 1900", "ask 101 20", "publish 6 1999", "bid 99 0", "publish 7 2000",
  ]
  expect_run("--prompt-trades --slice 1us", input, output)
}

test "a prompt trade that has to wait is published when it's taken" with scenarios {
  input = """
    {opening_snapshot}
    6 1100 fill 1 100 4 end
    7 1200 cancel 2 end
    5 1000 add 4 buy 100 5 end
    6 1100 fill 1 100 4 end
    """

  output = [
    "live", "bid 100 10", "bid 99 30", "ask 101 20", "publish 4 0", "trade 6 1100 100 4",
    "bid 100 11", "publish 6 1100", "bid 99 0", "publish 7 1200",
  ]
  expect_run("--prompt-trades --slice 1us --wait 5ms", input, output, Warnings {
    ignored: 1,
    late: 1,
  })
}

test "a prompt trade is sent without another line having to arrive" with scenarios {
  with_tool(() => {
    process = start_command("--prompt-trades --wait 1s")
    process.type_text("1 0 snapshot end\n2 0 trade 10 2 end\n")
    var expected = "live\ntrade 2 0 10 2\npublish 2 0\n"
    expect becomes_true(1s, () => process.stdout() == expected)

    process.type_text("4 0 trade 10 4 end\n")
    expect not becomes_true(5s, () => process.stdout() != expected)

    process.type_text("3 0 heartbeat end\n")
    expected.add("trade 4 0 10 4\npublish 4 0\n")
    expect becomes_true(1s, () => process.stdout() == expected)
    process.close_input()
    expect process.wait_for_exit(1s) == 0 and process.stdout() == expected
  })
}

test "--prompt-trades is in the help, and takes no value" with scenarios {
  with_tool(() => {
    expect run_command("--help").stdout.contains("--prompt-trades")
    expect run_command("--prompt-trades feed") == run_command("feed")
    expect run_command("feed --prompt-trades=true").exit_code == 2
  })
}
