// These tests run the real main on a simulated machine.
import server/scenarios { CommandResult, becomes_true, run_command, start_command }
import ./end_to_end/expected { Warnings, expect_run }

const small_feed: Str = """
  # A book with two bids.
  1 0 snapshot more
  2 0 add 1 buy 10 5 more
  3 0 add 2 buy 9 1 end

  4 99999999 amend 1 10 4 end
  5 100000000 cancel 1 end
  """

pub fn with_tool(scene: fn()) {
  scenarios.run(main, autostart: false, files: [("feed", small_feed)], scene)
}

test "the feed comes from a file or standard input" with scenarios {
  with_tool(() => {
    expected = CommandResult {
      stdout: "live\nbid 10 4\nbid 9 1\npublish 4 99999999\nbid 10 0\npublish 5 100000000\n",
    }

    expect run_command("feed") == expected
    expect run_command("", input: small_feed) == expected
    expect run_command("-", input: small_feed.replace("\n", "\r\n")) == expected
    expect run_command("") == CommandResult {}
  })
}

test "a byte-order mark is dropped, but only at the start" with scenarios {
  with_tool(() => {
    expect run_command("", input: "\u{feff}{small_feed}") == run_command("feed")
    expect run_command("", input: "\n\u{feff}{small_feed}").exit_code == 1
  })
}

const example_feed: [u8] = embed "../examples/feed.txt"

test "the example in README.md" with scenarios {
  output = [
    "live",
    "bid 100.25 10",
    "ask 100.5 20",
    "publish 4 0",
    "trade 5 1200 100.25 4",
    "trade 6 1200 100.25 6",
    "bid 100.25 0",
    "bid 100 30",
    "publish 8 1400",
    "stale 10 2500 gap",
    "live",
    "bid 100 25",
    "ask 100.5 15",
    "publish 13 3000",
  ]
  expect_run("--depth 1 --slice 1us", example_feed, output)
}

test "the depth and the slice can be chosen" with scenarios {
  with_tool(() => {
    expect run_command("feed --depth 1 --slice 1s")
      == CommandResult { stdout: "live\nbid 9 1\npublish 5 100000000\n" }
    expect run_command("feed -d 1 -s 0s").stdout.count("publish") == 3
  })
}

test "a wrong option or a missing file exits with 2" with scenarios {
  with_tool(() => {
    for arguments in [
      "feed --depth 0", "feed --slice=-1s", "feed --slice 5", "feed --slice 500ns",
    ] {
      result = run_command(arguments)
      expect result.exit_code == 2 and result.stdout == ""
    }

    expect run_command("x")
      == CommandResult { exit_code: 2, stderr: "toplevels: \"x\": no such file or folder\n" }
  })
}

test "a wrong wait or limit on waiting exits with 2" with scenarios {
  with_tool(() => {
    for (option, value) in [
      ("--wait", "-1s"),
      ("--wait", "5"),
      ("--wait", "500ns"),
      ("--max-waiting", "0"),
      ("--max-waiting", "-1"),
      ("--max-waiting", "1.5"),
    ] {
      result = run_command("feed {option}={value}")
      expect result.exit_code == 2 and result.stdout == "" and result.stderr.contains(option)
    }

    expect run_command("feed --wait 1ms --max-waiting 0").exit_code == 2
  })
}

test "a line that can't be read is reported, and leaves a gap" with scenarios {
  input = "1 0 snapshot end\n2 0 add 1 buy ten 5 end\n3 0 add 2 buy 9 1 end\n"
  expect_run("", input, ["live", "publish 1 0", "stale 3 0 gap"], Warnings {
    unreadable: [(2, "expected a price, with at most 9 decimal places")],
  })
}

test "a comment with more text after a CR is an unreadable line" with scenarios {
  problem = Text("a comment has text after a CR, which doesn't end a line")
  whole_feed = "# day\r1 0 snapshot end\r2 1 trade 1 1 end\r\n"
  expect_run("", whole_feed, [], Warnings { unreadable: [(1, problem)] })

  one_message = "1 0 snapshot end\n  # note\r2 1 trade 1 1 end\n3 2 snapshot end\n"
  output = ["live", "publish 1 0", "stale 3 2 gap", "live", "publish 3 2"]
  expect_run("", one_message, output, Warnings { unreadable: [(2, problem)] })

  harmless = "# day\r\n# twice converted\r \t\r\n1 0 snapshot end\r\n2 1 trade 1 1 end\r\n# done\r"
  expect_run("", harmless, ["live", "trade 2 1 1 1", "publish 2 1"])
}

test "what the end of the input leaves unpublished is reported" with scenarios {
  unfinished = "1 0 snapshot end\n2 0 trade 10 1 more\n"
  expect_run("", unfinished, ["live", "publish 1 0"], Warnings {
    is_inside_event: true,
    dropped: 1,
  })

  never_live = "1 0 heartbeat end\n2 0 trade 10 1 end\n"
  expect_run("", never_live, ["stale 1 0 no_snapshot"], Warnings { held: 1 })
}

test "strays of an earlier session are only counted, unless one has the newest time"
    with scenarios {
  input = """
    1:1 10 snapshot more
    1:2 10 add 1 buy 10 5 end
    1:3 12 fill 1 10 1 end
    2:1 20 snapshot more
    1:1 10 snapshot more
    1:2 10 add 1 buy 10 5 end
    2:2 20 add 7 sell 12 3 end
    1:3 12 fill 1 10 1 end
    1:4 13 cancel 1 end
    2:3 21 fill 7 12 1 end
    1:5 22 heartbeat end
    """

  output = [
    "live",
    "bid 10 5",
    "publish 1:2 10",
    "trade 1:3 12 10 1",
    "bid 10 4",
    "publish 1:3 12",
    "stale 2:1 20 restart",
    "live",
    "ask 12 3",
    "publish 2:2 20",
    "trade 2:3 21 12 1",
    "ask 12 2",
    "publish 2:3 21",
    "stale 1:5 22 ambiguous",
  ]
  expect_run("--slice 0s", input, output, Warnings { ignored: 5 })
}

test "a held trade keeps its own session across a restart" with scenarios {
  input = """
    1 10 snapshot more
    0:2 10 add 1 buy 10 5 end
    3 11 fill 1 10 2 end
    4 12 fill 1 10 1 more
    2027010701:5 13 fill 1 10 1 end
    2027010701:6 14 trade 10 7 end
    2027010702:1 15 snapshot more
    2027010702:2 15 add 1 sell 11 4 end
    """

  output = [
    "live",
    "trade 3 11 10 2",
    "bid 10 3",
    "publish 3 11",
    "stale 2027010701:5 13 restart",
    "stale 2027010702:1 15 restart",
    "live",
    "trade 2027010701:6 14 10 7",
    "ask 11 4",
    "publish 2027010702:2 15",
  ]
  expect_run("", input, output, Warnings { dropped: 2 })
}

test "a line with a bad session is reported, and starts no session" with scenarios {
  input = """
    07:1 10 snapshot end
    :2 11 heartbeat end
    7: 11 heartbeat end
    a:2 11 heartbeat end
    7:2:1 11 heartbeat end
    -8:2 11 heartbeat end
    9223372036854775808:2 11 heartbeat end
    7:2 12 add 1 buy 10 5 end
    9223372036854775807:1 13 snapshot end
    """

  output = [
    "live",
    "publish 7:1 10",
    "bid 10 5",
    "publish 7:2 12",
    "stale 9223372036854775807:1 13 restart",
    "live",
    "publish 9223372036854775807:1 13",
  ]
  unreadable = List.filled_by(6, at => (at + 2, Text("expected a sequence number")))
  expect_run("--slice 0s", input, output, Warnings { unreadable })
}

test "a live feed is answered as it arrives" with scenarios {
  with_tool(() => {
    process = start_command("--slice 1us")
    process.type_text("1 0 snapshot end\n2 1000 heartbeat end\n")
    expect becomes_true(1s, () => process.stdout() == "live\npublish 1 0\n")
    process.type_text("4 1000 heartbeat end\n")
    expect becomes_true(1s, () => process.stdout() == "live\npublish 1 0\nstale 4 1000 gap\n")
    process.close_input()
    expect process.wait_for_exit(1s) == 0
  })
}

test "a trade that follows a gap is counted as dropped, and a held one isn't" with scenarios {
  input = "1 0 snapshot end\n3 10 trade 100 4 end\n4 20 trade 100 5 end\n5 30 snapshot end\n"
  output = ["live", "publish 1 0", "stale 3 10 gap", "live", "trade 4 20 100 5", "publish 5 30"]
  expect_run("", input, output, Warnings { dropped: 1 })
}

test "trades are counted as dropped if a snapshot or the input's end cuts their event"
    with scenarios {
  input = """
    1 0 snapshot more
    2 0 add 1 buy 100 10 end
    3 10 fill 1 100 4 more
    4 10 trade 100 2 more
    5 20 snapshot more
    6 20 add 1 buy 100 6 end
    7 30 fill 1 100 1 end
    8 40 fill 1 100 2 more
    """

  output = [
    "live",
    "bid 100 10",
    "publish 2 0",
    "stale 5 20 unfinished_event",
    "live",
    "trade 7 30 100 1",
    "bid 100 5",
    "publish 7 30",
  ]
  expect_run("--prompt-trades", input, output, Warnings { is_inside_event: true, dropped: 3 })
}

test "a copy of a dropped trade isn't counted again" with scenarios {
  input = """
    1 0 snapshot end
    3 20 trade 100 3 more
    3 20 trade 100 3 more
    2 10 trade 100 2 end
    5 40 trade 100 5 end
    5 40 trade 100 5 end
    6 50 trade 100 6 end
    """

  output = ["live", "trade 2 10 100 2", "publish 2 10", "stale 5 40 gap"]
  expect_run("--wait 5ms", input, output, Warnings { ignored: 2, held: 1, late: 1, dropped: 2 })
}

test "the feed's start and a restart drop trades, and a contradiction doesn't" with scenarios {
  input = """
    1:1 0 trade 100 1 end
    1:2 10 snapshot end
    1:3 20 fill 9 100 3 end
    1:4 30 trade 100 4 more
    2:1 40 snapshot end
    """

  output = [
    "stale 1:1 0 no_snapshot",
    "live",
    "publish 1:2 10",
    "stale 1:3 20 unknown_order",
    "stale 2:1 40 restart",
    "live",
    "trade 1:3 20 100 3",
    "publish 2:1 40",
  ]
  expect_run("", input, output, Warnings { dropped: 2 })
}

const merged_feed: [u8] = embed "../examples/merged.txt"

test "the example of merged lines in README.md" with scenarios {
  output = ["live", "trade 4 1500000 100 4", "bid 100 6", "ask 100.5 20", "publish 4 1500000"]
  expect_run("--wait 5ms", merged_feed, output, Warnings { ignored: 3, late: 1 })
}

test "--prompt-trades is in the help, and takes no value" with scenarios {
  with_tool(() => {
    expect run_command("--help").stdout.contains("--prompt-trades")
    expect run_command("--prompt-trades feed") == run_command("feed")
    expect run_command("feed --prompt-trades=true").exit_code == 2
  })
}
