// Each trade that's taken but not published is counted, as held or as dropped.
import server/scenarios
import ./expected { Warnings, expect_run }

test "what the end of the input leaves unpublished is reported" with scenarios {
  unfinished = "1 0 snapshot end\n2 0 trade 10 1 more\n"
  expect_run("", unfinished, ["live", "publish 1 0"], Warnings {
    is_inside_event: true,
    dropped: 1,
  })

  never_live = "1 0 heartbeat end\n2 0 trade 10 1 end\n"
  expect_run("", never_live, ["stale 1 0 no_snapshot"], Warnings { held: 1 })
}

test "a trade that follows a gap is counted as dropped, and a held one isn't" with scenarios {
  input = "1 0 snapshot end\n3 10 trade 100 4 end\n4 20 trade 100 5 end\n5 30 snapshot end\n"
  output = ["live", "publish 1 0", "stale 3 10 gap", "live", "trade 4 20 100 5", "publish 5 30"]
  expect_run("", input, output, Warnings { dropped: 1 })
}

test "trades are counted as dropped if a snapshot or the input's end cuts their event"
    with scenarios {
  input = """
    1 0 snapshot more
    2 0 add 1 buy 100 10 end
    3 10 fill 1 100 4 more
    4 10 trade 100 2 more
    5 20 snapshot more
    6 20 add 1 buy 100 6 end
    7 30 fill 1 100 1 end
    8 40 fill 1 100 2 more
    """

  output = [
    "live",
    "bid 100 10",
    "publish 2 0",
    "stale 5 20 unfinished_event",
    "live",
    "trade 7 30 100 1",
    "bid 100 5",
    "publish 7 30",
  ]
  expect_run("--prompt-trades", input, output, Warnings { is_inside_event: true, dropped: 3 })
}

test "a copy of a dropped trade isn't counted again" with scenarios {
  input = """
    1 0 snapshot end
    3 20 trade 100 3 more
    3 20 trade 100 3 more
    2 10 trade 100 2 end
    5 40 trade 100 5 end
    5 40 trade 100 5 end
    6 50 trade 100 6 end
    """

  output = ["live", "trade 2 10 100 2", "publish 2 10", "stale 5 40 gap"]
  expect_run("--wait 5ms", input, output, Warnings { ignored: 2, held: 1, late: 1, dropped: 2 })
}

test "the feed's start and a restart drop trades, and a contradiction doesn't" with scenarios {
  input = """
    1:1 0 trade 100 1 end
    1:2 10 snapshot end
    1:3 20 fill 9 100 3 end
    1:4 30 trade 100 4 more
    2:1 40 snapshot end
    """

  output = [
    "stale 1:1 0 no_snapshot",
    "live",
    "publish 1:2 10",
    "stale 1:3 20 unknown_order",
    "stale 2:1 40 restart",
    "live",
    "trade 1:3 20 100 3",
    "publish 2:1 40",
  ]
  expect_run("", input, output, Warnings { dropped: 2 })
}
