// These tests run the real main on a simulated machine.
import server/scenarios { CommandResult, becomes_true, run_command, start_command }

const small_feed: Str = """
  # A book with two bids.
  1 0 snapshot more
  2 0 add 1 buy 10 5 more
  3 0 add 2 buy 9 1 end

  4 99999999 amend 1 10 4 end
  5 100000000 cancel 1 end
  """

fn with_tool(scene: fn()) {
  scenarios.run(main, autostart: false, files: [("feed", small_feed)], scene)
}

test "the feed comes from a file or standard input" with scenarios {
  with_tool(() => {
    expected = CommandResult {
      stdout: "live\nbid 10 4\nbid 9 1\npublish 4 99999999\nbid 10 0\npublish 5 100000000\n",
    }

    expect run_command("feed") == expected
    expect run_command("", input: small_feed) == expected
    expect run_command("-", input: small_feed.replace("\n", "\r\n")) == expected
    expect run_command("") == CommandResult {}
  })
}

test "the depth and the slice can be chosen" with scenarios {
  with_tool(() => {
    expect run_command("feed --depth 1 --slice 1s")
      == CommandResult { stdout: "live\nbid 9 1\npublish 5 100000000\n" }
    expect run_command("feed -d 1 -s 0s").stdout.count("publish") == 3
  })
}

test "a wrong option or a missing file exits with 2" with scenarios {
  with_tool(() => {
    for arguments in [
      "feed --depth 0", "feed --slice=-1s", "feed --slice 5", "feed --slice 500ns",
    ] {
      result = run_command(arguments)
      expect result.exit_code == 2 and result.stdout == ""
    }

    expect run_command("x")
      == CommandResult { exit_code: 2, stderr: "toplevels: \"x\": no such file or folder\n" }
  })
}

test "a line that can't be read is reported, and leaves a gap" with scenarios {
  with_tool(() => {
    expect run_command(
      "",
      input: "1 0 snapshot end\n2 0 add 1 buy ten 5 end\n3 0 add 2 buy 9 1 end\n",
    )
      == CommandResult {
        exit_code: 1,
        stdout: "live\npublish 1 0\nstale 3 0 gap\n",
        stderr: "toplevels: line 2: expected a price, with at most 9 decimal places\n",
      }
  })
}

test "what the end of the input leaves unpublished is reported" with scenarios {
  with_tool(() => {
    expect run_command("", input: "1 0 snapshot end\n2 0 trade 10 1 more\n") == CommandResult {
      stdout: "live\npublish 1 0\n",
      stderr: "toplevels: the input ended inside an event, which wasn't published\n",
    }

    expect run_command("", input: "1 0 heartbeat end\n2 0 trade 10 1 end\n") == CommandResult {
      stdout: "stale 1 0 no_snapshot\n",
      stderr: "toplevels: the input ended while stale, with trades unpublished: 1\n",
    }
  })
}

test "a live feed is answered as it arrives" with scenarios {
  with_tool(() => {
    process = start_command("--slice 1us")
    process.type_text("1 0 snapshot end\n2 1000 heartbeat end\n")
    expect becomes_true(1s, () => process.stdout() == "live\npublish 1 0\n")
    process.type_text("4 1000 heartbeat end\n")
    expect becomes_true(1s, () => process.stdout() == "live\npublish 1 0\nstale 4 1000 gap\n")
    process.close_input()
    expect process.wait_for_exit(1s) == 0
  })
}

test "a reader that goes away ends the tool with 141" with scenarios {
  with_tool(() => {
    process = start_command("feed")
    process.close_output()
    expect process.wait_for_exit(1m) == 141
  })
}
