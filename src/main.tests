// These tests run the real main on a simulated machine. They cover where its input comes from, and
// its options. The rest of the command's tests are in end_to_end/, with a file for each subject.
import server/scenarios { CommandResult, becomes_true, run_command, start_command, write_file }

const small_feed: Str = """
  # A book with two bids.
  1 0 snapshot more
  2 0 add 1 buy 10 5 more
  3 0 add 2 buy 9 1 end

  4 99999999 amend 1 10 4 end
  5 100000000 cancel 1 end
  """

// Runs the scene on a machine that has the command, and `small_feed` in a file named feed.
pub fn with_tool(scene: fn()) {
  scenarios.run(main, autostart: false, files: [("feed", small_feed)], scene)
}

test "the feed comes from a file or standard input" with scenarios {
  with_tool(() => {
    expected = CommandResult {
      stdout: "live\nbid 10 4\nbid 9 1\npublish 4 99999999\nbid 10 0\npublish 5 100000000\n",
    }

    expect run_command("feed") == expected
    expect run_command("", input: small_feed) == expected
    expect run_command("-", input: small_feed.replace("\n", "\r\n")) == expected
    expect run_command("") == CommandResult {}
  })
}

test "a byte-order mark is dropped, but only at the start" with scenarios {
  with_tool(() => {
    expect run_command("", input: "\u{feff}{small_feed}") == run_command("feed")
    expect run_command("", input: "\n\u{feff}{small_feed}").exit_code == 1
  })
}

test "a file may have a byte-order mark, tabs and no final newline" with scenarios {
  day = """
    \u{feff}1 0 snapshot more
    2 0 add 1 sell 101 5 more
    3\t0\tadd 2 sell 102 7 end
    4 1000000 amend 1 103 5 end
    5 1999999 cancel 2 end
    6 2000000 add 2 sell 103 1 end
    """

  with_tool(() => {
    write_file("day.txt", day)
    expect run_command("day.txt -d 1 -s 1ms") == CommandResult {
      stdout: "live\nask 101 5\npublish 3 0\n"
        + "ask 101 0\nask 103 5\npublish 5 1999999\n"
        + "ask 103 6\npublish 6 2000000\n",
    }
  })
}

test "a live feed is answered as it arrives" with scenarios {
  with_tool(() => {
    process = start_command("--slice 1us")
    process.type_text("1 0 snapshot end\n2 1000 heartbeat end\n")
    expect becomes_true(1s, () => process.stdout() == "live\npublish 1 0\n")
    process.type_text("4 1000 heartbeat end\n")
    expect becomes_true(1s, () => process.stdout() == "live\npublish 1 0\nstale 4 1000 gap\n")
    process.close_input()
    expect process.wait_for_exit(1s) == 0
  })
}

test "the depth and the slice can be chosen" with scenarios {
  with_tool(() => {
    expect run_command("feed --depth 1 --slice 1s")
      == CommandResult { stdout: "live\nbid 9 1\npublish 5 100000000\n" }
    expect run_command("feed -d 1 -s 0s").stdout.count("publish") == 3
  })
}

test "--prompt-trades is in the help, and takes no value" with scenarios {
  with_tool(() => {
    expect run_command("--help").stdout.contains("--prompt-trades")
    expect run_command("--prompt-trades feed") == run_command("feed")
    expect run_command("feed --prompt-trades=true").exit_code == 2
  })
}

test "a wrong option or a missing file exits with 2" with scenarios {
  with_tool(() => {
    for arguments in [
      "feed --depth 0", "feed --slice=-1s", "feed --slice 5", "feed --slice 500ns",
    ] {
      result = run_command(arguments)
      expect result.exit_code == 2 and result.stdout == ""
    }

    // Standard input never stands in for a file that's missing.
    for input in ["", "1 0 snapshot end\n"] {
      expect run_command("missing.txt", input: input) == CommandResult {
        exit_code: 2,
        stderr: "toplevels: \"missing.txt\": no such file or folder\n",
      }
    }
  })
}

test "a wrong wait or limit on waiting exits with 2" with scenarios {
  with_tool(() => {
    for (option, value) in [
      ("--wait", "-1s"),
      ("--wait", "5"),
      ("--wait", "500ns"),
      ("--max-waiting", "0"),
      ("--max-waiting", "-1"),
      ("--max-waiting", "1.5"),
    ] {
      result = run_command("feed {option}={value}")
      expect result.exit_code == 2 and result.stdout == "" and result.stderr.contains(option)
    }

    expect run_command("feed --wait 1ms --max-waiting 0").exit_code == 2
  })
}
