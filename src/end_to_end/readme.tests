// The examples in README.md print what it shows.
import server/scenarios
import ./expected { Warnings, expect_run }

const example_feed: [u8] = embed "../../examples/feed.txt"
const merged_feed: [u8] = embed "../../examples/merged.txt"

test "the example in README.md" with scenarios {
  output = [
    "live",
    "bid 100.25 10",
    "ask 100.5 20",
    "publish 4 0",
    "trade 5 1200 100.25 4",
    "trade 6 1200 100.25 6",
    "bid 100.25 0",
    "bid 100 30",
    "publish 8 1400",
    "stale 10 2500 gap",
    "live",
    "bid 100 25",
    "ask 100.5 15",
    "publish 13 3000",
  ]
  expect_run("--depth 1 --slice 1us", example_feed, output)
}

test "the example of merged lines in README.md" with scenarios {
  output = ["live", "trade 4 1500000 100 4", "bid 100 6", "ask 100.5 20", "publish 4 1500000"]
  expect_run("--wait 5ms", merged_feed, output, Warnings { ignored: 3, late: 1 })
}
