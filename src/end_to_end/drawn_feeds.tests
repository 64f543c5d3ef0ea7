// Runs the command on the made-up exchange's feeds, and compares it with what that exchange knows.
import server/scenarios { CommandResult, run_command }
import ../main { with_tool }
import ./exchange { SliceMicros, Transcript, WaitMicros }
import ./expected { Warnings }
import ./reader { replay }

type SmallDepth = Int where 1 <= it <= 7
type SmallCapacity = Int where 1 <= it <= 20

fn warnings_for(transcript: Transcript) -> Warnings {
  problem = Text("expected the line to finish with end or more")
  published = transcript.notices.sum(notice => if notice is :published(_, trades, _) {
    trades.size
  } else {
    0
  })

  Warnings {
    unreadable: transcript.unreadable.map(at => (at, problem)),
    ignored: transcript.ignored_count,
    is_inside_event: transcript.is_inside_event,
    held: transcript.owed_trades.size,
    late: transcript.late_count,
    // Each trade that's taken is published, counted as unpublished or counted as dropped.
    dropped: transcript.taken_trade_count - published - transcript.owed_trades.size,
  }
}

fn expect_transcript(arguments: Str, transcript: Transcript) {
  warnings = warnings_for(transcript)
  with_tool(() => {
    result = run_command(arguments, input: transcript.lines.join("\n"))
    expect result.exit_code == warnings.exit_code()
    expect result.stderr == warnings.stderr()
    expect replay(result.stdout) == transcript.notices
  })
}

fn only_trades_and_stale_lines(result: CommandResult) -> CommandResult {
  kept = result.stdout.lines().filter(line => line.cut(' ').0 is "trade" | "stale")
  CommandResult { ..result, stdout: kept.join("\n") }
}

test "the output replays to the exchange's own best levels and trades" (
  seed: Int,
  depth: SmallDepth,
  micros: SliceMicros,
) with scenarios {
  expected = exchange.transcript(seed, depth, micros * 1000)
  expect_transcript("--depth {depth} --slice {micros}us", expected)
}

test "the output replays to the exchange's own levels and trades, with any wait" (
  seed: Int,
  slice: SliceMicros,
  wait: WaitMicros,
  max_waiting: SmallCapacity,
) with scenarios {
  expected = exchange.transcript(seed, 5, slice * 1000, wait * 1000, max_waiting)
  expect_transcript("--slice {slice}us --wait {wait}us --max-waiting {max_waiting}", expected)
}

test "the output replays to the exchange's own levels and trades, with prompt trades" (
  seed: Int,
  depth: SmallDepth,
  slice: SliceMicros,
  wait: WaitMicros,
) with scenarios {
  expected = exchange.transcript(seed, depth, slice * 1000, wait * 1000, prompt_trades: true)
  expect_transcript("--prompt-trades --depth {depth} --slice {slice}us --wait {wait}us", expected)
}

test "--prompt-trades changes no trade, stale line, warning or exit code" (
  seed: Int,
  slice: SliceMicros,
  wait: WaitMicros,
) with scenarios {
  input = exchange.transcript(seed, 5, 0).lines.join("\n")
  with_tool(() => {
    plain = run_command("--slice {slice}us --wait {wait}us", input: input)
    prompt = run_command("--slice {slice}us --wait {wait}us --prompt-trades", input: input)
    expect only_trades_and_stale_lines(prompt) == only_trades_and_stale_lines(plain)
    if slice == 0 { expect prompt == plain }
  })
}
