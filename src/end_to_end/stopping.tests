// A signal or a closed pipe ends the command early. test/stop.py does the same with real ones.
import random
import tasks
import unix
import server/scenarios { run_command, start_command }
import ../main { with_tool }
import ./exchange { SliceMicros, WaitMicros }

test "Ctrl-C publishes the open slice, with its trade" with scenarios {
  with_tool(() => {
    process = start_command("")
    process.type_text("1 0 snapshot more\n2 0 add 1 buy 100 10 end\n3 5 fill 1 100 4 end\n")
    _ = tasks.sleep(1s)
    process.signal(:int)
    expect process.wait_for_exit(1s) == 130
    expect process.stdout() == "live\ntrade 3 5 100 4\nbid 100 6\npublish 3 5\n"
    expect process.stderr() == ""
  })
}

test "a signal gives what ending the input after the last whole line would" (
  seed: Int,
  slice: SliceMicros,
  wait: WaitMicros,
  is_prompt: Bool,
) with scenarios {
  var rng = random.new(seed)
  arguments = "--slice {slice}us --wait {wait}us {if is_prompt { "--prompt-trades" } else { "" }}"
  whole_feed = exchange.transcript(seed, 5, 0).lines.join("\n")
  with_tool(() => {
    for signal in [unix.SignalKind.int, :term, :hup] {
      arrived = whole_feed[..rng.below(whole_feed.size)]
      ended = run_command(arguments, input: arrived[..arrived.find_last('\n') else 0])

      process = start_command(arguments)
      process.type_text(arrived)
      _ = tasks.sleep(1s)
      process.signal(signal)
      expect process.wait_for_exit(1s) == 128 + signal.number
      expect process.stdout() == ended.stdout and process.stderr() == ended.stderr
    }
  })
}

test "a reader that goes away ends the tool with 141" with scenarios {
  with_tool(() => {
    process = start_command("feed")
    process.close_output()
    expect process.wait_for_exit(1m) == 141
  })
}
