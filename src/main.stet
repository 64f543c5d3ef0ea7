// toplevels [FILE] [--depth N] [--slice DURATION] [--prompt-trades] [--wait DURATION]
//           [--max-waiting N]
//
// Reads an order-by-order feed, and writes the changes to its best price levels as they happen.
must only panic explicitly

import cli
import io
import sockets
import ./feed
import ./filter { Filter }
import ./input
import ./market { Depth }
import ./output { Output }
import ./pacer { Pacer }
import ./sequencer { Capacity, Limits, Sequencer }
import ./warnings

// Condenses an order-by-order feed into changes to the best few prices.
data Options {
  file: cli.FileOrDash?,            // the feed, or standard input if there's none
  depth: Depth = 5,                 // how many levels to publish on each side
  slice: FeedTime = 100ms,          // combine changes over this much feed time, or none with 0s
  prompt_trades: Bool,              // publish a trade as soon as its event ends, not its slice
  wait: FeedTime = 0s,              // wait this much feed time for a missing number
  max_waiting: Capacity = 100_000,  // how many messages may wait
}

Options is cli.Cli {
  file as "FILE",
  depth as "-d --depth N",
  slice as "-s --slice DURATION",
  wait as "--wait DURATION",
  max_waiting as "--max-waiting N"
}

type FeedTime = Duration where it >= 0s, "can't be negative"

// How long a slow reader has to take the rest of the output, after a signal.
const grace_period = 5s

// A reader that goes away, as `head` does, ends the program quietly, by SIGPIPE. Handling signals
// stops that from happening at the write, so each layer has a part in it:
// - `run` leaves out the closing warnings.
// - `run_to_stdout` returns this code, where any other lost output is reported.
// - `main` ends by the signal, unless another has come.
const closed_pipe_code: u8 = 141

data OutputLost { cause: io.Error }

fn send(outputs: [Output], write: fn([u8]) fails io.Error) {
  if outputs.is_empty() { return }
  var text = ""
  text.reserve(128)  // Most publications fit, so the text doesn't have to grow in steps.
  for output in outputs { output.write(edit text) }
  write(text) catch cause { fail OutputLost { cause } }
}

// Gives the sequencer each message, sends what it returns, and returns the exit code for the input.
// A line that can't be read is skipped. If it held a message, the next one shows the gap.
fn read_feed(path: Path?, edit sequencer: Sequencer, write: fn([u8]) fails io.Error) -> u8 {
  var pacer = Pacer.new(), line_number = 0, exit_code: u8 = 0
  input.each_line(path, line => {
    line_number += 1
    parsed = feed.parse(line) catch problem {
      exit_code = io.report(1, "toplevels: line {line_number}: {problem.message}")
      none
    }

    if parsed is some(message) { send(sequencer.accept(message), write) }
    pacer.after_line(sequencer.backlog(), sequencer.level_count())
  }) catch io.Error(cause) {
    exit_code = io.report(2, "toplevels: {cause}")
  }

  exit_code
}

// Output is buffered, so a closed pipe may not show until it's flushed.
fn has_reader_gone() -> Bool { Stdout.flush() is :failed(:closed) }

fn run(options: Options, write: fn([u8]) fails io.Error) -> u8 {
  claim before Filter.new(depth, slice, prompt_trades) {
    depth == options.depth and slice == options.slice and prompt_trades == options.prompt_trades
  }

  claim before Sequencer.new(filter, limits) {
    last Filter.new returned made
      and identical(made, filter)
      and limits.wait == options.wait
      and limits.max_waiting == options.max_waiting
  }

  // The sequencer gets the messages that are read, and what it returns is sent as it is.
  claim before Sequencer.accept(_, message) {
    last feed.parse returned parsed and parsed == message
  }

  claim after feed.parse returned some(parsed) { Sequencer.accept(message: parsed) called }
  claim after Sequencer.accept returned outputs { send(outputs: outputs) called }
  claim if succeeds {
    any Sequencer.finish returned outputs { send(outputs: outputs) called }
  }

  limits = Limits { wait: options.wait, max_waiting: options.max_waiting }
  filter = Filter.new(options.depth, options.slice, options.prompt_trades)
  var sequencer = Sequencer.new(filter, limits)
  exit_code = read_feed(options.file?.path(), edit sequencer, write)
  send(sequencer.finish(), write)
  if not has_reader_gone() { warnings.print_closing(sequencer) }
  exit_code
}

// `with_stdout` fails if any output was lost, even at a flush whose failure was ignored.
fn run_to_stdout(options: Options) -> u8 {
  var exit_code: u8 = 0
  io.with_stdout(write => { exit_code = run(options, write) }) catch e {
    cause = match e {
      OutputLost(lost) => lost.cause
      io.Error(cause) => cause
    }

    if cause.reason is :closed { return closed_pipe_code }
    return io.report(3, "toplevels: the output is incomplete: {cause}")
  }

  exit_code
}

fn main() -> u8 {
  options = cli.read<Options>("toplevels") catch e { return cli.report(e) }
  (exit_code, received) =
    sockets.until_signal([:int, :term, :hup], grace_period, () => run_to_stdout(options))
  if received is some(signal) {
    Signals.exit_with_signal(signal)
  } else if exit_code == closed_pipe_code {
    // `until_signal` misses a closed pipe if the run ends just after the write that found it.
    Signals.exit_with_signal(:pipe)
  }

  exit_code
}
