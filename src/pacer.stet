// Keeps busy input from holding up output or a signal. The runtime only flushes output, and only
// notices a signal, when the program pauses, and busy input brings no pause. So the pacer pauses
// between lines now and then, and also flushes ahead of any line that may be slow.
//
// It goes by estimates, since reading the clock at each line would make a run a third slower.
import tasks

// This keeps down what a slow reader still has to take after a signal.
const max_lines_per_pause = 64

pub type Pacer { lines_since_pause: Int = 0 }

pub fn Pacer.new() -> Pacer { Pacer {} }

// The backlog is how many earlier messages the next line could bring out at once.
pub fn Pacer.after_line(edit self, backlog: Int, level_count: Size) {
  // A write that fails here is reported later.
  if may_be_slow(backlog, level_count) { _ = Stdout.flush() }

  @lines_since_pause += 1
  if @lines_since_pause >= lines_per_pause(level_count) {
    @lines_since_pause = 0
    _ = tasks.yield_now()
  }
}

fn may_be_slow(backlog: Int, level_count: Size) -> Bool { backlog > messages_per_ms(level_count) }

fn lines_per_pause(level_count: Size) -> Int {
  min(messages_per_ms(level_count), max_lines_per_pause)
}

// A message takes up to a microsecond, and 10 ns more for each level that it has to compare.
fn messages_per_ms(level_count: Size) -> Int { 1_000_000 / (1000 + 10 * level_count) }
