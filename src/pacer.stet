// Pauses between lines now and then. Output is only flushed, and a signal only noticed, at a wait,
// and busy input brings none.
//
// It goes by estimates, since reading the clock at each line would make a run a third slower.
import tasks
import ./sequencer { Sequencer }

// This keeps down what a slow reader still has to take after a signal.
const max_lines_per_pause = 64

pub type Pacer { lines_since_pause: Int = 0 }

pub fn Pacer.new() -> Pacer { Pacer {} }

pub fn Pacer.after_line(edit self, sequencer: Sequencer) {
  batch = messages_per_ms(sequencer.filter.publisher.level_count())

  // The next line could bring the whole backlog out. A write that fails here is reported later.
  if sequencer.backlog() > batch { _ = Stdout.flush() }

  @lines_since_pause += 1
  if @lines_since_pause >= min(batch, max_lines_per_pause) {
    @lines_since_pause = 0
    _ = tasks.yield_now()
  }
}

// A message takes up to a microsecond, and 10 ns more for each level that it has to compare.
fn messages_per_ms(level_count: Size) -> Int { 1_000_000 / (1000 + 10 * level_count) }
