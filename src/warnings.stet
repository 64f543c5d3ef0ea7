// What standard error says once the input has ended.
import ./sequencer { Sequencer }

pub fn print_closing(sequencer: Sequencer) {
  filter = sequencer.filter
  print_count("messages ignored as repeated or late", filter.ignored_count)
  if filter.is_inside_event() {
    Log.line("toplevels: the input ended inside an event, which wasn't published")
  }

  print_count("the input ended while stale, with trades unpublished", filter.held_trade_count())
  print_count("late messages put back in order", sequencer.late_count)
  print_count("trades dropped from incomplete events", filter.dropped_trade_count())
}

fn print_count(label: LogLine, count: i128) {
  if count > 0 { Log.line("toplevels: {label}: {count}") }
}
