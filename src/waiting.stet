// The messages of one session that have arrived ahead of their turn.
import sorted
import ./feed { Message }
import ./market { Unsigned }

// Times needn't rise with numbers, so they have an index of their own, keyed by time and number.
pub type Waiting {
  by_number: sorted.SortedMap<Int, Message>,
  by_time: sorted.SortedMap<(Int, Int), ()>,
}

pub fn Waiting.new() -> Waiting {
  Waiting { by_number: sorted.SortedMap.new(), by_time: sorted.SortedMap.new() }
}

pub fn Waiting.count(self) -> Int { @by_number.size }
pub fn Waiting.get(self, sequence: Int) -> Message? { @by_number.get(sequence) }
pub fn Waiting.lowest_number(self) -> Unsigned? { @by_number.first()?.value.stamp.sequence }
pub fn Waiting.earliest_time(self) -> Int? { @by_time.first()?.key.0 }

pub fn Waiting.has_number_above(self, sequence: Int) -> Bool {
  @by_number.last() is some(highest) and highest.key > sequence
}

pub fn Waiting.add(edit self, message: Message) {
  _ = @by_number.put(message.stamp.sequence, message)
  _ = @by_time.put((message.stamp.time, message.stamp.sequence), ())
}

// Removes and returns the message with the lowest number.
pub fn Waiting.pop(edit self) -> Message? {
  message = (try @by_number.pop_first()).value
  _ = @by_time.remove((message.stamp.time, message.stamp.sequence))
  message
}
