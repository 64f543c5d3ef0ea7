// The messages of one session that have arrived ahead of their turn.
import sorted
import ./feed { Message }
import ./market { Unsigned }

// Times needn't rise with numbers, so they have an index of their own, keyed by time and number.
pub type Waiting {
  by_number: sorted.SortedMap<Int, Message>,
  by_time: sorted.SortedMap<(Int, Int), ()>,
}
  claim @by_number.is_valid() and @by_time.is_valid()
  claim every entry in @by_number.entries() {
    entry.key == entry.value.stamp.sequence and @by_time.has((entry.value.stamp.time, entry.key))
  }
  claim every entry in @by_time.entries() {
    @by_number.get(entry.key.1) is some(message) and message.stamp.time == entry.key.0
  }

pub spec fn Waiting.has(self, message: Message) -> Bool {
  opaque
  @by_number.get(message.stamp.sequence) == message
}

pub fn Waiting.new() -> Waiting {
  claim result.count() == 0

  Waiting { by_number: sorted.SortedMap.new(), by_time: sorted.SortedMap.new() }
}

pub fn Waiting.count(self) -> Int {
  claim result >= 0
  claim if result == 0 {
    every message: Message { not @has(message) }
  }

  @by_number.size
}

pub fn Waiting.get(self, sequence: Int) -> Message? {
  claim if result is some(found) { @has(found) and found.stamp.sequence == sequence }
  claim every message: Message {
    if @has(message) and message.stamp.sequence == sequence { result == message }
  }

  @by_number.get(sequence)
}

pub fn Waiting.lowest_number(self) -> Unsigned? {
  claim (result is none) == (@count() == 0)
  claim every message: Message {
    if @has(message) { result is some(lowest) and lowest <= message.stamp.sequence }
  }

  @by_number.first()?.value.stamp.sequence
}

pub fn Waiting.earliest_time(self) -> Int? {
  claim if result is some(time) {
    any message: Message { @has(message) and message.stamp.time == time }
  }

  claim every message: Message {
    if @has(message) { result is some(time) and time <= message.stamp.time }
  }

  @by_time.first()?.key.0
}

pub fn Waiting.has_number_above(self, sequence: Int) -> Bool {
  claim result == any message: Message { @has(message) and message.stamp.sequence > sequence }

  @by_number.last() is some(highest) and highest.key > sequence
}

pub fn Waiting.add(edit self, message: Message) {
  proved require @get(message.stamp.sequence) is none
  claim every other: Message { @has(other) == ((old self).has(other) or other == message) }
  claim @count() == (old self).count() + 1

  _ = @by_number.put(message.stamp.sequence, message)
  _ = @by_time.put((message.stamp.time, message.stamp.sequence), ())
}

// Removes and returns the message with the lowest number.
pub fn Waiting.pop(edit self) -> Message? {
  claim result?.stamp.sequence == (old self).lowest_number()
  claim if result is some(lowest) {
    (old self).has(lowest) and @count() == (old self).count() - 1
  }

  claim every other: Message { @has(other) == ((old self).has(other) and result != other) }
  claim every other: Message {
    if @has(other) {
      result is some(lowest) and lowest.stamp.sequence < other.stamp.sequence
    }
  }

  message = (try @by_number.pop_first()).value
  _ = @by_time.remove((message.stamp.time, message.stamp.sequence))
  message
}
