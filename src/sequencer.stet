// Waits for missing messages, and hands the feed to the filter in order.
import ./feed { Message }
import ./filter { Filter }
import ./market { Unsigned }
import ./output { Output }
import ./waiting { Waiting }

pub type Capacity = Int where it >= 1

// How much feed time to wait for a missing number, and how many messages may wait for it.
pub data Limits { wait: Duration, max_waiting: Capacity }

pub type Sequencer {
  limits: Limits,
  pub readonly filter: Filter,
  waiting: Waiting,
  // How many messages were put back in order.
  pub readonly late_count: Int = 0,
}

pub fn Sequencer.new(take filter: Filter, limits: Limits) -> Sequencer {
  Sequencer { limits, filter, waiting: Waiting.new() }
}

// A message that isn't ignored either opens a session, or is new to the current one.
type Arrival = repeat | ambiguous | opening | new

fn Sequencer.classify(self, message: Message) -> Arrival {
  assembler = @filter.assembler
  if assembler.is_repeat(message) {
    return if assembler.is_ambiguous(message) { :ambiguous } else { :repeat }
  }

  if assembler.previous?.stamp.session != message.stamp.session { return :opening }
  original = @waiting.get(message.stamp.sequence) else return :new
  if message == original { :repeat } else { :ambiguous }
}

// Takes the next message to arrive, and returns what the reader should be told now.
pub fn Sequencer.accept(edit self, message: Message) -> List<Output> {
  if @limits.wait == 0s { return @filter.accept(message) }

  match @classify(message) {
    :repeat => @filter.ignore(message.stamp, is_ambiguous: false)
    :ambiguous => {
      outputs = give_up_on_all(edit @waiting, edit @filter)
      outputs + @filter.ignore(message.stamp, is_ambiguous: true)
    }
    :opening => {
      outputs = give_up_on_all(edit @waiting, edit @filter)
      outputs + @filter.accept(message)
    }
    // Most messages come in order, and this saves storing them.
    :new if @waiting.count() == 0 and is_next(@filter, message.stamp.sequence) =>
      @filter.accept(message)
    :new => {
      if @waiting.has_number_above(message.stamp.sequence) { @late_count += 1 }
      @waiting.add(message)
      take_those_due(edit @waiting, edit @filter, @limits, message.stamp.time)
    }
  }
}

// Takes all that's waiting and publishes the last slice, at the end of the input.
pub fn Sequencer.finish(edit self) -> List<Output> {
  outputs = give_up_on_all(edit @waiting, edit @filter)
  outputs + @filter.finish()
}

fn is_next(filter: Filter, sequence: Unsigned) -> Bool {
  filter.assembler.previous is some(previous) and sequence - previous.stamp.sequence == 1
}

fn Limits.are_exceeded(self, waiting: Waiting, now: Int) -> Bool {
  waiting.count() > @max_waiting
    or (waiting.earliest_time() is some(time) and i128(now) - time >= i128(@wait.micros()) * 1000)
}

// Takes the lowest message for as long as it follows on, or a limit says to give up.
fn take_those_due(
  edit waiting: Waiting,
  edit filter: Filter,
  limits: Limits,
  now: Int,
) -> List<Output> {
  var outputs = List<Output>()
  while waiting.lowest_number() is some(lowest)
      and (is_next(filter, lowest) or limits.are_exceeded(waiting, now)) {
    outputs.append(take_lowest(edit waiting, edit filter))
  }

  outputs
}

fn give_up_on_all(edit waiting: Waiting, edit filter: Filter) -> List<Output> {
  var outputs = List<Output>()
  while waiting.count() > 0 { outputs.append(take_lowest(edit waiting, edit filter)) }
  outputs
}

fn take_lowest(edit waiting: Waiting, edit filter: Filter) -> List<Output> {
  message = waiting.pop() else return []
  filter.accept(message)
}
