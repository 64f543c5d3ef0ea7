// Decides which messages are ignored, waits for missing ones, and hands the rest to the filter in
// order.
import ./events
import ./feed { Message }
import ./filter { Filter }
import ./market { Stamp, Unsigned }
import ./output { Output }
import ./waiting { Waiting }

pub type Capacity = Int where it >= 1

// How much feed time to wait for a missing number, and how many messages may wait for it.
pub data Limits { wait: Duration, max_waiting: Capacity }

pub type Sequencer {
  limits: Limits,
  pub readonly filter: Filter,
  waiting: Waiting,
  // How many messages were put back in order.
  pub readonly late_count: Int = 0,
}
  // A message only waits while an earlier number is missing, and never past the limit on how many.
  claim are_ahead(@waiting, @filter, 2)
  claim @waiting.count() <= if @limits.wait == 0s { 0 } else { @limits.max_waiting }

  // While a number is awaited, no price or trade comes from beyond it.
  claim every early: Message {
    every stamp: Stamp {
      if @waiting.has(early) and @filter.publisher.has_used(stamp) { early.stamp.is_beyond(stamp) }
    }
  }

spec fn taken(filter: Filter) -> [Message] { filter.assembler.received }

// Each waiting message is of the filter's session, and at least this many numbers beyond it.
spec fn are_ahead(waiting: Waiting, filter: Filter, distance: Int) -> Bool {
  every early: Message {
    if waiting.has(early) {
      filter.assembler.previous is some(previous)
        and early.stamp.session == previous.stamp.session
        and early.stamp.sequence >= previous.stamp.sequence + distance
    }
  }
}

// The filter has gone on from where it was, and `outputs` is all that it has had to say since.
spec fn continues(before: Filter, after: Filter, outputs: [Output]) -> Bool {
  after.publisher.sent == before.publisher.sent + outputs
    and taken(before).size <= taken(after).size
    and taken(after)[..taken(before).size] == taken(before)
}

// Messages have only moved from waiting to being taken, lowest first.
spec fn have_moved(waited: Waiting, before: Filter, waiting: Waiting, after: Filter) -> Bool {
  after.ignored_count == before.ignored_count
    and (taken(after).size > taken(before).size or identical(after, before))
    and are_ahead(waiting, after, 1)
    and taken(after).size + waiting.count() == taken(before).size + waited.count()
    and every message: Message {
      if waiting.has(message) { waited.has(message) }
    }
    and every message: Message {
      is_kept(waiting, after, message) == is_kept(waited, before, message)
    }
}

spec fn is_kept(waiting: Waiting, filter: Filter, message: Message) -> Bool {
  waiting.has(message) or taken(filter).has(message)
}

spec fn Limits.is_overdue(self, message: Message, now: Int) -> Bool {
  message.stamp.time + @wait.micros() * 1000 <= now
}

// Each message taken from `start` on was the very next, unless a limit had been passed. Until it
// was taken, all the later ones were waiting with it.
spec fn Limits.were_honored(self, waiting: Waiting, filter: Filter, start: Int, now: Int) -> Bool {
  every at, message in taken(filter) {
    if at >= max(start, 1) and not events.follows(taken(filter)[at - 1], message) {
      taken(filter).size - at + waiting.count() > @max_waiting or any early: Message {
        is_kept(waiting, filter, early)
          and not message.stamp.is_beyond(early.stamp)
          and @is_overdue(early, now)
      }
    }
  }
}

spec fn has_ambiguous(outputs: [Output]) -> Bool {
  any output in outputs { output is :stale(_, :ambiguous) }
}

pub fn Sequencer.new(take filter: Filter, limits: Limits) -> Sequencer {
  claim identical(result.filter, old filter) and result.limits == limits
  claim result.waiting.count() == 0 and result.late_count == 0

  Sequencer { limits, filter, waiting: Waiting.new() }
}

// How many messages are waiting, part of an unfinished event, or held as trades.
pub fn Sequencer.backlog(self) -> Int {
  @waiting.count() + @filter.assembler.part_count() + @filter.held_trade_count()
}

// How many levels the reader has.
pub fn Sequencer.level_count(self) -> Size { @filter.level_count() }

type Arrival =
  | ignored(is_ambiguous: Bool)  // It's old, or has a waiting message's number.
  | opening                      // It opens a session, and so ends every wait.
  | ready                        // Nothing is waiting, and it needn't either.
  | queued                       // It joins the waiting messages, and may turn out to be due.

// This is the one place that decides whether a message is ignored.
fn Sequencer.classify(self, message: Message) -> Arrival {
  assembler = @filter.assembler
  if assembler.is_old(message) {
    return :ignored(is_ambiguous: assembler.is_ambiguous(message))
  }

  // With no wait, even a message that shows a gap is taken at once.
  if @limits.wait == 0s { return :ready }
  if assembler.previous?.stamp.session != message.stamp.session { return :opening }

  // Most messages come in order, and this saves storing them.
  if @waiting.count() == 0 and is_next(@filter, message.stamp.sequence) { return :ready }
  original = @waiting.get(message.stamp.sequence) else return :queued
  :ignored(is_ambiguous: message != original)
}

// Takes the next message to arrive, and returns what the reader should be told now.
pub fn Sequencer.accept(edit self, message: Message) -> List<Output> {
  spec waited = old @waiting
  spec original = waited.get(message.stamp.sequence)
  spec is_copy = original?.stamp.session == message.stamp.session
  spec is_old = events.is_old(taken(old @filter), message)
  spec is_ignored = is_old or is_copy
  spec is_ambiguous = (is_copy and original != message)
    or (is_old and events.is_ambiguous(taken(old @filter), message))
  spec previous = old @filter.assembler.previous
  spec opens_session = not is_old and previous?.stamp.session != message.stamp.session

  claim @limits == old @limits and continues(old @filter, @filter, result)
  claim @filter.ignored_count == old @filter.ignored_count + if is_ignored { 1 } else { 0 }
  claim never uses Filter.finish

  // Each message that isn't ignored is taken or waits, and no other does.
  claim every other: Message {
    is_kept(@waiting, @filter, other)
      == (is_kept(waited, old @filter, other) or (other == message and not is_ignored))
  }

  claim if @limits.wait == 0s {
    taken(@filter) == taken(old @filter) + if is_old { [] } else { [message] }
  }

  // No message waits past its time.
  claim every early: Message {
    if @waiting.has(early) and not is_ignored { not @limits.is_overdue(early, message.stamp.time) }
  }

  // A restart or an ambiguous message ends every wait, and comes after those that waited.
  claim if opens_session { @waiting.count() == 0 and taken(@filter).last() == message }
  claim if is_ambiguous {
    @waiting.count() == 0
      and result.last() == :stale(message.stamp, :ambiguous)
      and @filter.is_stale()
      and @filter.assembler.since_cut.is_empty()
  } else {
    not has_ambiguous(result)
  }

  // Any other ignored message is only counted, and otherwise only a limit ends a wait.
  claim if is_ignored and not is_ambiguous {
    result.is_empty() and identical(@waiting, waited) and @filter.is_same_but_for_count(old @filter)
  }

  claim if not is_ignored and not opens_session {
    @limits.were_honored(@waiting, @filter, taken(old @filter).size, message.stamp.time)
  }

  // A message does nothing by waiting.
  claim if not is_ignored and taken(@filter).size == taken(old @filter).size {
    result.is_empty() and identical(@filter, old @filter)
  }

  spec is_late = not is_ignored
    and any early: Message { waited.has(early) and early.stamp.is_beyond(message.stamp) }

  claim @late_count == old @late_count + if is_late { 1 } else { 0 }

  // The rest overlap with the rules above on purpose. Each names a harm in its own words, so that a
  // slip in `is_old` or `is_ambiguous` can't change both the code and all of its claims.

  // Whatever the clock does, the very next message is taken, and none is taken twice.
  claim if previous is some(last) and events.follows(last, message) {
    taken(@filter).get(taken(old @filter).size) == message
  }

  claim if taken(old @filter).has(message) {
    not taken(@filter)[taken(old @filter).size..].has(message)
  }

  // A feed that's complete and in order has nothing ignored.
  claim if events.is_complete(taken(old @filter) + [message]) {
    @filter.ignored_count == old @filter.ignored_count
  }

  // The view never stays live without a message that has the last number or the very next.
  claim if previous is some(last)
      and message.stamp.session == last.stamp.session
      and 0 <= message.stamp.sequence - last.stamp.sequence <= 1 {
    taken(@filter).has(message) or @filter.is_stale()
  }

  // Nor without a snapshot that's later than the last message, unless that snapshot is waiting.
  claim if message.body is :snapshot
      and previous is some(last)
      and message.stamp.session >= last.stamp.session
      and message.stamp.time > last.stamp.time {
    is_kept(@waiting, @filter, message) or @filter.is_stale()
  }

  // An exact copy never makes the view stale, unless the clock has gone back since its original.
  claim if waited.has(message)
      or (taken(old @filter).has(message)
        and previous is some(last)
        and message.stamp.time <= last.stamp.time) {
    is_ignored and result.is_empty()
  }

  match @classify(message) {
    :ignored(false) => @filter.ignore(message.stamp, is_ambiguous: false)
    :ignored(true) => {
      outputs = give_up_on_all(edit @waiting, edit @filter)
      outputs + @filter.ignore(message.stamp, is_ambiguous: true)
    }
    :opening => {
      outputs = give_up_on_all(edit @waiting, edit @filter)
      outputs + @filter.accept(message)
    }
    :ready => @filter.accept(message)
    :queued => {
      if @waiting.has_number_above(message.stamp.sequence) { @late_count += 1 }
      @waiting.add(message)
      take_those_due(edit @waiting, edit @filter, @limits, message.stamp.time)
    }
  }
}

// Takes all that's waiting and publishes the last slice, at the end of the input.
pub fn Sequencer.finish(edit self) -> List<Output> {
  claim continues(old @filter, @filter, result) and @waiting.count() == 0
  claim every message: Message {
    taken(@filter).has(message) == is_kept(old @waiting, old @filter, message)
  }

  // The last slice is published, once every message has been taken.
  claim Filter.finish called
  claim before Filter.accept(_, _) { not Filter.finish called }

  outputs = give_up_on_all(edit @waiting, edit @filter)
  outputs + @filter.finish()
}

fn is_next(filter: Filter, sequence: Unsigned) -> Bool {
  filter.assembler.previous is some(previous) and sequence - previous.stamp.sequence == 1
}

fn Limits.are_exceeded(self, waiting: Waiting, now: Int) -> Bool {
  waiting.count() > @max_waiting
    or (waiting.earliest_time() is some(time) and i128(now) - time >= i128(@wait.micros()) * 1000)
}

// Takes the lowest message for as long as it follows on, or a limit says to give up.
fn take_those_due(
  edit waiting: Waiting,
  edit filter: Filter,
  limits: Limits,
  now: Int,
) -> List<Output> {
  proved require are_ahead(waiting, filter, 1)
  claim have_moved(old waiting, old filter, waiting, filter)
  claim continues(old filter, filter, result) and not has_ambiguous(result)
  claim limits.were_honored(waiting, filter, taken(old filter).size, now)
  claim are_ahead(waiting, filter, 2) and waiting.count() <= limits.max_waiting
  claim every early: Message {
    if waiting.has(early) { not limits.is_overdue(early, now) }
  }

  var outputs = List<Output>()
  while waiting.lowest_number() is some(lowest)
      and (is_next(filter, lowest) or limits.are_exceeded(waiting, now)) {
    invariant limits.were_honored(waiting, filter, taken(old filter).size, now)
    invariant have_moved(old waiting, old filter, waiting, filter)
    invariant continues(old filter, filter, outputs) and not has_ambiguous(outputs)

    outputs.append(take_lowest(edit waiting, edit filter))
  }

  outputs
}

fn give_up_on_all(edit waiting: Waiting, edit filter: Filter) -> List<Output> {
  proved require are_ahead(waiting, filter, 1)
  claim have_moved(old waiting, old filter, waiting, filter)
  claim continues(old filter, filter, result) and not has_ambiguous(result) and waiting.count() == 0

  var outputs = List<Output>()
  while waiting.count() > 0 { outputs.append(take_lowest(edit waiting, edit filter)) }

  outputs
}

fn take_lowest(edit waiting: Waiting, edit filter: Filter) -> List<Output> {
  proved require are_ahead(waiting, filter, 1)
  claim have_moved(old waiting, old filter, waiting, filter)
  claim continues(old filter, filter, result) and not has_ambiguous(result)

  message = waiting.pop() else return []
  filter.accept(message)
}
