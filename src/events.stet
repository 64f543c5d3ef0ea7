// Follows the sequence numbers, and gathers messages into whole exchange events.
import ./feed { Message }
import ./market { Stamp }

// The reasons why a message doesn't carry on from the one before it.
pub type Break = no_snapshot | gap | restart | unfinished_event

// The last restart that had the newest time yet: the messages on each side of it, and the highest
// number and the latest time before it.
type Restart { last_old: Stamp, first_new: Stamp, old_peak: Stamp }

pub type Assembler {
  pub readonly previous: Message? = none,
  // The highest number and the latest time so far.
  peak: Stamp = Stamp { sequence: 0, time: 0 },
  restart: Restart? = none,
  last_snapshot: Message? = none,
  // The start of the current event. It's empty between events, and in one whose start was missed.
  parts: List<Message> = [],
  pub readonly received: ProofOnly<List<Message>> = proof_only([]),
}
  claim @previous == @received.last()
  claim @last_snapshot == last_snapshot_in(@received)

  // Messages are taken in the order that they were sent in, so none is taken late or twice.
  claim every later in 0..@received.size {
    every earlier in 0..later { @received[later].stamp.is_beyond(@received[earlier].stamp) }
  }

  claim is_peak(@peak, @received)
  claim (@restart is none) == before_restart(@received).is_empty()
  claim if @restart is some(restart) {
    is_peak(restart.old_peak, before_restart(@received))
      and restart.last_old == before_restart(@received).last()?.stamp
      and restart.first_new == @received.get(before_restart(@received).size)?.stamp
  }
  claim if has_only_clear_restarts(@received) and @previous is some(last) {
    every message in @received {
      message == last
        or message.stamp.sequence < last.stamp.sequence
        or before_restart(@received).has(message)
    }
  }
  claim @parts.size <= @received.size and @parts == @received[@received.size - @parts.size..]
  claim every start in 0..@received.size {
    (start == @received.size - @parts.size)
      == (is_unbroken_from(@received, start) and not @received[@received.size - 1].ends_event)
  }

pub spec fn follows(earlier: Message, later: Message) -> Bool {
  later.stamp.is_next_after(earlier.stamp)
}

// An event is known to begin at `start`, and the messages from there on are all its own, with none
// missing. Just after a gap, only a snapshot is known to begin one.
pub spec fn is_unbroken_from(received: [Message], start: Int) -> Bool {
  0 <= start < received.size
    and (received[start].body is :snapshot
      or (start > 0
        and received[start - 1].ends_event
        and follows(received[start - 1], received[start])))
    and every at in start + 1..received.size {
      follows(received[at - 1], received[at])
        and not received[at - 1].ends_event
        and received[at].body is not :snapshot
    }
}

spec fn is_peak(peak: Stamp, messages: [Message]) -> Bool {
  every message in messages {
    message.stamp.sequence <= peak.sequence and message.stamp.time <= peak.time
  }
    and if messages.is_empty() {
      peak.sequence == 0 and peak.time == 0
    } else {
      have_reached(messages, peak)
    }
}

// Neither the stamp's number nor its time is beyond those of these messages.
spec fn have_reached(messages: [Message], stamp: Stamp) -> Bool {
  any message in messages { message.stamp.sequence >= stamp.sequence }
    and any message in messages { message.stamp.time >= stamp.time }
}

// The messages that came before the last one to have an old number with the newest time yet.
spec fn before_restart(received: [Message]) -> [Message] {
  last = received.last() else return []
  earlier = received[..received.size - 1]
  is_restart = earlier.last() is some(previous)
    and is_break(previous, last, :restart)
    and every message in earlier { message.stamp.time < last.stamp.time }
  if is_restart { return earlier }
  if earlier.last()?.stamp.session == last.stamp.session { before_restart(earlier) } else { [] }
}

// Wherever the numbers didn't go up, the time was the newest yet.
spec fn has_only_clear_restarts(received: [Message]) -> Bool {
  last = received.last() else return true
  earlier = received[..received.size - 1]
  previous = earlier.last() else return true
  has_only_clear_restarts(earlier)
    and (last.stamp.sequence > previous.stamp.sequence
      or every message in earlier { message.stamp.time < last.stamp.time })
}

// The message is repeated or late, going only by those that were received before it.
pub spec fn is_old(received: [Message], message: Message) -> Bool {
  previous = received.last() else return false
  if message.stamp.session != previous.stamp.session {
    return message.stamp.session < previous.stamp.session
  }

  message == previous
    or (message.stamp.sequence < previous.stamp.sequence and have_reached(received, message.stamp))
    or have_reached(before_restart(received), message.stamp)
    or (adjoins(previous, message) and was_overtaken(received, message.stamp))
}

// The message has the last number or the very next, so what comes after it would seem to follow on.
spec fn adjoins(previous: Message, message: Message) -> Bool {
  message.stamp.sequence == previous.stamp.sequence or follows(previous, message)
}

// The stamp carries on the old numbering, and takes the time back to before the new one began.
spec fn was_overtaken(received: [Message], stamp: Stamp) -> Bool {
  earlier = before_restart(received)
  earlier.last() is some(last_old)
    and received.get(earlier.size) is some(first_new)
    and received.last() is some(previous)
    and stamp.sequence > last_old.stamp.sequence
    and stamp.time < first_new.stamp.time <= previous.stamp.time
}

// Though the message looks old, it could be new and stamped by a clock that was set back.
pub spec fn could_be_new(received: [Message], message: Message) -> Bool {
  received.last() is some(previous)
    and message.stamp.session == previous.stamp.session
    and ((message != previous and adjoins(previous, message))
      or (message.body is :snapshot
        and message != last_snapshot_in(received)
        and message.stamp.time > previous.stamp.time))
}

spec fn last_snapshot_in(received: [Message]) -> Message? {
  claim if result is some(snapshot) { received.has(snapshot) }

  last = try received.last()
  if last.body is :snapshot { last } else { last_snapshot_in(received[..received.size - 1]) }
}

pub fn Assembler.new() -> Assembler {
  claim result.received.is_empty()

  Assembler {}
}

// A message with an old number but a new time isn't a repeat: the numbering has started again.
// So it has if two messages in a row share a number and differ, whatever their times.
pub fn Assembler.is_repeat(self, message: Message) -> Bool {
  claim result == is_old(@received, message)

  // A feed that's in order loses nothing, unless its clock goes back to before a restart.
  claim if @previous is some(previous)
      and follows(previous, message)
      and if @restart is some(restart) { message.stamp.time >= restart.first_new.time } {
    not result
  }

  // No message is ever taken twice, even after a restart.
  claim if has_only_clear_restarts(@received) and @received.has(message) { result }

  some(previous) = @previous else return false
  if message.stamp.session != previous.stamp.session {
    return message.stamp.session < previous.stamp.session
  }

  step = message.stamp.sequence - previous.stamp.sequence
  if @restart is some(restart) {
    if restart.came_after(message.stamp) { return true }

    // One that's further ahead is left to show as a gap. Otherwise a wild time on the restart's own
    // message would have all the later ones ignored.
    if step is 0 | 1 and restart.overtook(message.stamp, previous.stamp) { return true }
  }

  if step == 0 { message == previous } else { step < 0 and message.stamp.time <= @peak.time }
}

// Says of a repeat whether the book can no longer be trusted without it.
pub fn Assembler.is_ambiguous(self, message: Message) -> Bool {
  claim result == could_be_new(@received, message)

  some(previous) = @previous else return false
  if message.stamp.session != previous.stamp.session { return false }
  if message.stamp.sequence - previous.stamp.sequence is 0 | 1 { return message != previous }

  // This is how a restart looks after a wild time. Other kinds of message aren't judged so, or each
  // repeat on a feed with a jittery clock could make the view stale.
  message.body is :snapshot
    and message != @last_snapshot
    and message.stamp.time > previous.stamp.time
}

fn Restart.came_after(self, stamp: Stamp) -> Bool {
  stamp.sequence <= @old_peak.sequence and stamp.time <= @old_peak.time
}

fn Restart.overtook(self, stamp: Stamp, previous: Stamp) -> Bool {
  stamp.sequence > @last_old.sequence and stamp.time < @first_new.time <= previous.time
}

pub spec fn is_break(previous: Message?, message: Message, reason: Break) -> Bool {
  some(last) = previous else return reason == :no_snapshot and message.body is not :snapshot
  match reason {
    :no_snapshot => false
    :gap => message.stamp.session == last.stamp.session
      and message.stamp.sequence > last.stamp.sequence + 1
    :restart =>
      message.stamp.session != last.stamp.session or message.stamp.sequence <= last.stamp.sequence
    :unfinished_event =>
      follows(last, message) and not last.ends_event and message.body is :snapshot
  }
}

pub fn Assembler.break_before(self, message: Message) -> Break? {
  claim every reason: Break { (result == reason) == is_break(@previous, message, reason) }

  is_snapshot = message.body is :snapshot
  some(previous) = @previous else return if is_snapshot { none } else { :no_snapshot }
  if message.stamp.session != previous.stamp.session { return :restart }
  step = message.stamp.sequence - previous.stamp.sequence
  if step > 1 { return :gap }
  if step < 1 { return :restart }
  if is_snapshot and not previous.ends_event { :unfinished_event } else { none }
}

pub fn Assembler.is_inside_event(self) -> Bool {
  @previous is some(previous) and not previous.ends_event
}

// An event ended at this stamp, and all that has come since is the start of the next.
pub spec fn Assembler.is_unbroken_since(self, stamp: Stamp) -> Bool {
  @previous is some(previous)
    and if @parts.is_empty() {
      previous.ends_event and previous.stamp == stamp
    } else {
      @parts[0].stamp.is_next_after(stamp)
    }
}

// These are the latest messages received, but for the start of the current event.
pub spec fn Assembler.has_just_had(self, messages: [Message]) -> Bool {
  count = messages.size + @parts.size
  count <= @received.size and @received[@received.size - count..] == messages + @parts
}

// The whole event that this message would complete, or an empty list if there's none.
pub spec fn Assembler.event_ended_by(self, message: Message) -> [Message] {
  all = @received + [message]
  start = range_list(0, all.size).find_where(at => is_unbroken_from(all, at)) else return []
  if message.ends_event { all[start..] } else { [] }
}

// Returns the messages of the event that this one completes, if all of them have arrived.
pub fn Assembler.add(edit self, message: Message) -> List<Message>? {
  claim @received == old @received + [message]
  claim (result else []) == (old self).event_ended_by(message)

  // Only a whole event comes out, and every whole event does.
  claim if result is some(event) {
    message.ends_event
      and is_unbroken_from(@received, @received.size - event.size)
      and event == @received[@received.size - event.size..]
  }

  claim every start in 0..@received.size {
    if message.ends_event and is_unbroken_from(@received, start) {
      result is some(event) and event == @received[start..]
    }
  }

  // Of the earlier messages, only the first of the parts can still begin an unbroken event.
  prove every start in 0..@received.size {
    is_unbroken_from(@received + [message], start)
      == (start == @received.size - @parts.size and @break_before(message) is none)
  }

  reason = @break_before(message)
  is_continuous = reason is none
  begins_event = message.body is :snapshot or (is_continuous and not @is_inside_event())
  if not is_continuous { @parts.clear() }
  if begins_event or not @parts.is_empty() { @parts.push(message) }

  stamp = message.stamp
  if @previous?.stamp.session != stamp.session { @restart = none }
  if reason == :restart and stamp.time > @peak.time and @previous is some(previous) {
    @restart = Restart { last_old: previous.stamp, first_new: stamp, old_peak: @peak }
  }

  @peak = Stamp { sequence: max(@peak.sequence, stamp.sequence), time: max(@peak.time, stamp.time) }
  if message.body is :snapshot { @last_snapshot = message }
  @previous = message
  @received = proof_only(@received + [message])

  // This points the prover to the place where `event_ended_by` finds the event's start.
  prove if not @parts.is_empty() {
    range_list(0, @received.size)[@received.size - @parts.size] == @received.size - @parts.size
  }

  if message.ends_event and not @parts.is_empty() { replace(edit @parts, []) } else { none }
}
