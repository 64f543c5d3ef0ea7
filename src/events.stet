// Follows the sequence numbers, and gathers messages into whole exchange events.
import ./feed { Message }
import ./market { Stamp, Unsigned }

// The reasons why a message doesn't carry on from the one before it.
pub type Break = no_snapshot | gap | restart | unfinished_event

pub type Assembler {
  pub readonly previous: Message? = none,
  latest_time: Unsigned = 0,
  last_snapshot: Message? = none,
  // The start of the current event. It's empty between events, and in one whose start was missed.
  parts: List<Message> = [],
  // No message has been received since the start of the feed, or since `cut`.
  is_cut: Bool = true,
  pub readonly taken_trade_count: Int = 0,
  pub readonly received: ProofOnly<List<Message>> = proof_only([]),
  pub readonly since_cut: ProofOnly<List<Message>> = proof_only([]),
}
  claim @previous == @received.last()
  claim @taken_trade_count == @received.count(message => message.is_trade())
  claim @last_snapshot == last_snapshot_in(@received)
  claim every message in @received { message.stamp.time <= @latest_time }
  claim if @received.is_empty() {
    @latest_time == 0
  } else {
    any message in @received { message.stamp.time == @latest_time }
  }

  // Messages are taken in the order that they were sent in, so none is taken late or twice.
  claim every later in 0..@received.size {
    every earlier in 0..later { @received[later].stamp.is_beyond(@received[earlier].stamp) }
  }

  claim @is_cut == @since_cut.is_empty()
  claim is_tail_of(@received, @since_cut) and is_tail_of(@since_cut, @parts)
  claim every start in 0..@since_cut.size {
    (start == @since_cut.size - @parts.size)
      == (is_unbroken_from(@since_cut, start) and not @since_cut[@since_cut.size - 1].ends_event)
  }
  claim if is_complete(@since_cut) and @since_cut.last() is some(last) and not last.ends_event {
    @parts == last_event_in(@since_cut)
  }

spec fn is_tail_of(messages: [Message], tail: [Message]) -> Bool {
  tail.size <= messages.size and tail == messages[messages.size - tail.size..]
}

pub spec fn follows(earlier: Message, later: Message) -> Bool {
  later.stamp.is_next_after(earlier.stamp)
}

// An event is known to begin at `start`, and the messages from there on are all its own, with none
// missing. Just after a gap, only a snapshot is known to begin one.
pub spec fn is_unbroken_from(received: [Message], start: Int) -> Bool {
  0 <= start < received.size
    and (received[start].body is :snapshot
      or (start > 0
        and received[start - 1].ends_event
        and follows(received[start - 1], received[start])))
    and every at in start + 1..received.size {
      follows(received[at - 1], received[at])
        and not received[at - 1].ends_event
        and received[at].body is not :snapshot
    }
}

// Each message is the very next one, or is a snapshot that opens the feed or a higher session.
pub spec fn is_complete(messages: [Message]) -> Bool {
  last = messages.last() else return true
  earlier = messages[..messages.size - 1]
  previous = earlier.last() else return last.body is :snapshot
  is_complete(earlier)
    and (follows(previous, last)
      or (last.body is :snapshot and last.stamp.session > previous.stamp.session))
}

// In a complete feed, an event begins at each snapshot, and after each `end`.
pub spec fn last_event_in(messages: [Message]) -> [Message] {
  last = messages.last() else return []
  earlier = messages[..messages.size - 1]
  is_first = last.body is :snapshot or earlier.last()?.ends_event == true
  if is_first { [last] } else { last_event_in(earlier) + [last] }
}

// The message is repeated or late, going only by those that were received before it.
pub spec fn is_old(received: [Message], message: Message) -> Bool {
  received.last() is some(previous) and not message.stamp.is_beyond(previous.stamp)
}

// Though the message looks old, it could be from a restart that didn't raise the session.
pub spec fn is_ambiguous(received: [Message], message: Message) -> Bool {
  previous = received.last() else return false
  is_same_session = message.stamp.session == previous.stamp.session
  every earlier in received { message.stamp.time > earlier.stamp.time }
    or (is_same_session
      and message.stamp.sequence == previous.stamp.sequence
      and message != previous)
    or (is_same_session
      and message.body is :snapshot
      and message.stamp.time > previous.stamp.time
      and message != last_snapshot_in(received))
}

spec fn last_snapshot_in(received: [Message]) -> Message? {
  claim if result is some(snapshot) { received.has(snapshot) }

  last = try received.last()
  if last.body is :snapshot { last } else { last_snapshot_in(received[..received.size - 1]) }
}

pub fn Assembler.new() -> Assembler {
  claim result.received.is_empty()

  Assembler {}
}

pub fn Assembler.is_old(self, message: Message) -> Bool {
  claim result == is_old(@received, message)

  // No message is ever taken twice.
  claim if @received.has(message) { result }

  last = @previous?.stamp else return false
  (message.stamp.session, message.stamp.sequence) <= (last.session, last.sequence)
}

// Says of an old message whether the book can no longer be trusted without it.
pub fn Assembler.is_ambiguous(self, message: Message) -> Bool {
  claim result == is_ambiguous(@received, message)

  some(previous) = @previous else return false
  if message.stamp.time > @latest_time { return true }
  if message.stamp.session != previous.stamp.session { return false }
  if message.stamp.sequence == previous.stamp.sequence { return message != previous }

  // After a wild time, only this shows a restart that didn't raise the session. Other kinds of
  // message aren't judged so, or each repeat on a feed with a jittery clock could make the view
  // stale.
  message.body is :snapshot
    and message != @last_snapshot
    and message.stamp.time > previous.stamp.time
}

pub spec fn is_break(previous: Message?, message: Message, reason: Break) -> Bool {
  some(last) = previous else return reason == :no_snapshot and message.body is not :snapshot
  match reason {
    :no_snapshot => false
    :gap => message.stamp.session == last.stamp.session
      and message.stamp.sequence > last.stamp.sequence + 1
    :restart => message.stamp.session > last.stamp.session
    :unfinished_event =>
      follows(last, message) and not last.ends_event and message.body is :snapshot
  }
}

pub fn Assembler.break_before(self, message: Message) -> Break? {
  proved require not is_old(@received, message)
  claim every reason: Break { (result == reason) == is_break(@previous, message, reason) }

  is_snapshot = message.body is :snapshot
  some(previous) = @previous else return if is_snapshot { none } else { :no_snapshot }
  if message.stamp.session > previous.stamp.session { return :restart }
  if message.stamp.sequence - previous.stamp.sequence > 1 { return :gap }
  if is_snapshot and not previous.ends_event { :unfinished_event } else { none }
}

pub fn Assembler.is_inside_event(self) -> Bool {
  @previous is some(previous) and not previous.ends_event
}

pub fn Assembler.part_count(self) -> Size { @parts.size }

pub spec fn Assembler.has_reached(self, stamp: Stamp) -> Bool {
  @previous is some(previous) and not stamp.is_beyond(previous.stamp)
}

// An event ended at this stamp, and all that has come since is the start of the next.
pub spec fn Assembler.is_unbroken_since(self, stamp: Stamp) -> Bool {
  @previous is some(previous)
    and if @parts.is_empty() {
      previous.ends_event and previous.stamp == stamp and not @is_cut
    } else {
      @parts[0].stamp.is_next_after(stamp)
    }
}

// These are the latest messages received, but for the start of the current event.
pub spec fn Assembler.has_just_had(self, messages: [Message]) -> Bool {
  count = messages.size + @parts.size
  count <= @received.size and @received[@received.size - count..] == messages + @parts
}

// The whole event that this message would complete, or an empty list if there's none.
pub spec fn Assembler.event_ended_by(self, message: Message) -> [Message] {
  all = @since_cut + [message]
  start = range_list(0, all.size).find_where(at => is_unbroken_from(all, at)) else return []
  if message.ends_event { all[start..] } else { [] }
}

// Drops any unfinished event, as a gap does. Only a snapshot is then known to begin the next.
pub fn Assembler.cut(edit self) {
  claim @received == old @received and @since_cut.is_empty()

  @parts.clear()
  @is_cut = true
  @since_cut = proof_only([])
}

// Returns the messages of the event that this one completes, if all of them have arrived.
pub fn Assembler.add(edit self, message: Message) -> List<Message>? {
  proved require not is_old(@received, message)
  claim @received == old @received + [message] and @since_cut == old @since_cut + [message]
  claim (result else []) == (old self).event_ended_by(message)

  // Only a whole event comes out, and every whole event does.
  claim if result is some(event) {
    message.ends_event
      and is_unbroken_from(@since_cut, @since_cut.size - event.size)
      and event == @since_cut[@since_cut.size - event.size..]
  }

  claim every start in 0..@since_cut.size {
    if message.ends_event and is_unbroken_from(@since_cut, start) {
      result is some(event) and event == @since_cut[start..]
    }
  }

  claim if message.ends_event and is_complete(@since_cut) {
    result is some(event) and event == last_event_in(@since_cut)
  }

  // Of the earlier messages, only the first of the parts can still begin an unbroken event.
  prove every start in 0..@since_cut.size {
    is_unbroken_from(@since_cut + [message], start)
      == (start == @since_cut.size - @parts.size and @break_before(message) is none)
  }

  is_continuous = not @is_cut and @break_before(message) is none
  begins_event = message.body is :snapshot or (is_continuous and not @is_inside_event())
  if not is_continuous { @parts.clear() }
  if begins_event or not @parts.is_empty() { @parts.push(message) }

  @latest_time = max(@latest_time, message.stamp.time)
  if message.body is :snapshot { @last_snapshot = message }
  if message.is_trade() { @taken_trade_count += 1 }
  @previous = message
  @is_cut = false
  @received = proof_only(@received + [message])
  @since_cut = proof_only(@since_cut + [message])

  // This points the prover to the place where `event_ended_by` finds the event's start.
  prove if not @parts.is_empty() {
    range_list(0, @since_cut.size)[@since_cut.size - @parts.size] == @since_cut.size - @parts.size
  }

  if message.ends_event and not @parts.is_empty() { replace(edit @parts, []) } else { none }
}
