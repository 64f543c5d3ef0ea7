// The exchange's book as it stood at the end of an event.
import ./book { Book, Conflict, Update }
import ./events
import ./feed { Message }
import ./market { OrderId, Stamp }

pub type Replica {
  pub readonly book: Book,
  pub readonly as_of: Stamp,
  pub readonly applied: ProofOnly<List<Message>>,
}
  // It comes from a snapshot and the messages after it, with none missing, up to an event's end.
  claim is_gapless_to_event_end(@applied) and @applied[0].body is :snapshot
  claim @as_of == @applied[@applied.size - 1].stamp
  claim every id: OrderId {
    @book.orders.get(id) == book.order_after(none, id, updates_in(@applied))
  }

  // It never mixes two sessions' orders.
  claim every message in @applied { message.stamp.session == @as_of.session }

// No message is missing among these, and the last one ends an event.
pub spec fn is_gapless_to_event_end(messages: [Message]) -> Bool {
  messages.size > 0
    and messages[messages.size - 1].ends_event
    and every at in 1..messages.size { events.follows(messages[at - 1], messages[at]) }
}

pub spec fn updates_in(messages: [Message]) -> [Update] {
  messages.filter_map(message => update_of(message))
}

fn update_of(message: Message) -> Update? {
  // The update says just what the message does, and only the other kinds of message have none.
  claim if result is some(update) {
    match update.change {
      :add(order) => message.body == :add(update.id, order)
      :amend(price, quantity) => message.body == :amend(update.id, price, quantity)
      :fill(taken) =>
        message.body is :fill(id, _, quantity) and id == update.id and quantity == taken
      :cancel => message.body == :cancel(update.id)
    }
  } else {
    message.body is :snapshot | :trade(_, _) | :heartbeat
  }

  match message.body {
    :add(id, order) => Update { id, change: :add(order) }
    :amend(id, price, quantity) => Update { id, change: :amend(price, quantity) }
    :fill(id, _, quantity) => Update { id, change: :fill(quantity) }
    :cancel(id) => Update { id, change: :cancel }
    :snapshot | :trade(_, _) | :heartbeat => none
  }
}

// Fails if the snapshot contradicts itself.
pub fn Replica.of(snapshot: [Message]) -> Replica {
  proved require is_gapless_to_event_end(snapshot) and snapshot[0].body is :snapshot
  claim succeeds == book.are_allowed(Map(), updates_in(snapshot))
  claim if fails Conflict(conflict) {
    book.is_first_conflict(Map(), updates_in(snapshot), conflict)
  }

  claim if succeeds { result.applied == snapshot }

  var fresh = Book.new()
  fresh.apply(snapshot.filter_map(message => update_of(message)))
  Replica { book: fresh, as_of: snapshot[snapshot.size - 1].stamp, applied: proof_only(snapshot) }
}

// Fails if the event conflicts with the book.
pub fn Replica.apply(edit self, event: [Message]) {
  proved require is_gapless_to_event_end(event) and event[0].stamp.is_next_after(@as_of)
  claim succeeds == book.are_allowed(old @book.orders, updates_in(event))
  claim if fails Conflict(conflict) {
    book.is_first_conflict(old @book.orders, updates_in(event), conflict)
  }

  claim if succeeds { @applied == old @applied + event } else { identical(self, old self) }
  claim if not event.any(part => part.touches_orders()) { identical(@book, old @book) }

  updates = event.filter_map(message => update_of(message))
  spec earlier = updates_in(@applied)
  @book.apply(updates)
  @as_of = event[event.size - 1].stamp
  @applied = proof_only(@applied + event)
  prove every id: OrderId {
    @book.orders.get(id) == book.order_after(none, id, earlier + updates)
  } by {
    book.updates_compose(none, id, earlier, updates)
  }
}
