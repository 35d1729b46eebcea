// What a sound history is, for its claims. Nothing here calls the code that those claims check.
part of history

// What the supplier was asked to provide.
spec fn booked_need(entry: Entry) -> Need {
  entry.slot.current?.deal.order.need else entry.piece.need
}

// Each piece of the trip has its own entry, which provides what it needs.
spec fn make_up(booked: [Entry], trip: Trip) -> Bool {
  booked.size == trip.pieces.size
    and every at, entry in booked { booked_need(entry) == trip.pieces[at].need }
}

// It has ended, or a release or a cancel is in doubt for it.
spec fn is_dismissed(slot: ledger.Slot) -> Bool {
  has_ended(slot) or slot.current?.stage is some(:releasing | :withdrawing | :canceling)
}

// The place that an event answers for, and the answer.
pub spec fn reply_in(event: Event) -> (Place, Answer)? {
  match event {
    :ledger(:reply(reply)) => (:pending(reply.piece), reply.answer)
    :checked(reply) => (:booked(reply.piece), reply.answer)
    :dropped(reply) => (:leaving(reply.piece), reply.answer)
    :ledger(_) | :recheck | :cancel_all(_) => none
  }
}
