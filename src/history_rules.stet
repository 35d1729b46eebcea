// What a sound history is, for its claims. Nothing here calls the code that those claims check.
part of history

// What the supplier was asked to provide.
spec fn booked_need(entry: Entry) -> Need {
  entry.slot.current?.deal.order.need else entry.piece.need
}

// Each piece of the trip has its own entry, which provides what it needs.
spec fn make_up(booked: [Entry], trip: Trip) -> Bool {
  booked.size == trip.pieces.size and every at, entry in booked {
    changes.serves(entry, trip.pieces[at]) and booked_need(entry) == entry.piece.need
  }
}

// The round books just what its change adds, on that change's quotes, and the user has accepted the
// agreed fees of what it drops.
spec fn is_sound(round: Round, booked: [Entry]) -> Bool {
  is_as_drafted(round.trip, round.change.draft)
    and leads_to(round.difference, booked, round.trip)
    and round.ledger.bundle == round.difference.added
    and round.ledger.slots.map(slot => slot.quotes) == round.change.quotes
    and round.difference.dropped.sum(from => cents_at(booked, from)) <= round.change.accepted.units
}

spec fn cents_at(booked: [Entry], at: Int) -> Int {
  if booked.get(at) is some(entry) { cents_staked(entry.slot) } else { 0 }
}

// It has ended, or a release or a cancel is in doubt for it.
spec fn is_dismissed(slot: ledger.Slot) -> Bool {
  has_ended(slot) or slot.current?.stage is some(:releasing | :withdrawing | :canceling)
}

// The place that an event answers for, and the answer.
pub spec fn reply_in(event: Event) -> (Place, Answer)? {
  match event {
    :ledger(:reply(reply)) => (:pending(reply.piece), reply.answer)
    :checked(reply) => (:booked(reply.piece), reply.answer)
    :dropped(reply) => (:leaving(reply.piece), reply.answer)
    :ledger(_) | :recheck | :change(_) | :cancel_all(_) => none
  }
}
