// What a sound history is, for its claims. Nothing here calls the code that those claims check.
part of history

// What the supplier's confirmation says that it provides.
spec fn confirmed_need(entry: Entry) -> Need {
  match entry.slot.current?.stage {
    some(:confirmed(booking) | :checking(booking)) => booking.deal.order.need
    else => entry.piece.need
  }
}

// Each piece of the trip has its own entry, which provides what it needs.
spec fn make_up(booked: [Entry], trip: Trip) -> Bool {
  booked.size == trip.pieces.size and every at, entry in booked {
    changes.serves(entry, trip.pieces[at]) and is_as_asked(entry)
  }
}

spec fn is_as_asked(entry: Entry) -> Bool {
  entry.slot.current?.deal.order.need == entry.piece.need
    and confirmed_need(entry) == entry.piece.need
}

// Every piece that an unfinished change added is confirmed, and isn't waiting for a check.
pub spec fn has_new_pieces(history: History) -> Bool {
  every entry in history.booked { entry.is_kept or is_secured(entry.slot) }
}

// So is every piece that a round with this offset, or a later one, has added.
spec fn are_secured_from(booked: [Entry], offset: Int) -> Bool {
  every entry in booked { entry.offset < offset or is_secured(entry.slot) }
}

// A piece and the round that booked it say which entry is which.
spec fn has_no_more_kept(before: [Entry], after: [Entry]) -> Bool {
  every now in after {
    if now.is_kept {
      any was in before {
        was.is_kept and was.piece == now.piece and was.offset == now.offset
      }
    }
  }
}

// A round that's whole has been taken over, and a change with nothing left to do is finished.
pub spec fn is_up_to_date(history: History) -> Bool {
  (if history.round is some(round) { not is_whole(round.ledger.slots) })
    and if history.phase is :finishing {
      (any entry in history.booked { is_unchecked(entry.slot) })
        or any entry in history.leaving { not has_ended(entry.slot) }
    }
}

spec fn latest_change(history: History, event: Event) -> Change? {
  if event is :change(change) { change } else { history.round?.change }
}

spec fn latest_offset(history: History, event: Event) -> Int {
  if event is :change(_) { history.events.size } else { first_free(history.round, history.events) }
}

// The reservation with that number in its reference is or may be held or confirmed.
pub spec fn is_open(history: History, number: Int) -> Bool {
  has_open(history.booked, number)
    or has_open(history.leaving, number)
    or has_open(history.past, number)
    or (history.round is some(round)
      and any slot in round.ledger.slots { is_open_at(slot, round.offset, number) })
}

spec fn has_open(listed: [Entry], number: Int) -> Bool {
  any entry in listed { is_open_as(entry, number) }
}

spec fn is_open_as(entry: Entry, number: Int) -> Bool {
  is_open_at(entry.slot, entry.offset, number)
}

spec fn is_open_at(slot: Slot, offset: Int, number: Int) -> Bool {
  slot.current is some(current) and offset + current.number == number and not has_ended(slot)
}

spec fn first_free(round: Round?, events: [Event]) -> Int { round?.offset else events.size }

spec fn are_before(listed: [Entry], bound: Int) -> Bool {
  every entry in listed {
    every number: Int {
      if has_used(entry.slot, number) { entry.offset + number < bound }
    }
  }
}

// The round books just what its change adds, on that change's quotes, and the user has accepted the
// agreed fees of what it drops.
spec fn is_sound(round: Round, booked: [Entry]) -> Bool {
  is_as_drafted(round.trip, round.change.draft)
    and leads_to(round.difference, booked, round.trip)
    and round.ledger.bundle == round.difference.added
    and round.ledger.slots.map(slot => slot.quotes) == round.change.quotes
    and round.difference.dropped.sum(from => cents_at(booked, from)) <= round.change.accepted.units
}

spec fn cents_at(booked: [Entry], at: Int) -> Int {
  if booked.get(at) is some(entry) { cents_staked(entry.slot) } else { 0 }
}

// It has ended, or a release or a cancel is in doubt for it.
spec fn is_dismissed(slot: Slot) -> Bool {
  has_ended(slot) or slot.current?.stage is some(:releasing | :withdrawing | :canceling)
}

// The place that an event answers for, and the answer.
pub spec fn reply_in(event: Event) -> (Place, Answer)? {
  match event {
    :ledger(:reply(reply)) => (:pending(reply.piece), reply.answer)
    :checked(reply) => (:booked(reply.piece), reply.answer)
    :dropped(reply) => (:leaving(reply.piece), reply.answer)
    :ledger(_) | :recheck | :change(_) | :cancel_all(_) => none
  }
}

pub spec fn has_one_draft(history: History) -> Bool {
  if history.round is some(round) { round.change.draft == history.draft }
}

// There's no round, or it has been given up.
pub spec fn only_undoes(history: History) -> Bool {
  if history.round is some(round) { round.ledger.given_up is not none }
}

proof fn offsets_are_before(listed: [Entry], bound: Int) {
  require are_before(listed, bound)

  claim every entry in listed {
    if entry.slot.current is not none { entry.offset < bound }
  }

  prove every entry in listed {
    if entry.slot.current is some(current) { has_used(entry.slot, current.number) }
  }
}

proof fn all_entries(history: History, number: Int) {
  claim if is_open(history, number) { has_open(history.entries(), number) }
}

// What's kept may list other people than the trip does, but never for rooms.
proof fn same_rooms(booked: [Entry], trip: Trip) {
  require make_up(booked, trip)

  claim every traveler in trip.travelers {
    has_one_room_a_night(traveler, booked.map(entry => confirmed_need(entry)))
  }

  prove every traveler in trip.travelers {
    every night: Int {
      booked.map(entry => confirmed_need(entry)).sum(need => rooms_in(need, traveler.name, night))
        == trip.pieces.map(piece => piece.need).sum(need => rooms_in(need, traveler.name, night))
    }
  } by {
    same_rooms_on(booked, trip, traveler.name, night)
  }
}

proof fn same_rooms_on(booked: [Entry], trip: Trip, name: Text, night: Int) {
  require make_up(booked, trip)

  spec had = booked.map(entry => confirmed_need(entry))
  spec wanted = trip.pieces.map(piece => piece.need)
  claim had.sum(need => rooms_in(need, name, night))
    == wanted.sum(need => rooms_in(need, name, night))

  prove every at, need in had {
    rooms_in(need, name, night) == rooms_in(wanted[at], name, night)
  } by {
    prove changes.serves(booked[at], trip.pieces[at]) and need == booked[at].piece.need
  }
}
