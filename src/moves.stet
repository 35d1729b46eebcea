// What to do next in a trip's history. Within a round, that's up to the strategy.
import ./history { History, Place, has_new_pieces, is_up_to_date }
import ./ledger { Skip, in_doubt, is_allowed, is_gone, is_unchecked }
import ./strategy

// `send` asks the supplier for the action that's in doubt at that place.
pub type Move = apply(ledger.Event) | send(Place)

// Returns none when there's nothing more to do in this run. `silent` has the places whose calls
// have gone unanswered in it, apart from a choice that the user would skip, which is `skipping`.
pub fn next(history: History, now: Moment, silent: Set<Place>, skipping: Skip?) -> Move? {
  // Every event is the strategy's move for the round as it stands, and so is every call about it.
  claim if result is some(:apply(event)) {
    history.round is some(round)
      and last strategy.next_move(seen, at, _, _) returned move
      and seen == round.ledger
      and at == now
      and move == :apply(event)
  }

  claim if result is some(:send(:pending(piece))) {
    history.round is some(round)
      and last strategy.next_move(seen, at, _, _) returned move
      and seen == round.ledger
      and at == now
      and move == :send(piece)
  }

  claim if result is some(:apply(event)) {
    history.round is some(round) and is_allowed(round.ledger, event)
  }

  claim result is not some(:apply(:reply(_) | :give_up(:called_off)))
  claim if result is some(:apply(:pass_over(skip))) { skipping == skip }

  // A booked piece is only checked. An old one is canceled only while all the new ones stand.
  claim if result is some(:send(place)) {
    history.entry(place)?.slot.current is some(current)
      and in_doubt(current.stage) is some(action)
      and match place {
        :booked(_) => action is :release
        :leaving(_) => action is :release | :cancel and has_new_pieces(history)
        :pending(_) => action is :release | :cancel or may_reserve(history)
      }
  }

  // It stops only when all is settled, when it's up to the user, or when a call gets no answer.
  claim if result is none and silent.is_empty() and skipping is none and is_up_to_date(history) {
    history.is_settled() or is_left_to_user(history)
  } by {
    cases history.phase  // Without this, only a long search finds the proof.
  }

  for at, entry in history.booked {
    if entry.slot.is_in_doubt() and not silent.has(:booked(at)) { return :send(:booked(at)) }
  }

  if history.may_drop() {
    for at, entry in history.leaving {
      if entry.slot.is_in_doubt() and not silent.has(:leaving(at)) { return :send(:leaving(at)) }
    }
  }

  round = try history.round
  pieces = silent.filter_map(place => if place is :pending(piece) { Int(piece) } else { none })
  move = try strategy.next_move(round.ledger, now, Set.of(pieces), skipping)

  // The booked pieces hold up a round just as its own do. Then it only goes on with its checks.
  is_held_up =
    round.ledger.given_up is none and (history.is_checking() or history.has_lost_a_kept_piece())
  match move {
    :apply(event) => if is_held_up { none } else { :apply(event) }
    :send(piece) => {
      if is_held_up and not round.ledger.slots[piece].is_being_checked() { return none }
      :send(:pending(piece))
    }
  }
}

// The round hasn't been given up, no booked piece is unchecked, and none that it keeps is canceled.
pub spec fn may_reserve(history: History) -> Bool {
  round = history.round else return false
  round.ledger.given_up is none
    and (every entry in history.booked { not is_unchecked(entry.slot) })
    and every source in round.difference.sources {
      if source is :kept(from) and history.booked.get(from) is some(entry) {
        not is_gone(entry.slot)
      }
    }
}

// Someone else has canceled a piece, and the user has to say what to do about it.
pub spec fn is_left_to_user(history: History) -> Bool {
  (history.round is some(round) and strategy.is_left_to_user(round.ledger))
    or any entry in history.booked { is_gone(entry.slot) }
}
