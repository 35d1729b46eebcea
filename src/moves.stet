// What to do next in a trip's history. Within a round, that's up to the strategy.
import ./history { History, Place }
import ./ledger
import ./strategy

// `send` asks the supplier for the action that's in doubt at that place.
pub type Move = apply(ledger.Event) | send(Place)

// Returns none when there's nothing more to do in this run. `silent` has the places whose calls
// have gone unanswered in it.
pub fn next(history: History, now: Moment, silent: Set<Place>) -> Move? {
  for at, entry in history.booked {
    if entry.slot.is_in_doubt() and not silent.has(:booked(at)) { return :send(:booked(at)) }
  }

  if history.may_drop() {
    for at, entry in history.leaving {
      if entry.slot.is_in_doubt() and not silent.has(:leaving(at)) { return :send(:leaving(at)) }
    }
  }

  round = try history.round
  pieces = silent.filter_map(place => if place is :pending(piece) { Int(piece) } else { none })
  move = try strategy.next_move(round.ledger, now, Set.of(pieces))

  // The booked pieces hold up a round just as its own do. Then it only goes on with its checks.
  is_held_up =
    round.ledger.given_up is none and (history.is_checking() or history.has_lost_a_kept_piece())
  match move {
    :apply(event) => if is_held_up { none } else { :apply(event) }
    :send(piece) => {
      if is_held_up and not round.ledger.slots[piece].is_being_checked() { return none }
      :send(:pending(piece))
    }
  }
}

// Someone else has canceled a piece, and the user has to say what to do about it.
pub spec fn is_left_to_user(history: History) -> Bool {
  (history.round is some(round) and strategy.is_left_to_user(round.ledger))
    or any entry in history.booked { ledger.is_gone(entry.slot) }
}
