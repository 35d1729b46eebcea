// Why no two reservations of a trip have the same number. A supplier that got a number again would
// take a new reservation for a repeat of the old one.
part of ledger

pub spec fn has_used(slot: Slot, number: Int) -> Bool {
  slot.current?.number == number or slot.closed.any(closed => closed.reservation.number == number)
}

// Each number is the position of a step for this piece, and a later reservation has a higher one.
spec fn is_numbered(slot: Slot, piece: Int, events: [Event]) -> Bool {
  (if slot.current is some(current) { is_step_for(events, current.number, piece) })
    and every at, closed in slot.closed {
      number = closed.reservation.number
      is_step_for(events, number, piece)
        and (if slot.current is some(current) { number < current.number })
        and every earlier in 0..at { slot.closed[earlier].reservation.number < number }
    }
}

spec fn is_step_for(events: [Event], at: Int, piece: Int) -> Bool {
  events.get(at) is some(:step(step)) and step.piece == piece
}

pub proof fn pieces_share_no_number(ledger: Ledger, one: Size, other: Size, number: Int) {
  require one < ledger.slots.size, other < ledger.slots.size

  claim if has_used(ledger.slots[one], number) and has_used(ledger.slots[other], number) {
    one == other
  }
}
