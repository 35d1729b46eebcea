// What "at risk" means, for the ledger's claims. Nothing here calls the code that those claims
// check, so that a slip there can't change the rule too.
part of ledger

pub spec fn is_whole(slots: [Slot]) -> Bool {
  every slot in slots { is_secured(slot) }
}

// We've yet to get the piece confirmed, or we've asked to cancel it.
pub spec fn is_missing(slot: Slot) -> Bool {
  not (is_secured(slot) or is_unchecked(slot) or is_gone(slot))
}

// The piece's agreed fee if it was ever confirmed, and nobody else has canceled it. `went_through`
// says how a doubtful confirm ends.
pub spec fn cents_to_undo(slot: Slot, went_through: Bool) -> Int {
  current = slot.current else return 0
  fee = current.deal.terms.cancel_fee.units
  match current.stage {
    :holding | :held(_) | :releasing | :revoked(_) => 0
    :confirming | :withdrawing => if went_through { fee } else { 0 }
    :confirmed(_) | :checking(_) | :canceling | :canceled(_) => fee
  }
}

pub spec fn cents_owed(slot: Slot) -> Int { cents_to_undo(slot, false) }
pub spec fn cents_staked(slot: Slot) -> Int { cents_to_undo(slot, true) }

// The most that the trip can cost in fees if it falls through. The one piece that's still missing
// doesn't count, since confirming it makes the trip whole, and a whole trip is never canceled. If
// someone else has spoiled it by then, it's left standing unless undoing it fits the limit.
pub spec fn cents_at_risk(slots: [Slot]) -> Int {
  missing = slots.count(slot => is_missing(slot))
  if missing == 0 { return 0 }
  if missing == 1 { return slots.sum(slot => cents_owed(slot)) }
  slots.sum(slot => cents_staked(slot))
}

// Whichever doubtful confirms turn out to have gone through, either that leaves no piece missing,
// or all of it can be undone within the limit. `went_through` has their reservations' numbers.
pub proof fn any_outcome_is_within_limit(ledger: Ledger, went_through: [Size]) {
  claim ledger.slots.all(slot => ends_confirmed(slot, went_through))
    or ledger.slots.sum(slot => cents_to_undo(slot, is_among(slot, went_through)))
      <= ledger.bundle.limit.units
}

spec fn is_among(slot: Slot, numbers: [Size]) -> Bool {
  slot.current is some(current) and numbers.has(current.number)
}

spec fn ends_confirmed(slot: Slot, went_through: [Size]) -> Bool {
  is_doubtful = slot.current?.stage is some(:confirming | :withdrawing)
  not is_missing(slot) or (is_doubtful and is_among(slot, went_through))
}

// However a trip has come apart, the agreed fees of all that we've canceled are within the limit.
pub proof fn losses_are_within_limit(ledger: Ledger) {
  claim ledger.slots.sum(slot => cents_lost(slot)) <= ledger.bundle.limit.units
}

spec fn cents_lost(slot: Slot) -> Int {
  current = slot.current else return 0
  if current.stage is :canceling | :canceled(_) { current.deal.terms.cancel_fee.units } else { 0 }
}
