// What a sound plan is, for the claims. The numbers of tries are those in NOTES.md.
part of plans

// Each piece that isn't confirmed yet is picked once, and no other is.
pub spec fn covers(picks: [Pick], slots: [Slot]) -> Bool {
  picks.size == slots.count(slot => not is_secured(slot))
    and (every pick in picks { slots.get(pick.piece) is some(slot) and not is_secured(slot) })
    and every piece, slot in slots { is_secured(slot) or picks.any(pick => pick.piece == piece) }
}

// The pick is on offer at a fair price, and it's to be held if that's free, unless holding it has
// failed three times.
pub spec fn is_candidate(pick: Pick, slot: Slot) -> Bool {
  tries = tries_of(slot, pick.choice)
  pick.choice < slot.quotes.size
    and slot.offer(pick.choice) == pick.terms
    and is_fair_price(slot, pick.choice, pick.terms)
    and tries < 5
    and pick.wants_hold == (pick.terms.free_hold_seconds > 0 and tries < 3)
    and (pick.choice == 0 or not has_first_choice(slot))
}

// It's at most 10% above the choice's first quote.
pub spec fn is_fair_price(slot: Slot, choice: Int, terms: Terms) -> Bool {
  slot.quotes.get(choice) is some(:available(quoted))
    and terms.price.units * 100 <= quoted.price.units * 110
}

// The first choice can still be had as it was quoted.
spec fn has_first_choice(slot: Slot) -> Bool {
  slot.quotes.first() is some(:available(terms))
    and slot.offer(0) == terms
    and tries_of(slot, 0) < 5
}

spec fn has_no_choice(slot: Slot) -> Bool {
  every choice in 0..slot.quotes.size {
    if slot.offer(choice) is some(terms) and is_fair_price(slot, choice, terms) {
      tries_of(slot, choice) >= 5
    }
  }
}

spec fn tries_of(slot: Slot, choice: Int) -> Int {
  slot.closed.count(closed => closed.reservation.choice == choice)
}

pub spec fn is_cheapest_first(picks: [Pick]) -> Bool {
  every later in 0..picks.size {
    every earlier in 0..later {
      picks[earlier].terms.cancel_fee <= picks[later].terms.cancel_fee
    }
  }
}

// They're all for one piece, which isn't confirmed yet.
spec fn are_candidates(listed: [Pick], slots: [Slot]) -> Bool {
  first = listed.first() else return false
  slot = slots.get(first.piece) else return false
  not is_secured(slot)
    and every pick in listed { pick.piece == first.piece and is_candidate(pick, slot) }
}

proof fn peak_of_sorted(picks: [Pick], unsorted: [Pick]) {
  require is_permutation(picks, unsorted), is_cheapest_first(picks)

  spec peak = risk.cents_at_peak(picks.map(pick => pick.terms.cancel_fee))
  claim peak == risk.cents_at_peak(unsorted.map(pick => pick.terms.cancel_fee))
  claim if picks.last() is some(last) {
    peak == picks.sum(pick => pick.terms.cancel_fee.units) - last.terms.cancel_fee.units
  }
}
