// Which choice each unconfirmed piece should get, and the order in which to confirm them.
part plans_rules

import ./ledger { Ledger, NoChoiceLeft, OverLimit, Reason, Slot, cents_owed, is_secured }
import ./protocol { Terms }
import ./risk
import ./trip { Amount }

// A supplier whose holds keep lapsing, or whose terms keep changing, mustn't keep a booking going
// forever. So only a choice's first tries ask for a hold, and after a few more it's unavailable.
const tries_with_hold = 3
const max_tries_per_choice = 5

const max_rise_percent = 10

pub data Pick { piece: Size, choice: Size, terms: Terms, wants_hold: Bool }

// `picks` are in the order of confirming. `peak` is the most that can be lost on the way.
pub data Plan { picks: List<Pick>, peak: Amount }

// Fails with the reason if there's no way to finish the trip.
pub fn plan(ledger: Ledger) -> Plan {
  claim if succeeds {
    covers(result.picks, ledger.slots) and is_cheapest_first(result.picks)
  }

  claim if succeeds {
    every pick in result.picks {
      ledger.slots.get(pick.piece) is some(slot) and is_candidate(pick, slot)
    }
  }

  // The peak is what's lost if the last pick falls through, and it's within the limit.
  claim if succeeds and result.picks.last() is some(last) {
    staked = result.picks.sum(pick => pick.terms.cancel_fee.units) - last.terms.cancel_fee.units
    result.peak.units == ledger.slots.sum(slot => cents_owed(slot)) + staked
      and result.peak <= ledger.bundle.limit
  }

  claim if fails Reason(reason) and reason is :no_choice_left(why) {
    ledger.slots.get(why.piece) is some(slot) and not is_secured(slot) and has_no_choice(slot)
  }

  var pieces = List<List<Pick>>()
  for piece, slot in ledger.slots {
    invariant pieces.size == ledger.slots[..piece].count(each => not is_secured(each))
    invariant every listed in pieces { are_candidates(listed, ledger.slots) }
    invariant every earlier in 0..piece {
      is_secured(ledger.slots[earlier]) or pieces.any(listed => listed.first()?.piece == earlier)
    }

    if slot.is_confirmed() { continue }
    found = candidates(piece, slot)
    if found.is_empty() { fail Reason.no_choice_left(NoChoiceLeft { piece }) }
    pieces.push(found)
  }

  committed = ledger.slots.sum(slot => slot.certain_fee())
  fees = pieces.map(found => risk.Candidates(found.map(pick => pick.terms.cancel_fee)))

  // A first choice whose terms have changed still comes before any other piece's alternatives.
  var contested = List<Int>()
  for at, found in pieces {
    if found.size > 1 and found[0].choice == 0 { contested.push(at) }
  }

  positions = risk.pick(fees, ledger.bundle.limit - committed, favored: contested)
    else fail Reason.over_limit(OverLimit { needed: committed + risk.least_peak(fees) })

  var picks = List.filled_by(pieces.size, at => pieces[at][positions[at]])
  prove every at, pick in picks {
    pieces[at].has(pick) and pieces[at].first()?.piece == pick.piece
  }

  prove covers(picks, ledger.slots)
  prove every pick in picks {
    ledger.slots.get(pick.piece) is some(slot) and is_candidate(pick, slot)
  }

  prove picks.map(pick => pick.terms.cancel_fee) == risk.fees_of(fees, positions)
  spec unsorted = picks
  picks.sort_by(pick => urgency(pick))
  prove is_cheapest_first(picks)
  proof peak_of_sorted(picks, unsorted)
  Plan { picks, peak: committed + risk.peak(picks.map(pick => pick.terms.cancel_fee)) }
}

// The cheapest to undo goes first. In a tie it's the likeliest to get away, which is one with no
// hold, and then the one with the shortest.
fn urgency(pick: Pick) -> (Int, Int) {
  (pick.terms.cancel_fee.units, if pick.wants_hold { Int(pick.terms.free_hold_seconds) } else { 0 })
}

// Alternatives come into it only when the first choice can't be had as it was quoted.
fn candidates(piece: Size, slot: Slot) -> List<Pick> {
  claim every pick in result { pick.piece == piece and is_candidate(pick, slot) }
  claim result.is_empty() == has_no_choice(slot)

  var found = List<Pick>()
  for choice, quote in slot.quotes {
    terms = slot.offer(choice) else continue
    tries = slot.closed.count(closed => closed.reservation.choice == choice)
    if tries >= max_tries_per_choice or is_overpriced(slot, choice, terms) { continue }

    wants_hold = terms.free_hold_seconds > 0 and tries < tries_with_hold
    found.push(Pick { piece, choice, terms, wants_hold })
    if choice == 0 and quote == :available(terms) { break }
  }

  found
}

// The price has risen too far since the choice was quoted at the start of the booking. The ledger
// can't refuse that itself, since an older record may have any rise, and has to open.
pub fn is_overpriced(slot: Slot, choice: Int, terms: Terms) -> Bool {
  claim result == not is_fair_price(slot, choice, terms)

  some(:available(quoted)) = slot.quotes.get(choice) else return true
  (terms.price.units - quoted.price.units) * 100 > quoted.price.units * max_rise_percent
}
