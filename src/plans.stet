// Which choice each unconfirmed piece should get, and the order in which to confirm them.
import ./ledger { Ledger, NoChoiceLeft, OverLimit, Reason, Slot }
import ./protocol { Terms }
import ./risk
import ./trip { Amount }

// A supplier whose holds keep lapsing, or whose terms keep changing, mustn't keep a booking going
// forever. So only a choice's first tries ask for a hold, and after a few more it's passed over.
const tries_with_hold = 3
const max_tries = 5

pub data Pick { piece: Size, choice: Size, terms: Terms, wants_hold: Bool }

// `picks` are in the order of confirming. `peak` is the most that can be lost on the way.
pub data Plan { picks: List<Pick>, peak: Amount }

// Fails with the reason if there's no way to finish the trip.
pub fn plan(ledger: Ledger) -> Plan {
  var pieces = List<List<Pick>>()
  for piece, slot in ledger.slots {
    if slot.is_confirmed() { continue }
    found = candidates(piece, slot)
    if found.is_empty() { fail Reason.no_choice_left(NoChoiceLeft { piece }) }
    pieces.push(found)
  }

  committed = ledger.slots.sum(slot => slot.certain_fee())
  fees = pieces.map(found => risk.Candidates(found.map(pick => pick.terms.cancel_fee)))
  positions = risk.pick(fees, ledger.trip.limit - committed)
    else fail Reason.over_limit(OverLimit { needed: committed + risk.least_peak(fees) })

  var picks = List.filled_by(pieces.size, at => pieces[at][positions[at]])
  picks.sort_by(pick => urgency(pick))
  Plan { picks, peak: committed + risk.peak(picks.map(pick => pick.terms.cancel_fee)) }
}

// The cheapest to undo goes first. In a tie it's the likeliest to get away, which is one with no
// hold, and then the one with the shortest.
fn urgency(pick: Pick) -> (Int, Int) {
  (pick.terms.cancel_fee.units, if pick.wants_hold { Int(pick.terms.free_hold_seconds) } else { 0 })
}

// Alternatives come into it only when the first choice can't be had as it was quoted.
fn candidates(piece: Size, slot: Slot) -> List<Pick> {
  var found = List<Pick>()
  for choice, quote in slot.quotes {
    terms = slot.offer(choice) else continue
    tries = slot.closed.count(closed => closed.reservation.choice == choice)
    if tries >= max_tries { continue }

    wants_hold = terms.free_hold_seconds > 0 and tries < tries_with_hold
    found.push(Pick { piece, choice, terms, wants_hold })
    if choice == 0 and quote == :available(terms) { break }
  }

  found
}
