// Choosing among the choices, so that the fees at risk fit what's left of the limit.
import ./trip { Amount, Money }

// The most that can be lost on pieces with these cancellation fees, if the dearest goes last. The
// worst case is that the last one falls through, and all the others have to be canceled.
pub fn peak(fees: [Money]) -> Amount {
  dearest = fees.max() else return 0
  fees.sum() - dearest
}

// The cancellation fee of each candidate for one piece, in order of preference.
pub type Candidates = List<Money> where it.size > 0

fn cheapest_fees(pieces: [Candidates]) -> List<Money> {
  pieces.map(fees => fees.min() else panic("a piece has a candidate"))
}

// The smallest peak that any combination of candidates has.
pub fn least_peak(pieces: [Candidates]) -> Amount { peak(cheapest_fees(pieces)) }

// Returns the position of a candidate for each piece, or none if no combination fits the budget.
// Where preferences compete, the piece that's listed first gets its way.
pub fn pick(pieces: [Candidates], budget: Amount) -> List<Int>? {
  // Raising a fee never lowers the peak. So a candidate is part of a combination that fits just if
  // it fits with the cheapest candidates of the pieces that are still to be picked.
  var fees = cheapest_fees(pieces), picks = List<Int>()
  if peak(fees) > budget { return none }

  for piece, candidates in pieces {
    cheapest = fees[piece]
    for at, fee in candidates {
      fees[piece] = fee
      if fee == cheapest or peak(fees) <= budget {
        picks.push(at)
        break
      }
    }
  }

  picks
}
