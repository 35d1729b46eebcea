// Choosing among the choices, so that the fees at risk fit what's left of the limit.
import ./trip { Amount, Money }

// Every fee but the dearest.
pub spec fn cents_at_peak(fees: [Money]) -> Int {
  cents = fees.map(fee => fee.units)
  cents.sum() - (cents.max() else 0)
}

// `positions` names one candidate for each piece.
pub spec fn is_combination(pieces: [Candidates], positions: [Int]) -> Bool {
  positions.size == pieces.size and every piece, at in positions { 0 <= at < pieces[piece].size }
}

pub spec fn fees_of(pieces: [Candidates], positions: [Int]) -> [Money] {
  range_list(0, pieces.size)
    .map(piece => pieces.get(piece)?.get(positions.get(piece) else 0) else 0)
}

// The most that can be lost on pieces with these cancellation fees, if the dearest goes last. The
// worst case is that the last one falls through, and all the others have to be canceled.
pub fn peak(fees: [Money]) -> Amount {
  claim result.units == cents_at_peak(fees)

  dearest = fees.max() else return 0
  fees.sum() - dearest
}

// The cancellation fee of each candidate for one piece, in order of preference.
pub type Candidates = List<Money> where it.size > 0

fn cheapest_fees(pieces: [Candidates]) -> List<Money> {
  pieces.map(fees => fees.min() else panic("a piece has a candidate"))
}

// The smallest peak that any combination of candidates has.
pub fn least_peak(pieces: [Candidates]) -> Amount { peak(cheapest_fees(pieces)) }

// Returns the position of a candidate for each piece, or none if no combination fits the budget.
// The `favored` pieces get their first candidates if they can, in that order. Where other
// preferences compete, the piece that's listed first gets its way.
pub fn pick(pieces: [Candidates], budget: Amount, favored: [Int] = []) -> List<Int>? {
  claim if result is some(positions) {
    is_combination(pieces, positions) and cents_at_peak(fees_of(pieces, positions)) <= budget.units
  }

  claim if result is none {
    every positions: List<Int> {
      if is_combination(pieces, positions) {
        cents_at_peak(fees_of(pieces, positions)) > budget.units
      }
    }
  }

  // Raising a fee never lowers the peak. So a candidate is part of a combination that fits just if
  // it fits with the cheapest candidates of the pieces that are still to be picked.
  var fees = cheapest_fees(pieces), picks = List<Int>()
  prove every positions: List<Int> {
    if is_combination(pieces, positions) {
      cents_at_peak(fees) <= cents_at_peak(fees_of(pieces, positions))
    }
  } by {
    raising_never_lowers(fees, fees_of(pieces, positions))
  }

  if peak(fees) > budget { return none }

  // Room is set aside for these before any other piece has its pick.
  for piece in favored {
    invariant fees.size == pieces.size and cents_at_peak(fees) <= budget.units

    cheapest = fees[piece]
    fees[piece] = pieces[piece][0]
    if peak(fees) > budget { fees[piece] = cheapest }
  }

  for piece, candidates in pieces {
    invariant picks.size == piece
      and fees.size == pieces.size
      and cents_at_peak(fees) <= budget.units
    invariant every done, at in picks { pieces[done].get(at) == fees[done] }
    invariant every later in piece..pieces.size { pieces[later].has(fees[later]) }

    set_aside = fees[piece]
    for at, fee in candidates {
      invariant picks.size == piece and not candidates[..at].has(set_aside)

      fees[piece] = fee
      if fee == set_aside or peak(fees) <= budget {
        picks.push(at)
        break
      }
    }
  }

  picks
}

proof fn raising_never_lowers(low: [Money], high: [Money]) {
  require low.size == high.size, every at, fee in low { fee <= high[at] }

  claim cents_at_peak(low) <= cents_at_peak(high)
}
