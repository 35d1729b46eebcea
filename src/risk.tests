test "the dearest fee isn't at risk" {
  expect peak([]) == 0
  expect peak([380]) == 0
  expect peak([380, 25, 100]) == 125
  expect peak([100, 100]) == 100
}

test "a preferred candidate gives way only if it doesn't fit" {
  pieces: List<Candidates> = [[380], [150, 100], [40, 25]]
  expect pick(pieces, 190) == [0, 0, 0]
  expect pick(pieces, 189.99) == [0, 0, 1]
  expect pick(pieces, 140) == [0, 1, 0]
  expect pick(pieces, 125) == [0, 1, 1]
  expect pick(pieces, 124.99) is none
  expect least_peak(pieces) == 125
}

// Tries every order of booking, and returns the least that the worst failure can cost.
fn least_loss(fees: [Money], confirmed: Amount = 0) -> Amount {
  if fees.size == 1 { return confirmed }
  var losses = List<Amount>()
  for at, fee in fees {
    var rest = copy fees
    _ = rest.remove(at)
    losses.push(least_loss(rest, confirmed + fee))
  }

  losses.min() else panic("there's a fee")
}

// Returns every combination of positions, the most preferred first.
fn combinations(pieces: [Candidates]) -> List<List<Int>> {
  first = pieces.first() else return [[]]
  var all = List<List<Int>>()
  for at in 0..first.size {
    for rest in combinations(pieces[1..]) {
      var picks = copy rest
      picks.insert(0, at)
      all.push(picks)
    }
  }

  all
}

type SmallFee = Int where 0 <= it <= 6
type SmallPiece = List<SmallFee> where 1 <= it.size <= 3
type SmallTrip = List<SmallPiece> where 1 <= it.size <= 4

test "pick agrees with trying every combination in every order" (small: SmallTrip) {
  var pieces = List<Candidates>()
  for fees in small { pieces.push(fees.map(fee => Money(Amount.units(fee)))) }

  for cents in 0..=18 {
    budget = Amount.units(cents)
    expected = combinations(pieces)
      .first_where(picks => {
        least_loss(List.filled_by(picks.size, piece => pieces[piece][picks[piece]])) <= budget
      })
      .map(picks => copy picks)
    expect pick(pieces, budget) == expected
    expect (least_peak(pieces) <= budget) == (expected is not none)
  }
}
