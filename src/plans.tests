import ./ledger { Reply, Step }
import ./stories { Fee, Limit, Offer, Offers, Pieces, Price, Story, cents }

// What has become of a piece's first choice since it was quoted.
type Fate = as_quoted | sold_out | new_terms(Price, Fee) | new_price(Price)
data Wanted { first: Fee, fate: Fate, alternatives: Alternatives }
type Alternatives = List<Fee> where 1 <= it.size <= 2
type WantedPieces = List<Wanted> where 2 <= it.size <= 4

// The price and the fee that the first choice was refused with.
fn Wanted.new_terms(self) -> (Price, Fee)? {
  match @fate {
    :as_quoted | :sold_out => none
    :new_terms(price, fee) => (price, fee)
    :new_price(price) => (price, @first)
  }
}

fn ledger_for(wanted: [Wanted], limit: Limit) -> Ledger {
  pieces = wanted.map(piece => {
    first = Offer {
      fee: piece.first,
      hold: :long,
      stock: if piece.fate is :sold_out { :sold_out } else { :plenty },
    }

    Offers([first] + piece.alternatives.map(fee => Offer { fee, hold: :long, stock: :plenty }))
  })

  var ledger = Story(Pieces(pieces), limit).ledger
  for piece, each_wanted in wanted {
    (price, fee) = each_wanted.new_terms() else continue
    terms = Terms { price: cents(price * 100), cancel_fee: cents(fee), free_hold_seconds: 60 }
    ledger.apply(:step(Step { action: :hold, piece, choice: 0 }))
    ledger.apply(:reply(Reply { piece, answer: :terms_changed(terms), at: Moment.epoch() }))
  }

  ledger
}

// Each choice that the piece may get, with its fee.
fn Wanted.options(self) -> List<(Int, Int)> {
  if @fate is :as_quoted { return [(0, @first)] }
  var options = List<(Int, Int)>()
  if @new_terms() is some((price, fee)) and price <= 110 { options.push((0, fee)) }
  for at, fee in @alternatives { options.push((at + 1, fee)) }
  options
}

// Tries every combination. First choices count before any alternative, and then what's listed
// first.
fn best_choices(wanted: [Wanted], limit: Limit) -> List<Int>? {
  var combinations: List<List<(Int, Int)>> = [[]]
  for piece in wanted {
    combinations = combinations.flat_map(before => piece.options().map(option => before + [option]))
  }

  fitting = combinations.filter(options => {
    fees = options.map(option => option.1).sorted()
    fees[..fees.size - 1].sum() <= limit
  })

  ranked = fitting.map(options => options.map(option => option.0))
  copy try ranked.min_by(choices => (choices.map(choice => choice != 0), copy choices))
}

test "whatever terms change, the plan keeps every first choice that it can" (wanted: WantedPieces) {
  for limit in 0..=15 {
    picks = plan(ledger_for(wanted, limit)).picks catch _ { [] }
    choices = picks.sorted_by(pick => pick.piece).map(pick => Int(pick.choice))
    expect choices == (best_choices(wanted, limit) else [])
  }
}
