// What's said to a supplier, and what it says back. SUPPLIERS.md describes the API.
import json { Json }
import ./trip { Bundle, Money, Need, SupplierId }

// One item, for one piece of a trip.
pub data Order { item: Text, need: Need, currency: Text }

pub Order is Json

pub spec fn is_order_for(order: Order, bundle: Bundle, piece: Int, choice: Int) -> Bool {
  wanted = bundle.pieces.get(piece) else return false
  chosen = wanted.choices.get(choice) else return false
  order.item == chosen.item and order.need == wanted.need and order.currency == bundle.currency
}

pub fn order_for(bundle: Bundle, piece: Int, choice: Int) -> Order {
  claim is_order_for(result, bundle, piece, choice)

  wanted = bundle.pieces[piece]
  Order { item: wanted.choices[choice].item, need: wanted.need, currency: bundle.currency }
}

// `cancel_fee` is owed only for a reservation that was confirmed. If `free_hold_seconds` is 0, the
// item can't be held for free.
pub data Terms { price: Money, cancel_fee: Money, free_hold_seconds: u32 }

// What came of asking for a quote. `passed_over` is ours, for a choice that got no answer.
pub type Quote = available(Terms) | sold_out | passed_over

pub Quote is Json { tag = :member("status") }

pub spec fn has_passed_over(quotes: [List<Quote>]) -> Bool {
  any of_piece in quotes {
    any quote in of_piece { quote is :passed_over }
  }
}

// What can be asked of a reservation. Each is safe to repeat. `release` closes one unless it's
// confirmed, so it never costs anything.
pub type Action = hold | confirm | release | cancel

// The body of a hold or a confirm. The supplier has to give exactly this, or refuse.
pub data Deal { order: Order, terms: Terms }

// `is_check` marks a release that only asks whether a reservation is still confirmed.
pub data Request {
  supplier: SupplierId,
  reference: Text,
  action: Action,
  deal: Deal,
  is_check: Bool,
}

// What it's for, as in "hold grand".
pub fn Request.purpose(self) -> Text {
  "{if @is_check { "check" } else { @action.name }} {@deal.order.item}"
}

pub data Hold { deal: Deal, seconds_left: u32 }
pub data Booking { deal: Deal, code: Text }
pub data Charge { fee: Money }

// A reservation's state at its supplier, which is the answer to every action.
pub type Answer =
  | held(Hold)
  | confirmed(Booking)
  | canceled(Charge)
  | sold_out
  | declined
  | terms_changed(Terms)
  | expired
  | released

pub Deal is Json
pub Answer is Json { tag = :member("status") }
