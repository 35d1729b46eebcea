// What's said to a supplier, and what it says back. SUPPLIERS.md describes the API.
import json { Json }
import ./trip { Money, Need, Trip }

// One item, for one piece of a trip.
pub data Order { item: Text, need: Need, currency: Text }

pub Order is Json

pub fn order_for(trip: Trip, piece: Int, choice: Int) -> Order {
  wanted = trip.pieces[piece]
  Order { item: wanted.choices[choice].item, need: wanted.need, currency: trip.currency }
}

// `cancel_fee` is owed only for a reservation that was confirmed. If `free_hold_seconds` is 0, the
// item can't be held for free.
pub data Terms { price: Money, cancel_fee: Money, free_hold_seconds: u32 }

pub type Quote = available(Terms) | sold_out

pub Quote is Json { tag = :member("status") }
