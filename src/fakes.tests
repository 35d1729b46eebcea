// The two suppliers, as SUPPLIERS.md describes them.
import json
import server/scenarios { FakeResponse, PeerRequest, Peers }
import ./protocol { Order, Quote, Terms }
import ./trip { Money }

pub data Item {
  supplier: Text,
  price: Money,
  cancel_fee: Money,
  free_hold_seconds: u32 = 0,
  is_sold_out: Bool = false,
}

fn Item.terms(self) -> Terms {
  Terms { price: @price, cancel_fee: @cancel_fee, free_hold_seconds: @free_hold_seconds }
}

fn denver_items() -> Map<Text, Item> {
  Map.of_pairs([
    ("grand", Item { supplier: "a", price: 1140, cancel_fee: 380, free_hold_seconds: 900 }),
    ("inn", Item { supplier: "b", price: 810, cancel_fee: 135, free_hold_seconds: 120 }),
    ("wagon", Item { supplier: "b", price: 210, cancel_fee: 25, free_hold_seconds: 120 }),
    ("van", Item { supplier: "a", price: 285, cancel_fee: 40, free_hold_seconds: 900 }),
    ("loft", Item { supplier: "b", price: 400, cancel_fee: 100 }),
    ("boardroom", Item { supplier: "a", price: 520, cancel_fee: 150, free_hold_seconds: 900 }),
  ])
}

pub shared type FakeSuppliers { pub items: Map<Text, Item> = denver_items() }

pub FakeSuppliers is Peers {
  fn respond(edit self, request: PeerRequest) -> FakeResponse {
    expect request.header("authorization") == "Bearer token-{request.peer}"
    if request.route != ["POST", "quotes"] { return FakeResponse { status: 404 } }

    order = json.decode_strict<Order>(request.body) catch _ { return FakeResponse { status: 400 } }
    item = @items.get(order.item) else return FakeResponse { status: 404 }
    expect item.supplier == request.peer
    quote: Quote = if item.is_sold_out { :sold_out } else { :available(item.terms()) }
    FakeResponse { body: json.encode(quote) }
  }
}
