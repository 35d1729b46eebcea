// The two suppliers, as SUPPLIERS.md describes them.
import json
import server/scenarios { FakeResponse, PeerRequest, Peers }
import ./market { Item }
import ./protocol { Order }

fn denver_items() -> Map<Text, Item> {
  Map.of_pairs([
    ("grand", Item { supplier: "a", price: 1140, cancel_fee: 380, free_hold_seconds: 900 }),
    ("inn", Item { supplier: "b", price: 810, cancel_fee: 135, free_hold_seconds: 120 }),
    ("wagon", Item { supplier: "b", price: 210, cancel_fee: 25, free_hold_seconds: 120 }),
    ("van", Item { supplier: "a", price: 285, cancel_fee: 40, free_hold_seconds: 900 }),
    ("loft", Item { supplier: "b", price: 400, cancel_fee: 100 }),
    ("boardroom", Item { supplier: "a", price: 520, cancel_fee: 150, free_hold_seconds: 900 }),
  ])
}

pub shared type FakeSuppliers { pub items: Map<Text, Item> = denver_items() }

pub FakeSuppliers is Peers {
  fn respond(edit self, request: PeerRequest) -> FakeResponse {
    expect request.header("authorization") == "Bearer token-{request.peer}"
    if request.route != ["POST", "quotes"] { return FakeResponse { status: 404 } }

    order = json.decode_strict<Order>(request.body) catch _ { return FakeResponse { status: 400 } }
    item = @items.get(order.item) else return FakeResponse { status: 404 }
    expect item.supplier == request.peer
    FakeResponse { body: json.encode(item.quote()) }
  }
}
